// The lunch that the page's address names.
import browser
import router
import ./order { Order }

// The page was opened at a link that doesn't name a lunch, and the player hasn't moved on yet.
pub var is_damaged = has_link() and linked_order() is none

fn has_link() -> Bool {
  router.query("lunch") is not none or router.query("seed") is not none
}

pub fn linked_order() -> Order? {
  Order.read(try router.query("lunch"), try router.query("seed"))
}

pub fn address_of(order: Order) -> Text { "{window.location.origin}/{order.query()}" }

// Once the player moves on from a link, a reload shouldn't bring it back.
pub fn forget() {
  if has_link() { router.replace("/") }
  @is_damaged = false
}
