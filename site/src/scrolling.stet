// The panel's height changes all through a round. If the page got shorter while it was scrolled to
// its foot, the browser would scroll it back, and slide the controls out from under a finger.
import browser

// A rubber-band scroll goes past the page's foot, and mustn't stretch it.
fn depth_in_view() -> F64 {
  min(window.scroll_y + window.inner_height, F64(document.document_element.scroll_height))
}

// This is unseen, and keeps the page reaching down to the foot of the window.
pub view Strut() {
  var depth = 0.0

  task follow_window {
    loop {
      await Window.wait_for(["scroll", "resize"])
      @depth = if window.scroll_y > 0.0 { depth_in_view() } else { 0.0 }
    }
  }

  <div class="strut" style.height="{@depth}px"></div>
}
