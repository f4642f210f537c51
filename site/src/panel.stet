// The panel beside the road.
import icons { Icon }
import widgets/toasts
import ./balances { Balances }
import ./chart { Chart }
import ./commentary { Commentary, Tips }
import ./game
import ./link
import ./menu

action copy_link() {
  skip if running

  address = link.address_of(game.order)
  if await Clipboard.write(address) {
    toasts.show("Copied. The link serves this very lunch.", kind: :success)
  } else {
    toasts.show("This browser wouldn't copy it. The link is {address}", kind: :error, duration: 0s)
  }
}

pub view Panel() {
  live has_weighed = game.is_answer_shown or not game.round.tries.is_empty()

  <section class="panel" class.has-weighed={@has_weighed}>
    if link.is_damaged {
      <p class="apology" role="alert">"That link doesn't name a lunch, so here's another."</p>
    }
    <header>
      <hgroup>
        <p>"Lunch {game.order.dish.number()} of {menu.Dish.all.size}"</p>
        <h2>{game.order.dish.title}</h2>
      </hgroup>
      <button
        class="ghost icon"
        aria-label="Copy a link to this lunch"
        data-tip="Copy a link to this lunch"
        on.click={copy_link()}
      >
        <Icon name={icons.link}/>
      </button>
    </header>
    <Commentary/>
    <div class="scales"><Balances/></div>
    if game.is_answer_shown { <Chart/> } else { <Tips/> }
  </section>
}
