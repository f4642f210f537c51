// The panel beside the road.
import browser
import icons { Icon }
import widgets/toasts
import ./aim
import ./balances { Balances }
import ./commentary { Commentary }
import ./cut { largest_radius, smallest_radius }
import ./game
import ./menu
import ./round { cuts_allowed }
import ./scales { winning_score }

live splits = game.round.attempts.last()?.splits else []

action copy_link() {
  skip if running

  link = "{window.location.origin}/{game.order.query()}"
  if await Clipboard.write(link) {
    toasts.show("Copied. The link serves this very lunch.", kind: :success)
  } else {
    toasts.show("This browser wouldn't copy it. The link is {link}", kind: :error, duration: 0s)
  }
}

pub view Panel() {
  <section class="panel">
    <header>
      <hgroup>
        <p>"Lunch {game.order.dish.number()} of {menu.Dish.all.size}"</p>
        <h2>{game.order.dish.title}</h2>
      </hgroup>
      <button
        class="ghost icon"
        aria-label="Copy a link to this lunch"
        data-tip="Copy a link to this lunch"
        on.click={copy_link()}
      >
        <Icon name={icons.link}/>
      </button>
    </header>
    <Balances splits={@splits}/>
    <Commentary/>
    <Attempts/>
    <div class="controls">
      <Slider/>
      <MainButton/>
    </div>
  </section>
}

view Attempts() {
  <ol class="attempts" aria-label="Your cuts">
    for index in 0..cuts_allowed(game.round.tool()) {
      score = game.round.attempts.get(index)?.score
      <li class.made={score is not none} class.won={(score else 0) >= winning_score}>
        <small>"Cut {index + 1}"</small>
        <b>
          if score is some(points) { "{points}" } else { "–" }
        </b>
      </li>
    }
  </ol>
}

// This stays one element, and is never truly disabled, so that it keeps the keyboard's focus.
view MainButton() {
  <button
    class="primary"
    aria-disabled={not game.can_cut and not game.is_done}
    on.click={if game.is_done { game.serve(game.next_dish) } else { game.make_cut() }}
  >
    if not game.is_done {
      "Cut and weigh"
    } else if game.next_dish == game.order.dish {
      "Another helping"
    } else {
      "Next lunch"
    }
  </button>
}

view Slider() {
  live setting = aim.setting(game.cut)

  <label class="slider">
    match game.round.tool() {
      :knife => {
        "Angle"
        <input
          type="range"
          aria-label="Angle"
          min="0"
          max="359"
          disabled={game.phase != :aiming}
          value={@setting}
          on.input={game.adjust(value)}
        />
        <span>"{@setting}°"</span>
      }
      :cutter => {
        "Radius"
        <input
          type="range"
          aria-label="Radius"
          min={smallest_radius / 10}
          max={largest_radius / 10}
          disabled={game.phase != :aiming}
          value={@setting}
          on.input={game.adjust(value)}
        />
        <span>"{@setting} mm"</span>
      }
    }
  </label>
}
