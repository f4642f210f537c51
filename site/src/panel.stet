// The panel beside the road.
import browser
import icons { Icon }
import widgets/toasts
import ./aim
import ./cut { largest_radius, smallest_radius }
import ./game
import ./menu

action copy_link() {
  skip if running

  link = "{window.location.origin}/{game.order.query()}"
  if await Clipboard.write(link) {
    toasts.show("Copied. The link serves this very lunch.", kind: :success)
  } else {
    toasts.show("This browser wouldn't copy it. The link is {link}", kind: :error, duration: 0s)
  }
}

pub view Panel() {
  <section class="panel">
    <header>
      <hgroup>
        <p>"Lunch {game.order.dish.number()} of {menu.Dish.all.size}"</p>
        <h2>{game.order.dish.title}</h2>
      </hgroup>
      <button
        class="ghost icon"
        aria-label="Copy a link to this lunch"
        data-tip="Copy a link to this lunch"
        on.click={copy_link()}
      >
        <Icon name={icons.link}/>
      </button>
    </header>
    <Slider/>
  </section>
}

view Slider() {
  live setting = aim.setting(game.cut)

  <label class="slider">
    match game.round.tool() {
      :knife => {
        "Angle"
        <input
          type="range"
          aria-label="Angle"
          min="0"
          max="359"
          value={@setting}
          on.input={game.adjust(value)}
        />
        <span>"{@setting}°"</span>
      }
      :cutter => {
        "Radius"
        <input
          type="range"
          aria-label="Radius"
          min={smallest_radius / 10}
          max={largest_radius / 10}
          value={@setting}
          on.input={game.adjust(value)}
        />
        <span>"{@setting} mm"</span>
      }
    }
  </label>
}
