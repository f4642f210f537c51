// The panel beside the road.
import ./aim
import ./cut { largest_radius, smallest_radius }
import ./game
import ./menu

pub view Panel() {
  <section class="panel">
    <hgroup>
      <p>"Lunch {game.order.dish.number()} of {menu.Dish.all.size}"</p>
      <h2>{game.order.dish.title}</h2>
    </hgroup>
    <Slider/>
  </section>
}

view Slider() {
  live setting = aim.setting(game.cut)

  <label class="slider">
    match game.round.tool() {
      :knife => {
        "Angle"
        <input
          type="range"
          aria-label="Angle"
          min="0"
          max="359"
          value={@setting}
          on.input={game.adjust(value)}
        />
        <span>"{@setting}°"</span>
      }
      :cutter => {
        "Radius"
        <input
          type="range"
          aria-label="Radius"
          min={smallest_radius / 10}
          max={largest_radius / 10}
          value={@setting}
          on.input={game.adjust(value)}
        />
        <span>"{@setting} mm"</span>
      }
    }
  </label>
}
