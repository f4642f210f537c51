// A button for each dish, with the stars that it has earned.
import ./game
import ./menu { Dish }
import ./saved_stars
import ./stars { StarRow }

pub view MenuBar() {
  <nav aria-label="Lunches">
    for dish in Dish.all {
      <button
        class="plain dish dish-{dish.tool().name}"
        aria-label="Lunch {dish.number()}: {dish.title}"
        aria-describedby="stars-{dish.name}"
        data-tip={dish.title}
        aria-current={dish == game.order.dish}
        on.click={game.serve(dish)}
      >
        <b>"{dish.number()}"</b>
        <span id="stars-{dish.name}"><StarRow earned={saved_stars.record.stars_for(dish)}/></span>
      </button>
    }
  </nav>
}
