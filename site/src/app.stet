// The page's layout.
import widgets/toasts
import widgets/tooltips
import ./controls { Controls }
import ./game
import ./help { Help }
import ./keys
import ./menu { Dish }
import ./panel { Panel }
import ./saved_stars
import ./scrolling { Strut }
import ./stage { Stage }
import ./stars { StarRow, WinSign }

view Page() {
  <div class="page dark" on.keydown={keys.press(event)}>
    <header>
      <h1>"Split the Flattened Lunch"</h1>
      <Help/>
      <Menu/>
    </header>
    <main>
      <section class="road">
        <Stage/>
        if game.phase == :weighing and game.round.is_won() {
          <WinSign earned={game.round.stars()}/>
        }
        <Controls/>
      </section>
      <Panel/>
    </main>
    <Strut/>
    <toasts.ToastList/>
    <tooltips.Tooltips/>
  </div>
}

view Menu() {
  <nav aria-label="Lunches">
    for dish in Dish.all {
      <button
        class="plain dish dish-{dish.tool().name}"
        aria-label="Lunch {dish.number()}: {dish.title}"
        aria-describedby="stars-{dish.name}"
        data-tip={dish.title}
        aria-current={dish == game.order.dish}
        on.click={game.serve(dish)}
      >
        <b>"{dish.number()}"</b>
        <span id="stars-{dish.name}"><StarRow earned={saved_stars.record.stars_for(dish)}/></span>
      </button>
    }
  </nav>
}
