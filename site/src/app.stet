// The page's layout.
import widgets/toasts
import widgets/tooltips
import ./controls { Controls }
import ./game
import ./help { Help }
import ./keys
import ./menu_bar { MenuBar }
import ./panel { Panel }
import ./scrolling { Strut }
import ./stage { Stage }
import ./stars { WinSign }

view Page() {
  <div class="page dark" on.keydown={keys.press(event)}>
    <header>
      <h1>"Split the Flattened Lunch"</h1>
      <Help/>
      <MenuBar/>
    </header>
    <main>
      <section class="road">
        <Stage/>
        if game.phase == :weighing and game.round.is_won() {
          <WinSign earned={game.round.stars()}/>
        }
        <Controls/>
      </section>
      <Panel/>
    </main>
    <Strut/>
    <toasts.ToastList/>
    <tooltips.Tooltips/>
  </div>
}
