// The rules and the keys, behind a button.
import icons { Icon }
import widgets/dialog
import widgets/shortcuts
import ./guide
import ./keys
import ./round { tries_allowed }
import ./scales { winning_score }

pub view Help() {
  var is_open = false

  <button
    class="ghost icon"
    aria-label="How to play"
    data-tip="How to play"
    on.click={@is_open = true}
  >
    <Icon name={icons.circle_question_mark}/>
  </button>
  if @is_open {
    <dialog.Dialog aria-label="How to play" on.close={@is_open = false}>
      <h2 tabindex="-1" autofocus>"How to play"</h2>
      <p>
        "Halve every food with a single cut. You get {tries_allowed(:knife)} tries with the knife, "
        "and {tries_allowed(:cutter)} with the ring."
      </p>
      <p>
        "Only the least fairly divided food counts. Its smaller share, as a percentage of a true "
        "half, is your score, and {winning_score} wins. A win earns three stars at the first try, "
        "one at the last, and two in between."
      </p>
      <p>
        "Stuck? The bread guide keeps the bread halved, give or take {guide.leeway} crumbs, so you "
        "choose only the knife's angle or the ring's center. It costs no try, but once it has been "
        "on, a win earns one star fewer, though always at least one."
      </p>
      <p>
        "Press a used try's box to look back at it. If you have a try left, that switches the guide "
        "off and puts the tool on that cut. No cut is weighed twice."
      </p>
      <p>
        "However two foods are spread, some straight line halves them both. That's the ham "
        "sandwich theorem. Three foods take a circle. Every lunch here has been checked, so "
        "there's always a way to win."
      </p>
      <shortcuts.Sheet commands={keys.commands}/>
      <footer><button on.click={@is_open = false}>"Back to lunch"</button></footer>
    </dialog.Dialog>
  }
}
