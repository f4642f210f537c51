// The row of controls under the road.
import ./aim
import ./cut { largest_radius, smallest_radius, units_per_millimeter }
import ./game
import ./presses { once }
import ./round { tries_allowed }

pub view Controls() {
  <div class="controls">
    <Tries/>
    <Slider/>
    <GuideSwitch/>
    <AnswerButton/>
    <MainButton/>
  </div>
}

view Tries() {
  <ol class="tries" aria-label="Your cuts">
    for index in 0..tries_allowed(game.round.tool()) {
      label = "Cut {index + 1}"
      <li>
        if game.round.tries.get(index) is some(tried) {
          <button
            class="plain try made"
            class.won={tried.is_win()}
            aria-label={label}
            aria-describedby="score-{index}"
            aria-current={index == game.picked}
            on.click={game.look_back(index)}
          >
            <small>{label}</small>
            <b id="score-{index}">"{tried.score}"</b>
          </button>
        } else {
          <div class="try"><small>{label}</small><b>"–"</b></div>
        }
      </li>
    }
  </ol>
}

view GuideSwitch() {
  <label class="guide">
    <span>"Bread guide"</span>
    <input
      type="checkbox"
      role="switch"
      aria-label="Bread guide"
      aria-describedby="guide-price"
      disabled={not game.can_aim}
      checked={game.is_guided}
      on.click={once(:guide_switch, event, () => game.switch_guide(not game.is_guided))}
    />
    <small id="guide-price">
      if game.round.guide != :unused {
        "Paid for"
      } else if game.can_aim and game.round.tries_left() == 1 {
        "Free now"
      } else {
        "Costs a star"
      }
    </small>
  </label>
}

view AnswerButton() {
  <button on.click={once(:answer_button, event, () => game.toggle_sweep())}>
    match game.phase {
      :sweeping => "Skip ahead"
      :finished => "Watch again"
      else => "Show answer"
    }
  </button>
}

fn cut_or_serve() {
  if game.is_answer_shown { game.serve(game.next_dish) } else { game.make_cut() }
}

// This stays one element, and is never truly disabled, so that it keeps the keyboard's focus.
view MainButton() {
  <button
    class="primary"
    aria-disabled={not game.can_cut and not game.is_answer_shown}
    on.click={once(:main_button, event, () => cut_or_serve())}
  >
    if not game.is_answer_shown {
      "Cut and weigh"
    } else if game.next_dish == game.order.dish {
      "Another helping"
    } else {
      "Next lunch"
    }
  </button>
}

fn adjust(setting: Int) { game.move_tool(aim.with_setting(game.cut, setting)) }

// While it has the focus, the arrows work the slider and don't move the cut.
fn keep_arrows(event: KeyEvent) {
  if event.key.starts_with("Arrow") { event.stop_propagation() }
}

view Slider() {
  live setting = aim.setting(game.cut)

  <div class="slider">
    match game.round.tool() {
      :knife => {
        "Angle"
        <input
          type="range"
          aria-label="Angle"
          min="0"
          max="359"
          disabled={not game.can_aim}
          value={@setting}
          on.keydown={keep_arrows(event)}
          on.input={adjust(value)}
        />
        <span>"{@setting}°"</span>
      }
      :cutter => {
        "Radius"
        // A disabled slider that kept the focus would swallow the keys, so the guide gets a new
        // one.
        <input
          key={game.is_guided}
          type="range"
          aria-label="Radius"
          min={smallest_radius / units_per_millimeter}
          max={largest_radius / units_per_millimeter}
          disabled={not game.can_aim or game.is_guided}
          value={@setting}
          on.keydown={keep_arrows(event)}
          on.input={adjust(value)}
        />
        <span>"{@setting} mm"</span>
      }
    }
  </div>
}
