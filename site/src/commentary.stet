// What the page says about the state of play.
import ./cut { Tool, Worker }
import ./game
import ./round { Try }
import ./scales { Split, least_fair, least_fair_percent, winning_score }

pub view Commentary() {
  <div class="commentary" role="status">
    if game.picked_try is some(tried) {
      <h3 class.won={tried.is_win()}>
        <small>"Cut {game.picked + 1}"</small>
        " "
        <span>{headline(tried)}</span>
      </h3>
      if least_fair(tried.splits) is some(split) { <p>{verdict(split)}</p> }
    } else if game.is_answer_shown {
      <h3>"Here's how it's done"</h3>
    } else {
      <h3>{goal(game.round.tool())}</h3>
      <p>
        "Mo and Bert were going to share this, until the roller came by. "
        "Each still wants at least {least_fair_percent}% of every food."
      </p>
    }
    if game.is_answer_shown {
      <p class="hint">{explanation(game.round.tool())}</p>
    } else if game.can_aim {
      <Advice/>
    }
  </div>
}

view Advice() {
  live left = game.round.tries_left()

  if game.round.guide_refuses(game.cut) {
    <p class="refusal">{why_not_halved(game.round.tool())}</p>
  } else if game.repeated is some(index) {
    <p class="refusal">"Already weighed as Cut {index + 1}. You have {@left} left."</p>
  } else if game.round.tries.size > 0 {
    <p class="hint">"Move the cut and try again. You have {@left} left."</p>
  }
}

pub view Tips() {
  <ul class="tips">
    if game.is_guided {
      <li>{guided_grip(game.round.tool())}</li>
    } else {
      <li>"Drag anywhere on the road to move the cut."</li>
      <li>{other_grip(game.round.tool())}</li>
    }
    <li>"The guide (G) halves the bread, for a star."</li>
    <li>"Where patches overlap, every crumb counts. The bread ends at its dark crust."</li>
  </ul>
}

table goal(tool: Tool) -> Str {
  :knife  => "Halve both with one straight cut"
  :cutter => "Halve all three with one ring"
}

table other_grip(tool: Tool) -> Str {
  :knife  => "Drag an outer handle to turn it."
  :cutter => "Drag its rim to resize it."
}

table guided_grip(tool: Tool) -> Str {
  :knife  => "Drag anywhere to turn the knife. It shifts sideways by itself."
  :cutter => "Drag anywhere to move the ring. Its size follows by itself."
}

table why_not_halved(tool: Tool) -> Str {
  :knife  => "The guide can't halve the bread at this angle. Turn the knife a little."
  :cutter => "No ring here can halve the bread: even the widest is too small. Move it nearer."
}

table explanation(tool: Tool) -> Str {
  :knife  => "The green line always halves the bread. It turns until it halves the cheese too."
  :cutter => "The green ring keeps the bread and cheese fair. It roams until the pickle is too."
}

fn headline(tried: Try) -> Text {
  if tried.score == 100 { return "Perfect! You scored 100" }
  if tried.is_win() { return "Fair shares! You scored {tried.score}" }
  "You scored {tried.score}, and {winning_score} wins"
}

fn verdict(split: Split) -> Text {
  if split.mo == split.bert { return "Every food is halved to the crumb." }
  lucky = if split.mo > split.bert { Worker.mo } else { Worker.bert }
  extra = (Int(split.mo) - split.bert).abs().with_noun("more crumb")
  "The {split.food.name} was least fair: {lucky.label} got {extra}."
}
