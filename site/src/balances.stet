// A seesaw for each food, with Mo's crumbs on the left and Bert's on the right.
import ./game
import ./scales { Portion, Split, least_fair_percent, weigh, winning_score }
import ./sweep
import ./workers { Workers }

const steepest_tilt = 5.0

// What's on the scales, which is nothing before the first cut.
live splits = if game.is_answer_shown {
  weigh(game.round.lunch.portions, sweep.green_cut)
} else {
  game.picked_try?.splits else []
}

live caption: Text = match game.phase {
  :sweeping => "Searching for a fair cut…"
  :finished => "The green cut scores {scales.score(game.round.lunch.portions, sweep.green_cut)}"
  _ if @splits.is_empty() => "Nothing weighed yet"
  _ if game.picked + 1 == game.round.tries.size => "Your last cut"
  else => "Looking back at Cut {game.picked + 1}"
}

// While the sweep has the scales, the player's own figures stay beside it.
live players_splits: List<Split> = if game.is_answer_shown {
  game.picked_try?.splits else []
} else {
  []
}

pub view Balances() {
  <h4 class.sweep={game.is_answer_shown}>{@caption}</h4>
  <Workers splits={@splits}/>
  <ul class="balances" class.sweep={game.is_answer_shown} aria-label="The scales">
    for index, portion in game.round.lunch.portions key portion.food {
      <Balance portion={portion} split={@splits.get(index)} earlier={@players_splits.get(index)}/>
    }
  </ul>
}

view Balance(portion: Portion, split: Split?, earlier: Split?) {
  live percent = 100.0 * (split?.fraction() else 0.5)
  live tilt = ((50.0 - @percent) / 4.0).clamp(-steepest_tilt, steepest_tilt)
  live is_fair = (split?.score() else 0) >= winning_score

  <li class="food-{portion.food.name}" class.unweighed={split is none}>
    <b class="for-mo"><span class="sr-only">"Mo: "</span>{count_text(split?.mo)}</b>
    <span class="food">
      "{portion.food.label} "
      <small>"{portion.crumbs.size} crumbs"</small>
      if @is_fair { <span class="tick" role="img" aria-label="fair">" ✓"</span> }
    </span>
    <b class="for-bert"><span class="sr-only">"Bert: "</span>{count_text(split?.bert)}</b>
    <div class="beam" style.rotate="{@tilt}deg">
      <div class="share" style.width="{@percent}%"></div>
      <div class="margin" style.inset-inline="{least_fair_percent}%"></div>
    </div>
    if earlier is some(own) {
      <small class="earlier">"was {own.mo}"</small>
      <small class="earlier">"was {own.bert}"</small>
    }
  </li>
}

fn count_text(count: Size?) -> Text { count.map(crumbs => "{crumbs}") else "?" }
