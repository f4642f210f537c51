// A seesaw for each food, with Mo's crumbs on the left and Bert's on the right.
import ./game
import ./scales { Portion, Split, least_fair_percent, winning_score }

const steepest_tilt = 5.0

// There are no splits until something has been weighed.
pub view Balances(splits: [Split]) {
  <ul class="balances" aria-label="The scales">
    for index, portion in game.round.lunch.portions key portion.food {
      <Balance portion={portion} split={splits.get(index)}/>
    }
  </ul>
}

view Balance(portion: Portion, split: Split?) {
  live percent = 100.0 * (split?.fraction() else 0.5)
  live tilt = ((50.0 - @percent) / 4.0).clamp(-steepest_tilt, steepest_tilt)
  live is_fair = (split?.score() else 0) >= winning_score

  <li class="food-{portion.food.name}" class.unweighed={split is none}>
    <b class="for-mo"><span class="sr-only">"Mo: "</span>{count_text(split?.mo)}</b>
    <span class="food">
      "{portion.food.label} "
      <small>"{portion.crumbs.size} crumbs"</small>
      if @is_fair { <span class="tick" role="img" aria-label="fair">" ✓"</span> }
    </span>
    <b class="for-bert"><span class="sr-only">"Bert: "</span>{count_text(split?.bert)}</b>
    <div class="beam" style.rotate="{@tilt}deg">
      <div class="share" style.width="{@percent}%"></div>
      <div class="margin" style.inset-inline="{least_fair_percent}%"></div>
    </div>
  </li>
}

fn count_text(count: Size?) -> Text { count.map(crumbs => "{crumbs}") else "?" }
