// Stars, for the menu and for the sign that goes up after a win.
import ./round { Stars, most_stars }

pub view StarRow(earned: Stars) {
  <span class="stars" role="img" aria-label={earned.with_noun("star")}>
    <span class="earned">{"★".repeat(earned)}</span>
    <span class="dim">{"★".repeat(most_stars - earned)}</span>
    <span class="hollow">{"☆".repeat(most_stars - earned)}</span>
  </span>
}

pub view WinSign(earned: Stars) {
  <div class="win-sign">"Fair shares" <StarRow earned={earned}/></div>
}
