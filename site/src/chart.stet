// A graph of Mo's share of each food, which grows as the sweep goes on.
import ./game
import ./scales { Portion, least_fair_percent }
import ./sweep

// The graph is 100 high, so that a unit is one percent.
const width = 280.0

pub view Chart() {
  <figure class="chart">
    <svg viewBox="-4 -4 324 108" role="img" aria-label="Every food's share meets at one half">
      <rect class="paper" width={width} height="100"/>
      <rect
        class="band"
        y={least_fair_percent}
        width={width}
        height={100 - 2 * least_fair_percent}
      />
      for (label, y) in [("all", 9), ("half", 54), ("none", 100)] key label {
        <text x={width + 8.0} y={y}>{label}</text>
      }
      for portion in game.round.lunch.portions key portion.food { <Curve portion={portion}/> }
    </svg>
    <figcaption>"Mo's share of each food as the cut moves"</figcaption>
  </figure>
}

view Curve(portion: Portion) {
  live points = points_of(portion)

  <polyline class="curve-{portion.food.name}" points={@points[..sweep.step + 1].join(" ")}/>
}

fn points_of(portion: Portion) -> List<Text> {
  cuts = game.shown_sweep
  List.filled_by(cuts.size, step => {
    x = width * F64(step) / F64(cuts.size - 1)
    y = 100.0 * (1.0 - portion.split(cuts[step]).fraction())
    "{x.to_fixed(1)},{y.to_fixed(1)}"
  })
}
