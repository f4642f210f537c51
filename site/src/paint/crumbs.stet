// The flattened food. All the smears go down first, so that every crumb shows on top of them.
import browser
import math { tau }
import random { Rng }
import ../scales { Food, Portion }
import ../vector { Vector }
import ./pen { Pen, disc, fit, new_layer, stamp, vary }

type Colors { rind: Str, smear: Str, dark: Str, light: Str }

table colors_of(food: Food) -> Colors {
  :bread  => Colors { rind: "#9a5b27", smear: "#dfc79c", dark: "#f3e4c4", light: "#fff7e4" }
  :cheese => Colors { rind: "#b96a05", smear: "#e5950f", dark: "#ffb31c", light: "#ffc93e" }
  :pickle => Colors { rind: "#27511a", smear: "#4a8226", dark: "#64a832", light: "#8ac943" }
}

const crumb_corners = 5
const crust_color = "#4d2408"
const crust_width = 2.6

// Discs this large round the crumbs leave no gaps inside a patch.
const crust_distance = 8.4

pub fn paint(pen: Pen, portions: [Portion]) {
  var rng = random.new(1)
  for portion in portions { paint_streaks(pen, portion, edit rng) }

  for portion in portions {
    paint_smear(pen, portion, colors_of(portion.food).rind, 7.6, edit rng)
    paint_smear(pen, portion, colors_of(portion.food).smear, 5.8, edit rng)
  }

  for portion in portions {
    colors = colors_of(portion.food)
    for crumb in portion.crumbs {
      pen.fill_style = if rng.chance(0.5) { colors.dark } else { colors.light }
      paint_crumb(pen, Vector.of(crumb), edit rng)
    }
  }
}

// Outlines the bread on top of the other foods, to show where it ends beneath them.
pub fn paint_crust(pen: Pen, bread: Portion, zoom: F64) {
  crust = fit(new_layer(), pen.canvas.width)
  crust.fill_style = crust_color
  for crumb in bread.crumbs {
    disc(crust, Vector.of(crumb), crust_distance + crust_width * zoom)
  }

  crust.global_composite_operation = :destination_out
  for crumb in bread.crumbs { disc(crust, Vector.of(crumb), crust_distance) }

  // It's kept off the bare road, where it would make the bread look larger.
  pen.save()
  pen.global_composite_operation = :source_atop
  stamp(pen, crust)
  pen.restore()
}

// Faint grease marks, which the roller has dragged down the road.
fn paint_streaks(pen: Pen, portion: Portion, edit rng: Rng) {
  pen.fill_style = colors_of(portion.food).smear
  pen.global_alpha = 0.07
  for crumb in portion.crumbs {
    spot = Vector.of(crumb)
    pen.fill_rect(spot.x, spot.y - 1.5, vary(edit rng, 10.0, 75.0), 3.0)
  }

  pen.global_alpha = 1
}

fn paint_smear(pen: Pen, portion: Portion, color: Str, radius: F64, edit rng: Rng) {
  pen.fill_style = color
  for crumb in portion.crumbs {
    spot = Vector.of(crumb)
    (length, tilt) = (radius + vary(edit rng, 1.0, 4.0), vary(edit rng, -0.5, 0.5))
    pen.begin_path()
    pen.ellipse(spot.x, spot.y, length, radius, tilt, 0, tau)
    pen.fill()
  }
}

fn paint_crumb(pen: Pen, center: Vector, edit rng: Rng) {
  turn = tau * rng.float()
  pen.begin_path()
  for i in 0..crumb_corners {
    outward = Vector.toward(turn + tau * F64(i) / F64(crumb_corners))
    corner = center + outward * vary(edit rng, 3.3, 4.6)
    pen.line_to(corner.x, corner.y)
  }

  pen.fill()
}
