// The road, with a curb along each side.
import browser
import random { Rng }
import ../vector { Vector, road }
import ./pen { Pen, box, disc, vary }

const grit_count = 9000
const curb_depth = 18.0
const curb_stones = 8
const dashes = 5

pub fn paint(pen: Pen) {
  var rng = random.new(1)
  tar = pen.create_radial_gradient(road.x / 2.0, road.y / 2.0, 120, road.x / 2.0, road.y / 2.0, 600)
  tar.add_color_stop(0, "#3a3d43")
  tar.add_color_stop(1, "#25272c")
  pen.fill_style = tar
  pen.fill_rect(0, 0, road.x, road.y)
  paint_markings(pen)
  paint_grit(pen, edit rng)
  paint_curb(pen, 0.0, edit rng)
  paint_curb(pen, road.y - curb_depth, edit rng)
  for x in [30.0, road.x - 30.0] {
    paint_cone(pen, Vector { x, y: 24.0 }, rng.float())
    paint_cone(pen, Vector { x, y: road.y - 24.0 }, rng.float())
  }
}

fn paint_markings(pen: Pen) {
  faded_white = "rgb(255 255 255 / 0.15)"
  period = road.x / F64(dashes)
  for dash in 0..dashes {
    box(pen, faded_white, (F64(dash) + 0.25) * period, road.y / 2.0 - 6.0, period / 2.0, 12.0)
  }

  box(pen, faded_white, 0.0, 30.0, road.x, 5.0)
  box(pen, faded_white, 0.0, road.y - 35.0, road.x, 5.0)
}

fn paint_grit(pen: Pen, edit rng: Rng) {
  for color in ["rgb(255 255 255 / 0.07)", "rgb(0 0 0 / 0.22)"] {
    pen.fill_style = color
    for _ in 0..grit_count {
      size = vary(edit rng, 0.8, 2.6)
      pen.fill_rect(road.x * rng.float(), road.y * rng.float(), size, size)
    }
  }
}

fn paint_curb(pen: Pen, top: F64, edit rng: Rng) {
  box(pen, "#1a1b1f", 0.0, top - 2.0, road.x, curb_depth + 4.0)
  length = road.x / F64(curb_stones)
  for stone in 0..curb_stones {
    color = "hsl(40 4% {rng.between(40, 48)}%)"
    box(pen, color, F64(stone) * length + 1.0, top, length - 2.0, curb_depth, corner: 2.0)
  }
}

fn paint_cone(pen: Pen, spot: Vector, turn: F64) {
  pen.save()
  pen.translate(spot.x, spot.y)
  pen.rotate(turn)
  box(pen, "rgb(0 0 0 / 0.35)", -14.0, -14.0, 34.0, 34.0, corner: 6.0)
  box(pen, "#c2410c", -16.0, -16.0, 32.0, 32.0, corner: 5.0)
  for (color, radius) in [("#f4661b", 13.0), ("#f5f1e8", 9.5), ("#ff7d33", 6.0), ("#5a2008", 2.0)] {
    pen.fill_style = color
    disc(pen, Vector {}, radius)
  }

  pen.restore()
}
