// The steamroller from above, and the sandwich that lies in its way.
import browser
import ../vector { Vector, road }
import ./pen { Pen, box, disc }

// From the front of the drum to the last of the smoke.
pub const length = 720.0
pub const drum_length = 150.0

const green = "#1f6b4a"
const dark_green = "#124530"
const red = "#b3302a"
const brass = "#e3b341"
const puffs = 9

pub fn paint(pen: Pen, front: F64) {
  pen.save()
  pen.translate(front, road.y / 2.0)
  box(pen, "rgb(0 0 0 / 0.3)", -640.0, -255.0, 630.0, 545.0, corner: 40.0)
  paint_drum(pen, -drum_length, -290.0, drum_length, 580.0, front)
  for top in [-290.0, 180.0] { paint_drum(pen, -630.0, top, 260.0, 110.0, front) }

  paint_boiler(pen)
  paint_canopy(pen)
  paint_smoke(pen, front)
  pen.restore()
}

fn paint_drum(pen: Pen, left: F64, top: F64, width: F64, height: F64, traveled: F64) {
  iron = pen.create_linear_gradient(left, 0, left + width, 0)
  iron.add_color_stop(0, "#33373e")
  iron.add_color_stop(0.55, "#c6ccd4")
  iron.add_color_stop(1, "#474c55")
  pen.fill_style = iron
  pen.fill_rect(left, top, width, height)

  // The seams move over the top of the drum as it turns.
  for seam in 0..12 {
    angle = traveled / (2.0 * width) + (30.0 * F64(seam)).to_radians()
    x = left + (width - 3.0) * (1.0 + angle.sin()) / 2.0
    if angle.cos() > 0.0 { box(pen, "rgb(0 0 0 / 0.14)", x, top, 3.0, height) }
  }

  for y in [top - 4.0, top + height - 6.0] { box(pen, red, left, y, width, 10.0, corner: 4.0) }
}

fn paint_boiler(pen: Pen) {
  box(pen, red, -95.0, -304.0, 40.0, 608.0, corner: 12.0)
  shine = pen.create_linear_gradient(0, -105, 0, 105)
  shine.add_color_stop(0, dark_green)
  shine.add_color_stop(0.4, "#35996c")
  shine.add_color_stop(1, dark_green)
  pen.fill_style = shine
  pen.begin_path()
  pen.round_rect(-460, -105, 420, 210, 60)
  pen.fill()
  for x in [-215.0, -275.0, -335.0] { box(pen, brass, x, -105.0, 9.0, 210.0) }

  for (color, radius) in [("#1b1c20", 52.0), (brass, 44.0), ("#08080a", 33.0)] {
    pen.fill_style = color
    disc(pen, Vector { x: -130.0 }, radius)
  }
}

fn paint_canopy(pen: Pen) {
  box(pen, brass, -660.0, -190.0, 290.0, 380.0, corner: 26.0)
  box(pen, green, -653.0, -183.0, 276.0, 366.0, corner: 20.0)
  for rib in -3..=3 {
    box(pen, dark_green, -640.0, 46.0 * F64(rib) - 2.0, 250.0, 4.0)
  }
}

fn paint_smoke(pen: Pen, traveled: F64) {
  for puff in 0..puffs {
    age = (traveled / 600.0 + F64(puff) / F64(puffs)).floor_mod(1.0)
    pen.fill_style = "rgb(240 240 240 / {0.6 * (1.0 - age)})"
    drift = Vector { x: -460.0, y: 110.0 * (2.4 * F64(puff)).sin() }
    disc(pen, Vector { x: -130.0 } + drift * age, 24.0 + 85.0 * age)
  }
}

pub fn paint_sandwich(pen: Pen, has_pickle: Bool) {
  pen.save()
  pen.translate(0.6 * road.x, road.y / 2.0)
  pen.rotate(-0.25)
  box(pen, "rgb(0 0 0 / 0.35)", -78.0, -72.0, 176.0, 176.0, corner: 36.0)
  paint_slice(pen)
  pen.rotate(0.75)
  box(pen, "#ffb31c", -80.0, -80.0, 160.0, 160.0, corner: 5.0)
  if has_pickle {
    pen.fill_style = "#64a832"
    for slice in 0..5 { disc(pen, Vector.toward(1.3 * F64(slice)) * 80.0, 28.0) }
  }

  pen.rotate(-0.62)
  paint_slice(pen)
  pen.restore()
}

fn paint_slice(pen: Pen) {
  loaf = Path2D("M-72 78V-28C-112-100 112-100 72-28V78z")
  pen.fill_style = "#f3e4c4"
  pen.fill(loaf)
  pen.stroke_style = "#9a5b27"
  pen.line_width = 11
  pen.stroke(loaf)
}
