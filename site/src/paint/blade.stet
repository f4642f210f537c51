// A cut on the road: its edge, the two sides that it makes, and the handles that move it.
import browser
import math { pi, tau }
import ../aim
import ../cut { Cut, Worker }
import ../vector { Vector, angle_of, radius_of, road }
import ./pen { Pen, box, disc }

pub const steel = "#ffffff"
pub const mint = "#4be3ac"
const ink = "#17181b"

// From anywhere on the road, this is far enough to leave it.
const far = road.x + road.y
const tag_margin = 40.0

table color_of(worker: Worker) -> Str {
  :mo   => "#5cc8ff"
  :bert => "#ff8fa8"
}

fn trace_edge(pen: Pen, cut: Cut) {
  center = Vector.of(cut.center())
  pen.begin_path()
  match cut {
    :line(line) => {
      arm = Vector.toward(angle_of(line)) * far
      pen.move_to(center.x - arm.x, center.y - arm.y)
      pen.line_to(center.x + arm.x, center.y + arm.y)
    }
    :ring(ring) => pen.arc(center.x, center.y, radius_of(ring), 0, tau)
  }
}

// Makes a path round one worker's side, to be used with the even-odd rule.
pub fn trace_side(pen: Pen, cut: Cut, worker: Worker) {
  center = Vector.of(cut.center())
  pen.begin_path()
  match cut {
    :line(line) => pen.arc(center.x, center.y, far, angle_of(line), angle_of(line) + pi)
    :ring(ring) => pen.arc(center.x, center.y, radius_of(ring), 0, tau)
  }

  if worker == :bert { pen.rect(0, 0, road.x, road.y) }
}

pub fn tint_sides(pen: Pen, cut: Cut) {
  pen.global_alpha = 0.13
  for worker in Worker.all {
    pen.fill_style = color_of(worker)
    trace_side(pen, cut, worker)
    pen.fill(:evenodd)
  }

  pen.global_alpha = 1
}

// The dark border lets it show on bread as well as on the road.
pub fn paint_edge(pen: Pen, cut: Cut, color: Str, width: F64) {
  trace_edge(pen, cut)
  pen.stroke_style = ink
  pen.line_width = 2.0 * width
  pen.stroke()
  pen.stroke_style = color
  pen.line_width = width
  pen.stroke()
}

// A dashed line where the player has cut.
pub fn paint_scar(pen: Pen, cut: Cut, zoom: F64) {
  pen.save()
  pen.set_line_dash([9.0 * zoom, 7.0 * zoom])
  paint_edge(pen, cut, "#d5d8de", 2.0 * zoom)
  pen.restore()
}

// Earlier cuts are fainter.
pub fn paint_wake(pen: Pen, cuts: [Cut]) {
  pen.stroke_style = mint
  pen.line_width = 1.5
  for index, cut in cuts {
    pen.global_alpha = 0.35 * F64(index + 1) / F64(cuts.size)
    trace_edge(pen, cut)
    pen.stroke()
  }

  pen.global_alpha = 1
}

// The guide takes over sliding a line and sizing a ring, so those handles go while it's on.
pub fn paint_handles(pen: Pen, cut: Cut, zoom: F64, is_guided: Bool) {
  center = Vector.of(cut.center())
  if cut is :ring(_) or not is_guided { paint_knob(pen, center, 0.0, 4, 0.85 * zoom) }
  match cut {
    :line(line) => {
      for spot in aim.handles(line) { paint_knob(pen, spot, angle_of(line) + pi / 2.0, 2, zoom) }
    }
    :ring(_) if is_guided => {}
    :ring(ring) => {
      for quarter in 0..4 {
        angle = (F64(quarter) + 0.5) * pi / 2.0
        paint_knob(pen, center + Vector.toward(angle) * radius_of(ring), angle, 2, 0.85 * zoom)
      }
    }
  }
}

// A button, with an arrowhead for each way that it moves.
fn paint_knob(pen: Pen, spot: Vector, angle: F64, arrows: Int, size: F64) {
  pen.save()
  pen.translate(spot.x, spot.y)
  pen.rotate(angle)
  pen.scale(size, size)
  pen.fill_style = ink
  disc(pen, Vector {}, 17.0)
  pen.fill_style = steel
  disc(pen, Vector {}, 15.0)
  pen.fill_style = ink
  for _ in 0..arrows {
    pen.fill(Path2D("M12 0 5 4.5V-4.5z"))
    pen.rotate(tau / F64(arrows))
  }

  pen.restore()
}

// Each worker's name, on that worker's side.
pub fn paint_tags(pen: Pen, cut: Cut, zoom: F64) {
  for (worker, spot) in tag_centers(cut, zoom) { paint_tag(pen, worker, spot, zoom) }
}

// The tags go at the first place along the cut where they're least cramped by the road's edge.
fn tag_centers(cut: Cut, zoom: F64) -> List<(Worker, Vector)> {
  pairs = places_along(cut).map(((spot, toward_mo)) => {
    gap = (10.0 + 23.0 * toward_mo.x.abs() + 11.0 * toward_mo.y.abs()) * zoom
    (spot + toward_mo * gap, spot - toward_mo * gap)
  })

  (mo, bert) = pairs.min_by(pair => missing_margin(pair.0, zoom) + missing_margin(pair.1, zoom))
    else panic("every cut has places along it")
  [(:mo, mo), (:bert, bert)]
}

fn missing_margin(spot: Vector, zoom: F64) -> F64 {
  max(0.0, tag_margin * zoom - spot.distance_to_edge())
}

// Spots on the cut, each with the direction of Mo's side. A ring's start at its top. A line's start
// off the road, so that its tags end up near the edge, where they cover the least food.
fn places_along(cut: Cut) -> List<(Vector, Vector)> {
  center = Vector.of(cut.center())
  match cut {
    :line(line) => {
      along = Vector.toward(angle_of(line))
      millimeters = (2.0 * far).to_int_clamped()
      List.filled_by(millimeters, i => (center + along * (F64(i) - far), along.quarter_turn()))
    }
    :ring(ring) => List.filled_by(360, degree => {
      inward = Vector.toward(F64(degree + 90).to_radians())
      (center - inward * radius_of(ring), inward)
    })
  }
}

fn paint_tag(pen: Pen, worker: Worker, spot: Vector, zoom: F64) {
  pen.save()
  pen.translate(spot.x, spot.y)
  pen.scale(zoom, zoom)
  box(pen, color_of(worker), -23.0, -11.0, 46.0, 22.0, corner: 11.0)
  pen.fill_style = ink
  pen.font = "bold 14px system-ui, sans-serif"
  pen.text_align = :center
  pen.fill_text(worker.label, 0, 5)
  pen.restore()
}
