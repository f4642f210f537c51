// Puts one frame together.
import browser
import math { pi }
import ../cut { Cut, Worker }
import ../scales { Portion }
import ../vector { Vector, angle_of, radius_of, road }
import ./asphalt
import ./blade
import ./crumbs
import ./pen { Pen, fit, new_layer, stamp }
import ./roller

const widest_gap = 11.0

// `mark` is the try that gets a dashed line.
pub type Scene =
  | rolling(progress: F64)
  | aiming(cut: Cut, mark: Cut?, is_guided: Bool)
  | parting(cut: Cut, progress: F64, mark: Cut?)
  | sweeping(cut: Cut, wake: List<Cut>, mark: Cut?)

// The canvas that's on the page, and the hidden ones that its frames are made from.
pub type Canvases { shown: HTMLCanvasElement, ground: HTMLCanvasElement, food: HTMLCanvasElement }

pub fn Canvases.new(shown: HTMLCanvasElement) -> Canvases {
  Canvases { shown, ground: new_layer(), food: new_layer() }
}

pub fn Canvases.all(self) -> List<HTMLCanvasElement> { [@shown, @ground, @food] }

// `zoom` enlarges the handles and labels on a small screen.
pub type Easel { pen: Pen, ground: Pen, food: Pen, zoom: F64, has_pickle: Bool }

pub fn Easel.new(canvases: Canvases, pixels: Int, zoom: F64, portions: [Portion]) -> Easel {
  (ground, food) = (fit(canvases.ground, pixels), fit(canvases.food, pixels))
  asphalt.paint(ground)
  crumbs.paint(food, portions)
  crumbs.paint_crust(food, portions[0], zoom)
  has_pickle = portions.any(portion => portion.food == :pickle)
  Easel { pen: fit(canvases.shown, pixels), ground, food, zoom, has_pickle }
}

pub fn Easel.paint(self, scene: Scene) {
  stamp(@pen, @ground)
  match scene {
    :rolling(progress) => @paint_rolling(progress)
    :aiming(cut, mark, is_guided) => {
      @paint_divided(cut, blade.steel, mark)
      blade.paint_handles(@pen, cut, @zoom, is_guided)
    }
    :parting(cut, progress, mark) => {
      @paint_parted(cut, widest_gap * (pi * progress.sqrt()).sin())
      if mark is some(marked) { blade.paint_scar(@pen, marked, @zoom) }
    }
    :sweeping(cut, wake, mark) => {
      blade.paint_wake(@pen, wake)
      @paint_divided(cut, blade.mint, mark)
    }
  }
}

fn Easel.paint_divided(self, cut: Cut, color: Str, mark: Cut?) {
  blade.tint_sides(@pen, cut)
  stamp(@pen, @food)
  if mark is some(marked) { blade.paint_scar(@pen, marked, @zoom) }
  blade.paint_edge(@pen, cut, color, 3.0 * @zoom)
  blade.paint_tags(@pen, cut, @zoom)
}

// The two shares spring apart, or for a ring, the inner one shrinks and the outer one spreads.
fn Easel.paint_parted(self, cut: Cut, gap: F64) {
  blade.tint_sides(@pen, cut)
  for worker in Worker.all {
    @pen.save()
    shift_toward_mo(@pen, cut, if worker == :mo { gap } else { -gap })
    blade.trace_side(@pen, cut, worker)
    @pen.clip(:evenodd)
    stamp(@pen, @food)
    @pen.restore()
  }

  blade.paint_tags(@pen, cut, @zoom)
}

fn shift_toward_mo(pen: Pen, cut: Cut, distance: F64) {
  match cut {
    :line(line) => {
      step = Vector.toward(angle_of(line)).quarter_turn() * distance
      pen.translate(step.x, step.y)
    }
    :ring(ring) => {
      (center, shrink) = (Vector.of(ring.center), distance / radius_of(ring))
      pen.translate(center.x * shrink, center.y * shrink)
      pen.scale(1.0 - shrink, 1.0 - shrink)
    }
  }
}

// The lunch is whole ahead of the drum, and flat behind it.
fn Easel.paint_rolling(self, progress: F64) {
  front = (road.x + roller.length) * progress.pow(1.5)
  crush = front - roller.drum_length / 2.0
  @paint_between(crush, road.x, () => roller.paint_sandwich(@pen, @has_pickle))
  @paint_between(0.0, crush, () => stamp(@pen, @food))
  roller.paint(@pen, front)
}

fn Easel.paint_between(self, left: F64, right: F64, paint: fn()) {
  @pen.save()
  @pen.begin_path()
  @pen.rect(left, 0, right - left, road.y)
  @pen.clip()
  paint()
  @pen.restore()
}
