// Puts one frame together.
import browser
import ../cut { Cut }
import ../scales { Portion }
import ./asphalt
import ./blade
import ./crumbs
import ./pen { Pen, fit, new_layer, stamp }

pub type Scene = aiming(cut: Cut)

// `zoom` enlarges the handles and labels on a small screen.
pub type Easel { pen: Pen, ground: Pen, food: Pen, zoom: F64 }

pub fn Easel.new(canvas: HTMLCanvasElement, pixels: Int, zoom: F64, portions: [Portion]) -> Easel {
  (ground, food) = (new_layer(pixels), new_layer(pixels))
  asphalt.paint(ground)
  crumbs.paint(food, portions)
  Easel { pen: fit(canvas, pixels), ground, food, zoom }
}

pub fn Easel.paint(self, scene: Scene) {
  stamp(@pen, @ground)
  match scene {
    :aiming(cut) => {
      @paint_divided(cut, blade.steel)
      blade.paint_handles(@pen, cut, @zoom)
    }
  }
}

fn Easel.paint_divided(self, cut: Cut, color: Str) {
  blade.tint_sides(@pen, cut)
  stamp(@pen, @food)
  blade.paint_edge(@pen, cut, color, 3.0 * @zoom)
  blade.paint_tags(@pen, cut, @zoom)
}
