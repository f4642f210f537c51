// The canvas, and the pointer on it.
import browser
import ./aim
import ./animation
import ./cut { Cut }
import ./drag
import ./game
import ./paint/scene { Canvases, Easel, Scene }
import ./sweep
import ./vector { Vector, road }

const most_pixels = 2640
const handle_reach = 30.0

// On a canvas that's narrower than this, the handles stop shrinking with the road.
const roomy_width = 660.0

live picked_cut = game.picked_try?.cut

// The cut that's being weighed shows as a gap between the shares, and a mark would fill it. So then
// there's a mark only if the player has picked an earlier try.
live picked_earlier_cut: Cut? = if @picked_cut == game.cut { none } else { @picked_cut }

live scene: Scene = match game.phase {
  :rolling => :rolling(animation.progress)
  :aiming => :aiming(game.cut, @picked_cut, game.is_guided)
  :weighing => :parting(game.cut, animation.progress, @picked_earlier_cut)
  :sweeping | :finished => :sweeping(sweep.green_cut, sweep.wake, @picked_cut)
}

fn zoom_at(width: F64) -> F64 { max(1.0, roomy_width / max(width, 100.0)) }

fn pixels_across(canvas: HTMLCanvasElement) -> Int {
  (F64(canvas.client_width) * window.device_pixel_ratio).to_int_clamped(4, most_pixels)
}

// A browser that restarts its graphics gives each canvas back blank, and with its pen reset.
var is_wiped = false

// The road and the food are painted once for each lunch, size and wipe, and a frame only if it
// differs.
fn animate(canvas: HTMLCanvasElement) {
  canvases = Canvases(canvas)
  for used in canvases.all() { used.on_contextrestored(_ => @is_wiped = true) }

  loop {
    @is_wiped = false
    (order, pixels) = (game.order, pixels_across(canvas))
    easel = Easel(canvases, pixels, zoom_at(F64(canvas.client_width)), game.round.lunch.portions)
    var painted: Scene? = none
    while order == game.order and pixels == pixels_across(canvas) and not @is_wiped {
      if painted != @scene { easel.paint(@scene) }
      painted = @scene
      _ = await Window.next_frame()
    }
  }
}

fn spot_of(event: PointerEvent) -> Vector {
  Vector { x: event.x, y: event.y } * (road.x / event.width)
}

fn grip_at(event: PointerEvent) -> aim.Grip {
  (spot, reach) = (spot_of(event), handle_reach * zoom_at(event.width))
  if game.is_guided {
    aim.grab_guided(game.cut, spot, reach)
  } else {
    aim.grab(game.cut, spot, reach)
  }
}

fn take_hold(event: PointerEvent) {
  if event.button != 0 or not game.can_aim { return }
  game.reach_for_tool()
  drag.start(event.id, grip_at(event))
}

fn follow(event: PointerEvent) {
  grip = drag.grip_of(event.id) else return
  game.move_tool(aim.dragged(game.cut, grip, spot_of(event)))
}

pub view Stage() {
  var is_over_handle = false

  <canvas
    role="img"
    aria-label="{game.order.dish.title}, flattened on the road"
    class.aiming={game.can_aim}
    class.over-handle={@is_over_handle}
    on.mount={await animate(element)}
    on.pointerdown={take_hold(event)}
    on.pointermove={
      follow(event)
      @is_over_handle = grip_at(event) is not :slide(_)
    }
    on.pointerup={drag.let_go(event.id)}
    on.pointercancel={drag.let_go(event.id)}
  ></canvas>
}
