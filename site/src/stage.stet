// The canvas.
import browser
import ./game { Order }
import ./paint/asphalt
import ./paint/crumbs
import ./paint/pen { fit }

fn animate(canvas: HTMLCanvasElement) {
  var painted: (Order, Int)? = none
  loop {
    pixels = (F64(canvas.client_width) * window.device_pixel_ratio).to_int_clamped(4, 2640)
    if painted != (game.order, pixels) {
      pen = fit(canvas, pixels)
      asphalt.paint(pen)
      crumbs.paint(pen, game.round.lunch.portions)
      painted = (game.order, pixels)
    }

    _ = await Window.next_frame()
  }
}

pub view Stage() {
  <canvas
    role="img"
    aria-label="{game.order.dish.title}, flattened on the road"
    on.mount={await animate(element)}
  ></canvas>
}
