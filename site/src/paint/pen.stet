// Small helpers for the canvas. Every picture is drawn in the road's millimeters.
import browser
import math { tau }
import random { Rng }
import ../vector { Vector, road }

pub type Pen = CanvasRenderingContext2D

// Wipes the canvas, and returns a pen for which the road just fills it.
pub fn fit(canvas: HTMLCanvasElement, pixels: Int) -> Pen {
  scale = F64(pixels) / road.x
  canvas.width = pixels
  canvas.height = (road.y * scale).round()
  pen = canvas.get_context("2d") else panic("this browser has no 2D canvas")
  pen.scale(scale, scale)
  pen.line_join = :round
  pen
}

// A hidden canvas, for a picture that's too slow to paint at every frame.
pub fn new_layer() -> HTMLCanvasElement { document.create_element("canvas") }

pub fn stamp(pen: Pen, layer: Pen) { pen.draw_image(layer.canvas, 0, 0, road.x, road.y) }

pub fn disc(pen: Pen, center: Vector, radius: F64) {
  pen.begin_path()
  pen.arc(center.x, center.y, radius, 0, tau)
  pen.fill()
}

pub fn box(pen: Pen, color: Str, x: F64, y: F64, width: F64, height: F64, corner: F64 = 0.0) {
  pen.fill_style = color
  pen.begin_path()
  pen.round_rect(x, y, width, height, corner)
  pen.fill()
}

// A random size or angle. The painters have their own, so that a change here can't alter a lunch.
pub fn vary(edit rng: Rng, low: F64, high: F64) -> F64 { low + (high - low) * rng.float() }
