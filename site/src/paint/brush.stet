// Small helpers for drawing. Every picture is drawn in the soup's own units.
import browser
import math { tau }
import ../physics/plane { Vec, vec }

pub type Pen = CanvasRenderingContext2D

// The window is up and to the left.
pub const toward_light = vec(-0.6, -0.8)

// A pen for a square picture that's kept off the page, and spans `reach` on each side of the
// origin.
pub fn sheet(pixels: Int, reach: F64) -> Pen {
  canvas = document.create_element("canvas")
  pen = canvas.get_context("2d") else panic("a new canvas has a 2D context")
  resize(pen, pixels, reach)
  pen
}

// A sheet that's a little sharper than the screen. One that was far sharper would look jagged.
pub fn sprite(reach: F64, pixels_per_unit: F64) -> Pen {
  sheet((3.2 * reach * pixels_per_unit).to_int_clamped(8, 200), reach)
}

pub fn resize(pen: Pen, pixels: Int, reach: F64) {
  pen.canvas.width = pixels
  pen.canvas.height = pixels
  middle = F64(pixels) / 2.0
  pen.set_transform(middle / reach, 0, 0, middle / reach, middle, middle)
  pen.line_cap = :round
  pen.line_join = :round
}

// Draws a sheet with its middle at a point.
pub fn stamp(pen: Pen, picture: HTMLCanvasElement, at: Vec, reach: F64) {
  pen.draw_image(picture, at.x - reach, at.y - reach, 2.0 * reach, 2.0 * reach)
}

pub fn trace_circle(pen: Pen, center: Vec, radius: F64) {
  pen.begin_path()
  pen.arc(center.x, center.y, radius, 0, tau)
}

pub fn fill(pen: Pen, color: Str) {
  pen.fill_style = color
  pen.fill()
}

pub fn stroke(pen: Pen, color: Str, width: F64) {
  pen.stroke_style = color
  pen.line_width = width
  pen.stroke()
}

pub fn radial(pen: Pen, center: Vec, radius: F64, stops: [(F64, Str)]) -> CanvasGradient {
  gradient = pen.create_radial_gradient(center.x, center.y, 0, center.x, center.y, radius)
  for (offset, color) in stops { gradient.add_color_stop(offset, color) }
  gradient
}

// A gradient that runs from the lit side of the origin to the shaded side.
pub fn along_light(pen: Pen, reach: F64, stops: [(F64, Str)]) -> CanvasGradient {
  lit = toward_light * reach
  gradient = pen.create_linear_gradient(lit.x, lit.y, -lit.x, -lit.y)
  for (offset, color) in stops { gradient.add_color_stop(offset, color) }
  gradient
}

pub fn glow(pen: Pen, center: Vec, radius: F64, stops: [(F64, Str)]) {
  trace_circle(pen, center, radius)
  pen.fill_style = radial(pen, center, radius, stops)
  pen.fill()
}
