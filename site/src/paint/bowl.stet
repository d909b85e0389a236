// The porcelain bowl, with a band of blue waves inside its lip.
import browser
import math { pi, tau }
import ../physics/plane { bowl_radius, origin, vec }
import ./brush { Pen, along_light, fill, glow, stroke, trace_circle }

// The canvas spans this far from the middle of the bowl.
pub const outer_radius = 470.0

const glaze = "#f4efe3"
const cobalt = "#27477f"
const wave_count = 66

pub fn paint_bowl(pen: Pen) {
  trace_circle(pen, origin, outer_radius - 1.0)
  fill(pen, glaze)
  paint_waves(pen)
  shade_wall(pen)
  paint_lip(pen)
}

// Where the broth climbs the wall, and catches the light on the far side.
pub fn paint_waterline(pen: Pen) {
  trace_circle(pen, origin, bowl_radius + 2.0)
  stroke(pen, "rgb(190 125 45 / 0.45)", 7.0)
  for half_angle in [0.2, 0.4, 0.6, 0.8] {
    pen.begin_path()
    pen.arc(0, 0, bowl_radius + 1.0, 0.3 * pi - half_angle, 0.3 * pi + half_angle)
    stroke(pen, "rgb(255 250 230 / 0.25)", 1.8)
  }
}

// Each row of waves overlaps the one outside it, like scales.
fn paint_waves(pen: Pen) {
  for row, radius in [431.0, 420.0, 409.0] {
    for i in 0..wave_count {
      pen.save()
      pen.rotate((F64(i) + F64(row) / 2.0) * tau / F64(wave_count))
      for size in [20.0, 14.5, 9.0] {
        trace_circle(pen, vec(radius, 0.0), size)
        fill(pen, if size < 10.0 { "#7f9bc6" } else { glaze })
        stroke(pen, cobalt, size / 10.0)
      }

      pen.restore()
    }
  }

  trace_circle(pen, origin, 421.0)
  fill(pen, glaze)
  stroke(pen, cobalt, 2.5)
  trace_circle(pen, origin, 454.0)
  stroke(pen, cobalt, 3.0)
}

// The wall slopes inward, so the side that's nearest the window is the one in shade.
fn shade_wall(pen: Pen) {
  trace_circle(pen, origin, 459.0)
  pen.fill_style =
    along_light(pen, 459.0, [(0.0, "rgb(45 30 25 / 0.42)"), (0.75, "rgb(45 30 25 / 0)")])
  pen.fill()
  glow(pen, origin, 459.0, [(0.86, "rgb(120 70 20 / 0.35)"), (0.96, "rgb(120 70 20 / 0)")])
}

fn paint_lip(pen: Pen) {
  trace_circle(pen, origin, outer_radius - 3.0)
  pen.stroke_style = along_light(pen, outer_radius, [(0.0, "#e6dcc8"), (1.0, "#9c8f7a")])
  pen.line_width = 4.5
  pen.stroke()
  trace_circle(pen, origin, 461.5)
  stroke(pen, "#fffdf7", 2.5)
}
