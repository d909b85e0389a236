// The broth, and the noodles that have sunk in it. They give the lenses something to magnify.
import browser
import math { tau }
import random { Rng }
import ../physics/plane { Vec, heading, origin, scatter, vec }
import ./brush { Pen, fill, glow, stroke, toward_light, trace_circle }

// The picture runs past the waterline, so that it has no soft edge when it's enlarged.
pub const depths_reach = 420.0

pub fn paint_depths(pen: Pen) {
  var rng = random.new(11)
  trace_circle(pen, origin, depths_reach)
  fill(pen, "#2c1004")

  // Each layer is veiled by all the broth above it.
  for _ in 0..4 {
    for _ in 0..4 { paint_skein(pen, edit rng) }
    veil(pen, 0.4)
  }

  paint_fish_cake(pen, vec(165.0, 150.0))
  veil(pen, 0.56)
  paint_light(pen)
}

fn veil(pen: Pen, opacity: F64) {
  trace_circle(pen, origin, depths_reach)
  fill(pen, "rgb(88 34 6 / {opacity})")
}

// A few noodles that lie side by side in a wavy curl.
fn paint_skein(pen: Pen, edit rng: Rng) {
  center = scatter(edit rng, 140.0)
  start = rng.float() * tau
  inner = 60.0 + rng.float() * 90.0
  for strand in 0..4 {
    phase = rng.float() * 2.0
    radius = inner + F64(strand) * 15.0
    pen.begin_path()
    for step in 0..70 {
      angle = start + phase * 0.3 + F64(step) * 0.05
      at = center + heading(angle) * (radius + 5.0 * (angle * inner / 17.0 + phase).sin())
      pen.line_to(at.x, at.y)
    }

    stroke(pen, "rgb(40 14 2 / 0.5)", 16.0)
    stroke(pen, "#d9a248", 11.0)
    stroke(pen, "#efc670", 5.0)
  }
}

fn paint_fish_cake(pen: Pen, center: Vec) {
  pen.begin_path()
  for step in 0..=140 {
    angle = F64(step) * tau / 140.0
    at = center + heading(angle) * (54.0 + 3.5 * (angle * 14.0).sin())
    pen.line_to(at.x, at.y)
  }

  stroke(pen, "rgb(40 14 2 / 0.4)", 9.0)
  fill(pen, "#e8cf9f")
  pen.begin_path()
  for step in 0..70 {
    at = center + heading(F64(step) * 0.2) * (F64(step) * 0.52)
    pen.line_to(at.x, at.y)
  }

  stroke(pen, "#e0466a", 7.0)
}

// The broth pales where it's shallow, lies in the wall's shadow on one side, and mirrors the
// window.
fn paint_light(pen: Pen) {
  glow(pen, origin, depths_reach, [
    (0.5, "rgb(120 52 10 / 0)"),
    (0.8, "rgb(128 58 12 / 0.7)"),
    (0.91, "rgb(158 84 22 / 0.95)"),
    (0.96, "#c48a3c"),
  ])
  glow(pen, toward_light * -60.0, 490.0, [(0.8, "rgb(30 10 0 / 0)"), (0.9, "rgb(30 10 0 / 0.38)")])
  glow(pen, toward_light * 170.0, 260.0, [
    (0.0, "rgb(255 225 180 / 0.1)"),
    (1.0, "rgb(255 225 180 / 0)"),
  ])
}
