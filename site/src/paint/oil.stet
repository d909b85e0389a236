// Each drop is a golden lens, which shows the noodles under it larger and sharper.
import browser
import ../physics/body { Body, position }
import ../physics/measure { radius_of }
import ../physics/plane { origin }
import ../physics/ring
import ../rules/outline { Outline }
import ../rules/slick { Drop }
import ./brush { Pen, along_light, radial, sheet, stroke, toward_light }
import ./depths { depths_reach, paint_depths }

const magnification = 1.35
const lens_pixels = 1260

// A drop of up to this many units is a bead, which is too small to be worth magnifying. A bowl may
// have hundreds, so while a bead is round it's stamped from a picture that was painted once.
const largest_bead = 10

// The gradients suit a drop of radius 1 at the origin, and are stretched to fit each real one.
pub type OilPaints {
  lens: CanvasPattern,
  gold: CanvasGradient,
  edge: CanvasGradient,
  beads: List<HTMLCanvasElement> = [],
}

pub fn OilPaints.new(pen: Pen, pixels_per_unit: F64) -> OilPaints {
  var paints = OilPaints {
    lens: lens_pattern(pen),
    gold: radial(pen, toward_light * 0.22, 1.22, [
      (0.0, "rgb(232 165 26 / 0.32)"),
      (0.55, "rgb(244 180 34 / 0.47)"),
      (0.82, "rgb(255 204 60 / 0.7)"),
      (1.0, "rgb(255 238 150 / 0.95)"),
    ]),
    edge: along_light(pen, 1.0, [(0.0, "#ffe9a8"), (0.45, "#d9951c"), (1.0, "#fff0a6")]),
  }

  for oil in 1..=largest_bead {
    bead = brush.sprite(bead_reach(oil), pixels_per_unit)
    paint_drop(bead, paints, Body.round(origin, 1.03 * radius_of(oil)), oil)
    paints.beads.push(bead.canvas)
  }

  paints
}

// The depths as they look through oil, which is brighter and yellower than through broth.
fn lens_pattern(pen: Pen) -> CanvasPattern {
  sharp = sheet(lens_pixels, depths_reach)
  paint_depths(sharp)
  sharp.global_composite_operation = :color_dodge
  brush.trace_circle(sharp, origin, depths_reach)
  brush.fill(sharp, "#627e30")
  pen.create_pattern(sharp.canvas, "no-repeat") else panic("a canvas makes a pattern")
}

// This leaves room for the shadow.
fn bead_reach(oil: Int) -> F64 { radius_of(oil) + 5.0 }

pub fn paint_oil(pen: Pen, paints: OilPaints, drops: [Drop]) {
  for drop in drops {
    if drop.oil <= largest_bead and is_round(drop) {
      brush.stamp(pen, paints.beads[drop.oil - 1], drop.body.center, bead_reach(drop.oil))
    } else {
      paint_drop(pen, paints, drop.body, drop.oil)
    }
  }
}

// A ring's corners stick out a little past the circle that has the same area.
fn is_round(drop: Drop) -> Bool { 1.0 < drop.body.reach / radius_of(drop.oil) < 1.085 }

fn paint_drop(pen: Pen, paints: OilPaints, body: Body, oil: Int) {
  paint_shadow(pen, body.outline, radius_of(oil))
  trace_outline(pen, body.outline)
  if oil > largest_bead {
    fill_lens(pen, paints, body)
  } else {
    brush.fill(pen, "rgb(200 120 14 / 0.6)")
  }

  fill_gold(pen, paints, body)
  paint_glint(pen, body, radius_of(oil))
}

fn trace_outline(pen: Pen, outline: Outline) {
  pen.begin_path()
  for corner in outline.corners {
    at = position(corner)
    pen.line_to(at.x, at.y)
  }

  pen.close_path()
}

fn paint_shadow(pen: Pen, outline: Outline, radius: F64) {
  depth = min(1.0 + radius / 25.0, 3.0)
  pen.save()
  pen.translate(-toward_light.x * depth, -toward_light.y * depth)
  trace_outline(pen, outline)
  stroke(pen, "rgb(40 12 0 / 0.35)", 2.0 + 1.5 * depth)
  pen.restore()
}

fn fill_lens(pen: Pen, paints: OilPaints, body: Body) {
  scale = magnification * 2.0 * depths_reach / F64(lens_pixels)
  corner = body.center - (body.center + depths_reach) * magnification
  pen.save()
  pen.transform(scale, 0, 0, scale, corner.x, corner.y)
  pen.fill_style = paints.lens
  pen.fill()
  pen.restore()
}

fn fill_gold(pen: Pen, paints: OilPaints, body: Body) {
  pen.save()
  pen.transform(body.reach, 0, 0, body.reach, body.center.x, body.center.y)
  pen.fill_style = paints.gold
  pen.fill()
  pen.stroke_style = paints.edge
  pen.line_width = 1.4 / body.reach
  pen.stroke()
  pen.restore()
}

// The window's reflection is a crescent inside whichever parts of the edge face it, so it bends and
// shivers with the drop.
fn paint_glint(pen: Pen, body: Body, radius: F64) {
  inset = min(0.3 * radius, 4.0 + 0.06 * radius)
  nodes = body.nodes
  var last_outer = origin, last_inner = origin, was_lit = false
  pen.begin_path()
  for step in 0..=nodes.size {
    i = step % nodes.size
    normal = ring.outward(nodes, i)
    shine = max(normal.dot(toward_light) - 0.8, 0.0) * 1.5
    outer = nodes[i].at - normal * (inset * (1.0 - shine))
    inner = nodes[i].at - normal * (inset * (1.0 + shine))
    if step > 0 and (was_lit or shine > 0.0) {
      pen.move_to(last_outer.x, last_outer.y)
      for point in [outer, inner, last_inner] { pen.line_to(point.x, point.y) }
    }

    (last_outer, last_inner, was_lit) = (outer, inner, shine > 0.0)
  }

  brush.fill(pen, "rgb(255 253 240 / 0.85)")
}
