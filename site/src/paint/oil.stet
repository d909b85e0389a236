// Each drop is a golden lens, which shows the noodles under it larger and sharper.
import browser
import ../physics/body { Body, position }
import ../physics/measure { radius_of }
import ../physics/plane { origin }
import ../physics/ring
import ../rules/outline { Outline }
import ../rules/slick { Drop }
import ./brush { Pen, along_light, radial, sheet, stroke, toward_light }
import ./depths { depths_reach, paint_depths }

const magnification = 1.35
const lens_pixels = 1260

// A drop that's smaller than this would show too little to be worth magnifying.
const smallest_lens = 16.0

// The gradients suit a drop of radius 1 at the origin, and are stretched to fit each real one.
pub type OilPaints { lens: CanvasPattern, gold: CanvasGradient, edge: CanvasGradient }

pub fn OilPaints.new(pen: Pen) -> OilPaints {
  sharp = sheet(lens_pixels, depths_reach)
  paint_depths(sharp)
  sharp.global_composite_operation = :color_dodge
  brush.trace_circle(sharp, origin, depths_reach)
  brush.fill(sharp, "#6a7c30")
  OilPaints {
    lens: pen.create_pattern(sharp.canvas, "no-repeat") else panic("a canvas makes a pattern"),
    gold: radial(pen, toward_light * 0.22, 1.22, [
      (0.0, "rgb(232 160 22 / 0.42)"),
      (0.55, "rgb(244 176 30 / 0.55)"),
      (0.82, "rgb(255 200 56 / 0.74)"),
      (1.0, "rgb(255 236 140 / 0.95)"),
    ]),
    edge: along_light(pen, 1.0, [(0.0, "#ffe9a8"), (0.45, "#d9951c"), (1.0, "#fff0a6")]),
  }
}

pub fn paint_oil(pen: Pen, paints: OilPaints, drops: [Drop]) {
  for drop in drops { paint_shadow(pen, drop) }
  for drop in drops {
    radius = radius_of(drop.oil)
    trace_outline(pen, drop.body.outline)
    if radius >= smallest_lens {
      fill_lens(pen, paints, drop.body)
    } else {
      brush.fill(pen, "rgb(190 105 12 / 0.6)")
    }

    fill_gold(pen, paints, drop.body)
    paint_glint(pen, drop.body, radius)
  }
}

// The curve runs through the middle of each edge, and rounds off the corner between.
pub fn trace_outline(pen: Pen, outline: Outline) {
  corners = outline.corners
  var corner = position(corners[corners.size - 1])
  start = corner.mix(position(corners[corners.size - 2]), 0.5)
  pen.begin_path()
  pen.move_to(start.x, start.y)
  for each in corners {
    next = position(each)
    pen.quadratic_curve_to(corner.x, corner.y, (corner.x + next.x) / 2.0, (corner.y + next.y) / 2.0)
    corner = next
  }
}

fn paint_shadow(pen: Pen, drop: Drop) {
  depth = min(1.0 + radius_of(drop.oil) / 25.0, 3.0)
  pen.save()
  pen.translate(-toward_light.x * depth, -toward_light.y * depth)
  trace_outline(pen, drop.body.outline)
  stroke(pen, "rgb(40 12 0 / 0.35)", 2.0 + 1.5 * depth)
  pen.restore()
}

fn fill_lens(pen: Pen, paints: OilPaints, body: Body) {
  scale = magnification * 2.0 * depths_reach / F64(lens_pixels)
  corner = body.center - (body.center + depths_reach) * magnification
  pen.save()
  pen.transform(scale, 0, 0, scale, corner.x, corner.y)
  pen.fill_style = paints.lens
  pen.fill()
  pen.restore()
}

fn fill_gold(pen: Pen, paints: OilPaints, body: Body) {
  pen.save()
  pen.transform(body.reach, 0, 0, body.reach, body.center.x, body.center.y)
  pen.fill_style = paints.gold
  pen.fill()
  pen.stroke_style = paints.edge
  pen.line_width = 1.4 / body.reach
  pen.stroke()
  pen.restore()
}

// The window's reflection is a crescent inside whichever parts of the edge face it, so it bends and
// shivers with the drop.
fn paint_glint(pen: Pen, body: Body, radius: F64) {
  inset = min(0.3 * radius, 4.0 + 0.06 * radius)
  nodes = body.nodes
  var last_outer = origin, last_inner = origin, was_lit = false
  pen.begin_path()
  for step in 0..=nodes.size {
    i = step % nodes.size
    normal = ring.outward(nodes, i)
    shine = max(normal.dot(toward_light) - 0.8, 0.0) * 1.5
    outer = nodes[i].at - normal * (inset * (1.0 - shine))
    inner = nodes[i].at - normal * (inset * (1.0 + shine))
    if step > 0 and (was_lit or shine > 0.0) {
      pen.move_to(last_outer.x, last_outer.y)
      for point in [outer, inner, last_inner] { pen.line_to(point.x, point.y) }
    }

    (last_outer, last_inner, was_lit) = (outer, inner, shine > 0.0)
  }

  brush.fill(pen, "rgb(255 253 240 / 0.85)")
}
