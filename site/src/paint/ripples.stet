// Marks on the surface that show what's happening to the drops.
import browser
import ../physics/plane { Vec, bowl_radius, origin }
import ../rules/films { ticks_to_drain }
import ../soup/soup { Soup }
import ../soup/splash { Splash, ticks_per_ripple }
import ./brush { Pen, glow, stroke, trace_circle }

const ticks_per_scratch = 18

pub fn paint_ripples(pen: Pen, splashes: [Splash]) {
  if splashes.is_empty() { return }
  pen.save()
  trace_circle(pen, origin, bowl_radius)
  pen.clip()
  pen.line_cap = :butt
  for splash in splashes {
    if splash.cause is :sliced(from) {
      paint_scratch(pen, from, splash)
    } else {
      paint_ripple(pen, splash)
    }
  }

  pen.restore()
}

fn paint_ripple(pen: Pen, splash: Splash) {
  left = 1.0 - F64(splash.age) / F64(ticks_per_ripple)
  trace_circle(pen, splash.at, (14.0 + 1.8 * splash.radius) * (1.0 - left * left))
  stroke(pen, "rgb(255 240 200 / {(0.45 * left * left).to_fixed(2)})", 1.0 + 2.0 * left)
}

fn paint_scratch(pen: Pen, from: Vec, splash: Splash) {
  if splash.age >= ticks_per_scratch { return }
  left = 1.0 - F64(splash.age) / F64(ticks_per_scratch)
  pen.begin_path()
  pen.move_to(from.x, from.y)
  pen.line_to(splash.at.x, splash.at.y)
  stroke(pen, "rgb(255 246 220 / {(0.6 * left).to_fixed(2)})", 2.0 * splash.radius * left)
}

// A spark between two pressed drops grows as their film drains, to show that pressing is working.
pub fn paint_films(pen: Pen, soup: Soup) {
  for press in soup.presses {
    drained = F64(soup.slick.films.loss(press.pair)) / F64(ticks_to_drain)
    if drained < 0.3 { continue }
    glow(pen, press.at, 13.0 * drained, [
      (0.0, "#fffef5"),
      (0.3, "rgb(255 246 200 / 0.6)"),
      (1.0, "rgb(255 230 150 / 0)"),
    ])
  }
}
