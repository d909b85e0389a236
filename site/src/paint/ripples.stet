// Marks on the surface that show what's happening to the drops.
import browser
import ../physics/plane { bowl_radius, origin }
import ../rules/films { ticks_to_drain }
import ../soup { Soup }
import ../splash { Splash, ticks_per_ripple }
import ./brush { Pen, glow, stroke, trace_circle }

pub fn paint_ripples(pen: Pen, splashes: [Splash]) {
  if splashes.is_empty() { return }
  pen.save()
  trace_circle(pen, origin, bowl_radius)
  pen.clip()
  for splash in splashes {
    left = 1.0 - F64(splash.age) / F64(ticks_per_ripple)
    trace_circle(pen, splash.at, (14.0 + 1.8 * splash.radius) * (1.0 - left * left))
    stroke(pen, "rgb(255 240 200 / {(0.45 * left * left).to_fixed(2)})", 1.0 + 2.0 * left)
  }

  pen.restore()
}

// A spark between two pressed drops grows as their film drains, to show that pressing is working.
pub fn paint_films(pen: Pen, soup: Soup) {
  for press in soup.presses {
    drained = F64(soup.slick.films.loss(press.pair)) / F64(ticks_to_drain)
    if drained < 0.3 { continue }
    glow(pen, press.at, 13.0 * drained, [
      (0.0, "#fffef5"),
      (0.3, "rgb(255 246 200 / 0.6)"),
      (1.0, "rgb(255 230 150 / 0)"),
    ])
  }
}
