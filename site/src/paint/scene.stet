// The whole picture. What never moves is painted once, and kept until the canvas changes size or
// the browser resets its graphics.
import browser
import ../physics/plane { bowl_radius, origin }
import ../soup/soup { Soup }
import ./bowl { outer_radius, paint_bowl, paint_waterline }
import ./brush { Pen, sheet, stamp, trace_circle }
import ./depths { depths_reach, paint_depths }
import ./garnishes { GarnishPaints, paint_garnishes }
import ./oil { OilPaints, paint_oil }
import ./ripples { paint_films, paint_ripples }
import ./specks { paint_specks }

// Enlarging so small a picture blurs it, as cloudy broth would.
const murky_pixels = 210

pub type Scene {
  pub readonly pixels: Int,
  pen: Pen,
  backdrop: HTMLCanvasElement,
  oil: OilPaints,
  garnishes: GarnishPaints,
}

pub fn Scene.new(pen: Pen, pixels: Int) -> Scene {
  brush.resize(pen, pixels, outer_radius)
  pixels_per_unit = F64(pixels) / (2.0 * outer_radius)
  Scene {
    pixels,
    pen,
    backdrop: backdrop(pixels),
    oil: OilPaints(pen, pixels_per_unit),
    garnishes: GarnishPaints(pixels_per_unit),
  }
}

pub fn Scene.paint(self, soup: Soup) {
  @pen.clear_rect(-outer_radius, -outer_radius, 2.0 * outer_radius, 2.0 * outer_radius)
  stamp(@pen, @backdrop, origin, outer_radius)
  paint_specks(@pen, soup)
  paint_oil(@pen, @oil, soup.slick.drops)
  paint_films(@pen, soup)
  paint_ripples(@pen, soup.splashes)
  paint_garnishes(@pen, @garnishes, soup.pieces)
}

fn backdrop(pixels: Int) -> HTMLCanvasElement {
  murk = sheet(murky_pixels, depths_reach)
  paint_depths(murk)

  pen = sheet(pixels, outer_radius)
  paint_bowl(pen)
  pen.save()
  trace_circle(pen, origin, bowl_radius + 1.0)
  pen.clip()
  pen.image_smoothing_quality = :high
  stamp(pen, murk.canvas, origin, depths_reach)
  pen.restore()
  paint_waterline(pen)
  pen.canvas
}
