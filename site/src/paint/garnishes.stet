// Scallion rings and sesame seeds, each over the bend that it makes in the surface.
import browser
import math { tau }
import ../physics/garnish { Kind, Piece }
import ../physics/plane { origin, vec }
import ./brush { Pen, fill, glow, sheet, sprite, stamp, stroke, toward_light }

const bend_pixels = 64
const sprite_reach = 15.0

// A piece that has just been sprinkled is drawn larger, as it falls.
const ticks_to_fall = 10

// The outer skin and the flesh of rings, from the green end of the stalk to the white.
const scallion_colors = [("#2f7d2a", "#7cc24a"), ("#4c9a2e", "#b4dd76"), ("#8fbf52", "#eaf3c4")]
const sesame_colors = ["#fbf0d2", "#f0d9a4", "#fbf0d2", "#e2bc78", "#f6e6bd", "#241c1a", "#f6e6bd"]

type Look { bend: HTMLCanvasElement, sprites: List<HTMLCanvasElement> }

pub type GarnishPaints { scallion: Look, sesame: Look }

pub fn GarnishPaints.new(pixels_per_unit: F64) -> GarnishPaints {
  GarnishPaints {
    scallion: Look {
      bend: bend(:scallion),
      sprites: scallion_colors.map(
        ((skin, flesh)) => scallion(sprite(sprite_reach, pixels_per_unit), skin, flesh)
      ),
    },
    sesame: Look {
      bend: bend(:sesame),
      sprites: sesame_colors.map(color => sesame(sprite(sprite_reach, pixels_per_unit), color)),
    },
  }
}

pub fn paint_garnishes(pen: Pen, paints: GarnishPaints, pieces: [Piece]) {
  for piece in pieces {
    stamp(pen, paints.look(piece.kind).bend, piece.node.at, 2.4 * piece.kind.radius)
  }

  for i, piece in pieces {
    sprites = paints.look(piece.kind).sprites
    height = F64(max(ticks_to_fall - piece.age, 0)) / F64(ticks_to_fall)
    pen.save()
    pen.translate(piece.node.at.x, piece.node.at.y)
    pen.rotate(piece.angle)
    pen.global_alpha = 1.0 - height * height
    stamp(pen, sprites[i % sprites.size], origin, sprite_reach * (1.0 + height))
    pen.restore()
  }
}

fn GarnishPaints.look(self, kind: Kind) -> read Look {
  if kind == :scallion { @scallion } else { @sesame }
}

// A mound is bright on the side that faces the window, and a dent is bright on the far side.
fn bend(kind: Kind) -> HTMLCanvasElement {
  pen = sheet(bend_pixels, 1.0)
  bright_side = toward_light * (0.25 * kind.lift.sign())
  glow(pen, bright_side, 0.75, [(0.2, "rgb(255 215 150 / 0.26)"), (1.0, "rgb(255 215 150 / 0)")])
  glow(pen, -bright_side, 0.7, [(0.2, "rgb(25 8 0 / 0.42)"), (1.0, "rgb(25 8 0 / 0)")])
  pen.canvas
}

fn scallion(pen: Pen, skin: Str, flesh: Str) -> HTMLCanvasElement {
  for (shift, radius, color, width) in [
    (0.0, 10.0, skin, 4.6),
    (0.7, 8.3, flesh, 3.4),
    (1.0, 6.7, "rgb(245 255 215 / 0.7)", 0.9),
  ] {
    pen.begin_path()
    pen.ellipse(shift, 0, radius * 1.06, radius * 0.93, 0, 0, tau)
    stroke(pen, color, width)
  }

  pen.begin_path()
  pen.ellipse(0, 0, 11.3, 9.9, 0, 3.4, 4.3)
  stroke(pen, "rgb(255 255 255 / 0.55)", 0.9)
  pen.canvas
}

fn sesame(pen: Pen, color: Str) -> HTMLCanvasElement {
  pen.move_to(7, 0)
  pen.bezier_curve_to(2, 5.5, -6.2, 5, -6.2, 0)
  pen.bezier_curve_to(-6.2, -5, 2, -5.5, 7, 0)
  fill(pen, color)
  stroke(pen, "rgb(130 85 30 / 0.7)", 0.7)
  glow(pen, vec(-1.5, -0.7), 2.8, [(0.0, "rgb(255 255 255 / 0.5)"), (1.0, "rgb(255 255 255 / 0)")])
  pen.canvas
}
