// Everything in the bowl. This knows nothing about the page. controls.stet has what a player can do
// to it, and tick.stet moves it on, through the phases in phases.stet.
import random { Rng }
import ../physics/broth { Broth }
import ../physics/garnish { Kind, Piece, have_same_kinds }
import ../physics/plane { Vec, bowl_radius, scatter, tick_seconds }
import ../rules/slick { Slick, has_both, has_drop, in_view, keeps_every_drop }
import ./crowding { Press }
import ./cutting { Cut }
import ./hand { Hand, Tool }
import ./promises { are_only_sprinkled, has_join, has_only_chopsticks, have_stepped, is_down }
import ./splash { Splash, ticks_per_ripple }

part controls, tick, phases

const speck_count = 220
const speck_range = bowl_radius - 12.0

// A swirl of the bowl lasts this long, and works up to this many radians a second.
const ticks_per_swirl = 100
const swirl_spin = 0.75

table most_pieces(kind: Kind) -> Int {
  :scallion => 80
  :sesame   => 220
}

pub type Soup {
  pub slick: Slick = Slick(),
  pub broth: Broth = Broth(),
  pub readonly pieces: List<Piece> = [],
  // Bits of pepper, which go wherever the broth does.
  pub specks: List<Vec>,
  // Where drops were pressed together in the last tick.
  pub presses: List<Press> = [],
  pub cuts: List<Cut> = [],
  pub splashes: List<Splash> = [],
  // Each is known by the number of its pointer.
  pub hands: Map<Int, Hand> = Map(),
  pub swirl_ticks_left: Int = 0,
  // Whether a drop that's drawn thin parts there, or holds together.
  pub readonly may_tear: Bool = false,
  pub rng: Rng,
}
  // The limits are written out as README.md gives them, so that a slip in the table is caught.
  claim @pieces.count(piece => piece.kind == :scallion) <= 80
  claim @pieces.count(piece => piece.kind == :sesame) <= 220

pub fn Soup.clear(seed: Int) -> Soup {
  var rng = random.new(seed)
  specks = List.filled_by(speck_count, _ => scatter(edit rng, speck_range))
  Soup { specks, rng }
}

pub fn Soup.has_room_for(self, kind: Kind) -> Bool {
  spec limit = if kind == :scallion { 80 } else { 220 }
  claim result == (@pieces.count(piece => piece.kind == kind) < limit)

  @pieces.count(piece => piece.kind == kind) < most_pieces(kind)
}

pub fn Soup.add_piece(edit self, piece: Piece) {
  require @has_room_for(piece.kind)
  claim identical(self, Soup { ..old self, pieces: @pieces })
  claim identical(@pieces, old @pieces + [piece])

  @pieces.push(piece)
}

// Whether there's a tool in the soup, and every one that's there is a resting chopstick.
pub fn Soup.is_rested_in(self) -> Bool {
  @hands.size > 0 and @hands.all((_, hand) => hand.tool == :chopstick and hand.is_resting())
}

pub fn Soup.without_hands(self) -> Soup { Soup { ..self, hands: Map() } }
