// The knife in an order. It lays a straight line, and shows what letting go would cut.
import ../physics/chord { Chord, Line }
import ../physics/plane { Vec, distance }
import ../rules/slick { Drop }
import ../soup/cutting { Cut }
import ../soup/soup { Soup }

// A circle that the line runs right through, and its oil on the line's left and on its right.
pub type Sighting {
  pub readonly drop: Drop,
  pub readonly line: Line,
  pub readonly shares: (Int, Int),
}
  claim @shares.0 >= 1 and @shares.1 >= 1 and @shares.0 + @shares.1 == @drop.oil

// Only a tick moves the line and works out its shares, since only a tick is painted. So a pointer
// that twitches as it's let go changes nothing.
pub type Stroke {
  pub readonly start: Vec,
  pub readonly end: Vec,
  pub readonly sightings: List<Sighting> = [],
  // Where the pointer is.
  pub aim: Vec,
}

pub fn Stroke.new(at: Vec) -> Stroke { Stroke { start: at, end: at, aim: at } }

pub fn Stroke.follow(edit self, soup: Soup) {
  @end = @aim
  @sightings = soup.slick.drops
    .filter(drop => not is_being_cut(soup, drop))
    .filter_map(drop => sight(drop, @start, @end))
}

// Another stroke may have got to one of its circles since the last tick.
pub fn Stroke.let_go(self, edit soup: Soup) {
  for Sighting { drop, line, shares } in @sightings {
    if not is_being_cut(soup, drop) and Cut.aimed(drop, line, shares) is some(cut) {
      soup.cuts.push(cut)
    }
  }
}

fn is_being_cut(soup: Soup, drop: Drop) -> Bool { soup.cuts.any(cut => cut.drop == drop.id) }

fn sight(drop: Drop, start: Vec, end: Vec) -> Sighting? {
  if drop.oil < 2 or drop.body.contains(start) or drop.body.contains(end) { return none }
  line = Line { through: start.mix(end, 0.5), along: try (end - start).normalize() }
  chord = try Chord.of(drop.body.nodes, line)
  if chord.middle().abs() > distance(start, end) / 2.0 { return none }
  left = (chord.fraction(drop.body.nodes) * F64(drop.oil)).round().to_int_clamped(1, drop.oil - 1)
  Sighting { drop, line, shares: (left, drop.oil - left) }
}
