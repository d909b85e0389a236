// Outlines have their corners on a fine grid of whole numbers, so that whether two edges meet is
// decided exactly, with no rounding.

pub const grid_limit = 1_048_576

pub type Coordinate = Int where -grid_limit <= it <= grid_limit
pub data Corner { x: Coordinate, y: Coordinate }

// Whether the point `s / whole` of the way from a to b is also `t / whole` of the way from c to d.
spec fn meet_at(a: Corner, b: Corner, c: Corner, d: Corner, s: Int, t: Int, whole: Int) -> Bool {
  whole > 0
    and 0 <= s <= whole
    and 0 <= t <= whole
    and a.x * (whole - s) + b.x * s == c.x * (whole - t) + d.x * t
    and a.y * (whole - s) + b.y * s == c.y * (whole - t) + d.y * t
}

// Whether the edge from a to b and the edge from c to d have no point in common.
pub spec fn never_meet(a: Corner, b: Corner, c: Corner, d: Corner) -> Bool {
  every s: Int {
    every t: Int {
      every whole: Int { not meet_at(a, b, c, d, s, t, whole) }
    }
  }
}

// The quick way to tell that the edge from a to b misses the edge from c to d.
pub fn are_apart(a: Corner, b: Corner, c: Corner, d: Corner) -> Bool {
  is_before(a.x, b.x, c.x, d.x)
    or is_before(c.x, d.x, a.x, b.x)
    or is_before(a.y, b.y, c.y, d.y)
    or is_before(c.y, d.y, a.y, b.y)
    or is_to_one_side(a, b, c, d)
    or is_to_one_side(c, d, a, b)
}

fn is_before(a: Coordinate, b: Coordinate, c: Coordinate, d: Coordinate) -> Bool {
  a < c and a < d and b < c and b < d
}

// Whether c and d are both on the same side of the line through a and b.
fn is_to_one_side(a: Corner, b: Corner, c: Corner, d: Corner) -> Bool {
  first = side(a, b, c)
  second = side(a, b, d)
  (first > 0 and second > 0) or (first < 0 and second < 0)
}

// This is positive on one side of the line through a and b, negative on the other, and 0 on it.
fn side(a: Corner, b: Corner, point: Corner) -> Int {
  (b.x - a.x) * (point.y - a.y) - (b.y - a.y) * (point.x - a.x)
}

pub proof fn apart_edges_never_meet(a: Corner, b: Corner, c: Corner, d: Corner) {
  require are_apart(a, b, c, d)
  claim never_meet(a, b, c, d)

  prove every s: Int {
    every t: Int {
      every whole: Int { not meet_at(a, b, c, d, s, t, whole) }
    }
  } by {
    if meet_at(a, b, c, d, s, t, whole) {
      meeting_edges_overlap(a, b, c, d, s, t, whole)
      meeting_edges_overlap(c, d, a, b, t, s, whole)
    }
  }
}

proof fn meeting_edges_overlap(
  a: Corner,
  b: Corner,
  c: Corner,
  d: Corner,
  s: Int,
  t: Int,
  whole: Int,
) {
  require meet_at(a, b, c, d, s, t, whole)
  claim not is_before(a.x, b.x, c.x, d.x) and not is_before(a.y, b.y, c.y, d.y)
  claim not is_to_one_side(a, b, c, d)

  // The shared point is on the line through a and b.
  across = (c.x - a.x) * (whole - t) + (d.x - a.x) * t
  down = (c.y - a.y) * (whole - t) + (d.y - a.y) * t
  prove (b.x - a.x) * down - (b.y - a.y) * across == 0

  // So a mix of the sides of c and d is 0, and they can't have the same sign.
  prove side(a, b, c) * (whole - t) + side(a, b, d) * t == 0
}
