import math { tau }
import random
import ./plane { Vec, heading, origin, vec }

test "two circles fuse into a peanut that covers both, whichever way they lie" {
  toward = heading(F64(each(0..7)))
  large = Body.round(toward * -61.0, 60.0)
  small = Body.round(toward * 41.0, 40.0)
  fused = fuse(large, small)
  expect fused.contains(large.center) and fused.contains(small.center) and fused.contains(origin)
  expect not fused.contains(toward.perpendicular() * 30.0)
  expect ring.area(fused.nodes).is_near(ring.area(large.nodes) + ring.area(small.nodes), 150.0)
}

// The drop that lies between a shore and the line x = `back`, after a whirlpool has turned it by
// `twist` radians for each unit from the middle.
fn twisted(shore: [Vec], back: F64, twist: F64) -> Body {
  (first, last) = (shore[0], shore[shore.size - 1])
  turns = [last, vec(back, last.y), vec(back, first.y), first]
  var corners: List<Vec> = copy shore
  for side in 0..3 {
    for step in 1..20 {
      corners.push(turns[side].mix(turns[side + 1], F64(step) / 20.0))
    }
  }

  nodes =
    corners.map(at => Node { at: heading(at.y.atan2(at.x) + twist * at.length()) * at.length() })
  Body.of(nodes) else panic("it has an inside")
}

fn expect_winding_drops_to_fuse(seed: Int) {
  var rng = random.new(seed)
  (depth, waves, phase) = (rng.float() * 90.0, rng.float() * 3.0, rng.float() * tau)
  twist = rng.float() / 60.0
  seam = List.filled_by(
    41,
    i => vec(depth * (phase + tau * waves * F64(i) / 40.0).sin(), 6.0 * F64(i) - 120.0),
  )
  large = twisted(seam, -160.0, twist)
  small = twisted(seam.map(at => at + vec(0.5 + 2.0 * rng.float(), 0.0)).reversed(), 130.0, twist)
  both = ring.area(large.nodes) + ring.area(small.nodes)
  expect both.is_near(290.0 * 240.0, 1500.0)
  expect ring.area(fuse(large, small).nodes) > 0.95 * both
}

test "two drops keep their area as they fuse, however the seam between them winds" (seed: Int) {
  expect_winding_drops_to_fuse(seed)
}

test "that goes for a seam whose bend would be cut off by a wide opening" {
  expect_winding_drops_to_fuse(-81792618402)
}

test "a drop that's right inside another leaves it as it was" {
  large = Body.round(origin, 100.0)
  small = Body.round(vec(each(0.0, 40.0, 70.0), 0.0), 20.0)
  expect fuse(large, small).nodes == large.nodes
}

// Part of a band round the origin, from one angle to another, between two radii.
fn band(from: F64, to: F64, inner: F64, outer: F64) -> Body {
  steps = ((to - from) * outer / 10.0).to_int_clamped(2, 200)
  ways = List.filled_by(steps + 1, i => heading(from + (to - from) * F64(i) / F64(steps)))
  across = List.filled_by(4, i => inner + (outer - inner) * F64(i + 1) / 5.0)
  corners = ways.map(way => way * outer)
    + across.reversed().map(radius => heading(to) * radius)
    + ways.reversed().map(way => way * inner)
    + across.map(radius => heading(from) * radius)
  Body.of(corners.map(at => Node { at })) else panic("a band doesn't cross itself")
}

fn expect_open_bay(horseshoe: Body, plug: Body) {
  fused = fuse(horseshoe, plug)
  expect not fused.contains(origin)
  expect (fused.area - horseshoe.area - plug.area).abs() < 1000
}

test "a drop that plugs a horseshoe's mouth joins it, and the bay behind is still broth" {
  expect_open_bay(band(0.49, tau - 0.49, 100.0, 160.0), band(-0.5, 0.5, 105.0, 155.0))
}

test "that goes for any two drops that graze at both ends of a bay" (seed: Int) {
  var rng = random.new(seed)
  (inner, width) = (30.0 + 170.0 * rng.float(), 25.0 + 50.0 * rng.float())
  (start, sweep) = (rng.float() * tau, 0.6 + 2.4 * rng.float())
  (one, other) = (3.0 * rng.float() / (inner + width), 3.0 * rng.float() / (inner + width))
  expect_open_bay(
    band(start + sweep, start + tau, inner, inner + width),
    band(start - one, start + sweep + other, inner + 3.0, inner + width - 3.0),
  )
}
