import ./plane { heading, origin }

test "two circles fuse into a peanut that covers both, whichever way they lie" {
  toward = heading(F64(each(0..7)))
  large = Body.round(toward * -61.0, 60.0)
  small = Body.round(toward * 41.0, 40.0)
  fused = fuse(large, small)
  expect fused.contains(large.center) and fused.contains(small.center) and fused.contains(origin)
  expect not fused.contains(toward.perpendicular() * 30.0)
  expect ring.area(fused.nodes).is_near(ring.area(large.nodes) + ring.area(small.nodes), 150.0)
}
