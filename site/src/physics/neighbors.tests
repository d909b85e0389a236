import ./plane { vec }

test "it finds the same pairs as comparing them all" (places: List<(i8, i8, u8)>) {
  discs = places.map(((x, y, size)) => Disc {
    center: vec(F64(x), F64(y)) / 4.0,
    radius: F64(size) / 16.0,
  })

  var expected = List<(Size, Size)>()
  for i, one in discs {
    for j in i + 1..discs.size {
      reach = one.radius + discs[j].radius
      if (one.center - discs[j].center).length_squared() < reach * reach { expected.push((i, j)) }
    }
  }

  expect overlapping(discs).sorted() == expected
}
