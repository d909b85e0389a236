fn outline_of(points: [(Int, Int)]) -> Outline { Outline(points.map(((x, y)) => Corner { x, y })) }

test "a square and a horseshoe are outlines" {
  expect outline_of([(0, 0), (4, 0), (4, 4), (0, 4)]).corners.size == 4
  horseshoe = [(0, 0), (6, 0), (6, 6), (4, 6), (4, 2), (2, 2), (2, 6), (0, 6)]
  expect outline_of(horseshoe).corners.size == 8
}

test "a figure of eight is refused, even if it's the closing edge that crosses" {
  expect outline_of([(0, 0), (4, 4), (4, 0), (0, 4)]) fails Flaw.crossing(0, 2)
  expect outline_of([(0, 0), (4, 0), (0, 4), (4, 4)]) fails Flaw.crossing(1, 3)
}

test "an outline may not touch itself or double back" {
  expect outline_of([(0, 0), (4, 0), (4, 4), (2, 0), (0, 4)]) fails Flaw.crossing(0, 2)
  expect outline_of([(0, 0), (4, 0), (2, 0), (2, 4)]) fails Flaw.crossing(0, 2)
}

expect outline_of([]) fails Flaw.too_few_corners
expect outline_of([(0, 0), (4, 0), (2, 0)]) fails Flaw.too_few_corners
