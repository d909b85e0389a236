import ../physics/plane { heading, origin, vec }
import ./hand { Tool }
import ./trials { amounts, bowl_of, drag, run }

test "a tap adds one drip, or one piece of the garnish that was chosen" {
  var soup = bowl_of([])
  for tool in [Tool.sesame, Tool.oil, Tool.scallion] {
    drag(edit soup, tool, origin, origin, ticks: 0)
  }

  expect soup.slick.drops.size == 1 and 3 <= soup.slick.poured <= 9
  expect soup.pieces.map(piece => piece.kind) == [:sesame, :scallion]
}

test "oil that's poured on one spot makes one drop, and a moving hand leaves a string of them" {
  (end, expected) = each((-200.0, 1), (200.0, 11))
  var soup = bowl_of([])
  drag(edit soup, :oil, vec(-200.0, 0.0), vec(end, 0.0), ticks: 60)
  expect soup.slick.drops.size == expected and soup.slick.poured >= 33
}

test "pouring stops at exactly the bowl's capacity" {
  var soup = bowl_of([(2398, origin)])
  drag(edit soup, :oil, origin, vec(390.0, 0.0))
  expect soup.slick.poured == 2400 and soup.slick.drops.size == 1
}

test "garnish that's sprinkled beyond the rim lands in the bowl, up to its limit" {
  var soup = bowl_of([])
  drag(edit soup, :scallion, vec(460.0, -300.0), vec(460.0, 300.0), ticks: 700)
  run(edit soup, 1)
  expect soup.pieces.size == 80 and soup.pieces.all(piece => piece.gap_to_wall() > -0.001)
}

test "many hands that sprinkle at once stop at exactly each limit" {
  var soup = bowl_of([])

  // Neither limit is a multiple of seven, so each is reached partway through a tick.
  for pointer in 0..21 {
    soup.dip(pointer, [Tool.oil, :scallion, :sesame][pointer % 3], heading(F64(pointer)) * 250.0)
  }

  run(edit soup, 420)
  expect Kind.all.map(kind => soup.pieces.count(piece => piece.kind == kind)) == [80, 220]
  expect amounts(soup).sum() == 2400
}
