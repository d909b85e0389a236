import ./plane { vec }

fn piece(kind: Kind, x: F64) -> Piece { Piece { kind, node: Node { at: vec(x, 0.0) } } }

fn settle(edit pieces: [Piece], ticks: Int, drop: Body? = none) {
  for _ in 0..ticks {
    for edit one in pieces {
      // This stands in for the drag of the broth.
      one.node.velocity *= 0.955
      if drop is some(body) { one.give_way_to(body) }
    }

    advance(edit pieces)
  }
}

test "pieces of one kind drift together, and rest side by side" {
  kind = each(Kind.scallion, Kind.sesame)
  var pieces = [piece(kind, -28.0), piece(kind, 28.0)]
  settle(edit pieces, 400)
  expect gap(pieces[0], pieces[1]).abs() < 0.5
}

test "a ring and a seed drift apart" {
  var pieces = [piece(:scallion, -10.0), piece(:sesame, 10.0)]
  settle(edit pieces, 200)
  expect gap(pieces[0], pieces[1]) > 40.0
}

test "both kinds gather at the rim, and stop there" {
  var pieces = [piece(each(Kind.scallion, Kind.sesame), 300.0)]
  settle(edit pieces, 1200)
  expect pieces[0].gap_to_wall().abs() < 0.01
}

test "two pieces that land on the same spot come apart" {
  var pieces = [piece(:sesame, 0.0), piece(:sesame, 0.0)]
  settle(edit pieces, 10)
  expect gap(pieces[0], pieces[1]).abs() < 0.5
}

test "a piece that lands on oil slides off it" {
  var pieces = [piece(:scallion, 20.0)]
  settle(edit pieces, 200, drop: Body.round(origin, 100.0))
  expect 111.0 < pieces[0].node.at.length() < 150.0
}

test "rafts of different kinds shun each other, however large they are" {
  (rings, seeds) = (each(1, 3, 5), each(1, 4, 8))
  var pieces = List<Piece>()
  for (kind, side, toward) in [(Kind.scallion, rings, -1.0), (Kind.sesame, seeds, 1.0)] {
    for i in 0..side * side {
      place = vec(toward * F64(2 * (i / side) + 1), F64(2 * (i % side) + 1 - side))
      pieces.push(Piece { kind, node: Node { at: place * kind.radius } })
    }
  }

  settle(edit pieces, 200)
  for one in pieces {
    expect pieces.all(other => other.kind == one.kind or gap(one, other) > 40.0)
  }
}
