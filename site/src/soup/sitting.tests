import ../orders/order { Dish }
import ../physics/garnish { Kind }
import ../physics/plane { distance, origin, vec }
import ./trials { amounts }

fn pass(edit sitting: Sitting, ticks: Int) {
  for _ in 0..ticks { sitting.tick() }
}

fn use(edit sitting: Sitting, tool: Tool, from: Vec, to: Vec) {
  sitting.dip(0, tool, from)
  sitting.aim(0, to)
  pass(edit sitting, 30)
  sitting.lift(0)
  pass(edit sitting, 30)
}

// The units of oil, the rings and the seeds.
fn stock(sitting: Sitting) -> List<Int> {
  garnishes = Kind.all.map(kind => sitting.soup.pieces.count(piece => piece.kind == kind))
  [amounts(sitting.soup).sum()] + garnishes
}

test "Undo brings back every circle with its units, and every ring and seed" {
  var sitting = Sitting(1, true)
  use(edit sitting, :scallion, origin, origin)
  use(edit sitting, :sesame, origin, origin)
  middle = sitting.soup.slick.drops[0].body.center
  use(edit sitting, :knife, middle - vec(90.0, 0.0), middle + vec(90.0, 0.0))
  before = copy sitting.soup
  expect stock(sitting) == [900, 16, 35] and before.slick.largest() < 190

  sitting.start_fresh(2, true)
  pass(edit sitting, 60)
  expect stock(sitting) == [900, 12, 24] and sitting.soup.slick.largest() == 190
  sitting.bring_back_last()
  expect sitting.soup.slick.drops == before.slick.drops and sitting.soup.pieces == before.pieces
}

test "Undo brings back one bowl only, and none once it has been forgotten" {
  var sitting = Sitting(1, false)
  use(edit sitting, :scallion, origin, origin)
  sitting.start_fresh(2, false)
  use(edit sitting, :sesame, origin, origin)
  sitting.start_fresh(3, false)
  for _ in 0..2 {
    sitting.bring_back_last()
    expect stock(sitting) == [900, 12, 35]
  }

  sitting.start_fresh(4, false)
  sitting.forget_last()
  sitting.bring_back_last()
  expect stock(sitting) == [900, 12, 24]
}

test "five swirls lose no oil and no garnish" {
  var sitting = Sitting(1, true)
  for _ in 0..5 {
    sitting.swirl()
    pass(edit sitting, 120)
    expect stock(sitting) == [900, 12, 24]
  }
}

test "my own bowl waits unmoving through any orders, and then plays as it did" {
  var sitting = Sitting(1, true)
  for tool in [Tool.oil, :scallion, :sesame] { use(edit sitting, tool, origin, origin) }
  use(edit sitting, :knife, vec(-400.0, 0.0), vec(400.0, 0.0))
  before = copy sitting.soup

  sitting.start_order(Dish.halves.order())
  sitting.swirl()
  pass(edit sitting, 30)
  sitting.start_order(Dish.banquet.order())
  use(edit sitting, :knife, vec(-400.0, 0.0), origin)
  expect sitting.attempt?.moves() == 1 and sitting.shown().slick.drops.size == 7
  sitting.start_again()
  sitting.start_fresh(2, true)
  expect amounts(sitting.shown()) == [9, 14, 22, 31, 38, 46]
  sitting.leave_order()
  expect sitting.shown().slick.drops == before.slick.drops
    and sitting.shown().pieces == before.pieces

  sitting.dip(0, :knife, vec(0.0, -400.0))
  sitting.aim(0, vec(0.0, 400.0))
  pass(edit sitting, 30)
  expect sitting.soup.slick.drops.size > before.slick.drops.size
}

test "starting an order ends a pour, and lets Undo lapse" {
  var sitting = Sitting(1, false)
  use(edit sitting, :scallion, origin, origin)
  sitting.start_fresh(2, false)
  sitting.dip(0, :oil, origin)
  sitting.start_order(Dish.company.order())
  sitting.lift(0)
  sitting.leave_order()
  sitting.bring_back_last()
  pass(edit sitting, 30)
  expect stock(sitting) == [900, 12, 24]
}

test "in my own bowl, tapping the 190 and then the farthest circle moves neither" {
  var sitting = Sitting(each(1, 2, 3), false)
  drops = copy sitting.soup.slick.drops
  farthest = drops.max_by(
    drop => distance(drop.body.center, drops[0].body.center).to_int_clamped(0, 800)
  ) else panic("the bowl is empty")
  for drop in [drops[0], farthest] {
    sitting.dip(0, :chopstick, drop.body.center)
    pass(edit sitting, 6)
    sitting.lift(0)
  }

  pass(edit sitting, 300)
  expect drops[0].oil == 190 and sitting.soup.slick.drops.size == 48
  for drop in [drops[0], farthest] {
    expect distance(sitting.soup.slick.drops[drop.id].body.center, drop.body.center) < 10.0
  }
}
