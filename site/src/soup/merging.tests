import ../physics/plane { vec }
import ./fresh { fresh_bowl }
import ./trials { amounts, bowl_of, run }

test "a whirlpool presses two drops together, and they merge after 45 ticks of it" {
  var soup = bowl_of([(90, vec(-120.0, 0.0)), (70, vec(120.0, 0.0))]), ticks_pressed = 0
  for tick in 0..600 {
    if tick < 200 { soup.swirl() }
    soup.tick()
    ticks_pressed += soup.presses.size
  }

  expect amounts(soup) == [160] and ticks_pressed == 45
  expect soup.slick.drops[0].body.reach.is_near(radius_of(160), 2.0)
}

test "drops that only bump stay apart" {
  var soup = bowl_of([(40, vec(-36.0, 0.0)), (40, vec(36.0, 0.0))])
  soup.tick()
  expect soup.presses.size == 1
  run(edit soup, 600)
  expect amounts(soup) == [40, 40]
}

test "a bowl that's left alone keeps its drops" {
  var soup = fresh_bowl(each(1, 2))
  soup.nudge()
  run(edit soup, 600)
  expect soup.slick.drops.size == 48
}
