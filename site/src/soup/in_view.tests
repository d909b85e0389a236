// Oil doesn't vanish or appear before the player's eyes, however a lens is bent or drawn out.
import ../physics/plane { Vec, origin, vec }
import ./hand { Tool }
import ./soup { Soup }
import ./trials { amounts, bowl_of, oil_in_view }

// A tool that moves steadily from each place to the next.
data Stroke { tool: Tool, path: List<Vec>, ticks_a_leg: Int }

fn has_just_joined(soup: Soup) -> Bool {
  soup.splashes.any(splash => splash.age == 0 and splash.cause is :joined(_, _))
}

// Lets ticks pass, in which no oil is poured.
fn watch(edit soup: Soup, ticks: Int) {
  total = soup.slick.poured
  for _ in 0..ticks {
    seen = oil_in_view(soup)
    soup.tick()
    expect amounts(soup).sum() == total
    if not has_just_joined(soup) { expect (oil_in_view(soup) - seen).abs() <= F64(total) / 20.0 }
  }
}

fn play_on_a_great_lens(strokes: [Stroke]) {
  var soup = bowl_of([(900, origin)])
  for stroke in strokes {
    soup.dip(0, stroke.tool, stroke.path[0])
    for leg in 1..stroke.path.size {
      for tick in 1..=stroke.ticks_a_leg {
        soup.aim(0, stroke.path[leg - 1].mix(stroke.path[leg], F64(tick) / F64(stroke.ticks_a_leg)))
        watch(edit soup, 1)
      }
    }

    soup.lift(0)
    watch(edit soup, 15)
  }

  watch(edit soup, 180)
}

test "an arm doesn't vanish when a lens is drawn thin while the knife is pinching it" {
  play_on_a_great_lens([
    Stroke { tool: :spoon, path: [vec(300.0, 0.0), vec(-300.0, 0.0)], ticks_a_leg: 30 },
    Stroke { tool: :knife, path: [vec(300.0, -200.0), vec(-100.0, 100.0)], ticks_a_leg: 15 },
  ])
}

test "nor does one that's waiting for two cuts" {
  hook = [vec(100.0, 300.0), vec(0.0, -200.0), vec(100.0, -300.0)]
  play_on_a_great_lens([
    Stroke { tool: :spoon, path: hook, ticks_a_leg: 15 },
    Stroke { tool: :knife, path: [vec(300.0, 0.0), vec(-200.0, -200.0)], ticks_a_leg: 15 },
  ])
}

test "a bay doesn't turn to oil when a slow spoon bends a lens round it" {
  path = [vec(-200.0, -300.0), vec(200.0, -300.0), vec(-200.0, 300.0), vec(200.0, -300.0)]
  play_on_a_great_lens([Stroke { tool: :spoon, path, ticks_a_leg: 60 }])
}

test "nor when a quick one does" {
  path = [vec(-200.0, 200.0), vec(-200.0, -200.0), vec(200.0, 0.0), vec(0.0, -200.0)]
  play_on_a_great_lens([Stroke { tool: :spoon, path, ticks_a_leg: 15 }])
}
