// Oil doesn't vanish or appear before the player's eyes, however a lens is bent or drawn out.
import random { Rng }
import ../physics/measure { radius_of }
import ../physics/patterns { steps_along, sunflower }
import ../physics/plane { Vec, bowl_radius, origin, scatter, vec }
import ../physics/surveying { gap_to }
import ../rules/slick { Drop, Oil }
import ./hand { Tool }
import ./soup { Soup }
import ./trials { amounts, bowl_of, nearly_full_bowl, oil_in_view, run }

// A tool that moves steadily from each place to the next.
data Stroke { tool: Tool, path: List<Vec>, ticks_a_leg: Int }

fn has_just_joined(soup: Soup) -> Bool {
  soup.splashes.any(splash => splash.age == 0 and splash.cause is :joined(_, _))
}

// An edge travels 15 in a tick at top speed, and can be shoved a little farther. Anywhere that's
// twice as far from every edge, oil stays oil and broth stays broth, except in the seam that
// opens where a drop parts.
fn expect_no_leap(before: [Drop], after: [Drop]) {
  for spot in sunflower(150, 32.0) {
    if before.any(drop => drop.body.contains(spot)) != after.any(drop => drop.body.contains(spot)) {
      is_in_seam = after.count(drop => 0.0 < gap_to(drop.body.nodes, spot) < 3.1) >= 2
      expect is_in_seam or before.any(drop => gap_to(drop.body.nodes, spot).abs() < 30.0)
    }
  }
}

// Lets ticks pass, in which no oil is poured.
fn watch(edit soup: Soup, ticks: Int) {
  total = soup.slick.poured
  for _ in 0..ticks {
    seen = oil_in_view(soup)
    before = copy soup.slick.drops
    soup.tick()
    expect amounts(soup).sum() == total
    if has_just_joined(soup) { continue }
    expect (oil_in_view(soup) - seen).abs() <= F64(total) / 20.0
    expect_no_leap(before, soup.slick.drops)
  }
}

fn play_on_a_great_lens(strokes: [Stroke]) {
  var soup = bowl_of([(900, origin)])
  for stroke in strokes {
    soup.dip(0, stroke.tool, stroke.path[0])
    for leg in 1..stroke.path.size {
      for at in steps_along(stroke.path[leg - 1], stroke.path[leg], stroke.ticks_a_leg) {
        soup.aim(0, at)
        watch(edit soup, 1)
      }
    }

    soup.lift(0)
    watch(edit soup, 15)
  }

  watch(edit soup, 180)
}

test "an arm doesn't vanish when a lens is drawn thin while the knife is pinching it" {
  play_on_a_great_lens([
    Stroke { tool: :spoon, path: [vec(300.0, 0.0), vec(-300.0, 0.0)], ticks_a_leg: 30 },
    Stroke { tool: :knife, path: [vec(300.0, -200.0), vec(-100.0, 100.0)], ticks_a_leg: 15 },
  ])
}

test "nor does one that's waiting for two cuts" {
  hook = [vec(100.0, 300.0), vec(0.0, -200.0), vec(100.0, -300.0)]
  play_on_a_great_lens([
    Stroke { tool: :spoon, path: hook, ticks_a_leg: 15 },
    Stroke { tool: :knife, path: [vec(300.0, 0.0), vec(-200.0, -200.0)], ticks_a_leg: 15 },
  ])
}

test "a bay doesn't turn to oil when a slow spoon bends a lens round it" {
  path = [vec(-200.0, -300.0), vec(200.0, -300.0), vec(-200.0, 300.0), vec(200.0, -300.0)]
  play_on_a_great_lens([Stroke { tool: :spoon, path, ticks_a_leg: 60 }])
}

test "nor when a quick one does" {
  path = [vec(-200.0, 200.0), vec(-200.0, -200.0), vec(200.0, 0.0), vec(0.0, -200.0)]
  play_on_a_great_lens([Stroke { tool: :spoon, path, ticks_a_leg: 15 }])
}

// Each hand makes one stroke after another, and now and then starts afresh with another tool.
fn whisk(edit soup: Soup, edit rng: Rng, hands: Int, strokes: Int) {
  tools = [Tool.spoon, :spoon, :spoon, :knife, :knife, :chopstick]
  for _ in 0..strokes {
    for pointer in 0..hands {
      if not soup.hands.has(pointer) or rng.chance(0.5) {
        soup.dip(pointer, tools[rng.below(tools.size)], scatter(edit rng, bowl_radius))
      }
    }

    starts = soup.hands.values().map(hand => hand.tip)
    ends = starts.map(_ => scatter(edit rng, bowl_radius))
    ticks = rng.between(8, 40)
    for tick in 1..=ticks {
      for pointer in 0..hands {
        soup.aim(pointer, starts[pointer].mix(ends[pointer], F64(tick) / F64(ticks)))
      }

      watch(edit soup, 1)
    }
  }

  for pointer in 0..hands { soup.lift(pointer) }
}

test "however many hands whisk a lens, its oil stays in view, and it settles into circles" {
  set_time_limit(240s)
  hands = each(1, 2, 5, 10)
  var rng = random.new(each(0..8) + 100 * hands)
  var soup = bowl_of([(if rng.chance(0.75) { Oil(900) } else { Oil(2400) }, origin)])
  whisk(edit soup, edit rng, hands, 12)
  watch(edit soup, 120)
  run(edit soup, 600)
  expect oil_in_view(soup).is_near(F64(soup.slick.poured), 9.0)
  for drop in soup.slick.drops {
    is_pressed = soup.presses.any(press => press.pair.low == drop.id or press.pair.high == drop.id)
    expect is_pressed or drop.body.reach < 1.25 * radius_of(drop.oil)
  }
}

test "the same goes for a lens that has no room to part, among 500 circles" {
  set_time_limit(240s)
  hands = each(1, 3, 6)
  var rng = random.new(each(0..4) + 100 * hands), soup = nearly_full_bowl(900, 0)
  whisk(edit soup, edit rng, hands, 5)
}
