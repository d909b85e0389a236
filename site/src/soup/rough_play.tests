// Several hands do random things at once, and the bowl is checked after every tick.
import random { Rng }
import ../physics/measure { area_of, radius_of }
import ../physics/plane { bowl_radius, scatter }
import ../physics/ring
import ../physics/surveying { gap_between }
import ../rules/films { Pair }
import ../rules/slick { Slick }
import ./fresh { fresh_bowl }
import ./hand { Tool }
import ./soup { Soup }
import ./trials { amounts, run }

const hand_count = 3

fn fidget(edit soup: Soup, edit rng: Rng, tools: [Tool]) {
  pointer = rng.below(hand_count)
  at = scatter(edit rng, 480.0)
  match rng.below(24) {
    0 | 1 => soup.dip(pointer, tools[rng.below(tools.size)], at)
    2..=7 => soup.aim(pointer, at)
    8 => soup.lift(pointer)
    9 if rng.chance(0.05) => soup.swirl()
    else => {}
  }
}

// The cushion is 3 thick, and a third drop can shove one of the two by 5 before they're compared.
// A drop that's poured during the tick has no earlier shape to measure.
fn expect_touching(before: Slick, pair: Pair) {
  low = before.find(pair.low) else return
  high = before.find(pair.high) else return
  expect gap_between(before.drops[low].body.nodes, before.drops[high].body.nodes) < 8.0
}

// Plays for a while, and keeps its own count of how long each pair was pressed before it merged.
fn play(edit soup: Soup, seed: Int, tools: [Tool], ticks: Int) {
  var rng = random.new(seed), ticks_pressed = Map<Pair, Int>()
  for _ in 0..ticks {
    fidget(edit soup, edit rng, tools)
    before = copy soup.slick
    soup.tick()
    for press in soup.presses {
      expect_touching(before, press.pair)
      ticks_pressed.get_or_insert(press.pair, 0) += 1
    }

    for splash in soup.splashes {
      if splash.cause is :joined(kept, lost) {
        expect (ticks_pressed.get(Pair(kept, lost)) else 0) >= 45
      }
    }

    // The halves of a drop that has just parted are set a little apart, even at the wall.
    expect soup.slick.drops.all(
      drop => drop.body.nodes.all(node => node.at.length() < bowl_radius + 2.0)
    )
    expect soup.pieces.all(piece => piece.node.at.length() < bowl_radius)
  }

  for pointer in 0..hand_count { soup.lift(pointer) }
}

// No drop is left stuck in a tangle, at the wrong size, or inside another.
fn expect_settled(soup: Soup) {
  expect soup.hands.size == 0 and soup.cuts.is_empty()
  for drop in soup.slick.drops {
    expect (ring.area(drop.body.nodes) / area_of(drop.oil)).is_near(1.0, 0.03)
    expect drop.body.reach / radius_of(drop.oil) < 1.25
    expect soup.slick.drops.count(other => other.body.contains(drop.body.center)) == 1
  }
}

test "after any amount of dragging, cutting and stirring, 900 units settle into circles" {
  set_time_limit(120s)
  seed = each(0..12)
  var soup = fresh_bowl(seed)
  play(edit soup, seed, [:chopstick, :knife, :spoon], 600)
  run(edit soup, 600)
  expect amounts(soup).sum() == 900
  expect_settled(soup)
}

test "the same goes for a bowl that's being filled meanwhile" {
  set_time_limit(120s)
  seed = each(20..24)
  var soup = fresh_bowl(seed)
  play(edit soup, seed, [:oil, :oil, :oil] + Tool.all, 1500)
  run(edit soup, 600)
  expect soup.slick.poured > 1500
  expect_settled(soup)
}
