// The phases of a tick, in their order. Each claims what `Soup.tick` needs to know of it.
part of soup

import ../physics/ring { Node }
import ../physics/tension
import ./bracing
import ./drift
import ./gathering
import ./guiding { Guidance }
import ./merging { has_only_joined }
import ./parting { has_only_parted }
import ./shaping
import ./sprinkling
import ./towing

fn Soup.age_splashes(edit self) {
  for edit splash in @splashes { splash.age += 1 }
  @splashes.retain(splash => splash.age < ticks_per_ripple)
}

// Currents outlast the tool that made them, so this stays as it is while there's none. A whisked
// lens goes on tearing, and neither a chopstick's wake nor a glide tears anything.
fn Soup.decide_tearing(edit self, is_gliding: Bool) {
  claim @may_tear
    == (promises.is_parting_at_work(old self)
      or (old @may_tear and not is_gliding and not is_down(@hands, :chopstick)))

  is_stirred = @swirl_ticks_left > 0 or @hands.any((_, hand) => hand.tool is :knife | :spoon)
  if is_stirred or not @cuts.is_empty() {
    @may_tear = true
  } else if is_gliding or @hands.any((_, hand) => hand.tool == :chopstick) {
    @may_tear = false
  }
}

fn Soup.move_hands(edit self) {
  claim @slick.poured >= old @slick.poured and identical(@slick.films, old @slick.films)
  claim keeps_every_drop(old @slick.drops, @slick.drops)
  claim is_down(old @hands, :oil) or identical(@slick, old @slick)
  claim @slick.poured > old @slick.poured or identical(@slick, old @slick)
  claim are_only_sprinkled(old @pieces, @pieces, old @hands)
  claim is_down(old @hands, :knife) or @cuts.size == old @cuts.size

  for _, edit hand in @hands {
    hand.move()

    // A tremble's eddies would outlast the press, and could push two drops together afterwards.
    if hand.tool.grip > 0.0 and not hand.is_resting() {
      @broth.stir(hand.tip, hand.velocity, hand.tool.wake, hand.tool.grip)
    }

    towing.catch_drop(edit hand, @slick.drops)
    @cuts.append(cutting.slice(edit hand, @slick.drops))
    if cutting.wake(hand) is some(scratch) { @splashes.push(scratch) }
  }

  for hand in @hands.values() { sprinkling.sprinkle(edit self, hand) }
  for _, edit hand in @hands { hand.age += 1 }
}

fn Soup.move_broth(edit self) {
  claim @swirl_ticks_left == old @swirl_ticks_left - Int(old @swirl_ticks_left > 0)

  if @swirl_ticks_left > 0 {
    @swirl_ticks_left -= 1
    @broth.swirl(swirl_spin)
  }

  @broth.tick()
  for edit speck in @specks {
    speck += @broth.velocity(speck) * tick_seconds
    if speck.length() > speck_range { speck = scatter(edit @rng, speck_range) }
  }
}

fn Soup.move_oil(edit self, guidance: Guidance?) {
  proved require @may_tear or @cuts.is_empty()
  claim @slick.poured == old @slick.poured
  claim have_stepped(old @slick.films, @slick.films, @presses)
  claim keeps_every_drop(old @slick.drops, @slick.drops)
  claim in_view(@slick.drops) == in_view(old @slick.drops) + @slick.swelling
  claim @slick.drops.size == old @slick.drops.size and @cuts.size <= old @cuts.size
  claim @slick.moves == old @slick.moves
  claim every i, drop in old @slick.drops { @slick.drops[i].oil == drop.oil }
  claim every press in @presses { has_both(old @slick.drops, press.pair) }
  claim if guidance is some(:keep_apart) and not @may_tear { @presses.is_empty() }

  var rings = drift.carried(@slick.drops, @broth)
  for _, hand in @hands { towing.tow(hand, @slick, edit rings) }
  if @may_tear {
    cutting.advance(edit @cuts, @slick, edit rings)
    @presses = crowding.jostle(@slick.drops, edit rings)
  } else {
    @presses = jostle_whole(@slick, guidance, edit rings)
  }

  @slick.begin_tick(@presses.map(press => press.pair))
  for at, nodes in take rings {
    moved = tension.advance(nodes, @slick.drops[at].oil)
    @slick.reshape(at, shaping.next_body(@slick, at, moved))
  }
}

// Drops that can't tear follow any guidance, and are braced where they meet. Those that are being
// kept apart may brush in a crowd, but that isn't pressing.
fn jostle_whole(slick: Slick, guidance: Guidance?, edit rings: [List<Node>]) -> List<Press> {
  if guidance is some(given) { guiding.carry(given, slick, edit rings) }
  contacts = crowding.jostle(slick.drops, edit rings)
  bracing.brace(slick.drops, contacts, edit rings)
  if guidance is some(:keep_apart) { [] } else { contacts }
}

fn Soup.merge_drops(edit self) {
  claim identical(@presses, old @presses)
  claim @slick.poured == old @slick.poured and identical(@slick.films, old @slick.films)
  claim every drop in old @slick.drops {
    has_drop(@slick.drops, drop.id) or any press in @presses {
      press.pair.has(drop.id) and @slick.films.is_drained(press.pair)
    }
  }

  claim every press in @presses {
    if @slick.films.is_drained(press.pair) { not has_both(@slick.drops, press.pair) }
  }

  claim every press in @presses {
    if @slick.films.is_alone_drained(press.pair) and has_both(old @slick.drops, press.pair) {
      has_only_joined(old @slick, @slick, press.pair)
    }
  }

  claim has_join(@slick.films, @presses) or identical(@slick, old @slick)
  claim @slick.drops.size <= old @slick.drops.size and @cuts.size == old @cuts.size

  for press in copy @presses {
    if merging.merge_if_drained(edit @slick, press) is some(splash) { @add_splash(splash) }
  }
}

fn Soup.part_drops(edit self) {
  claim identical(@presses, old @presses)
  claim @slick.poured == old @slick.poured and identical(@slick.films, old @slick.films)
  claim keeps_every_drop(old @slick.drops, @slick.drops)
  claim in_view(@slick.drops) - @slick.swelling == old (in_view(@slick.drops) - @slick.swelling)
  claim every i in old @slick.drops.size..@slick.drops.size {
    @slick.films.are_full_around(@slick.drops[i].id)
  }

  claim if not old @may_tear { Slick.divide never called and identical(self, old self) }

  // A cut that's under way counts as the knife at work, so this never holds one up.
  if not @may_tear { return }

  while @cuts.find_where(cut => cut.is_due(@slick)) is some(due) {
    invariant has_only_parted(old @slick, @slick)

    cut = @cuts.remove(due)
    if cut.finish(edit @slick) is some(splash) {
      @add_splash(splash)
    } else if cut.retried(@slick) is some(again) {
      @cuts.push(again)
    }
  }

  for at in 0..@slick.drops.size {
    if @cuts.any(cut => cut.drop == @slick.drops[at].id) { continue }
    if parting.part_if_thin(edit @slick, at) is some(splash) { @add_splash(splash) }
  }
}

fn Soup.move_garnish(edit self) {
  // Garnishes move neither oil nor broth, so they can't press two drops together.
  claim identical(self, Soup { ..old self, pieces: @pieces })
  claim have_same_kinds(old @pieces, @pieces)

  for edit piece in @pieces {
    piece.node.velocity = drift.dragged(piece.node.velocity, @broth.velocity(piece.node.at))
    for drop in @slick.drops { piece.give_way_to(drop.body) }
  }

  starts = @pieces.map(piece => piece.node.at)
  garnish.advance(edit @pieces)
  gathering.gather(edit @pieces, starts, @broth, @slick.drops)
}

fn Soup.add_splash(edit self, splash: Splash) {
  claim if splash.cause is :joined(_, _) { identical(@cuts, old @cuts) }

  for _, edit hand in @hands { towing.keep_hold(edit hand, @slick, splash.cause) }
  cutting.pass_on(edit @cuts, @slick, splash.cause)
  @splashes.push(splash)
}
