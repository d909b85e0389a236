// Everything in the bowl. This knows nothing about the page.
import random { Rng }
import ../physics/broth { Broth }
import ../physics/garnish { Kind, Piece, have_same_kinds }
import ../physics/plane { Vec, bowl_radius, scatter, tick_seconds }
import ../physics/ring { Node }
import ../physics/tension
import ../rules/films { Films, Pair }
import ../rules/slick { Slick, has_both, has_drop, in_view, keeps_every_drop, oil_in }
import ./bracing
import ./crowding { Press }
import ./cutting { Cut }
import ./drift
import ./gathering
import ./guiding { Guidance }
import ./hand { Hand, Tool }
import ./merging { has_only_joined }
import ./parting { has_only_parted }
import ./shaping
import ./splash { Splash, ticks_per_ripple }
import ./sprinkling
import ./towing

const speck_count = 220
const speck_range = bowl_radius - 12.0

// A swirl of the bowl lasts this long, and works up to this many radians a second.
const ticks_per_swirl = 100
const swirl_spin = 0.75

table most_pieces(kind: Kind) -> Int {
  :scallion => 80
  :sesame   => 220
}

pub type Soup {
  pub slick: Slick = Slick(),
  pub broth: Broth = Broth(),
  pub readonly pieces: List<Piece> = [],
  // Bits of pepper, which go wherever the broth does.
  pub specks: List<Vec>,
  // Where drops were pressed together in the last tick.
  pub presses: List<Press> = [],
  pub cuts: List<Cut> = [],
  pub splashes: List<Splash> = [],
  // Each is known by the number of its pointer.
  pub hands: Map<Int, Hand> = Map(),
  pub swirl_ticks_left: Int = 0,
  // Whether a drop that's drawn thin parts there, or holds together.
  pub readonly may_tear: Bool = false,
  pub rng: Rng,
}
  // The limits are written out as README.md gives them, so that a slip in the table is caught.
  claim @pieces.count(piece => piece.kind == :scallion) <= 80
  claim @pieces.count(piece => piece.kind == :sesame) <= 220

pub fn Soup.clear(seed: Int) -> Soup {
  var rng = random.new(seed)
  specks = List.filled_by(speck_count, _ => scatter(edit rng, speck_range))
  Soup { specks, rng }
}

pub fn Soup.has_room_for(self, kind: Kind) -> Bool {
  spec limit = if kind == :scallion { 80 } else { 220 }
  claim result == (@pieces.count(piece => piece.kind == kind) < limit)

  @pieces.count(piece => piece.kind == kind) < most_pieces(kind)
}

pub fn Soup.add_piece(edit self, piece: Piece) {
  require @has_room_for(piece.kind)
  claim identical(self, Soup { ..old self, pieces: @pieces })
  claim identical(@pieces, old @pieces + [piece])

  @pieces.push(piece)
}

// Sets the broth turning a little, as if the bowl had just been put down.
pub fn Soup.nudge(edit self) {
  for _ in 0..10 { @broth.swirl(swirl_spin) }
}

pub fn Soup.swirl(edit self) { @swirl_ticks_left = ticks_per_swirl }

pub fn Soup.dip(edit self, pointer: Int, tool: Tool, at: Vec) {
  claim if has_only_chopsticks(old self) and tool == :chopstick { has_only_chopsticks(self) }

  @add_hand(pointer, Hand(tool, at))
}

pub fn Soup.rest_chopstick(edit self, pointer: Int, at: Vec) {
  claim if has_only_chopsticks(old self) { has_only_chopsticks(self) }

  @add_hand(pointer, Hand.resting(at))
}

fn Soup.add_hand(edit self, pointer: Int, take hand: Hand) {
  towing.catch_drop(edit hand, @slick.drops)
  @hands[pointer] = hand
}

// Returns whether a resting chopstick has started to drag.
pub fn Soup.aim(edit self, pointer: Int, at: Vec) -> ignorable Bool {
  claim if has_only_chopsticks(old self) { has_only_chopsticks(self) }

  edit hand = @hands.get(pointer) else return false
  not hand.is_lifting and hand.aim_at(at)
}

pub fn Soup.lift(edit self, pointer: Int) {
  claim if has_only_chopsticks(old self) { has_only_chopsticks(self) }

  if edit @hands.get(pointer) is some(hand) { hand.is_lifting = true }
}

// Whether there's a tool in the soup, and every one that's there is a resting chopstick.
pub fn Soup.is_rested_in(self) -> Bool {
  @hands.size > 0 and @hands.all((_, hand) => hand.tool == :chopstick and hand.is_resting())
}

pub fn Soup.without_hands(self) -> Soup { Soup { ..self, hands: Map() } }

// In an order, two drops may be gliding together.
pub fn Soup.tick(edit self, guidance: Guidance? = none) {
  // No oil is ever lost, and only the Oil tool adds any.
  claim @slick.poured >= old @slick.poured
  claim is_down(old @hands, :oil) or @slick.poured == old @slick.poured

  // The count of moves runs on, and no tool comes down by itself.
  claim is_down(old @hands, :oil) or identical(@slick.as_poured, old @slick.as_poured)
  claim every _, hand in @hands { is_down(old @hands, hand.tool) }

  // Unless oil is poured or two drops join, the area in view changes by a twentieth of the bowl's
  // oil at most. A unit covers 100.
  claim @slick.poured > old @slick.poured
    or has_join(@slick.films, @presses)
    or 20 * (in_view(@slick.drops) - in_view(old @slick.drops)).abs() <= 100 * @slick.poured

  // Every film moves on by just one step, and only drains if its pair is among the presses.
  claim have_stepped(old @slick.films, @slick.films, @presses)

  // No drop vanishes unless it's being pressed against another, and those two have been pressed
  // together on at least 45 ticks.
  claim every drop in old @slick.drops {
    has_drop(@slick.drops, drop.id) or any press in @presses {
      press.pair.has(drop.id) and @slick.films.ticks_pressed(press.pair) >= 45
    }
  }

  // Two drops whose film has drained don't both outlast the tick.
  claim every pair: Pair {
    if @slick.films.is_drained(pair) { not has_both(@slick.drops, pair) }
  }

  // If theirs is the only one, they make one drop with just their oil, in one move.
  claim every pair: Pair {
    if @slick.films.is_alone_drained(pair) and not @may_tear and not is_down(old @hands, :oil) {
      has_only_joined(old @slick, @slick, pair)
    }
  }

  // A chopstick parts no drop. That takes a knife, a spoon or a swirl as well.
  claim if is_down(old @hands, :chopstick) and not is_parting_at_work(old self) {
    Slick.divide never called and not @may_tear
  }

  // Nor does a glide, which moves nothing in a tick when a drop can part.
  claim if guidance is some(:glide(_, _)) and not is_parting_at_work(old self) {
    Slick.divide never called and not @may_tear
  }

  claim guiding.carry never called or Slick.divide never called

  // Nor does anything part afterwards, or in a new bowl, until one of those is at work.
  claim if not old @may_tear and not is_parting_at_work(old self) {
    Slick.divide never called and not @may_tear
  }

  // So in a bowl that only chopsticks have touched, the number of circles never rises.
  claim if has_only_chopsticks(old self) {
    has_only_chopsticks(self) and @slick.drops.size <= old @slick.drops.size
  }

  // No move is made while drops are kept apart.
  claim if guidance is some(:keep_apart) and not @may_tear and not is_down(old @hands, :oil) {
    @slick.moves == old @slick.moves and oil_in(@slick.drops) == oil_in(old @slick.drops)
  }

  // No piece is lost or changes its kind, and a new one comes only from its own tool.
  claim are_only_sprinkled(old @pieces, @pieces, old @hands)

  @age_splashes()
  @settle_tearing(guidance is some(:glide(_, _)))
  @move_hands()
  @move_broth()
  @move_oil(guidance)
  @merge_drops()
  @part_drops()
  @move_garnish()
  @hands.retain((_, hand) => not hand.is_done())
}

pub spec fn is_down(hands: Map<Int, Hand>, tool: Tool) -> Bool {
  any _, hand in hands { hand.tool == tool }
}

// In an order, all that the soup sees of the knife is its cuts.
spec fn is_parting_at_work(soup: Soup) -> Bool {
  is_down(soup.hands, :knife)
    or not soup.cuts.is_empty()
    or is_down(soup.hands, :spoon)
    or soup.swirl_ticks_left > 0
}

// This is true of a new bowl, and stays so for as long as only chopsticks touch it.
pub spec fn has_only_chopsticks(soup: Soup) -> Bool {
  not soup.may_tear
    and soup.cuts.is_empty()
    and soup.swirl_ticks_left == 0
    and every _, hand in soup.hands { hand.tool == :chopstick }
}

spec fn has_join(films: Films, presses: [Press]) -> Bool {
  any press in presses { films.is_drained(press.pair) }
}

spec fn have_stepped(before: Films, after: Films, presses: [Press]) -> Bool {
  every pair: Pair {
    is_pressed = any press in presses { press.pair == pair }
    after.loss(pair) == (before.loss(pair) + if is_pressed { 1 } else { -1 }).clamp(0, 45)
      and after.ticks_pressed(pair) == before.ticks_pressed(pair) + Int(is_pressed)
  }
}

pub spec fn are_only_sprinkled(before: [Piece], after: [Piece], hands: Map<Int, Hand>) -> Bool {
  after.size >= before.size and every i, piece in after {
    if i < before.size {
      piece.kind == before[i].kind
    } else {
      is_down(hands, if piece.kind == :scallion { Tool.scallion } else { Tool.sesame })
    }
  }
}

fn Soup.age_splashes(edit self) {
  for edit splash in @splashes { splash.age += 1 }
  @splashes.retain(splash => splash.age < ticks_per_ripple)
}

// Currents outlast the tool that made them, so this stays as it is while there's none. A whisked
// lens goes on tearing, and neither a chopstick's wake nor a glide tears anything.
fn Soup.settle_tearing(edit self, is_gliding: Bool) {
  claim @may_tear
    == (is_parting_at_work(old self)
      or (old @may_tear and not is_gliding and not is_down(@hands, :chopstick)))

  is_stirred = @swirl_ticks_left > 0 or @hands.any((_, hand) => hand.tool is :knife | :spoon)
  if is_stirred or not @cuts.is_empty() {
    @may_tear = true
  } else if is_gliding or @hands.any((_, hand) => hand.tool == :chopstick) {
    @may_tear = false
  }
}

fn Soup.move_hands(edit self) {
  claim @slick.poured >= old @slick.poured and identical(@slick.films, old @slick.films)
  claim keeps_every_drop(old @slick.drops, @slick.drops)
  claim is_down(old @hands, :oil) or identical(@slick, old @slick)
  claim @slick.poured > old @slick.poured or identical(@slick, old @slick)
  claim are_only_sprinkled(old @pieces, @pieces, old @hands)
  claim is_down(old @hands, :knife) or @cuts.size == old @cuts.size

  for _, edit hand in @hands {
    hand.move()

    // A tremble's eddies would outlast the press, and could push two drops together afterwards.
    if hand.tool.grip > 0.0 and not hand.is_resting() {
      @broth.stir(hand.tip, hand.velocity, hand.tool.wake, hand.tool.grip)
    }

    towing.catch_drop(edit hand, @slick.drops)
    @cuts.append(cutting.slice(edit hand, @slick.drops))
    if cutting.wake(hand) is some(scratch) { @splashes.push(scratch) }
  }

  for hand in @hands.values() { sprinkling.sprinkle(edit self, hand) }
  for _, edit hand in @hands { hand.age += 1 }
}

fn Soup.move_broth(edit self) {
  claim @swirl_ticks_left == old @swirl_ticks_left - Int(old @swirl_ticks_left > 0)

  if @swirl_ticks_left > 0 {
    @swirl_ticks_left -= 1
    @broth.swirl(swirl_spin)
  }

  @broth.tick()
  for edit speck in @specks {
    speck += @broth.velocity(speck) * tick_seconds
    if speck.length() > speck_range { speck = scatter(edit @rng, speck_range) }
  }
}

fn Soup.move_oil(edit self, guidance: Guidance?) {
  proved require @may_tear or @cuts.is_empty()
  claim @slick.poured == old @slick.poured
  claim have_stepped(old @slick.films, @slick.films, @presses)
  claim keeps_every_drop(old @slick.drops, @slick.drops)
  claim in_view(@slick.drops) == in_view(old @slick.drops) + @slick.swelling
  claim @slick.drops.size == old @slick.drops.size and @cuts.size <= old @cuts.size
  claim @slick.moves == old @slick.moves
  claim every i, drop in old @slick.drops { @slick.drops[i].oil == drop.oil }
  claim every press in @presses { has_both(old @slick.drops, press.pair) }
  claim if guidance is some(:keep_apart) and not @may_tear { @presses.is_empty() }

  var rings = drift.carried(@slick.drops, @broth)
  for _, hand in @hands { towing.tow(hand, @slick, edit rings) }
  if @may_tear {
    cutting.advance(edit @cuts, @slick, edit rings)
    @presses = crowding.jostle(@slick.drops, edit rings)
  } else {
    @presses = jostle_whole(@slick, guidance, edit rings)
  }

  @slick.press(@presses.map(press => press.pair))
  for at, nodes in take rings {
    moved = tension.advance(nodes, @slick.drops[at].oil)
    @slick.reshape(at, shaping.next_body(@slick, at, moved))
  }
}

// Drops that can't tear follow any guidance, and are braced where they meet. Those that are being
// kept apart may brush in a crowd, but that isn't pressing.
fn jostle_whole(slick: Slick, guidance: Guidance?, edit rings: [List<Node>]) -> List<Press> {
  if guidance is some(given) { guiding.carry(given, slick, edit rings) }
  contacts = crowding.jostle(slick.drops, edit rings)
  bracing.brace(slick.drops, contacts, edit rings)
  if guidance is some(:keep_apart) { [] } else { contacts }
}

fn Soup.merge_drops(edit self) {
  claim identical(@presses, old @presses)
  claim @slick.poured == old @slick.poured and identical(@slick.films, old @slick.films)
  claim every drop in old @slick.drops {
    has_drop(@slick.drops, drop.id) or any press in @presses {
      press.pair.has(drop.id) and @slick.films.is_drained(press.pair)
    }
  }

  claim every press in @presses {
    if @slick.films.is_drained(press.pair) { not has_both(@slick.drops, press.pair) }
  }

  claim every press in @presses {
    if @slick.films.is_alone_drained(press.pair) and has_both(old @slick.drops, press.pair) {
      has_only_joined(old @slick, @slick, press.pair)
    }
  }

  claim has_join(@slick.films, @presses) or identical(@slick, old @slick)
  claim @slick.drops.size <= old @slick.drops.size and @cuts.size == old @cuts.size

  for press in copy @presses {
    if merging.merge_if_drained(edit @slick, press) is some(splash) { @add_splash(splash) }
  }
}

fn Soup.part_drops(edit self) {
  claim identical(@presses, old @presses)
  claim @slick.poured == old @slick.poured and identical(@slick.films, old @slick.films)
  claim keeps_every_drop(old @slick.drops, @slick.drops)
  claim in_view(@slick.drops) - @slick.swelling == old (in_view(@slick.drops) - @slick.swelling)
  claim every i in old @slick.drops.size..@slick.drops.size {
    @slick.films.are_full_around(@slick.drops[i].id)
  }

  claim if not old @may_tear { Slick.divide never called and identical(self, old self) }

  // A cut that's under way counts as the knife at work, so this never holds one up.
  if not @may_tear { return }

  while @cuts.find_where(cut => cut.is_due(@slick)) is some(due) {
    invariant has_only_parted(old @slick, @slick)

    cut = @cuts.remove(due)
    if cut.finish(edit @slick) is some(splash) {
      @add_splash(splash)
    } else if cut.retried(@slick) is some(again) {
      @cuts.push(again)
    }
  }

  for at in 0..@slick.drops.size {
    if @cuts.any(cut => cut.drop == @slick.drops[at].id) { continue }
    if parting.part_if_thin(edit @slick, at) is some(splash) { @add_splash(splash) }
  }
}

fn Soup.move_garnish(edit self) {
  // Garnishes move neither oil nor broth, so they can't press two drops together.
  claim identical(self, Soup { ..old self, pieces: @pieces })
  claim have_same_kinds(old @pieces, @pieces)

  for edit piece in @pieces {
    piece.node.velocity = drift.dragged(piece.node.velocity, @broth.velocity(piece.node.at))
    for drop in @slick.drops { piece.give_way_to(drop.body) }
  }

  starts = @pieces.map(piece => piece.node.at)
  garnish.advance(edit @pieces)
  gathering.gather(edit @pieces, starts, @broth, @slick.drops)
}

fn Soup.add_splash(edit self, splash: Splash) {
  claim if splash.cause is :joined(_, _) { identical(@cuts, old @cuts) }

  for _, edit hand in @hands { towing.keep_hold(edit hand, @slick, splash.cause) }
  cutting.pass_on(edit @cuts, @slick, splash.cause)
  @splashes.push(splash)
}
