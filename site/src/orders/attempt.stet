// A go at filling an order, in a bowl of its own. Take back is in taking_back.stet, and what a tick
// promises is spelled out in tick_promises.stet.
import ../physics/plane { Vec }
import ../rules/films { Pair }
import ../rules/moves { leads_to, moves_add_up }
import ../rules/slick { oil_in }
import ../soup/hand { Tool }
import ../soup/soup { Soup }
import ./aiming { Stroke }
import ./order { Order }
import ./placing { Place, in_a_ring, oil_at, places_in, spread_out, still_bowl }
import ./stamps { Serving }
import ./tapping { Tapping }

part taking_back, tick_promises

// Where the circles are, and how many moves have led to them.
type Position { places: List<Place>, moves: Int }

spec fn Position.follows_from(self, starts: [Int]) -> Bool {
  leads_to(starts, oil_at(@places), @moves) and oil_at(@places).sum() == starts.sum()
}

pub type Attempt {
  pub readonly order: Order,
  pub readonly soup: Soup,
  // The knives that are down, by the number of their pointers. They never touch the soup itself.
  pub readonly strokes: Map<Int, Stroke> = Map(),
  pub readonly tapping: Tapping = Tapping(),
  // How many moves it took, once it has been served.
  pub readonly served_in: Int? = none,
  // The moves that still stood after the last Take back. The soup counts those since.
  earlier_moves: Int = 0,
  // How things stood just before each tick that made a move.
  history: List<Position> = [],
  was_served_before: Bool = false,
}
  // It's never served in fewer moves than par.
  claim if @served_in is some(moves) { moves >= @order.par }
  // The oil keeps its total, and nothing is ever added.
  claim @soup.slick.poured == @order.starts.sum() and @soup.pieces.is_empty()
  claim every _, hand in @soup.hands { hand.tool is :chopstick | :spoon }
  // A marked circle is in the bowl, with just the oil that it had when it was tapped.
  claim every mark in @tapping.marks {
    any drop in @soup.slick.drops { drop.id == mark.id and drop.oil == mark.oil }
  }
  // The count of moves accounts for the circles that are in the bowl.
  claim leads_to(@order.starts, oil_in(@soup.slick.drops), @earlier_moves + @soup.slick.moves)
  // Take back only returns to circles that its count of moves can account for.
  claim leads_to(@order.starts, @soup.slick.as_poured, @earlier_moves)
  claim every position in @history { position.follows_from(@order.starts) }

pub fn Attempt.new(take order: Order) -> Attempt {
  claim oil_in(result.soup.slick.drops) == order.starts and identical(result.order, order)
  claim result.moves() == 0 and result.served_in is none

  Attempt { order, soup: still_bowl(in_a_ring(order.starts)) }
}

pub fn Attempt.moves(self) -> Int { @served_in else (@earlier_moves + @soup.slick.moves) }

// The card is final once it has been served, whatever then becomes of the circles.
pub fn Attempt.ticked_off(self) -> List<Bool> {
  @order.ticked_off(if @served_in is none { @soup.slick.amounts() } else { @order.wants })
}

pub fn Attempt.serving(self) -> Serving? {
  Serving { dish: @order.dish, moves: try @served_in, is_repeat: @was_served_before }
}

fn Attempt.position(self) -> Position {
  Position { places: places_in(@soup.slick), moves: @moves() }
}

// Moves the bowl on, notes any move for Take back, and serves the order once it's filled.
pub fn Attempt.tick(edit self) {
  claim serves_just_when_filled(old self, self) and identical(@order, old @order)
  claim if old @served_in is none { leads_to(@order.starts, oil_in(@soup.slick.drops), @moves()) }
  claim joins_just_what_was_tapped(old self, self)
  claim charges_nothing_for_resting(old self, self)
  claim moves_as_any_bowl_does(old self, self)

  before = @position()
  @move_bowl()
  if @moves() > before.moves { @history.push(before) }
  for _, edit stroke in @strokes { stroke.follow(@soup) }
  if @served_in is none and @order.is_filled_by(@soup.slick.amounts()) { @served_in = @moves() }
}

fn Attempt.move_bowl(edit self) {
  if @soup.is_rested_in() { @tapping.note_rest() }
  @soup.tick(guidance: @tapping.guidance())
  @tapping.tick(@soup)

  // The soup accounts only for its own moves, and par needs those before the last Take back too.
  proof moves_add_up(
    @order.starts,
    @soup.slick.as_poured,
    oil_in(@soup.slick.drops),
    @earlier_moves,
    @soup.slick.moves,
  )
}

pub fn Attempt.start_again(edit self) {
  self = Attempt {
    ..Attempt(@order),
    was_served_before: @was_served_before or @served_in is not none,
  }
}

pub fn Attempt.clear_marks(edit self) {
  claim @tapping.marks.is_empty() and identical(self, Attempt { ..old self, tapping: @tapping })

  @tapping.clear_marks_and_picks()
}

pub fn Attempt.swirl(edit self) {
  @clear_marks()
  @soup.swirl()
}

pub fn Attempt.dip(edit self, pointer: Int, tool: Tool, at: Vec) {
  // If this pointer is still down, its release went unheard.
  @interrupt(pointer)
  if tool != :chopstick { @clear_marks() }
  match tool {
    :chopstick => {
      @soup.rest_chopstick(pointer, at)
      @tapping.press(pointer, at, @soup.slick.drops)
    }
    :knife => @strokes[pointer] = Stroke(at)
    :spoon => @soup.dip(pointer, tool, at)
    :oil | :scallion | :sesame => {}
  }
}

pub fn Attempt.aim(edit self, pointer: Int, at: Vec) {
  if edit @strokes.get(pointer) is some(stroke) { stroke.aim = at }
  starts_drag = @soup.aim(pointer, at)
  if starts_drag { @tapping.start_drag(pointer) }
}

pub fn Attempt.lift(edit self, pointer: Int) {
  if @strokes.swap_remove(pointer) is some(stroke) { stroke.let_go(edit @soup) }
  @tapping.release(pointer, @soup.slick.drops)
  @soup.lift(pointer)
}

// Lifts a tool that wasn't let go on purpose, so a knife cuts nothing and a chopstick doesn't tap.
pub fn Attempt.interrupt(edit self, pointer: Int) {
  _ = @strokes.swap_remove(pointer)
  @tapping.cancel_tap(pointer)
  @soup.lift(pointer)
}
