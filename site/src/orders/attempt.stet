// A go at filling an order, in a bowl of its own.
import ../physics/plane { Vec }
import ../rules/films { Pair }
import ../rules/moves { leads_to, moves_add_up }
import ../rules/slick { oil_in }
import ../soup/guiding { Guidance }
import ../soup/hand { Tool }
import ../soup/promises { is_down }
import ../soup/soup { Soup }
import ./aiming { Stroke }
import ./order { Order }
import ./placing { Place, in_a_ring, oil_at, places_in, spread_out, still_bowl }
import ./stamps { Serving }
import ./tapping { Tapping }

// Where the circles are, and how many moves have led to them.
type Position { places: List<Place>, moves: Int }

pub type Attempt {
  pub readonly order: Order,
  pub readonly soup: Soup,
  // The knives that are down, by the number of their pointers. They never touch the soup itself.
  pub readonly strokes: Map<Int, Stroke> = Map(),
  pub readonly tapping: Tapping = Tapping(),
  // How many moves it took, once it has been served.
  pub readonly served_in: Int? = none,
  // The moves that still stood after the last Take back. The soup counts those since.
  earlier_moves: Int = 0,
  // How things stood just before each tick that made a move.
  history: List<Position> = [],
  was_served_before: Bool = false,
}
  // It's never served in fewer moves than par.
  claim if @served_in is some(moves) { moves >= @order.par }
  // The oil keeps its total, and nothing is ever added.
  claim @soup.slick.poured == @order.starts.sum() and @soup.pieces.is_empty()
  claim every _, hand in @soup.hands { hand.tool is :chopstick | :spoon }
  // A marked circle is in the bowl, with just the oil that it had when it was tapped.
  claim every mark in @tapping.marks {
    any drop in @soup.slick.drops { drop.id == mark.id and drop.oil == mark.oil }
  }
  // Take back only returns to circles that its count of moves can account for.
  claim leads_to(@order.starts, @soup.slick.as_poured, @earlier_moves)
  claim every position in @history {
    leads_to(@order.starts, oil_at(position.places), position.moves)
      and oil_at(position.places).sum() == @order.starts.sum()
  }

pub fn Attempt.new(take order: Order) -> Attempt {
  claim oil_in(result.soup.slick.drops) == order.starts and identical(result.order, order)
  claim result.moves() == 0 and result.served_in is none

  Attempt { order, soup: still_bowl(in_a_ring(order.starts)) }
}

pub fn Attempt.moves(self) -> Int { @served_in else (@earlier_moves + @soup.slick.moves) }

// The card is final once it has been served, whatever then becomes of the circles.
pub fn Attempt.ticked_off(self) -> List<Bool> {
  @order.ticked_off(if @served_in is none { @soup.slick.amounts() } else { @order.wants })
}

pub fn Attempt.serving(self) -> Serving? {
  Serving { dish: @order.dish, moves: try @served_in, is_repeat: @was_served_before }
}

fn Attempt.position(self) -> Position {
  Position { places: places_in(@soup.slick), moves: @moves() }
}

pub fn Attempt.tick(edit self) {
  // It's served as soon as a tick ends with exactly the wanted circles, and the count is then
  // final.
  claim if old @served_in is none {
    (@served_in is not none) == is_permutation(oil_in(@soup.slick.drops), @order.wants)
  } else {
    @served_in == old @served_in
  }

  claim if old @served_in is none { leads_to(@order.starts, oil_in(@soup.slick.drops), @moves()) }
  claim identical(@order, old @order)

  // A tapped pair that joins by itself leaves just the oil that was tapped, for one move.
  claim if old @tapping.marks.size == 2 {
    one = old @tapping.marks[0]
    other = old @tapping.marks[1]
    if @soup.slick.films.is_alone_drained(Pair(one.id, other.id)) and not @soup.may_tear {
      @soup.slick.drops.size == old @soup.slick.drops.size - 1
        and (old @served_in is not none or @moves() == old @moves() + 1)
        and @tapping.marks.is_empty()
        and any drop in @soup.slick.drops {
          (drop.id == one.id or drop.id == other.id) and drop.oil == one.oil + other.oil
        }
    }
  }

  // Chopsticks that only rest cost no move, unless a tapped pair, a cut or a swirl is at work.
  claim if is_only_rested_in(old @soup) and old @tapping.marks.size < 2 {
    @moves() == old @moves() and oil_in(@soup.slick.drops) == oil_in(old @soup.slick.drops)
  }

  // The bowl moves just as any other does, so it keeps the rules for joins and for oil in view.
  spec is_resting = old (@soup.is_rested_in() and not @tapping.is_gliding())
  spec guidance = if is_resting { some(Guidance.keep_apart) } else { old @tapping.guidance() }
  claim identical(@soup, ticked(old @soup, guidance))

  proof moves_add_up(
    @order.starts,
    @soup.slick.as_poured,
    oil_in(@soup.slick.drops),
    @earlier_moves,
    @soup.slick.moves,
  )
  before = @position()
  if @soup.is_rested_in() { @tapping.note_rest() }
  @soup.tick(guidance: @tapping.guidance())
  proof moves_add_up(
    @order.starts,
    @soup.slick.as_poured,
    oil_in(@soup.slick.drops),
    @earlier_moves,
    @soup.slick.moves,
  )
  prove if @served_in is none { leads_to(@order.starts, oil_in(@soup.slick.drops), @moves()) }
  prove if @served_in is none and is_permutation(oil_in(@soup.slick.drops), @order.wants) {
    @moves() >= @order.par
  }

  @tapping.tick(@soup)
  if @moves() > before.moves { @history.push(before) }
  for _, edit stroke in @strokes { stroke.follow(@soup) }
  if @served_in is none and @order.is_filled_by(@soup.slick.amounts()) { @served_in = @moves() }
}

spec fn is_only_rested_in(soup: Soup) -> Bool {
  is_down(soup.hands, :chopstick)
    and soup.cuts.is_empty()
    and soup.swirl_ticks_left == 0
    and every _, hand in soup.hands { hand.tool == :chopstick and hand.rests_at is not none }
}

fn ticked(take soup: Soup, guidance: Guidance?) -> Soup {
  soup.tick(guidance: guidance)
  soup
}

fn Attempt.is_making_move(self) -> Bool { @tapping.is_gliding() or not @soup.cuts.is_empty() }

pub fn Attempt.can_take_back(self) -> Bool {
  claim result
    == (@served_in is none
      and (@history.size > 0 or @tapping.marks.size == 2 or @soup.cuts.size > 0))

  @served_in is none and (@is_making_move() or not @history.is_empty())
}

// Calls off the moves that are under way, or else undoes the last. The circles were being pressed
// or pinched, and would only make the same move again. So they're set out afresh, round and apart,
// in a bowl that has no tools, cuts or currents.
pub fn Attempt.take_back(edit self) {
  spec is_under_way = old @tapping.marks.size == 2 or not old @soup.cuts.is_empty()

  // Calling off a pair or a cut costs no move that has been made.
  claim if is_under_way {
    oil_in(@soup.slick.drops) == oil_in(old @soup.slick.drops)
      and @moves() == old @moves()
      and identical(@history, old @history)
  }

  claim if old @can_take_back() and not is_under_way {
    last = old (@history[@history.size - 1])
    oil_in(@soup.slick.drops) == oil_at(last.places)
      and @moves() == last.moves
      and @history.size == old @history.size - 1
  }

  claim old @can_take_back() or identical(self, Attempt { ..old self, tapping: @tapping })
  claim @tapping.marks.is_empty()

  claim if old @can_take_back() {
    @soup.hands.size == 0
      and @strokes.size == 0
      and @soup.cuts.is_empty()
      and every pair: Pair { @soup.slick.films.loss(pair) == 0 }
  }

  proof moves_add_up(
    @order.starts,
    @soup.slick.as_poured,
    oil_in(@soup.slick.drops),
    @earlier_moves,
    @soup.slick.moves,
  )
  calls_off = @is_making_move()
  @clear_marks()
  if @served_in is not none { return }
  last = if calls_off { @position() } else { @history.pop() else return }
  var soup = still_bowl(spread_out(last.places))
  soup.specks = @soup.specks
  @soup = soup
  @strokes = Map()
  @earlier_moves = last.moves
}

pub fn Attempt.start_again(edit self) {
  self = Attempt {
    ..Attempt(@order),
    was_served_before: @was_served_before or @served_in is not none,
  }
}

pub fn Attempt.clear_marks(edit self) {
  claim @tapping.marks.is_empty() and identical(self, Attempt { ..old self, tapping: @tapping })

  @tapping.clear_marks_and_picks()
}

pub fn Attempt.swirl(edit self) {
  @clear_marks()
  @soup.swirl()
}

pub fn Attempt.dip(edit self, pointer: Int, tool: Tool, at: Vec) {
  // If this pointer is still down, its release went unheard.
  @interrupt(pointer)
  if tool != :chopstick { @clear_marks() }
  match tool {
    :chopstick => {
      @soup.rest_chopstick(pointer, at)
      @tapping.press(pointer, at, @soup.slick.drops)
    }
    :knife => @strokes[pointer] = Stroke(at)
    :spoon => @soup.dip(pointer, tool, at)
    :oil | :scallion | :sesame => {}
  }
}

pub fn Attempt.aim(edit self, pointer: Int, at: Vec) {
  if edit @strokes.get(pointer) is some(stroke) { stroke.aim = at }
  starts_drag = @soup.aim(pointer, at)
  if starts_drag { @tapping.start_drag(pointer) }
}

pub fn Attempt.lift(edit self, pointer: Int) {
  if @strokes.swap_remove(pointer) is some(stroke) { stroke.let_go(edit @soup) }
  @tapping.release(pointer, @soup.slick.drops)
  @soup.lift(pointer)
}

// Lifts a tool that wasn't let go on purpose, so a knife cuts nothing and a chopstick doesn't tap.
pub fn Attempt.interrupt(edit self, pointer: Int) {
  _ = @strokes.swap_remove(pointer)
  @tapping.cancel_tap(pointer)
  @soup.lift(pointer)
}
