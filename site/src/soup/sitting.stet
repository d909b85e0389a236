// The player's own bowl, the last one that was cleared away, and any order that's under way. The
// page's controls can reach a bowl only through here.
import ../orders/attempt { Attempt }
import ../orders/order { Order }
import ../physics/plane { Vec }
import ./fresh { fresh_bowl }
import ./guiding
import ./hand { Tool }
import ./promises { are_only_sprinkled, has_only_chopsticks, is_down }
import ./receipt { Receipt }
import ./soup { Soup }

pub type Sitting {
  pub readonly soup: Soup,
  // While there's an order, its bowl is on the table and the player's own waits.
  pub readonly attempt: Attempt? = none,
  cleared_away: Soup? = none,
  is_touched: Bool = false,
  receipt: Receipt,
}
  // Only a tick, a fresh bowl or Undo may make a receipt. So no other code, wherever it's written,
  // adds, loses or changes any oil or garnish.
  claim hold_the_same(@soup, @receipt.soup)
  claim @cleared_away is none or identical(@cleared_away, @receipt.last)
  // During an order there's nothing to Undo, and no tool is left in the bowl that waits.
  claim @attempt is none or (@cleared_away is none and @soup.hands.size == 0)

spec fn hold_the_same(one: Soup, other: Soup) -> Bool {
  identical(one.slick, other.slick) and identical(one.pieces, other.pieces)
}

// A bowl that's `is_nudged` starts out turning a little.
pub fn Sitting.new(seed: Int, is_nudged: Bool) -> Sitting {
  soup = fresh_soup(seed, is_nudged)
  Sitting { soup, receipt: Receipt(soup, none) }
}

fn fresh_soup(seed: Int, is_nudged: Bool) -> Soup {
  claim has_only_chopsticks(result)

  var soup = fresh_bowl(seed)
  if is_nudged { soup.nudge() }
  soup
}

// The bowl that's on the table.
pub fn Sitting.shown(self) -> read Soup {
  if @attempt is some(attempt) { attempt.soup } else { @soup }
}

pub fn Sitting.tick(edit self) {
  // This may make a receipt, so it has to show that it adds nothing to the soup's own tick.
  claim @soup.slick.poured >= old @soup.slick.poured
  claim is_down(old @soup.hands, :oil) or @soup.slick.poured == old @soup.slick.poured
  claim are_only_sprinkled(old @soup.pieces, @soup.pieces, old @soup.hands)
  claim identical(@cleared_away, old @cleared_away)
  claim old @attempt is none or identical(@soup, old @soup)

  // Nothing glides in the player's own bowl.
  claim if old @attempt is none { guiding.carry never called }

  if edit @attempt is some(attempt) { return attempt.tick() }
  @soup.tick()
  @receipt = Receipt(@soup, @cleared_away)
}

// A bowl that nobody has touched doesn't take the last one's place, so a double click can be
// undone too.
pub fn Sitting.start_fresh(edit self, seed: Int, is_nudged: Bool) {
  claim if old @attempt is not none {
    identical(self, old self)
  } else if old @is_touched or old @cleared_away is none {
    @cleared_away is some(last) and hold_the_same(last, old @soup)
  } else {
    identical(@cleared_away, old @cleared_away)
  }

  if @attempt is not none { return }
  if @is_touched or @cleared_away is none { @cleared_away = @soup.without_hands() }
  @soup = fresh_soup(seed, is_nudged)
  @is_touched = false
  @receipt = Receipt(@soup, @cleared_away)
}

pub fn Sitting.bring_back_last(edit self) {
  claim identical(@soup, old (@cleared_away else @soup)) and @cleared_away is none

  @soup = @cleared_away.take() else return
  @is_touched = true
  @receipt = Receipt(@soup, none)
}

pub fn Sitting.forget_last(edit self) { @cleared_away = none }

pub fn Sitting.start_order(edit self, take order: Order) {
  claim identical(@soup, old @soup.without_hands())

  @soup.hands = Map()
  @cleared_away = none
  @attempt = Attempt(order)
}

pub fn Sitting.leave_order(edit self) {
  claim identical(self, Sitting { ..old self, attempt: none })

  @attempt = none
}

pub fn Sitting.start_again(edit self) {
  if edit @attempt is some(attempt) { attempt.start_again() }
}

pub fn Sitting.take_back(edit self) {
  if edit @attempt is some(attempt) { attempt.take_back() }
}

pub fn Sitting.clear_marks(edit self) {
  if edit @attempt is some(attempt) { attempt.clear_marks() }
}

pub fn Sitting.swirl(edit self) {
  if edit @attempt is some(attempt) { return attempt.swirl() }
  @soup.swirl()
  @is_touched = true
}

pub fn Sitting.dip(edit self, pointer: Int, tool: Tool, at: Vec) {
  if edit @attempt is some(attempt) { return attempt.dip(pointer, tool, at) }
  @soup.dip(pointer, tool, at)
  @is_touched = true
}

pub fn Sitting.aim(edit self, pointer: Int, at: Vec) {
  if edit @attempt is some(attempt) { attempt.aim(pointer, at) } else { @soup.aim(pointer, at) }
}

pub fn Sitting.lift(edit self, pointer: Int) {
  if edit @attempt is some(attempt) { attempt.lift(pointer) } else { @soup.lift(pointer) }
}

pub fn Sitting.interrupt(edit self, pointer: Int) {
  if edit @attempt is some(attempt) { attempt.interrupt(pointer) } else { @soup.lift(pointer) }
}
