// A go at filling an order, in a bowl of its own.
import ../physics/plane { Vec }
import ../soup/hand { Tool }
import ../soup/soup { Soup }
import ./order { Order }
import ./placing { in_a_ring, still_bowl }

pub type Attempt {
  pub readonly order: Order,
  pub readonly soup: Soup,
  // How many moves it took, once it has been served.
  pub readonly served_in: Int? = none,
}

pub fn Attempt.new(take order: Order) -> Attempt {
  Attempt { order, soup: still_bowl(in_a_ring(order.starts)) }
}

pub fn Attempt.moves(self) -> Int { @served_in else @soup.slick.moves }

// The card is final once it has been served, whatever then becomes of the circles.
pub fn Attempt.ticked_off(self) -> List<Bool> {
  @order.ticked_off(if @served_in is none { @soup.slick.amounts() } else { @order.wants })
}

pub fn Attempt.tick(edit self) {
  @soup.tick()
  if @served_in is none and @order.is_filled_by(@soup.slick.amounts()) { @served_in = @moves() }
}

pub fn Attempt.start_again(edit self) { self = Attempt(@order) }

pub fn Attempt.swirl(edit self) { @soup.swirl() }

pub fn Attempt.dip(edit self, pointer: Int, tool: Tool, at: Vec) {
  if not tool.adds_something() { @soup.dip(pointer, tool, at) }
}

pub fn Attempt.aim(edit self, pointer: Int, at: Vec) { @soup.aim(pointer, at) }

pub fn Attempt.lift(edit self, pointer: Int) { @soup.lift(pointer) }
