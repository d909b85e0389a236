// What can be ordered: the circles that a bowl starts with, and those that it should end with.
import json { Json }
import random { Rng }
import ../rules/moves { count_keeps_pace, leads_to }
import ../rules/par { fewest_moves, is_unbeatable }

pub table Dish   | title: Str {
  company        | "Company"
  halves         | "Halves"
  three_friends  | "Three friends"
  fair_shares    | "Fair shares"
  one_more_guest | "One more guest"
  banquet        | "Banquet"
}

pub Dish is Json

table recipe(dish: Dish) -> (List<Int>, List<Int>) {
  :company        => ([20, 30], [50])
  :halves         => ([60], [30, 30])
  :three_friends  => ([10, 20, 30, 40, 50], [50, 50, 50])
  :fair_shares    => ([20, 70], [45, 45])
  :one_more_guest => ([40, 40, 40], [30, 30, 30, 30])
  :banquet        => ([9, 14, 22, 31, 38, 46], [35, 56, 69])
}

// What the menu lists, in its order. Chef's choice, which isn't a house dish, is none.
pub const menu: List<Dish?> = Dish.all.map(dish => some(dish)) + [none]

pub fn title_of(dish: Dish?) -> Str { dish?.title else "Chef's choice" }

pub type Order {
  pub readonly dish: Dish?,
  pub readonly starts: List<Int>,
  pub readonly wants: List<Int>,
  pub readonly par: Int,
}
  claim is_unbeatable(@par, @starts, @wants)

fn Order.new(dish: Dish?, starts: [Int], wants: [Int]) -> Order {
  Order { dish, starts, wants, par: fewest_moves(starts, wants) }
}

pub fn Dish.order(self) -> Order {
  (starts, wants) = recipe(self)
  Order(self, starts, wants)
}

// What's offered once this has been served.
pub fn Order.next_dish(self) -> Dish? { menu[Int(try @dish) + 1] }

// Whether each wanted circle is ticked off. A circle in the bowl ticks off one at most.
pub fn Order.ticked_off(self, circles: [Int]) -> List<Bool> {
  List.filled_by(
    @wants.size,
    i => @wants[..i].count(oil => oil == @wants[i]) < circles.count(oil => oil == @wants[i]),
  )
}

pub fn Order.is_filled_by(self, circles: [Int]) -> Bool {
  claim result == is_permutation(circles, @wants)

  circles.sorted() == @wants.sorted()
}

// The numbers of circles are settled first, or those that balance most easily would crowd out the
// rest. Even seven into two takes only some hundreds of tries.
pub fn chefs_choice(seed: Int) -> Order {
  claim 4 <= result.starts.size <= 7 and 2 <= result.wants.size <= 4
  claim every oil in result.starts + result.wants { 5 <= oil <= 120 }
  claim result.starts.sum() == result.wants.sum() and result.par >= 3
  claim result.par < (result.starts.size - 1) + (result.wants.size - 1)

  var rng = random.new(seed)
  start_count = rng.between(4, 7)

  // Four into two takes either two moves or all four, so no such draw would ever fit.
  want_count = rng.between(if start_count == 4 { 3 } else { 2 }, 4)
  loop {
    starts = portions(edit rng, start_count)
    var wants = portions(edit rng, want_count - 1)
    wants.push(starts.sum() - wants.sum())
    if fit_for_the_chef(starts.sorted(), wants.sorted()) is some(order) { return order }
  }
}

// However a Chef's choice is played, if it's ever one lens then it's served over par.
pub proof fn one_lens_misses_par(seed: Int, lens: Int, joins: Int, circles: [Int], cuts: Int) {
  require leads_to(chefs_choice(seed).starts, [lens], joins) and leads_to([lens], circles, cuts)
  require is_permutation(circles, chefs_choice(seed).wants)
  claim joins + cuts > chefs_choice(seed).par

  // It takes a join for each starting circle but one.
  count_keeps_pace(chefs_choice(seed).starts, [lens], joins)

  // And then it takes a cut for each wanted circle but one.
  count_keeps_pace([lens], circles, cuts)
}

fn portions(edit rng: Rng, count: Int) -> List<Int> {
  List.filled_by(count, _ => rng.between(5, 120))
}

fn fit_for_the_chef(starts: [Int], wants: [Int]) -> Order? {
  if not wants.all(oil => 5 <= oil <= 120) { return none }
  order = Order(none, starts, wants)
  by_one_lens = (starts.size - 1) + (wants.size - 1)
  if 3 <= order.par < by_one_lens { order } else { none }
}
