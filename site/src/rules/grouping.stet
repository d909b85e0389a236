// The proof that nothing beats par. Count the circles that a bowl started with as debts, and those
// that it has now as credits. At first each debt makes a balanced group with its own circle. A
// parting keeps every group balanced, and a join can at worst run two groups together.
import ./moves { Join, Trail, is_move, leads_to }

spec data Grouping { groups: List<List<Int>>, leftovers: List<Int> }

spec fn Grouping.fits(self, amounts: [Int], count: Int) -> Bool {
  @groups.size >= count
    and is_permutation(amounts, @groups.flat_map(group => group) + @leftovers)
    and every group in @groups { is_balanced(group) }
}

spec fn is_balanced(group: [Int]) -> Bool { group.size > 0 and group.sum() == 0 }

// Whether this many groups that each add up to 0 can be taken out of the amounts.
pub spec fn hold_groups(amounts: [Int], count: Int) -> Bool {
  opaque
  any grouping: Grouping { grouping.fits(amounts, count) }
}

spec fn balance_in(amounts: [Int], groups: Int) -> Bool {
  amounts.sum() == 0 and hold_groups(amounts, groups)
}

spec data Split { group: List<Int>, rest: List<Int> }

spec fn Split.starts(self, amounts: [Int], groups: Int) -> Bool {
  is_permutation(amounts, @group + @rest) and is_balanced(@group) and balance_in(@rest, groups - 1)
}

spec fn less(amounts: [Int], amount: Int) -> [Int] {
  require amounts.has(amount)
  claim is_permutation(amounts, result + [amount])
  claim result.sum() == amounts.sum() - amount and result.size == amounts.size - 1

  amounts.without(amounts.find(amount) else 0)
}

proof fn no_groups(amounts: [Int], groups: Int) {
  claim if groups <= 0 { hold_groups(amounts, groups) }

  prove Grouping { groups: [], leftovers: amounts }.fits(amounts, min(groups, 0))
}

proof fn add_group(amounts: [Int], groups: Int, split: Split) {
  require split.starts(amounts, groups)
  claim balance_in(amounts, groups) and balance_in(amounts, groups - 1)

  prove every rest: Grouping {
    if rest.fits(split.rest, groups - 1) {
      hold_groups(amounts, groups) and hold_groups(amounts, groups - 1)
    }
  } by {
    whole = Grouping { ..rest, groups: [split.group] + rest.groups }
    prove whole.fits(amounts, groups) and whole.fits(amounts, groups - 1)
  }
}

proof fn take_group(amounts: [Int], groups: Int) {
  require balance_in(amounts, groups) and groups > 0
  claim any split: Split { split.starts(amounts, groups) }

  prove every whole: Grouping {
    if whole.fits(amounts, groups) {
      any split: Split { split.starts(amounts, groups) }
    }
  } by {
    others = whole.groups[1..]
    rest = others.flat_map(group => group) + whole.leftovers
    prove whole.groups == [whole.groups[0]] + others
    prove Grouping { ..whole, groups: others }.fits(rest, groups - 1)
    prove Split { group: whole.groups[0], rest }.starts(amounts, groups)
  }
}

// An amount can be replaced by any parts that add up to it.
proof fn parting_keeps_groups(before: [Int], after: [Int], kept: [Int], parts: [Int], groups: Int) {
  require balance_in(before, groups) and parts.size > 0
  require is_permutation(before, kept + [parts.sum()]) and is_permutation(after, kept + parts)
  decreases max(groups, 0)
  claim balance_in(after, groups)

  no_groups(after, groups)
  if groups <= 0 { return }
  take_group(before, groups)
  whole = parts.sum()
  prove every split: Split {
    if split.starts(before, groups) { balance_in(after, groups) }
  } by {
    if split.group.has(whole) {
      add_group(after, groups, Split { ..split, group: less(split.group, whole) + parts })
    } else {
      others = less(split.rest, whole)
      parting_keeps_groups(split.rest, others + parts, others, parts, groups - 1)
      add_group(after, groups, Split { ..split, rest: others + parts })
    }
  }
}

proof fn join_costs_a_group(before: [Int], after: [Int], join: Join, groups: Int) {
  require balance_in(before, groups + 1) and join.turns(before, after)
  decreases max(groups, 0)
  claim balance_in(after, groups)

  no_groups(after, groups)
  if groups <= 0 { return }
  take_group(before, groups + 1)
  prove every split: Split {
    if split.starts(before, groups + 1) { balance_in(after, groups) }
  } by {
    if split.group.has(join.one) {
      join_from_first_group(before, after, join, groups, split)
    } else if split.group.has(join.other) {
      join_from_first_group(
        before,
        after,
        Join { ..join, one: join.other, other: join.one },
        groups,
        split,
      )
    } else {
      prove split.rest.has(join.one) and less(split.rest, join.one).has(join.other)
      bystanders = less(less(split.rest, join.one), join.other)
      rest = bystanders + [join.one + join.other]
      prove is_permutation(split.rest, bystanders + [join.one, join.other])
      join_costs_a_group(split.rest, rest, Join { ..join, bystanders }, groups - 1)
      add_group(after, groups, Split { ..split, rest })
    }
  }
}

proof fn join_from_first_group(before: [Int], after: [Int], join: Join, groups: Int, split: Split) {
  require join.turns(before, after)
    and split.starts(before, groups + 1)
    and split.group.has(join.one)
  claim balance_in(after, groups)

  mates = less(split.group, join.one)
  joined = join.one + join.other
  if mates.has(join.other) {
    add_group(after, groups + 1, Split { ..split, group: less(mates, join.other) + [joined] })
  } else {
    // All that's left of the first group takes the place of the other circle in its own.
    parting_keeps_groups(split.rest, after, less(split.rest, join.other), mates + [joined], groups)
  }
}

pub spec fn debts(starts: [Int]) -> [Int] { starts.map(oil => -oil) }

proof fn each_balances_itself(starts: [Int], groups: Int) {
  require groups <= starts.size
  decreases starts.size
  claim balance_in(debts(starts) + starts, groups)

  if starts.size == 0 { return }
  (oil, others) = (starts[0], starts[1..])
  each_balances_itself(others, groups - 1)
  add_group(debts(starts) + starts, groups, Split {
    group: [-oil, oil],
    rest: debts(others) + others,
  })
}

// The fewer the moves that have been made, the more groups there must still be.
proof fn groups_along(trail: Trail, starts: [Int], circles: [Int], moves: Int, groups: Int) {
  require trail.leads(starts, circles, moves)
    and 2 * groups <= starts.size + circles.size - moves + 1
  decreases moves
  claim balance_in(debts(starts) + circles, groups)

  if moves == 0 {
    each_balances_itself(starts, groups)
    return
  }

  earlier = trail.bowls[moves - 1]
  so_far = Trail { bowls: trail.bowls[..moves] }
  (before, after) = (debts(starts) + earlier, debts(starts) + circles)
  prove is_move(earlier, circles)
  prove every join: Join {
    if join.turns(earlier, circles) or join.turns(circles, earlier) { balance_in(after, groups) }
  } by {
    bystanders = debts(starts) + join.bystanders
    if join.turns(earlier, circles) {
      groups_along(so_far, starts, earlier, moves - 1, groups + 1)
      join_costs_a_group(before, after, Join { ..join, bystanders }, groups)
    } else {
      groups_along(so_far, starts, earlier, moves - 1, groups)
      parting_keeps_groups(before, after, bystanders, [join.one, join.other], groups)
    }
  }
}

pub proof fn few_moves_leave_many_groups(
  starts: [Int],
  wants: [Int],
  circles: [Int],
  moves: Int,
  groups: Int,
) {
  require leads_to(starts, circles, moves) and is_permutation(circles, wants)
  require 2 * groups <= starts.size + wants.size - moves + 1
  claim hold_groups(debts(starts) + wants, groups)

  prove every trail: Trail {
    if trail.leads(starts, circles, moves) { hold_groups(debts(starts) + circles, groups) }
  } by {
    groups_along(trail, starts, circles, moves, groups)
  }

  prove every grouping: Grouping {
    if grouping.fits(debts(starts) + circles, groups) {
      grouping.fits(debts(starts) + wants, groups)
    }
  }
}

// Some amount can be taken away at the cost of one group, or of none unless they add up to 0.
pub proof fn one_can_go(amounts: [Int], groups: Int) {
  require hold_groups(amounts, groups) and groups > 0

  spec left = groups - Int(amounts.sum() == 0)
  claim any i in 0..amounts.size { hold_groups(amounts.without(i), left) }

  prove every whole: Grouping {
    if whole.fits(amounts, groups) {
      any i in 0..amounts.size { hold_groups(amounts.without(i), left) }
    }
  } by {
    if amounts.sum() == 0 {
      prove whole.groups == [whole.groups[0]] + whole.groups[1..]
      drop_a_leftover(amounts, left, Grouping {
        groups: whole.groups[1..],
        leftovers: whole.groups[0] + whole.leftovers,
      })
    } else {
      groups_add_up_to_nothing(whole.groups)
      drop_a_leftover(amounts, left, whole)
    }
  }
}

proof fn groups_add_up_to_nothing(groups: [List<Int>]) {
  require every group in groups { is_balanced(group) }
  claim groups.flat_map(group => group).sum() == 0
}

proof fn drop_a_leftover(amounts: [Int], groups: Int, whole: Grouping) {
  require whole.fits(amounts, groups) and whole.leftovers.size > 0
  claim any i in 0..amounts.size { hold_groups(amounts.without(i), groups) }

  i = amounts.find(whole.leftovers[0]) else 0
  prove Grouping { ..whole, leftovers: whole.leftovers.without(0) }.fits(amounts.without(i), groups)
}
