// The fewest joins and partings that turn some circles into others.
import ./grouping { debts, few_moves_leave_many_groups, hold_groups, one_can_go }
import ./moves { leads_to }

// No joins and partings, in any order, make the wanted circles in fewer moves than this.
pub spec fn is_unbeatable(par: Int, starts: [Int], wants: [Int]) -> Bool {
  every circles: List<Int> {
    every moves: Int {
      if leads_to(starts, circles, moves) and is_permutation(circles, wants) { moves >= par }
    }
  }
}

// Circles can be dealt with in groups, each of which has just the oil for the circles that it's to
// make. Joining a group into one and then cutting that up takes two moves fewer than it has
// circles, before and after. So par comes from finding as many groups as there can be.
pub fn fewest_moves(starts: [Int], wants: [Int]) -> Int {
  claim is_unbeatable(result, starts, wants)

  var known = Map<List<Int>, Int>()
  amounts = starts.map(oil => -oil) + wants
  groups = most_groups(amounts, edit known)
  par = starts.size + wants.size - 2 * groups

  // To beat it would take one more group.
  prove amounts == debts(starts) + wants
  prove every circles: List<Int> {
    every moves: Int {
      if leads_to(starts, circles, moves) and is_permutation(circles, wants) { moves >= par }
    }
  } by {
    if moves < par {
      few_moves_leave_many_groups(starts, wants, circles, moves, groups + 1)
    }
  }

  par
}

spec fn are_enough(known: Map<List<Int>, Int>) -> Bool {
  every amounts, groups in known { groups >= 0 and not hold_groups(amounts, groups + 1) }
}

// The most groups that each add up to 0. This takes the amounts away one at a time, in every order,
// and counts the times that what's left adds up to 0.
fn most_groups(amounts: List<Int>, edit known: Map<List<Int>, Int>) -> Int {
  proved require are_enough(known)
  claim are_enough(known)
  claim result >= 0 and not hold_groups(amounts, result + 1)

  if known.get(amounts) is some(groups) { return groups }
  var most = 0
  for i in 0..amounts.size {
    invariant every j in 0..i { not hold_groups(amounts.without(j), most + 1) }

    others = amounts[..i] + amounts[i + 1..]
    most = max(most, most_groups(others, edit known))
  }

  if not amounts.is_empty() and amounts.sum() == 0 { most += 1 }
  prove not hold_groups(amounts, most + 1) by {
    if hold_groups(amounts, most + 1) { one_can_go(amounts, most + 1) }
  }

  known[amounts] = most
  most
}
