// The fewest joins and partings that turn some circles into others.

// Circles can be dealt with in groups, each of which has just the oil for the circles that it's to
// make. Joining a group into one and then cutting that up takes two moves fewer than it has
// circles, before and after. So par comes from finding as many groups as there can be.
pub fn fewest_moves(starts: [Int], wants: [Int]) -> Int {
  var known = Map<List<Int>, Int>()
  starts.size + wants.size - 2 * most_groups(starts + wants.map(oil => -oil), edit known)
}

// The most groups that each add up to 0. This takes the amounts away one at a time, in every order,
// and counts the times that what's left adds up to 0.
fn most_groups(amounts: List<Int>, edit known: Map<List<Int>, Int>) -> Int {
  if amounts.is_empty() { return 0 }
  if known.get(amounts) is some(groups) { return groups }
  var most = 0
  for i in 0..amounts.size {
    most = max(most, most_groups(amounts[..i] + amounts[i + 1..], edit known))
  }

  if amounts.sum() == 0 { most += 1 }
  known[amounts] = most
  most
}
