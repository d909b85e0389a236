// What a move is, for claims. A bowl here is just the oil in each of its circles.

// The two circles that join, and those that are left alone.
pub spec data Join { one: Int, other: Int, bystanders: List<Int> }

pub spec fn Join.turns(self, before: [Int], after: [Int]) -> Bool {
  is_permutation(before, @bystanders + [@one, @other])
    and is_permutation(after, @bystanders + [@one + @other])
}

// A parting is a join that's run backward.
pub spec fn is_move(before: [Int], after: [Int]) -> Bool {
  opaque
  any join: Join { join.turns(before, after) or join.turns(after, before) }
}

pub spec data Trail { bowls: List<List<Int>> }

pub spec fn Trail.leads(self, starts: [Int], circles: [Int], moves: Int) -> Bool {
  moves >= 0
    and @bowls.size == moves + 1
    and @bowls[0] == starts
    and @bowls[moves] == circles
    and every i in 0..moves { is_move(@bowls[i], @bowls[i + 1]) }
}

// Whether exactly this many moves can turn one bowl into the other.
pub spec fn leads_to(starts: [Int], circles: [Int], moves: Int) -> Bool {
  opaque
  any trail: Trail { trail.leads(starts, circles, moves) }
}

pub proof fn no_move(circles: [Int]) {
  claim leads_to(circles, circles, 0)

  prove Trail { bowls: [circles] }.leads(circles, circles, 0)
}

pub proof fn one_more_move(starts: [Int], before: [Int], after: [Int], moves: Int, join: Join) {
  require leads_to(starts, before, moves)
  require join.turns(before, after) or join.turns(after, before)
  claim leads_to(starts, after, moves + 1)

  prove every trail: Trail {
    if trail.leads(starts, before, moves) { leads_to(starts, after, moves + 1) }
  } by {
    prove Trail { bowls: trail.bowls + [after] }.leads(starts, after, moves + 1)
  }
}

pub proof fn moves_add_up(starts: [Int], midway: [Int], circles: [Int], first: Int, then: Int) {
  require leads_to(starts, midway, first) and leads_to(midway, circles, then)
  claim leads_to(starts, circles, first + then)

  prove every one: Trail {
    every other: Trail {
      if one.leads(starts, midway, first) and other.leads(midway, circles, then) {
        leads_to(starts, circles, first + then)
      }
    }
  } by {
    prove Trail { bowls: one.bowls[..first] + other.bowls }.leads(starts, circles, first + then)
  }
}

// A move makes one circle more or one fewer.
pub proof fn count_keeps_pace(starts: [Int], circles: [Int], moves: Int) {
  require leads_to(starts, circles, moves)
  claim (circles.size - starts.size).abs() <= moves

  prove every trail: Trail {
    if trail.leads(starts, circles, moves) { (circles.size - starts.size).abs() <= moves }
  } by {
    if trail.leads(starts, circles, moves) { trail.keeps_pace(starts, circles, moves, moves) }
  }
}

proof fn Trail.keeps_pace(self, starts: [Int], circles: [Int], moves: Int, made: Int) {
  require @leads(starts, circles, moves) and 0 <= made <= moves
  decreases made
  claim (@bowls[made].size - starts.size).abs() <= made

  if made > 0 { @keeps_pace(starts, circles, moves, made - 1) }
}
