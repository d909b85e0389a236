// The rule that a drop's outline never crosses itself. The physics may propose any corners that it
// likes, but only those that pass the check here become an Outline.
import ./grid { Corner, apart_edges_never_meet, are_apart, never_meet }

// With four corners or more, an edge that doubles back along its neighbor also touches an edge that
// isn't its neighbor, so the claim below rules that out too.
pub const fewest_corners = 4

// Edge i runs from corner i to the next one.
pub type Flaw = too_few_corners | crossing(earlier: Int, later: Int)

pub type Outline { pub readonly corners: List<Corner> }
  claim @corners.size >= 4
  claim every later in 0..@corners.size {
    every earlier in 0..later {
      are_neighbors(earlier, later, @corners.size)
        or never_meet(
          @corners[earlier],
          @corners[earlier + 1],
          @corners[later],
          end_of(@corners, later),
        )
    }
  }

// The check has its own way to skip neighbors, so that a slip there can't weaken the claim too.
spec fn are_neighbors(one: Int, other: Int, edges: Int) -> Bool {
  (one - other).abs() == 1 or (one - other).abs() == edges - 1
}

pub fn Outline.new(take corners: List<Corner>) -> Outline fails Flaw {
  claim succeeds == (corners.size >= fewest_corners and is_clear_up_to(corners, corners.size))
  claim if succeeds { result.corners == corners }

  if corners.size < fewest_corners { fail Flaw.too_few_corners }
  for later in 0..corners.size {
    invariant is_clear_up_to(corners, later)

    start = corners[later]
    end = end_of(corners, later)
    for earlier in first_stranger(corners, later)..later - 1 {
      if not are_apart(corners[earlier], corners[earlier + 1], start, end) {
        fail Flaw.crossing(earlier, later)
      }
    }
  }

  prove every later in 0..corners.size {
    every earlier in first_stranger(corners, later)..later - 1 {
      never_meet(corners[earlier], corners[earlier + 1], corners[later], end_of(corners, later))
    }
  } by {
    apart_edges_never_meet(
      corners[earlier],
      corners[earlier + 1],
      corners[later],
      end_of(corners, later),
    )
  }

  Outline { corners }
}

spec fn is_clear_up_to(corners: [Corner], count: Int) -> Bool {
  every later in 0..min(count, corners.size) {
    every earlier in first_stranger(corners, later)..later - 1 {
      are_apart(corners[earlier], corners[earlier + 1], corners[later], end_of(corners, later))
    }
  }
}

// The first edge that might not be a neighbor of this one. The last edge is a neighbor of edge 0.
fn first_stranger(corners: [Corner], edge: Int) -> Int {
  if edge == corners.size - 1 { 1 } else { 0 }
}

fn end_of(corners: [Corner], edge: Int) -> Corner {
  require 0 <= edge < corners.size
  claim result == corners[(edge + 1) % corners.size]

  corners[if edge == corners.size - 1 { 0 } else { edge + 1 }]
}
