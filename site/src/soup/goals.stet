// Things to try for, and how near a bowl is to each.
import json { Json }
import ../physics/garnish { Kind, Piece }
import ../physics/neighbors { Disc }
import ./soup { Soup }

pub table Goal | title: Str       | task: Str {
  lens         | "One great lens" | "All the oil in one circle"
  hundred      | "A hundred suns" | "100 circles at once"
  galaxy       | "Golden galaxy"  | "300 circles at once"
  raft         | "Sesame island"  | "50 seeds in one raft"
  wreath       | "Spring wreath"  | "30 rings at the rim"
}

pub Goal is Json

pub data Progress { done: Int, needed: Int }

// Things that are this close count as touching.
const touching_gap = 3.0

pub fn Goal.progress(self, soup: Soup) -> Progress {
  match self {
    :lens => Progress { done: soup.slick.largest(), needed: max(soup.slick.poured, 1) }
    :hundred => Progress { done: soup.slick.drops.size, needed: 100 }
    :galaxy => Progress { done: soup.slick.drops.size, needed: 300 }
    :raft => Progress { done: largest_raft(soup.pieces, :sesame), needed: 50 }
    :wreath => Progress { done: count_at_rim(soup.pieces, :scallion), needed: 30 }
  }
}

pub fn Progress.is_complete(self) -> Bool { @done >= @needed }

fn count_at_rim(pieces: [Piece], kind: Kind) -> Int {
  pieces.count(piece => piece.kind == kind and piece.gap_to_wall() < touching_gap)
}

// A raft is pieces of one kind that touch, directly or through others of that kind.
fn largest_raft(pieces: [Piece], kind: Kind) -> Int {
  discs = pieces
    .filter(piece => piece.kind == kind)
    .map(piece => Disc { center: piece.node.at, radius: kind.radius + touching_gap / 2.0 })
  var leaders = List.filled_by(discs.size, i => i), sizes = List.filled(discs.size, 1)
  for (i, j) in neighbors.overlapping(discs) {
    (one, other) = (leader_of(leaders, i), leader_of(leaders, j))
    if one == other { continue }
    leaders[other] = one
    sizes[one] += sizes[other]
  }

  sizes.max() else 0
}

// Each piece points to another in its raft, and in the end to one that points to itself.
fn leader_of(leaders: [Int], piece: Int) -> Int {
  var leader = piece
  while leaders[leader] != leader { leader = leaders[leader] }
  leader
}
