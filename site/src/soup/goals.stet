// Things to try for, and how near a bowl is to each.
import json { Json }
import ../physics/garnish { Kind, Piece }
import ../physics/rafts
import ./soup { Soup }

pub table Goal | title: Str       | task: Str {
  lens         | "One great lens" | "All the oil in one circle"
  hundred      | "A hundred suns" | "100 circles at once"
  galaxy       | "Golden galaxy"  | "300 circles at once"
  raft         | "Sesame island"  | "50 seeds in one raft"
  wreath       | "Spring wreath"  | "30 rings at the rim"
}

pub Goal is Json

pub data Progress { done: Int, needed: Int }

// Things that are this close count as touching.
const touching_gap = 3.0

pub fn Goal.progress(self, soup: Soup) -> Progress {
  match self {
    :lens => Progress { done: soup.slick.largest(), needed: max(soup.slick.poured, 1) }
    :hundred => Progress { done: soup.slick.drops.size, needed: 100 }
    :galaxy => Progress { done: soup.slick.drops.size, needed: 300 }
    :raft => Progress { done: largest_raft(soup.pieces, :sesame), needed: 50 }
    :wreath => Progress { done: count_at_rim(soup.pieces, :scallion), needed: 30 }
  }
}

pub fn Progress.is_complete(self) -> Bool { @done >= @needed }

// A piece is at the rim if it touches the wall, or is in a raft that does.
fn count_at_rim(pieces: [Piece], kind: Kind) -> Int {
  alike = pieces.filter(piece => piece.kind == kind)
  rafts.among(alike, touching_gap)
    .filter(raft => raft.any(i => alike[i].gap_to_wall() < touching_gap))
    .sum(raft => raft.size)
}

fn largest_raft(pieces: [Piece], kind: Kind) -> Int {
  alike = pieces.filter(piece => piece.kind == kind)
  rafts.among(alike, touching_gap).map(raft => raft.size).max() else 0
}
