// A raft is pieces of one kind that touch, directly or through others of that kind.
import ./garnish { Piece }
import ./neighbors { Disc }

// Each raft, as the positions of its members in `pieces`. A piece by itself is a raft of one.
pub fn among(pieces: [Piece], touching_gap: F64) -> List<List<Size>> {
  discs = pieces.map(piece => Disc {
    center: piece.node.at,
    radius: piece.kind.radius + touching_gap / 2.0,
  })

  var leaders = List.filled_by(pieces.size, i => i)
  for (i, j) in neighbors.overlapping(discs) {
    if pieces[i].kind != pieces[j].kind { continue }
    (one, other) = (leader_of(leaders, i), leader_of(leaders, j))
    leaders[max(one, other)] = min(one, other)
  }

  var members = List.filled(pieces.size, List<Size>())
  for i in 0..pieces.size { members[leader_of(leaders, i)].push(i) }
  members.retain(raft => not raft.is_empty())
  members
}

// Each piece points to another in its raft, and in the end to one that points to itself.
fn leader_of(leaders: [Int], piece: Int) -> Int {
  var leader = piece
  while leaders[leader] != leader { leader = leaders[leader] }
  leader
}
