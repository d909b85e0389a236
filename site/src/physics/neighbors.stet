// Finds the things that are near each other, without comparing every pair.
import ./plane { Vec }

pub data Disc { center: Vec, radius: F64 }

// The positions in `discs` of each two that overlap, with the lower one first.
pub fn overlapping(discs: [Disc]) -> List<(Size, Size)> {
  lefts = discs.map(disc => disc.center.x - disc.radius)
  var order: List<Size> = List.filled_by(discs.size, i => i)
  order.sort_by(i => lefts[i].to_int_clamped(-10_000, 10_000))

  var pairs = List<(Size, Size)>()
  for rank, i in order {
    disc = discs[i]
    for j in order[rank + 1..] {
      // The order is only right to within two units, since its keys are whole numbers.
      if lefts[j] > disc.center.x + disc.radius + 2.0 { break }
      reach = disc.radius + discs[j].radius
      if (disc.center - discs[j].center).length_squared() < reach * reach {
        pairs.push((min(i, j), max(i, j)))
      }
    }
  }

  pairs
}
