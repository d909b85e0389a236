// Ways for tests to lay out points in the bowl.
import ./plane { Vec, heading }

// Turning by this many radians again and again never comes back to the same heading, and leaves no
// wide gap between those so far. It's how a sunflower spaces its seeds.
pub const golden_angle = 2.39996

// The `i`th of a run of directions that are spread evenly, however many are taken.
pub fn spread_heading(i: Int) -> Vec { heading(F64(i) * golden_angle) }

// Points that cover a disc evenly, from its middle outward. Each has as much room as a circle of
// this radius.
pub fn sunflower(count: Int, room: F64) -> List<Vec> {
  List.filled_by(count, i => spread_heading(i) * (F64(i).sqrt() * room))
}

// Where a tool that's drawn steadily along a line is after each of its steps.
pub fn steps_along(from: Vec, to: Vec, steps: Int) -> List<Vec> {
  List.filled_by(steps, i => from.mix(to, F64(i + 1) / F64(steps)))
}
