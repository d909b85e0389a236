// The currents in the broth, on a coarse grid. What's stored is how fast the broth turns at each
// point, its vorticity. The velocities come from that by way of a stream function, so the broth
// neither piles up nor runs through the wall.
import ./plane { Vec, bowl_radius, distance, falloff, limited, tick_seconds, vec }

const side = 45
const cell = 20.0
const half_width = cell * F64(side - 1) / 2.0

type Point = Int where 0 <= it < side * side

const wet_points = points_in_bowl()
const inertia = wet_points.sum(point => place_of(point).length_squared())

// The share of its motion that the broth keeps from one tick to the next.
const persistence = 0.994

// A utensil that moves faster than this slips through the broth.
const fastest_stir = 1100.0

// The solver starts from its last answer, so a few sweeps keep up with the broth.
const sweeps = 6
const over_relaxation = 1.7

pub type Broth {
  // How fast the bowlful turns as a whole, in radians a second clockwise.
  pub readonly spin: F64 = 0.0,
  vorticity: List<F64>,
  stream: List<F64>,
  east: List<F64>,
  south: List<F64>,
}

pub fn Broth.new() -> Broth {
  still = List.filled(side * side, 0.0)
  Broth { vorticity: still, stream: still, east: still, south: still }
}

pub fn Broth.velocity(self, at: Vec) -> Vec { vec(sample(@east, at), sample(@south, at)) }

// Drags the broth that's within reach of a utensil toward its velocity, for one tick.
pub fn Broth.stir(edit self, at: Vec, velocity: Vec, reach: F64, grip: F64) {
  pace = limited(velocity, fastest_stir)
  for point in wet_points {
    strength = grip * falloff(distance(place_of(point), at), reach)
    if strength == 0.0 { continue }
    push = (pace - vec(@east[point], @south[point])) * (strength / (2.0 * cell))
    @spin += place_of(point).cross(push) * 2.0 * cell / inertia
    @vorticity[point - 1] += push.y
    @vorticity[point + 1] -= push.y
    @vorticity[point - side] -= push.x
    @vorticity[point + side] += push.x
  }
}

// Brings the whole bowlful a tick's worth closer to turning at this rate.
pub fn Broth.swirl(edit self, spin: F64) { @spin += (spin - @spin) * 0.04 }

pub fn Broth.tick(edit self) {
  @spin *= persistence
  @carry_eddies()
  @keep_spin()
  @solve_stream()
  for point in side..side * (side - 1) {
    @east[point] = (@stream[point + side] - @stream[point - side]) / (2.0 * cell)
    @south[point] = (@stream[point - 1] - @stream[point + 1]) / (2.0 * cell)
  }
}

// Each point takes the vorticity of the broth that's just upstream. The way there has to
// follow the current's curve, or tight eddies would shrink away.
fn Broth.carry_eddies(edit self) {
  var carried = List.filled(side * side, 0.0)
  for point in wet_points {
    halfway = place_of(point) - vec(@east[point], @south[point]) * (tick_seconds / 2.0)
    upstream = place_of(point) - @velocity(halfway) * tick_seconds
    carried[point] = sample(@vorticity, upstream) * persistence
  }

  @vorticity = carried
}

// So coarse a grid leaks angular momentum, enough to turn a stirred bowl the wrong way. So the spin
// is counted separately, and the currents are steered toward it.
fn Broth.keep_spin(edit self) {
  momentum = wet_points.sum(point => place_of(point).cross(vec(@east[point], @south[point])))
  correction = 0.2 * (@spin - momentum / inertia)
  for point in wet_points { @vorticity[point] += correction }
}

fn Broth.solve_stream(edit self) {
  for _ in 0..sweeps {
    for point in wet_points {
      around =
        @stream[point - 1] + @stream[point + 1] + @stream[point - side] + @stream[point + side]
      balanced = (around + @vorticity[point] * cell * cell) / 4.0
      @stream[point] += (balanced - @stream[point]) * over_relaxation
    }
  }
}

fn points_in_bowl() -> List<Point> {
  var points = List<Point>()
  for point in 0..side * side {
    if place_of(point).length() < bowl_radius { points.push(point) }
  }

  points
}

fn place_of(point: Point) -> Vec {
  vec(F64(point % side), F64(point / side)) * cell - half_width
}

// A field's value between the points of the grid.
fn sample(field: [F64], at: Vec) -> F64 {
  x = ((at.x + half_width) / cell).clamp(0.0, F64(side - 1))
  y = ((at.y + half_width) / cell).clamp(0.0, F64(side - 1))
  column = x.to_int_clamped(0, side - 2)
  row = y.to_int_clamped(0, side - 2)
  point = row * side + column
  upper = mix(field[point], field[point + 1], x - F64(column))
  lower = mix(field[point + side], field[point + side + 1], x - F64(column))
  mix(upper, lower, y - F64(row))
}

fn mix(a: F64, b: F64, fraction: F64) -> F64 { a + (b - a) * fraction }
