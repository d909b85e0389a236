// A utensil that's in the soup. There's one for each finger or pointer that's down.
import ../physics/plane { Vec, bowl_radius, distance, limited, origin, tick_seconds }
import ../rules/films { DropId }

// `wake` is how far round it a utensil drags the broth, and `grip` is how firmly.
pub table Tool | wake: F64 | grip: F64 | top_speed: F64 {
  chopstick    | 36.0      | 0.25      | 2400.0
  knife        | 30.0      | 0.02      | 60000.0
  spoon        | 90.0      | 0.5       | 1100.0
  oil          | 0.0       | 0.0       | 60000.0
  scallion     | 0.0       | 0.0       | 60000.0
  sesame       | 0.0       | 0.0       | 60000.0
}

pub fn Tool.adds_something(self) -> Bool { self is :oil | :scallion | :sesame }

// The share of a hand's course that it keeps from one tick to the next.
const course_memory = 0.9

// A chopstick that rests starts to drag once its pointer is this far from where it came down.
const distance_to_drag = 20.0

// The drop that clings to a chopstick, and where the tip is from the drop's center.
pub data Hold { drop: DropId, offset: Vec }

pub data Hand {
  tool: Tool,
  tip: Vec,
  // Where the pointer is. The tip follows it, but can't leave the bowl.
  aim: Vec,
  velocity: Vec = origin,
  // The way that the tip has come in the last moment. It's steadier than one tick's velocity.
  course: Vec = origin,
  // How many ticks it has been down for.
  age: Int = 0,
  hold: Hold? = none,
  // In an order, where a chopstick came down, for as long as it only rests there.
  rests_at: Vec? = none,
  // Where a knife went into each drop that it's now inside, measured from the drop's center.
  entries: Map<DropId, Vec> = Map(),
  // A hand that has been let go finishes its stroke, so that one too quick for a frame still
  // counts.
  is_lifting: Bool = false,
}

pub fn Hand.new(tool: Tool, at: Vec) -> Hand { Hand { tool, tip: in_bowl(at), aim: at } }

// An order's chopstick comes down like this, since its press may be a tap.
pub fn Hand.resting(at: Vec) -> Hand { Hand { ..Hand(:chopstick, at), rests_at: at } }

pub fn Hand.is_resting(self) -> Bool { @rests_at is not none }

// Returns whether that has turned a rest into a drag.
pub fn Hand.aim_at(edit self, at: Vec) -> Bool {
  @aim = at
  starts_drag = @rests_at is some(start) and distance(start, at) >= distance_to_drag
  if starts_drag { @rests_at = none }
  starts_drag
}

pub fn Hand.move(edit self) {
  step = limited(in_bowl(@aim) - @tip, @tool.top_speed * tick_seconds)
  @tip += step
  @course = @course * course_memory + step
  @velocity = step / tick_seconds
}

pub fn Hand.last_tip(self) -> Vec { @tip - @velocity * tick_seconds }

pub fn Hand.is_done(self) -> Bool { @is_lifting and distance(@tip, in_bowl(@aim)) < 0.01 }

fn in_bowl(at: Vec) -> Vec { limited(at, bowl_radius) }
