// Where a turtle is drawn, and how it holds itself. In a picture, x is measured from the plumb line
// and y up from the ground, both in centimeters.
import ./turtle { Breed, Placed, Turtle }

pub type Mood = calm | nervous | startled | happy

// (x, y) is the middle of the turtle's belly, and `tilt` is in radians, clockwise.
pub data Pose {
  turtle: Turtle,
  x: F64,
  y: F64,
  tilt: F64 = 0.0,
  facing: F64 = 1.0,
  mood: Mood = :calm,
  is_on_foot: Bool = false,
  neck: F64 = 0.0,       // How far it's stretched, in centimeters.
  tuck: F64 = 0.0,       // How far its legs are drawn in, from 0 to 1.
  parachute: F64 = 0.0,  // How far it has opened, from 0 to 1.
}

table roundness(breed: Breed) -> F64 {
  :box     => 0.62
  :pancake => 0.5
  :dome    => 0.85
  :snapper => 0.6
}

pub fn shell_height(turtle: Turtle) -> F64 { F64(turtle.size) * roundness(turtle.breed) }

pub fn leg_length(turtle: Turtle) -> F64 { F64(turtle.size) * 0.26 }

pub fn standing_height(turtle: Turtle) -> F64 { leg_length(turtle) + shell_height(turtle) }

pub fn on_foot(turtle: Turtle, x: F64, facing: F64 = 1.0) -> Pose {
  Pose { turtle, x, y: leg_length(turtle), facing, is_on_foot: true }
}

// Piles a stack up from the height `base`, with its own place `origin` on the plumb line.
pub fn pile(stack: [Placed], origin: F64, base: F64) -> List<Pose> {
  var poses = List<Pose>(), y = base
  for placed in reverse stack {
    tuck = if poses.is_empty() { 0.0 } else { 1.0 }
    poses.push(Pose { turtle: placed.turtle, x: F64(placed.x) - origin, y, tuck })
    y += shell_height(placed.turtle)
  }

  poses.reversed()
}

pub fn mix(from: F64, to: F64, part: F64) -> F64 { from + (to - from) * part }

// Eases from 0 to 1 as `value` goes from `start` to `end`.
pub fn ease(value: F64, start: F64 = 0.0, end: F64 = 1.0) -> F64 {
  part = ((value - start) / (end - start)).clamp(0.0, 1.0)
  part * part * (3.0 - 2.0 * part)
}
