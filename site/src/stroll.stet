// How a turtle paces to and fro under the tower. Here x is measured from the plumb line.
import math { pi }
import ./turtle { Breed, Turtle }

pub const edge_of_the_world = 16.0

// A turtle sets out this long before its flat comes under the plumb line.
const run_up_seconds = 0.9
const turn_seconds = 0.3
const lurches_a_second = 1.1

// `facing` is 1 toward the void and -1 away from it, and passes through 0 in a turn.
pub data Step { x: F64, facing: F64 = 1.0 }

pub data Stroll { from: F64, to: F64, speed: F64, lurch: F64 }

// A breed's speed, and how much of it comes and goes with each lurch.
table gait(breed: Breed) -> (F64, F64) {
  :box     => (1.0, 0.0)
  :pancake => (1.2, 0.0)
  :dome    => (0.8, 0.0)
  :snapper => (0.85, 0.7)
}

pub fn Stroll.new(turtle: Turtle, pace: F64) -> Stroll {
  (haste, lurch) = gait(turtle.breed)
  size = F64(turtle.size)
  speed = (14.0 + 0.6 * size) * haste * pace
  front_toes = 0.62 * size
  Stroll {
    from: -F64(turtle.half_flat) - speed * run_up_seconds,
    to: edge_of_the_world - front_toes,
    speed,
    lurch,
  }
}

pub fn Stroll.step_at(self, seconds: F64) -> Step {
  rate = 2.0 * pi * lurches_a_second
  walked = seconds + @lurch * (rate * seconds).sin_full_range() / rate
  crossing = (@to - @from) / @speed
  lap = crossing + turn_seconds

  is_outward = walked.floor_mod(2.0 * lap) < lap
  into_lap = walked.floor_mod(lap)
  covered = min(into_lap, crossing) * @speed
  turning = (pi * max(into_lap - crossing, 0.0) / turn_seconds).cos()
  if is_outward {
    Step { x: @from + covered, facing: turning }
  } else {
    Step { x: @to - covered, facing: -turning }
  }
}
