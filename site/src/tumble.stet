// How a collapse looks. The turtles above the joint tip over the end of its flat as one piece, fly
// apart, and come down by parachute. Those below it stay where they are.
import ./balance { load_of }
import ./pose { Pose, ease, leg_length, shell_height }
import ./tower { Collapse }

const tipping_seconds = 0.6
const flying_seconds = 0.45
const slowing_seconds = 0.4
const tipping_angle = 0.4
const highest_throw = 45.0
const gravity = 150.0
const parachute_speed = 26.0

// The corner that the turtles tip over. `side` is 1 toward the void, and -1 away from it.
pub data Pivot { x: F64, y: F64, side: F64 }

// Moves a standing stack's poses to where they are, this long after it gave way.
pub fn tumble(edit turtles: [Pose], collapse: Collapse, seconds: F64, edge: F64) {
  pivot = pivot_of(collapse, turtles[collapse.joint])
  angle = tipping_angle * min(seconds / tipping_seconds, 1.0).powi(2)
  for i in 0..collapse.joint {
    edit faller = turtles[i]
    tip(edit faller, pivot, angle)
    if seconds > tipping_seconds { fly(edit faller, pivot, seconds - tipping_seconds, edge) }
  }
}

// How far a collapse's balance point is beyond the flat. It's negative if it's behind it.
pub fn overshoot(collapse: Collapse) -> F64 {
  load = load_of(collapse.stack[..collapse.joint], collapse.extra)
  under = collapse.stack[collapse.joint]
  offset = F64(load.moment) / F64(load.weight) - F64(under.x)
  offset - F64(under.turtle.half_flat).copysign(offset)
}

pub fn pivot_of(collapse: Collapse, under: Pose) -> Pivot {
  side = overshoot(collapse).sign()
  x = under.x + side * F64(under.turtle.half_flat)
  Pivot { x, y: under.y + shell_height(under.turtle), side }
}

fn tip(edit faller: Pose, pivot: Pivot, angle: F64) {
  (across, up) = (faller.x - pivot.x, faller.y - pivot.y)
  faller.tilt = pivot.side * angle
  faller.x = pivot.x + across * faller.tilt.cos() + up * faller.tilt.sin()
  faller.y = pivot.y + up * faller.tilt.cos() - across * faller.tilt.sin()
  faller.mood = :startled
}

// The higher up a turtle was, the further it's thrown, though never so far as to be lost to sight.
fn fly(edit faller: Pose, pivot: Pivot, seconds: F64, edge: F64) {
  (flown, drifted) = (min(seconds, flying_seconds), max(seconds - flying_seconds, 0.0))
  height = (faller.y - pivot.y).clamp(0.0, highest_throw)
  (throw, loft) = (2.6 * F64(faller.turtle.size) + 1.5 * height, 2.2 * height)
  ends_over_land = faller.x + pivot.side * throw * (flying_seconds + slowing_seconds) < edge
  slowing = slowing_seconds * (1.0 - (-drifted / slowing_seconds).exp())
  faller.x += pivot.side * throw * (flown + slowing)
  faller.y += loft * flown - 0.5 * gravity * flown * flown - parachute_speed * (drifted + slowing)

  sway = 0.12 * (3.0 * drifted + F64(faller.turtle.size)).sin_full_range()
  faller.tuck *= 1.0 - ease(flown, end: flying_seconds)
  faller.parachute = ease(drifted, end: 0.3)
  faller.tilt = (faller.tilt + pivot.side * 1.6 * flown) * (1.0 - ease(drifted, end: 0.5))
    + sway * faller.parachute
  if drifted > 0.6 { faller.mood = :calm }
  if ends_over_land { land(edit faller) }
}

fn land(edit faller: Pose) {
  if faller.y > leg_length(faller.turtle) { return }
  faller.y = leg_length(faller.turtle)
  faller.tilt = 0.0
  faller.parachute = 0.0
  faller.is_on_foot = true
}
