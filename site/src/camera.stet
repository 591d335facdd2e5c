// The part of the world that has to be in sight. It grows with the tower, and a window of another
// shape shows more around it. Lengths are in centimeters, and camera.tests checks that the
// turtles and the lettuce fit.
import ./pose { mix }
import ./scene { Scene }

// `above` and `below` are how far it reaches from the ground. `spill` is how much more room the
// turtles need on the right, which only a narrow window has to make for them.
pub data Camera { left: F64, right: F64, above: F64, below: F64, spill: F64 }

// Some room, which has `growth` more for each centimeter of the tower's height.
data Margin { least: F64, growth: F64 }

// The walkers get larger as the tower gets taller, and set out further inland.
const for_walker = Margin { least: 46.0, growth: 0.3 }

// A lettuce's far side is 30 beyond the lean that reaches it.
const for_lettuce = Margin { least: 34.0, growth: 0.04 }

// This is about as high as the crane's wings, so it follows stage.stet's `overhead`.
const for_crane = Margin { least: 70.0, growth: 1.15 }

// The note on a drop is 17 under the ground. Below that is the strip that layout.css lets the
// dashboard cover.
const for_note = Margin { least: 30.0, growth: 0.06 }

// A banquet's walkers get very large, maybe while its lettuce is still near. Their sizes and
// strolls grow about as the square root of the tower's height, so each side gets this many times
// that root. The left gets more, for a walker's run-up.
const banquet_growth = 8.6
const banquet_run_up = 33.0

// How far a turtle reaches from its middle, as multiples of its size: back to the tip of its tail,
// and forward to its nose or a tilted parachute.
const tail_reach = 1.4
const front_reach = 2.0

// The smallest turtle reaches further than that, with a lettuce in its mouth.
const mouthful_reach = 32.0

fn Margin.at(self, summit: F64, from: F64 = 0.0) -> F64 { from + @least + @growth * summit }

pub fn Camera.new(scene: Scene, is_banquet: Bool) -> Camera {
  summit = scene.summit
  var left = -for_walker.at(summit), right = for_lettuce.at(summit, from: scene.distance)
  if is_banquet {
    room = banquet_growth * summit.sqrt()
    left = -banquet_run_up - room
    right = max(right, room)
  }

  // The card may cover whatever is further left, and a walker may have been missed as it set out.
  if scene.last_walker is some(walker) {
    tail = walker.x - tail_reach * F64(walker.turtle.size)
    left = mix(left, min(left, tail), scene.ended)
  }

  var spill = 0.0
  for pose in scene.turtles {
    reach = max(front_reach * F64(pose.turtle.size), mouthful_reach)
    spill = max(spill, pose.x + pose.neck + reach - right)
  }

  Camera { left, right, above: for_crane.at(summit), below: for_note.at(summit), spill }
}

pub fn Camera.view_box(self) -> Text { "{@left} {-@above} {@right - @left} {@above + @below}" }

// How much of a narrow window's width the view box gets. The rest is for the spill.
pub fn Camera.share(self) -> F64 { (@right - @left) / (@right + @spill - @left) }
