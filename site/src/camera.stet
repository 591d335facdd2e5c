// The part of the world that has to be in sight. It grows with the tower, and a window of another
// shape shows more around it.
import ./pose { mix }
import ./scene { Scene }

// `above` and `below` are how far it reaches from the ground. `spill` is how much more
// room the turtles need on the right, which only a narrow window has to make for them.
pub data Camera { left: F64, right: F64, above: F64, below: F64, spill: F64 }

pub fn Camera.new(scene: Scene, is_banquet: Bool) -> Camera {
  summit = scene.summit
  var left = -46.0 - 0.3 * summit, right = scene.distance + 34.0 + 0.04 * summit

  // A banquet's walkers get very large, maybe while its lettuce is still near. Their sizes and
  // strolls grow about as the square root of the tower's height.
  if is_banquet {
    room = 8.6 * summit.sqrt()
    left = -33.0 - room
    right = max(right, room)
  }

  // The card may cover whatever is further left, and a walker may have been missed as it set out.
  if scene.last_walker is some(walker) {
    left = mix(left, min(left, walker.x - 1.4 * F64(walker.turtle.size)), scene.ended)
  }

  // This allows for a turtle's nose or parachute, and for a lettuce in the smallest one's mouth.
  var spill = 0.0
  for pose in scene.turtles {
    spill = max(spill, pose.x + pose.neck + max(2.0 * F64(pose.turtle.size), 32.0) - right)
  }

  Camera { left, right, above: 70.0 + 1.15 * summit, below: 30.0 + 0.06 * summit, spill }
}

pub fn Camera.view_box(self) -> Text { "{@left} {-@above} {@right - @left} {@above + @below}" }

// How much of a narrow window's width the view box gets. The rest is for the spill.
pub fn Camera.share(self) -> F64 { (@right - @left) / (@right + @spill - @left) }
