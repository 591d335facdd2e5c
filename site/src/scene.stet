// Works out where everything is at one moment of a play. The views only draw what's here.
import ./level { banquet_lettuces }
import ./play { Play, balance_point }
import ./pose { Pose, ease, leg_length, mix, on_foot, pile, standing_height }
import ./round { Round, bears_next }
import ./stroll { Step, Stroll, edge_of_the_world }
import ./tumble { tumble }
import ./turtle { Placed, Turtle }

pub data Scene {
  turtles: List<Pose>,  // All of the level's, in its order.
  summit: F64,  // The height at which the top turtle's belly will next come to rest.
  lettuce: F64,  // The moon keeps its lettuce level with the top turtle, as near as it can.
  hook: F64,  // The height of the end of the crane's rope.
  distance: F64,  // The lean that would reach the lettuce, wherever the moon has got to with it.
  last_walker: Pose? = none,  // Once the round has ended, the one that took the drop or was missed.
  ended: F64 = 0.0,  // This goes from 0 to 1 as the round ends.
}

pub fn scene_of(play: Play) -> Scene {
  var scene = match play.phase {
    :strolling => strolling(play)
    :dropping(from) => dropping(play, from)
    :carrying => standing(play, ease(play.progress(), start: 0.2))
    :lifting => lifting(play)
    :stretching | :biting | :retracting | :swallowing => standing(play, 1.0)
    :serving => serving(play)
    :ending | :over => ending(play)
  }

  scene.turtles[0].neck = F64(play.stretch()) * ease(play.extension())
  if play.since_ending() is none { show_strain(edit scene.turtles, play) }
  if play.has_bitten() { scene.turtles[0].mood = :happy }
  if play.round.outcome == :fed and play.has_bitten() and play.swallows_shown == play.round.eaten {
    for edit diner in scene.turtles { diner.mood = :happy }
  }

  scene
}

// How many lettuces came before the moon's latest. It has no more after a banquet's last.
fn course(play: Play) -> Size { min(play.swallows_shown, banquet_lettuces - 1) }

fn distance_of(play: Play) -> F64 { F64(play.round.level.distance_after(course(play))) }

// The height at which a tower hangs, while this turtle strolls under it.
fn hanging_height(walker: Turtle) -> F64 { standing_height(walker) + 9.0 + 0.2 * F64(walker.size) }

fn summit_on(stack: [Placed], under: Turtle) -> F64 {
  pile(stack, 0.0, standing_height(under))[0].y
}

// The first of these turtles is where its stroll begins, and the rest wait in line behind it.
fn queue(turtles: [Turtle], pace: F64) -> List<Pose> {
  var poses = List<Pose>()
  for turtle in turtles {
    x = if poses.last() is some(ahead) {
      ahead.x - F64(ahead.turtle.mouth() + turtle.mouth()) - 3.0
    } else {
      Stroll(turtle, pace).from
    }

    poses.push(on_foot(turtle, x))
  }

  poses
}

fn strolling(play: Play) -> Scene {
  (stack, waiting, step) = (play.round.tower.stack, play.round.waiting(), play.walker())
  hook = hanging_height(waiting[0])
  var line = queue(waiting, play.pace)
  line[0] = on_foot(waiting[0], step.x, facing: step.facing)
  turtles = pile(stack, balance_point(stack, play.round.tower.swallowed), hook) + line
  summit = summit_on(stack, waiting[0])
  Scene { lettuce: turtles[0].y, turtles, summit, hook, distance: distance_of(play) }
}

// The stack that the latest drop made, whether or not it stood.
fn landed(play: Play) -> List<Placed> { play.collapse()?.stack else play.round.tower.stack }

// The latest drop's stack on the ground, with its own place `origin` on the plumb line.
fn on_the_ground(play: Play, origin: F64) -> Scene {
  stack = landed(play)
  last = stack.size - 1
  line = queue(play.round.level.turtles[last..], play.pace)
  var turtles = pile(stack, origin, leg_length(stack[last].turtle)) + line[1..]
  turtles[last].is_on_foot = true
  (summit, hook) = (turtles[0].y, hanging_height(stack[last].turtle))
  lettuce = summit + hook - standing_height(stack[last].turtle)
  Scene { turtles, summit, lettuce, hook, distance: distance_of(play) }
}

fn origin_at_drop(play: Play) -> F64 {
  stack = landed(play)
  balance_point(stack[..stack.size - 1], play.round.level.belly(play.swallows_shown))
}

fn dropping(play: Play, from: Step) -> Scene {
  var scene = on_the_ground(play, origin_at_drop(play))
  (last, part) = (landed(play).size - 1, play.progress())
  left_to_fall = (scene.hook - scene.turtles[last - 1].y) * (1.0 - part * part)
  for i in 0..last { scene.turtles[i].y += left_to_fall }
  scene.turtles[last - 1].tuck = part
  edit walker = scene.turtles[last]
  walker.x = mix(from.x, walker.x, part)
  walker.facing = mix(from.facing, 1.0, part)
  scene
}

// The place that a tower is carried to, with this many eaten. It stops early if it gets to the
// next, or to where a stretch just will.
fn carried_to(round: Round, eaten: Size) -> F64 {
  line = balance_point(round.tower.stack, round.level.belly(eaten))
  max(line, -F64(round.level.distance_after(eaten) - round.stretch_after(eaten)))
}

// The tower once it has been carried `part` of the way.
fn standing(play: Play, part: F64) -> Scene {
  origin = mix(origin_at_drop(play), carried_to(play.round, course(play)), part)
  var scene = on_the_ground(play, origin)
  scene.lettuce = mix(scene.lettuce, scene.summit, part)
  scene
}

// The moon moves along and lets down another lettuce, and the tower goes after it.
fn serving(play: Play) -> Scene {
  (round, eaten, part) = (play.round, play.swallows_shown, ease(play.progress()))
  origin = mix(carried_to(round, eaten - 1), carried_to(round, eaten), part)
  var scene = on_the_ground(play, origin)
  scene.distance -= F64(round.level.distance) * (1.0 - part)
  scene.lettuce += 22.0 * (1.0 - part)
  scene
}

// The tower goes up first, and then the line of turtles moves along under it.
fn lifting(play: Play) -> Scene {
  (stack, waiting) = (play.round.tower.stack, play.round.waiting())
  before = standing(play, 1.0)
  (raised, moved) = (ease(play.progress(), end: 0.6), ease(play.progress(), start: 0.15))
  hook = mix(before.turtles[stack.size - 1].y, hanging_height(waiting[0]), raised)

  origin = balance_point(stack, play.round.tower.swallowed)
  var turtles = pile(stack, origin, hook) + queue(waiting, play.pace)
  for i in stack.size..turtles.size { turtles[i].x = mix(before.turtles[i].x, turtles[i].x, moved) }
  summit = mix(before.summit, summit_on(stack, waiting[0]), ease(play.progress()))
  Scene { lettuce: turtles[0].y, turtles, summit, hook, distance: distance_of(play) }
}

fn ending(play: Play) -> Scene {
  is_missed = play.round.outcome is :missed(_)
  var scene = if is_missed {
    on_the_ground(play, origin_at_drop(play))
  } else {
    standing(play, 1.0)
  }

  seconds = play.since_ending() else 0.0
  scene.last_walker = scene.turtles[landed(play).size - 1]
  scene.ended = ease(seconds)

  // The crane has no more to lift, and winds in its rope.
  scene.hook = mix(scene.hook, scene.summit + 32.0, scene.ended)
  if play.collapse() is some(collapse) {
    tumble(edit scene.turtles, collapse, seconds, edge_of_the_world)
  }

  scene
}

// A turtle whose joint won't bear the next lettuce knows it.
fn show_strain(edit turtles: [Pose], play: Play) {
  (stack, level, eaten) = (play.round.tower.stack, play.round.level, play.swallows_shown)
  for joint in 1..stack.size {
    if not bears_next(stack[..joint], stack[joint], level, eaten, stretch: play.stretch()) {
      turtles[joint].mood = :nervous
    }
  }
}

// How much of each end of the walker's flat is shaky.
pub data Stripes { front: F64 = 0.0, back: F64 = 0.0 }

// Each is as far as any bite or swallow that's at stake would move the balance point its way.
pub fn stripes_of(round: Round) -> Stripes {
  (stack, level) = (round.tower.stack, round.level)
  line = balance_point(stack, round.tower.swallowed)
  var stripes = Stripes {}
  for eaten in round.eaten..round.at_stake() {
    for load in [level.bite_after(eaten), level.belly(eaten + 1)] {
      shift = balance_point(stack, load) - line
      stripes = Stripes { front: max(stripes.front, shift), back: max(stripes.back, -shift) }
    }
  }

  stripes
}
