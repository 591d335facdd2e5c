import ./helpers/aims { Aims, LettuceIndex, frame, is_time_to_press, plain_aims, press_at }
import ./helpers/banquet_places {
  dares_not_stretch, runs_out_at, stretches_to_a_clean_plate, tips_at_a_stretch,
}
import ./garden { Lettuce }
import ./play { play_for }
import ./pose { shell_height }
import ./round { Footing }

test "nothing jumps between frames, and the turtles in the tower keep their distances" {
  for lettuce in garden.lettuces {
    for plan in plain_aims() { watch(lettuce, plan) }
  }
}

test "the picture is as true for any mix of drops" (index: LettuceIndex, plan: Aims) {
  watch(garden.lettuces[index], plan)
}

test "it's as true at a banquet, for each plain plan" {
  set_time_limit(120s)
  for plan in plain_aims() { watch(garden.banquet, plan) }
}

test "it's as true at a banquet, for any mix of drops" (plan: Aims) {
  set_time_limit(120s)
  watch(garden.banquet, plan)
}

test "it's as true through a stretch, however that ends" {
  var play = play_for(garden.banquet)
  press_at(
    edit play,
    each(
      runs_out_at(-178),
      stretches_to_a_clean_plate.list(),
      tips_at_a_stretch.list(),
      dares_not_stretch.list(),
    ),
  )
  watch_rest(edit play, [:green])
}

test "only the top turtle's neck moves in a stretch, smoothly and by just the way that was left" {
  (last, stretch) = each((-182, 1.0), (-180, 2.0), (-178, 3.0), (-176, 0.0))
  var play = play_for(garden.banquet), longest = 0.0
  press_at(edit play, runs_out_at(last))
  while play.phase != :over {
    (before, phase) = (scene_of(play).turtles, copy play.phase)
    _ = play.advance(frame)
    drawn = scene_of(play).turtles
    expect (drawn[0].neck - before[0].neck).abs() < 0.3 and drawn[1..].all(pose => pose.neck == 0.0)
    if play.phase is not :stretching | :biting | :retracting { expect drawn[0].neck == 0.0 }
    if phase is :stretching | :retracting {
      for i, pose in drawn { expect distance(pose, before[i]) < 1e-9 }
    }

    longest = max(longest, drawn[0].neck)
  }

  expect longest == stretch
}

// Plays a round to its end, and checks the picture at every frame.
fn watch(lettuce: Lettuce, plan: Aims) {
  var play = play_for(lettuce)
  watch_rest(edit play, plan)
}

fn watch_rest(edit play: Play, plan: Aims) {
  var last = scene_of(play).turtles
  var warnings = List<Footing>()
  while play.phase != :over {
    if is_time_to_press(play, plan) {
      warnings.push(play.footing() else panic("nobody is strolling"))
      play.press()
    }

    _ = play.advance(frame)
    drawn = scene_of(play).turtles
    expect drawn.map(pose => pose.turtle) == play.round.level.turtles

    // The walker is drawn just where a press would take it to be.
    if play.phase == :strolling {
      expect drawn[play.round.tower.stack.size].x == play.walker().x
    }

    // The turtles that fall are those above the joint. They tip as one piece, and then fly apart.
    since_ending = play.since_ending()
    fallers = if since_ending is none { 0 } else { play.collapse()?.joint else 0 }
    for i, pose in drawn {
      step = distance(pose, last[i])
      expect step < 8.0
      if since_ending is some(seconds) and seconds > 0.0 {
        // One that's right on the corner of the flat turns without going anywhere.
        has_moved = step > 0.0 or pose.tilt != last[i].tilt
        if i >= fallers { expect not has_moved } else if not pose.is_on_foot { expect has_moved }
      }
    }

    stack = play.collapse()?.stack else play.round.tower.stack
    settled = if play.phase is :dropping(_) { stack.size - 1 } else { stack.size }
    for i in 1..settled {
      (upper, lower) = (drawn[i - 1], drawn[i])
      (across, up) = (F64(stack[i - 1].x - stack[i].x), shell_height(lower.turtle))
      if i > fallers {
        expect (upper.x - lower.x).is_near(across, 0.001)
        expect (upper.y - lower.y).is_near(up, 0.001)
      } else if i < fallers and (since_ending else 0.0) <= 0.6 {
        expect distance(upper, lower).is_near(across.hypot(up), 0.001)
      }
    }

    // Until the end, a turtle under a single lettuce sweats just if its own drop was shaky.
    if play.round.level.is_banquet {
      if since_ending is none { check_diners(play) }
    } else if since_ending is none and not (play.round.outcome is :missed(_)) {
      for i, warning in warnings {
        expect (drawn[i + 1].mood == :nervous) == (warning == :shaky)
      }
    }

    last = drawn
  }
}

fn check_diners(play: Play) {
  (scene, stack) = (scene_of(play), play.round.tower.stack)

  // A turtle sweats just if the next lettuce would tip its joint, at the mouth or at the middle.
  var weight: Int = play.swallows_shown + 1, moment = 0
  for i, placed in stack {
    is_borne = [15 + play.stretch(), 0].all(
      at => (moment + at - placed.x * weight).abs() <= placed.turtle.half_flat * weight
    )
    expect (scene.turtles[i].mood == :nervous) == (i > 0 and not is_borne)
    weight += placed.turtle.weight
    moment += placed.turtle.weight * placed.x
  }

  // The tower hangs in balance with what it has swallowed, and bites each lettuce where it hangs.
  top = scene.turtles[0].x
  if play.phase is :strolling | :lifting {
    turning = scene.turtles[..stack.size].sum(pose => pose.x * F64(pose.turtle.weight))
    expect (turning + top * F64(play.swallows_shown)).abs() < 0.001
  }

  if play.phase != :serving { expect scene.distance == 10.0 * F64(play.swallows_shown + 1) }
  reach = top + scene.turtles[0].neck
  expect if play.phase is :retracting | :swallowing {
    (top + F64(play.stretch())).is_near(scene.distance, 0.001)
  } else if play.has_bitten() {
    reach.is_near(scene.distance, 0.001)
  } else {
    reach < scene.distance + 0.001
  }
}

fn distance(a: Pose, b: Pose) -> F64 { (a.x - b.x).hypot(a.y - b.y) }

test "a hanging tower's balance point is drawn on the plumb line" {
  var play = Play(garden.lettuces[2].level(), 1.0)
  while play.round.outcome == :building {
    if play.footing() == :firm {
      hanging = scene_of(play).turtles[..play.round.tower.stack.size].list()
      expect hanging.sum(drawn => drawn.x * F64(drawn.turtle.weight)).abs() < 0.001
      play.press()
    }

    _ = play.advance(frame)
  }
}

test "the shaky end of a flat is as long as the lettuce would move the balance point" {
  // A lettuce of 4, held 15 ahead of a turtle of 4, moves it by 7.5.
  expect stripes_of(Round(garden.lettuces[5].level())) == Stripes { front: 7.5 }
  expect stripes_of(Round(garden.lettuces[0].level())) == Stripes {}
}

test "at every place on every flat, the stripes are just where the rules say shaky" (
  index: LettuceIndex,
  parts: [u8; 11],
) {
  check_stripes(garden.lettuces[index], parts)
}

test "they're just there at a banquet too" (parts: [u8; 14]) {
  check_stripes(garden.banquet, parts)
  check_stripes(garden.banquet, parts.map(part => part / 4))
}

// Each of `parts` says how far along the flat a drop is, from 0 at the front to 255 at the back.
fn check_stripes(lettuce: Lettuce, parts: [u8]) {
  var round = Round(lettuce.level())
  for part in parts {
    if round.outcome != :building { break }
    (line, stripes) = (balance_point(round.tower.stack, round.tower.swallowed), stripes_of(round))
    half_flat = round.waiting()[0].half_flat
    places =
      List.filled_by(2 * half_flat + 5, i => line.floor().to_int_clamped() - half_flat - 2 + i)
    for x in places {
      (ahead, reach) = (line - F64(x), F64(half_flat))
      is_striped = ahead > reach - stripes.front + 1e-9 or ahead < -reach + stripes.back - 1e-9
      expect round.footing(x)
        == if ahead.abs() > reach { :off } else if is_striped { :shaky } else { :firm }
    }

    on_the_flat = places.filter(x => round.footing(x) != :off)
    round.drop(on_the_flat[(on_the_flat.size - 1) * Int(part) / 255])
  }
}

test "the stripes move to the back of the flat once the tower leans away from the lettuce" {
  // These turtles weigh 4, 8 and 14, so they balance at 16.08. A lettuce of 1 at 15 makes it 16.04.
  var round = Round(garden.lettuces[1].level())
  for x in [12, 23] { round.drop(x) }
  expect stripes_of(round).back.is_near(418.0 / 26.0 - 433.0 / 27.0, 1e-9)
  expect stripes_of(round).front == 0.0
}

test "at a banquet, the first bite may stripe the front of a flat and the last swallow its back" {
  // Turtles of 4 and 8, at 0 and 6, balance at 4.
  var round = Round(garden.banquet.level())
  round.drop(6)
  expect stripes_of(round).front.is_near((48.0 + 15.0) / 13.0 - 4.0, 1e-9)
  expect stripes_of(round).back.is_near(4.0 - 48.0 / 30.0, 1e-9)
}

test "a turtle sweats for a stretched bite once it's the next, and not for one that isn't tried" {
  (places, expected) = each((tips_at_a_stretch, [12, 33].list()), (dares_not_stretch, List<Int>()))
  var play = play_for(garden.banquet)
  press_at(edit play, places)
  while play.since_ending() is none {
    sweating: List<Int> =
      scene_of(play).turtles.filter(pose => pose.mood == :nervous).map(pose => pose.turtle.weight)
    expect if play.swallows_shown < 15 { sweating.is_empty() } else { sweating == expected }
    _ = play.advance(frame)
  }

  expect play.swallows_shown == 15
}
