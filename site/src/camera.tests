import ./helpers/aims { Aim, Aims, LettuceIndex, frame, is_time_to_press, plain_aims, press_at }
import ./helpers/banquet_places { tips_at_a_stretch }
import ./garden
import ./play { play_for }
import ./pose { Pose, shell_height }
import ./scene { scene_of }

test "a banquet's tower, walker and lettuce are in sight, however it's played" {
  set_time_limit(120s)
  for plan in plain_aims() { watch_banquet(plan) }

  // The middle of this tower sticks out further than its lettuce.
  watch_banquet([:back, :back, :back, :green])
}

test "they're in sight for any mix of drops too" (plan: Aims) {
  set_time_limit(120s)
  watch_banquet(plan)
}

fn watch_banquet(plan: Aims) {
  var play = play_for(garden.banquet)
  while play.since_ending() is none {
    if is_time_to_press(play, plan) { play.press() }
    _ = play.advance(frame)
    scene = scene_of(play)
    camera = Camera(scene, true)

    // The lettuce's far side is 30 beyond the lean that reaches it.
    expect scene.distance + 30.0 < camera.right and scene.lettuce + 11.0 < camera.above

    // A turtle's tail and nose are within these many of its size.
    has_walker = play.phase == :strolling or play.round.outcome is :missed(_)
    for pose in scene.turtles[..play.round.tower.stack.size + (if has_walker { 1 } else { 0 })] {
      size = F64(pose.turtle.size)
      inland = if pose.facing < 0.0 { 1.6 } else { 1.4 }
      expect camera.left < pose.x - inland * size
        and pose.x + 1.7 * size < camera.right + camera.spill
      expect pose.y + size < camera.above
    }
  }
}

test "in every round, whoever falls stays short of the right edge and of the top" {
  set_time_limit(120s)
  var parachutes_seen = 0
  for lettuce in garden.lettuces + [garden.banquet] {
    for plan in plain_aims() + [List.filled(10, Aim.green) + [Aim.too_early]] {
      var play = play_for(lettuce)
      while (play.since_ending() else 0.0) < 5.0 {
        if is_time_to_press(play, plan) { play.press() }
        _ = play.advance(frame)
        collapse = play.collapse() else continue
        scene = scene_of(play)
        camera = Camera(scene, play.round.level.is_banquet)
        for pose in scene.turtles[..collapse.joint] {
          if pose.parachute > 0.0 { parachutes_seen += 1 }
          for (across, up) in outline(pose) {
            (sin, cos) = (pose.tilt.sin(), pose.tilt.cos())
            expect pose.x + across * cos + up * sin < camera.right + camera.spill
            expect pose.y + up * cos - across * sin < camera.above
          }
        }
      }
    }
  }

  expect parachutes_seen > 0
}

test "when the card comes, all who stand are in the view box" {
  set_time_limit(120s)
  for lettuce in garden.lettuces + [garden.banquet] {
    misses = List.filled_by(lettuce.breeds.size, n => List.filled(n, Aim.green) + [Aim.too_early])
    for plan in plain_aims() { watch_card_come(lettuce, plan) }
    for plan in misses { watch_card_come(lettuce, plan) }
  }
}

test "they're in it for any mix of drops too" (index: LettuceIndex, plan: Aims) {
  set_time_limit(120s)
  watch_card_come(garden.lettuces[index], plan)
}

fn watch_card_come(lettuce: garden.Lettuce, plan: Aims) {
  var play = play_for(lettuce)
  while play.phase != :over {
    if is_time_to_press(play, plan) { play.press() }
    _ = play.advance(frame)
  }

  scene = scene_of(play)
  camera = Camera(scene, play.round.level.is_banquet)
  stack = play.collapse()?.stack else play.round.tower.stack
  for pose in scene.turtles[(play.collapse()?.joint else 0)..stack.size] {
    expect camera.left < pose.x - 1.36 * F64(pose.turtle.size)
  }
}

test "a lettuce at the end of a stretched neck stays short of the right edge, through a fall" {
  var play = play_for(garden.banquet)
  press_at(edit play, tips_at_a_stretch[..13] + [-176])
  while (play.since_ending() else 0.0) < 5.0 {
    _ = play.advance(frame)
    scene = scene_of(play)
    (top, camera) = (scene.turtles[0], Camera(scene, true))

    // The lettuce's middle is 3 above the belly, and 7.5 beyond the mouth, as its far side is
    // beyond that.
    middle = top.x + (22.5 + top.neck) * top.tilt.cos() + 3.0 * top.tilt.sin()
    expect middle + 7.5 < camera.right + camera.spill
  }

  expect scene_of(play).turtles[0].neck == 3.0
}

// A turtle's nose, and the rim, the shoulder and the crown of its parachute.
fn outline(pose: Pose) -> List<(F64, F64)> {
  (size, back) = (F64(pose.turtle.size), shell_height(pose.turtle))
  open = size * pose.parachute
  [
    (1.7 * size, 0.4 * size),
    (open, back + open),
    (0.7 * open, back + 1.65 * open),
    (0.0, back + 1.85 * open),
  ]
}
