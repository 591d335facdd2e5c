import ./aims { Aims, is_time_to_press, plain_aims }
import ./garden
import ./play { play_for }
import ./scene { scene_of }

const frame = 1.0 / 60.0

test "a banquet's tower, walker and lettuce are in sight, however it's played" {
  set_time_limit(120s)
  for plan in plain_aims() { watch_banquet(plan) }

  // The middle of this tower sticks out further than its lettuce.
  watch_banquet([:back, :back, :back, :green])
}

test "they're in sight for any mix of drops too" (plan: Aims) {
  set_time_limit(120s)
  watch_banquet(plan)
}

fn watch_banquet(plan: Aims) {
  var play = play_for(garden.banquet)
  while play.since_ending() is none {
    if is_time_to_press(play, plan) { play.press() }
    _ = play.advance(frame)
    scene = scene_of(play)
    camera = Camera(scene, true)

    // The lettuce's far side is 30 beyond the lean that reaches it.
    expect scene.distance + 30.0 < camera.right and scene.lettuce + 11.0 < camera.top

    // A turtle's tail and nose are within these many of its size.
    has_walker = play.phase == :strolling or play.round.outcome is :missed(_)
    for pose in scene.turtles[..play.round.tower.stack.size + (if has_walker { 1 } else { 0 })] {
      size = F64(pose.turtle.size)
      inland = if pose.facing < 0.0 { 1.6 } else { 1.4 }
      expect camera.left < pose.x - inland * size
        and pose.x + 1.7 * size < camera.right + camera.spill
      expect pose.y + size < camera.top
    }
  }
}
