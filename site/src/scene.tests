import ./garden
import ./pose { shell_height }

const frame = 1.0 / 60.0

test "nothing jumps between frames, and the turtles in the tower keep their distances" {
  for lettuce in garden.lettuces {
    var play = Play(lettuce.level(), lettuce.pace)
    var last = scene_of(play)
    while play.phase != :over {
      if play.footing() == :firm { play.press() }
      _ = play.advance(frame)

      scene = scene_of(play)
      expect scene.turtles.map(drawn => drawn.turtle) == play.round.level.turtles
      for i, drawn in scene.turtles {
        expect (drawn.x - last.turtles[i].x).hypot(drawn.y - last.turtles[i].y) < 8.0
      }

      stack = play.round.tower.stack
      settled = if play.phase is :dropping(_) { stack.size - 1 } else { stack.size }
      for i in 1..settled {
        (upper, lower) = (scene.turtles[i - 1], scene.turtles[i])
        expect (upper.x - lower.x).is_near(F64(stack[i - 1].x - stack[i].x), 0.001)
        expect (upper.y - lower.y).is_near(shell_height(lower.turtle), 0.001)
      }

      last = scene
    }
  }
}

test "a hanging tower's balance point is drawn on the plumb line" {
  var play = Play(garden.lettuces[2].level(), 1.0)
  while play.round.outcome == :building {
    if play.footing() == :firm {
      hanging = scene_of(play).turtles[..play.round.tower.stack.size].list()
      expect hanging.sum(drawn => drawn.x * F64(drawn.turtle.weight)).abs() < 0.001
      play.press()
    }

    _ = play.advance(frame)
  }
}

test "the shaky end of a flat is as long as the lettuce would move the balance point" {
  // A lettuce of 4, held 15 ahead of a turtle of 4, moves it by 7.5.
  expect shaky_length(Round(garden.lettuces[5].level())) == 7.5
  expect shaky_length(Round(garden.lettuces[0].level())) == 0.0
}
