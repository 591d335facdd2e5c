import ./aims { LettuceIndex }
import ./garden
import ./pose { shell_height }

const frame = 1.0 / 60.0

test "nothing jumps between frames, and the turtles in the tower keep their distances" {
  for lettuce in garden.lettuces {
    var play = Play(lettuce.level(), lettuce.pace)
    var last = scene_of(play)
    while play.phase != :over {
      if play.footing() == :firm { play.press() }
      _ = play.advance(frame)

      scene = scene_of(play)
      expect scene.turtles.map(drawn => drawn.turtle) == play.round.level.turtles
      for i, drawn in scene.turtles {
        expect (drawn.x - last.turtles[i].x).hypot(drawn.y - last.turtles[i].y) < 8.0
      }

      stack = play.round.tower.stack
      settled = if play.phase is :dropping(_) { stack.size - 1 } else { stack.size }
      for i in 1..settled {
        (upper, lower) = (scene.turtles[i - 1], scene.turtles[i])
        expect (upper.x - lower.x).is_near(F64(stack[i - 1].x - stack[i].x), 0.001)
        expect (upper.y - lower.y).is_near(shell_height(lower.turtle), 0.001)
      }

      last = scene
    }
  }
}

test "a hanging tower's balance point is drawn on the plumb line" {
  var play = Play(garden.lettuces[2].level(), 1.0)
  while play.round.outcome == :building {
    if play.footing() == :firm {
      hanging = scene_of(play).turtles[..play.round.tower.stack.size].list()
      expect hanging.sum(drawn => drawn.x * F64(drawn.turtle.weight)).abs() < 0.001
      play.press()
    }

    _ = play.advance(frame)
  }
}

test "the shaky end of a flat is as long as the lettuce would move the balance point" {
  // A lettuce of 4, held 15 ahead of a turtle of 4, moves it by 7.5.
  expect shaky_length(Round(garden.lettuces[5].level())) == 7.5
  expect shaky_length(Round(garden.lettuces[0].level())) == 0.0
}

// Each of `parts` says how far along the flat a drop is, from 0 at the front to 255 at the back.
test "at every place on every flat, the stripes are just where the rules say shaky" (
  index: LettuceIndex,
  parts: [u8; 11],
) {
  var round = Round(garden.lettuces[index].level())
  for part in parts {
    if round.outcome != :building { break }
    (line, shaky) = (balance_point(round.tower.stack), shaky_length(round))
    half_flat = round.waiting()[0].half_flat
    places =
      List.filled_by(2 * half_flat + 5, i => line.floor().to_int_clamped() - half_flat - 2 + i)
    for x in places {
      (ahead, reach) = (line - F64(x), F64(half_flat))
      is_striped = ahead > reach - shaky + 1e-9 or ahead < -reach - shaky - 1e-9
      expect round.footing(x)
        == if ahead.abs() > reach { :off } else if is_striped { :shaky } else { :firm }
    }

    on_the_flat = places.filter(x => round.footing(x) != :off)
    round.drop(on_the_flat[(on_the_flat.size - 1) * Int(part) / 255])
  }
}

test "the stripes move to the back of the flat once the tower leans away from the lettuce" {
  // These turtles weigh 4, 8 and 14, so they balance at 16.08. A lettuce of 1 at 15 makes it 16.04.
  var round = Round(garden.lettuces[1].level())
  for x in [12, 23] { round.drop(x) }
  expect shaky_length(round).is_near(433.0 / 27.0 - 418.0 / 26.0, 1e-9)
}
