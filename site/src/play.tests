import time { Date }
import ./helpers/aims { frame, is_time_to_press, plain_aims, press_at }
import ./helpers/banquet_places {
  banquet_after, clean_plate, runs_out, runs_out_at, stretches_to_a_clean_plate, tips_at_a_stretch,
  tips_at_the_eighth, tips_backward,
}
import ./garden
import ./scene

fn first_play() -> Play { Play(garden.lettuces[0].level(), 1.0) }

// Plays to the end, pressing at the first frame whose footing is one of `wanted`.
fn play_out(edit play: Play, wanted: [Footing]) -> List<Phase> {
  var phases = List<Phase>()
  while play.phase != :over {
    if play.footing() is some(footing) and wanted.has(footing) { play.press() }
    if play.advance(frame) { phases.push(play.phase) }
  }

  phases
}

test "a press before the turtle has arrived is a miss, and goes straight to the ending" {
  var play = first_play()
  expect play_out(edit play, [:off]) == [:ending, :over]
  expect play.collapse()?.joint == 1
}

test "a second press, while the tower is still landing, does nothing" {
  var play = first_play()
  _ = play.advance(1.2)
  play.press()
  play.press()
  expect play.round.tower.stack.size == 2
}

test "a press takes the turtle at the nearest whole number on the plumb line's side" {
  // The first turtle sets out from -32.7, at 23 cm a second. It passes the line at 1.42 seconds.
  (seconds, place) = each((1.0, -9), (1.4, 0), (1.45, 0), (1.5, 1), (1.7, 6))
  var play = first_play()
  _ = play.advance(seconds)
  play.press()
  expect play.round.tower.stack.map(placed => placed.x) == [0, place]
}

test "however it's timed, a press puts one turtle where it was seen, and does as the bob warned" {
  for lettuce in garden.lettuces {
    for plan in plain_aims() {
      var play = play_for(lettuce)
      while play.round.outcome == :building {
        _ = play.advance(frame)
        if not is_time_to_press(play, plan) { continue }
        (before, warning, seen) = (copy play.round.tower.stack, play.footing(), play.walker().x)
        play.press()

        landed = play.collapse()?.stack else play.round.tower.stack
        expect landed.size == before.size + 1 and landed[..before.size] == before
        line = F64(before.sum(placed => placed.x * placed.turtle.weight))
          / F64(before.sum(placed => placed.turtle.weight))
        expect (F64(landed[before.size].x) - line - seen).abs() < 1.0
        expect (play.round.outcome is :missed(_)) == (warning == :off)
      }
    }
  }
}

test "every walker of a round keeps to the round's pace" {
  var play = Play(garden.lettuces[0].level(), 0.5)
  var speeds = List<F64>()
  while play.round.outcome == :building {
    while play.phase != :strolling { _ = play.advance(frame) }
    from = play.walker().x
    _ = play.advance(1.0)
    speeds.push(((play.walker().x - from) * 10.0).round() / 10.0)
    play.press()
  }

  expect speeds == [11.5, 12.4, 13.3, 14.2, 15.1].list()
}

test "each good drop is carried and lifted, and the last ends in a bite" {
  var play = first_play()
  phases = play_out(edit play, [:firm])
  expect phases[..3] == [:carrying, :lifting, :strolling]
  expect phases[phases.size - 4..] == [:carrying, :biting, :ending, :over]
}

test "sharp timing wins three stars on every lettuce, at 60 frames a second" {
  for lettuce in garden.lettuces {
    var play = Play(lettuce.level(), lettuce.pace)
    _ = play_out(edit play, [:firm])
    expect play.round.stars().count() == 3
  }
}

test "sharp timing wins three stars on every day's salad for two years too" {
  set_time_limit(120s)
  first_day = Date.parse("2027-01-01") else panic("that isn't a date")
  for days_on in 0..730 {
    var play = play_for(garden.daily(first_day.plus_days(days_on) else panic("that's too late")))
    _ = play_out(edit play, [:firm])
    expect play.round.stars().count() == 3
  }
}

test "the very tips of the flats reach every lettuce, and can't hold one that has any weight" {
  for lettuce in garden.lettuces {
    var play = Play(lettuce.level(), lettuce.pace)
    _ = play_out(edit play, [:shaky, :firm])
    expect play.round.stars().has_reached
    expect play.round.stars().has_held == (lettuce.weight == 0)
  }
}

test "a flat that's under the line is never a miss, and one that's a centimeter off always is" (
  waits: List<u8>,
) {
  var play = Play(garden.lettuces[3].level(), 1.0)
  for wait in waits {
    _ = play.advance(F64(wait) * frame)
    footing = play.footing() else continue
    beyond_flat = play.walker().x.abs() - F64(play.round.waiting()[0].half_flat)
    if beyond_flat < -0.001 { expect footing != :off }
    if beyond_flat > 1.001 { expect footing == :off }
    if footing != :off { play.press() }
  }
}

test "wherever the line is drawn over the green, the footing is firm" {
  for lettuce in garden.lettuces {
    var play = Play(lettuce.level(), lettuce.pace)
    while play.round.outcome == :building {
      _ = play.advance(frame)
      footing = play.footing() else continue
      half_flat = F64(play.round.waiting()[0].half_flat)
      green_ends = half_flat - scene.stripes_of(play.round).front
      if -half_flat < -play.walker().x < green_ends { expect footing == :firm }

      // By then the turtle has been to the edge and back.
      if play.seconds > 6.0 and footing == :firm { play.press() }
    }
  }
}

test "wherever the line is drawn well over the stripes, the footing is shaky" {
  var later_drops_seen = 0
  for lettuce in garden.lettuces {
    var play = play_for(lettuce)
    while play.round.outcome == :building {
      _ = play.advance(frame)
      footing = play.footing() else continue
      half_flat = F64(play.round.waiting()[0].half_flat)
      green_ends = half_flat - scene.stripes_of(play.round).front

      // Rounding may give the player the first centimeter of the stripes.
      if green_ends + 1.0 < -play.walker().x < half_flat {
        expect footing == :shaky
        if play.round.tower.stack.size > 1 { later_drops_seen += 1 }
      }

      if play.seconds > 6.0 and footing == :firm { play.press() }
    }
  }

  expect later_drops_seen > 20
}

test "the first green frame each time cleans the plate, at 60 frames a second" {
  var play = play_for(garden.banquet)
  phases = play_out(edit play, [:firm])
  expect play.swallows_shown == 18 and play.round.outcome == :fed
  expect [Phase.biting, :swallowing, :serving].map(
    counted => phases.count(phase => phase == counted)
  ) == [18, 18, 17]
}

test "each drop of the flawless banquet is perfect, and its gain is from before the swallow" {
  var play = play_for(garden.banquet)
  for place in clean_plate {
    press_at(edit play, [place])
    expect play.landing?.is_perfect == true
  }

  // The lean goes from 6 to 264 / 24, and then back to 264 / 25.
  play = play_for(garden.banquet)
  press_at(edit play, [-9, -16])
  expect play.landing?.gain == 5 and play.round.tower.lean() == 10
}

// Each phase that's still to come, with the count as it begins.
fn act_out(edit play: Play) -> List<(Phase, Int)> {
  var acts = List<(Phase, Int)>()
  while play.phase != :over {
    if play.advance(frame) { acts.push((play.phase, play.swallows_shown)) }
  }

  acts
}

test "the count goes up at each swallow, and not for the bite that tips the tower" {
  var play = play_for(garden.banquet)
  press_at(edit play, tips_at_the_eighth)
  expect act_out(edit play) == [
    (:carrying, 6), (:biting, 6), (:swallowing, 6), (:serving, 7), (:biting, 7), (:ending, 7),
    (:over, 7),
  ]
  expect play.has_bitten() and play.gulp() == 0.0
}

test "the last turtle's bites are all acted out, and the next lettuce is left hanging" {
  var play = play_for(garden.banquet)
  press_at(edit play, runs_out)
  expect play.swallows_shown == 13 and play.gap_shown() == 0
  expect act_out(edit play).filter(act => act.0 == :serving).map(act => act.1) == [14, 15, 16]
  expect not play.has_bitten() and play.gap_shown() > 0
}

test "a tower that a swallow tips falls after that swallow, which isn't counted" {
  var play = Play { round: banquet_after(tips_backward), pace: 1.0, phase: :carrying }
  expect act_out(edit play) == [(:biting, 0), (:swallowing, 0), (:ending, 0), (:over, 0)]
  expect play.gulp() == 1.0
}

test "a stretch comes after the usual bites, and the neck is back in before the swallow" {
  var play = play_for(garden.banquet)
  press_at(edit play, runs_out_at(-178))
  expect act_out(edit play) == [
    (:carrying, 13), (:biting, 13), (:swallowing, 13), (:serving, 14), (:biting, 14),
    (:swallowing, 14), (:serving, 15), (:stretching, 15), (:biting, 15), (:retracting, 15),
    (:swallowing, 15), (:serving, 16), (:ending, 16), (:over, 16),
  ]
  expect not play.has_bitten() and play.gap_shown() == 13
}

test "a stretch may be all that the last drop brings" {
  var play = Play {
    round: banquet_after(runs_out_at(-140)),
    pace: 1.0,
    phase: :carrying,
    swallows_shown: 13,
  }

  expect play.gap_shown() == 1
  expect act_out(edit play).map(act => act.0)
    == [:stretching, :biting, :retracting, :swallowing, :serving, :ending, :over]
}

test "a stretch for the eighteenth ends with its swallow" {
  var play = play_for(garden.banquet)
  press_at(edit play, stretches_to_a_clean_plate)
  acts = act_out(edit play)
  expect acts[acts.size - 6..] == [
    (:stretching, 17), (:biting, 17), (:retracting, 17), (:swallowing, 17), (:ending, 18),
    (:over, 18),
  ]
}

test "a stretch that tips the tower leaves the neck out, and the lettuce in the mouth" {
  var play = play_for(garden.banquet)
  press_at(edit play, tips_at_a_stretch)
  acts = act_out(edit play)
  expect acts[acts.size - 4..] == [(:stretching, 15), (:biting, 15), (:ending, 15), (:over, 15)]
  expect play.has_bitten() and play.gulp() == 0.0 and play.extension() == 1.0
}
