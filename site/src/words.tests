import time { Date }
import ./helpers/aims { Aims, is_time_to_press, plain_aims }
import ./play { play_for }

// Drops the tower on the very tip of the next flat.
fn drop_greedily(edit play: Play) {
  while play.footing() is none | some(:off) { _ = play.advance(0.01) }
  play.press()
}

test "the advice teaches the game, and then warns of the last turtle" {
  var play = Play(garden.lettuces[0].level(), 1.0)
  var said = List<Text>()
  while play.round.outcome == :building {
    said.push(advice(play, "A note."))
    while play.footing() is none or play.walker().x < -5.0 { _ = play.advance(0.01) }
    play.press()
  }

  expect said.map(line => line.first_bytes(10))
    == ["Tap or pre", "The nearer", "The nearer", "A note.", "A note.", "This is th"].list()
  expect advice(play, "A note.") == ""
}

test "a boast about a daily salad gives its date, and the stars that weren't won" {
  salad = garden.daily(Date.parse("2027-01-08") else panic("that isn't a date"))
  var play = Play(salad.level(), 1.0)
  while play.round.outcome == :building { drop_greedily(edit play) }

  lines = boast(salad, play.round).lines().map(line => "{line}")
  expect lines[0] == "Turtles from Below: Daily salad of 2027-01-08"
  expect lines[1].ends_with("🐢🥬 ★★☆")
}

// Plays on until the next drop has been made.
fn drop_next(edit play: Play, plan: Aims) {
  while not is_time_to_press(play, plan) { _ = play.advance(0.02) }
  play.press()
}

test "the advice warns of the lettuce from the first shaky drop on, and never before" {
  for lettuce in garden.lettuces {
    for plan in plain_aims() {
      var play = play_for(lettuce), was_shaky = false
      while play.round.outcome == :building {
        expect advice(play, "").starts_with("Someone's sweating.") == was_shaky
        drop_next(edit play, plan)
        if play.landing?.footing == :shaky { was_shaky = true }
      }
    }
  }
}

test "a miss is given as the fewest centimeters that would have saved it, on either side" {
  // Turtles of 4 and 8, at 0 and -10, balance at -6.67. The next one's flat reaches 15 each way.
  (place, miss) = each((-22, 1), (-25, 4), (9, 1), (12, 4))
  var round = Round(garden.lettuces[0].level())
  round.drop(-10)
  expect round.footing(-21) == :firm and round.footing(8) == :firm
  round.drop(place)
  expect verdict(round)?.detail == "The tower missed the flat by {miss} cm."
}

test "a win with no turtle to spare counts them all, in the verdict and in the boast" {
  lettuce = garden.lettuces[0]
  var round = Round(lettuce.level())
  for x in [0, 0, -17, -29, -41, -56] { round.drop(x) }
  expect verdict(round)?.detail == "A tower of 7 turtles leaned out 38 cm."
  expect boast(lettuce, round) == "Turtles from Below: Little Gem\n🐢🐢🐢🐢🐢🐢🐢🥬 ★★☆"
}
