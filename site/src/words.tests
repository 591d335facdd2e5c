import time { Date }

// Drops the tower on the very tip of the next flat.
fn drop_greedily(edit play: Play) {
  while play.footing() is none | some(:off) { _ = play.advance(0.01) }
  play.press()
}

test "the advice teaches the game, and then warns of the last turtle" {
  var play = Play(garden.lettuces[0].level(), 1.0)
  var said = List<Text>()
  while play.round.outcome == :building {
    said.push(advice(play, "A note."))
    while play.footing() is none or play.walker().x < -5.0 { _ = play.advance(0.01) }
    play.press()
  }

  expect said.map(line => line.first_bytes(10))
    == ["Tap or pre", "The nearer", "The nearer", "A note.", "A note.", "This is th"].list()
  expect advice(play, "A note.") == ""
}

test "a boast about a daily salad gives its date, and the stars that weren't won" {
  salad = garden.daily(Date.parse("2027-01-08") else panic("that isn't a date"))
  var play = Play(salad.level(), 1.0)
  while play.round.outcome == :building { drop_greedily(edit play) }

  lines = boast(salad, play.round).lines().map(line => "{line}")
  expect lines[0] == "Turtles from Below: Daily salad of 2027-01-08"
  expect lines[1].ends_with("🐢🥬 ★★☆")
}
