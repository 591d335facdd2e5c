// How a banquet's lettuces are eaten. round.tests has a single lettuce's rules.
import ../balance { no_load }
import ../helpers/banquet_places {
  banquet_after, clean_plate, misses_after_one, runs_out, tips_at_the_eighth, tips_at_the_first,
  tips_backward,
}

test "fourteen turtles walk at a banquet, in a repeating order" {
  walkers = banquet_after([]).waiting().list()
  expect walkers.size == 14
  expect walkers[..4].map(turtle => (turtle.breed, turtle.weight))
    == [(:box, 8), (:pancake, 12), (:snapper, 33), (:dome, 108)]
  for i in 4..14 { expect walkers[i].breed == walkers[i - 4].breed }
  expect walkers[13].weight == 276_068
}

test "a drop may bring no bite or several, and the eighteenth ends the round" {
  expect List.filled_by(14, i => banquet_after(clean_plate[..i + 1]).eaten)
    == [0, 1, 1, 2, 3, 4, 5, 7, 9, 10, 13, 14, 17, 18]
  round = banquet_after(clean_plate)
  expect round.outcome == :fed and round.gap() == 0 and round.stars().count() == 0
  expect round.tower.stack[1..].map(placed => placed.x) == clean_plate.list()
}

test "of two lettuces in reach, the first may be eaten and the second tip the tower" {
  expect banquet_after(tips_at_the_eighth[..2]).gap() == 8
  expect banquet_after(tips_at_the_eighth[..7]).eaten == 6
  round = banquet_after(tips_at_the_eighth)
  expect round.eaten == 7 and round.stars().count() == 0
  expect round.outcome is :overloaded(collapse)
    and collapse.joint == 2
    and collapse.extra == Load { weight: 8, moment: 15 }
}

test "a bite that's too much for two joints breaks the higher" {
  round = banquet_after(tips_at_the_first)
  expect round.eaten == 0 and round.outcome is :overloaded(collapse) and collapse.joint == 1
}

test "a drop can miss just for what's been swallowed" {
  round = banquet_after(misses_after_one)
  expect round.eaten == 1
  expect round.outcome is :missed(collapse) and highest_failure(collapse.stack, no_load) is none
}

test "the last turtle's drop still brings its bites" {
  expect banquet_after(runs_out[..13]).eaten == 13
  expect banquet_after(runs_out).eaten == 16 and banquet_after(runs_out).outcome == :short
}

test "a lettuce that's borne in the mouth, but not once it's swallowed, isn't eaten" {
  round = banquet_after(tips_backward)
  expect round.eaten == 0
  expect round.outcome is :overloaded(collapse)
    and collapse.joint == 2
    and collapse.extra == Load { weight: 1 }
}
