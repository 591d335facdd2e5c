// The rules of a banquet.
import ./balance { Load, highest_failure, no_load }
import ./helpers/banquet_places {
  banquet_after, clean_plate, misses_after_one, runs_out, tips_at_the_eighth, tips_at_the_first,
  tips_backward, dares_not_stretch, runs_out_at, stretches_to_a_clean_plate, tips_at_a_stretch,
}
import ./garden
import ./level { Level }
import ./round { Round }

test "fourteen turtles walk at a banquet, in a repeating order" {
  walkers = banquet_after([]).waiting().list()
  expect walkers.size == 14
  expect walkers[..4].map(turtle => (turtle.breed, turtle.weight))
    == [(:box, 8), (:pancake, 12), (:snapper, 33), (:dome, 108)]
  for i in 4..14 { expect walkers[i].breed == walkers[i - 4].breed }
  expect walkers[13].weight == 276_068
}

test "a drop may bring no bite or several, and the eighteenth ends the round" {
  expect List.filled_by(14, i => banquet_after(clean_plate[..i + 1]).eaten)
    == [0, 1, 1, 2, 3, 4, 5, 7, 9, 10, 13, 14, 17, 18]
  round = banquet_after(clean_plate)
  expect round.outcome == :fed and round.gap() == 0 and round.stars().count() == 0
  expect round.tower.stack[1..].map(placed => placed.x) == clean_plate.list()
}

test "of two lettuces in reach, the first may be eaten and the second tip the tower" {
  expect banquet_after(tips_at_the_eighth[..2]).gap() == 8
  expect banquet_after(tips_at_the_eighth[..7]).eaten == 6
  round = banquet_after(tips_at_the_eighth)
  expect round.eaten == 7 and round.stars().count() == 0
  expect round.outcome is :overloaded(collapse)
    and collapse.joint == 2
    and collapse.extra == Load { weight: 8, moment: 15 }
}

test "a bite that's too much for two joints breaks the higher" {
  round = banquet_after(tips_at_the_first)
  expect round.eaten == 0 and round.outcome is :overloaded(collapse) and collapse.joint == 1
}

test "a drop can miss just for what's been swallowed" {
  round = banquet_after(misses_after_one)
  expect round.eaten == 1
  expect round.outcome is :missed(collapse) and highest_failure(collapse.stack, no_load) is none
}

test "the last turtle's drop still brings its bites" {
  expect banquet_after(runs_out[..13]).eaten == 13
  expect banquet_after(runs_out).eaten == 16 and banquet_after(runs_out).outcome == :short
}

test "a lettuce that's borne in the mouth, but not once it's swallowed, isn't eaten" {
  round = banquet_after(tips_backward)
  expect round.eaten == 0
  expect round.outcome is :overloaded(collapse)
    and collapse.joint == 2
    and collapse.extra == Load { weight: 1 }
}

test "what the tower will hold goes down on the stripes, and stays on the green" {
  for i, x in clean_plate {
    round = banquet_after(clean_plate[..i])
    expect round.footing(x) == :firm and round.footing(x - 1) != :firm
    expect banquet_after(clean_plate[..i + 1]).will_hold() == 18
  }

  for i, x in tips_at_the_eighth {
    expect banquet_after(tips_at_the_eighth[..i]).footing(x) == if i == 1 { :shaky } else { :firm }
    expect banquet_after(tips_at_the_eighth[..i + 1]).will_hold() == if i == 0 { 18 } else { 7 }
  }

  expect banquet_after([-10]).will_hold() == 0 and banquet_after([-10]).footing(-22) == :firm
  expect banquet_after([-9, -18]).will_hold() == 16
  expect banquet_after([-9, -18]).footing(-28) == :off
}

test "there's no stretch while a turtle is left, after a miss, or in the garden" {
  waiting = banquet_after(runs_out[..13])
  expect waiting.gap() == 1 and waiting.eaten == 13 and waiting.stretch == 0

  missed = banquet_after(runs_out_at(-192))
  expect missed.outcome is :missed(_) and missed.eaten == 13 and missed.stretch == 0

  var little_gem = Round(garden.lettuces[0].level())
  for x in [-6, -13, -19, -27, -35, -44] { little_gem.drop(x) }
  expect little_gem.outcome == :short and little_gem.gap() == 1 and little_gem.stretch == 0
}

test "after the last turtle, the neck stretches 1, 2 or 3 cm for one more, and not 4" {
  (last, stretch, eaten) =
    each((-183, 0, 16), (-182, 1, 16), (-180, 2, 16), (-178, 3, 16), (-176, 0, 15), (-140, 1, 14))
  round = banquet_after(runs_out_at(last))
  expect round.outcome == :short and round.stretch == stretch and round.eaten == eaten
  expect round.tower.swallowed == Load { weight: eaten }
}

test "a stretch for the eighteenth cleans the plate" {
  round = banquet_after(stretches_to_a_clean_plate)
  expect round.outcome == :fed and round.eaten == 18
  expect [16, 17, 18].map(eaten => round.stretch_after(eaten)) == [0, 2, 0]
}

test "a stretched bite weighs further out, and so may break a higher joint" {
  round = banquet_after(tips_at_a_stretch)
  expect round.eaten == 15 and round.will_hold() == 15 and round.gap() == 0
  expect [14, 15].map(eaten => round.stretch_after(eaten)) == [0, 2]
  expect round.outcome is :overloaded(collapse)
    and collapse.joint == 2
    and collapse.extra == Load { weight: 16, moment: 17 }
  expect highest_failure(round.tower.stack, round.next_bite()) == 3
}

test "there's no stretch that would tip the tower with a lettuce that it was said to hold" {
  round = banquet_after(dares_not_stretch)
  expect round.outcome == :short and round.stretch == 0
  expect round.eaten == 15 and round.will_hold() == 16 and round.gap() == 3

  // The same tower does bear a shorter one.
  nearer = banquet_after(dares_not_stretch[..13] + [-183])
  expect nearer.eaten == 16 and nearer.stretch == 1
}

test "a stretch brings only one lettuce, even if the next is as near" {
  var round =
    Round(Level { turtles: diners[..2].list(), distance: 1, lettuce_weight: 1, is_banquet: true })
  round.drop(0)
  expect round.outcome == :short and round.eaten == 1 and round.stretch == 1 and round.gap() == 2
}

// A slow banquet, from the tickets' words. It shares only the line of turtles with the real one.
data Model {
  places: List<Int> = [0],
  eaten: Int = 0,
  stretch: Int = 0,
  ending: Text = "",
  joint: Int? = none,
}

const diners = garden.banquet.level().turtles

// The highest joint that fails, with a lettuce at each of these places.
fn Model.failure(self, lettuces: [Int]) -> Int? {
  var weight: Int = lettuces.size, moment = lettuces.sum()
  for joint in 1..@places.size {
    weight += diners[joint - 1].weight
    moment += diners[joint - 1].weight * @places[joint - 1]
    (middle, half_flat) = (@places[joint], diners[joint].half_flat)
    if not ((middle - half_flat) * weight <= moment <= (middle + half_flat) * weight) {
      return joint
    }
  }

  none
}

fn Model.failure_at_lettuce(self, number: Int, mouth: Int = 15) -> Int? {
  if @failure(List.filled(number - 1, 0) + [mouth]) is some(joint) { return joint }
  @failure(List.filled(number, 0))
}

fn Model.will_hold(self) -> Int {
  var held = @eaten
  while held < 18 and @failure_at_lettuce(held + 1) is none { held += 1 }
  held
}

fn Model.to_go(self) -> Int {
  var weight = @eaten, moment = 0
  for i, x in @places {
    weight += diners[i].weight
    moment += diners[i].weight * x
  }

  10 * (@eaten + 1) - (-moment).floor_div(weight)
}

fn Model.after(self, x: Int) -> Model {
  var next = Model { ..self, places: @places + [x] }
  if next.failure(List.filled(@eaten, 0)) is some(joint) {
    return Model { ..self, ending: "missed", joint }
  }

  while next.to_go() <= 0 {
    if next.failure_at_lettuce(next.eaten + 1) is some(joint) {
      return Model { ..next, ending: "tipped", joint }
    }

    next.eaten += 1
    if next.eaten == 18 { return Model { ..next, ending: "clean" } }
  }

  if next.places.size == 15 { next.out_of_turtles() } else { next }
}

fn Model.out_of_turtles(self) -> Model {
  (stretch, number) = (@to_go(), @eaten + 1)
  if stretch > 3 { return Model { ..self, ending: "short" } }
  if @failure_at_lettuce(number, mouth: 15 + stretch) is some(joint) {
    if number <= @will_hold() { return Model { ..self, ending: "short" } }
    return Model { ..self, stretch, ending: "tipped", joint }
  }

  Model { ..self, stretch, eaten: number, ending: if number == 18 { "clean" } else { "short" } }
}

// Each drop is `slack` behind the front of the green, or if it's negative, that far into the
// stripes.
type Slack = Int where -3 <= it <= 40

fn compare_with_model(slacks: [Slack]) {
  var round = banquet_after([]), model = Model {}
  for slack in slacks {
    if round.outcome != :building { break }
    var green = List<Int>()
    for x in -round.tower.lean() - 55..-round.tower.lean() + 55 {
      next = model.after(x)
      is_lower = next.will_hold() < model.will_hold()
      footing = round.footing(x)
      expect footing
        == if next.ending == "missed" { :off } else if is_lower { :shaky } else { :firm }
      if footing == :firm { green.push(x) }
    }

    round.drop(green[0] + slack)
    model = model.after(green[0] + slack)
    expect_same(round, model)
  }
}

fn expect_same(round: Round, model: Model) {
  expect round.eaten == model.eaten and round.will_hold() == model.will_hold()
  expect round.stretch == model.stretch
  match round.outcome {
    :building => expect model.ending == "" and round.gap() == model.to_go()
    :short => expect model.ending == "short" and round.gap() == model.to_go()
    :missed(collapse) => expect model.ending == "missed" and model.joint == collapse.joint
    :overloaded(collapse) => expect model.ending == "tipped" and model.joint == collapse.joint
    :fed => expect model.ending == "clean"
  }
}

test "any banquet goes as the slow model's does" (slacks: [Slack; 14]) {
  set_time_limit(120s)
  compare_with_model(slacks)
}

test "so does a flawless one with a single greedy drop" {
  set_time_limit(120s)
  var slacks: [Slack; 14] = [0; 14]
  slacks[each(0..14)] = each(-1, -2, -3)
  compare_with_model(slacks)
}

test "so does every last drop under the towers that end near a lettuce" {
  places = each(runs_out, stretches_to_a_clean_plate, tips_at_a_stretch, dares_not_stretch)
  var model = Model {}
  for x in places[..13] { model = model.after(x) }
  for last in -230..-90 {
    expect_same(banquet_after(places[..13] + [last]), model.after(last))
  }
}
