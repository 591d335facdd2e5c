// Compares a banquet's rules with a model that's written apart from them.
import ../garden
import ../helpers/banquet_places {
  banquet_after, dares_not_stretch, runs_out, stretches_to_a_clean_plate, tips_at_a_stretch,
}
import ../round { Round }

// A slow banquet, from the tickets' words. It shares only the line of turtles with the real one.
data Model {
  places: List<Int> = [0],
  eaten: Int = 0,
  stretch: Int = 0,
  ending: Text = "",
  joint: Int? = none,
}

const diners = garden.banquet.level().turtles

// The highest joint that fails, with a lettuce at each of these places.
fn Model.failure(self, lettuces: [Int]) -> Int? {
  var weight: Int = lettuces.size, moment = lettuces.sum()
  for joint in 1..@places.size {
    weight += diners[joint - 1].weight
    moment += diners[joint - 1].weight * @places[joint - 1]
    (middle, half_flat) = (@places[joint], diners[joint].half_flat)
    if not ((middle - half_flat) * weight <= moment <= (middle + half_flat) * weight) {
      return joint
    }
  }

  none
}

fn Model.failure_at_lettuce(self, number: Int, mouth: Int = 15) -> Int? {
  if @failure(List.filled(number - 1, 0) + [mouth]) is some(joint) { return joint }
  @failure(List.filled(number, 0))
}

fn Model.will_hold(self) -> Int {
  var held = @eaten
  while held < 18 and @failure_at_lettuce(held + 1) is none { held += 1 }
  held
}

fn Model.to_go(self) -> Int {
  var weight = @eaten, moment = 0
  for i, x in @places {
    weight += diners[i].weight
    moment += diners[i].weight * x
  }

  10 * (@eaten + 1) - (-moment).floor_div(weight)
}

fn Model.after(self, x: Int) -> Model {
  var next = Model { ..self, places: @places + [x] }
  if next.failure(List.filled(@eaten, 0)) is some(joint) {
    return Model { ..self, ending: "missed", joint }
  }

  while next.to_go() <= 0 {
    if next.failure_at_lettuce(next.eaten + 1) is some(joint) {
      return Model { ..next, ending: "tipped", joint }
    }

    next.eaten += 1
    if next.eaten == 18 { return Model { ..next, ending: "clean" } }
  }

  if next.places.size == 15 { next.out_of_turtles() } else { next }
}

fn Model.out_of_turtles(self) -> Model {
  (stretch, number) = (@to_go(), @eaten + 1)
  if stretch > 3 { return Model { ..self, ending: "short" } }
  if @failure_at_lettuce(number, mouth: 15 + stretch) is some(joint) {
    if number <= @will_hold() { return Model { ..self, ending: "short" } }
    return Model { ..self, stretch, ending: "tipped", joint }
  }

  Model { ..self, stretch, eaten: number, ending: if number == 18 { "clean" } else { "short" } }
}

// Each drop is `slack` behind the front of the green, or if it's negative, that far into the
// stripes.
type Slack = Int where -3 <= it <= 40

fn compare_with_model(slacks: [Slack]) {
  var round = banquet_after([]), model = Model {}
  for slack in slacks {
    if round.outcome != :building { break }
    var green = List<Int>()
    for x in -round.tower.lean() - 55..-round.tower.lean() + 55 {
      next = model.after(x)
      is_lower = next.will_hold() < model.will_hold()
      footing = round.footing(x)
      expect footing
        == if next.ending == "missed" { :off } else if is_lower { :shaky } else { :firm }
      if footing == :firm { green.push(x) }
    }

    round.drop(green[0] + slack)
    model = model.after(green[0] + slack)
    expect_same(round, model)
  }
}

fn expect_same(round: Round, model: Model) {
  expect round.eaten == model.eaten and round.will_hold() == model.will_hold()
  expect round.stretch == model.stretch
  match round.outcome {
    :building => expect model.ending == "" and round.gap() == model.to_go()
    :short => expect model.ending == "short" and round.gap() == model.to_go()
    :missed(collapse) => expect model.ending == "missed" and model.joint == collapse.joint
    :overloaded(collapse) => expect model.ending == "tipped" and model.joint == collapse.joint
    :fed => expect model.ending == "clean"
  }
}

test "any banquet goes as the slow model's does" (slacks: [Slack; 14]) {
  set_time_limit(120s)
  compare_with_model(slacks)
}

test "so does a flawless one with a single greedy drop" {
  set_time_limit(120s)
  var slacks: [Slack; 14] = [0; 14]
  slacks[each(0..14)] = each(-1, -2, -3)
  compare_with_model(slacks)
}

test "so does every last drop under the towers that end near a lettuce" {
  places = each(runs_out, stretches_to_a_clean_plate, tips_at_a_stretch, dares_not_stretch)
  var model = Model {}
  for x in places[..13] { model = model.after(x) }
  for last in -230..-90 {
    expect_same(banquet_after(places[..13] + [last]), model.after(last))
  }
}
