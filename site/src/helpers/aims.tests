// The ways that a player might time a press, for tests that play whole rounds without a page.
import ../play { Play, balance_point }

// The seconds from one frame to the next.
pub const frame = 1.0 / 60.0

pub type Aim =
  | too_early  // A miss, as the turtle sets out.
  | tip        // The very front of the flat, which is shaky if the lettuce has weight.
  | green      // The front of the firm part.
  | back       // As far back as the line ever gets, which is while the turtle turns at the edge.
  | homeward   // The front half of the flat, as the turtle walks back.
  | too_late   // A miss, once it has walked back too far.

// One for each drop, and the last one stands for any further drops.
pub type Aims = List<Aim> where 1 <= it.size <= 14

pub type LettuceIndex = Int where 0 <= it <= 5

// Each aim from start to finish, and then after one good drop, after two careless ones, and under
// the tallest tower that there can be.
pub fn plain_aims() -> List<Aims> {
  var plans = List<Aims>()
  for aim in Aim.all {
    plans.push([aim])
    plans.push([:green, aim])
    plans.push([:back, :tip, aim])
    plans.push(List.filled(10, Aim.back) + [aim])
  }

  plans
}

pub fn is_time_to_press(play: Play, aims: Aims) -> Bool {
  footing = play.footing() else return false
  step = play.walker()
  match aims[min(play.round.tower.stack.size, aims.size) - 1] {
    :too_early => true
    :tip => footing != :off
    :green => footing == :firm
    :back => step.facing < 0.5
    :homeward => step.facing == -1.0 and step.x < -0.5 * F64(play.round.waiting()[0].half_flat)
    :too_late => step.facing == -1.0 and footing == :off
  }
}

// Whether a press would take the walker at this place.
fn is_walker_at(play: Play, place: Int) -> Bool {
  if play.phase != :strolling { return false }
  x = play.walker().x
  exact = x + balance_point(play.round.tower.stack, play.round.tower.swallowed)
  (if x < 0.0 { exact.ceil() } else { exact.floor() }) == F64(place)
}

// Drops the tower at each of these places in turn. Each is measured from the top turtle.
pub fn press_at(edit play: Play, places: [Int]) {
  for place in places {
    while not is_walker_at(play, place) { _ = play.advance(0.01) }
    play.press()
  }
}
