// What the page says about a play.
import ./balance { highest_failure }
import ./garden { Lettuce }
import ./play { Play }
import ./round { Round }
import ./tumble { overshoot }

// One line of advice, which teaches the game over the first drops.
pub fn advice(play: Play, note: Str) -> Str {
  round = play.round
  if round.outcome != :building { return "" }
  if highest_failure(round.tower.stack, round.next_bite()) is not none {
    return "Someone's sweating. If this tower gets to the lettuce, it won't hold it."
  }

  match (round.tower.stack.size, round.next_bite().weight > 0) {
    (1, false) => "Tap or press Space when the plumb line is over the flat of the shell."
    (1, true) => "The stripes will bear the tower, but not the lettuce too. Aim just behind them."
    (2 | 3, false) => "The nearer the front tip of the flat, the further the tower leans."
    _ if round.waiting().size == 1 => "This is the last turtle."
    else => note
  }
}

pub data Verdict { title: Text, detail: Text }

pub fn verdict(round: Round) -> Verdict? {
  match round.outcome {
    :building => none
    :missed(collapse) => {
      miss = overshoot(collapse).abs().ceil().to_int_clamped()
      Verdict { title: "Turtles overboard!", detail: "The tower missed the flat by {miss} cm." }
    }
    :short => Verdict {
      title: "Out of turtles",
      detail: "The lettuce is still {round.gap()} cm away. Drop nearer the front of each flat.",
    }
    :overloaded(collapse) => {
      weight = collapse.stack[collapse.joint].turtle.weight.with_commas()
      Verdict {
        title: "One bite too many",
        detail: "You got the lettuce, but it tipped the tower off the turtle that weighs {weight}.",
      }
    }
    :fed => Verdict {
      title: "Lunch is served!",
      detail: "A tower of {round.tower.stack.size} turtles leaned out {round.level.distance} cm.",
    }
  }
}

// A win, in a form to paste to a friend.
pub fn boast(lettuce: Lettuce, round: Round) -> Text {
  day = if lettuce.date is some(date) { " of {date}" } else { "" }
  stars = round.stars().count()
  """
    Turtles from Below: {lettuce.name}{day}
    {"🐢".repeat(round.tower.stack.size)}🥬 {"★".repeat(stars)}{"☆".repeat(3 - stars)}
    """
}
