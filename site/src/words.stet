// What the page says about a play.
import ./garden { Lettuce }
import ./level { banquet_lettuces }
import ./play { Play }
import ./round { Round }
import ./tower { Collapse }
import ./tumble { overshoot }

const sweating = "Someone's sweating. If this tower gets to the lettuce, it won't hold it."
const last_turtle = "This is the last turtle."

// One line of advice, which teaches the game over the first drops.
pub fn advice(play: Play, note: Str) -> Str {
  round = play.round
  if round.outcome != :building { return "" }
  if round.level.is_banquet { return banquet_advice(play, note) }
  if not round.bears_bite(round.eaten) { return sweating }

  match (round.tower.stack.size, round.next_bite().weight > 0) {
    (1, false) => "Tap or press Space when the plumb line is over the flat of the shell."
    (1, true) => "The stripes will bear the tower, but not the lettuce too. Aim just behind them."
    (2 | 3, false) => "The nearer the front tip of the flat, the further the tower leans."
    _ if round.waiting().size == 1 => last_turtle
    else => note
  }
}

fn banquet_advice(play: Play, note: Str) -> Str {
  if play.round.will_hold() == play.swallows_shown { return sweating }

  match play.round.tower.stack.size {
    1 => "One tower has to bear all 18 lettuces. Drop just behind the stripes."
    2 => "There's a lettuce every 10 cm, and each one that's swallowed weighs on the tower."
    3 => "The green keeps the number that this tower will hold, and the stripes lower it."
    _ if play.round.waiting().size == 1 => last_turtle
    else => note
  }
}

pub data Verdict { title: Text, detail: Text }

pub fn verdict(round: Round) -> Verdict? {
  is_banquet = round.level.is_banquet
  title = match round.outcome {
    :building => return none
    :missed(_) => "Turtles overboard!"
    :short => "Out of turtles"
    :overloaded(_) => "One bite too many"
    :fed => if is_banquet { "A clean plate!" } else { "Lunch is served!" }
  }

  Verdict { title, detail: if is_banquet { banquet_detail(round) } else { lettuce_detail(round) } }
}

fn lettuce_detail(round: Round) -> Text {
  match round.outcome {
    :building => panic("the round hasn't ended")
    :missed(collapse) => {
      miss = overshoot(collapse).abs().ceil().to_int_clamped()
      "The tower missed the flat by {miss} cm."
    }
    :short => "The lettuce is still {round.gap()} cm away. Drop nearer the front of each flat."
    :overloaded(collapse) => "You got the lettuce, but it {tipped(collapse)}."
    :fed => "A tower of {round.tower.stack.size} turtles leaned out {round.level.distance} cm."
  }
}

fn banquet_detail(round: Round) -> Text {
  score = "You ate {round.eaten} of {banquet_lettuces} lettuces."
  if round.outcome is :overloaded(collapse) {
    "{score} The last bite {tipped(collapse)}."
  } else {
    score
  }
}

fn tipped(collapse: Collapse) -> Text {
  weight = collapse.stack[collapse.joint].turtle.weight
  "tipped the tower off the turtle that weighs {weight.with_commas()}"
}

// A win or a banquet's score, in a form to paste to a friend.
pub fn boast(lettuce: Lettuce, round: Round) -> Text {
  day = if lettuce.date is some(date) { " of {date}" } else { "" }
  stars = round.stars().count()
  score = if round.level.is_banquet {
    "{round.eaten} of {banquet_lettuces}"
  } else {
    "★".repeat(stars) + "☆".repeat(3 - stars)
  }

  """
    Turtles from Below: {lettuce.name}{day}
    {"🐢".repeat(round.tower.stack.size)}🥬 {score}
    """
}
