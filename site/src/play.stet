// A round as it unfolds in time. The rules settle a drop at once, and these phases act it out. So
// what's `shown` here may be behind what the round has already.
import ./balance { Load, load_of, stands }
import ./garden { Lettuce }
import ./level { Level, Stretch, banquet_lettuces }
import ./round { Footing, Round }
import ./stroll { Step, Stroll }
import ./tower { Collapse, lean_of }
import ./turtle { Placed }

const ending_seconds = 1.3

pub type Phase =
  | strolling
  | dropping(from: Step)
  | carrying  // The new turtle walks on, until the balance point is back under the crane.
  | lifting
  | stretching  // The neck goes out, for a lettuce that's only just out of reach.
  | biting
  | retracting  // The neck comes back in, with the lettuce.
  | swallowing
  | serving  // The moon lets down a banquet's next lettuce, and the tower is carried on.
  | ending   // The tower falls or doesn't, and the player gets a moment to watch.
  | over

// How long a phase lasts, unless it waits for the player.
table duration(phase: Phase) -> F64? {
  :dropping(_) => 0.16
  :carrying    => 0.8
  :lifting     => 0.9
  :stretching  => 0.8
  :biting      => 0.7
  :retracting  => 0.3
  :swallowing  => 0.3
  :serving     => 0.5
  :ending      => ending_seconds
  else         => none
}

// How a drop went. `gain` is how much further the tower leans for it, before any swallow. It was
// perfect if a centimeter more would have been too much.
pub data Landing { footing: Footing, gain: Int, is_perfect: Bool }

pub type Play {
  pub readonly round: Round,
  pub readonly pace: F64,
  pub readonly phase: Phase = :strolling,
  pub readonly seconds: F64 = 0.0,  // Since the phase began.
  pub readonly landing: Landing? = none,
  pub readonly swallows_shown: Size = 0,  // It catches up with the round's `eaten`.
}
  // The count never runs ahead of the round's, and catches up before the next drop or the end.
  claim @swallows_shown <= @round.eaten
  claim if @phase is :strolling | :lifting | :ending | :over or @round.outcome is :missed(_) {
    @swallows_shown == @round.eaten
  }
  claim if @phase is not :ending | :over { @swallows_shown < banquet_lettuces }
  // A turtle only strolls while the round can take another drop.
  claim if @phase is :strolling | :lifting { @round.outcome == :building }
  claim if @phase is :stretching | :retracting { @round.stretch_after(@swallows_shown) > 0 }
  // A tower that missed is never carried, only a lettuce that's reached is bitten, only a
  // banquet's is swallowed, and no round is cut short.
  claim if @phase is :carrying | :serving { @round.outcome is not :missed(_) }
  claim if @phase is :stretching | :biting | :retracting | :swallowing {
    @swallows_shown < @round.eaten or @round.outcome is :fed | :overloaded(_)
  }
  claim if @phase is :retracting | :swallowing | :serving { @round.level.is_banquet }
  claim if @phase is :ending | :over { @round.outcome != :building }
  // Whatever is done to a play, its level and pace stay, and no earlier placement shifts.
  claim every method {
    earlier = old @round.tower.stack
    @round.level == old @round.level
      and identical(@pace, old @pace)
      and @round.tower.stack.size >= earlier.size
      and @round.tower.stack[..earlier.size] == earlier
  }

pub fn Play.new(level: Level, pace: F64) -> Play {
  claim result.round.level == level and identical(result.pace, pace)
  claim result.phase == :strolling and result.round.tower.stack.size == 1

  Play { round: Round(level), pace }
}

pub fn play_for(lettuce: Lettuce) -> Play {
  claim result.round.level == lettuce.level() and identical(result.pace, lettuce.pace)

  Play(lettuce.level(), lettuce.pace)
}

// How far through its phase the play is, from 0 to 1.
pub fn Play.progress(self) -> F64 { min(@seconds / (duration(@phase) else return 1.0), 1.0) }

// Where a stack balances, in the tower's own measure. That's where the plumb line hangs.
pub fn balance_point(stack: [Placed], extra: Load) -> F64 {
  load = load_of(stack, extra)
  F64(load.moment) / F64(load.weight)
}

pub fn Play.walker(self) -> Step { Stroll(@round.waiting()[0], @pace).step_at(@seconds) }

// The whole number at which the walker would take the tower. It's rounded toward the plumb line,
// so a flat that's drawn under the line is never judged a miss.
fn Play.spot(self) -> Int {
  claim is_fair(result, @walker().x, balance_point(@round.tower.stack, @round.tower.swallowed))

  round_toward_line(@walker().x, balance_point(@round.tower.stack, @round.tower.swallowed))
}

fn round_toward_line(x: F64, line: F64) -> Int {
  claim is_fair(result, x, line)

  exact = x + line
  (if x < 0.0 { exact.ceil() } else { exact.floor() }).to_int_clamped()
}

// A turtle that's `x` from a plumb line at `line` is moved by a centimeter at most, and never away
// from the line. The thousandths allow for the rounding of floats, which is far finer within 10 km.
spec fn is_fair(spot: Int, x: F64, line: F64) -> Bool {
  moved = F64(spot) - line - x
  if x.abs() <= 1e6 and line.abs() <= 1e6 {
    if x < 0.0 { -0.001 <= moved <= 1.001 } else { -1.001 <= moved <= 0.001 }
  } else {
    true
  }
}

// What a press would come to right now, or none if it would do nothing.
pub fn Play.footing(self) -> Footing? {
  claim (result is none) == (@phase != :strolling)
  claim if result is some(footing) { footing == @round.footing(@spot()) }

  if @phase == :strolling { @round.footing(@spot()) } else { none }
}

pub fn Play.press(edit self) {
  claim if old @phase != :strolling { identical(self, old self) }
  claim if old @phase == :strolling { @phase is :dropping(_) }

  // It makes just one drop, where the walker is, and moves no earlier turtle.
  claim if old @phase == :strolling {
    under = Placed { turtle: old @round.waiting()[0], x: (old self).spot() }
    if @round.outcome is :missed(collapse) {
      collapse.stack == old @round.tower.stack + [under]
        and @round.tower.stack == old @round.tower.stack
    } else {
      @round.tower.stack == old @round.tower.stack + [under]
    }
  }

  // What comes of it is what the bob warned of, and the note on the landing says so.
  claim if (old self).footing() is some(warning) {
    (@round.outcome is :missed(_)) == (warning == :off)
      and @landing?.footing == warning
      and @landing?.gain
        == lean_of(@round.tower.stack, old @round.tower.swallowed) - old @round.tower.lean()
      and @landing?.is_perfect
        == (warning == :firm and (old @round).footing((old self).spot() - 1) != :firm)
  }

  claim if (old self).footing() is some(warning) {
    if @round.level.is_banquet {
      held = (old @round).will_hold()
      if warning == :shaky { @round.will_hold() < held } else { @round.will_hold() == held }
    } else {
      stands(@round.tower.stack, @round.next_bite())
        == (stands(old @round.tower.stack, @round.next_bite()) and warning != :shaky)
    }
  }

  if @phase != :strolling { return }
  (from, spot) = (@walker(), @spot())
  (footing, lean) = (@round.footing(spot), @round.tower.lean())
  is_perfect = footing == :firm and @round.footing(spot - 1) != :firm
  @phase = :dropping(from)
  @seconds = 0.0
  @round.drop(spot)
  gain = lean_of(@round.tower.stack, @round.level.belly(@swallows_shown)) - lean
  @landing = Landing { footing, gain, is_perfect }
}

// Lets time pass, and returns true if that began a new phase.
pub fn Play.advance(edit self, seconds: F64) -> Bool {
  // Only a press changes the tower.
  claim identical(@round, old @round)

  // A turtle strolls for as long as the player likes, and a finished round stays finished.
  claim result == not identical(@phase, old @phase)
  claim if old @phase is :strolling | :over { not result }

  // A round never skips the bite that ends it.
  claim if result and @phase == :ending and @round.stars().has_reached { old @phase == :biting }
  claim if result and @phase == :ending and @round.outcome is :fed | :overloaded(_) {
    old @phase is :biting | :swallowing
  }

  // The count goes up one at a time, and only by a bite and then a swallow.
  claim @swallows_shown == old @swallows_shown
    or (result and old @phase == :swallowing and @swallows_shown == old @swallows_shown + 1)
  claim if result and @phase == :swallowing {
    old @phase == if @stretch() > 0 { :retracting } else { :biting }
  }

  // A neck that stretches goes out before its bite, and comes in only after it.
  claim if result and @phase == :biting { (old @phase == :stretching) == (@stretch() > 0) }
  claim if result and @phase == :retracting { old @phase == :biting }

  @seconds += seconds
  if @seconds < (duration(@phase) else return false) { return false }
  next = @next_phase()
  if @phase == :swallowing and @swallows_shown < @round.eaten { @swallows_shown += 1 }
  @phase = next
  @seconds = 0.0
  true
}

fn Play.next_phase(self) -> Phase {
  match (@phase, @round.outcome) {
    (:dropping(_), :missed(_)) => :ending
    (:dropping(_), _) => :carrying
    (:carrying | :serving, _) if @stretch() > 0 => :stretching
    (:carrying | :serving, _) if @gap_shown() == 0 => :biting
    (:carrying | :serving, :building) => :lifting
    (:carrying | :serving, _) => :ending
    (:lifting, _) => :strolling
    (:stretching, _) => :biting
    (:biting, _) if not @can_swallow() => :ending
    (:biting, _) => if @stretch() > 0 { :retracting } else { :swallowing }
    (:retracting, _) => :swallowing
    (:swallowing, _) if @swallows_shown < @round.eaten and @swallows_shown + 1 < banquet_lettuces =>
      :serving
    (:swallowing, _) => :ending
    else => :over
  }
}

// Whether the lettuce that's been bitten goes down. The tower may still fall once it has.
fn Play.can_swallow(self) -> Bool {
  @round.level.is_banquet
    and (@swallows_shown < @round.eaten
      or @round.outcome == :fed
      or @round.bears_bite(@swallows_shown, stretch: @stretch()))
}

// How far the neck goes out for the lettuce that's in sight.
pub fn Play.stretch(self) -> Stretch { @round.stretch_after(@swallows_shown) }

// The way to the lettuce that's in sight, which the round may have eaten already.
pub fn Play.gap_shown(self) -> Int {
  claim if result != 0 {
    result > 0
      and lean_of(@round.tower.stack, @round.level.belly(@swallows_shown)) + result
        == (@swallows_shown + 1) * @round.level.distance
  }

  if @stretch() > 0 and @phase is :dropping(_) | :carrying | :serving { return @stretch() }
  if @swallows_shown < @round.eaten { 0 } else { @round.gap() }
}

// How long ago the round's ending began, or none if it hasn't.
pub fn Play.since_ending(self) -> F64? {
  match @phase {
    :ending => @seconds
    :over => ending_seconds + @seconds
    else => none
  }
}

// Whether the top turtle has taken the lettuce off the moon's line yet.
pub fn Play.has_bitten(self) -> Bool {
  // It's never handed a lettuce that it didn't reach, and has every one that it did, even in a
  // fall.
  spec has_reached = @swallows_shown < @round.eaten or @round.gap() == 0
  claim if result { has_reached }
  claim if @phase is :biting | :retracting | :swallowing | :ending | :over and has_reached {
    result
  }

  @phase is :biting | :retracting | :swallowing | :ending | :over and @gap_shown() == 0
}

// How much of its stretch the neck is out by, from 0 to 1. It stays out if the bite tips the tower.
pub fn Play.extension(self) -> F64 {
  match @phase {
    :stretching => @progress()
    :biting => 1.0
    :retracting => 1.0 - @progress()
    :ending | :over if not @can_swallow() => 1.0
    else => 0.0
  }
}

// How far a bitten lettuce has gone from the mouth to the middle, from 0 to 1.
pub fn Play.gulp(self) -> F64 {
  match @phase {
    :swallowing => @progress()
    :ending | :over if @can_swallow() => 1.0
    else => 0.0
  }
}

pub fn Play.collapse(self) -> Collapse? {
  claim (result is none) == (@round.outcome is :building | :short | :fed)
  claim if result is some(collapse) {
    @round.outcome == :missed(collapse) or @round.outcome == :overloaded(collapse)
  }

  match @round.outcome {
    :missed(collapse) | :overloaded(collapse) => collapse
    else => none
  }
}
