// The most lettuces that the player has eaten at a banquet. It's saved apart from the stars.
import json { Json }
import ./level { banquet_lettuces }
import ./round { Round }

type Score = Int where 0 <= it <= banquet_lettuces

pub type Best { pub readonly eaten: Score = 0 }
  // Nothing that's done to the best lowers it.
  claim every method { @eaten >= old @eaten }

pub Best is Json

pub fn Best.new() -> Best {
  claim result.eaten == 0

  Best {}
}

// This takes the round and not a number, so that only a score that was earned can be recorded.
pub fn Best.add(edit self, round: Round) {
  claim @eaten == if round.level.is_banquet { max(old @eaten, round.eaten) } else { old @eaten }

  if round.eaten > @eaten { @eaten = round.eaten }
}
