// The most stars that the player has won for each lettuce. This is what's saved.
import json { Json }
import ./garden { Lettuce }
import ./round { Round }

pub type StarCount = Int where 0 <= it <= 3

pub type Records { stars: Map<Text, StarCount> = Map() }
  // Nothing that's done to the records costs the player a star.
  claim every method {
    every id, best in old @stars { @best(id) >= best }
  }

pub Records is Json

pub fn Records.new() -> Records {
  claim result.stars.is_empty()

  Records {}
}

pub fn Records.best(self, id: Str) -> StarCount {
  claim if @stars.has(id) { @stars.get(id) == result } else { result == 0 }

  @stars.get(id) else 0
}

// This takes the round and not a number, so that only stars that were won can be recorded.
pub fn Records.add(edit self, id: Str, round: Round) {
  // A worse round never costs the player a star, and no round changes another lettuce's.
  claim @best(id) == max(round.stars().count(), (old self).best(id))
  claim every other: Text { other == id or @best(other) == (old self).best(other) }
  claim if round.level.is_banquet { identical(self, old self) }

  stars = round.stars().count()
  if stars > @best(id) { @stars[id] = stars }
}

// Where a returning player carries on.
pub fn Records.first_unreached(self) -> Lettuce? {
  spec reached = garden.lettuces.map(lettuce => @best(lettuce.id) > 0)
  claim (result is none) == not reached.has(false)
  claim if reached.find(false) is some(first) { result?.id == garden.lettuces[first].id }

  garden.lettuces.first_where(lettuce => @best(lettuce.id) == 0)
}
