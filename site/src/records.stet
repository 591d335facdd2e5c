// The most stars that the player has won for each lettuce. This is what's saved.
import json { Json }
import ./garden { Lettuce }

pub type StarCount = Int where 0 <= it <= 3

pub data Records { stars: Map<Text, StarCount> = Map() }
Records is Json

pub fn Records.best(self, id: Str) -> StarCount { @stars.get(id) else 0 }

pub fn Records.add(edit self, id: Str, stars: StarCount) {
  // A worse round never costs the player a star, here or on another lettuce.
  claim @best(id) == max(stars, (old self).best(id))
  claim every other, best in old @stars { other == id or @best(other) == best }

  if stars > @best(id) { @stars[id] = stars }
}

// Where a returning player carries on.
pub fn Records.first_unreached(self) -> Lettuce? {
  garden.lettuces.first_where(lettuce => @best(lettuce.id) == 0)
}
