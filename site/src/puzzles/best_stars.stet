// The most stars that each puzzle has had, by its title.
import json { Json }
import ./puzzle { Stars }

pub type Ledger { stars: Map<Text, Stars> = Map() }
  // Nothing takes away a star that the player has earned.
  claim every method {
    every title, earned in old @stars { @stars_of(title) >= earned }
  }

pub Ledger is Json

pub fn Ledger.new() -> Ledger { Ledger {} }

pub fn Ledger.stars_of(self, title: Str) -> Stars { @stars.get(title) else 0 }

pub fn Ledger.record(edit self, title: Str, stars: Stars) {
  claim @stars_of(title) == max((old self).stars_of(title), stars)
  claim every other: Text {
    other == title or @stars_of(other) == (old self).stars_of(other)
  }

  if stars > @stars_of(title) { @stars[title] = stars }
}
