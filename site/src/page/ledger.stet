// The stars that the player has earned, which the browser keeps.
import json { Json }
import storage
import ../puzzles/puzzle { Stars }

// The most stars that each puzzle has had, by its title.
data Ledger { stars: Map<Text, Stars> = Map() }
Ledger is Json

live saved = storage.slot("ledger", Ledger {})

pub fn stars_of(title: Str) -> Stars { @saved.value.stars.get(title) else 0 }

pub fn record(title: Text, stars: Stars) {
  if stars > stars_of(title) { @saved.change(ledger => ledger.stars[title] = stars) }
}
