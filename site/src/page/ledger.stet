// The stars that the player has earned, which the browser keeps.
import storage
import ../puzzles/best_stars { Ledger }
import ../puzzles/puzzle { Stars }
import ./saves

live saved = storage.slot("ledger", Ledger(), shows_notice: false)

pub fn stars_of(title: Str) -> Stars { @saved.value.stars_of(title) }

// The stars are compared with the newest saved ones, since another tab may have just done better.
pub fn record(title: Text, stars: Stars) {
  @saved.change(ledger => ledger.record(title, stars))
  if @saved.has_failed { saves.warn_once() }
}
