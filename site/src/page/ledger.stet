// The stars that the player has earned, which the browser keeps.
import storage
import ../puzzles/best_stars { Ledger }
import ../puzzles/book
import ../puzzles/puzzle { Stars }
import ./saves

// There are two copies, so that damage to one costs no stars.
live saved = storage.slot("ledger", Ledger(), shows_notice: false)
live spare = storage.slot("spare ledger", Ledger(), shows_notice: false)

pub fn stars_of(title: Str) -> Stars {
  max(@saved.value.stars_of(title), @spare.value.stars_of(title))
}

// The stars are compared with the newest saved ones, since another tab may have just done better.
pub fn record(title: Text, stars: Stars) {
  @saved.change(ledger => ledger.record(title, stars))
  @spare.change(ledger => ledger.record(title, stars))
  if @saved.has_failed or @spare.has_failed { saves.warn_once() }
}

task mend_copies {
  for docket in book.dockets {
    if @saved.value.stars_of(docket.title) != @spare.value.stars_of(docket.title) {
      record(docket.title, stars_of(docket.title))
    }
  }
}
