// Choosing what to play. A game that the player has left waits on the shelf, with its history,
// until they come back.
import ../../puzzles/book
import ../../puzzles/odd_jobs
import ../../puzzles/place { Place }
import ../../puzzles/puzzle { Puzzle }
import ../saves
import ./autosave
import ./foreman
import ./game { Game }
import ./marking
import ./pump

data Shelved { game: Game, has_foreman: Bool }

var games = Map<Place, Shelved>()

fn unplayed(place: Place, puzzle: Puzzle) -> Shelved {
  Shelved { game: Game(puzzle), has_foreman: place == :open_works }
}

task open_for_the_day { enter(game.place, unplayed(game.place, game.puzzle)) }

pub fn go_to(place: Place) {
  claim never uses saves.count_as_played

  marking.clear()
  @games[game.place] = Shelved { game: game.as_it_stands(), has_foreman: foreman.is_at_work }
  enter(place, @games.swap_remove(place) else unplayed(place, game.puzzle_at(place)))
}

fn enter(place: Place, take shelved: Shelved) {
  pump.halt()
  game.open(place, shelved.game)
  if shelved.has_foreman { foreman.call(:game) }
  autosave.begin_keeping()
}

// After the last puzzle in the book, there are odd jobs for ever.
pub fn go_on() {
  go_to(match game.place {
    :docket(index) if index + 1 < book.dockets.size => :docket(index + 1)
    :odd_job(number) => :odd_job(number + 1)
    else => any_odd_job()
  })
}

pub fn any_odd_job() -> Place { :odd_job(1 + Random.below(999)) }

// The numbers of the odd jobs that the player has begun, and left with orders to fill.
pub fn unfinished_jobs() -> List<Int> {
  var is_unfinished = Map<Int, Bool>()
  for place, shelved in @games {
    :odd_job(number) = place else continue
    left = shelved.game
    is_unfinished[number] =
      odd_jobs.is_unfinished(left.attempt.marked.shift, can_undo: left.history.can_undo())
  }

  // A save that this tab hasn't had yet is newer than the shelf, and comes with no history.
  for (number, shift) in saves.news_of_jobs() {
    is_unfinished[number] = odd_jobs.is_unfinished(shift, can_undo: false)
  }

  is_unfinished.keys()
    .filter(number => is_unfinished[number] and game.place != :odd_job(number))
    .sorted()
}
