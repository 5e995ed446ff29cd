// The game that's open, what its plan will come to, and its history. The other files here change it
// only through the functions below.
import extra/undo
import ../../puzzles/book
import ../../puzzles/odd_jobs
import ../../puzzles/open_works
import ../../puzzles/place { Place }
import ../../puzzles/puzzle { Puzzle }
import ../../rules/fault { first_fault }
import ../../rules/marked { Marked }
import ../saves

// What Undo brings back. An attempt is forfeit if its solution was shown on an earlier visit.
pub data Attempt { marked: Marked, is_forfeit: Bool = false }

pub data Game { puzzle: Puzzle, attempt: Attempt, history: undo.History<Attempt> }

pub var place = saves.last_open()
pub var puzzle = puzzle_at(@place)
pub var attempt = first_attempt(@puzzle)
pub var history = new_history()

pub live shift = @attempt.marked.shift
pub live mark = @attempt.marked.mark
pub live future = @shift.preview()
pub live stall = @future.stall() else @future.works.blockage()
pub live fault = first_fault(@shift, @future)

// The works on which an addition to the plan would act.
pub live ahead = if @mark is none { @future.works } else { @attempt.marked.ahead() }

// ## Opening a game

pub fn random_seed() -> Int { Random.below(1_000_000) }

pub fn puzzle_at(place: Place) -> Puzzle {
  match place {
    :open_works => open_works.puzzle(random_seed())
    :docket(index) => book.dockets[index].puzzle()
    :odd_job(number) => odd_jobs.puzzle(number)
  }
}

pub fn first_attempt(puzzle: Puzzle) -> Attempt { Attempt { marked: Marked(puzzle.start) } }

fn new_history() -> undo.History<Attempt> { undo.History<Attempt>.new(max_steps: 200) }

pub fn Game.new(puzzle: Puzzle) -> Game {
  Game { puzzle, attempt: first_attempt(puzzle), history: new_history() }
}

pub fn as_it_stands() -> Game {
  Game { puzzle: @puzzle, attempt: @attempt, history: @history }
}

pub fn open(place: Place, take game: Game) {
  (@place, @puzzle, @attempt, @history) = (place, game.puzzle, game.attempt, game.history)
}

// Goes on from an attempt that was saved, which Undo can't reach back past.
pub fn take_up(take attempt: Attempt) {
  @attempt = attempt
  @history.clear()
}

// ## Changing it

// Makes a change that can be undone.
pub fn revise<E>(make: fn(edit Attempt) fails E) fails E {
  before = copy @attempt
  make(edit @attempt)
  record_if_changed(before)
}

// Makes a change that's no step to undo, as when the mark is moved or the pump makes a beat.
pub fn adjust<T>(make: fn(edit Marked) -> T) -> T { make(edit @attempt.marked) }

// Where the mark stands is no part of the game, so moving it is no change.
pub fn record_if_changed(take before: Attempt) -> ignorable Bool {
  has_changed =
    @attempt.marked.shift != before.marked.shift or @attempt.is_forfeit != before.is_forfeit
  if has_changed { @history.record(before) }
  has_changed
}

pub fn step_back() { @history.undo(edit @attempt) }

pub fn step_forward() { @history.redo(edit @attempt) }
