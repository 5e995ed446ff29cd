// When the game is saved, and when it's taken up from a save. page/saves.stet does the storing.
import ../../puzzles/saved_game { SavedGame }
import ../../rules/marked { Marked }
import ../saves
import ./foreman
import ./game { Attempt }
import ./pump
import ./score

live saved_form = SavedGame {
  shift: game.shift,
  has_foreman: foreman.is_at_work,
  is_forfeit: score.has_seen_solution,
}

// The game as it was when it was opened or last saved, or none until the page has opened one. Only
// a change to it is saved, so a tab that's merely open never writes over another's.
var kept: SavedGame? = none

task keep_game {
  restart on @saved_form

  save_if_changed()
}

pub fn save_if_changed() {
  if @kept is some(kept) and @saved_form != kept { save_as_played() }
}

// Only playing a job may push another out.
pub fn save_as_played() {
  save_without_counting()
  saves.count_as_played(game.place)
}

// This doesn't count as playing the game, so it drops no odd job.
fn save_without_counting() {
  if saves.was_solution_shown(game.place) { score.note_solution_seen() }
  @kept = @saved_form
  saves.store_game(game.place, game.puzzle, @saved_form)

  // A pump may be running in a tab that the player has left.
  if not pump.is_running { saves.set_last_open(game.place) }
}

// Starts to keep a game that has just been opened.
pub fn begin_keeping() {
  @kept = @saved_form
  catch_up()
  saves.set_last_open(game.place)

  // The shelf may still have an odd job that's too old to be saved.
  if not saves.has(game.place) and game.shift != game.puzzle.start { save_without_counting() }
}

// Takes up the game that's saved for this place, unless this tab has it already.
pub fn catch_up() {
  saved = saves.take_news(game.place, game.puzzle) else return
  pump.halt()
  game.take_up(Attempt { marked: Marked(saved.shift), is_forfeit: saved.is_forfeit })
  if saved.has_foreman { foreman.call(:game) }
  @kept = @saved_form
}
