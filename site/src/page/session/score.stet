// Whether the game is solved, and the stars that it earns.
import ../../puzzles/place { Place }
import ../../puzzles/puzzle { Stars, stars_for }
import ../ledger
import ./autosave
import ./game
import ./pump

// The places whose solutions have been shown on this visit.
var solutions_seen = Set<Place>()

pub live par = game.puzzle.par()
pub live is_solved = pump.is_idle and game.shift.works.are_orders_filled()
pub live has_seen_solution = game.attempt.is_forfeit or @solutions_seen.has(game.place)

pub live stars: Stars = if @par is some(par) and @is_solved and not @has_seen_solution {
  stars_for(game.shift.works.strokes.size, par)
} else {
  0
}

pub fn note_solution_seen() { @solutions_seen.add(game.place) }

task keep_score {
  restart on game.place, @stars

  // Saving may find that another tab has shown the solution.
  autosave.save_if_changed()
  if game.place is :docket(_) and @stars > 0 { ledger.record(game.puzzle.title, @stars) }
}
