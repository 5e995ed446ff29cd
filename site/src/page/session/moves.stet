// The player's changes to the plan and the pipes, each of which can be undone.
import extra/sortable { Move }
import widgets/toasts
import ../../rules/controls
import ../../rules/grid { Cell }
import ../../rules/laying { Sketch }
import ../../rules/marked { Addition, TooLong }
import ../../rules/shift { Shift }
import ../../rules/works { Stall }
import ../saves
import ../words
import ./autosave
import ./foreman
import ./game
import ./marking
import ./pump
import ./score

// Makes a change that can be undone, and that clears the mark.
fn rework<E>(make: fn(edit Shift) fails E) fails E {
  if game.mark is not none { pump.pause_at_once() }
  game.revise((edit attempt) => attempt.marked.rework(make))
}

// ## Planning

pub live can_repeat = marking.can_mark and game.mark != 0

// Takes over from the foreman and adds to the plan, or says why that can't be done.
pub fn add(addition: Addition) {
  foreman.dismiss(if game.mark is none { :added_at_end } else { :added_at_mark })
  _ = try_adding(addition)
}

// A foreman who's paused leaves his plan to be repeated, and he stays if that's refused.
pub fn repeat() {
  if @can_repeat and try_adding(:repeat) { foreman.dismiss(:repeated) }
}

fn try_adding(addition: Addition) -> Bool {
  game.revise((edit attempt) => attempt.marked.add(addition)) catch refusal {
    reason = match refusal {
      Stall(stall) => words.explain(stall)
      TooLong(_) => words.too_long
    }

    toasts.show(reason, kind: :warning)
    return false
  }

  true
}

pub fn reorder(move: Move<Int>) {
  foreman.dismiss(:reordered)
  rework((edit shift) => move.apply(edit shift.plan.steps, step => step.id))
}

pub fn shorten(id: Int) {
  index = game.shift.plan.steps.find_where(step => step.id == id) else return
  remove_before(game.shift.plan.start_of(index + 1))
}

pub fn take_back() { remove_before(game.mark else game.shift.plan.length()) }

fn remove_before(position: Int) {
  if position == 0 { return }
  foreman.dismiss(:shortened)
  game.revise((edit attempt) => attempt.marked.remove(position - 1))
}

pub fn clear_plan() { rework((edit shift) => shift.plan.steps.clear()) }

// ## Laying pipe

pub fn lay(sketch: Sketch) {
  rework((edit shift) => shift.works = sketch.works)
  if sketch.snag is some(snag) { toasts.show(words.excuse(snag), kind: :warning) }
}

pub fn lift(cell: Cell, is_quiet: Bool = false) {
  rework((edit shift) => controls.lift(edit shift, cell)) catch snag {
    if not is_quiet { toasts.show(words.excuse(snag), kind: :warning) }
    return
  }

  // The stroke that's being shown may have gone by way of that piece.
  pump.stop_showing_stroke()
}

// ## Jumping to another state of the game

pub fn undo() {
  if not game.history.can_undo() { return }
  pump.halt()
  game.step_back()
}

pub fn redo() {
  if not game.history.can_redo() { return }
  pump.halt()
  game.step_forward()
}

pub fn start_over() {
  pump.halt()
  beginning = game.first_attempt(game.puzzle)
  game.revise((edit attempt) => attempt = copy beginning)
  if game.place == :open_works { foreman.call(:game) }
}

pub fn show_solution() {
  solution = game.puzzle.solution else return
  pump.halt()
  rework((edit shift) => shift = copy solution)
  score.note_solution_seen()
  saves.count_showing(game.place)

  // This may be no change here, when another tab has saved a game that isn't forfeit.
  autosave.save_as_played()
}
