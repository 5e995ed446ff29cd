// Moving the mark, and looking ahead to it.
import ./foreman
import ./game
import ./pump

pub live can_mark = not game.shift.plan.steps.is_empty() and not foreman.is_at_work
pub live is_looking_ahead = pump.is_idle and game.mark is not none
pub live shown_works = if @is_looking_ahead { game.ahead } else { game.shift.works }

pub fn put_at(position: Int) {
  if not @can_mark { return }
  pump.pause_at_once()
  game.adjust((edit marked) => marked.put_mark(position))
}

pub fn put_after(id: Int) {
  index = game.shift.plan.steps.find_where(step => step.id == id) else return
  put_at(game.shift.plan.start_of(index + 1))
}

pub fn move_earlier() {
  put_at(game.mark.map(mark => mark - 1) else game.shift.plan.length())
}

pub fn move_later() { put_at(game.mark.map(mark => mark + 1) else 0) }

// A pump that was running to the mark mustn't go on past it.
pub fn clear() {
  if game.mark is none { return }
  pump.pause_at_once()
  game.adjust((edit marked) => marked.clear_mark())
}
