// The game that's being played, and the pump that runs it.
import extra/sortable { Move }
import extra/undo
import widgets/toasts
import ../puzzles/book
import ../puzzles/odd_jobs
import ../puzzles/open_works
import ../puzzles/place { Place }
import ../puzzles/puzzle { Puzzle, Stars, stars_for }
import ../puzzles/saved_game { SavedGame }
import ../rules/controls
import ../rules/fault { first_fault }
import ../rules/foreman { Foreman }
import ../rules/grid { Cell }
import ../rules/laying { Sketch }
import ../rules/marked { Addition, Marked, TooLong }
import ../rules/shift { Shift }
import ../rules/works { Stall, Stroke }
import ./chimes
import ./ledger
import ./saves
import ./words

const stroke_ms = 520.0
const turn_ms = 350.0
const seeds = 1_000_000

// What Undo brings back. An attempt is forfeit if its solution was shown on an earlier visit.
pub data Attempt { marked: Marked, is_forfeit: Bool = false }

pub var place = saves.last_open()
pub var puzzle = puzzle_at(@place)
var attempt = Attempt { marked: Marked(@puzzle.start) }
pub var history = new_history()
pub var foreman: Foreman? = none
pub var is_running = false
pub var is_fast = false
var solutions_seen = Set<Place>()

// A held step's place is a count of the steps before it, so the plan has to stand still under it.
pub var is_step_held = false

// A run that the player starts is one step of the history. This holds until the first beat that
// changes anything, which records that step.
var is_new_run = false

// The works make a stroke all at once, and it's then shown while `progress` goes from 0.0 to 1.0.
pub var stroke: Stroke? = none
pub var progress = 1.0

pub live shift = @attempt.marked.shift
pub live mark = @attempt.marked.mark
pub live future = @shift.preview()
pub live stall = @future.stall() else @future.works.blockage()
pub live fault = first_fault(@shift, @future)

pub live has_work = @foreman is not none or not @shift.plan.steps.is_empty()
live is_foreman_at_work = @foreman is not none and @is_running
pub live is_idle = not @is_running and @stroke is none
pub live is_solved = @is_idle and @shift.works.are_orders_filled()
pub live can_mark = not @shift.plan.steps.is_empty() and not @is_foreman_at_work
pub live can_repeat = @can_mark and @mark != 0
pub live is_looking_ahead = @is_idle and @mark is not none

// The works on which an addition to the plan would act.
pub live ahead = if @mark is none { @future.works } else { @attempt.marked.ahead() }
pub live shown_works = if @is_looking_ahead { @ahead } else { @shift.works }

pub live par = @puzzle.par()
pub live has_seen_solution = @attempt.is_forfeit or @solutions_seen.has(@place)

pub live stars: Stars = if @par is some(par) and @is_solved and not @has_seen_solution {
  stars_for(@shift.works.strokes.size, par)
} else {
  0
}

// The foreman refills the tanks when he ships the rolls, so he mustn't work at a puzzle.
tested claim if @foreman is not none { @place == :open_works }

// He plans as he goes, so there's no fixed place in his plan to mark.
tested claim if @is_foreman_at_work { @mark is none }

// The button only says "Pause" while the pump is really running.
tested claim if @is_running { run_pump.running }

task keep_score {
  restart on @place, @stars

  // Saving may find that another tab has shown the solution.
  save_if_changed()
  if @place is :docket(_) and @stars > 0 { ledger.record(@puzzle.title, @stars) }
}

// ## Saving

live saved_form = SavedGame {
  shift: @shift,
  has_foreman: @is_foreman_at_work,
  is_forfeit: @has_seen_solution,
}

// The game as it was when it was opened or last saved. Only a change to it is saved, so a tab
// that's merely open never writes over another's.
var kept = @saved_form

task keep_game {
  restart on @saved_form

  save_if_changed()
}

fn save_if_changed() {
  if @saved_form != @kept { save_as_played() }
}

// Only playing a job may push another out.
fn save_as_played() {
  save_without_counting()
  saves.count_as_played(@place)
}

// This doesn't count as playing the game, so it drops no odd job.
fn save_without_counting() {
  if saves.was_solution_shown(@place) { @solutions_seen.add(@place) }
  @kept = @saved_form
  saves.store_game(@place, @puzzle, @kept)

  // A pump may be running in a tab that the player has left.
  if not @is_running { saves.set_last_open(@place) }
}

// Takes up the game that's saved for this place, unless this tab has it already.
fn catch_up() {
  saved = saves.take_news(@place, @puzzle) else return
  halt()
  @attempt = Attempt { marked: Marked(saved.shift), is_forfeit: saved.is_forfeit }
  @history.clear()
  if saved.has_foreman { call_foreman(:game) }
  @kept = @saved_form
}

// ## Choosing what to play

// A game that the player has left waits on the shelf, with its history, until they come back.
data Game { puzzle: Puzzle, attempt: Attempt, history: undo.History<Attempt>, has_foreman: Bool }

var shelf = Map<Place, Game>()

fn new_history() -> undo.History<Attempt> { undo.History<Attempt>.new(max_steps: 200) }

fn puzzle_at(place: Place) -> Puzzle {
  match place {
    :open_works => open_works.puzzle(Random.below(seeds))
    :docket(index) => book.dockets[index].puzzle()
    :odd_job(number) => odd_jobs.puzzle(number)
  }
}

fn new_game(place: Place, puzzle: Puzzle) -> Game {
  Game {
    puzzle,
    attempt: Attempt { marked: Marked(puzzle.start) },
    history: new_history(),
    has_foreman: place == :open_works,
  }
}

task open_for_the_day { enter(@place, new_game(@place, @puzzle)) }

pub fn go_to(place: Place) {
  claim never uses saves.count_as_played

  clear_mark()
  has_foreman = @is_foreman_at_work
  @shelf[@place] = Game { puzzle: @puzzle, attempt: @attempt, history: @history, has_foreman }
  enter(place, @shelf.swap_remove(place) else new_game(place, puzzle_at(place)))
}

fn enter(place: Place, take game: Game) {
  halt()
  (@place, @puzzle, @attempt, @history) = (place, game.puzzle, game.attempt, game.history)
  if game.has_foreman { call_foreman(:game) }
  @kept = @saved_form
  catch_up()
  saves.set_last_open(place)

  // The shelf may still have an odd job that's too old to be saved.
  if not saves.has(place) and @shift != @puzzle.start { save_without_counting() }
}

pub fn start_over() {
  halt()
  beginning = Attempt { marked: Marked(@puzzle.start) }
  revise((edit attempt) => attempt = copy beginning)
  if @place == :open_works { call_foreman(:game) }
}

// The numbers of the odd jobs that the player has begun, and left with orders to fill.
pub fn unfinished_jobs() -> List<Int> {
  var is_unfinished = Map<Int, Bool>()
  for place, game in @shelf {
    :odd_job(number) = place else continue
    is_unfinished[number] =
      odd_jobs.is_unfinished(game.attempt.marked.shift, can_undo: game.history.can_undo())
  }

  // A save that this tab hasn't had yet is newer than the shelf, and comes with no history.
  for (number, shift) in saves.news_of_jobs() {
    is_unfinished[number] = odd_jobs.is_unfinished(shift, can_undo: false)
  }

  is_unfinished.keys()
    .filter(number => is_unfinished[number] and @place != :odd_job(number))
    .sorted()
}

// After the last puzzle in the book, there are odd jobs for ever.
pub fn go_on() {
  go_to(match @place {
    :docket(index) if index + 1 < book.dockets.size => :docket(index + 1)
    :odd_job(number) => :odd_job(number + 1)
    else => any_odd_job()
  })
}

pub fn any_odd_job() -> Place { :odd_job(1 + Random.below(999)) }

pub fn show_solution() {
  solution = @puzzle.solution else return
  halt()
  rework((edit shift) => shift = copy solution)
  @solutions_seen.add(@place)
  saves.count_showing(@place)

  // This may be no change here, when another tab has saved a game that isn't forfeit.
  save_as_played()
}

// ## Moving the mark

pub fn put_mark(position: Int) {
  if not @can_mark { return }
  pause_at_once()
  @attempt.marked.put_mark(position)
}

pub fn mark_after(id: Int) {
  index = @shift.plan.steps.find_where(step => step.id == id) else return
  put_mark(@shift.plan.start_of(index + 1))
}

pub fn mark_earlier() {
  put_mark(@mark.map(mark => mark - 1) else @shift.plan.length())
}

pub fn mark_later() { put_mark(@mark.map(mark => mark + 1) else 0) }

// A pump that was running to the mark mustn't go on past it.
pub fn clear_mark() {
  if @mark is none { return }
  pause_at_once()
  @attempt.marked.clear_mark()
}

// ## Planning

// Where the mark stands is no part of the game.
fn has_changed_since(before: Attempt) -> Bool {
  @attempt.marked.shift != before.marked.shift or @attempt.is_forfeit != before.is_forfeit
}

// Makes a change that can be undone.
fn revise<E>(make: fn(edit Attempt) fails E) fails E {
  before = copy @attempt
  make(edit @attempt)
  if has_changed_since(before) { @history.record(before) }
}

// Makes a change that can be undone, and that clears the mark.
fn rework<E>(make: fn(edit Shift) fails E) fails E {
  if @mark is not none { pause_at_once() }
  revise((edit attempt) => attempt.marked.rework(make))
}

// Takes over from the foreman and adds to the plan, or says why that can't be done.
pub fn add(addition: Addition) {
  dismiss_foreman(if @mark is none { :added_at_end } else { :added_at_mark })
  _ = try_adding(addition)
}

// A foreman who's paused leaves his plan to be repeated, and he stays if that's refused.
pub fn repeat() {
  if @can_repeat and try_adding(:repeat) { dismiss_foreman(:repeated) }
}

fn try_adding(addition: Addition) -> Bool {
  revise((edit attempt) => attempt.marked.add(addition)) catch refusal {
    reason = match refusal {
      Stall(stall) => words.explain(stall)
      TooLong(_) => words.too_long
    }

    toasts.show(reason, kind: :warning)
    return false
  }

  true
}

pub fn set_step_held(is_held: Bool) { @is_step_held = is_held }

pub fn reorder(move: Move<Int>) {
  dismiss_foreman(:reordered)
  rework((edit shift) => move.apply(edit shift.plan.steps, step => step.id))
}

pub fn shorten(id: Int) {
  index = @shift.plan.steps.find_where(step => step.id == id) else return
  remove_before(@shift.plan.start_of(index + 1))
}

pub fn take_back() { remove_before(@mark else @shift.plan.length()) }

fn remove_before(position: Int) {
  if position == 0 { return }
  dismiss_foreman(:shortened)
  revise((edit attempt) => attempt.marked.remove(position - 1))
}

pub fn undo() {
  if not @history.can_undo() { return }
  halt()
  @history.undo(edit @attempt)
}

pub fn redo() {
  if not @history.can_redo() { return }
  halt()
  @history.redo(edit @attempt)
}

// ## The foreman

// Every way in which he comes to leave. He takes his plan with him if what the player asks for
// should come next, and leaves it if the player is working on that plan.
pub table Leaving | takes_plan: Bool {
  switched_off    | true
  added_at_end    | true
  added_at_mark   | false
  repeated        | false
  reordered       | false
  shortened       | false
  pumped_to_mark  | false
  game_replaced   | false
}

// His plan is all that's in the strip, including any steps that the player had put there.
pub fn dismiss_foreman(leaving: Leaving) {
  claim @foreman is none

  if @foreman is none { return }
  @foreman = none
  if leaving.takes_plan {
    @is_running = false
    rework((edit shift) => shift.plan.steps.clear())
  }
}

// The player's switch calls him, and a game that opens or starts over finds him at work.
pub fn call_foreman(starter: Starter) {
  clear_mark()
  @foreman = Foreman(Random.below(seeds))
  start(starter)
}

// ## Laying pipe

pub fn lay(sketch: Sketch) {
  rework((edit shift) => shift.works = sketch.works)
  if sketch.snag is some(snag) { toasts.show(words.excuse(snag), kind: :warning) }
}

pub fn lift(cell: Cell, is_quiet: Bool = false) {
  rework((edit shift) => controls.lift(edit shift, cell)) catch snag {
    if not is_quiet { toasts.show(words.excuse(snag), kind: :warning) }
    return
  }

  // The stroke that's being shown may have gone by way of that piece.
  @stroke = none
}

// ## Pumping

// Who started a run of the pump. One that the player didn't start is no step to undo.
pub type Starter = player | game

fn start(starter: Starter) {
  if @mark is not none { dismiss_foreman(:pumped_to_mark) }
  (@is_running, @is_new_run) = (true, starter == :player)
  run_pump()
}

// A stroke that's under way is still shown to its end.
pub fn toggle_pump() {
  if @is_running { @is_running = false } else if @has_work { start(:player) }
}

// The stroke that's under way isn't shown to its end, so that the mark can be.
fn pause_at_once() { (@is_running, @stroke) = (false, none) }

pub fn set_fast(is_fast: Bool) { @is_fast = is_fast }

fn halt() {
  claim not @is_running and @foreman is none

  dismiss_foreman(:game_replaced)
  (@is_running, @stroke, @progress) = (false, none, 1.0)
}

action run_pump() {
  skip if running

  var last_frame = await Window.next_frame()
  loop {
    while @is_running and @is_step_held { last_frame = await Window.next_frame() }
    if not @is_running or not beat() { break }
    @progress = 0.0
    while @progress < 1.0 {
      // A hidden tab gets no frames, so the gap is limited.
      now = await Window.next_frame()
      elapsed = min(now - last_frame, 250.0) * (if @is_fast { 3.0 } else { 1.0 })
      last_frame = now
      @progress =
        min(@progress + elapsed / (if @stroke is none { turn_ms } else { stroke_ms }), 1.0)
    }
  }

  (@is_running, @stroke) = (false, none)
}

fn beat() -> Bool {
  // A pump that was left running mustn't write over what the player has since done in another tab.
  if not @is_new_run { catch_up() }
  if not @is_running { return false }

  before = copy @attempt
  if edit @foreman is some(foreman) {
    @attempt.marked.rework((edit shift) => {
      open_works.ship_full_rolls(edit shift.works)
      foreman.top_up(edit shift)
    })
  }

  strokes_before = @attempt.marked.shift.works.strokes.size
  has_moved = @attempt.marked.beat()
  @stroke = @attempt.marked.shift.works.strokes.get(strokes_before)
  if @stroke is some(stroke) { chimes.ring(stroke.emerged) }
  if @is_new_run and has_changed_since(before) {
    @history.record(before)
    @is_new_run = false
  }

  has_moved
}
