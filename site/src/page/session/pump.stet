// The pump, which carries out the plan one beat at a time.
import ../../rules/works { Stroke }
import ../chimes
import ./autosave
import ./foreman
import ./game

const stroke_ms = 520.0
const turn_ms = 350.0

pub var is_running = false
pub var is_fast = false

// A held step's place is a count of the steps before it, so the plan has to stand still under it.
pub var is_step_held = false

// A run that the player starts is one step of the history. This holds until the first beat that
// changes anything, which records that step.
var is_new_run = false

// The works make a stroke all at once, and it's then shown while `progress` goes from 0.0 to 1.0.
pub var stroke: Stroke? = none
pub var progress = 1.0

pub live has_work = foreman.on_duty is not none or not game.shift.plan.steps.is_empty()
pub live is_idle = not @is_running and @stroke is none

// The button only says "Pause" while the pump is really running.
tested claim if @is_running { run.running }

pub fn set_fast(is_fast: Bool) { @is_fast = is_fast }

pub fn set_step_held(is_held: Bool) { @is_step_held = is_held }

// ## Starting and stopping

// Who started a run of the pump. One that the player didn't start is no step to undo.
pub type Starter = player | game

pub fn start(starter: Starter) {
  if game.mark is not none { foreman.dismiss(:pumped_to_mark) }
  (@is_running, @is_new_run) = (true, starter == :player)
  run()
}

pub fn toggle() {
  if @is_running { pause() } else if @has_work { start(:player) }
}

// A stroke that's under way is still shown to its end.
pub fn pause() { @is_running = false }

// The stroke that's under way isn't shown to its end, so that the mark can be.
pub fn pause_at_once() { (@is_running, @stroke) = (false, none) }

pub fn stop_showing_stroke() { @stroke = none }

// Stops everything, ahead of a jump to another game, or to another state of this one.
pub fn halt() {
  claim not @is_running and foreman.on_duty is none

  foreman.dismiss(:game_replaced)
  (@is_running, @stroke, @progress) = (false, none, 1.0)
}

// ## Running

action run() {
  skip if running

  var last_frame = await Window.next_frame()
  loop {
    while @is_running and @is_step_held { last_frame = await Window.next_frame() }
    if not @is_running or not beat() { break }
    @progress = 0.0
    while @progress < 1.0 {
      // A hidden tab gets no frames, so the gap is limited.
      now = await Window.next_frame()
      elapsed = min(now - last_frame, 250.0) * (if @is_fast { 3.0 } else { 1.0 })
      last_frame = now
      @progress =
        min(@progress + elapsed / (if @stroke is none { turn_ms } else { stroke_ms }), 1.0)
    }
  }

  pause_at_once()
}

fn beat() -> Bool {
  // A pump that was left running mustn't write over what the player has since done in another tab.
  if not @is_new_run { autosave.catch_up() }
  if not @is_running { return false }

  before = copy game.attempt
  foreman.tend_works()
  strokes_before = game.attempt.marked.shift.works.strokes.size
  has_moved = game.adjust((edit marked) => marked.beat())
  @stroke = game.attempt.marked.shift.works.strokes.get(strokes_before)
  if @stroke is some(stroke) { chimes.ring(stroke.emerged) }
  if @is_new_run and game.record_if_changed(before) { @is_new_run = false }
  has_moved
}
