// A shift at the works: a plan that's carried out one beat at a time, and the preview of its end.
import ./liquid { clashes }
import ./plan { Action, Count, Plan }
import ./works { Stall, Works }

pub data Shift { works: Works, plan: Plan = Plan {} }

// Makes one stroke or turns one valve. It returns false if the plan is done or the pump stalls.
pub fn Shift.beat(edit self) -> Bool {
  claim if result { beats_left(self) < beats_left(old self) } else { identical(self, old self) }

  @take_step() catch _ { false }
}

fn Shift.take_step(edit self) -> Bool {
  action = (@plan.steps.first() else return false).action
  match action {
    // After a plug of water, the color that needed it is still next.
    :pump(liquid) => if @works.pump(liquid).pumped == liquid { @plan.shorten(0) }
    :turn(valve, exit) => {
      @works.turn(valve, exit)
      @plan.shorten(0)
    }
  }

  true
}

// Why the next step can't be taken, if it can't.
pub fn Shift.stall(self) -> Stall? {
  var trial = copy self
  _ = trial.take_step() catch stall { return stall }
  none
}

// The shift as it will be when the pump stops.
pub fn Shift.preview(self) -> Shift {
  claim identical(result, ending(self))

  var future = copy self
  loop {
    invariant identical(ending(future), ending(self))

    if not future.beat() { return future }
  }
}

// Adds to the end of the plan, unless the pump would then stall.
pub fn Shift.request(edit self, action: Action, count: Count = 1) {
  claim identical(@works, old @works)
  claim if fails { identical(self, old self) }

  var longer = copy self
  longer.plan.add(action, count)
  if longer.preview().stall() is some(stall) { fail stall }
  @plan = longer.plan
}

// The preview matches what's delivered. It doesn't change while the pump runs, and once the pump
// has stopped, the shift is just what the preview showed.
pub proof fn preview_comes_true(shift: Shift) {
  claim if after_beat(shift) is some(next) {
    identical(next.preview(), shift.preview())
  } else {
    identical(shift, shift.preview())
  }
}

fn after_beat(shift: Shift) -> Shift? {
  claim if result is some(next) { beats_left(next) < beats_left(shift) }

  var next = copy shift
  if next.beat() { next } else { none }
}

spec fn ending(shift: Shift) -> Shift {
  decreases beats_left(shift)

  if after_beat(shift) is some(next) { ending(next) } else { shift }
}

// At most this many beats remain, since no unit needs more than one plug ahead of it.
spec fn beats_left(shift: Shift) -> Int {
  needs_plug = shift.plan.steps.first()?.action is some(:pump(liquid))
    and clashes(shift.works.last_pumped(), liquid)
  2 * shift.plan.size() + (if needs_plug { 1 } else { 0 })
}
