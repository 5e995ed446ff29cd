// A shift at the works: a plan that's carried out one beat at a time, and the preview of its end.
import json { Json }
import ./grid { Spot }
import ./liquid { Liquid, clashes }
import ./network { is_turned, keeps_layout }
import ./plan { Action, Count, Plan, repeated, spelled_out }
import ./works { Stall, Stroke, Works, keeps_goods, units_sent }

pub data Shift is Json { works: Works, plan: Plan = Plan {} }

// Makes one stroke or turns one valve. It returns false if the plan is done or the pump stalls.
pub fn Shift.beat(edit self) -> Bool {
  claim if result { beats_left(self) < beats_left(old self) } else { identical(self, old self) }

  claim carries_on(old self, self)

  // It does the plan's first step and nothing else, unless the pump stalls at it.
  claim match (old @plan).steps.first()?.action {
    none => not result
    some(:pump(liquid)) => if after_stroke(old @works, liquid) is some(works) {
      result and identical(@works, works)
    } else {
      not result
    }
    some(:turn(valve, exit)) => result
      and is_turned(old @works.network, @works.network, valve, exit)
      and keeps_goods(old @works, @works)
  }

  // That action then leaves the plan, unless a plug went in instead, when it's still next.
  claim if result {
    if needs_plug(old self) {
      @plan == old @plan
    } else {
      (old @plan).actions() == [(old @plan).steps[0].action] + @plan.actions()
    }
  }

  @take_step() catch _ { false }
}

fn Shift.take_step(edit self) -> Bool {
  action = (@plan.steps.first() else return false).action
  match action {
    // After a plug of water, the color that needed it is still next.
    :pump(liquid) => if @works.pump(liquid).pumped == liquid { @plan.shorten(0) }
    :turn(valve, exit) => {
      @works.turn(valve, exit)
      @plan.shorten(0)
    }
  }

  true
}

// Why the next step can't be taken, if it can't.
pub fn Shift.stall(self) -> Stall? {
  claim (result is none) == (@plan.steps.is_empty() or after_beat(self) is not none)
  claim if result is some(stall) { @works.is_stalled_by(stall) }
  claim if result is some(:empty_tank(dye)) { @plan.steps.first()?.action == :pump(dye) }

  var trial = copy self
  _ = trial.take_step() catch stall { return stall }
  none
}

// The shift as it will be when the pump stops.
pub fn Shift.preview(self) -> Shift {
  claim identical(result, ending(self)) and after_beat(result) is none
  claim terminates
  claim never panics
  claim carries_on(self, result)
  claim if result.plan.steps.first() is some(step) {
    after_action(result.works, step.action) is none
  }

  // If the plan runs to its end, a turn that ends it has opened its exit.
  claim if result.plan.steps.is_empty() and @plan.steps.last()?.action is some(:turn(valve, exit)) {
    not @works.network.leads_to(valve, exit) or result.works.network.next(valve) == exit
  }

  var future = copy self
  loop {
    invariant identical(ending(future), ending(self))
    invariant carries_on(self, future)
    invariant if @plan.steps.last()?.action is some(:turn(valve, exit))
        and @works.network.leads_to(valve, exit) {
      if future.plan.steps.last() is some(last) {
        last.action == :turn(valve, exit)
      } else {
        future.works.network.next(valve) == exit
      }
    }

    decreases beats_left(future)

    if not future.beat() { return future }
  }
}

// Adds to the end of the plan, unless the pump would then stall.
pub fn Shift.request(edit self, action: Action, count: Count = 1) {
  claim identical(@works, old @works)
  claim if fails { identical(self, old self) }

  // It's accepted just when the longer plan would run to its end.
  spec asked = with_step(old self, action, count)
  claim succeeds == asked.preview().plan.steps.is_empty()
  claim if succeeds {
    identical(self, asked) and @plan.steps.last()?.action == action
  }

  claim if action is :pump(_) {
    succeeds == (outcome(@works, (old @plan).actions() + repeated(action, count)) is not none)
  }

  var longer = copy self
  longer.plan.add(action, count)
  proof preview_is_outcome(longer, longer.plan.actions().size)
  if longer.preview().stall() is some(stall) { fail stall }
  @plan = longer.plan
}

// The preview matches what's delivered. It doesn't change while the pump runs, and once the pump
// has stopped, the shift is just what the preview showed.
pub proof fn preview_comes_true(shift: Shift) {
  claim if after_beat(shift) is some(next) {
    identical(next.preview(), shift.preview())
  } else {
    identical(shift, shift.preview())
  }
}

// What a vat has yet to get, between these works and a later stage of them.
pub fn coming(works: Works, future: Works, vat: Size) -> List<Liquid> {
  require works.strokes.size <= future.strokes.size
  claim if future.strokes[..works.strokes.size] == works.strokes {
    units_sent(works.strokes, vat) + result == units_sent(future.strokes, vat)
  }

  future.strokes[works.strokes.size..]
    .filter(stroke => stroke.vat == vat)
    .map(stroke => stroke.emerged)
}

// What's shown as coming is what the bolt then gets. A beat only moves units from the front of
// what's coming to the end of the bolt, and nothing is still coming when the pump stops.
pub proof fn what_is_coming_arrives(shift: Shift, vat: Size) {
  spec shown = coming(shift.works, shift.preview().works, vat)
  claim if after_beat(shift) is some(next) {
    arrived = coming(shift.works, next.works, vat)
    next.works.bolt(vat) == shift.works.bolt(vat) + arrived
      and shown == arrived + coming(next.works, next.preview().works, vat)
  } else {
    shown.is_empty()
  }

  preview_comes_true(shift)
}

// The works after these units and turns, or none if the pump would stall at one of them. It takes
// no account of how a plan groups them into steps.
pub spec fn outcome(works: Works, actions: [Action]) -> Works? {
  claim if result is some(after) { keeps_strokes(works, after) }
  claim if every action in actions { action is :turn(_, _) } {
    result is some(after) and after.strokes == works.strokes
  }

  decreases actions.size

  action = actions.first() else return works
  outcome(try after_action(works, action), actions[1..])
}

pub spec fn keeps_strokes(before: Works, after: Works) -> Bool {
  after.strokes.size >= before.strokes.size
    and after.strokes[..before.strokes.size] == before.strokes
}

// A color that clashes takes two strokes, of which the first is its plug.
spec fn after_action(works: Works, action: Action) -> Works? {
  match action {
    :pump(liquid) => {
      next = try after_stroke(works, liquid)
      if clashes(works.last_pumped(), liquid) { after_stroke(next, liquid) } else { next }
    }
    :turn(valve, exit) => after_turn(works, valve, exit)
  }
}

pub proof fn outcome_of_both(works: Works, first: [Action], second: [Action]) {
  claim if outcome(works, first) is some(between) {
    identical(outcome(works, first + second), outcome(between, second))
  } else {
    outcome(works, first + second) is none
  }

  decreases first.size

  if first.size > 0 and after_action(works, first[0]) is some(next) {
    outcome_of_both(next, first[1..], second)
  }
}

// A beat doesn't change what the plan's first few actions come to.
pub proof fn beat_keeps_outcome(shift: Shift, count: Int) {
  require 1 <= count <= shift.plan.actions().size

  spec actions = shift.plan.actions()
  claim if after_beat(shift) is some(next) {
    done = actions.size - next.plan.actions().size
    0 <= done <= 1
      and next.plan.actions() == actions[done..]
      and identical(
        outcome(next.works, actions[done..count]),
        outcome(shift.works, actions[..count]),
      )
  }
}

pub proof fn stall_leaves_no_outcome(shift: Shift, count: Int) {
  require 1 <= count <= shift.plan.actions().size
  claim if after_action(shift.works, shift.plan.steps[0].action) is none {
    outcome(shift.works, shift.plan.actions()[..count]) is none
  }

  steps = shift.plan.steps
  prove shift.plan.actions() == repeated(steps[0].action, steps[0].count) + spelled_out(steps[1..])
}

proof fn ending_keeps_outcome(shift: Shift, count: Int) {
  require 0 <= count <= shift.plan.actions().size

  spec actions = shift.plan.actions()
  spec end = ending(shift)
  spec done = actions.size - end.plan.actions().size
  spec expected = outcome(shift.works, actions[..count])
  claim done >= 0
  claim if count <= done { expected is not none }
  claim if count > done or count == actions.size {
    identical(expected, outcome(end.works, end.plan.actions()[..count - done]))
  }

  decreases beats_left(shift)

  if after_beat(shift) is some(next) {
    beat_keeps_outcome(shift, max(count, 1))
    ending_keeps_outcome(next, max(count - actions.size + next.plan.actions().size, 0))
  }
}

// The preview gets through just as many of the plan's actions as can be done.
pub proof fn preview_is_outcome(shift: Shift, count: Int) {
  require 0 <= count <= shift.plan.actions().size

  spec actions = shift.plan.actions()
  spec future = shift.preview()
  spec done = actions.size - future.plan.actions().size
  claim done >= 0
  claim (outcome(shift.works, actions[..count]) is not none) == (count <= done)
  claim if done == actions.size { identical(outcome(shift.works, actions), some(future.works)) }

  ending_keeps_outcome(shift, count)
  ending_keeps_outcome(shift, actions.size)
  if count > done { stall_leaves_no_outcome(future, count - done) }
}

// Whether one shift is a later stage of another. The pipes and orders are the same, the cloth has
// only grown, and each dye that has left the plan has gone into the pump, in the plan's order.
pub spec fn carries_on(earlier: Shift, later: Shift) -> Bool {
  keeps_layout(earlier.works.network, later.works.network)
    and later.works.vats == earlier.works.vats
    and later.works.strokes.size >= earlier.works.strokes.size
    and later.works.strokes[..earlier.works.strokes.size] == earlier.works.strokes
    and dyes_taken(later.works.strokes) + dyes_asked(later.plan.actions())
      == dyes_taken(earlier.works.strokes) + dyes_asked(earlier.plan.actions())
}

spec fn dyes_taken(strokes: [Stroke]) -> [Liquid] {
  strokes.flat_map(stroke => if stroke.pumped == :water { [] } else { [stroke.pumped] })
}

spec fn dyes_asked(actions: [Action]) -> [Liquid] {
  actions.flat_map(action => if action is :pump(dye) and dye != :water { [dye] } else { [] })
}

fn with_step(take shift: Shift, action: Action, count: Count) -> Shift {
  shift.plan.add(action, count)
  shift
}

fn after_stroke(works: Works, wanted: Liquid) -> Works? {
  var next = copy works
  _ = next.pump(wanted) catch _ { return none }
  next
}

fn after_turn(take works: Works, valve: Spot, exit: Spot) -> Works {
  works.turn(valve, exit)
  works
}

fn after_beat(shift: Shift) -> Shift? {
  claim if result is some(next) { beats_left(next) < beats_left(shift) }

  var next = copy shift
  if next.beat() { next } else { none }
}

spec fn ending(shift: Shift) -> Shift {
  decreases beats_left(shift)

  if after_beat(shift) is some(next) { ending(next) } else { shift }
}

// At most this many beats remain, since no unit needs more than one plug ahead of it.
spec fn beats_left(shift: Shift) -> Int {
  2 * shift.plan.size() + (if needs_plug(shift) { 1 } else { 0 })
}

spec fn needs_plug(shift: Shift) -> Bool {
  shift.plan.steps.first()?.action is some(:pump(liquid))
    and clashes(shift.works.last_pumped(), liquid)
}
