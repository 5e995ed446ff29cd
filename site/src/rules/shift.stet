// A shift at the works: a plan that's carried out one beat at a time, and the preview of its end.
import json { Json }
import ./liquid { Liquid, clashes }
import ./network { is_turned, keeps_layout }
import ./plan { Action, Count, Plan }
import ./works { Stall, Stroke, Works, keeps_goods, units_sent }

pub data Shift is Json { works: Works, plan: Plan = Plan {} }

// Makes one stroke or turns one valve. It returns false if the plan is done or the pump stalls.
pub fn Shift.beat(edit self) -> Bool {
  claim if result { beats_left(self) < beats_left(old self) } else { identical(self, old self) }

  claim carries_on(old self, self)

  // It does the plan's first step and nothing else, unless the pump stalls at it.
  claim match (old @plan).steps.first()?.action {
    none => not result
    some(:pump(liquid)) => if after_stroke(old @works, liquid) is some(works) {
      result and identical(@works, works)
    } else {
      not result
    }
    some(:turn(valve, exit)) => result
      and is_turned(old @works.network, @works.network, valve, exit)
      and keeps_goods(old @works, @works)
  }

  // That action then leaves the plan, unless a plug went in instead, when it's still next.
  claim if result {
    if needs_plug(old self) {
      @plan == old @plan
    } else {
      (old @plan).actions() == [(old @plan).steps[0].action] + @plan.actions()
    }
  }

  @take_step() catch _ { false }
}

fn Shift.take_step(edit self) -> Bool {
  action = (@plan.steps.first() else return false).action
  match action {
    // After a plug of water, the color that needed it is still next.
    :pump(liquid) => if @works.pump(liquid).pumped == liquid { @plan.shorten(0) }
    :turn(valve, exit) => {
      @works.turn(valve, exit)
      @plan.shorten(0)
    }
  }

  true
}

// Why the next step can't be taken, if it can't.
pub fn Shift.stall(self) -> Stall? {
  claim (result is none) == (@plan.steps.is_empty() or after_beat(self) is not none)
  claim if result is some(stall) { @works.is_stalled_by(stall) }
  claim if result is some(:empty_tank(dye)) { @plan.steps.first()?.action == :pump(dye) }

  var trial = copy self
  _ = trial.take_step() catch stall { return stall }
  none
}

// The shift as it will be when the pump stops.
pub fn Shift.preview(self) -> Shift {
  claim identical(result, ending(self)) and after_beat(result) is none
  claim terminates
  claim never panics
  claim carries_on(self, result)

  // If the plan runs to its end, a turn that ends it has opened its exit.
  claim if result.plan.steps.is_empty() and @plan.steps.last()?.action is some(:turn(valve, exit)) {
    not @works.network.leads_to(valve, exit) or result.works.network.next(valve) == exit
  }

  var future = copy self
  loop {
    invariant identical(ending(future), ending(self))
    invariant carries_on(self, future)
    invariant if @plan.steps.last()?.action is some(:turn(valve, exit))
        and @works.network.leads_to(valve, exit) {
      if future.plan.steps.last() is some(last) {
        last.action == :turn(valve, exit)
      } else {
        future.works.network.next(valve) == exit
      }
    }

    decreases beats_left(future)

    if not future.beat() { return future }
  }
}

// Adds to the end of the plan, unless the pump would then stall.
pub fn Shift.request(edit self, action: Action, count: Count = 1) {
  claim identical(@works, old @works)
  claim if fails { identical(self, old self) }

  // It's accepted just when the longer plan would run to its end.
  spec asked = with_step(old self, action, count)
  claim succeeds == asked.preview().plan.steps.is_empty()
  claim if succeeds {
    identical(self, asked) and @plan.steps.last()?.action == action
  }

  var longer = copy self
  longer.plan.add(action, count)
  if longer.preview().stall() is some(stall) { fail stall }
  @plan = longer.plan
}

// The preview matches what's delivered. It doesn't change while the pump runs, and once the pump
// has stopped, the shift is just what the preview showed.
pub proof fn preview_comes_true(shift: Shift) {
  claim if after_beat(shift) is some(next) {
    identical(next.preview(), shift.preview())
  } else {
    identical(shift, shift.preview())
  }
}

// What a vat has yet to get, between these works and a later stage of them.
pub fn coming(works: Works, future: Works, vat: Size) -> List<Liquid> {
  require works.strokes.size <= future.strokes.size
  claim if future.strokes[..works.strokes.size] == works.strokes {
    units_sent(works.strokes, vat) + result == units_sent(future.strokes, vat)
  }

  future.strokes[works.strokes.size..]
    .filter(stroke => stroke.vat == vat)
    .map(stroke => stroke.emerged)
}

// What's shown as coming is what the bolt then gets. A beat only moves units from the front of
// what's coming to the end of the bolt, and nothing is still coming when the pump stops.
pub proof fn what_is_coming_arrives(shift: Shift, vat: Size) {
  spec shown = coming(shift.works, shift.preview().works, vat)
  claim if after_beat(shift) is some(next) {
    arrived = coming(shift.works, next.works, vat)
    next.works.bolt(vat) == shift.works.bolt(vat) + arrived
      and shown == arrived + coming(next.works, next.preview().works, vat)
  } else {
    shown.is_empty()
  }

  preview_comes_true(shift)
}

// Whether one shift is a later stage of another. The pipes and orders are the same, the cloth has
// only grown, and each dye that has left the plan has gone into the pump, in the plan's order.
pub spec fn carries_on(earlier: Shift, later: Shift) -> Bool {
  keeps_layout(earlier.works.network, later.works.network)
    and later.works.vats == earlier.works.vats
    and later.works.strokes.size >= earlier.works.strokes.size
    and later.works.strokes[..earlier.works.strokes.size] == earlier.works.strokes
    and dyes_taken(later.works.strokes) + dyes_asked(later.plan.actions())
      == dyes_taken(earlier.works.strokes) + dyes_asked(earlier.plan.actions())
}

spec fn dyes_taken(strokes: [Stroke]) -> [Liquid] {
  strokes.flat_map(stroke => if stroke.pumped == :water { [] } else { [stroke.pumped] })
}

spec fn dyes_asked(actions: [Action]) -> [Liquid] {
  actions.flat_map(action => if action is :pump(dye) and dye != :water { [dye] } else { [] })
}

fn with_step(take shift: Shift, action: Action, count: Count) -> Shift {
  shift.plan.add(action, count)
  shift
}

fn after_stroke(works: Works, wanted: Liquid) -> Works? {
  var next = copy works
  _ = next.pump(wanted) catch _ { return none }
  next
}

fn after_beat(shift: Shift) -> Shift? {
  claim if result is some(next) { beats_left(next) < beats_left(shift) }

  var next = copy shift
  if next.beat() { next } else { none }
}

spec fn ending(shift: Shift) -> Shift {
  decreases beats_left(shift)

  if after_beat(shift) is some(next) { ending(next) } else { shift }
}

// At most this many beats remain, since no unit needs more than one plug ahead of it.
spec fn beats_left(shift: Shift) -> Int {
  2 * shift.plan.size() + (if needs_plug(shift) { 1 } else { 0 })
}

spec fn needs_plug(shift: Shift) -> Bool {
  shift.plan.steps.first()?.action is some(:pump(liquid))
    and clashes(shift.works.last_pumped(), liquid)
}
