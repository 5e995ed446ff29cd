import ./chart { liquids }
import ./controls { Deed, Pick, act }
import ./liquid { Liquid }
import ./plan { Action, Plan }
import ../puzzles/book

// The start of one of the book's puzzles, with a plan to pump these units.
fn planned(docket: Size, units: Str) -> Marked {
  var shift = book.dockets[docket].puzzle().start
  for liquid in liquids(units) { shift.plan.add(:pump(liquid)) }
  Marked(shift)
}

fn strokes_at(take marked: Marked, position: Int) -> Int {
  marked.put_mark(position)
  marked.ahead().strokes.size
}

test "a plug goes with the color that needs it" {
  expect [-1, 0, 1, 2, 3, 4].map(position => strokes_at(planned(2, "grr"), position))
    == [0, 0, 1, 3, 4, 4]
}

test "the mark stops before a stall, and an empty plan has none" {
  var stalling = planned(0, "bbb~~"), empty = planned(0, "")
  stalling.put_mark(each(2..=5))
  empty.put_mark(0)
  expect stalling.mark == 2 and empty.mark is none
}

// ## A plain model, in which a plan is a list of single units and turns

pub fn one_by_one(plan: Plan) -> List<Action> {
  plan.steps.flat_map(step => List.filled(step.count, step.action))
}

// The works before any of these, and after each one that the pump gets through.
pub fn stages(take works: Works, actions: [Action]) -> List<Works> {
  var all: List<Works> = [works]
  for action in actions {
    match action {
      :turn(valve, exit) => works.turn(valve, exit)
      :pump(liquid) => loop {
        stroke = works.pump(liquid) catch _ { return all }
        if stroke.pumped == liquid { break }
      }
    }

    all.push(works)
  }

  all
}

// A solution that's been meddled with, so it may be part done, or stall, or spoil an order.
pub fn meddled(docket: Size, deeds: [Deed]) -> Shift {
  puzzle = book.dockets[docket].puzzle()
  var shift = puzzle.solution else panic("a docket has a solution")
  for deed in deeds {
    if deed is :run(beats) {
      for _ in 0..beats { _ = shift.beat() }
    }

    act(edit shift, puzzle.yard, deed) catch _ { continue }
  }

  shift
}

test "the pump stops at the mark, with the works as they were shown and the rest of the plan" (
  deeds: List<Deed>,
  wanted: Pick,
) {
  shift = meddled(each(2, 5, 11), deeds)
  actions = one_by_one(shift.plan)
  works = stages(shift.works, actions)
  mark = min(wanted, works.size - 1)
  var marked = Marked(shift)
  marked.put_mark(wanted)
  expect marked.shift == shift and marked.mark == (if actions.is_empty() { none } else { mark })
  loop {
    expect marked.ahead() == works[mark]
    if not marked.beat() { break }
  }

  expect marked.shift.works == works[mark] and marked.mark is none
  expect one_by_one(marked.shift.plan) == actions[mark..]
}
