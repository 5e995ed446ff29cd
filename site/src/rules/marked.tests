import ./chart { liquids }
import ./grid { spot }
import ./plan { Action, Plan }
import ./works { Stall }
import ../test_helpers/deeds { Deed, Pick, meddled }
import ../test_helpers/plain_model { one_by_one, stages }
import ../test_helpers/titles { puzzle_titled }

// The start of one of the book's puzzles, with a plan to pump these units.
fn planned(title: Str, units: Str) -> Marked {
  var shift = puzzle_titled(title).start
  for liquid in liquids(units) { shift.plan.add(:pump(liquid)) }
  Marked(shift)
}

fn strokes_at(take marked: Marked, position: Int) -> Int {
  marked.put_mark(position)
  marked.ahead().strokes.size
}

test "a plug goes with the color that needs it" {
  expect [-1, 0, 1, 2, 3, 4].map(
    position => strokes_at(planned("A Plug of Water", "grr"), position)
  ) == [0, 0, 1, 3, 4, 4]
}

test "the mark stops before a stall, and an empty plan has none" {
  var stalling = planned("Always Full", "bbb~~"), empty = planned("Always Full", "")
  stalling.put_mark(each(2..=5))
  empty.put_mark(0)
  expect stalling.mark == 2 and empty.mark is none
}

fn counts(marked: Marked) -> List<Int> { marked.shift.plan.steps.map(step => Int(step.count)) }

test "another liquid splits a batch, which is whole again when that's taken back" {
  var marked = planned("Always Full", "~~~~~")
  marked.put_mark(2)
  marked.add(:liquid(:water))
  expect counts(marked) == [6] and marked.mark == 3
  marked.add(:liquid(:blue))
  expect counts(marked) == [3, 1, 3] and marked.mark == 4
  marked.remove(3)
  expect counts(marked) == [6] and marked.mark == 3
}

test "batches that come to touch away from the mark stay apart" {
  var marked = planned("Always Full", "~~b~~~")
  marked.put_mark(5)
  marked.remove(2)
  expect counts(marked) == [2, 3] and marked.mark == 4
}

test "a flush with nothing to add leaves the plan just as it was" {
  var marked = planned("Always Full", "~".repeat(20))
  marked.put_mark(15)
  before = copy marked
  marked.add(:flush)
  expect marked == before
}

test "a turn just after the mark keeps its exit, and one just before it goes round" {
  (valve, north, south) = (spot(4, 4), spot(4, 3), spot(4, 5))
  var marked = planned("Yesterday's Leavings", "")
  marked.add(:turn(valve))
  marked.put_mark(0)
  marked.add(:turn(valve))
  expect one_by_one(marked.shift.plan) == [:turn(valve, south), :turn(valve, south)]
  marked.add(:turn(valve))
  expect one_by_one(marked.shift.plan) == [:turn(valve, south)] and marked.mark == 0
  marked.put_mark(1)
  marked.add(:turn(valve))
  expect marked.shift.plan.steps.is_empty() and marked.mark is none
  expect marked.ahead().network.next(valve) == north
}

test "a copy joins the batches at both of its ends, and no others" {
  var marked = planned("Always Full", "~~b~~~")
  marked.remove(2)
  marked.put_mark(4)
  marked.add(:repeat)
  expect counts(marked) == [2, 4, 3] and marked.mark == 8
}

test "with nothing before the mark, there's nothing to repeat" {
  var marked = planned("Always Full", each("", "~b~"))
  marked.put_mark(0)
  before = copy marked
  marked.add(:repeat)
  expect marked == before
}

test "a copy is refused whole, though the pump would only stall at its last unit" {
  var marked = planned("A Plug of Water", "~g~g")
  if each(true, false) { marked.put_mark(4) }
  before = copy marked
  expect marked.add(:repeat) fails Stall.empty_tank(:green)
  expect marked == before
}

test "a copy that's too long is refused for that, even if the pump would also stall in it" {
  var marked = planned("Always Full", "bb" + "~".repeat(999))
  expect marked.add(:repeat) fails TooLong {}
  marked.remove(2)
  expect marked.add(:repeat) fails Stall.empty_tank(:blue)
}

// ## Comparing with the plain model

test "the pump stops at the mark, with the works as they were shown and the rest of the plan" (
  deeds: List<Deed>,
  wanted: Pick,
) {
  shift = meddled(each("A Plug of Water", "Keep Them Apart", "The Guild's Commission"), deeds)
  actions = one_by_one(shift.plan)
  works = stages(shift.works, actions)
  mark = min(wanted, works.size - 1)
  var marked = Marked(shift)
  marked.put_mark(wanted)
  expect marked.shift == shift and marked.mark == (if actions.is_empty() { none } else { mark })
  loop {
    expect marked.ahead() == works[mark]
    if not marked.beat() { break }
  }

  expect marked.shift.works == works[mark] and marked.mark is none
  expect one_by_one(marked.shift.plan) == actions[mark..]
}

type Edit = move(Pick) | pour(Liquid) | flush | repeat | tap(Pick) | take_back | remove(Pick)

fn drop_last_turn(edit actions: List<Action>, valve: Spot) {
  if actions.last() is some(:turn(turned, _)) and turned == valve { _ = actions.pop() }
}

// What an addition makes of the actions before the mark. It's none if the pump would stall.
fn with_addition(works: Works, take earlier: List<Action>, addition: Addition) -> List<Action>? {
  network = stages(works, earlier)[earlier.size].network
  match addition {
    :liquid(liquid) => earlier.push(:pump(liquid))
    :flush => loop {
      there = (try stages(works, earlier).get(earlier.size)).network
      if there.route().spots.all(piece => there.holds(piece) == :water) { break }
      earlier.push(:pump(:water))
    }
    :repeat => earlier = earlier + earlier
    :turn(valve) => {
      exit = network.pipes[valve].exits[1]
      drop_last_turn(edit earlier, valve)
      if stages(works, earlier)[earlier.size].network.next(valve) == exit { return earlier }

      // As at the plan's end, only the last of two turns running is kept.
      drop_last_turn(edit earlier, valve)
      earlier.push(:turn(valve, exit))
    }
  }

  if stages(works, earlier).size > earlier.size { earlier } else { none }
}

test "changes at the mark do what they would to a list of single units and turns" (
  deeds: List<Deed>,
  edits: List<Edit>,
) {
  var marked = Marked(
    meddled(each("Yesterday's Leavings", "Keep Them Apart", "The Guild's Commission"), deeds)
  )
  (works, valves) = (copy marked.shift.works, marked.shift.works.network.valves())
  var actions = one_by_one(marked.shift.plan), mark: Int? = none
  for change in [Edit.move(7)] + edits {
    at = mark else actions.size
    addition: Addition? = match change {
      :pour(liquid) => :liquid(liquid)
      :flush => :flush
      :repeat if at < 100 => :repeat  // The model keeps every stage, so it can't go on doubling.
      :tap(pick) => :turn(valves[pick % valves.size])
      else => none
    }

    removed: Int? = match change {
      :take_back if at > 0 => at - 1
      :remove(pick) if actions.size > 0 => pick % actions.size
      else => none
    }

    if change is :move(wanted) {
      marked.put_mark(wanted)
      mark = wanted
    } else if addition is some(added) and mark is not none {
      before = copy marked
      if with_addition(works, actions[..at], added) is some(earlier) {
        marked.add(added)
        (actions, mark) = (earlier + actions[at..], earlier.size)
      } else {
        expect marked.add(added) fails _
        expect marked == before
      }
    } else if removed is some(position) {
      marked.remove(position)
      _ = actions.remove(position)
      if mark is not none and position < at { mark = at - 1 }
    }

    reached = stages(works, actions)
    mark = if actions.is_empty() { none } else { mark.map(place => min(place, reached.size - 1)) }
    expect one_by_one(marked.shift.plan) == actions and marked.mark == mark
    expect marked.shift.works == works and marked.ahead() == reached[mark else (reached.size - 1)]

    // A saved game is refused unless its steps have ids of their own.
    plan = marked.shift.plan
    expect Set.of(plan.steps.map(step => step.id)).size == plan.steps.size
    expect plan.steps.all(step => step.id < plan.next_id)
  }
}

// The steps of a plan and of what's put after it, where two batches of one liquid become one.
fn joined(first: [(Action, Int)], second: [(Action, Int)]) -> List<(Action, Int)> {
  if first.last() is some((:pump(behind), some_units))
      and second.first() is some((:pump(ahead), more_units))
      and behind == ahead {
    return first[..first.size - 1] + [(Action.pump(ahead), some_units + more_units)] + second[1..]
  }

  first + second
}

// The plan's steps, cut down to the units and turns between two positions.
fn steps_between(plan: Plan, from: Int, to: Int) -> List<(Action, Int)> {
  var steps = List<(Action, Int)>(), start = 0
  for step in plan.steps {
    count = min(start + step.count, to) - max(start, from)
    if count > 0 { steps.push((step.action, count)) }
    start += step.count
  }

  steps
}

test "in any plan, a copy keeps its steps apart, and is only joined at its ends" (
  deeds: List<Deed>,
  wanted: Pick?,
) {
  // The tanks are endless, so that most copies are accepted.
  var shift =
    meddled(each("Yesterday's Leavings", "Two Customers", "The Guild's Commission"), deeds)
  shift.works = Works(shift.works.network, shift.works.vats, :endless)
  var marked = Marked(shift)
  if wanted is some(position) { marked.put_mark(position) }
  (before, actions) = (copy marked, one_by_one(shift.plan))
  at = marked.mark else actions.size
  if stages(shift.works, actions[..at] + actions[..at]).size <= 2 * at {
    expect marked.add(:repeat) fails _
    expect marked == before
    return
  }

  marked.add(:repeat)
  (earlier, later) = (steps_between(shift.plan, 0, at), steps_between(shift.plan, at, actions.size))
  expect marked.shift.plan.steps.map(step => (step.action, Int(step.count)))
    == joined(joined(earlier, earlier), later)
  expect marked.mark == before.mark.map(mark => 2 * mark)
}
