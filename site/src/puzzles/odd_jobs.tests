import crc
import ../rules/liquid
import ../test_helpers/deeds { Deed, act }
import ./book

test "an odd job needs its valves, and the foreman's plan fills its orders" {
  job = puzzle(each(1..=40))
  solution = job.solution else panic("an odd job has a solution")
  expect solution.works == job.start.works and not job.start.works.are_orders_filled()
  expect solution.preview().works.are_orders_filled() and solution.preview().plan.steps.is_empty()
  expect solution.plan.steps.any(step => step.action is :turn(_, _))
  expect job.yard.spare(job.start.works.network) == spare_pipe
}

test "any odd job can be solved at par, from the tanks that it gives" (number: u16) {
  job = puzzle(1 + Int(number))
  solution = job.solution else panic("an odd job has a solution")
  done = solution.preview().works
  expect solution.works == job.start.works
  expect done.are_orders_filled() and job.par() == done.strokes.size
}

test "with nothing to undo, a job is begun just when it differs from its start" (
  deeds: List<Deed>,
) {
  job = puzzle(3)
  var shift = copy job.start
  expect is_unfinished(shift, can_undo: true) and not is_unfinished(shift, can_undo: false)
  for deed in deeds {
    act(edit shift, job.yard, deed) catch _ { continue }
    expect is_unfinished(shift, can_undo: false)
      == (shift != job.start and not shift.works.are_orders_filled())
  }
}

test "a number always gives the same job" {
  expect puzzle(7) == puzzle(7) and puzzle(7).start != puzzle(8).start
}

test "a job's par doesn't count what the foreman pumps after the orders are filled" {
  expect [69, 1, 2].map(number => puzzle(number).par()) == [24, 31, 32]

  job = puzzle(69)
  last = job.solution?.plan.steps.last() else panic("an odd job has a solution")
  expect (last.action, Int(last.count)) == (:pump(:blue), 3)
  expect job.start.works.stock(:red) == 3 and job.start.works.stock(:blue) == 12
}

// Pumps a solution until the orders are filled, by when it has to be over, and at par.
fn check_par(job: Puzzle) {
  var shift = job.solution else panic("a puzzle with orders has a solution")
  while not shift.works.are_orders_filled() { expect shift.beat() }
  expect shift.plan.steps.is_empty() and job.par() == shift.works.strokes.size
}

test "any solution ends with the stroke that fills its last order" (number: u16) {
  check_par(puzzle(1 + Int(number)))
}

test "so do those of the first hundred jobs, and of the puzzles in the book" {
  set_time_limit(2m)
  for number in 1..=100 { check_par(puzzle(number)) }
  for docket in book.dockets { check_par(docket.puzzle()) }
}

// All of a job that the player is given, in words.
fn describe(job: Puzzle) -> Text {
  works = job.start.works
  var words = "{job.title} {job.yard.stock else 0} {job.start.plan.steps.size}"
  for piece, pipe in works.network.pipes {
    for at in [piece] + pipe.exits { words.add(" {at.cell.x},{at.cell.y},{at.layer.name}") }
    words.add(" {pipe.holds.name} {pipe.is_fixed}")
  }

  for vat in works.vats {
    words.add(" {vat.spot.cell.y} {(vat.order else []).map(dye => dye.name).join(",")}")
  }

  for dye in liquid.dyes { words.add(" {works.stock(dye) else 0}") }
  for at in job.yard.clutter { words.add(" {at.x},{at.y}") }
  words
}

// Players know jobs by their numbers, and a saved game has to fit its job.
test "the first hundred jobs have the pipes, liquids, orders and tanks that they always had" {
  set_time_limit(2m)
  var sum: u32 = 0
  for number in 1..=100 { sum = crc.crc32(sum, describe(puzzle(number))) }
  expect sum == 2086945006
}
