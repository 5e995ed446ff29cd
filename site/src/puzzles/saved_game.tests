import ../rules/foreman { Foreman }
import ../rules/grid { spot }
import ../rules/laying { Yard }
import ../rules/marked { Addition, Marked, TooLong }
import ../test_helpers/deeds { Deed, act }
import ../test_helpers/titles { puzzle_titled }
import ./book
import ./odd_jobs
import ./open_works

fn unattended(shift: Shift) -> SavedGame {
  SavedGame { shift, has_foreman: false, is_forfeit: false }
}

fn check_comes_back(game: SavedGame, puzzle: Puzzle) {
  back = read(write(game), puzzle)
  expect back == game and back?.shift.preview() == game.shift.preview()

  // The valves get their letters from the order of the pieces, which `==` ignores.
  expect back?.shift.works.network.valves() == game.shift.works.network.valves()
}

fn check_play(puzzle: Puzzle, deeds: [Deed]) {
  var shift = puzzle.solution else puzzle.start
  check_comes_back(unattended(puzzle.start), puzzle)
  for deed in deeds {
    act(edit shift, puzzle.yard, deed) catch _ { continue }
    check_comes_back(unattended(shift), puzzle)
  }
}

test "every puzzle's solution comes back at each beat" {
  puzzle = each(book.dockets).puzzle()
  check_play(puzzle, List.filled(50, Deed.run(1)))
}

test "a puzzle with pipe to lay comes back after any play" (deeds: List<Deed>) {
  title = each(
    "The Missing Length",
    "A Valve of Your Own",
    "Over the Top",
    "Salvage",
    "Back to Front",
    "The Guild's Commission",
  )
  check_play(puzzle_titled(title), deeds)
}

test "so does an odd job" (number: u8, deeds: List<Deed>) {
  check_play(odd_jobs.puzzle(1 + Int(number)), deeds)
}

test "so do the open works, on a visit that began with other cloth" (deeds: List<Deed>) {
  check_play(open_works.puzzle(1), deeds)

  var game = SavedGame { ..unattended(open_works.puzzle(2).start), has_foreman: true }
  game.shift.works = Works(game.shift.works.network, game.shift.works.vats, :endless)
  var foreman = Foreman(3)
  foreman.top_up(edit game.shift)
  check_comes_back(game, open_works.puzzle(1))
}

test "anything but a copy can be added to the longest plan that comes back, which then doesn't fit" {
  set_time_limit(4m)
  puzzle = puzzle_titled("Yesterday's Leavings")
  var shift = puzzle.start
  shift.plan.add(:pump(:water), 99_999)
  shift.plan.add(:pump(:green))
  expect fits(unattended(shift), puzzle)
  expect read(write(unattended(shift)), puzzle) == unattended(shift)

  var marked = Marked(shift)
  if each(true, false) { marked.put_mark(1) }
  for addition in [Addition.liquid(:water), :flush, :turn(spot(4, 4))] {
    var longer = copy marked
    longer.add(addition)
    expect longer.shift.plan.length() > 100_000 and not fits(unattended(longer.shift), puzzle)
  }

  expect marked.add(:repeat) fails TooLong {}
  expect marked.shift == shift
}

test "the foreman doesn't plan past the longest plan that comes back" {
  set_time_limit(4m)
  puzzle = open_works.puzzle(1)
  var shift = Shift { works: puzzle.start.works }, foreman = Foreman(1)
  shift.plan.add(:pump(:water), 99_996)
  foreman.top_up(edit shift)
  expect shift.plan.steps.size > 1 and read(write(unattended(shift)), puzzle) is not none
}

test "a game fits no puzzle but its own" {
  puzzles = book.dockets.map(docket => docket.puzzle())
    + [odd_jobs.puzzle(1), odd_jobs.puzzle(2), open_works.puzzle(1)]
  for own in puzzles {
    text = write(unattended(own.start))
    for other in puzzles {
      expect (read(text, other) is not none) == (other.title == own.title)
    }
  }
}

// A puzzle with its pipe laid, part way through its solution.
fn half_done() -> (Puzzle, Shift) {
  puzzle = puzzle_titled("A Valve of Your Own")
  var shift = puzzle.solution else panic("a docket has a solution")
  for _ in 0..3 { _ = shift.beat() }
  (puzzle, shift)
}

test "a game is refused for each kind of damage that leaves it well formed" {
  (puzzle, shift) = half_done()
  text = write(unattended(shift))
  (sound, damaged) = each<(Str, Str)>(
    (`"holds":"red"`, `"holds":"water"`),
    (`"pumped":"yellow"`, `"pumped":"blue"`),
    (`"red"`, `"orange"`),
    (`"vat":0`, `"vat":2`),
    (`["blue",`, `["blue",1`),
    (`"order":[`, `"order":["red",`),
    (`"is_fixed":false`, `"is_fixed":true`),
    (`"is_fixed":true`, `"is_fixed":false`),
    (`"x":2,"y":7`, `"x":2,"y":70`),
    (`"x":2,"y":7`, `"x":2,"y":8`),
    (`"count":1}`, `"count":1000000000000}`),
    (`"count":1}`, `"count":0}`),
    (`"id":3`, `"id":4`),
    (`"next_id":`, `"next_id":-`),
    (`"next_id":`, `"next_id":900000000000000000`),
    (`"has_foreman":false`, `"has_foreman":true`),
    (`,"is_forfeit":false`, ""),
  )
  expect read(text, puzzle) is not none and text.contains(sound)
  expect read(text.replace(sound, damaged), puzzle) is none
}

test "a game is refused if its pipes or turns aren't ones that the puzzle allows" {
  (puzzle, shift) = half_done()
  text = write(unattended(shift))
  for yard in [Yard { stock: 2 }, Yard { clutter: [grid.cell(2, 7)] }] {
    expect read(text, Puzzle { ..puzzle, yard }) is none
  }

  var turned = copy shift, joined = copy shift
  turned.plan.add(:turn(spot(5, 5), spot(9, 9)))
  expect read(write(unattended(turned)), puzzle) is none

  given = puzzle.start.works.network
  joined.works.join([given.route().spots[2], given.route().spots[1]])
  expect read(write(unattended(joined)), puzzle) is none
}
