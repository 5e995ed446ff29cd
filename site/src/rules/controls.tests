import ./chart { liquids }
import ./grid { spot }
import ./laying { Yard }
import ./liquid { Liquid }
import ./shift { coming }
import ../puzzles/book

const valve = spot(1, 1)

fn three_ways() -> Shift {
  floor = chart.read("""
    . V
      ^
    V<~<b<~<P
      v
    . V
    """)

  Shift { works: floor.endless_works() }
}

test "a valve goes round its exits, and a full circle leaves the plan as it was" {
  var shift = three_ways(), opened = List<Spot?>()
  for _ in 0..3 {
    turn_valve(edit shift, valve)
    opened.push(with_valves_of(shift.works, shift.preview().works).network.next(valve))
  }

  expect opened == [spot(1, 0), spot(1, 2), spot(0, 1)] and shift.plan.steps.is_empty()
}

test "a flush pushes the last of the dye out, and no more" {
  var shift = three_ways()
  flush(edit shift)
  flush(edit shift)
  expect shift.preview().works.bolt(1) == liquids("~b")
}

test "a turn toward a branch goes when the branch does" {
  var shift = three_ways()
  shift.works.join([spot(3, 1), spot(3, 2)])
  shift.request(:pump(:red))
  turn_valve(edit shift, spot(3, 1))
  lift(edit shift, grid.cell(3, 2))
  expect shift.plan.steps.map(step => step.action) == [:pump(:red)]
}

// ## Changing things while the pump runs

// A Pick chooses one of whatever there is, so that most deeds find a valve, a piece or a step.
pub type Pick = Int where 0 <= it < 60
pub type Beats = Int where 1 <= it <= 6
pub type Heading = north | east | south | west

pub type Deed =
  | run(Beats)
  | add(Liquid, Beats)
  | flush
  | turn(Pick)
  | shorten(Pick)
  | swap(Pick, Pick)
  | draw(from: Pick, List<Heading>)
  | lift(Pick)

pub fn act(edit shift: Shift, yard: Yard, deed: Deed) {
  network = shift.works.network
  (pieces, valves, steps) = (network.pipes.keys(), network.valves(), shift.plan.steps.size)
  match deed {
    :run(_) => {}
    :add(liquid, count) => shift.request(:pump(liquid), count)
    :flush => flush(edit shift)
    :turn(pick) => if valves.size > 0 { turn_valve(edit shift, valves[pick % valves.size]) }
    :shorten(pick) => if steps > 0 { shift.plan.shorten(pick % steps) }
    :swap(a, b) => if steps > 0 { shift.plan.steps.swap(a % steps, b % steps) }
    :draw(pick, headings) => {
      var trail: List<Cell> = [pieces[pick % pieces.size].cell]
      for heading in headings {
        (east, south) = [(0, -1), (1, 0), (0, 1), (-1, 0)][Int(heading)]
        last = trail[trail.size - 1]
        laying.extend(edit trail, grid.cell(last.x + east, last.y + south))
      }

      shift.works = laying.sketch(shift.works, yard, trail).works
    }
    :lift(pick) => {
      own = pieces.filter(piece => not network.pipes[piece].is_fixed)
      if own.size > 0 { lift(edit shift, own[pick % own.size].cell) }
    }
  }
}

fn all_coming(shift: Shift) -> List<List<Liquid>> {
  future = shift.preview().works
  List.filled_by(shift.works.vats.size, vat => coming(shift.works, future, vat))
}

// All the units of a dye that there are, in the tanks, in the pipes and on these bolts.
fn total(works: Works, bolts: [List<Liquid>], dye: Liquid) -> Int {
  (works.left_in_tank(dye) else panic("a puzzle has tanks"))
    + works.network.pipes.count((_, pipe) => pipe.holds == dye)
    + bolts.sum(bolt => bolt.count(unit => unit == dye))
}

// Each game starts from a puzzle's solution, so it has pipe of the player's and a long plan. The
// test's own bolts get only what was last shown as coming.
test "the bolts get what was shown as coming, whatever is changed between beats" (
  deeds: List<Deed>,
) {
  puzzle = book.dockets[each(3, 6, 7, 10, 11)].puzzle()
  var shift = puzzle.solution else panic("a docket has a solution")
  var bolts = shift.works.vats.map(_ => List<Liquid>()), shown = all_coming(shift)
  totals = liquid.dyes.map(dye => total(shift.works, bolts, dye))
  for deed in deeds + [:run(6)] {
    if deed is :run(beats) {
      for _ in 0..beats {
        made = shift.works.strokes.size
        if not shift.beat() { expect shown.all(units => units.is_empty()) }
        for stroke in shift.works.strokes[made..] {
          bolts[stroke.vat].push(shown[stroke.vat].remove(0))
        }

        expect all_coming(shift) == shown
      }
    } else {
      before = copy shift
      act(edit shift, puzzle.yard, deed) catch _ { expect shift == before }
      shown = all_coming(shift)
    }

    expect List.filled_by(bolts.size, vat => shift.works.bolt(vat)) == bolts
    expect liquid.dyes.map(dye => total(shift.works, bolts, dye)) == totals
  }
}

test "after any play, a flush leaves no dye on the route, and wastes no water" (deeds: List<Deed>) {
  puzzle = book.dockets[each(3, 10)].puzzle()
  var shift = puzzle.start
  for deed in deeds {
    act(edit shift, puzzle.yard, deed) catch _ { continue }
  }

  before = shift.preview().works
  flush(edit shift) catch _ {
    expect shift.preview().stall() is not none or before.blockage() is not none
    return
  }

  after = shift.preview().works
  added = after.strokes[before.strokes.size..]
  expect after.network.route().spots.all(piece => after.network.holds(piece) == :water)
  expect added.all(stroke => stroke.pumped == :water) and added.last()?.emerged != :water
}
