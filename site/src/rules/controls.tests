import ./chart { liquids }
import ./grid { spot }
import ./liquid { Liquid }
import ./shift { coming }
import ../test_helpers/deeds { Deed, act }
import ../test_helpers/titles { puzzle_titled }

const valve = spot(1, 1)

fn three_ways() -> Shift {
  floor = chart.read("""
    . V
      ^
    V<~<b<~<P
      v
    . V
    """)

  Shift { works: floor.endless_works() }
}

test "a valve goes round its exits, and a full circle leaves the plan as it was" {
  var shift = three_ways(), opened = List<Spot?>()
  for _ in 0..3 {
    turn_valve(edit shift, valve)
    opened.push(with_valves_of(shift.works, shift.preview().works).network.next(valve))
  }

  expect opened == [spot(1, 0), spot(1, 2), spot(0, 1)] and shift.plan.steps.is_empty()
}

test "a flush pushes the last of the dye out, and no more" {
  var shift = three_ways()
  flush(edit shift)
  flush(edit shift)
  expect shift.preview().works.bolt(1) == liquids("~b")
}

test "a turn toward a branch goes when the branch does" {
  var shift = three_ways()
  shift.works.join([spot(3, 1), spot(3, 2)])
  shift.request(:pump(:red))
  turn_valve(edit shift, spot(3, 1))
  lift(edit shift, grid.cell(3, 2))
  expect shift.plan.steps.map(step => step.action) == [:pump(:red)]
}

// ## Changing things while the pump runs

fn all_coming(shift: Shift) -> List<List<Liquid>> {
  future = shift.preview().works
  List.filled_by(shift.works.vats.size, vat => coming(shift.works, future, vat))
}

// All the units of a dye that there are, in the tanks, in the pipes and on these bolts.
fn total(works: Works, bolts: [List<Liquid>], dye: Liquid) -> Int {
  (works.left_in_tank(dye) else panic("a puzzle has tanks"))
    + works.network.pipes.count((_, pipe) => pipe.holds == dye)
    + bolts.sum(bolt => bolt.count(unit => unit == dye))
}

fn beat_by_beat(deeds: [Deed]) -> List<Deed> {
  deeds.flat_map(deed => if deed is :run(beats) { List.filled(beats, Deed.run(1)) } else { [deed] })
}

// Each game starts from a puzzle's solution, so it has pipe of the player's and a long plan. The
// test's own bolts get only what was last shown as coming.
test "the bolts get what was shown as coming, whatever is changed between beats" (
  deeds: List<Deed>,
) {
  title = each(
    "Yesterday's Leavings",
    "A Valve of Your Own",
    "Over the Top",
    "Back to Front",
    "The Guild's Commission",
  )
  puzzle = puzzle_titled(title)
  var shift = puzzle.solution else panic("a docket has a solution")
  var bolts = shift.works.vats.map(_ => List<Liquid>()), shown = all_coming(shift)
  totals = liquid.dyes.map(dye => total(shift.works, bolts, dye))
  for deed in beat_by_beat(deeds + [:run(6)]) {
    before = copy shift
    act(edit shift, puzzle.yard, deed) catch _ { expect shift == before }
    if deed is :run(_) {
      if shift == before { expect shown.all(units => units.is_empty()) }
      for stroke in shift.works.strokes[before.works.strokes.size..] {
        bolts[stroke.vat].push(shown[stroke.vat].remove(0))
      }

      expect all_coming(shift) == shown
    } else {
      shown = all_coming(shift)
    }

    expect List.filled_by(bolts.size, vat => shift.works.bolt(vat)) == bolts
    expect liquid.dyes.map(dye => total(shift.works, bolts, dye)) == totals
  }
}

test "after any play, a flush leaves no dye on the route, and wastes no water" (deeds: List<Deed>) {
  puzzle = puzzle_titled(each("Yesterday's Leavings", "Back to Front"))
  var shift = puzzle.start
  for deed in deeds {
    act(edit shift, puzzle.yard, deed) catch _ { continue }
  }

  before = shift.preview().works
  flush(edit shift) catch _ {
    expect shift.preview().stall() is not none or before.blockage() is not none
    return
  }

  after = shift.preview().works
  added = after.strokes[before.strokes.size..]
  expect after.network.route().spots.all(piece => after.network.holds(piece) == :water)
  expect added.all(stroke => stroke.pumped == :water) and added.last()?.emerged != :water
}
