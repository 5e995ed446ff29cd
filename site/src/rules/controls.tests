import ./chart { liquids }
import ./grid { spot }
import ./vat { Vat }

const valve = spot(1, 1)

fn three_ways() -> Shift {
  floor = chart.read("""
    . V
      ^
    V<~<b<~<P
      v
    . V
    """)

  Shift { works: Works(floor.network, floor.vats.map(spot => Vat { spot }), :endless) }
}

test "a valve goes round its exits, and a full circle leaves the plan as it was" {
  var shift = three_ways(), opened = List<Spot?>()
  for _ in 0..3 {
    turn_valve(edit shift, valve)
    opened.push(with_valves_of(shift.works, shift.preview().works).network.next(valve))
  }

  expect opened == [spot(1, 0), spot(1, 2), spot(0, 1)] and shift.plan.steps.is_empty()
}

test "a flush pushes the last of the dye out, and no more" {
  var shift = three_ways()
  flush(edit shift)
  flush(edit shift)
  expect shift.preview().works.bolt(1) == liquids("~b")
}

test "a turn toward a branch goes when the branch does" {
  var shift = three_ways()
  shift.works.join([spot(3, 1), spot(3, 2)])
  shift.request(:pump(:red))
  turn_valve(edit shift, spot(3, 1))
  lift(edit shift, grid.cell(3, 2))
  expect shift.plan.steps.map(step => step.action) == [:pump(:red)]
}
