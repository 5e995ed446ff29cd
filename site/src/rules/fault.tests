import ./chart { liquids }
import ./grid { spot }
import ./vat { Vat }
import ../test_helpers/deeds { Deed, meddled }
import ../test_helpers/plain_model { one_by_one, stages }

// The vat wants only the blue, so the second stroke spoils its order.
fn one_pipe(units: Str) -> Shift {
  floor = chart.read("V<b<y<~<~<P")
  vats = [Vat { spot: spot(0, 0), order: [:blue] }]
  var shift = Shift { works: Works(floor.network, vats, :endless) }
  for liquid in liquids(units) { shift.plan.add(:pump(liquid)) }
  shift
}

test "a plug that spoils an order is the fault of the color that needs it" {
  shift = one_pipe("rg")
  expect first_fault(shift, shift.preview()) == Fault { position: 1, spoils: 0 }
}

test "an order that's already spoiled is no fault of the plan" {
  var shift = one_pipe("rg~~~~~~")
  for _ in 0..2 { _ = shift.beat() }
  expect shift.works.first_spoiled() == 0 and first_fault(shift, shift.preview()) is none
}

fn is_spoiled(works: Works, vat: Size) -> Bool {
  order = works.vats[vat].order else return false
  dyed = works.bolt(vat).filter(unit => unit != :water)
  dyed.size > order.size or dyed != order[..dyed.size]
}

fn fault_by_trying(shift: Shift) -> Fault? {
  actions = one_by_one(shift.plan)
  works = stages(shift.works, actions)
  for position in 0..actions.size {
    after = works.get(position + 1) else return Fault { position, spoils: none }
    for vat in 0..after.vats.size {
      if is_spoiled(after, vat) and not is_spoiled(works[position], vat) {
        return Fault { position, spoils: vat }
      }
    }
  }

  none
}

test "the fault is the first unit that spoils an order or stalls, when each is tried in turn" (
  deeds: List<Deed>,
) {
  title = each("A Plug of Water", "Two Customers", "Keep Them Apart", "The Guild's Commission")
  shift = meddled(title, deeds)
  expect first_fault(shift, shift.preview()) == fault_by_trying(shift)
}
