import ./chart { liquids }
import ./grid { spot }
import ./liquid { Liquid }

const valve = spot(3, 0)
const exits = [spot(2, 0), spot(3, 1)]

fn fork() -> Shift {
  floor = chart.read("""
    V<y<b<r<~<P
          v
    . V<o<g
    """)

  Shift { works: floor.endless_works() }
}

test "the preview shows what each vat will get, with the plugs that the pump will add" {
  var shift = fork()
  shift.plan.add(:pump(:red), 2)
  shift.plan.add(:pump(:green), 2)
  shift.plan.add(:turn(valve, exits[1]))
  shift.plan.add(:pump(:water), 5)
  future = shift.preview()
  expect future.works.strokes.map(stroke => stroke.pumped) == liquids("rr~gg~~~~~")
  expect future.works.bolt(0) == liquids("ybr~~") and future.works.bolt(1) == liquids("og~gg")
  expect future.stall() is none and shift.works.strokes.is_empty()
}

test "the preview ends where the pump will stall, and says why" {
  var shift = fork()
  shift.plan.add(:turn(valve, exits[1]))
  shift.plan.add(:pump(:blue))
  expect shift.stall() is none
  expect shift.preview().stall() == :clash(valve, exits[1])
  expect shift.preview().plan.steps.size == 1
}

type Wish = pump(Liquid) | turn(is_south: Bool)

// The model keeps the trunk and the two branches as plain queues, with their fronts first.
test "a shift delivers what three plain queues would, as its preview said" (wishes: List<Wish>) {
  var trunk = liquids("r~~"), branches = [liquids("yb"), liquids("og")], open = 0
  var bolts = [List<Liquid>(), List<Liquid>()]
  var shift = fork(), is_stalled = false
  for wish in wishes {
    match wish {
      :turn(is_south) => {
        open = if is_south { 1 } else { 0 }
        shift.plan.add(:turn(valve, exits[open]))
      }
      :pump(liquid) => {
        shift.plan.add(:pump(liquid))
        is_stalled = is_stalled or clashes(branches[open][1], trunk[0])
        if is_stalled { continue }
        units: List<Liquid> = if clashes(trunk[2], liquid) { [:water, liquid] } else { [liquid] }
        for unit in units {
          trunk.push(unit)
          branches[open].push(trunk.remove(0))
          bolts[open].push(branches[open].remove(0))
        }
      }
    }
  }

  preview = shift.preview()
  while shift.beat() {}
  expect shift == preview
  expect [shift.works.bolt(0), shift.works.bolt(1)] == bolts
  expect (shift.stall() is not none) == is_stalled
}

test "a request that would stall the pump is refused" {
  var shift = fork()
  shift.request(:turn(valve, exits[1]))
  expect shift.request(:pump(:water)) fails Stall.clash(_, _)
  shift.request(:turn(valve, exits[0]))
  shift.request(:pump(:water), 3)
  expect shift.preview().works.strokes.size == 3
}
