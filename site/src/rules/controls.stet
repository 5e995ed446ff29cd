// What the player's controls do to a shift. Additions to the plan act at its end so far.
import ./grid { Cell, Spot }
import ./laying
import ./plan { Count }
import ./shift { Shift }
import ./works { Works }

// Opens a valve's next exit.
pub fn turn_valve(edit shift: Shift, valve: Spot) {
  pipe = shift.preview().works.network.pipes.get(valve) else return
  exit = pipe.exits.get(1) else return

  // Turning a valve again replaces the last turn, and a full circle leaves no step at all.
  var revised = copy shift
  if revised.plan.steps.last()?.action is some(:turn(turned, _)) and turned == valve {
    _ = revised.plan.steps.pop()
  }

  if revised.preview().works.network.next(valve) != exit { revised.request(:turn(valve, exit)) }
  shift = revised
}

// Adds just enough water to push all the dye on the open route into its vat.
pub fn flush(edit shift: Shift) {
  network = shift.preview().works.network
  route = network.route().spots
  last_dye = route.find_where(spot => network.holds(spot) != :water) else return
  shift.request(:pump(:water), Count(route.size - last_dye))
}

// Lifting a piece also takes from the plan any turn that has lost its valve or its exit.
pub fn lift(edit shift: Shift, cell: Cell) {
  laying.lift(edit shift.works, cell)
  network = shift.works.network
  shift.plan.steps.retain(step => match step.action {
    :pump(_) => true
    :turn(valve, exit) => network.valves().has(valve) and network.pipes[valve].exits.has(exit)
  })
}

// The works as they are now, but with the valves as they'll be in the future.
pub fn with_valves_of(take works: Works, future: Works) -> Works {
  for valve in future.network.valves() {
    if future.network.next(valve) is some(exit) { works.turn(valve, exit) }
  }

  works
}
