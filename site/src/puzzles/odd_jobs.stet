// Puzzles without end. Pipes are laid at random and the foreman works a shift at them. What he
// delivers becomes the orders, so there's always a solution, and his is the one to match.
import random { Rng }
import ../rules/foreman { Foreman }
import ../rules/grid { Cell, cell, spot }
import ../rules/laying { Yard }
import ../rules/network { Network, Pipe }
import ../rules/plan { Plan }
import ../rules/shift { Shift }
import ../rules/vat { Vat, dyes_in }
import ../rules/works { Supply, Works }
import ./puzzle { Puzzle }

const batches_for_each_vat = 6
const spare_pipe = 4

pub fn puzzle(number: Int) -> Puzzle {
  var rng = random.new(number)
  rows: List<Int> = if number % 3 == 0 { [2, 6] } else { [1, 4, 7] }
  loop {
    solution = with_orders(edit rng, plumb(edit rng, rows) else continue) else continue
    return Puzzle {
      title: "Odd Job {number}",
      brief: "The foreman made up these orders, and he can fill them at par. Can you?",
      start: Shift { works: solution.works },
      yard: Yard { clutter: scatter_clutter(edit rng, solution.works), stock: spare_pipe },
      solution,
    }
  }
}

// Whether a job has been begun, and still has orders to fill. One that's back at its start counts
// as begun while there's a step to undo. This is told without the job's puzzle, since making ten of
// those would hold up the order book.
pub fn is_unfinished(shift: Shift, can_undo: Bool) -> Bool {
  has_own_pipe = shift.works.network.pipes.any((_, pipe) => not pipe.is_fixed)
  is_begun = can_undo or has_own_pipe or shift.plan.has_had_steps()
  is_begun and not shift.works.are_orders_filled()
}

// Lays a winding main from the pump, and a branch from somewhere on it to each vat.
fn plumb(edit rng: Rng, rows: [Int]) -> Works? {
  pump = spot(10, rng.between(1, 7))
  var works = Works(Network(pump, Map()), rows.map(row => Vat { spot: spot(0, row) }), :endless)
  (first, second) = (rng.between(0, 8), rng.between(2, 6))
  main = [
    pump.cell,
    cell(9, pump.cell.y),
    cell(9, first),
    cell(7, first),
    cell(7, second),
    cell(5, second),
  ]
  works = try with_pipe(works, main)
  for index, row in rows {
    forks =
      works.network.pipes.keys().filter(piece => piece.layer == :floor and 3 <= piece.cell.x <= 7)
    from = if index == 0 { cell(5, second) } else { (try rng.choice(forks)).cell }
    bend = rng.between(2, from.x)
    works = try with_pipe(works, [from, cell(bend, from.y), cell(bend, row), cell(0, row)])
  }

  works
}

fn with_pipe(works: Works, corners: [Cell]) -> Works? {
  var trail: List<Cell> = [corners[0]]
  for corner in corners { laying.extend(edit trail, corner) }
  laying.lay(works, Yard {}, trail) catch _ { none }
}

// The foreman works one shift to fill the pipes, and plans another. It's none unless that gives
// every vat an order of a fair length.
fn with_orders(edit rng: Rng, works: Works) -> Shift? {
  var foreman = Foreman(rng.below(1_000_000))
  yesterday = plan_shift(edit foreman, works).preview().works
  today = plan_shift(edit foreman, Works(bolted_down(yesterday.network), works.vats, :endless))
  done = today.preview().works
  var vats = copy works.vats
  for index in 0..vats.size {
    order = dyes_in(done.bolt(index))
    if not (4 <= order.size <= 12) { return none }
    vats[index].order = order
  }

  supply = Supply.of(done.strokes.map(stroke => stroke.pumped))
  ordered = Works(today.works.network, vats, supply)
  Shift { works: ordered, plan: until_filled(Shift { works: ordered, plan: today.plan }) }
}

// The shift's plan, up to the stroke that fills the last order.
fn until_filled(take shift: Shift) -> Plan {
  var done = Plan {}
  while not shift.works.are_orders_filled() {
    before = copy shift.plan
    if not shift.beat() { panic("the orders are what this plan delivers") }
    if shift.plan != before {
      done.add(before.steps[0].action)
    } else if shift.works.are_orders_filled() {
      // That was a plug, which has to be asked for now that no color comes after it.
      done.add(:pump(:water))
    }
  }

  done
}

fn plan_shift(edit foreman: Foreman, works: Works) -> Shift {
  var shift = Shift { works }
  for _ in 0..batches_for_each_vat * works.vats.size { foreman.add_batch(edit shift) }
  shift
}

fn bolted_down(network: Network) -> Network {
  pipes =
    Map.of(network.pipes.keys(), piece => (piece, Pipe { ..network.pipes[piece], is_fixed: true }))
  Network(network.pump, pipes)
}

fn scatter_clutter(edit rng: Rng, works: Works) -> List<Cell> {
  var bare = List<Cell>()
  for y in 0..grid.rows {
    for x in 1..grid.columns {
      if not works.network.pipes.has(spot(x, y)) { bare.push(cell(x, y)) }
    }
  }

  rng.sample(bare, 7)
}
