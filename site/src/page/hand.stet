// What the player does to the works with a pointer, or with the arrow keys.
import ../rules/grid { Cell, Spot }
import ../rules/laying
import ../rules/liquid { Liquid }
import ../scene/vessels
import ./session/game
import ./session/marking
import ./session/moves

// A press is a tap until it leaves its cell.
type Grip = open | tapping | drawing | lifting

pub type Input = keys | pointer(id: Int)

var grip = Grip.open
var holder = Input.keys
pub var cursor: Cell? = none
pub var trail: List<Cell> = []
pub var has_wrench = false

pub live sketch = laying.sketch(game.shift.works, game.puzzle.yard, @trail)

// A puzzle with no pipe to lay has no button for the wrench, so it mustn't be left in hand.
pub fn toggle_wrench() {
  @has_wrench = not @has_wrench and game.puzzle.yard.stock != 0
  if @has_wrench { marking.clear() }
}

task put_wrench_away {
  restart on game.place

  @has_wrench = false
}

// Only the input that made a press can move or end it.
fn is_held_by_another(input: Input) -> Bool { @grip != :open and @holder != input }

pub fn press(input: Input, cell: Cell, lifts: Bool = false) {
  // A finger that's only resting gives way, and a drag doesn't.
  if is_held_by_another(input) and @grip != :tapping { return }
  (@holder, @cursor) = (input, cell)
  if (lifts or @has_wrench) and cell.is_on_grid() {
    @grip = :lifting
    moves.lift(cell)
  } else {
    (@grip, @trail) = (:tapping, [cell])
  }
}

pub fn move_to(input: Input, cell: Cell) {
  if is_held_by_another(input) or @cursor == cell { return }
  from = replace(edit @cursor, cell)
  match @grip {
    :open => {}
    :lifting => sweep(from else panic("a press puts the cursor down"), cell)
    :tapping | :drawing => if @trail[0].is_on_grid() {
      @grip = :drawing
      marking.clear()
      laying.extend(edit @trail, cell.nearest_on_grid())
    }
  }
}

// A quick pointer skips cells, and the wrench lifts from those too.
fn sweep(from: Cell, to: Cell) {
  var here = from
  while here != to {
    here = here.toward(to)
    moves.lift(here, is_quiet: true)
  }
}

pub fn release(input: Input) {
  if is_held_by_another(input) { return }
  if @grip == :tapping { tap(@trail[0]) }
  if @grip == :drawing { moves.lay(@sketch) }
  let_go()
}

pub fn let_go() { (@grip, @trail) = (:open, []) }

pub fn leave(input: Input) {
  if not is_held_by_another(input) { withdraw() }
}

pub fn withdraw() {
  let_go()
  @cursor = none
}

fn tap(cell: Cell) {
  if game.shift.works.network.valves().has(Spot { cell }) { moves.add(:turn(Spot { cell })) }
  if tank_at(cell) is some(liquid) { moves.add(:liquid(liquid)) }
}

fn tank_at(cell: Cell) -> Liquid? {
  Liquid.all.first_where(liquid => vessels.tank_cell(liquid) == cell)
}

pub live can_tap = @cursor is some(cell)
  and (tank_at(cell) is not none or game.shift.works.network.valves().has(Spot { cell }))

// An arrow key moves the cursor by one cell, and draws while Shift is held.
pub fn nudge(east: Int, south: Int, draws: Bool) {
  from = (@cursor else game.shift.works.network.pump.cell).nearest_on_grid()
  if draws and @grip == :open { press(:keys, from) }
  move_to(:keys, grid.cell(from.x + east, from.y + south).nearest_on_grid())
}

pub fn tap_cursor() { tap(@cursor else return) }

pub fn lift_cursor() { moves.lift(@cursor else return) }
