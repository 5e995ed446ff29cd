// What the player does to the works with the pointer.
import ../rules/grid { Cell, Spot }
import ../rules/liquid { Liquid }
import ../scene/vessels
import ./session

pub fn tap(cell: Cell) {
  if session.shift.works.network.valves().has(Spot { cell }) {
    session.turn_valve(Spot { cell })
  } else if Liquid.all.first_where(liquid => vessels.tank_cell(liquid) == cell) is some(liquid) {
    session.add(liquid)
  }
}
