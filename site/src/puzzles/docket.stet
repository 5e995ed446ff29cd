// A puzzle as it's written down. rules/chart.stet explains the picture and the symbols for liquids.
import ../rules/chart { liquids }
import ../rules/grid { Cell, Spot, cell }
import ../rules/laying { Yard }
import ../rules/shift { Shift }
import ../rules/vat { Vat }
import ../rules/works { Supply, Works }
import ./puzzle { Puzzle }

// There's an order for each vat, from north to south, or none for a vat that takes anything.
//
// `trails` and `plan` are the solution. A trail such as "8,2ssw" starts at a cell and goes by
// compass points. In the plan, a trail of one step turns a valve, and other words are pumped.
pub data Docket {
  title: Text,
  brief: Text,
  chart: Text,
  orders: List<Text?>,
  tanks: Text = "",
  spare_pipe: Size = 0,
  trails: Text = "",
  plan: Text,
}

pub fn Docket.puzzle(self) -> Puzzle {
  floor = chart.read(@chart)
  vats = List.filled_by(floor.vats.size, i => Vat {
    spot: floor.vats[i],
    order: @orders[i].map(order => liquids(order)),
  })

  start = Shift { works: Works(floor.network, vats, Supply.of(liquids(@tanks))) }
  yard = Yard { clutter: floor.clutter, stock: @spare_pipe }
  Puzzle { title: @title, brief: @brief, start, yard, solution: @solve(start, yard) }
}

fn Docket.solve(self, take shift: Shift, yard: Yard) -> Shift {
  for word in @trails.words() {
    trail = read_trail(word) else panic("{word} isn't a trail")
    shift.works = laying.lay(shift.works, yard, trail) catch _ { panic("{word} can't be laid") }
  }

  for word in @plan.words() {
    if read_trail(word) is some([valve, exit]) {
      shift.plan.add(:turn(Spot { cell: valve }, Spot { cell: exit }))
    } else {
      for liquid in liquids(word) { shift.plan.add(:pump(liquid)) }
    }
  }

  shift
}

fn read_trail(word: Str) -> List<Cell>? {
  (column, some(rest)) = word.cut(',') else return none
  var here = cell(try column.to_int(), try rest[..1].to_int())
  var trail: List<Cell> = [here]
  for way in rest[1..].bytes {
    match way {
      'n' => here.y -= 1
      's' => here.y += 1
      'e' => here.x += 1
      'w' => here.x -= 1
      else => return none
    }

    trail.push(here)
  }

  trail
}

expect read_trail("10,4nw") == [cell(10, 4), cell(10, 3), cell(9, 3)]
