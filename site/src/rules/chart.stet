// Reads the floor plan of a works from a picture in text, such as this one:
//
//     V<r<r<~<P
//           v
//     V<g<g<~ #
//
// Every second character of every second line is a cell, and the arrows between them are the ways
// that liquid flows. P is the pump, V is a vat, # is clutter and a dot is bare floor. A piece of
// pipe is ~ if it holds water, or else its dye's initial. + is a crossing that's full of water,
// where the pipe that runs east or west goes over the other.
import ./grid { Cell, Spot, cell }
import ./liquid { Liquid, dyes }
import ./network { Network, Pipe }
import ./vat { Vat }
import ./works { Works }

// The vats are listed from north to south.
pub data Chart { network: Network, vats: List<Spot>, clutter: List<Cell> }

// A valve starts with the first of these arrows that it has open.
const arrows: List<(u8, Int, Int)> = [('<', -1, 0), ('^', 0, -1), ('>', 1, 0), ('v', 0, 1)]

pub fn read(picture: Str) -> Chart {
  lines = picture.lines()
  var pipes = Map<Spot, Pipe>(), vats = List<Spot>(), clutter = List<Cell>(), pump: Spot? = none
  for y in 0..grid.rows {
    for x in 0..grid.columns {
      here = cell(x, y)
      symbol = symbol_at(lines, 2 * x, 2 * y)
      match symbol {
        '.' | ' ' => {}
        '#' => clutter.push(here)
        'V' => vats.push(Spot { cell: here })
        else => add_pipes(edit pipes, lines, here)
      }

      if symbol == 'P' { pump = Spot { cell: here } }
    }
  }

  Chart { network: Network(pump else panic("a chart has a pump"), pipes), vats, clutter }
}

// Works on this floor whose tanks never run out, and whose vats take anything.
pub fn Chart.endless_works(self) -> Works {
  Works(@network, @vats.map(spot => Vat { spot }), :endless)
}

fn add_pipes(edit pipes: Map<Spot, Pipe>, lines: [Str], here: Cell) {
  holds = liquid_for(symbol_at(lines, 2 * here.x, 2 * here.y))
  pipes[Spot { cell: here }] = Pipe { holds, is_fixed: true }
  for (arrow, east, south) in arrows {
    if symbol_at(lines, 2 * here.x + east, 2 * here.y + south) != arrow { continue }
    exit = spot_on_way(lines, cell(here.x + east, here.y + south), east != 0)
    pipes.get_or_insert(spot_on_way(lines, here, east != 0), Pipe { is_fixed: true }).exits
      .push(exit)
  }
}

fn spot_on_way(lines: [Str], cell: Cell, is_east_west: Bool) -> Spot {
  is_bridge = is_east_west and symbol_at(lines, 2 * cell.x, 2 * cell.y) == '+'
  Spot { cell, layer: if is_bridge { :east_west_bridge } else { :floor } }
}

fn symbol_at(lines: [Str], column: Int, row: Int) -> u8 {
  (lines.get(row) else "").bytes.get(column) else ' '
}

// The dye with this initial, or water for any other symbol.
fn liquid_for(symbol: u8) -> Liquid { dyes.first_where(dye => dye.name[0] == symbol) else :water }

// Reads a row of units, such as "rr~g".
pub fn liquids(symbols: Str) -> List<Liquid> { symbols.bytes.map(liquid_for) }
