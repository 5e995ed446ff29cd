// What a player can do to a shift, for tests of the rules that generate their play.
import ../rules/controls
import ../rules/grid { Cell }
import ../rules/laying { Yard }
import ../rules/liquid { Liquid }
import ../rules/shift { Shift }
import ./titles { puzzle_titled }

// A Pick chooses one of whatever there is, so that most deeds find a valve, a piece or a step.
pub type Pick = Int where 0 <= it < 60
pub type Beats = Int where 1 <= it <= 6
pub type Heading = north | east | south | west

pub type Deed =
  | run(Beats)
  | add(Liquid, Beats)
  | flush
  | turn(Pick)
  | shorten(Pick)
  | swap(Pick, Pick)
  | draw(from: Pick, List<Heading>)
  | lift(Pick)

// It fails if the deed is refused.
pub fn act(edit shift: Shift, yard: Yard, deed: Deed) {
  network = shift.works.network
  (pieces, valves, steps) = (network.pipes.keys(), network.valves(), shift.plan.steps.size)
  match deed {
    :run(beats) => for _ in 0..beats { _ = shift.beat() }
    :add(liquid, count) => shift.request(:pump(liquid), count)
    :flush => controls.flush(edit shift)
    :turn(pick) => if valves.size > 0 {
      controls.turn_valve(edit shift, valves[pick % valves.size])
    }
    :shorten(pick) => if steps > 0 { shift.plan.shorten(pick % steps) }
    :swap(a, b) => if steps > 0 { shift.plan.steps.swap(a % steps, b % steps) }
    :draw(pick, headings) => {
      var trail: List<Cell> = [pieces[pick % pieces.size].cell]
      for heading in headings {
        (east, south) = [(0, -1), (1, 0), (0, 1), (-1, 0)][Int(heading)]
        last = trail[trail.size - 1]
        laying.extend(edit trail, grid.cell(last.x + east, last.y + south))
      }

      shift.works = laying.sketch(shift.works, yard, trail).works
    }
    :lift(pick) => {
      own = pieces.filter(piece => not network.pipes[piece].is_fixed)
      if own.size > 0 { controls.lift(edit shift, own[pick % own.size].cell) }
    }
  }
}

// A solution that's been meddled with, so it may be part done, or stall, or spoil an order.
pub fn meddled(title: Str, deeds: [Deed]) -> Shift {
  puzzle = puzzle_titled(title)
  var shift = puzzle.solution else panic("a docket has a solution")
  for deed in deeds {
    act(edit shift, puzzle.yard, deed) catch _ { continue }
  }

  shift
}
