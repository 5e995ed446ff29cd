// The open works, which has no orders to fill and no end to its dye.
import ../rules/chart
import ../rules/foreman { Foreman }
import ../rules/laying { Yard }
import ../rules/shift { Shift }
import ../rules/vat { Vat }
import ../rules/works { Works }
import ./puzzle { Puzzle }

// The foreman has already been at work for this many beats, so that no bolt is bare.
const head_start = 130

pub fn puzzle(seed: Int) -> Puzzle {
  floor = floor_plan()
  var shift = Shift { works: Works(floor.network, floor.vats.map(spot => Vat { spot }), :endless) }
  var foreman = Foreman(seed)
  for _ in 0..head_start {
    foreman.top_up(edit shift)
    _ = shift.beat()
  }

  Puzzle {
    title: "Colors in the Pipeline",
    brief: "The pipes are always full, so each unit that's pumped in pushes another out. "
      + "Watch the foreman, take over from him, or try the puzzles.",
    start: shift,
    yard: Yard { clutter: floor.clutter },
  }
}

pub fn floor_plan() -> chart.Chart {
  chart.read("""
    . . o<y g<g<b # . . #
        v ^ v   ^
    V<r<o y<y # b . r<y .
            v   ^   v ^
    . . . . g . b<v r y .
            v     ^ v ^
    V<r<v<v<+<b . v ~ o .
            v ^   ^ v ^
    . . # . b g<g<b<b o<P
            v     v
    V<r<v<v<b . . v>v>r .
        ^             v
    . . v<b<b<g<g<y . r .
              v   ^   v
    V<v<r<r . y . y<o<o .
          ^   v
    . # . o<o<y . # . . #
    """)
}
