// The open works, which has no orders to fill and no end to its dye.
import ../rules/chart
import ../rules/foreman { Foreman }
import ../rules/laying { Yard }
import ../rules/shift { Shift }
import ../rules/works { Works }
import ./puzzle { Puzzle }

// The foreman has already been at work for long enough to give every bolt this many stripes.
const head_start = 14

pub fn puzzle(seed: Int) -> Puzzle {
  floor = floor_plan()
  var shift = Shift { works: floor.endless_works() }
  var foreman = Foreman(seed)
  for vat in 0..floor.vats.size {
    while shift.works.bolt(vat).size < head_start {
      foreman.top_up(edit shift)
      if not shift.beat() { panic("the foreman never blocks his own route") }
    }
  }

  Puzzle {
    title: "Colors in the Pipeline",
    brief: "The pipes are always full, so each unit that's pumped in pushes another out. "
      + "Watch the foreman, take over from him, or try the puzzles.",
    start: shift,
    yard: Yard { clutter: floor.clutter },
  }
}

// This takes the foreman most of an hour.
const strokes_to_fill_the_rolls = 5000

// Full rolls are sent away and new bolts are started, so that the works can run for days without
// their record of strokes slowing them down.
pub fn ship_full_rolls(edit works: Works) {
  claim identical(works.network, old works.network) and works.vats == old works.vats
  claim if old works.strokes.size < 5000 {
    identical(works, old works)
  } else {
    works.strokes.is_empty()
  }

  if works.strokes.size >= strokes_to_fill_the_rolls {
    works = Works(works.network, works.vats, :endless)
  }
}

pub fn floor_plan() -> chart.Chart {
  chart.read("""
    . . o<y g<g<b # . . #
        v ^ v   ^
    V<r<o y<y # b . r<y .
            v   ^   v ^
    . . . . g . b<v r y .
            v     ^ v ^
    V<r<v<v<+<b . v ~ o .
            v ^   ^ v ^
    . . # . b g<g<b<b o<P
            v     v
    V<r<v<v<b . . v>v>r .
        ^             v
    . . v<b<b<g<g<y . r .
              v   ^   v
    V<v<r<r . y . y<o<o .
          ^   v
    . # . o<o<y . # . . #
    """)
}
