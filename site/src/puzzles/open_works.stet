// The open works, which has no orders to fill and no end to its dye.
import ../rules/chart

pub fn floor_plan() -> chart.Chart {
  chart.read("""
    . . o<y g<g<b # . . #
        v ^ v   ^
    V<r<o y<y # b . r<y .
            v   ^   v ^
    . . . . g . b<v r y .
            v     ^ v ^
    V<r<v<v<+<b . v ~ o .
            v ^   ^ v ^
    . . # . b g<g<b<b o<P
            v     v
    V<r<v<v<b . . v>v>r .
        ^             v
    . . v<b<b<g<g<y . r .
              v   ^   v
    V<v<r<r . y . y<o<o .
          ^   v
    . # . o<o<y . # . . #
    """)
}
