// The first four puzzles, which bring in the pump, the pipes, the plugs and the valves.
import ./docket { Docket }

pub const dockets: List<Docket> = [always_full, missing_length, plug_of_water, leavings]

const always_full = Docket {
  title: "Always Full",
  brief: "Each unit that goes in pushes one out. Add two blue, flush them through with "
    + "water, and pump.",
  chart: """
    . . # . . . . . . . #

    . . # # . . . . . . .

    . . . . . . . . . . .

    . . . . . o<r<r<~ . .
              v     ^
    V<r<r<o<y<y . . ~<~<P

    . . . . . . . . . . .

    . . . . . . # . . . .

    . . . . . . . . # # .

    # . . . . . . . . # .
    """,
  orders: ["rroyyorrbb"],
  tanks: "bb",
  plan: "bb~~~~~~~~~~~~",
}

const missing_length = Docket {
  title: "The Missing Length",
  brief: "Drag from the capped end to the vat to lay pipe. New pipe is full of water, "
    + "which only leaves a thin line.",
  chart: """
    # . . . . . # . . . .

    . . . . . . # . . . .

    . . . . . . # . r<y<P

    . . . # . . # . . . .

    . . . # . . . . . . .

    . . . # . . . . . . .

    V . . # . . . . . . .

    . . . # . . . . . # .

    . . . # . . . . . . .
    """,
  orders: ["ryooyr"],
  tanks: "ooyr",
  spare_pipe: 19,
  trails: "8,2sswwwnnwwwssssww",
  plan: "ooyr~~~~~~~~~~~~~~~~~~",
}

const plug_of_water = Docket {
  title: "A Plug of Water",
  brief: "Red and green clash, so the pump puts water between them. So do orange and blue, "
    + "and yellow and violet.",
  chart: """
    . # . . . . . . . . #

    . . . . . # . . . # #

    . . . . . . . . . . .

    V<r<r<~<g<~<~<~ . . .
                  ^
    . . . . . . . ~ . . .
                  ^
    . . . . . . . ~ . . .
                  ^
    . . . . # . . ~<~<~<P

    . . . # # . . . . . .

    . . . . . . . . # . .
    """,
  orders: ["rrggrrgg"],
  tanks: "rrggg",
  plan: "g~rr~gg~~~~~~~~~~~~~",
}

const leavings = Docket {
  title: "Yesterday's Leavings",
  brief: "Nobody wants the violet. Tap the valve between batches, and watch the beads to "
    + "see where each unit will be.",
  chart: """
    . . . . . # . . . . #

    . . . . . . . . . . .

    V<~<~<~<~ . . b<v<v .
            ^     v   ^
    . . . . ~ . . b . ~ .
            ^     v   ^
    . # # . ~<v<v<v . ~<P
            v
    . . . . ~ . . . . . .
            v
    V<~<~<~<~ . . . . . .

    . . . . . . . # # . .

    . . . . . . . . . . #
    """,
  orders: ["bbggy", none],
  tanks: "ggy",
  plan: "g 4,4s gy~ 4,4n ~~ 4,4s ~~ 4,4n ~~~~~~~~~~~",
}
