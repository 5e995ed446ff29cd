// The four hardest puzzles, in which nearly all the dye is already in the pipes.
import ./docket { Docket }

pub const dockets: List<Docket> = [siding, salvage, back_to_front, commission]

const siding = Docket {
  title: "The Siding",
  brief: "Nothing can overtake in a pipe, and the tanks are empty. But one batch can wait "
    + "while another goes by.",
  chart: """
    . . . . . . . . . . #

    . # # . . . . . . . .

    . # . . . . . . . . .

    . . ~<~<~<~<~ . y<y<y
        v       ^   v   ^
    . . ~ . . # ~ . r . ~
        v       ^   v   ^
    V<~<~<~<~<~<~<r<r . P

    . . . . . . . . . . .

    . . . . . . . # . . .

    . . . # . . . . # . .
    """,
  orders: ["yryryr"],
  plan: "~~~~ 6,5n ~~~~~~~~ 6,5w ~ 6,5n ~ 6,5w ~ 6,5n ~ 6,5w ~~~",
}

const salvage = Docket {
  title: "Salvage",
  brief: "All the dye that's left is in three old pipes. Join them up, and mind which way "
    + "they flow.",
  chart: """
    . . . . . . . . . . #

    . # . . . v<b<b . . .
                  ^
    . . . # . . . g . . .

    . . . # . . . . . . .

    V . . . . . . . # . P

    . . r . . . . . # . .
        ^
    . . r<v . . . . . . .

    . . . . . . o<o<y . .

    # . . . # . . . . . .
    """,
  orders: ["rrvvbbgooy"],
  spare_pipe: 18,
  trails: "10,4sssww 6,7nnnnen 5,1sssssww 2,5nww",
  plan: "~~~~~~~~~~~~~~~~~~~~~~~",
}

const back_to_front = Docket {
  title: "Back to Front",
  brief: "The night shift pumped this order backward. You have six pieces of pipe.",
  chart: """
    . . . . . . # . . . .

    . # . . . . . . . . .

    . . # . . . . . y<y<r
                    v   ^
    . . . . . . . . b # r
                    v   ^
    V<~<~<~<~<~<~<~<b # P

    . . . . . . . . . . .

    . . . . . . . . . . .

    . . # # . . . . . # .

    . . . . . . . . . . .
    """,
  orders: ["rryybb"],
  spare_pipe: 6,
  trails: "7,4nws 7,4swwn",
  plan: "~ 7,4s ~~ 7,4n ~~ 7,4w ~~ 7,4n ~~~ 7,4s ~~~~~~~~",
}

const commission = Docket {
  title: "The Guild's Commission",
  brief: "Three orders share one pipe, and the violet has nowhere to go.",
  chart: """
    . . . . . . . # . . .

    V<~<~<r<r<~ . . . # #
              ^
    . . . . . g<v<~ . # .
              v   ^
    V<~<~<~<b ~ . y . . .
            ^ v   ^
    . . # . ~<y . r . y<P
            v     ^   v
    V<~<g<~<~ . # r . o .
                  ^   v
    . . . . . . . ~<v<o .

    V . . . . . . . . . .

    . . . . . . # . . . #
    """,
  orders: ["rrrro", "bygb", "gyoy", none],
  tanks: "b",
  spare_pipe: 7,
  trails: "4,5sswwww",
  plan: """
    5,2s ~~~~ 5,2n ~~ 5,2s 4,4s 4,5s ~~ 5,2n b 5,2s 4,5w ~~~ 5,2n ~~~~~ 5,2s 4,5s ~
    4,5w ~~~~~ 4,4n ~~~~~
    """,
}
