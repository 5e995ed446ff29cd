// Four puzzles with two orders each.
import ./docket { Docket }

pub const dockets: List<Docket> = [two_customers, buffer, own_valve, over_the_top]

const two_customers = Docket {
  title: "Two Customers",
  brief: "Somebody has mixed two orders in one pipe. Whatever is in the valve goes the way "
    + "that it points.",
  chart: """
    . . . . # . . . . . .

    . . . . . . . . . . #

    V<~<~<~ . . y<b<y . #
          ^     v   ^
    . . . ~ . . r . y . .
          ^     v   ^
    . # . ~<r<y<r . b . .
          v         ^
    . . . ~ . . . . b . .
          v         ^
    V<~<~<~ . . . . r<~<P

    . . . . . # # . . . .

    . . . . . # . . . . .
    """,
  orders: ["rrrbbr", "yybyyoo"],
  tanks: "oo",
  plan: "~~ 3,4s o 3,4n o~ 3,4s ~~~~ 3,4n ~~~~~~~ 3,4s ~~~~~~",
}

const buffer = Docket {
  title: "Keep Them Apart",
  brief: "The pump won't push a color against one that it clashes with. Only one unit "
    + "of water is ahead of the red, so mind where it goes.",
  chart: """
    . . # . . . . . . . .

    . . . . . . . # # . .

    V<~<~<~<g . # . . . .
            ^
    . . . . g . . . . . .
            ^
    . . v<v<~<r<r<r . ~<P
        v         ^   v
    . . ~ . . . . y . ~ .
        v         ^   v
    V<~<~ . . . . y<~<~ .

    . . . . # . . . . . .

    . . . . . # . . . . #
    """,
  orders: ["ggrrbb", "vvryyo"],
  tanks: "bbo",
  plan: "4,4n o~~ 4,4w ~~~bb~~~~~~~~~ 4,4n ~~~~~~~",
}

const own_valve = Docket {
  title: "A Valve of Your Own",
  brief: "Drag away from the side of a pipe to make a valve. Where you put it matters.",
  chart: """
    . . . . . . . # . . .

    V<~<~<~<~<~ . . o<~<P
              ^     v
    . . . . . r . . o . .
              ^     v
    . . # # . r . . v . .
              ^     v
    . . # . . ~ . . v . .
              ^     v
    . . . # . r<v<o<o . .

    . . . . . . . . . . #

    V . . . . . . . . . #

    . . . . . . . . . # .
    """,
  orders: ["rrrooooy", "vvvbb"],
  tanks: "ybb",
  spare_pipe: 8,
  trails: "5,5sswwwww",
  plan: "y 5,5s ~ 5,5n ~~ 5,5s ~~ 5,5n ~~~bb~~~~~~~~ 5,5s ~~~~~~~~",
}

const over_the_top = Docket {
  title: "Over the Top",
  brief: "A pipe that's drawn straight across another becomes a bridge.",
  chart: """
    . . . . . . . # . . #

    V<~<~<~<~<r . . . . .
              ^
    . . . # . r . g<y<g .
              ^   v   ^
    . . . . . ~ . g . g .
              ^       ^
    V . . . . ~ . . . b .
              ^
    . . . . . o . # . . .
              ^
    . . # . . o . # . . .
              ^
    . . # # . r<r<~<~<~<P

    . . . . . . . . . . .
    """,
  orders: ["rroorr", "ggyggbv"],
  tanks: "v",
  spare_pipe: 10,
  trails: "9,7nnn 7,3swwwwwww",
  plan: "~~~~~~~~~~v~ 9,7n ~~~~~~~~~~~~~~~~",
}
