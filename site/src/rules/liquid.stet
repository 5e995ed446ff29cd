// What flows in the pipes: clear water, and six dyes that go round the color wheel.
import json { Json }

pub type Liquid = water | red | orange | yellow | green | blue | violet
pub Liquid is Json

pub const dyes: List<Liquid> = [:red, :orange, :yellow, :green, :blue, :violet]

// Dyes that face each other across the wheel would turn to mud if they touched.
pub table clashes(a: Liquid, b: Liquid) -> Bool {
  :red    | :green  => true
  :green  | :red    => true
  :orange | :blue   => true
  :blue   | :orange => true
  :yellow | :violet => true
  :violet | :yellow => true
  _       | _       => false
}

// Each dye clashes with the one opposite it on the wheel, and with no other.
claim every i, a in dyes {
  every j, b in dyes { clashes(a, b) == (j == (i + 3) % 6) }
}

// Clashing is mutual, and water can go next to anything, which is what makes it a plug.
claim every a: Liquid {
  every b: Liquid { clashes(a, b) == clashes(b, a) }
}

claim every a: Liquid { not clashes(a, :water) and not clashes(a, a) }

test "each dye clashes with the one opposite it on the wheel, and with no other" {
  for i, dye in dyes {
    expect dyes.filter(other => clashes(dye, other)) == [dyes[(i + 3) % 6]]
  }
}
