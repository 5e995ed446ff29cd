// Something to play, and how it's scored.
import ../rules/laying { Yard }
import ../rules/shift { Shift }

// The solution has its pipe laid and its plan made, and is ready to pump. There's none where there
// are no orders.
pub data Puzzle { title: Text, brief: Text, start: Shift, yard: Yard, solution: Shift? = none }

// The number of strokes that the solution takes.
pub fn Puzzle.par(self) -> Size? { (try @solution).preview().works.strokes.size }

pub type Stars = Int where 0 <= it <= 3

pub fn stars_for(strokes: Size, par: Size) -> Stars {
  // Filling the orders earns a star, coming within a quarter of par two, and making par three.
  claim result >= 1
  claim (result >= 2) == (4 * strokes <= 5 * par)
  claim (result == 3) == (strokes <= par)

  if strokes <= par { 3 } else if strokes <= par + par / 4 { 2 } else { 1 }
}

expect [19, 20, 21, 25, 26].map(strokes => Int(stars_for(Size(strokes), 20))) == [3, 3, 2, 2, 1]
