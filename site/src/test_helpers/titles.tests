// Picks a puzzle from the order book.
import ../puzzles/book
import ../puzzles/puzzle { Puzzle }

pub fn puzzle_titled(title: Str) -> Puzzle {
  docket = book.dockets.first_where(it => it.title == title) else panic("no puzzle is {title}")
  docket.puzzle()
}
