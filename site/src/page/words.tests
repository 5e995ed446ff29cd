import ../puzzles/book
import ../rules/grid { Cell }
import ../rules/laying

test "whatever trail is refused, the excuse only names the wrench in a puzzle that has one" {
  puzzle = each(book.dockets).puzzle()
  works = puzzle.start.works
  for piece in works.network.pipes.keys() + works.vats.map(vat => vat.spot) {
    for (x, y) in [(0, 0), (10, 0), (0, 8), (10, 8)] {
      var trail: List<Cell> = [piece.cell]
      laying.extend(edit trail, grid.cell(x, y))
      said = excuse(laying.sketch(works, puzzle.yard, trail).snag else continue)
      if puzzle.yard.stock == 0 {
        expect not said.contains("wrench")
      } else {
        expect not said.contains("no pipe")
      }
    }
  }
}
