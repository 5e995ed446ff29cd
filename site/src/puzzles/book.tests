import ../rules/liquid { clashes }

test "every puzzle's solution fills its orders, in the strokes that a search found" {
  puzzles = dockets.map(docket => docket.puzzle())
  for puzzle in puzzles {
    solved = (puzzle.solution else panic("a docket has a solution")).preview()
    expect solved.works.are_orders_filled() and solved.plan.steps.is_empty()
    expect not puzzle.start.works.are_orders_filled()
  }

  pars = puzzles.filter_map(puzzle => puzzle.par())
  expect pars == [14, 22, 20, 19, 22, 24, 27, 28, 19, 23, 18, 28]
}

test "no puzzle starts with clashing colors touching" {
  network = each(dockets).puzzle().start.works.network
  for spot, pipe in network.pipes {
    ahead = network.holds(network.next(spot) else continue) else continue
    expect not clashes(pipe.holds, ahead)
  }
}

test "the titles differ, since stars are saved by title" {
  expect Set.of(dockets.map(docket => docket.title)).size == dockets.size
}
