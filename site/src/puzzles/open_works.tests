test "every bolt has some stripes when the works open" {
  works = puzzle(each(0..200)).start.works
  for vat in 0..works.vats.size { expect not works.bolt(vat).is_empty() }
}

test "full rolls are shipped, and the pipes are left as they were" {
  var works = puzzle(1).start.works
  while works.strokes.size < strokes_to_fill_the_rolls {
    ship_full_rolls(edit works)
    _ = works.pump(:red)
  }

  network = copy works.network
  ship_full_rolls(edit works)
  expect works.strokes.is_empty() and works.network == network
}
