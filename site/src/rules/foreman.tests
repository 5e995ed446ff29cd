import ../puzzles/open_works

test "the foreman never stalls the open works, and every vat gets cloth" {
  var shift = Shift { works: open_works.floor_plan().endless_works() }
  var foreman = Foreman(each(1, 2, 3))
  for _ in 0..400 {
    foreman.top_up(edit shift)
    expect shift.beat()
  }

  for vat in 0..4 { expect shift.works.bolt(vat).size > 15 }
}
