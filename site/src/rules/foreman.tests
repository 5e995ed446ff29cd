import ../puzzles/open_works
import ./vat { Vat }

test "the foreman never stalls the open works, and every vat gets cloth" {
  floor = open_works.floor_plan()
  var shift = Shift { works: Works(floor.network, floor.vats.map(spot => Vat { spot }), :endless) }
  var foreman = Foreman(each(1, 2, 3))
  for _ in 0..400 {
    foreman.top_up(edit shift)
    expect shift.beat()
  }

  for vat in 0..4 { expect shift.works.bolt(vat).size > 15 }
}
