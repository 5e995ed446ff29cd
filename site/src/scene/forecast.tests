import ../rules/chart { liquids }
import ../rules/grid { spot }

const waiting = Vat { spot: spot(0, 3), order: liquids("rrby") }

test "an order shows what's delivered, what the plan promises, and what's still wanted" {
  row = order_row(Bench(waiting, liquids("~r"), liquids("~rbg")))
  expect row.map(token => token.kind)
    == [:delivered_swatch, :promised_swatch, :promised_swatch, :swatch]
  expect row.map(token => token.liquid) == liquids("rrby")
}

test "the preview crosses out the first wrong dye" {
  row = coming_row(Bench(waiting, liquids("r"), liquids("r~gb")))
  expect row.map(token => token.kind) == [:bead, :bead, :wrong_bead, :bead]
  expect row.map(token => token.liquid) == liquids("r~gb")
}

test "a preview of any length stays on its bench, in order" (coming: List<Liquid>) {
  places = coming_row(Bench(waiting, [], coming)).map(token => token.center.x)
  expect places == places.sorted() and places.all(x => row_start < x < row_start + row_length)
}

fn check_legible(coming: [Liquid]) {
  beads = coming_row(Bench(waiting, [], coming))
  expect beads.size >= (if coming.size <= 48 { coming.size } else { 12 })
  for i in 1..beads.size {
    expect beads[i].center.x - beads[i - 1].center.x > beads[i].radius
  }
}

test "in a preview of any length, no bead hides the middle of another" (
  batches: List<(Liquid, u8)>,
) {
  check_legible(batches.flat_map(((liquid, count)) => List.filled(Int(count), liquid)))
}

test "nor does a dye hide the water before it, in any row that's shown whole" {
  for units in 1..=48 {
    for waters in 0..=units {
      check_legible(List.filled(waters, Liquid.water) + List.filled(units - waters, Liquid.red))
    }
  }
}
