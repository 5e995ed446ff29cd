import ./grid { spot }

test "an order is filled by its dyes in order, whatever water comes between them" {
  vat = Vat { spot: spot(0, 0), order: [:red, :red, :blue] }
  expect vat.progress([]) == :waiting
  expect vat.progress([:water, :red, :water, :red]) == :waiting
  expect vat.progress([:red, :water, :red, :blue, :water]) == :filled
  expect vat.progress([:red, :blue]) == :spoiled
  expect vat.progress([:red, :red, :blue, :blue]) == :spoiled
  expect vat.matched([:red, :water, :blue, :blue]) == 1
}

test "a rag vat can't be spoiled" (stripes: List<Liquid>) {
  expect Vat { spot: spot(0, 0) }.progress(stripes) == :rags
}
