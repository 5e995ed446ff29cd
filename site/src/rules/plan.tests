import ./grid { spot }

test "units of one liquid gather into a batch, and can be taken off it one at a time" {
  var plan = Plan {}
  for liquid in [Liquid.red, :red, :water, :red] { plan.add(:pump(liquid)) }
  expect plan.steps.map(step => Int(step.count)) == [2, 1, 1]
  plan.shorten(1)
  plan.shorten(0)
  expect plan.steps.map(step => step.action) == [:pump(:red), :pump(:red)]
}

test "only the last of several turns of one valve is kept" {
  var plan = Plan {}
  plan.add(:turn(spot(5, 5), spot(4, 5)))
  plan.add(:turn(spot(5, 5), spot(5, 4)))
  plan.add(:turn(spot(7, 7), spot(6, 7)))
  expect plan.steps.map(step => step.action)
    == [:turn(spot(5, 5), spot(5, 4)), :turn(spot(7, 7), spot(6, 7))]
}
