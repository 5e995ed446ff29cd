import ../rules/liquid

test "an odd job needs its valves, and the foreman's plan fills its orders" {
  job = puzzle(each(1..=40))
  solution = job.solution else panic("an odd job has a solution")
  expect solution.works == job.start.works and not job.start.works.are_orders_filled()
  expect solution.preview().works.are_orders_filled() and solution.preview().plan.steps.is_empty()
  expect solution.plan.steps.any(step => step.action is :turn(_, _))
  expect job.yard.spare(job.start.works.network) == spare_pipe
}

test "any odd job can be solved at par, from tanks that hold just enough" (number: u16) {
  job = puzzle(1 + Int(number))
  done = (job.solution else panic("an odd job has a solution")).preview().works
  expect done.are_orders_filled() and job.par() == done.strokes.size
  expect liquid.dyes.all(dye => done.left_in_tank(dye) == 0)
}

test "a number always gives the same job" {
  expect puzzle(7) == puzzle(7) and puzzle(7).start != puzzle(8).start
}
