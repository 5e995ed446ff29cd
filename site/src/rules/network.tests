import ./grid { spot }

// The pump feeds a valve, whose open branch holds blue and whose shut one holds green.
fn fork() -> Network {
  var pipes = Map<Spot, Pipe>()
  pipes[spot(3, 0)] = Pipe { holds: :red, exits: [spot(2, 0)] }
  pipes[spot(2, 0)] = Pipe { holds: :yellow, exits: [spot(1, 0), spot(2, 1)] }
  pipes[spot(1, 0)] = Pipe { holds: :blue, exits: [spot(0, 0)] }
  pipes[spot(2, 1)] = Pipe { holds: :green }
  Network(spot(3, 0), pipes)
}

test "units come out in the order that they stood in, and the shut branch stays still" {
  var network = fork(), emerged = List<Liquid>()
  for _ in 0..4 { emerged.push(network.push(network.route().spots, :violet)) }
  expect emerged == [:blue, :yellow, :red, :violet]
  expect network.holds(spot(2, 1)) == :green
}

test "a valve changes the route, but only toward an exit that it has" {
  var network = fork()
  network.turn(spot(2, 0), spot(9, 9))
  expect network.route() == Route { spots: [spot(3, 0), spot(2, 0), spot(1, 0)], end: spot(0, 0) }
  network.turn(spot(2, 0), spot(2, 1))
  expect network.route() == Route { spots: [spot(3, 0), spot(2, 0), spot(2, 1)], end: none }
}

test "a route round a ring stops where it meets itself" {
  var pipes = fork().pipes
  pipes[spot(1, 0)] = Pipe { exits: [spot(2, 0)] }
  expect Network(spot(3, 0), pipes).route().end == spot(2, 0)
}
