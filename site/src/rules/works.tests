import ./grid { spot }
import ./network { Pipe }

const valve = spot(2, 0)

// The pump feeds a valve. Its open branch holds yellow and leads to vat 0, and its shut one holds
// green and leads to vat 1.
fn fork(supply: Supply = :endless) -> Works {
  var pipes = Map<Spot, Pipe>()
  pipes[spot(3, 0)] = Pipe { holds: :red, exits: [valve] }
  pipes[valve] = Pipe { holds: :red, exits: [spot(1, 0), spot(2, 1)] }
  pipes[spot(1, 0)] = Pipe { holds: :yellow, exits: [spot(0, 0)] }
  pipes[spot(2, 1)] = Pipe { holds: :green, exits: [spot(2, 2)] }
  vats = [Vat { spot: spot(0, 0), order: [:yellow, :red] }, Vat { spot: spot(2, 2) }]
  Works(Network(spot(3, 0), pipes), vats, supply)
}

test "yesterday's batches come out first, and fill the order" {
  var works = fork()
  expect works.pump(:blue) == Stroke { pumped: :blue, emerged: :yellow, vat: 0 }
  expect not works.are_orders_filled()
  _ = works.pump(:blue)
  expect works.are_orders_filled()
  expect works.bolt(0) == [:yellow, :red] and works.bolt(1).is_empty()
  _ = works.pump(:blue)
  expect not works.are_orders_filled()
}

test "every order has to be filled, and any of them can be spoiled" {
  vats = [
    Vat { spot: spot(0, 0), order: [:yellow, :red] },
    Vat { spot: spot(2, 2), order: [:green] },
  ]
  var works = Works(fork().network, vats, :endless)
  for _ in 0..2 { _ = works.pump(:water) }
  expect not works.are_orders_filled() and works.first_spoiled() is none

  works.turn(valve, spot(2, 1))
  _ = works.pump(:blue)
  expect works.are_orders_filled() and works.first_spoiled() is none
  for _ in 0..3 { _ = works.pump(:water) }
  expect not works.are_orders_filled() and works.first_spoiled() == 1
}

test "the pump takes in one plug of water ahead of a color that would clash" {
  var works = fork()
  expect works.pump(:green).pumped == :water
  expect works.pump(:green).pumped == :green
}

test "a valve that points red at green stalls the pump, until water stands in it" {
  var works = fork()
  works.turn(valve, spot(2, 1))
  expect works.pump(:water) fails Stall.clash(valve, spot(2, 1))

  works.turn(valve, spot(1, 0))
  for _ in 0..2 { _ = works.pump(:water) }
  works.turn(valve, spot(2, 1))
  expect works.pump(:water) == Stroke { pumped: :water, emerged: :green, vat: 1 }
}

test "a tank runs out, and the river doesn't" {
  var works = fork(:tanks(Map.of([Liquid.blue], dye => (dye, Size(1)))))
  _ = works.pump(:blue)
  expect works.pump(:blue) fails Stall.empty_tank(:blue)
  expect works.pump(:violet) fails Stall.empty_tank(:violet)
  expect works.pump(:water).pumped == :water
}

test "nothing goes in when nothing can come out" {
  var pipes = fork().network.pipes
  pipes[spot(1, 0)] = Pipe {}
  var capped = Works(Network(spot(3, 0), pipes), fork().vats, :endless)
  expect capped.pump(:water) fails Stall.dead_end(spot(1, 0))

  pipes[spot(1, 0)] = Pipe { exits: [valve] }
  var ring = Works(Network(spot(3, 0), pipes), fork().vats, :endless)
  expect ring.pump(:water) fails Stall.ring(spot(1, 0))
}
