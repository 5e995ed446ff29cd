import ../rules/grid { Layer, cell, spot }

// Red stands under a bridge at (1, 1), and neither piece is linked to anything.
fn crossing(layer: Layer) -> Network {
  var pipes = Map<Spot, Pipe>()
  pipes[spot(1, 1)] = Pipe { holds: :red }
  pipes[Spot { cell: cell(1, 1), layer }] = Pipe {}
  Network(spot(10, 4), pipes)
}

fn is_drawn_crossed(network: Network) -> Bool {
  [under, over] = Plumbing.of(network, none).tubes
      .filter(tube => tube.bend.center == center_of(cell(1, 1)))
    else return false
  under.holds == :red and under.bend.to.dot(over.bend.to) == 0
}

test "dye that's left alone under a bridge can still be seen" {
  expect is_drawn_crossed(crossing(:east_west_bridge))
}
