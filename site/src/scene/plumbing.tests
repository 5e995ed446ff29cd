import ../rules/grid { Layer, cell, spot }

// Red stands under a bridge at (1, 1), and neither piece is linked to anything.
fn crossing(layer: Layer) -> Network {
  var pipes = Map<Spot, Pipe>()
  pipes[spot(1, 1)] = Pipe { holds: :red }
  pipes[Spot { cell: cell(1, 1), layer }] = Pipe {}
  Network(spot(10, 4), pipes)
}

fn is_drawn_crossed(network: Network) -> Bool {
  [under, over] = Plumbing.of(network, none).tubes
      .filter(tube => tube.bend.center == center_of(cell(1, 1)))
    else return false
  under.holds == :red and under.bend.to.dot(over.bend.to) == 0
}

test "dye that's left alone under a bridge can still be seen" {
  expect is_drawn_crossed(crossing(:east_west_bridge))
}

test "a bridge is drawn across the piece under it, whichever of their links are left" {
  layer = each(Layer.east_west_bridge, Layer.north_south_bridge)
  var network = crossing(layer)
  for neighbor in [spot(0, 1), spot(2, 1), spot(1, 0), spot(1, 2)] {
    is_along = (neighbor.cell.y == 1) == (layer == :east_west_bridge)
    piece = Spot { cell: cell(1, 1), layer: if is_along { layer } else { :floor } }
    network.add_piece(neighbor)
    match each("in", "out", "lifted") {
      "in" => network.add_exit(neighbor, piece)
      "out" => network.add_exit(piece, neighbor)
      else => {}
    }
  }

  expect is_drawn_crossed(network)
}
