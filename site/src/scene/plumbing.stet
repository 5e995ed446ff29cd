// Works out the tubes and fittings that show a network.
import shading { Vec2 }
import ../rules/grid { Spot }
import ../rules/liquid { Liquid }
import ../rules/network { Network, Pipe }
import ../rules/works { Stroke }
import ./fittings { Fitting }
import ./paint { center_of }
import ./tubes { Bend, Tube }

pub data Plumbing { tubes: List<Tube> = [], fittings: List<Fitting> = [] }

// `stroke` is the one that's being shown, which the network has already made.
pub fn Plumbing.of(network: Network, stroke: Stroke?) -> Plumbing {
  route = network.route().spots
  var plumbing = Plumbing {}
  for spot, pipe in network.pipes {
    if spot == network.pump { continue }
    plumbing.add_fittings(network, spot, inlets_of(network, spot, route), pipe.exits)
    plumbing.tubes.push(Tube {
      bend: open_bend(network, spot, route),
      holds: pipe.holds,
      pushed_out: held_next(network, spot) else stroke?.emerged else :water,
      is_moving: stroke is not none and route.has(spot),
      is_on_route: route.has(spot),
      is_fixed: pipe.is_fixed,
      is_bridge: spot.layer != :floor,
    })
  }

  plumbing.tubes.sort_by(tube => tube.is_bridge)
  plumbing
}

// The way that liquid takes through a piece, as the valves stand.
pub fn open_bend(network: Network, spot: Spot, route: [Spot]) -> Bend {
  bend_at(network, spot, inlets_of(network, spot, route).first(), network.next(spot))
}

fn held_next(network: Network, spot: Spot) -> Liquid? { network.holds(try network.next(spot)) }

// The pieces that lead into this one. If one of them is feeding it, that comes first.
fn inlets_of(network: Network, spot: Spot, route: [Spot]) -> List<Spot> {
  network.inlets(spot).sorted_by(other => (network.next(other) != spot, not route.has(other)))
}

fn Plumbing.add_fittings(edit self, network: Network, spot: Spot, inlets: [Spot], exits: [Spot]) {
  bend = bend_at(network, spot, inlets.first(), exits.first())
  if exits.size > 1 or inlets.size > 1 {
    @fittings.push(Fitting { kind: if exits.size > 1 { :valve } else { :join }, bend })
    for inlet in inlets {
      for exit in exits {
        @fittings.push(Fitting { kind: :groove, bend: bend_at(network, spot, inlet, exit) })
      }
    }
  }

  if exits.is_empty() { @fittings.push(Fitting { kind: :cap, bend }) }
  if inlets.is_empty() {
    @fittings.push(Fitting { kind: :cap, bend: Bend { ..bend, to: bend.from } })
  }
}

// A piece that's loose at one end is drawn straight. One that's loose at both runs east and west,
// unless its place in a crossing says otherwise.
fn bend_at(network: Network, spot: Spot, inlet: Spot?, exit: Spot?) -> Bend {
  center = center_of(spot.cell)
  from = inlet.map(other => center_of(other.cell) - center)
  to = exit.map(other => center_of(other.cell) - center)
  is_north_south = spot.layer == :north_south_bridge
    or (spot.layer == :floor and network.pipes.has(Spot { ..spot, layer: :east_west_bridge }))
  alone = if is_north_south { shading.vec2(0, 1) } else { shading.vec2(-1, 0) }
  heading = to else from.map(side => side * -1) else alone
  Bend { center, from: from else heading * -1, to: heading }
}
