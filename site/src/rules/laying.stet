// Turns a trail of cells that the player has dragged over into pipe. A trail that leaves a pipe
// makes a valve, one that ends on a pipe joins it, and one that goes straight across makes a
// bridge.
import ./grid { Cell, Layer, Spot }
import ./network { Network, is_lifted, only_adds }
import ./works { Works, keeps_goods }

// What limits the laying. `stock` is how many pieces may be down at once, if there's a limit.
pub data Yard { clutter: List<Cell> = [], stock: Size? = none }

pub type Snag =
  | loose_start
  | in_the_way
  | against_the_flow
  | single_outlet
  | both_fixed
  | bend_on_bridge
  | out_of_pipe
  | no_pipe
  | fixed
  | holds_dye

pub fn Yard.spare(self, network: Network) -> Int? {
  (try @stock) - network.pipes.values().count(pipe => not pipe.is_fixed)
}

// Follows the pointer to a cell, a step at a time. Going back over the trail shortens it.
pub fn extend(edit trail: List<Cell>, goal: Cell) {
  while trail.last() is some(last) and last != goal {
    next = last.toward(goal)
    if trail.find(next) is some(earlier) { trail.truncate(earlier + 1) } else { trail.push(next) }
  }
}

// The works with as much of the trail laid as can be, the number of its cells that that took, and
// what stopped the rest.
pub data Sketch { works: Works, reach: Size, snag: Snag? }

pub fn sketch(works: Works, yard: Yard, trail: [Cell]) -> Sketch {
  claim keeps_goods(works, result.works) and result.reach <= trail.size
  claim if result.reach < 2 {
    identical(result.works, works)
  } else {
    is_laid(works, result.works, yard, trail[..result.reach])
  }

  // It never stops short without saying why.
  claim (result.snag is none) == (result.reach == trail.size)

  var snag: Snag? = none
  for reach in reverse 2..=trail.size {
    laid = lay(works, yard, trail[..reach]) catch found {
      snag = found
      continue
    }

    return Sketch { works: laid, reach, snag }
  }

  Sketch { works, reach: min(trail.size, 1), snag }
}

pub fn lay(works: Works, yard: Yard, trail: [Cell]) -> Works {
  require trail.size >= 2
  claim if succeeds {
    keeps_goods(works, result) and is_laid(works, result, yard, trail)
  }

  if trail.any(cell => not cell.is_on_grid() or yard.clutter.has(cell)) { fail Snag.in_the_way }
  var spots = List.filled_by(trail.size, i => Spot { cell: trail[i] })
  for i in 0..trail.size { spots[i].layer = layer_for(works.network, trail, i) }
  if not works.network.pipes.has(spots[0]) and not works.is_vat(spots[0]) { fail Snag.loose_start }
  if is_drawn_upstream(works, spots) { spots.reverse() }
  for i in 1..spots.size { check_link(works, spots[i - 1], spots[i]) }

  prove every spot in spots { trail.has(spot.cell) }
  prove every cell in trail {
    any spot in spots { spot.cell == cell }
  }

  var laid = copy works
  laid.join(spots)
  prove every i in 1..spots.size { flows(laid.network, spots[i - 1].cell, spots[i].cell) } by {
    link_flows(laid.network, spots[i - 1], spots[i])
  }

  prove (every i, cell in trail { spots[i].cell == cell })
    or (every i, cell in trail { spots[trail.size - 1 - i].cell == cell })
  if (yard.spare(laid.network) else 0) < 0 {
    fail if yard.stock == 0 { Snag.no_pipe } else { Snag.out_of_pipe }
  }

  laid
}

// Whether each cell of the trail is now linked to the next, and no other link is new. New pieces
// are only on the trail, on the grid and clear of clutter and vats, and the player had that many.
pub spec fn is_laid(before: Works, after: Works, yard: Yard, trail: [Cell]) -> Bool {
  only_adds(before.network, after.network)
    and (every i in 1..trail.size {
      flows(after.network, trail[i - 1], trail[i]) or flows(after.network, trail[i], trail[i - 1])
    })
    and (every from: Spot {
      every to: Spot {
        if after.network.leads_to(from, to) and not before.network.leads_to(from, to) {
          are_neighbors_on(trail, from.cell, to.cell)
        }
      }
    })
    and (every spot: Spot {
      if after.network.pipes.has(spot) and not before.network.pipes.has(spot) {
        trail.has(spot.cell)
          and spot.cell.is_on_grid()
          and not yard.clutter.has(spot.cell)
          and not before.is_vat(spot)
      }
    })
    and (if yard.stock is some(stock) {
      after.network.pipes.values().count(pipe => not pipe.is_fixed) <= stock
    })
}

spec fn are_neighbors_on(trail: [Cell], a: Cell, b: Cell) -> Bool {
  any i in 1..trail.size {
    (trail[i - 1] == a and trail[i] == b) or (trail[i - 1] == b and trail[i] == a)
  }
}

spec fn flows(network: Network, from: Cell, to: Cell) -> Bool {
  any a: Layer {
    any b: Layer {
      network.leads_to(Spot { cell: from, layer: a }, Spot { cell: to, layer: b })
    }
  }
}

proof fn link_flows(network: Network, from: Spot, to: Spot) {
  require network.leads_to(from, to)
  claim flows(network, from.cell, to.cell)
}

// A trail that starts at a vat, or at the empty tail of a pipe, is drawn against the flow. A lone
// piece has no flow, so a trail from one only runs backward if it stops on a pipe's capped end.
fn is_drawn_upstream(works: Works, spots: [Spot]) -> Bool {
  network = works.network
  (first, last) = (spots[0], spots[spots.size - 1])
  if works.is_vat(first) { return true }
  if is_fed(network, first) { return false }
  if network.next(first) is not none { return not network.leads_to(first, spots[1]) }
  network.pipes.has(last) and is_fed(network, last) and network.next(last) is none
}

fn is_fed(network: Network, spot: Spot) -> Bool {
  spot == network.pump or not network.inlets(spot).is_empty()
}

fn check_link(works: Works, from: Spot, to: Spot) {
  network = works.network
  if network.leads_to(from, to) { return }
  if works.is_vat(from) or to == network.pump or network.leads_to(to, from) {
    fail Snag.against_the_flow
  }

  if (from == network.pump or from.layer != :floor) and network.next(from) is not none {
    fail Snag.single_outlet
  }

  // Every link touches a piece of the player's, so that lifting the piece takes the link away.
  if is_fixed(works, from) and is_fixed(works, to) { fail Snag.both_fixed }
}

// The layer that a trail is on at one of its cells.
fn layer_for(network: Network, trail: [Cell], i: Size) -> Layer {
  here = trail[i]
  neighbors = [trail.get(i - 1), trail.get(i + 1)].filter_map(cell => cell)
  along = bridge_between(here, neighbors[0])
  is_straight = neighbors.all(other => bridge_between(here, other) == along)
  if top_piece(network, here) is some(top) and top.layer != :floor {
    if not is_straight { fail Snag.bend_on_bridge }
    return if top.layer == along { along } else { :floor }
  }

  is_crossing =
    is_straight and neighbors.size == 2 and lies_across(network, Spot { cell: here }, along)
  if is_crossing { along } else { :floor }
}

// The kind of bridge that would run from one cell to its neighbor.
fn bridge_between(a: Cell, b: Cell) -> Layer {
  if a.y == b.y { :east_west_bridge } else { :north_south_bridge }
}

// Whether a piece runs only crosswise to this kind of bridge. A lone one runs no way at all.
fn lies_across(network: Network, spot: Spot, bridge: Layer) -> Bool {
  pipe = network.pipes.get(spot) else return false
  links = network.inlets(spot) + pipe.exits
  spot != network.pump
    and not links.is_empty()
    and links.all(other => bridge_between(spot.cell, other.cell) != bridge)
}

fn top_piece(network: Network, cell: Cell) -> Spot? {
  Layer.all.map(layer => Spot { cell, layer }).last_where(spot => network.pipes.has(spot))
}

fn is_fixed(works: Works, spot: Spot) -> Bool {
  works.network.pipes.get(spot)?.is_fixed else works.is_vat(spot)
}

// Takes up the player's uppermost piece in a cell. There's nothing to do on bare floor.
pub fn lift(edit works: Works, cell: Cell) {
  claim keeps_goods(old works, works)
  claim if fails { identical(works, old works) }
  claim if succeeds { is_cleared(old works, works, cell) }

  pieces =
    Layer.all.map(layer => Spot { cell, layer }).filter(spot => works.network.pipes.has(spot))
  if pieces.is_empty() { return }
  piece = pieces.last_where(spot => not is_fixed(works, spot)) else fail Snag.fixed
  if not works.lift(piece) { fail Snag.holds_dye }
}

// Whether one of the player's empty pieces has gone from the cell, or it was bare floor.
pub spec fn is_cleared(before: Works, after: Works, cell: Cell) -> Bool {
  if Layer.all.any(layer => before.network.pipes.has(Spot { cell, layer })) {
    any piece: Spot {
      piece.cell == cell
        and before.network.can_lift(piece)
        and is_lifted(before.network, after.network, piece)
    }
  } else {
    identical(after, before)
  }
}
