// Turns a trail of cells that the player has dragged over into pipe. A trail that leaves a pipe
// makes a valve, one that ends on a pipe joins it, and one that goes straight across makes a
// bridge.
import ./grid { Cell, Layer, Spot }
import ./network { Network }
import ./works { Works }

// What limits the laying. `stock` is how many pieces may be down at once, if there's a limit.
pub data Yard { clutter: List<Cell> = [], stock: Size? = none }

pub type Snag =
  | loose_start
  | in_the_way
  | against_the_flow
  | single_outlet
  | both_fixed
  | bend_on_bridge
  | out_of_pipe
  | fixed
  | holds_dye

pub fn Yard.spare(self, network: Network) -> Int? {
  (try @stock) - network.pipes.values().count(pipe => not pipe.is_fixed)
}

// Follows the pointer to a cell, a step at a time. Going back over the trail shortens it.
pub fn extend(edit trail: List<Cell>, goal: Cell) {
  while trail.last() is some(last) and last != goal {
    next = last.toward(goal)
    if trail.find(next) is some(earlier) { trail.truncate(earlier + 1) } else { trail.push(next) }
  }
}

// The works with as much of the trail laid as can be, the number of its cells that that took, and
// what stopped the rest.
pub data Sketch { works: Works, reach: Size, snag: Snag? }

pub fn sketch(works: Works, yard: Yard, trail: [Cell]) -> Sketch {
  var snag: Snag? = none
  for reach in reverse 2..=trail.size {
    laid = lay(works, yard, trail[..reach]) catch found {
      snag = found
      continue
    }

    return Sketch { works: laid, reach, snag }
  }

  Sketch { works, reach: min(trail.size, 1), snag }
}

pub fn lay(works: Works, yard: Yard, trail: [Cell]) -> Works {
  require trail.size >= 2

  if trail.any(cell => not cell.is_on_grid() or yard.clutter.has(cell)) { fail Snag.in_the_way }
  var spots = List.filled_by(trail.size, i => Spot { cell: trail[i] })
  for i in 0..trail.size { spots[i].layer = layer_for(works.network, trail, i) }
  if not works.network.pipes.has(spots[0]) and not is_vat(works, spots[0]) { fail Snag.loose_start }
  if is_drawn_upstream(works, spots) { spots.reverse() }
  for i in 1..spots.size { check_link(works, spots[i - 1], spots[i]) }

  var laid = copy works
  laid.join(spots)
  if (yard.spare(laid.network) else 0) < 0 { fail Snag.out_of_pipe }
  laid
}

// A trail that starts at a vat, or at the empty tail of a pipe, is drawn against the flow.
fn is_drawn_upstream(works: Works, spots: [Spot]) -> Bool {
  network = works.network
  is_tail = spots[0] != network.pump and network.inlets(spots[0]).is_empty()
  is_vat(works, spots[0]) or (is_tail and not network.leads_to(spots[0], spots[1]))
}

fn check_link(works: Works, from: Spot, to: Spot) {
  network = works.network
  if network.leads_to(from, to) { return }
  if is_vat(works, from) or to == network.pump or network.leads_to(to, from) {
    fail Snag.against_the_flow
  }

  if (from == network.pump or from.layer != :floor) and network.next(from) is not none {
    fail Snag.single_outlet
  }

  // Every link touches a piece of the player's, so that lifting the piece takes the link away.
  if is_fixed(works, from) and is_fixed(works, to) { fail Snag.both_fixed }
}

// The layer that a trail is on at one of its cells.
fn layer_for(network: Network, trail: [Cell], i: Size) -> Layer {
  here = trail[i]
  neighbors = [trail.get(i - 1), trail.get(i + 1)].filter_map(cell => cell)
  along = bridge_between(here, neighbors[0])
  is_straight = neighbors.all(other => bridge_between(here, other) == along)
  if top_piece(network, here) is some(top) and top.layer != :floor {
    if not is_straight { fail Snag.bend_on_bridge }
    return if top.layer == along { along } else { :floor }
  }

  is_crossing =
    is_straight and neighbors.size == 2 and lies_across(network, Spot { cell: here }, along)
  if is_crossing { along } else { :floor }
}

// The kind of bridge that would run from one cell to its neighbor.
fn bridge_between(a: Cell, b: Cell) -> Layer {
  if a.y == b.y { :east_west_bridge } else { :north_south_bridge }
}

// Whether a piece runs only crosswise to this kind of bridge.
fn lies_across(network: Network, spot: Spot, bridge: Layer) -> Bool {
  pipe = network.pipes.get(spot) else return false
  links = network.inlets(spot) + pipe.exits
  spot != network.pump and links.all(other => bridge_between(spot.cell, other.cell) != bridge)
}

fn top_piece(network: Network, cell: Cell) -> Spot? {
  Layer.all.map(layer => Spot { cell, layer }).last_where(spot => network.pipes.has(spot))
}

fn is_vat(works: Works, spot: Spot) -> Bool { works.vats.any(vat => vat.spot == spot) }

fn is_fixed(works: Works, spot: Spot) -> Bool {
  works.network.pipes.get(spot)?.is_fixed else is_vat(works, spot)
}

// Takes up the player's uppermost piece in a cell. There's nothing to do on bare floor.
pub fn lift(edit works: Works, cell: Cell) {
  pieces =
    Layer.all.map(layer => Spot { cell, layer }).filter(spot => works.network.pipes.has(spot))
  if pieces.is_empty() { return }
  piece = pieces.last_where(spot => not is_fixed(works, spot)) else fail Snag.fixed
  if not works.lift(piece) { fail Snag.holds_dye }
}
