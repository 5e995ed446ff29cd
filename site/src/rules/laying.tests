import ./grid { cell, spot }
import ./liquid { Liquid }
import ./works { Supply }
import ./chart

const yard = Yard { clutter: [cell(4, 0)], stock: 8 }

// The pump's pipe stops short of the first vat, and an abandoned one leads to the second.
fn unfinished() -> Works {
  floor = chart.read("""
    . . . . #

    V . r<r<b<P

    V<g<g
    """)

  floor.endless_works()
}

fn through(corners: [(Int, Int)]) -> List<Cell> {
  var trail: List<Cell> = [cell(corners[0].0, corners[0].1)]
  for (x, y) in corners { extend(edit trail, cell(x, y)) }
  trail
}

test "a trail fills in the cells that the pointer skipped, and shortens when it's retraced" {
  expect through([(0, 0), (3, 0), (1, 0), (1, 1)]) == [cell(0, 0), cell(1, 0), cell(1, 1)]
}

test "a pipe can be drawn from either end, and starts full of water" {
  var laid = lay(unfinished(), yard, through(each([(2, 1), (0, 1)], [(0, 1), (2, 1)])))
  expect yard.spare(laid.network) == 7
  expect [laid.pump(:water).emerged, laid.pump(:water).emerged] == [:water, :red]
}

test "a branch makes a valve, which starts as it was" {
  laid = lay(unfinished(), yard, through([(3, 1), (3, 2), (2, 2)]))
  expect laid.network.pipes[spot(3, 1)].exits == [spot(2, 1), spot(3, 2)]
  expect laid.network.next(spot(3, 2)) == spot(2, 2)
  expect lay(unfinished(), yard, through([(2, 2), (3, 2), (3, 1)])) == laid
}

test "a trail that goes straight across a pipe bridges it" {
  var laid = lay(unfinished(), yard, through([(2, 1), (2, 0), (3, 0), (3, 2), (2, 2)]))
  bridge = Spot { cell: cell(3, 1), layer: :north_south_bridge }
  expect laid.network.route().spots.has(bridge) and laid.network.route().end == spot(0, 2)
  expect laid.network.valves().is_empty()
  expect lay(laid, yard, through([(3, 0), (3, 1), (2, 1)])) fails Snag.bend_on_bridge

  lift(edit laid, cell(3, 1))
  expect not laid.network.pipes.has(bridge) and laid.network.holds(spot(3, 1)) == :red
}

// A branch runs south from the pump's pipe and round to the second vat.
fn branch() -> List<Cell> { through([(4, 1), (4, 3), (0, 3), (0, 2)]) }

fn with_branch() -> Works { lay(unfinished(), yard, branch()) }

// The piece at (2, 3) has lost both of its neighbors.
fn with_lone_piece() -> Works {
  var works = with_branch()
  for x in [1, 3] { lift(edit works, cell(x, 3)) }
  works
}

test "a trail that goes over a lone piece takes it in, and doesn't bridge it" {
  expect lay(with_lone_piece(), yard, through([(4, 3), (0, 3)])) == with_branch()
}

test "a trail from a lone piece flows whichever way its other end needs" {
  half = lay(with_lone_piece(), yard, through([(2, 3), (each(0, 4), 3)]))
  for from, pipe in half.network.pipes {
    for to in pipe.exits { expect with_branch().network.leads_to(from, to) }
  }
}

test "whichever pieces of a pipe are lifted, drawing it again puts back the same pipe" {
  trail = branch()
  var works = with_branch()
  for place in trail[1..trail.size - 1] {
    if each(false, true) { lift(edit works, place) }
  }

  // The player may first draw on from any piece that's left.
  from = each(0..trail.size - 1)
  if works.network.pipes.has(Spot { cell: trail[from] }) { works = lay(works, yard, trail[from..]) }
  expect lay(works, yard, trail) == with_branch()
}

test "a trail is refused for what's wrong with it" {
  works = unfinished()
  expect lay(works, yard, through([(7, 7), (8, 7)])) fails Snag.loose_start
  expect lay(works, yard, through([(4, 1), (4, 0)])) fails Snag.in_the_way
  expect lay(works, yard, through([(3, 1), (3, -1)])) fails Snag.in_the_way
  expect lay(works, yard, through([(2, 1), (3, 1)])) fails Snag.against_the_flow
  expect lay(works, yard, through([(5, 1), (5, 2)])) fails Snag.single_outlet
  expect lay(works, yard, through([(2, 1), (2, 2)])) fails Snag.both_fixed
}

test "a sketch goes as far as the pipe lasts" {
  drawn = sketch(unfinished(), yard, through([(4, 1), (4, 8), (9, 8)]))
  expect drawn.reach == 9 and drawn.snag == :out_of_pipe and yard.spare(drawn.works.network) == 0
}

test "only the player's own pipe can be lifted, and only when there's no dye in it" {
  var works = lay(unfinished(), yard, through([(2, 1), (0, 1)]))
  var dry = copy works
  lift(edit dry, cell(1, 1))
  expect dry == unfinished()
  expect lift(edit works, cell(2, 1)) fails Snag.fixed
  _ = works.pump(:water)
  expect lift(edit works, cell(1, 1)) fails Snag.holds_dye
}

test "laying and lifting pipe in the middle of a game leave the cloth and the tanks alone" {
  start = lay(unfinished(), yard, through([(2, 1), (0, 1)]))
  var works = Works(start.network, start.vats, Supply.of([:blue, :blue, :blue]))
  for _ in 0..2 { _ = works.pump(:blue) }
  works = sketch(works, yard, through([(3, 1), (3, 3)])).works
  lift(edit works, cell(3, 3))
  expect yard.spare(works.network) == 6
  expect works.bolt(0) == [:water, :red] and works.left_in_tank(:blue) == 1
}

type Near = Int where 0 <= it <= 5
type Deed = draw(List<(Near, Near)>) | take_up(Near, Near) | pump(Liquid) | turn(Near, Near)

test "whatever the player does, the pipes stay joined to their neighbors, and within the stock" (
  deeds: List<Deed>,
) {
  var works = unfinished()
  for deed in deeds {
    match deed {
      :draw(corners) => if not corners.is_empty() {
        works = sketch(works, yard, through(corners.map(((x, y)) => (Int(x), Int(y))))).works
      }
      :take_up(x, y) => lift(edit works, cell(x, y)) catch _ { continue }
      :pump(liquid) => _ = works.pump(liquid) catch _ { continue }
      :turn(x, y) => {
        exit = works.network.pipes.get(spot(x, y))?.exits.last() else continue
        works.turn(spot(x, y), exit)
      }
    }

    expect (yard.spare(works.network) else -1) >= 0
    for from, pipe in works.network.pipes {
      expect from.cell.is_on_grid() and not yard.clutter.has(from.cell) and not works.is_vat(from)
      for to in pipe.exits {
        expect (from.cell.x - to.cell.x).abs() + (from.cell.y - to.cell.y).abs() == 1
        expect works.network.pipes.has(to) or works.is_vat(to)
        expect not works.network.leads_to(to, from)
      }
    }
  }
}
