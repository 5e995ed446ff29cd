// The dye works: a pump and its tanks, the pipes, and the vats. Other modules can only change one
// through these methods, so the rules here hold whatever they do.
import json { Json }
import ./grid { Spot }
import ./liquid { Liquid, clashes }
import ./network { Network, Route, is_lifted, is_turned, keeps_dye, keeps_layout, only_adds, units }
import ./vat { Vat }

// The dye that the tanks start with. Water comes from the river, and never runs out.
pub type Supply = endless | tanks(Map<Liquid, Size>)
pub Supply is Json

// Tanks that hold just these units.
pub fn Supply.of(units: [Liquid]) -> Supply {
  claim every dye: Liquid {
    dye == :water or stock_of(result, dye) == units.count(unit => unit == dye)
  }

  :tanks(Map.of(liquid.dyes, dye => (dye, units.count(unit => unit == dye))))
}

// One stroke of the pump: the unit that went in, the unit that came out, and the vat that got it.
pub data Stroke is Json { pumped: Liquid, emerged: Liquid, vat: Size }

// Why the pump can't make a stroke.
pub type Stall = dead_end(Spot) | ring(Spot) | clash(behind: Spot, ahead: Spot) | empty_tank(Liquid)

// `yesterday` is what stood in the pipes at the start.
pub type Works {
  pub readonly network: Network,
  pub readonly vats: List<Vat>,
  pub readonly strokes: List<Stroke>,
  supply: Supply,
  yesterday: List<Liquid>,
}
  // All the dye that has gone in is still in the pipes, or else on the cloth.
  claim every dye in Liquid.all {
    dye == :water
      or @yesterday.count(unit => unit == dye) + count_pumped(@strokes, dye)
        == @network.amount(dye) + @strokes.count(stroke => stroke.emerged == dye)
  }
  // No tank gives more than it had.
  claim every dye in Liquid.all {
    if stock_of(@supply, dye) is some(stock) { count_pumped(@strokes, dye) <= stock }
  }
  // The pump never sends a color straight after one that it clashes with.
  claim every i in 1..@strokes.size { not clashes(@strokes[i - 1].pumped, @strokes[i].pumped) }
  claim if @strokes.last() is some(last) { @network.holds(@network.pump) == last.pumped }
  // Whatever comes out is on some vat's bolt.
  claim every stroke in @strokes { stroke.vat < @vats.size }
  // Nothing changes an order or refills a tank.
  claim every method { @vats == old @vats and identical(@supply, old @supply) }

// Saved works can only be read if the claims above hold of them.
pub Works is Json

// Whether all the dye is just where it was, in the pipes, the tanks and the cloth, and the orders
// are the same. Only pipe that's full of water may have come or gone, and valves may have turned.
pub spec fn keeps_goods(before: Works, after: Works) -> Bool {
  keeps_dye(before.network, after.network)
    and after.strokes == before.strokes
    and after.vats == before.vats
    and identical(after.supply, before.supply)
}

fn count_pumped(strokes: [Stroke], liquid: Liquid) -> Int {
  strokes.count(stroke => stroke.pumped == liquid)
}

fn stock_of(supply: Supply, liquid: Liquid) -> Size? {
  :tanks(tanks) = supply else return none
  if liquid == :water { none } else { tanks.get(liquid) else 0 }
}

pub fn Works.new(take network: Network, take vats: List<Vat>, take supply: Supply) -> Works {
  claim identical(result.network, old network) and result.vats == old vats
  claim identical(result.supply, old supply) and result.strokes.is_empty()

  yesterday = network.pipes.values().map(pipe => pipe.holds)
  Works { network, vats, strokes: [], supply, yesterday }
}

// The units that a tank started with, or none if it never runs out.
pub fn Works.stock(self, liquid: Liquid) -> Size? { stock_of(@supply, liquid) }

pub fn Works.left_in_tank(self, liquid: Liquid) -> Int? {
  claim if result is some(left) { left >= 0 and liquid != :water }

  (try @stock(liquid)) - count_pumped(@strokes, liquid)
}

// Whether both began with the same orders and dye. Where the tanks are endless, the pipes may have
// begun with anything.
pub fn Works.began_like(self, other: Works) -> Bool {
  @vats == other.vats
    and @supply == other.supply
    and (@supply == :endless or @yesterday == other.yesterday)
}

pub fn Works.is_vat(self, spot: Spot) -> Bool { @vats.any(vat => vat.spot == spot) }

// The stripes on one vat's bolt, from the oldest.
pub fn Works.bolt(self, vat: Size) -> List<Liquid> {
  claim result == units_sent(@strokes, vat)

  @strokes.filter(stroke => stroke.vat == vat).map(stroke => stroke.emerged)
}

pub fn Works.are_orders_filled(self) -> Bool {
  // There's an order, and every vat that has one got just those dyes, in that order.
  claim result
    == ((any vat in @vats { vat.order is not none }) and every index, vat in @vats {
      if vat.order is some(order) { dyes_sent(@strokes, index) == order }
    })

  for index, vat in @vats {
    if vat.progress(@bolt(index)) is :waiting | :spoiled { return false }
  }

  @vats.any(vat => vat.order is not none)
}

// The first vat whose bolt has a wrong or extra dye. An order whose dye has gone to another vat
// isn't spoiled, though it may be just as impossible to fill.
pub fn Works.first_spoiled(self) -> Size? {
  claim if result is some(index) { index < @vats.size and @is_spoiled(index) }
  claim every index in 0..(result else @vats.size) { not @is_spoiled(index) }

  for index, vat in @vats {
    if vat.progress(@bolt(index)) == :spoiled { return index }
  }

  none
}

spec fn Works.is_spoiled(self, vat: Size) -> Bool {
  require vat < @vats.size

  got = dyes_sent(@strokes, vat)
  @vats[vat].order is some(order) and (got.size > order.size or got != order[..got.size])
}

// The claims say what a vat got in their own words, so that a slip in `bolt` can't change both.
pub spec fn units_sent(strokes: [Stroke], vat: Int) -> [Liquid] {
  strokes.filter(stroke => stroke.vat == vat).map(stroke => stroke.emerged)
}

spec fn dyes_sent(strokes: [Stroke], vat: Int) -> [Liquid] {
  units_sent(strokes, vat).filter(unit => unit != :water)
}

// The unit that the pump took in last, which is still in its chamber.
pub fn Works.last_pumped(self) -> Liquid {
  @network.holds(@network.pump) else panic("the pump is a piece of the network")
}

// Whether the units in two pieces of pipe clash.
fn clash_at(network: Network, behind: Spot, ahead: Spot) -> Bool {
  claim result
    == (network.pipes.get(behind) is some(a)
      and network.pipes.get(ahead) is some(b)
      and clashes(a.holds, b.holds))

  clashes(network.holds(behind) else :water, network.holds(ahead) else :water)
}

// The vat that the open route leads to. A valve can point one color at another that it clashes
// with, and the route is then blocked, since the pump won't push them together.
fn Works.outlet(self, route: Route) -> Size {
  require route.spots.size > 0
  spec is_clear = every i in 1..route.spots.size {
    not clash_at(@network, route.spots[i - 1], route.spots[i])
  }

  claim if succeeds {
    is_clear and result < @vats.size and @vats[result].spot == route.end
  }

  claim if fails { not is_clear or not @vats.any(vat => vat.spot == route.end) }

  spots = route.spots
  vat = @vats.find_where(vat => vat.spot == route.end) else {
    last = spots[spots.size - 1]
    fail if route.end is some(end) and spots.has(end) {
      Stall.ring(last)
    } else {
      Stall.dead_end(last)
    }
  }

  for i in 1..spots.size {
    if clash_at(@network, spots[i - 1], spots[i]) { fail Stall.clash(spots[i - 1], spots[i]) }
  }

  vat
}

// Makes one stroke, and returns it. The pump takes in `wanted`, unless that would clash with the
// last unit, when it takes in a plug of water instead.
pub fn Works.pump(edit self, wanted: Liquid) -> Stroke {
  spec before = old @network
  spec route = before.route()
  spec spots = route.spots

  claim if fails { identical(self, old self) }
  claim if succeeds {
    result.pumped == (if clashes((old self).last_pumped(), wanted) { :water } else { wanted })
  }

  // One unit goes in, each unit on the route moves up by one, and the last comes out at its vat.
  claim if succeeds { @network.holds(before.pump) == result.pumped }
  claim if succeeds {
    every i in 1..spots.size { @network.holds(spots[i]) == before.holds(spots[i - 1]) }
  }

  claim if succeeds { before.holds(spots[spots.size - 1]) == result.emerged }
  claim if succeeds {
    @vats[result.vat].spot == route.end and @strokes == old @strokes + [result]
  }

  claim every spot: Spot {
    spots.has(spot) or @network.holds(spot) == before.holds(spot)
  }

  // A stroke changes no pipe, valve or order, and takes only its own unit from the tanks.
  claim keeps_layout(before, @network) and @vats == old @vats
  claim every spot: Spot { @network.next(spot) == before.next(spot) }
  claim if succeeds {
    every kind: Liquid {
      if (old self).left_in_tank(kind) is some(left) {
        @left_in_tank(kind) == left - units(result.pumped, kind)
      } else {
        @left_in_tank(kind) is none
      }
    }
  }

  // No stroke leaves clashing colors next to each other in the pipes that it moved.
  claim if succeeds {
    every i in 1..spots.size { not clash_at(@network, spots[i - 1], spots[i]) }
  }

  // The pump only stalls if its route is blocked or leads to no vat, or if the tank is empty.
  claim if fails {
    not @vats.any(vat => vat.spot == route.end)
      or (any i in 1..spots.size { clash_at(before, spots[i - 1], spots[i]) })
      or @left_in_tank(wanted) == 0
  }

  // The reason that it gives is true.
  claim if fails stall { (old self).is_stalled_by(stall) }
  claim if fails :empty_tank(dye) { dye == wanted }

  open_route = @network.route()
  vat = @outlet(open_route)
  if @left_in_tank(wanted) == 0 { fail Stall.empty_tank(wanted) }

  pumped = if clashes(@last_pumped(), wanted) { Liquid.water } else { wanted }
  stroke = Stroke { pumped, emerged: @network.push(open_route.spots, pumped), vat }
  @strokes.push(stroke)
  stroke
}

// Whether this reason for a stall is true of the works.
pub spec fn Works.is_stalled_by(self, stall: Stall) -> Bool {
  route = @network.route()
  is_ring = route.end is some(end) and route.spots.has(end)
  has_outlet = @vats.any(vat => vat.spot == route.end)
  match stall {
    :dead_end(last) => route.spots.last() == last and not has_outlet and not is_ring
    :ring(last) => route.spots.last() == last and not has_outlet and is_ring
    :clash(behind, ahead) => route.spots.has(behind)
      and @network.next(behind) == ahead
      and clash_at(@network, behind, ahead)
    :empty_tank(dye) => @left_in_tank(dye) == 0
  }
}

// Why the pump couldn't even push water now, if it couldn't.
pub fn Works.blockage(self) -> Stall? {
  spec route = @network.route()
  claim if result is some(stall) {
    @is_stalled_by(stall) and stall is not :empty_tank(_)
  } else {
    @vats.any(vat => vat.spot == route.end) and every i in 1..route.spots.size {
      not clash_at(@network, route.spots[i - 1], route.spots[i])
    }
  }

  _ = @outlet(@network.route()) catch stall { return stall }
  none
}

pub fn Works.turn(edit self, valve: Spot, exit: Spot) {
  claim is_turned(old @network, @network, valve, exit) and keeps_goods(old self, self)

  @network.turn(valve, exit)
}

// Joins these spots in a line, and puts down new pipe wherever there's neither a pipe nor a vat.
pub fn Works.join(edit self, spots: [Spot]) {
  claim keeps_goods(old self, self) and only_adds(old @network, @network)
  claim every spot: Spot {
    @network.pipes.has(spot)
      == ((old @network).pipes.has(spot) or (spots.has(spot) and not @is_vat(spot)))
  }

  claim every i in 1..spots.size {
    @is_vat(spots[i - 1]) or @network.leads_to(spots[i - 1], spots[i])
  }

  claim every from: Spot {
    every to: Spot {
      if @network.leads_to(from, to) and not (old @network).leads_to(from, to) {
        any i in 1..spots.size { from == spots[i - 1] and to == spots[i] }
      }
    }
  }

  for i, spot in spots {
    invariant every j in 0..i { @is_vat(spots[j]) or @network.pipes.has(spots[j]) }

    if not @is_vat(spot) { @network.add_piece(spot) }
    if i > 0 { @network.add_exit(spots[i - 1], spot) }
  }
}

pub fn Works.lift(edit self, spot: Spot) -> Bool {
  claim keeps_goods(old self, self) and result == (old @network).can_lift(spot)
  claim if result { is_lifted(old @network, @network, spot) } else { identical(self, old self) }

  @network.lift(spot)
}
