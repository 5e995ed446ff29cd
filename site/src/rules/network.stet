// The pipes. Each piece holds exactly one unit of liquid, so the network is always full.
import json { Json }
import ./grid { Spot }
import ./liquid { Liquid }

// A piece with several exits is a valve, and only the first of them is open. A piece with none is
// capped. The pieces that came with a puzzle are fixed.
pub data Pipe is Json { holds: Liquid = :water, exits: List<Spot> = [], is_fixed: Bool = false }

// The pump's chamber is a piece of pipe like any other.
pub type Network { pub readonly pump: Spot, pub readonly pipes: Map<Spot, Pipe> }
  claim @pipes.has(@pump)

pub Network is Json

// The pieces that a stroke of the pump would move, in order. `end` is where the last one leads,
// which is none if it's capped, and one of `spots` if the pipes go round in a ring.
pub data Route { spots: List<Spot>, end: Spot? }

pub fn Network.new(pump: Spot, take pipes: Map<Spot, Pipe>) -> Network {
  if not pipes.has(pump) { pipes[pump] = Pipe { is_fixed: true } }
  Network { pump, pipes }
}

// What's in the piece at this spot, or none if there's no pipe there.
pub fn Network.holds(self, spot: Spot) -> Liquid? { @pipes.get(spot)?.holds }

// Where the open exit of the piece at this spot leads.
pub fn Network.next(self, spot: Spot) -> Spot? { (try @pipes.get(spot)).exits.first() }

// Whether the piece at one spot has an exit to the other, be it open or shut.
pub fn Network.leads_to(self, from: Spot, to: Spot) -> Bool {
  (@pipes.get(from) else return false).exits.has(to)
}

// The pieces that have an exit to this spot, whether it's open or shut.
pub fn Network.inlets(self, spot: Spot) -> List<Spot> {
  @pipes.keys().filter(other => @pipes[other].exits.has(spot))
}

pub fn Network.valves(self) -> List<Spot> {
  @pipes.keys().filter(spot => @pipes[spot].exits.size > 1)
}

pub fn Network.amount(self, liquid: Liquid) -> Int {
  @pipes.values().count(pipe => pipe.holds == liquid)
}

// Whether these are pieces of pipe, none of which is listed twice.
pub spec fn Network.is_line(self, spots: [Spot]) -> Bool {
  spots.size > 0 and every i in 0..spots.size {
    @pipes.has(spots[i]) and every earlier in 0..i { spots[earlier] != spots[i] }
  }
}

spec fn Network.count_outside(self, spots: [Spot]) -> Int {
  @pipes.keys().count(spot => not spots.has(spot))
}

pub fn Network.route(self) -> Route {
  // It starts at the pump, follows the open exits, and goes as far as it can.
  claim @is_line(result.spots) and result.spots[0] == @pump
  claim every i in 1..result.spots.size { @next(result.spots[i - 1]) == result.spots[i] }
  claim result.end == @next(result.spots[result.spots.size - 1])
  claim if result.end is some(end) { not @pipes.has(end) or result.spots.has(end) }

  var spots: List<Spot> = [@pump]
  loop {
    decreases @count_outside(spots)

    end = @next(spots[spots.size - 1])
    if end is some(spot) and @pipes.has(spot) and not spots.has(spot) {
      spots.push(spot)
    } else {
      return Route { spots, end }
    }
  }
}

// Pushes one unit into the first of these pieces, and returns the one that leaves the last.
pub fn Network.push(edit self, spots: [Spot], liquid: Liquid) -> Liquid {
  proved require @is_line(spots)

  // Each unit moves up by one piece, so none can overtake another.
  claim @holds(spots[0]) == liquid
  claim every i in 1..spots.size { @holds(spots[i]) == (old self).holds(spots[i - 1]) }
  claim (old self).holds(spots[spots.size - 1]) == result

  // Nothing else moves, and nothing is made or lost.
  claim every spot: Spot { spots.has(spot) or @holds(spot) == (old self).holds(spot) }
  claim every spot: Spot { @next(spot) == (old self).next(spot) }
  claim keeps_layout(old self, self)
  claim every kind: Liquid {
    @amount(kind) + units(result, kind) == (old self).amount(kind) + units(liquid, kind)
  }

  claim @pump == old @pump

  var carried = liquid
  for done, spot in spots {
    invariant if done == 0 {
      carried == liquid
    } else {
      @holds(spots[0]) == liquid and (old self).holds(spots[done - 1]) == carried
    }

    invariant every i in 1..done { @holds(spots[i]) == (old self).holds(spots[i - 1]) }
    invariant every i in done..spots.size { @holds(spots[i]) == (old self).holds(spots[i]) }

    edit pipe = @pipes.get(spot) else panic("a route is made of pipes")
    swap(edit pipe.holds, edit carried)
  }

  carried
}

// How many units of `kind` one unit of `liquid` is.
pub spec fn units(liquid: Liquid, kind: Liquid) -> Int {
  if liquid == kind { 1 } else { 0 }
}

// Opens one exit of a valve, which shuts the others. It does nothing if there's no such exit.
pub fn Network.turn(edit self, valve: Spot, exit: Spot) {
  claim is_turned(old self, self, valve, exit)

  edit pipe = @pipes.get(valve) else return
  place = pipe.exits.find(exit) else return

  // The exits keep their order round the valve, so opening the second one again and again visits
  // them all.
  pipe.exits = pipe.exits[place..] + pipe.exits[..place]
}

// Puts down a piece of pipe, full of water, unless there's one there already.
pub fn Network.add_piece(edit self, spot: Spot) {
  claim keeps_dye(old self, self) and only_adds(old self, self)
  claim every other: Spot {
    @pipes.has(other) == (other == spot or (old @pipes).has(other))
  }

  claim every from: Spot {
    every to: Spot { @leads_to(from, to) == (old self).leads_to(from, to) }
  }

  if not @pipes.has(spot) { @pipes[spot] = Pipe {} }
}

// Gives a piece another exit. If it had one already, the new one starts shut.
pub fn Network.add_exit(edit self, spot: Spot, exit: Spot) {
  claim keeps_dye(old self, self) and only_adds(old self, self)
  claim every other: Spot { @pipes.has(other) == (old @pipes).has(other) }
  claim if @pipes.has(spot) { @leads_to(spot, exit) }
  claim every from: Spot {
    every to: Spot {
      (from == spot and to == exit) or @leads_to(from, to) == (old self).leads_to(from, to)
    }
  }

  edit pipe = @pipes.get(spot) else return
  if not pipe.exits.has(exit) { pipe.exits.push(exit) }
}

// Takes up a piece, unless it's fixed or it has dye in it, which would be spilled.
pub fn Network.lift(edit self, spot: Spot) -> Bool {
  claim keeps_dye(old self, self)
  claim result == (old self).can_lift(spot)
  claim if result { is_lifted(old self, self, spot) } else { identical(self, old self) }

  pipe = @pipes.get(spot) else return false
  if pipe.is_fixed or pipe.holds != :water or spot == @pump { return false }
  _ = @pipes.swap_remove(spot)
  others = @pipes.keys()
  for done, other in others {
    invariant every from: Spot {
      @pipes.has(from) == ((old @pipes).has(from) and from != spot) and every to: Spot {
        is_cut = from == spot or (to == spot and others[..done].has(from))
        @leads_to(from, to) == ((old self).leads_to(from, to) and not is_cut)
      }
    }

    invariant keeps_open_exits(old self, self, spot)

    @remove_exit(other, spot)
  }

  true
}

pub spec fn Network.can_lift(self, spot: Spot) -> Bool {
  @pipes.get(spot) is some(pipe) and not pipe.is_fixed and pipe.holds == :water and spot != @pump
}

fn Network.remove_exit(edit self, spot: Spot, exit: Spot) {
  claim keeps_dye(old self, self) and keeps_open_exits(old self, self, exit)
  claim every from: Spot {
    @pipes.has(from) == (old @pipes).has(from) and every to: Spot {
      @leads_to(from, to) == ((old self).leads_to(from, to) and not (from == spot and to == exit))
    }
  }

  edit pipe = @pipes.get(spot) else return
  pipe.exits.retain(other => other != exit)
}

// Whether every unit of dye is just where it was, and so is the unit in the pump.
pub spec fn keeps_dye(before: Network, after: Network) -> Bool {
  after.pump == before.pump
    and after.holds(after.pump) == before.holds(before.pump)
    and (every spot: Spot {
      (after.holds(spot) else :water) == (before.holds(spot) else :water)
    })
    and (every dye: Liquid { dye == :water or after.amount(dye) == before.amount(dye) })
}

// Whether the same pieces are down, joined in the same ways. Valves may stand differently.
pub spec fn keeps_layout(before: Network, after: Network) -> Bool {
  after.pump == before.pump and every from: Spot {
    after.pipes.get(from)?.is_fixed == before.pipes.get(from)?.is_fixed
      and every to: Spot { after.leads_to(from, to) == before.leads_to(from, to) }
  }
}

// Whether this exit of the valve is now the open one, if it has such an exit, and all else is as
// it was.
pub spec fn is_turned(before: Network, after: Network, valve: Spot, exit: Spot) -> Bool {
  keeps_dye(before, after) and keeps_layout(before, after) and every spot: Spot {
    is_opened = spot == valve and before.leads_to(valve, exit)
    after.next(spot) == (if is_opened { some(exit) } else { before.next(spot) })
  }
}

// Whether every piece and link is still there, and every exit that was open still is. Any new piece
// is the player's own.
pub spec fn only_adds(before: Network, after: Network) -> Bool {
  every from: Spot {
    (not before.pipes.has(from) or after.pipes.has(from))
      and (after.pipes.get(from)?.is_fixed else false)
        == (before.pipes.get(from)?.is_fixed else false)
      and (before.next(from) is none or after.next(from) == before.next(from))
      and every to: Spot { not before.leads_to(from, to) or after.leads_to(from, to) }
  }
}

// Whether this piece has gone with all its links, and every other piece and link is still there.
pub spec fn is_lifted(before: Network, after: Network, piece: Spot) -> Bool {
  keeps_open_exits(before, after, piece) and every from: Spot {
    after.pipes.has(from) == (before.pipes.has(from) and from != piece) and every to: Spot {
      after.leads_to(from, to) == (before.leads_to(from, to) and from != piece and to != piece)
    }
  }
}

// Whether every exit that was open still is, unless it led to this piece or from it.
spec fn keeps_open_exits(before: Network, after: Network, piece: Spot) -> Bool {
  every from: Spot {
    from == piece or before.next(from) == piece or after.next(from) == before.next(from)
  }
}
