// The foreman keeps a works busy. He repeats a pattern of stripes for a while and then thinks of
// another, and he turns the valves so that every vat gets a share.
import random
import ./grid { Spot }
import ./liquid { Liquid, dyes }
import ./plan { Count, max_saved_length }
import ./shift { Shift }
import ./works { Works }

const batches_ahead = 7

data Band { dye: Liquid, width: Count }

// `bands` is what's left of the pattern.
pub type Foreman { rng: random.Rng, bands: Deque<Band> = Deque() }

pub fn Foreman.new(seed: Int) -> Foreman { Foreman { rng: random.new(seed) } }

// Plans some way ahead, and starts again if the pipes have been changed so that his plan won't
// work. He gives up if they lead nowhere.
pub fn Foreman.top_up(edit self, edit shift: Shift) {
  if shift.stall() is not none { shift.plan.steps.clear() }
  for _ in shift.plan.steps.size..batches_ahead {
    shorter = copy shift.plan
    @add_batch(edit shift)

    // The player may have left him a few batches that are as much as can be saved.
    if shift.plan.length() > max_saved_length {
      shift.plan = shorter
      return
    }
  }
}

pub fn Foreman.add_batch(edit self, edit shift: Shift) {
  if @rng.below(3) == 0 or shift.preview().works.blockage() is not none { @reroute(edit shift) }
  if @bands.is_empty() { @think_of_pattern() }
  band = @bands.pop_front() else panic("a pattern has bands")
  shift.request(:pump(band.dye), band.width) catch _ { return }
}

// A pattern uses three dyes, and is symmetrical.
fn Foreman.think_of_pattern(edit self) {
  first = @rng.below(6)
  (a, b, c) = (@band(first), @band(first + @rng.between(1, 2)), @band(first + @rng.between(3, 5)))
  for band in [a, b, c, b, a, b, c, b] { @bands.push_back(band) }
}

fn Foreman.band(edit self, hue: Int) -> Band {
  Band { dye: dyes[hue % 6], width: @rng.between(1, 3) }
}

// A way to a vat, as the valves to turn and the exit to open at each.
data Way { turns: List<(Spot, Spot)>, vat: Size }

// Tries a few ways at random, and takes the one whose vat has had the least.
fn Foreman.reroute(edit self, edit shift: Shift) {
  future = shift.preview().works
  var ways = List<Way>()
  for _ in 0..4 {
    if @wander(future) is some(way) { ways.push(way) }
  }

  best = ways.min_by(way => future.bolt(way.vat).size) else return
  for (valve, exit) in best.turns {
    shift.request(:turn(valve, exit)) catch _ { return }
  }
}

// Follows the pipes from the pump, setting each valve at random. It's none if that way is blocked.
fn Foreman.wander(edit self, take works: Works) -> Way? {
  var turns = List<(Spot, Spot)>(), here = works.network.pump
  for _ in 0..works.network.pipes.size {
    pipe = works.network.pipes.get(here) else break
    exit = try @rng.choice(pipe.exits)
    if exit != works.network.next(here) { turns.push((here, exit)) }
    works.turn(here, exit)
    here = exit
  }

  if works.blockage() is not none { return none }
  Way { turns, vat: try works.vats.find_where(vat => vat.spot == here) }
}
