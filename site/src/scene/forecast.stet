// Lays out the tokens that show the orders and the preview.
import shading { Vec2, vec2 }
import ../rules/liquid { Liquid }
import ../rules/shift { keeps_strokes }
import ../rules/vat { Vat, dyes_in }
import ../rules/works { Stall, Works }
import ./paint { center_of }
import ./plumbing
import ./tokens { Token }
import ./vessels

// Each bench has its order in a row above the cloth, and what's coming in a row below.
pub const row_offset: F32 = 0.705
pub const row_start: F32 = -5.95
const row_length: F32 = 4.75
const pitch: F32 = 0.4

// With any more beads than this, a row can't be read. So it shows just its first few, and the count
// of the rest begins where they end.
const most_beads = 48
const first_few = 16
const first_few_length: F32 = 3.4
pub const count_start = row_start + first_few_length

// What a vat's bolt has, and what's coming to it. The beads and the page's words are both made from
// this. The last `left_out` of the units that are coming have no bead, and are only counted.
pub type Bench {
  pub readonly vat: Vat,
  pub readonly dyed: List<Liquid>,
  pub readonly coming: List<Liquid>,
  pub readonly left_out: Size,

  // How many of the order's stripes the bolt will have, up to its first wrong one.
  promised: Size,
}
  claim @coming.size - @left_out == (if @coming.size <= 48 { @coming.size } else { 16 })

pub fn Bench.new(take vat: Vat, take dyed: List<Liquid>, take coming: List<Liquid>) -> Bench {
  left_out = if coming.size > most_beads { coming.size - first_few } else { 0 }
  promised = vat.matched(dyed + coming)
  Bench { vat, dyed, coming, left_out, promised }
}

// `future` is a later stage of the works.
pub fn bench_at(works: Works, future: Works, index: Size) -> Bench {
  // What's coming is all that the vat has yet to get, in order.
  claim result.vat == works.vats[index] and result.dyed == works.bolt(index)
  claim if keeps_strokes(works, future) { result.dyed + result.coming == future.bolt(index) }

  Bench(works.vats[index], works.bolt(index), shift.coming(works, future, index))
}

pub fn on_benches(benches: [Bench]) -> List<Token> {
  benches.flat_map(bench => order_row(bench) + coming_row(bench))
}

fn order_row(bench: Bench) -> List<Token> {
  vat = bench.vat
  order = vat.order else return []
  (delivered, promised) = (vat.matched(bench.dyed), bench.promised)
  spacing = min(pitch, row_length / F32(order.size))
  List.filled_by(order.size, i => Token {
    kind: if i < delivered {
      :delivered_swatch
    } else if i < promised {
      :promised_swatch
    } else {
      :swatch
    },
    center: vec2(row_start + (F32(i) + 0.5) * spacing, F32(vat.spot.cell.y) - row_offset),
    radius: 0.155,
    liquid: order[i],
  })
}

// The first dye that would spoil the order is crossed out. Water's beads are small, and a long row
// is squeezed to fit.
fn coming_row(bench: Bench) -> List<Token> {
  // The beads are the vat's next units, and with the count of the rest they're all that it gets.
  spec units = bench.coming.size
  claim result.map(token => token.liquid) == bench.coming[..result.size]
  claim result.size + bench.left_out == units
  claim result.size == (if units <= 48 { units } else { 16 })

  (vat, matched) = (bench.vat, bench.promised)
  shown = bench.coming[..bench.coming.size - bench.left_out]
  length = if bench.left_out == 0 { row_length } else { first_few_length }
  (water_room, dye_room) = share_out(length, shown)
  var tokens = List<Token>(), x = row_start, dyes_so_far = dyes_in(bench.dyed).size
  for liquid in shown {
    if liquid != :water { dyes_so_far += 1 }
    is_wrong = liquid != :water and vat.order is not none and dyes_so_far == matched + 1
    room = if liquid == :water { water_room } else { dye_room }
    tokens.push(Token {
      kind: if is_wrong { :wrong_bead } else { :bead },
      center: vec2(x + room / 2, F32(vat.spot.cell.y) + row_offset),
      radius: room_for(liquid) * 0.39 * max((room / room_for(liquid)).sqrt(), 0.6),
      liquid,
    })

    x += room
  }

  tokens
}

// The room that each water and each dye gets. Water is squeezed no further than the dyes of a full
// row are, or the next bead would cover it.
fn share_out(length: F32, units: [Liquid]) -> (F32, F32) {
  squeeze = min(length / max(units.sum(room_for), pitch), 1.0)
  water_room = max(room_for(:water) * squeeze, row_length / F32(most_beads))
  waters = units.count(unit => unit == :water)
  (water_room, min((length - F32(waters) * water_room) / F32(max(units.size - waters, 1)), pitch))
}

fn room_for(liquid: Liquid) -> F32 {
  if liquid == :water { pitch * 0.42 } else { pitch }
}

// A bead beside each piece of pipe whose liquid will have changed, and beside all the dye that will
// be on the open route.
pub fn beside_pipes(works: Works, future: Works) -> List<Token> {
  var tokens = List<Token>()
  if future.strokes.size == works.strokes.size { return tokens }
  route = future.network.route().spots
  for spot, pipe in future.network.pipes {
    is_dye_on_route = pipe.holds != :water and route.has(spot)
    if works.network.holds(spot) == pipe.holds and not is_dye_on_route { continue }
    bend = plumbing.open_bend(future.network, spot, route)
    tokens.push(Token {
      kind: :bead,
      center: bend.beside() + bend.to * (if spot.layer == :floor { 0 } else { 0.36 }),
      radius: if pipe.holds == :water { 0.08 } else { 0.14 },
      liquid: pipe.holds,
    })
  }

  tokens
}

// A warning at the place where the pump will be held up.
pub fn warning(stall: Stall) -> Token {
  center = match stall {
    :dead_end(spot) | :ring(spot) => center_of(spot.cell) + vec2(-0.35, -0.42)
    :clash(behind, ahead) => (center_of(behind.cell) + center_of(ahead.cell)) / 2
    :empty_tank(dye) => center_of(vessels.tank_cell(dye))
  }

  Token { kind: :warning, center, radius: 0.21 }
}
