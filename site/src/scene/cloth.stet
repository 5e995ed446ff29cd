// The bolts of cloth. Each comes out of its tub, crosses a bench and is wound onto a roll, so its
// stripes read from west to east in the order that they arrived.
import math { pi }
import shading { Quad, Rgb, Rgba, Vec2, abs, fract, noise, sin, smoothstep, vec2 }
import ../rules/liquid { Liquid }
import ../rules/works { Stroke, Works }
import ./paint { Drawn, Instant, Paint, box, rounded }
import ./palette { grain, linen, oak }

const start_x: F32 = -0.42
const roller_x: F32 = -0.98
const roll_x: F32 = -7.2
const half_width: F32 = 0.46

// The bench under a bolt, which also carries its order and its preview.
pub data Bench { row: F32 }

pub Bench is Drawn {
  fn quad(self) -> Quad { Quad.rectangle(vec2(-4.15, @row), vec2(7.6, 2.3), 0) }

  fn color_at(self, point: Vec2, now: Instant) -> Rgba {
    at = point - vec2(-4.2, @row)
    half_size = vec2(3.5, 0.93)
    edge = box(at, half_size, 0.1)
    lit = smoothstep(-0.05, 0, edge) * (at / half_size).dot(paint.toward_light)
    var coat = Paint(now)
    coat.shadow(box(at - paint.shadow_offset * 0.7, half_size, 0.1))
    coat.fill(edge, palette.walnut * (grain(point * 0.7) * (1.15 + lit * 1.3)))
    coat.color
  }
}

// `length` is how much of the bolt has been dyed, and `drawn_out` is how much of that the stroke
// that's being shown has added.
pub data Bolt { row: F32, length: F32, drawn_out: F32 }

// The part of a bolt that's from `near` to `far` out of its tub, once the stroke is over.
pub data Stripe { bolt: Bolt, liquid: Liquid, near: F32, far: F32 }

pub data Cloth { benches: List<Bench> = [], stripes: List<Stripe> = [], bolts: List<Bolt> = [] }

// Water leaves only a thin line.
fn width_of(liquid: Liquid) -> F32 {
  if liquid == :water { 0.1 } else { 0.5 }
}

pub fn Cloth.of(works: Works, stroke: Stroke?) -> Cloth {
  var cloth = Cloth {}
  for index, vat in works.vats {
    liquids = works.bolt(index)
    bolt = Bolt {
      row: F32(vat.spot.cell.y),
      length: liquids.sum(width_of),
      drawn_out: if stroke is some(shown) and shown.vat == index {
        width_of(shown.emerged)
      } else {
        0
      },
    }

    cloth.benches.push(Bench { row: bolt.row })
    cloth.bolts.push(bolt)
    cloth.add_stripes(bolt, liquids)
  }

  cloth
}

// This is enough to reach over the top of the roll.
const visible_length: F32 = 8.2

fn Cloth.add_stripes(edit self, bolt: Bolt, liquids: [Liquid]) {
  var near: F32 = 0
  for _, liquid in reverse liquids {
    if near > visible_length { return }
    @stripes.push(Stripe { bolt, liquid, near, far: near + width_of(liquid) })
    near += width_of(liquid)
  }

  // The bolt starts with a leader of plain cloth.
  @stripes.push(Stripe { bolt, liquid: :water, near, far: near + visible_length })
}

// How far the cloth has yet to move in this stroke.
fn Bolt.lag(self, now: Instant) -> F32 { @drawn_out * (1 - now.stroke) }

fn Bolt.roll_radius(self) -> F32 { min((0.03 + @length * 0.002).sqrt(), 0.42) }

// How far from the tub the cloth at x is. It curves out of sight over the roll.
fn Bolt.distance_at(self, x: F32) -> F32 {
  on_roll = shading.saturate((roll_x - x) / @roll_radius())
  start_x - max(x, roll_x) + on_roll.asin() * @roll_radius()
}

pub Stripe is Drawn {
  // This covers everywhere that the stripe can be during the stroke.
  fn quad(self) -> Quad {
    east = max(start_x - max(@near - @bolt.drawn_out, 0.0) + 0.06, roll_x)
    west =
      (if start_x - @far < roll_x { roll_x - @bolt.roll_radius() } else { start_x - @far }) - 0.03
    Quad.rectangle(vec2((east + west) / 2, @bolt.row), vec2(east - west, 1.2), 0)
  }

  fn color_at(self, point: Vec2, now: Instant) -> Rgba {
    // The cloth is slack between the roller and the roll, where a draft ripples it.
    slack = sin(shading.saturate((point.x - roller_x) / (roll_x - roller_x)) * pi)
    wave = point.x * 2.6 + now.time * 1.3 + @bolt.row * 2 + (point.y - @bolt.row) * 1.1
    across = point.y - @bolt.row + sin(wave) * slack * 0.022
    along = @bolt.distance_at(point.x) + @bolt.lag(now)

    // Older stripes are drawn later, so each one only has to shape its near edge, where it bleeds.
    woven = vec2(shading.modulo(@bolt.length, 100) - along, across)
    bleed = noise(woven * vec2(6, 26)) * 0.045
    ends = max(point.x - start_x, roll_x - @bolt.roll_radius() - point.x)
    edge = max(abs(across) - half_width, ends)
    folds = 0.92 + (wave + 1).cos() * slack * 0.14 + sin(across * 15 + sin(wave * 0.5) * 2) * 0.035
    color = @dyed(along, across, now) * (weave(woven, now) * folds * @bolt.shading_at(point.x))
    var coat = Paint(now)
    coat.fill(edge, color, smoothstep(-0.015, 0.015, along - @near + bleed))
    coat.color
  }
}

// The stripe's color, with three of its dye's motifs printed across it.
fn Stripe.dyed(self, along: F32, across: F32, now: Instant) -> Rgb {
  if @liquid == :water { return linen * 0.85 }
  from_motif = vec2((@near + @far) / 2 - 0.02 - along, (fract(across / 0.28 + 0.5) - 0.5) * 0.28)
  print = Paint(now).cover(palette.motif(@liquid, from_motif, 0.058))
  palette.color_of(@liquid).mix(palette.motif_color(@liquid), print * 0.6)
}

// The threads fade out when they're too fine for the pixels.
fn weave(at: Vec2, now: Instant) -> F32 {
  threads = sin(at.x * 75) * sin(at.y * 75) * smoothstep(0.035, 0.015, now.pixel)
  0.8 + threads * 0.1 + noise(at * vec2(45, 4)) * 0.14 + noise(at * vec2(3, 45)) * 0.1
}

// The cloth is dark and wet as it leaves the tub, and is lit where it rises over a roller.
fn Bolt.shading_at(self, x: F32) -> F32 {
  across_roll = (x - roll_x) / @roll_radius()
  if across_roll < 1 {
    return 0.14 + shading.saturate(1 - (across_roll + 0.1).powi(2)).pow(1.5) * 1.1
  }

  wet = smoothstep(roller_x, start_x + 0.05, x)
  over_roller = smoothstep(0.16, 0, abs(x - roller_x + 0.04))
  (1 - wet * 0.8 + over_roller * 0.25)
    * (0.25 + smoothstep(0, 0.3, x - roll_x - @roll_radius()) * 0.75)
}

// This draws what's under the cloth: its shadow, the roller and the roll's spindle.
pub Bolt is Drawn {
  fn quad(self) -> Quad { Quad.rectangle(vec2(-4.1, @row), vec2(7.6, 1.6), 0) }

  fn color_at(self, point: Vec2, now: Instant) -> Rgba {
    y = point.y - @row
    (west, east) = (roll_x - @roll_radius(), start_x - 0.2)
    var coat = Paint(now)
    coat.shadow(
      box(vec2(point.x - (west + east) / 2, y - 0.05), vec2((east - west) / 2, half_width)),
      0.07,
    )
    paint_rod(edit coat, vec2(point.x - roller_x, y), 0.1)
    paint_rod(edit coat, vec2(point.x - roll_x, y), 0.08)
    coat.color
  }
}

fn paint_rod(edit coat: Paint, at: Vec2, radius: F32) {
  rod = box(at, vec2(radius, 0.68), 0.05)
  coat.shadow(rod - 0.02, 0.06)
  metal = if abs(at.y) > 0.57 { palette.brass } else { oak }
  coat.fill(rod, rounded(metal, vec2(1, 0), at.x / radius))
}
