// What stands in the way of the pipes: crates, barrels, and baskets of yarn.
import shading { Quad, Rgba, Vec2, fract, noise, smoothstep, vec2 }
import ../rules/grid { Cell }
import ../rules/liquid { Liquid }
import ./paint { Drawn, Instant, Paint, box, circle, outline }
import ./palette { grain, oak }

pub type Kind = crate | barrel | basket

pub data Clutter { kind: Kind, center: Vec2, tilt: F32, yarn: Liquid }

// Each cell always has the same thing on it.
pub fn Clutter.at(cell: Cell) -> Clutter {
  seed = cell.x * 31 + cell.y * 7
  pick = (shading.random(seed) * 60).to_int_clamped(0, 59)
  Clutter {
    kind: Kind.all[pick % 3],
    center: paint.center_of(cell),
    tilt: shading.random(seed + 500) * 0.3 - 0.15,
    yarn: liquid.dyes[pick / 10],
  }
}

pub Clutter is Drawn {
  fn quad(self) -> Quad { Quad.square(@center, 0.75) }

  fn color_at(self, point: Vec2, now: Instant) -> Rgba {
    at = (point - @center).rotate(shading.direction(@tilt))
    var coat = Paint(now)
    coat.shadow(
      box(at - paint.shadow_offset, vec2(0.41, 0.41), if @kind == :crate { 0.03 } else { 0.41 })
    )
    match @kind {
      :crate => paint_crate(edit coat, at, @center)
      :barrel => paint_barrel(edit coat, at, @center)
      :basket => paint_basket(edit coat, at, @yarn)
    }

    coat.color
  }
}

fn planks(at: Vec2, seed: Vec2) -> F32 {
  grain(at + seed) * (0.45 + smoothstep(0.5, 0.43, (fract(at.y * 5.5) - 0.5).abs()) * 0.55)
}

fn paint_crate(edit coat: Paint, at: Vec2, seed: Vec2) {
  edge = box(at, vec2(0.4, 0.4), 0.02)
  coat.fill(edge, oak * (planks(at, seed) * 0.5))
  battens = max(min((at.x - at.y).abs() - 0.075, -edge - 0.1), edge)
  coat.shadow(max(battens - 0.015, edge + 0.03), 0.025)
  coat.fill(battens, oak * (grain(at * 0.5 + seed) * (0.8 + at.dot(paint.toward_light) * 0.4)))
  coat.fill(circle(at.abs() - 0.35, 0.016), palette.soot)
}

fn paint_barrel(edit coat: Paint, at: Vec2, seed: Vec2) {
  coat.fill(circle(at, 0.41), oak * (planks(at, seed) * (0.6 - at.length_squared() * 2)))
  coat.ring(at, 0.35, 0.04, oak * 0.8)
  coat.ring(at, 0.405, 0.022, palette.iron * 0.8)
  coat.ring(at - vec2(0.14, 0.08), 0.03, 0.03, oak)
}

fn paint_basket(edit coat: Paint, at: Vec2, yarn: Liquid) {
  coat.fill(circle(at, 0.4), palette.walnut * 0.4)
  for k in 0..3 {
    place = shading.direction(F32(k) * 2.1 + 0.5)
    ball = at - place * 0.17
    strands = 0.8 + (ball.dot(place) * 75 + ball.length_squared() * 260).sin() * 0.2
    wool = palette.color_of(yarn).mix(palette.linen, F32(k) * 0.08) * strands
    coat.fill(circle(ball, 0.17), wool * (1.1 - (ball - paint.toward_light * 0.06).length() * 4))
  }

  wicker = 0.65 + (at.y.atan2(at.x) * 22 + at.length() * 50).sin() * 0.25
  coat.ring(at, 0.38, 0.05, palette.brass.mix(oak, 0.6) * wicker)
}
