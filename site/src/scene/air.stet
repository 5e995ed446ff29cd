// What floats above the works: steam, splashes, dust, and scraps of cloth when the orders are
// filled. None of it has any state, since the time alone says where each speck is.
import math { pi, tau }
import shading { Quad, Rgb, Rgba, Vec2, direction, fract, noise, random, sin, smoothstep, vec2 }
import ../rules/liquid { dyes }
import ./paint { Drawn, Instant, Paint, box, circle }
import ./palette { color_of, lamplight, linen }
import ./vessels { Vessel }

pub type Kind = puff | drop | scrap

// `size` is half its width and half its height.
pub data Speck {
  kind: Kind,
  center: Vec2,
  size: Vec2,
  angle: F32 = 0,
  color: Rgb,
  opacity: F32 = 1,
}

pub Speck is Drawn {
  fn quad(self) -> Quad { Quad.square(@center, @size.length() + 0.03) }

  fn color_at(self, point: Vec2, now: Instant) -> Rgba {
    at = (point - @center).rotate(direction(@angle))
    var coat = Paint(now)
    match @kind {
      :puff => {
        wisps = noise(at * 4 + @center * 2)
        coat.wash(@color, smoothstep(@size.x, 0, at.length()) * wisps * @opacity)
      }
      :drop => coat.fill(circle(at, @size.x), @color, @opacity)
      :scrap => {
        is_pinstripe = fract(at.x * 7) < 0.25
        coat.fill(box(at, @size), if is_pinstripe { linen } else { @color }, @opacity)
      }
    }

    coat.color
  }
}

// `celebration` is the seconds since the orders were filled.
pub fn specks(containers: [Vessel], celebration: F32?, now: Instant) -> List<Speck> {
  var all = List.filled_by(50, k => dust(k, now.time))
  for index, vessel in containers {
    if vessel.kind != :tub { continue }
    for k in 0..6 { all.push(steam(vessel, index * 6 + k, now.time)) }
    if vessel.is_working {
      for k in 0..12 { all.push(splash(vessel, k, now.stroke)) }
    }
  }

  if celebration is some(seconds) and seconds < 5 {
    for k in 0..200 { all.push(scrap(k, seconds)) }
  }

  all
}

fn round_size(radius: F32) -> Vec2 { vec2(radius, radius) }

// A place anywhere over the works.
fn scattered(k: Int) -> Vec2 { vec2(random(2 * k) * 22 - 8.5, random(2 * k + 1) * 11 - 1.5) }

fn dust(k: Int, time: F32) -> Speck {
  drift = vec2(sin(time * 0.11 + F32(k)), sin(time * 0.07 + F32(k) * 1.7)) * 0.9
  glint = max(sin(time * 0.5 + F32(k) * 2.3), 0.0)
  Speck {
    kind: :drop,
    center: scattered(k) + drift,
    size: round_size(0.016),
    color: lamplight,
    opacity: glint * 0.5,
  }
}

fn steam(tub: Vessel, k: Int, time: F32) -> Speck {
  age = fract(time * 0.16 + F32(k) / 6)
  start = direction(random(k) * tau) * 0.3
  Speck {
    kind: :puff,
    center: tub.center + start + vec2(0.35 + sin(age * 5 + F32(k)) * 0.25, -1) * age,
    size: round_size(0.3 + age * 0.55),
    angle: age * 2,
    color: color_of(tub.holds).mix(linen, 0.7),
    opacity: sin(age * pi) * (1 - age) * 0.3,
  }
}

fn splash(tub: Vessel, k: Int, stroke: F32) -> Speck {
  flight = sin(stroke * pi)
  reach = direction(F32(k) * 2.4 + tub.center.y) * (0.3 + random(k) * 0.55)
  Speck {
    kind: :drop,
    center: tub.center + reach * stroke,
    size: round_size(flight * (0.02 + random(k + 50) * 0.04)),
    color: color_of(tub.holds) * 1.2 + 0.08,
    opacity: min(flight * 4, 1.0),
  }
}

// A scrap is seen from above, so it shrinks as it falls, and it looks thinner as it turns over.
fn scrap(k: Int, time: F32) -> Speck {
  age = shading.saturate((time - random(k + 900) * 1.5) / 3.5)
  tumble = sin(time * (2 + random(k + 300) * 3) + F32(k))
  Speck {
    kind: :scrap,
    center: scattered(k + 100) + vec2(sin(age * 7 + F32(k)) * 0.4, age * 2 - 1),
    size: vec2(0.17, 0.02 + tumble.abs() * 0.08) * (1.4 - age * 0.8),
    angle: F32(k) + age * 6,
    color: color_of(dyes[k % 6]) * (0.8 + tumble * 0.25),
    opacity: shading.saturate(sin(age * pi) * 4),
  }
}

test "scraps fall for a few seconds of celebration, and only a tub that's being filled splashes" {
  tub = Vessel {
    kind: :tub,
    center: vec2(0, 4),
    holds: :red,
    before: :blue,
    is_working: each(false, true),
  }

  celebration: F32? = each(none, some(F32(2)), some(F32(6)))
  all = specks([tub], celebration, Instant { time: 3, stroke: 0.5, pixel: 0.01 })
  expect all.any(speck => speck.kind == :scrap) == (celebration == 2)
  expect all.any(speck => speck.kind == :drop and speck.size.x > 0.02) == tub.is_working
}
