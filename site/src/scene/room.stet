// The room, as seen from above: slate flagstones where pipes can go, with boards round them.
import shading { Rgb, Vec2, floor, fract, noise, rgb, smoothstep, srgb, vec2 }
import ../rules/grid
import ./paint { Instant, Paint, box }
import ./palette

const slate: Rgb = srgb(0x434b58)
const old_boards: Rgb = srgb(0x3a2b24)
const half_grid: Vec2 = vec2(F32(grid.columns) / 2, F32(grid.rows) / 2)

pub fn floor_color(at: Vec2, now: Instant) -> Rgb {
  outside = box(at + 0.5 - half_grid, half_grid)
  ground = if outside < 0 { flagstone(at, now) } else { boards(at) }
  stained(ground, at) * (1 - smoothstep(0.07, 0, outside.abs()) * 0.6)
}

fn flagstone(at: Vec2, now: Instant) -> Rgb {
  stone = (at + 0.5).map(floor)
  inside = at - stone
  edge = box(inside, vec2(0.485, 0.485), 0.06) + (noise(at * 9) - 0.5) * 0.014
  bevel = smoothstep(-0.05, 0, edge) * inside.dot(paint.toward_light)
  shade = 0.7 + noise(stone * 7.3) * 0.3 + noise(at * 2.5 + stone * 5) * 0.16 + noise(at * 21) * 0.1
  (slate * 0.35).mix(slate * (shade + bevel), Paint(now).cover(edge))
}

fn boards(at: Vec2) -> Rgb {
  row = floor(at.y / 0.6)
  along = at.x / 4.5 + noise(vec2(row * 3.7, 0)) * 5
  gap = min((0.5 - (fract(at.y / 0.6) - 0.5).abs()) * 0.6, (0.5 - (fract(along) - 0.5).abs()) * 4.5)
  shade = 0.7 + noise(vec2(floor(along), row) * 5.1) * 0.5
  old_boards
    * (palette.grain(at + vec2(row * 9, 0)) * shade * (0.35 + smoothstep(0, 0.03, gap) * 0.65))
}

// Years of spills have left faint blots, which are darkest round their edges.
fn stained(ground: Rgb, at: Vec2) -> Rgb {
  depth = noise(at * 0.8 + 31) * 0.72 + noise(at * 3.1) * 0.2 + noise(at * 11) * 0.08
  blot = smoothstep(0.66, 0.675, depth) * (1 - smoothstep(0.675, 0.76, depth) * 0.45)
  hue = noise(at * 0.3 + 8) * 12
  tint = rgb(hue.cos(), (hue + 2.1).cos(), (hue + 4.2).cos())
  ground * (tint * (blot * 0.4) + 1)
}

// The light that falls on everything: sun through tall windows, which passing clouds dim.
pub fn daylight(at: Vec2, now: Instant) -> Rgb {
  sash = vec2(at.x - at.y * 0.45 + (now.time * 0.02).sin() * 1.5, at.y - 3.2)
  in_window = vec2(shading.modulo(sash.x, 7.5) - 3.75, sash.y)
  in_pane = (in_window / vec2(1.3, 1.9)).map(fract) - 0.5
  sun = smoothstep(0.3, -0.3, box(in_window, vec2(1.3, 3.8)))
    * smoothstep(0.04, -0.08, box(in_pane, vec2(0.48, 0.49)))
  clouds = 0.45 + noise(at * 0.12 + vec2(now.time * 0.07, 0)) * 0.55
  corners = 1 - smoothstep(0.3, 1.6, ((at - vec2(2.5, 4)) / vec2(13, 7.5)).length_squared()) * 0.6
  rgb(0.92, 0.92, 0.96) * corners + rgb(0.8, 0.58, 0.28) * (sun * clouds)
}
