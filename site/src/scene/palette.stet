// The colors of the works. Each dye also has a motif, so that nobody has to tell them by hue alone.
import shading { Rgb, Vec2, abs, srgb, vec2 }
import ../rules/liquid { Liquid }
import ./paint { box, circle }

pub const brass: Rgb = srgb(0xd9a648)
pub const copper: Rgb = srgb(0xe08d62)
pub const iron: Rgb = srgb(0x7c8490)
pub const oak: Rgb = srgb(0x9a6a40)
pub const walnut: Rgb = srgb(0x4f3526)
pub const linen: Rgb = srgb(0xf1e7d2)
pub const soot: Rgb = srgb(0x16141a)
pub const lamplight: Rgb = srgb(0xffe2a0)
pub const alarm: Rgb = srgb(0xff4a3a)

// These are in the order of Liquid's cases, and style.css has the same ones.
const liquid_colors: [Rgb; 7] = [
  srgb(0xa4e0f4),
  srgb(0xe02840),
  srgb(0xf87c1c),
  srgb(0xf8d22c),
  srgb(0x2cb45c),
  srgb(0x2c6ce8),
  srgb(0x9c48dc),
]

pub fn color_of(liquid: Liquid) -> Rgb { liquid_colors[Int(liquid)] }

// A color that shows up on the liquid's own.
pub fn motif_color(liquid: Liquid) -> Rgb {
  if liquid == :yellow { color_of(liquid) * 0.3 } else { color_of(liquid).mix(linen, 0.75) }
}

// The distance to a dye's motif, which is about `size` in radius. Water has none.
pub fn motif(liquid: Liquid, point: Vec2, size: F32) -> F32 {
  at = point / size
  distance = match liquid {
    :water => 99
    :red => circle(at, 0.85)
    :orange => max(abs(at.x) * 0.866 - at.y * 0.5 - 0.5, at.y - 0.7)
    :yellow => (abs(at.x) + abs(at.y) - 1.1) * 0.707
    :green => min(box(at, vec2(1, 0.32)), box(at, vec2(0.32, 1)))
    :blue => box(at, vec2(0.75, 0.75), 0.1)
    :violet => max(circle(at, 1), -circle(at - vec2(0.55, -0.45), 0.8))
  }

  distance * size
}

// Streaks that run along x, as a factor for the color of wood.
pub fn grain(at: Vec2) -> F32 {
  0.7 + shading.noise(at * vec2(0.9, 16)) * 0.35 + shading.noise(at * vec2(3, 55)) * 0.2
}
