// What the shaders share. Every shape is cut out of a flat quad, by its distance from the pixel,
// which is negative inside it. The unit of length is one cell.
import shading { Quad, Rgb, Rgba, Vec2, black, smoothstep, vec2 }
import ../rules/grid { Cell }

// What changes from frame to frame. `stroke` goes from 0.0 to 1.0 as the pump makes a stroke, and
// then stays there. `pixel` is the width of one pixel, and `is_upright` is the lens's.
pub data Instant { time: F32, stroke: F32, pixel: F32, is_upright: Bool = false }

// A thing that's painted on a quad, one pixel at a time.
pub trait Drawn {
  quad(self) -> Quad
  color_at(self, point: Vec2, now: Instant) -> Rgba
}

// Daylight comes from the top left, and shadows fall the other way.
pub const toward_light: Vec2 = vec2(-0.6, -0.8)
pub const shadow_offset: Vec2 = vec2(0.07, 0.1)

pub fn center_of(cell: Cell) -> Vec2 { vec2(F32(cell.x), F32(cell.y)) }

// One pixel's color, which is built up from the bottom layer to the top, and is premultiplied.
pub data Paint { pixel: F32, color: Rgba = shading.transparent }

pub fn Paint.new(now: Instant) -> Paint { Paint { pixel: now.pixel } }

pub fn Paint.wash(edit self, color: Rgb, opacity: F32) {
  @color = @color.mix(color.opaque(), opacity)
}

// How much of this pixel a shape covers.
pub fn Paint.cover(self, distance: F32) -> F32 { smoothstep(@pixel * 0.7, @pixel * -0.7, distance) }

pub fn Paint.fill(edit self, distance: F32, color: Rgb, opacity: F32 = 1.0) {
  @wash(color, @cover(distance) * opacity)
}

pub fn Paint.shadow(edit self, distance: F32, blur: F32 = 0.1) {
  @wash(black, smoothstep(blur, -blur, distance) * 0.6)
}

// A round rim of metal or wood, which is brightest on the side that faces the light.
pub fn Paint.ring(edit self, at: Vec2, radius: F32, half_width: F32, color: Rgb) {
  across = (at.length() - radius) / half_width
  @fill(outline(circle(at, radius), half_width), rounded(color, at.normalize_or_zero(), across))
}

// The color of a rod, at a point that's from -1.0 to 1.0 of the way across it toward `side`.
pub fn rounded(color: Rgb, side: Vec2, across: F32) -> Rgb {
  tilt = shading.clamp(across, -1, 1)
  facing = shading.saturate(side.dot(toward_light) * tilt * 0.6 + (1 - tilt * tilt).sqrt() * 0.8)
  color * (0.22 + facing * 0.8) + (color + 0.25) * (facing.powi(24) * 0.7)
}

pub fn circle(at: Vec2, radius: F32) -> F32 { at.length() - radius }

pub fn box(at: Vec2, half_size: Vec2, corner: F32 = 0.0) -> F32 {
  beyond = at.abs() - half_size + corner
  beyond.max(Vec2.zero()).length() + min(max(beyond.x, beyond.y), 0.0) - corner
}

pub fn line(at: Vec2, from: Vec2, to: Vec2) -> F32 {
  along = shading.saturate((at - from).dot(to - from) / (to - from).length_squared())
  (at - from.mix(to, along)).length()
}

pub fn outline(distance: F32, half_width: F32) -> F32 { distance.abs() - half_width }
