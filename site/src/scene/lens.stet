// Fits the works into a window. In a tall one, x and y change places, so that the pump is at the
// bottom and the cloth is hoisted toward the top.
import shading { Camera2d, Vec2, vec2 }
import ../rules/grid { Cell }

const top_left: Vec2 = vec2(-7.9, -0.8)
const extent: Vec2 = vec2(20.6, 9.6)

// `window` is in any pixels, and `scale` is how many of them a cell takes.
pub type Lens { window: Vec2, pub readonly is_upright: Bool, pub readonly scale: F32 }

pub fn Lens.new(width: F32, height: F32) -> Lens {
  (long, short) = (max(max(width, height), 1.0), max(min(width, height), 1.0))
  Lens {
    window: vec2(long, short),
    is_upright: height > width,
    scale: min(long / extent.x, short / extent.y),
  }
}

pub fn Lens.turn(self, point: Vec2) -> Vec2 {
  if @is_upright { vec2(point.y, point.x) } else { point }
}

pub fn Lens.camera(self) -> Camera2d {
  size = @window / @scale
  Camera2d { top_left: top_left + (extent - size) / 2, size }
}

pub fn Lens.to_window(self, point: Vec2) -> Vec2 { @turn((point - @camera().top_left) * @scale) }

// The cell under a pixel of the window, which may be off the grid.
pub fn Lens.cell_at(self, pixel: Vec2) -> Cell {
  point = @turn(pixel) / @scale + @camera().top_left
  grid.cell(point.x.round().to_int_clamped(-99, 99), point.y.round().to_int_clamped(-99, 99))
}

test "each cell is in the window, and is found again under its own pixel" {
  (width, height) = each((F32(1280), F32(560)), (F32(390), F32(560)), (F32(700), F32(700)))
  lens = Lens(width, height)
  for (x, y) in [(0, 0), (10, 0), (3, 7), (10, 8)] {
    pixel = lens.to_window(vec2(F32(x), F32(y)))
    expect 0 < pixel.x < width and 0 < pixel.y < height
    expect lens.cell_at(pixel) == grid.cell(x, y)
  }
}
