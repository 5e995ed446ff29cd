// Looks at places in the works, and points at them. These need a page that has a GPU.
import shading { vec2 }
import test_tabs { BrowserTab, css, wait }
import ../scene/lens { Lens }

// Draws a couple of frames, and checks them.
pub fn look(tab: BrowserTab, check: fn()) {
  tab.set_gpu_drawing(true)
  wait(250ms)
  check()
  tab.set_gpu_drawing(false)
}

// The pixel of the canvas that shows a place in the works, which is measured in cells.
pub fn pixel_at(tab: BrowserTab, x: F32, y: F32) -> (F64, F64) {
  canvas = tab.bounding_box(css("canvas"))
  pixel = Lens(F32(canvas.width), F32(canvas.height)).to_window(vec2(x, y))
  (F64(pixel.x), F64(pixel.y))
}

// A rough name for the color at a place in the works.
pub fn hue_at(tab: BrowserTab, x: F32, y: F32) -> Text {
  (across, down) = pixel_at(tab, x, y)
  color = tab.color_at(css("canvas"), across, down)
  (r, g, b) = (color.r, color.g, color.b)
  (most, least) = (max(r, max(g, b)), min(r, min(g, b)))
  if most < 110 { return "dark" }
  if r * 9 < g * 8 and g * 4 > b * 3 and b * 10 > g * 9 { return "water" }
  if (most - least) * 5 < most * 2 {
    return if least > 165 { "white" } else { "gray" }
  }

  if most == g { return "green" }
  if most == b {
    return if r > g { "violet" } else { "blue" }
  }

  if g * 5 < r * 2 { "red" } else if g * 4 < r * 3 { "orange" } else { "yellow" }
}

pub fn point_at(tab: BrowserTab, x: F32, y: F32) {
  (across, down) = pixel_at(tab, x, y)
  tab.point_at(css("canvas"), across, down)
}

pub fn tap(tab: BrowserTab, x: F32, y: F32) {
  point_at(tab, x, y)
  tab.pointer_down()
  tab.pointer_up()
}

// Drags from the first of these cells through the others.
pub fn drag_through(tab: BrowserTab, corners: [(F32, F32)]) {
  point_at(tab, corners[0].0, corners[0].1)
  tab.pointer_down()
  for (x, y) in corners[1..] { point_at(tab, x, y) }
  tab.pointer_up()
}
