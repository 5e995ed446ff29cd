// Everything that's drawn. A Scene is worked out when the works change, and the shaders animate it.
import browser
import gpu
import graphics { Frame, RenderPass }
import shading
import ./lens { Lens }
import ./paint { Instant }
import ./plumbing { Plumbing }
import ./room

pub data Scene { plumbing: Plumbing }

pub fn Scene.draw(self, canvas: HTMLCanvasElement, time: F32, stroke: F32) {
  var frame = Frame.new(canvas)
  lens = Lens(F32(frame.width), F32(frame.height))
  now = Instant { time, stroke, pixel: 1 / lens.scale }
  camera = lens.camera()

  // The works are always drawn lying down, and the last pass stands them up for a tall window.
  (long, short) = (max(frame.width, frame.height), min(frame.width, frame.height))
  picture = frame.render_to_texture(long, short, shading.transparent, (edit pass) => {
    pass.camera = camera
    pass.fill(pixel => room.floor_color(pixel.position_2d(), now))
    @draw_plumbing(edit pass, now)
  })

  frame.render_to_screen(shading.black, (edit pass) => pass.fill(pixel => {
    uv = lens.turn(pixel.uv)
    pixel.sample(picture, uv).rgb() * room.daylight(camera.top_left + uv * camera.size, now)
  }))
}

fn Scene.draw_plumbing(self, edit pass: RenderPass, now: Instant) {
  tubes = gpu.Buffer.of(@plumbing.tubes)
  pass.draw_quads(
    tubes,
    :premultiplied,
    tube => tube.shadow_quad(),
    (pixel, tube) => tube.shadow_at(pixel.position_2d(), now),
  )
  pass.draw_quads(
    gpu.Buffer.of(@plumbing.fittings),
    :premultiplied,
    fitting => fitting.quad(),
    (pixel, fitting) => fitting.color_at(pixel.position_2d(), now),
  )
  pass.draw_quads(
    tubes,
    :premultiplied,
    tube => tube.quad(),
    (pixel, tube) => tube.color_at(pixel.position_2d(), now),
  )
}
