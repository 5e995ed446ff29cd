// Everything that's drawn. A Scene is worked out when the works change, and the shaders animate it.
import browser
import gpu
import graphics { Frame, RenderPass }
import shading
import ../rules/grid { Cell }
import ../rules/works { Stroke, Works }
import ./air
import ./cloth { Cloth }
import ./clutter { Clutter }
import ./feed { Feed }
import ./lens { Lens }
import ./paint { Drawn, Instant }
import ./plumbing { Plumbing }
import ./room
import ./tokens { Token }
import ./tubes { Shadow }
import ./vessels { Vessel }

pub type Scene {
  clutter: List<Clutter>,
  plumbing: Plumbing,
  feed: Feed,
  vessels: List<Vessel>,
  cloth: Cloth,
  tokens: List<Token>,
}

pub fn Scene.of(works: Works, clutter: [Cell], stroke: Stroke?, take tokens: List<Token>) -> Scene {
  Scene {
    clutter: clutter.map(Clutter.at),
    plumbing: Plumbing.of(works.network, stroke),
    cloth: Cloth.of(works, stroke),
    tokens,
    feed: Feed.of(works, stroke),
    vessels: vessels.of(works, stroke),
  }
}

// `celebration` is the seconds since the orders were filled, if they have been.
pub fn Scene.draw(self, canvas: HTMLCanvasElement, time: F32, stroke: F32, celebration: F32?) {
  var frame = Frame.new(canvas)
  lens = Lens(F32(frame.width), F32(frame.height))
  now = Instant { time, stroke, pixel: 1 / lens.scale, is_upright: lens.is_upright }
  camera = lens.camera()

  // The works are always drawn lying down, and the last pass stands them up for a tall window.
  (long, short) = (max(frame.width, frame.height), min(frame.width, frame.height))
  picture = frame.render_to_texture(long, short, shading.transparent, (edit pass) => {
    pass.camera = camera
    pass.fill(pixel => room.floor_color(pixel.position_2d(), now))
    draw_all(edit pass, @clutter, now)
    draw_all(edit pass, @plumbing.tubes.map(tube => Shadow { tube }), now)
    draw_all(edit pass, @plumbing.fittings, now)
    draw_all(edit pass, @plumbing.tubes, now)
    draw_all(edit pass, [@feed], now)
    draw_all(edit pass, @cloth.benches, now)
    draw_all(edit pass, @vessels, now)
    draw_all(edit pass, @cloth.bolts, now)
    draw_all(edit pass, @cloth.stripes, now)
    draw_all(edit pass, air.specks(@vessels, celebration, now), now)
    draw_all(edit pass, @tokens, now)
  })

  frame.render_to_screen(shading.black, (edit pass) => pass.fill(pixel => {
    uv = lens.turn(pixel.uv)
    pixel.sample(picture, uv).rgb() * room.daylight(camera.top_left + uv * camera.size, now)
  }))
}

fn draw_all<T: Drawn + Plain>(edit pass: RenderPass, things: [T], now: Instant) {
  pass.draw_quads(
    gpu.Buffer.of(things),
    :premultiplied,
    thing => thing.quad(),
    (pixel, thing) => thing.color_at(pixel.position_2d(), now),
  )
}
