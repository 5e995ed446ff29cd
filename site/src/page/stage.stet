// The canvas, on which the works are drawn at each frame.
import browser
import gpu
import graphics
import ../scene/scene { Scene }
import ./session

var screen: HTMLCanvasElement? = none
var has_gpu: Bool? = none

live scene = Scene.of(session.shift.works, session.floor.clutter, session.stroke)

// A browser may take its GPU away, as after a long sleep, and then have none for a while.
task find_gpu {
  loop {
    @has_gpu = await gpu.start()
    if @has_gpu == true {
      await gpu.lost()
      @has_gpu = none
    }

    await sleep(2s)
  }
}

task draw {
  run while @has_gpu == true and @screen is some(canvas)

  loop {
    now = await Window.next_frame()
    graphics.resize_to_display(canvas)
    @scene.draw(canvas, F32(now / 1000.0), F32(surge(session.progress)))
  }
}

// A stroke starts and ends slowly, but the liquid never quite stops.
fn surge(progress: F64) -> F64 { progress * (0.4 + progress * (3.0 - 2.0 * progress) * 0.6) }

pub view Stage() {
  <section class="stage">
    <canvas role="img" aria-label="The dye works" on.mount={@screen = element}></canvas>
    if @has_gpu == false {
      <p class="notice">"This page needs WebGPU to draw the works."</p>
    }
  </section>
}
