// The page, which draws the works on each frame.
import browser
import gpu
import graphics
import ./puzzles/open_works
import ./rules/vat { Vat }
import ./rules/works { Works }
import ./scene/scene { Scene }

var screen: HTMLCanvasElement? = none
var has_gpu: Bool? = none

// A browser may take its GPU away, as after a long sleep, and then have none for a while.
task find_gpu {
  loop {
    @has_gpu = await gpu.start()
    if @has_gpu == true {
      await gpu.lost()
      @has_gpu = none
    }

    await sleep(2s)
  }
}

task draw {
  run while @has_gpu == true and @screen is some(canvas)

  chart = open_works.floor_plan()
  scene =
    Scene.of(Works(chart.network, chart.vats.map(spot => Vat { spot }), :endless), chart.clutter)
  loop {
    now = await Window.next_frame()
    graphics.resize_to_display(canvas)
    scene.draw(canvas, F32(now / 1000.0), 1)
  }
}

view Page() {
  <main>
    <canvas role="img" aria-label="The dye works" on.mount={@screen = element}></canvas>
    if @has_gpu == false { <p>"This page needs WebGPU."</p> }
  </main>
}
