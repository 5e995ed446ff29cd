// The canvas, on which the works are drawn at each frame.
import browser
import gpu
import graphics
import shading { vec2 }
import ../rules/controls
import ../rules/grid { Cell }
import ../scene/forecast
import ../scene/lens { Lens }
import ../scene/paint { center_of }
import ../scene/scene { Scene }
import ../scene/tokens { Token }
import ./hand
import ./labels { Labels }
import ./session/game
import ./session/marking
import ./session/pump
import ./session/score

var screen: HTMLCanvasElement? = none
var has_gpu: Bool? = none

// This lens measures the canvas in the page's pixels.
pub var lens = Lens(1280, 600)

// While a plan is being made with no mark, the valves stand as they will at its end.
live drawn_works = if marking.is_looking_ahead {
  marking.shown_works
} else if pump.is_idle {
  controls.with_valves_of(hand.sketch.works, game.future.works)
} else {
  hand.sketch.works
}

live benches = List.filled_by(game.shift.works.vats.size, index => {
  forecast.bench_at(marking.shown_works, game.future.works, index)
})

live scene = Scene.of(@drawn_works, game.puzzle.yard.clutter, pump.stroke, list_tokens())

fn list_tokens() -> List<Token> {
  var tokens = forecast.on_benches(@benches)
  if pump.is_idle {
    if not marking.is_looking_ahead {
      tokens.append(forecast.beside_pipes(game.shift.works, game.future.works))
    }

    if game.stall is some(stall) and hand.sketch.reach < 2 { tokens.push(forecast.warning(stall)) }
  }

  for cell in hand.trail[hand.sketch.reach..] {
    tokens.push(Token { kind: :refused, center: center_of(cell), radius: 0.15 })
  }

  if hand.cursor is some(cell) and cell.is_on_grid() {
    tokens.push(Token { kind: :cursor, center: center_of(cell), radius: 0.47 })
  }

  tokens
}

// A browser may take its GPU away, as after a long sleep, and then have none for a while.
task find_gpu {
  loop {
    @has_gpu = await gpu.start()
    if @has_gpu == true {
      await gpu.lost()
      @has_gpu = none
    }

    await sleep(2s)
  }
}

task draw {
  run while @has_gpu == true and @screen is some(canvas)

  var solved_at: F32? = none
  loop {
    time = F32(await Window.next_frame() / 1000.0)
    solved_at = if score.is_solved { solved_at else time } else { none }
    graphics.resize_to_display(canvas)
    fitted = Lens(F32(canvas.client_width), F32(canvas.client_height))
    if fitted != @lens { @lens = fitted }
    @scene.draw(canvas, time, F32(surge(pump.progress)), solved_at.map(then => time - then))
  }
}

// A stroke starts and ends slowly, but the liquid never quite stops.
fn surge(progress: F64) -> F64 { progress * (0.4 + progress * (3.0 - 2.0 * progress) * 0.6) }

fn cell_under(event: PointerEvent) -> Cell { @lens.cell_at(vec2(F32(event.x), F32(event.y))) }

fn press_key(event: KeyEvent) {
  match event.key {
    "ArrowLeft" => nudge(-1, 0, event.shift)
    "ArrowRight" => nudge(1, 0, event.shift)
    "ArrowUp" => nudge(0, -1, event.shift)
    "ArrowDown" => nudge(0, 1, event.shift)
    "Enter" => hand.tap_cursor()
    "Delete" => hand.lift_cursor()
    "Escape" => hand.let_go()
    else => return
  }

  event.prevent_default()
}

fn nudge(right: Int, down: Int, draws: Bool) {
  if @lens.is_upright { hand.nudge(down, right, draws) } else { hand.nudge(right, down, draws) }
}

pub view Stage() {
  <section class="stage">
    <canvas
      role="application"
      aria-label="The dye works. The arrows move, Shift draws pipe, Enter turns a valve and Delete lifts a piece."
      tabindex="0"
      class.can-tap={hand.can_tap}
      class.has-wrench={hand.has_wrench}
      on.mount={@screen = element}
      on.pointerdown={hand.press(:pointer(event.id), cell_under(event), lifts: event.button == 2)}
      on.pointermove={hand.move_to(:pointer(event.id), cell_under(event))}
      on.pointerup={hand.release(:pointer(event.id))}
      on.pointercancel={hand.leave(:pointer(event.id))}
      on.pointerleave={hand.leave(:pointer(event.id))}
      on.blur={hand.withdraw()}
      on.contextmenu={event.prevent_default()}
      on.keydown={press_key(event)}
      on.keyup={if event.key == "Shift" { hand.release(:keys) }}
    ></canvas>
    if @has_gpu == true { <Labels lens={@lens} benches={@benches}/> }
    if @has_gpu == false {
      <p class="notice">"This page needs WebGPU to draw the works."</p>
    }
    <LookAhead/>
  </section>
}

// A frame round the works, which says that they aren't shown as they are now.
view LookAhead() {
  <div class="look-ahead" aria-live="polite">
    if marking.is_looking_ahead {
      strokes = game.future.works.strokes.size.with_noun("stroke", "strokes")
      <p>
        <b>"Looking ahead"</b>
        <span>"After {game.ahead.strokes.size.with_commas()} of {strokes}"</span>
      </p>
    }
  </div>
}
