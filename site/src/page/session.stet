// The game that's being played, and the pump that runs it.
import ../puzzles/open_works
import ../rules/foreman { Foreman }
import ../rules/shift { Shift }
import ../rules/vat { Vat }
import ../rules/works { Stroke, Works }

const stroke_time = 520.0
const turn_time = 350.0

pub const floor = open_works.floor_plan()

pub var shift = Shift {
  works: Works(floor.network, floor.vats.map(spot => Vat { spot }), :endless),
}

pub var is_running = true
var foreman = Foreman(1)

// The works make a stroke all at once, and it's then shown while `progress` goes from 0.0 to 1.0.
pub var stroke: Stroke? = none
pub var progress = 1.0

task run_pump {
  run while @is_running

  var last_frame = await Window.next_frame()
  while beat() {
    @progress = 0.0
    while @progress < 1.0 {
      // A hidden tab gets no frames, so the gap is limited.
      now = await Window.next_frame()
      elapsed = min(now - last_frame, 250.0)
      last_frame = now
      @progress =
        min(@progress + elapsed / (if @stroke is none { turn_time } else { stroke_time }), 1.0)
    }
  }

  @is_running = false
}

fn beat() -> Bool {
  @foreman.top_up(edit @shift)
  strokes_before = @shift.works.strokes.size
  has_moved = @shift.beat()
  @stroke = @shift.works.strokes.get(strokes_before)
  has_moved
}
