// The thin copper pipes that join the tanks to the pump.
import shading { Quad, Rgba, Vec2, vec2 }
import ../rules/grid
import ../rules/liquid { Liquid }
import ../rules/works { Stroke, Works }
import ./paint { Drawn, Instant, Paint, box, center_of, line, rounded }
import ./palette { color_of }
import ./vessels { tank_cell }

// `tank` is the one that the pump is drawing on.
pub data Feed { pump: Vec2, tank: Vec2, liquid: Liquid, is_working: Bool }

const feed_x = F32(grid.columns) + 0.15

pub fn Feed.of(works: Works, stroke: Stroke?) -> Feed {
  liquid = stroke?.pumped else :water
  pump = center_of(works.network.pump.cell)
  Feed { pump, tank: center_of(tank_cell(liquid)), liquid, is_working: stroke is not none }
}

pub Feed is Drawn {
  fn quad(self) -> Quad { Quad.rectangle(vec2(feed_x, 4), vec2(2, 8), 0) }

  fn color_at(self, at: Vec2, now: Instant) -> Rgba {
    inlet = line(at, @pump, vec2(feed_x, @pump.y))
    row = shading.clamp(at.y.round(), 1, 7)
    main = line(at, vec2(feed_x, 1), vec2(feed_x, 7))
    pipes = min(min(inlet, main), line(at, vec2(feed_x, row), vec2(feed_x + 1, row)))
    var coat = Paint(now)
    coat.shadow(pipes - 0.1, 0.08)
    coat.fill(pipes - 0.075, rounded(palette.copper * 0.8, Vec2.zero(), pipes / 0.075))
    if @is_working and now.stroke < 1 {
      down_main = box(
        vec2(at.x - feed_x, at.y - (@pump.y + @tank.y) / 2),
        vec2(0, (@pump.y - @tank.y).abs() / 2),
      )
      flow = min(min(inlet, down_main), line(at, @tank, vec2(feed_x, @tank.y)))
      coat.fill(flow - 0.05, color_of(@liquid) * 1.2)
    }

    coat.color
  }
}
