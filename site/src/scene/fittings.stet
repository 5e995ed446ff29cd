// The metalwork that tubes lie on: valves, joins where pipes meet, and caps on loose ends.
import shading { Quad, Rgb, Rgba, Vec2, smoothstep, vec2 }
import ./paint { Drawn, Instant, Paint, box, circle }
import ./palette
import ./tubes { Bend }

// A groove is a way through a valve or a join that's shut.
pub type Kind = valve | join | groove | cap

pub data Fitting { kind: Kind, bend: Bend }

pub Fitting is Drawn {
  fn quad(self) -> Quad {
    Quad.square(@bend.center, if @kind == :groove { 0.5 } else { 0.8 })
  }

  fn color_at(self, point: Vec2, now: Instant) -> Rgba {
    at = point - @bend.center
    var coat = Paint(now)
    match @kind {
      :valve => {
        teeth = smoothstep(-0.4, 0.4, ((at.y.atan2(at.x) + 0.26) * 12).cos()) * 0.06
        paint_plate(edit coat, at, circle(at, 0.49 + teeth), palette.brass)
        coat.ring(at, 0.44, 0.035, palette.brass)
      }
      :join => {
        paint_plate(edit coat, at, box(at, vec2(0.47, 0.47), 0.16), palette.iron * 0.8)
        coat.ring(at.abs() - 0.35, 0.02, 0.025, palette.iron)
      }
      :groove => coat.fill(@bend.locate(point).1.length() - 0.1, palette.soot, 0.85)
      :cap => {
        from_end = at - @bend.to * 0.54
        side = @bend.to.perpendicular()
        across = from_end.dot(side)
        plug = box(vec2(from_end.dot(@bend.to), across), vec2(0.09, 0.27), 0.06)
        coat.shadow(plug - 0.02, 0.06)
        coat.fill(plug, paint.rounded(palette.brass, side, across / 0.3))
      }
    }

    coat.color
  }
}

fn paint_plate(edit coat: Paint, at: Vec2, edge: F32, metal: Rgb) {
  lit = at.dot(paint.toward_light)
  coat.shadow(edge + lit * 0.2)
  coat.fill(edge, metal * (0.5 + lit * 0.45 + smoothstep(-0.04, 0, edge) * lit * 0.7))
}
