// Small signs that are laid over the works. A bead always stands for the future: a unit that's
// coming to a vat, or one that will be in a pipe. A swatch is a stripe that an order asks for.
import shading { Quad, Rgba, Vec2, black, smoothstep, vec2, white }
import ../rules/liquid { Liquid }
import ./paint { Drawn, Instant, Paint, box, circle, line, outline }
import ./palette { alarm, color_of, lamplight, linen }

// A promised swatch is one that the plan will deliver, and a refused cell is on a trail that can't
// be laid.
pub type Kind =
  | bead
  | wrong_bead
  | swatch
  | promised_swatch
  | delivered_swatch
  | warning
  | cursor
  | refused

pub data Token { kind: Kind, center: Vec2, radius: F32, liquid: Liquid = :water }

pub Token is Drawn {
  fn quad(self) -> Quad { Quad.square(@center, @radius * 1.7) }

  fn color_at(self, point: Vec2, now: Instant) -> Rgba {
    // The shapes are drawn with a radius of 1, and stay the right way up when the works are turned.
    offset = (point - @center) / @radius
    at = if now.is_upright { vec2(offset.y, offset.x) } else { offset }
    var coat = Paint { pixel: now.pixel / @radius }
    match @kind {
      :bead | :wrong_bead => @paint_bead(edit coat, at)
      :warning => paint_warning(edit coat, at, now.time)
      :cursor => coat.fill(
        outline(box(at, vec2(1, 1), 0.2), 0.035),
        lamplight,
        smoothstep(0.45, 0.7, min(at.x.abs(), at.y.abs())),
      )
      :refused => coat.fill(line(at.abs(), Vec2.zero(), vec2(0.8, 0.8)) - 0.3, alarm)
      else => @paint_swatch(edit coat, at)
    }

    coat.color
  }
}

fn Token.paint_bead(self, edit coat: Paint, at: Vec2) {
  // On a bead of a few pixels, a pale rim and motif would only wash out its color.
  detail = smoothstep(0.4, 0.3, coat.pixel)
  coat.shadow(circle(at - vec2(0.1, 0.15), 1.1), 0.3)
  rim = if @kind == :wrong_bead { alarm } else { black.mix(linen, detail) }
  coat.fill(circle(at, 1.05), rim)
  coat.fill(circle(at, 0.86), color_of(@liquid) * (0.95 + at.dot(paint.toward_light) * 0.35))
  coat.fill(palette.motif(@liquid, at, 0.42), palette.motif_color(@liquid), detail)
  if @kind == :wrong_bead {
    cross = line(at.abs(), Vec2.zero(), vec2(0.8, 0.8))
    coat.fill(cross - 0.24, black)
    coat.fill(cross - 0.11, white)
  }
}

fn Token.paint_swatch(self, edit coat: Paint, at: Vec2) {
  edge = box(at, vec2(0.95, 0.95), 0.2)
  coat.shadow(edge - 0.05, 0.25)
  if @kind == :promised_swatch { coat.fill(edge - 0.2, linen) }
  if @kind == :delivered_swatch {
    coat.fill(edge, color_of(@liquid) * 0.3)
    tick =
      min(line(at, vec2(-0.45, 0.05), vec2(-0.1, 0.4)), line(at, vec2(-0.1, 0.4), vec2(0.5, -0.4)))
    coat.fill(tick - 0.12, linen)
  } else {
    coat.fill(edge, color_of(@liquid))
    coat.fill(palette.motif(@liquid, at, 0.45), palette.motif_color(@liquid))
  }
}

// An exclamation mark, with a ring that keeps spreading from it.
fn paint_warning(edit coat: Paint, at: Vec2, time: F32) {
  spread = shading.fract(time * 0.8)
  coat.fill(outline(circle(at, 1 + spread * 0.6), 0.06), lamplight, 1 - spread)
  coat.shadow(circle(at, 1.1), 0.25)
  coat.fill(circle(at, 1), lamplight)
  coat.fill(circle(at, 0.86), palette.soot)
  coat.fill(
    min(line(at, vec2(0, -0.48), vec2(0, 0.08)), circle(at - vec2(0, 0.48), 0.02)) - 0.13,
    lamplight,
  )
}
