// The glass pipes. A tube crosses one cell, straight or round a bend, and shows one unit. While the
// pump makes a stroke, it shows that unit coming in behind the one that's going out.
import math { pi }
import shading { Quad, Rgb, Rgba, Vec2, black, noise, smoothstep, vec2, white }
import ../rules/liquid { Liquid }
import ./paint { Drawn, Instant, Paint }
import ./palette

const radius: F32 = 0.215

// `from` and `to` point from the center to the sides where liquid enters and leaves.
pub data Bend { center: Vec2, from: Vec2, to: Vec2 }

fn Bend.is_straight(self) -> Bool { @from.dot(@to) < -0.5 }

// The point that's this far along the middle of the bend, which runs from 0.0 to 1.0.
fn Bend.point(self, along: F32) -> Vec2 {
  if @is_straight() { return @center + @to * (along - 0.5) }
  turn = shading.direction(shading.saturate(along) * pi / 2)
  beyond = @to * max(along - 1, 0.0) - @from * min(along, 0.0)
  @center + (@from * (1 - turn.y) + @to * (1 - turn.x)) / 2 + beyond
}

// A place that touches the middle of the tube, on the outside of its bend.
pub fn Bend.beside(self) -> Vec2 {
  outward = if @is_straight() { @to.perpendicular().abs() * -1 } else { (@from + @to) * -0.707 }
  @point(0.5) + outward * 0.31
}

// How far along the bend a point is, and its offset from the middle.
pub fn Bend.locate(self, at: Vec2) -> (F32, Vec2) {
  from_corner = at - @center - (@from + @to) / 2
  along = if @is_straight() {
    (at - @center).dot(@to) + 0.5
  } else {
    (-from_corner.dot(@from)).atan2(-from_corner.dot(@to)) * 2 / pi
  }

  (along, at - @point(along))
}

// `pushed_out` is the unit that the latest stroke moved on, if `is_moving`.
pub data Tube {
  bend: Bend,
  holds: Liquid,
  pushed_out: Liquid,
  is_moving: Bool,
  is_on_route: Bool,
  is_fixed: Bool,
  is_bridge: Bool,
}

pub Tube is Drawn {
  fn quad(self) -> Quad { Quad.square(@bend.center, 0.5) }

  fn color_at(self, at: Vec2, now: Instant) -> Rgba {
    (along, offset) = @bend.locate(at)
    (side, across) = (offset.normalize_or_zero(), offset.length() / radius)
    var coat = Paint(now)

    // The open route has a warm halo, which pulses in the direction of the flow.
    if @is_on_route {
      pulse = 0.1 + ((along - now.time * 0.7) * 2 * pi).cos() * 0.045
      coat.wash(palette.lamplight, smoothstep(0.4, radius, offset.length()).powi(2) * pulse * 2)
    }

    // A bridge swells as it rises, and shades the pipe that it crosses.
    rise = if @is_bridge { (along * pi).sin() } else { 0 }
    coat.wash(black, smoothstep(0.46, 0.22, offset.length()) * rise * 0.85)
    glass = offset.length() - radius - rise * 0.035
    coat.fill(glass, palette.soot.mix(palette.color_of(:water), 0.12))
    @paint_liquid(edit coat, at, glass + 0.028, now)

    // The glass has a long glint on the side that faces the light, and a faint one opposite.
    tilt = side.dot(paint.toward_light) * across
    coat.fill(glass, white, smoothstep(0.13, 0, (tilt - 0.5).abs()) * 0.3)
    coat.fill(glass, white, smoothstep(0.1, 0, (tilt + 0.62).abs()) * 0.07)

    // Pipes that came with the puzzle have iron collars, and the player's have copper ones.
    metal = if @is_fixed { palette.iron } else { palette.copper }
    collar = max(min(along, 1 - along) - 0.045, offset.length() - radius - 0.035)
    coat.fill(collar, paint.rounded(metal, side, across * 0.85))
    coat.color
  }
}

fn Tube.paint_liquid(self, edit coat: Paint, at: Vec2, bore: F32, now: Instant) {
  (along, offset) = @bend.locate(at)
  front = if @is_moving { now.stroke } else { 1 }
  across = min(offset.length() / radius, 1.0)

  // The front between two units bulges as it moves, since the middle of a pipe flows fastest.
  is_behind = along < front + (0.4 - across * across) * (front * pi).sin() * 0.22 or front >= 1
  (liquid, middle) = if is_behind { (@holds, front - 0.5) } else { (@pushed_out, front + 0.5) }
  from_middle = at - @bend.point(middle)
  swirl =
    noise(vec2((along - middle) * 4 + now.time * 0.4, (offset.x + offset.y) * 11 + now.time * 0.3))
  glow =
    (1.1 - across * across * 0.75) * (0.85 + swirl * 0.3) * (if @is_on_route { 1.1 } else { 0.72 })
  if liquid == :water {
    coat.fill(bore, palette.color_of(:water) * glow, 0.26 + swirl * 0.14)

    // An arrowhead in the water shows which way it flows.
    arrow = (along - middle + offset.length() * 0.9 - 0.05).abs() * 0.7 - 0.016
    coat.fill(max(arrow, offset.length() - 0.1), white * glow, 0.55)
  } else {
    coat.fill(bore, palette.color_of(liquid) * glow)
    coat.fill(palette.motif(liquid, from_middle, 0.088), palette.motif_color(liquid), 0.9)
  }
}

pub data Shadow { tube: Tube }

pub Shadow is Drawn {
  fn quad(self) -> Quad { Quad.square(@tube.bend.center + paint.shadow_offset, 0.5) }

  // Light that has come through the glass leaves a streak of the liquid's color in the shadow.
  fn color_at(self, at: Vec2, now: Instant) -> Rgba {
    (along, offset) = @tube.bend.locate(at - paint.shadow_offset)
    liquid = if @tube.is_moving and along > now.stroke { @tube.pushed_out } else { @tube.holds }
    var coat = Paint(now)
    coat.shadow(offset.length() - radius, 0.09)
    spill: F32 = if liquid == :water { 0.03 } else { 0.16 }
    coat.wash(palette.color_of(liquid) * 0.6, smoothstep(0.48, 0.1, offset.length()) * spill)
    coat.color
  }
}
