// The things that liquid comes from and goes to: the tanks, the pump and the vats' tubs.
import math { pi, tau }
import shading { Quad, Rgb, Rgba, Vec2, fract, noise, smoothstep, vec2, white }
import ../rules/grid { Cell }
import ../rules/liquid { Liquid }
import ../rules/works { Stroke, Works }
import ./paint { Drawn, Instant, Paint, center_of, circle }
import ./palette { brass, color_of, oak, soot }

pub type Kind = tank | pump | tub

// If `is_working`, the stroke that's being shown involves this vessel, which held `before` until
// then. `level` is how full a tank is.
pub data Vessel {
  kind: Kind,
  center: Vec2,
  holds: Liquid,
  before: Liquid,
  is_working: Bool,
  level: F32 = 1,
}

// The tanks stand in a row beyond the east edge of the grid.
pub fn tank_cell(liquid: Liquid) -> Cell { grid.cell(grid.columns + 1, Int(liquid) + 1) }

// A tub stands a little to the west of its cell, so that it doesn't hide the last piece of pipe.
pub fn tub_center(cell: Cell) -> Vec2 { center_of(cell) - vec2(0.12, 0) }

pub fn of(works: Works, stroke: Stroke?) -> List<Vessel> {
  var vessels = Liquid.all.map(liquid => Vessel {
    kind: :tank,
    center: center_of(tank_cell(liquid)),
    holds: liquid,
    before: liquid,
    is_working: stroke?.pumped == liquid,
    level: F32(works.left_in_tank(liquid) else 1) / F32(max(works.stock(liquid) else 1, 1)),
  })

  for index, vat in works.vats {
    bolt = works.bolt(index)
    vessels.push(Vessel {
      kind: :tub,
      center: tub_center(vat.spot.cell),
      holds: bolt.last() else :water,
      before: bolt.get(bolt.size - 2) else :water,
      is_working: stroke?.vat == index,
    })
  }

  network = works.network
  vessels.push(Vessel {
    kind: :pump,
    center: center_of(network.pump.cell),
    holds: works.last_pumped(),
    before: network.next(network.pump).map(next => network.holds(next) else :water) else :water,
    is_working: stroke is not none,
  })

  vessels
}

pub Vessel is Drawn {
  fn quad(self) -> Quad { Quad.square(@center, 1) }

  fn color_at(self, point: Vec2, now: Instant) -> Rgba {
    at = point - @center
    stroke = if @is_working { now.stroke } else { 1 }
    var coat = Paint(now)
    match @kind {
      :tank => @paint_tank(edit coat, at * (1 + (stroke * pi).sin() * 0.07), now.time)
      :pump => @paint_pump(edit coat, at, stroke, now.time)
      :tub => @paint_tub(edit coat, at, stroke, now.time)
    }

    coat.color
  }
}

// A tank is a round flask, so its pool shrinks as it drains.
fn Vessel.paint_tank(self, edit coat: Paint, at: Vec2, time: F32) {
  coat.shadow(circle(at - paint.shadow_offset, 0.42))
  coat.fill(circle(at, 0.42), soot.mix(color_of(@holds), 0.04))
  if @level > 0 {
    pool = circle(at, 0.13 + @level.sqrt() * 0.25)
    coat.fill(pool, swirling(@holds, at, time + @center.y * 9) * (1.15 - at.length() * 1.3))
  }

  coat.fill(
    palette.motif(@holds, at, 0.11),
    palette.motif_color(@holds),
    0.15 + shading.sign(@level) * 0.75,
  )
  paint_glint(edit coat, at, 0.29)
  coat.ring(at, 0.41, 0.04, palette.copper)
}

// The pump's cogwheel turns by two teeth with each stroke, and a window shows its chamber.
fn Vessel.paint_pump(self, edit coat: Paint, at: Vec2, stroke: F32, time: F32) {
  angle = at.y.atan2(at.x) * 14 + stroke * tau * 2
  wheel = circle(at, 0.6 + smoothstep(-0.35, 0.35, angle.cos()) * 0.09)
  coat.shadow(circle(at - paint.shadow_offset, 0.68))
  coat.fill(wheel, palette.iron * (0.6 + at.dot(paint.toward_light) * 0.55))
  coat.shadow(circle(at, 0.54), 0.05)
  coat.fill(circle(at, 0.5), brass * (0.5 + at.dot(paint.toward_light) * 0.5))
  coat.ring(at, 0.5, 0.04, brass)
  rivet = shading.direction((at.y.atan2(at.x) * 8 / tau).round() * tau / 8) * 0.41
  coat.ring(at - rivet, 0.01, 0.025, brass)

  liquid = if at.x > 0.34 - stroke * 0.68 { @holds } else { @before }
  coat.fill(circle(at, 0.32), swirling(liquid, at, time * 2))
  coat.fill(palette.motif(liquid, at, 0.11), palette.motif_color(liquid), 0.9)
  paint_glint(edit coat, at, 0.22)
  coat.ring(at, 0.32, 0.04, brass)
}

// A tub is made of staves. What arrives spreads out from the middle, with a ripple ahead of it.
fn Vessel.paint_tub(self, edit coat: Paint, at: Vec2, stroke: F32, time: F32) {
  coat.shadow(circle(at - paint.shadow_offset * 1.4, 0.72), 0.14)
  stave = at.y.atan2(at.x) * 20 / tau
  seam = smoothstep(0.5, 0.42, (fract(stave) - 0.5).abs())
  wood =
    oak * ((0.75 + noise(vec2(stave.floor() * 3, at.length() * 30)) * 0.5) * (0.4 + seam * 0.6))
  coat.fill(circle(at, 0.7), wood * (1 + at.dot(paint.toward_light) * 0.4))
  coat.ring(at, 0.7, 0.028, palette.iron)

  front = at.length() + noise(at * 6 + time) * 0.2 - stroke * 0.85
  bath = swirling(@holds, at, time + @center.y * 9)
    .mix(swirling(@before, at, time), smoothstep(-0.08, 0, front))
  ripple = (at.length() * 26 - time * 2 - stroke * 9).sin() * (0.04 + (stroke * pi).sin() * 0.2)
  shade = 0.4 + smoothstep(0.6, 0.38, (at - paint.shadow_offset * 0.7).length()) * 0.6
  coat.fill(circle(at, 0.56), bath * ((1 + ripple) * shade))
}

// The surface of a liquid that's being slowly stirred.
fn swirling(liquid: Liquid, at: Vec2, time: F32) -> Rgb {
  streak = noise(at.rotate(shading.direction(time * 0.35 + at.length() * 5)) * 6 + 20)
  depth: F32 = if liquid == :water { 0.42 } else { 1 }
  color_of(liquid) * ((0.65 + streak * 0.55) * depth) + streak.powi(8) * 0.2
}

fn paint_glint(edit coat: Paint, at: Vec2, radius: F32) {
  facing = smoothstep(0.7, 1, at.normalize_or_zero().dot(paint.toward_light))
  coat.fill((at.length() - radius).abs() - facing * 0.022, white, facing * 0.5)
}
