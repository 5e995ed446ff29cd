// The words that lie over the canvas.
import shading { Vec2, vec2 }
import ../scene/lens { Lens }
import ../scene/paint { center_of }
import ./session
import ./words

pub view Labels(lens: Lens) {
  <div class="labels" style.font-size="{lens.scale}px">
    for valve in session.shift.works.network.valves() key valve {
      <Label lens={lens} at={center_of(valve.cell) + vec2(-0.45, 0.45)} class="valve-name">
        {words.valve_name(session.shift.works.network, valve)}
      </Label>
    }
  </div>
}

view Label(lens: Lens, at: Vec2, children: view(), ...span) {
  pixel = lens.to_window(at)
  <span style.left="{pixel.x}px" style.top="{pixel.y}px" ...>children()</span>
}
