// The words that lie over the canvas.
import shading { Vec2, vec2 }
import ../scene/forecast { Bench, count_start, row_offset, row_start }
import ../scene/lens { Lens }
import ../scene/paint { center_of }
import ./session/game
import ./words

// A caption ends here. Its text stops shrinking in a small window, so it grows away from its row.
const caption_x = row_start - 0.04

pub view Labels(lens: Lens, benches: [Bench]) {
  <div class="labels" class.upright={lens.is_upright} style.font-size="{lens.scale}px">
    for valve in game.shift.works.network.valves() key valve {
      <Label lens={lens} at={center_of(valve.cell) + vec2(-0.45, 0.45)} class="valve-name">
        {words.valve_name(game.shift.works.network, valve)}
      </Label>
    }
    for index, bench in benches key index {
      <BenchLabels lens={lens} bench={bench} index={index}/>
    }
  </div>
}

// The canvas shows the order and the preview as rows of tokens, and these spell them out as well.
view BenchLabels(lens: Lens, bench: Bench, index: Size) {
  row = F32(bench.vat.spot.cell.y)

  <Label lens={lens} at={vec2(caption_x, row - row_offset)} class="caption order">
    if bench.vat.order is some(order) {
      "Order {index + 1}"<span class="sr-only">": {words.batches(order)}"</span>
    } else {
      "Anything"
    }
  </Label>
  <Label lens={lens} at={vec2(caption_x, row + row_offset)} class="caption coming">
    "Coming"<span class="sr-only">": {words.batches(bench.coming)}"</span>
  </Label>

  // A screen reader has been given the whole row.
  if bench.left_out > 0 {
    <Label lens={lens} at={vec2(count_start, row + row_offset)} class="more" aria-hidden="true">
      "+{bench.left_out.with_commas()} more"
    </Label>
  }
}

view Label(lens: Lens, at: Vec2, children: view(), ...span) {
  pixel = lens.to_window(at)
  <span style.left="{pixel.x}px" style.top="{pixel.y}px" ...>children()</span>
}
