// Tests of the Coming rows of long plans.
import test_tabs { BrowserTab, css, wait }
import ../rules/grid { spot }
import ../rules/liquid { Liquid }
import ../rules/vat { Vat }
import ../scene/forecast { Bench }
import ../test_helpers/boxes { is_within }
import ../test_helpers/canvas { hue_at, look, tap }
import ../test_helpers/open_page { open_gpu_page }
import ../test_helpers/play_page { choose, press_all }
import ../test_helpers/read_page { read_coming }

with test_tabs

// Checks that each bead has its unit's color on the canvas, and that the page counts the rest.
// It returns how many beads there are, and how many units.
fn check_rows(tab: BrowserTab) -> (Int, Int) {
  var counts = List<Text>(), beads_in_all = 0, units_in_all = 0
  look(tab, () => {
    for vat, names in read_coming(tab) {
      units = names.map(name => Liquid.from_name(name) else panic("{name} isn't a liquid"))

      // A vat with no order has only beads on its bench.
      beads = forecast.on_benches([Bench(Vat { spot: spot(0, 2 * vat + 1) }, [], units)])
      for i, bead in beads {
        // A bead's middle has its motif, and a plug is only a pixel or two across.
        (x, y, off) = (bead.center.x, bead.center.y, bead.radius * 0.6)
        around = [(x - off, y), (x, y - off), (x, y + off), (x + off, y)]
        is_seen = units[i] == :water or around.any(at => hue_at(tab, at.0, at.1) == names[i])
        expect (i, is_seen) == (i, true)
      }

      if beads.size < units.size {
        counts.push("+{(units.size - beads.size).with_commas()} more")
      }

      beads_in_all += beads.size
      units_in_all += units.size
    }
  })

  expect tab.texts(css(".more")) == counts
  (beads_in_all, units_in_all)
}

test "a long pattern's first beads can be told apart, and the rest are counted" {
  set_time_limit(8m)
  (width, height) = each((1280, 800), (390, 844))
  tab = open_gpu_page(width, height)
  press_all(tab, "r o y g b v d d d d d")
  wait(1s)
  (beads, units) = check_rows(tab)
  expect beads >= 12 and units is 192 | 193
}

test "48 beads all show, with no count, and one more unit brings the count" {
  set_time_limit(8m)
  (width, height) = each((1280, 800), (390, 844))
  tab = open_gpu_page(width, height)

  // After a water, the first red needs no plug.
  press_all(tab, "w p")
  wait(2s)
  press_all(tab, "r o y g b v d d d")
  expect check_rows(tab) == (48, 48) and tab.count(css(".more")) == 0
  tab.press("v")
  expect check_rows(tab) == (16, 49) and tab.texts(css(".more")) == ["+33 more"]
}

test "each vat's row and count follow the mark and the pump, and the count is on the canvas" {
  set_time_limit(8m)
  (width, height) = each((1000, 660), (320, 640))
  tab = open_gpu_page(width, height)
  choose(tab, "Two Customers")
  press_all(tab, "w w w w w w w d d d")
  tap(tab, 3, 4)
  for _ in 0..50 { tab.press("w") }
  expect tab.texts(css(".more")) == ["+40 more", "+34 more"]
  canvas = tab.bounding_box(css("canvas"))
  expect tab.bounding_boxes(css(".more")).all(count => is_within(count, canvas))

  for (keys, counts) in [
    (". . . .", "+37 more, +34 more"),
    ("p", "+37 more, +34 more"),
    (". . . . .", "+33 more, +34 more"),
    (".", "+34 more"),
  ] {
    press_all(tab, keys)
    wait(3s)
    expect tab.texts(css(".more")).join(", ") == counts
  }
}
