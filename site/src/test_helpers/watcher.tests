// Follows a game on the page, to see that the bolts get what's shown as coming to them.
import test_tabs { BrowserTab, css, wait }
import ./canvas { hue_at, look }
import ./read_page { read_coming }

// For each vat, the names of the units that are shown as coming, and of those that have left the
// front of that row.
pub type Watcher { tab: BrowserTab, coming: List<List<Text>>, pub readonly bolts: List<List<Text>> }

// The game mustn't have been pumped yet.
pub fn Watcher.new(tab: BrowserTab) -> Watcher {
  coming = read_coming(tab)
  Watcher { tab, coming, bolts: coming.map(_ => List<Text>()) }
}

// Lets the pump run, during which units may only leave the front of each row.
pub fn Watcher.watch(edit self, time: Duration) {
  wait(time)
  now = read_coming(@tab)
  for vat, before in @coming {
    arrived = before.size - now[vat].size
    expect arrived >= 0 and before[arrived..] == now[vat]
    @bolts[vat].extend(before[..arrived])
  }

  @coming = now
  @check_tally()
}

// Lets the player do something, which may give a new preview. It mustn't start the pump, since that
// makes a stroke at once.
pub fn Watcher.allow(edit self, change: fn()) {
  change()
  @coming = read_coming(@tab)
  @check_tally()
}

// Every stroke that the desk counts has either arrived or is still coming.
fn Watcher.check_tally(self) {
  strokes = (@bolts + @coming).sum(units => units.size)
  expect @tab.texts(css(".tally b")) == [strokes.with_noun("stroke", "strokes")]
}

// Watches until the pump stops, and then reads the cloth.
pub fn Watcher.finish(edit self, rows: [F32]) {
  while @tab.is_visible("Pause") { @watch(1s) }
  expect @coming.all(units => units.is_empty())
  @check_bolts(rows)
}

// Reads the cloth on the benches in these rows.
pub fn Watcher.check_bolts(self, rows: [F32]) {
  look(@tab, () => {
    for vat, bolt in @bolts { check_cloth(@tab, rows[vat], bolt) }
  })
}

// Reads the cloth on one bench, which should have just these stripes, as in "red red water".
pub fn check_bolt(tab: BrowserTab, row: F32, stripes: Str) {
  var bolt = List<Text>()
  for stripe in stripes.words() { bolt.push(stripe) }
  look(tab, () => check_cloth(tab, row, bolt))
}

// A dye's stripe is half a cell wide, and water's a tenth. The cloth is too dark to read where it
// leaves the tub and where it meets the roll.
fn check_cloth(tab: BrowserTab, row: F32, bolt: [Text]) {
  var east: F32 = -0.42
  for unit in bolt.reversed() {
    if unit != "water" and -6.2 < east < -0.9 {
      for x in [east - 0.12, east - 0.42] { expect hue_at(tab, x, row + 0.14) == unit }
    }

    east -= if unit == "water" { 0.1 } else { 0.5 }
  }

  if east > -6.2 {
    expect hue_at(tab, min(east - 0.1, -1.2), row + 0.14) is "white" | "gray"
  }
}
