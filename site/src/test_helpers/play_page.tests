// Does what a player does with the buttons and the keys.
import test_tabs { BrowserTab, css, wait }

pub fn click_all(tab: BrowserTab, labels: [Str]) {
  for label in labels { tab.click(label) }
}

pub fn press_all(tab: BrowserTab, keys: Str) {
  for key in keys.words() { tab.press(key) }
}

pub fn choose(tab: BrowserTab, title: Str) {
  tab.click("Puzzles")
  tab.click(css(".docket", showing: title))
  wait(250ms)
}

// Opens an odd job by its number, as a new visit.
pub fn visit_job(tab: BrowserTab, number: Int) {
  tab.store(:session, "last open", "Odd Job {number}")
  tab.reload()
}

pub fn pump_to_the_end(tab: BrowserTab) {
  tab.click("Pump")
  while tab.is_visible("Pause") { wait(1s) }
}

pub fn plan_always_full(tab: BrowserTab) {
  choose(tab, "Always Full")
  click_all(tab, ["Add blue", "Add blue", "Flush"])
}

// In "The Missing Length", this lays three pieces straight down from the capped end.
pub fn lay_three_pieces(tab: BrowserTab) {
  tab.focus(css("canvas"))
  for key in ["left", "left", "shift+down", "shift+down", "shift+down"] { tab.press(key) }
}
