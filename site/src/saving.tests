// Tests that games outlast a reload.
import random
import test_tabs { BrowserTab, css, open_tab, role, wait }
import ./games { game_on, open_plain_page }
import ./looking { choose, click_all, open_page }
import ./watching { Watcher }

with test_tabs

pub fn plan_on(tab: BrowserTab) -> List<Text> { tab.texts(css(".plan li")) }

pub fn pump_to_the_end(tab: BrowserTab) {
  tab.click("Pump")
  while tab.is_visible("Pause") { wait(1s) }
}

pub fn has_three_stars(tab: BrowserTab) -> Bool {
  expect tab.is_visible("Every order is filled.")
  tab.count(css(".verdict .rating")) == 1 and tab.name_of(css(".verdict .rating")) == "3 stars"
}

// In "The Missing Length", this lays three pieces straight down from the capped end.
pub fn lay_three_pieces(tab: BrowserTab) {
  tab.focus(css("canvas"))
  for key in ["left", "left", "shift+down", "shift+down", "shift+down"] { tab.press(key) }
}

test "the page opens on the game that was last open, with its plan" {
  set_time_limit(4m)
  tab = open_plain_page()
  choose(tab, "Always Full")
  click_all(tab, ["Add blue", "Add blue", "Flush"])
  tab.reload()
  expect tab.texts(css("h1, .tally b")) == ["Always Full", "14 strokes"]
  expect tab.is_visible("Shorten 2 blue") and tab.is_visible("Shorten 12 water")
  pump_to_the_end(tab)
  expect has_three_stars(tab)
}

test "a game that was pumping comes back stopped, and then delivers what it had shown" {
  set_time_limit(8m)
  tab = open_page()
  choose(tab, "Always Full")
  click_all(tab, ["Add blue", "Add blue", "Flush"])
  var watcher = Watcher(tab)
  tab.click("Pump")
  watcher.watch(2750ms)
  expect watcher.bolts == [["red", "red", "orange", "yellow", "yellow"]]

  tab.reload()
  tab.set_gpu_drawing(false)
  watcher.watch(2s)
  expect watcher.bolts[0].size == 5 and tab.is_visible("Pump") and plan_on(tab) == ["×9"]
  watcher.check_bolts([4])
  expect tab.texts(css(".tally b")) == ["14 strokes"]

  click_all(tab, ["Fast", "Pump"])
  watcher.watch(8s)  // The scraps that celebrate would hide the cloth until now.
  watcher.finish([4])
  expect has_three_stars(tab)
}

test "a game that isn't open is kept too, and Start over still gives its beginning" {
  set_time_limit(4m)
  tab = open_plain_page()
  choose(tab, "The Missing Length")
  lay_three_pieces(tab)
  choose(tab, "Always Full")
  tab.reload()
  expect tab.texts(css("h1")) == ["Always Full"]
  choose(tab, "The Missing Length")
  expect tab.texts(css(".spare")) == ["16 spare"]
  tab.click("Start over")
  expect tab.texts(css(".spare")) == ["19 spare"]
}

const entrances: List<Text> = [
  "Visit the open works",
  css(".docket", showing: "Always Full"),
  css(".docket", showing: "The Missing Length"),
  css(".docket", showing: "Own"),
  "Take an odd job",
]

// Does one thing that a player can do within a game.
fn meddle(tab: BrowserTab, edit rng: random.Rng) {
  match rng.below(10) {
    0 | 1 | 2 => tab.press(["w", "b", "y", "f", "backspace"][rng.below(5)])
    3 => tab.press(["ctrl+z", "ctrl+shift+z"][rng.below(2)])
    4 | 5 => {
      tab.focus(css("canvas"))
      for _ in 0..4 {
        tab.press(["left", "left", "shift+down", "enter", "delete"][rng.below(5)])
      }
    }
    6 => {
      button = ["Start over", "Show a solution", "Foreman"][rng.below(3)]
      if tab.count(button) == 1 { tab.click(button) }
    }
    else => {
      tab.press("p")
      wait(250ms * rng.between(1, 6))
    }
  }
}

test "whatever the player has done, in any game, a reload leaves it as it was" {
  set_time_limit(4m)
  var rng = random.new(each(1..=3))
  tab = open_plain_page()
  click_all(tab, ["Puzzles", each(entrances)])
  for _ in 0..15 {
    for _ in 0..rng.between(1, 4) { meddle(tab, edit rng) }
    game = game_on(tab)
    is_foreman_at_work = tab.count(css(".foreman :checked")) == 1 and tab.is_visible("Pause")

    // A hidden tab has no frames, so the foreman can't make a stroke before the game is compared.
    tab.hide()
    tab.reload()
    expect game_on(tab) == game and tab.is_visible("Pause") == is_foreman_at_work
    tab.show()
  }
}
