// Tests that games outlast a reload.
import random
import test_tabs { BrowserTab, css, wait }
import ../test_helpers/open_page { open_gpu_page, open_plain_page }
import ../test_helpers/play_page { choose, click_all, lay_three_pieces, pump_to_the_end }
import ../test_helpers/read_page { game_on, has_three_stars, plan_on }
import ../test_helpers/watcher { Watcher }

with test_tabs

test "the page opens on the game that was last open, with its plan" {
  set_time_limit(4m)
  tab = open_plain_page()
  choose(tab, "Always Full")
  click_all(tab, ["Add blue", "Add blue", "Flush"])
  tab.reload()
  expect tab.texts(css("h1, .tally b")) == ["Always Full", "14 strokes"]
  expect tab.is_visible("Shorten 2 blue") and tab.is_visible("Shorten 12 water")
  pump_to_the_end(tab)
  expect has_three_stars(tab)
}

test "a game that was pumping comes back stopped, and then delivers what it had shown" {
  set_time_limit(8m)
  tab = open_gpu_page()
  choose(tab, "Always Full")
  click_all(tab, ["Add blue", "Add blue", "Flush"])
  var watcher = Watcher(tab)
  tab.click("Pump")
  watcher.watch(2750ms)
  expect watcher.bolts == [["red", "red", "orange", "yellow", "yellow"]]

  tab.reload()
  tab.set_gpu_drawing(false)
  watcher.watch(2s)
  expect watcher.bolts[0].size == 5 and tab.is_visible("Pump") and plan_on(tab) == "9 water"
  watcher.check_bolts([4])
  expect tab.texts(css(".tally b")) == ["14 strokes"]

  click_all(tab, ["Fast", "Pump"])
  watcher.watch(8s)  // The scraps that celebrate would hide the cloth until now.
  watcher.finish([4])
  expect has_three_stars(tab)
}

test "a game that isn't open is kept too, and Start over still gives its beginning" {
  set_time_limit(4m)
  tab = open_plain_page()
  choose(tab, "The Missing Length")
  lay_three_pieces(tab)
  choose(tab, "Always Full")
  tab.reload()
  expect tab.texts(css("h1")) == ["Always Full"]
  choose(tab, "The Missing Length")
  expect tab.texts(css(".spare")) == ["16 spare"]
  tab.click("Start over")
  expect tab.texts(css(".spare")) == ["19 spare"]
}

const entrances: List<Text> = [
  "Visit the open works",
  css(".docket", showing: "Always Full"),
  css(".docket", showing: "The Missing Length"),
  css(".docket", showing: "Own"),
  "Take an odd job",
]

// Does one thing that a player can do within a game.
fn meddle(tab: BrowserTab, edit rng: random.Rng) {
  match rng.below(10) {
    0 | 1 | 2 => tab.press(["w", "b", "y", "f", "d", "backspace"][rng.below(6)])
    3 => tab.press(["ctrl+z", "ctrl+shift+z"][rng.below(2)])
    4 | 5 => {
      tab.focus(css("canvas"))
      for _ in 0..4 {
        tab.press(["left", "left", "shift+down", "enter", "delete"][rng.below(5)])
      }
    }
    6 => {
      button = ["Start over", "Show a solution", "Foreman"][rng.below(3)]
      if tab.count(button) == 1 { tab.click(button) }
    }
    else => {
      tab.press("p")
      wait(250ms * rng.between(1, 6))
    }
  }
}

test "whatever the player has done, in any game, a reload leaves it as it was" {
  set_time_limit(4m)
  var rng = random.new(each(1..=3))
  tab = open_plain_page()
  click_all(tab, ["Puzzles", each(entrances)])
  for _ in 0..15 {
    for _ in 0..rng.between(1, 4) { meddle(tab, edit rng) }
    game = game_on(tab)
    is_foreman_at_work = tab.count(css(".foreman :checked")) == 1 and tab.is_visible("Pause")

    // A hidden tab has no frames, so the foreman can't make a stroke before the game is compared.
    tab.hide()
    tab.reload()
    expect game_on(tab) == game and tab.is_visible("Pause") == is_foreman_at_work
    tab.show()
  }
}
