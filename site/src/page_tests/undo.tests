// Tests that what the player has done in a game can be undone, and isn't lost.
import random
import test_tabs { BrowserTab, css, wait }
import ../test_helpers/open_page { open_plain_page }
import ../test_helpers/play_page { choose, click_all, plan_always_full }
import ../test_helpers/read_page { game_on, plan_on, step_count }

with test_tabs

// In "The Missing Length", this lifts the first piece of the solution.
fn cut_pipe(tab: BrowserTab) {
  tab.focus(css("canvas"))
  for key in ["left", "left", "down", "delete"] { tab.press(key) }
  tab.focus("Flush")
}

test "trying a pump that's stalled doesn't lose what could be redone" {
  set_time_limit(4m)
  tab = open_plain_page()
  choose(tab, "The Missing Length")
  tab.click("Show a solution")
  cut_pipe(tab)
  click_all(tab, ["Shorten 18 water", "Undo", "Pump"])
  wait(1s)
  expect tab.is_enabled("Redo")
}

test "the keys for undo and redo leave the foreman at work if there's no step to take" {
  set_time_limit(4m)
  tab = open_plain_page()
  tab.press(each("ctrl+z", "ctrl+shift+z"))
  expect tab.is_checked("Foreman") and tab.is_visible("Pause")
}

test "in any game, undo and redo change something just when their buttons are enabled" {
  set_time_limit(4m)
  var rng = random.new(each(1..=4))
  tab = open_plain_page()
  choose(tab, "The Missing Length")
  tab.click("Show a solution")
  for _ in 0..80 {
    match rng.below(10) {
      0 => cut_pipe(tab)
      1 => tab.press(["w", "f", "backspace"][rng.below(3)])
      2 | 3 | 4 => tab.press("p")
      5 | 6 => wait(250ms * rng.between(1, 4))
      else => {
        (key, button) = [("ctrl+z", "Undo"), ("ctrl+shift+z", "Redo")][rng.below(2)]
        (game, was_running) = (game_on(tab), tab.is_visible("Pause"))
        was_enabled = tab.is_enabled(button)
        tab.press(key)
        expect (game_on(tab) != game) == was_enabled
        expect tab.is_visible("Pause") == (was_running and not was_enabled)
      }
    }
  }
}

test "starting over can be undone" {
  set_time_limit(4m)
  tab = open_plain_page()
  choose(tab, "Always Full")
  click_all(tab, ["Add blue", "Add blue", "Flush", "Start over"])
  tab.press("ctrl+z")
  expect plan_on(tab) == "2 blue, 12 water"
}

test "a puzzle is still as it was left when it's chosen again" {
  set_time_limit(4m)
  tab = open_plain_page()
  choose(tab, "Always Full")
  tab.click("Add blue")
  choose(tab, each("Always Full", "The Siding"))
  choose(tab, "Always Full")
  expect plan_on(tab) == "1 blue"
}

// Lays a piece of pipe, pumps a unit, and plans another.
fn do_some_work(tab: BrowserTab) {
  tab.focus(css("canvas"))
  tab.press("left")
  tab.press("shift+down")
  click_all(tab, ["Add water", "Pump"])
  wait(2s)
  tab.click("Add water")
}

test "no button loses a game, since either Undo or the order book leads back to it" {
  set_time_limit(4m)
  tab = open_plain_page()
  entrance = each<Text>("Visit the open works", css(".docket", showing: "Own"), "Take an odd job")
  click_all(tab, ["Puzzles", entrance])
  do_some_work(tab)
  game = game_on(tab)
  way_back = if entrance == "Take an odd job" { "Back to {game[0]}" } else { copy entrance }
  for button in ["Start over", "Show a solution", "Foreman", "Shorten 1 water", "Pump"] {
    if tab.count(button) == 0 { continue }
    tab.click(button)
    wait(2s)
    tab.press("ctrl+z")
    expect (button, game_on(tab)) == (button, game)
  }

  for exit in [css(".docket", showing: "Salvage"), "Take an odd job", "Visit the open works"] {
    click_all(tab, ["Puzzles", exit])
    wait(2s)
    click_all(tab, ["Puzzles", way_back])
    wait(2s)
    expect game_on(tab) == game
  }

  // The game has kept its own history too.
  tab.click("Undo")
  expect game_on(tab)[0] == game[0] and step_count(tab) == 0
}

test "a puzzle that's left during its last stroke gets its stars when the player comes back" {
  set_time_limit(4m)
  tab = open_plain_page()
  choose(tab, "A Plug of Water")
  for key in ["g", "r", "r", "g", "g", "f", "p"] { tab.press(key) }
  while step_count(tab) > 0 { wait(250ms) }
  choose(tab, "Always Full")
  click_all(tab, ["Add blue", "Add blue", "Flush", "Pump"])
  wait(15s)
  expect tab.stored(:local, "ledger") == `{"stars":{"Always Full":3}}`
  choose(tab, "A Plug of Water")
  expect tab.stored(:local, "ledger") == `{"stars":{"Always Full":3,"A Plug of Water":3}}`
}

test "going back, starting over or asking for a solution stops the pump" {
  set_time_limit(4m)
  (button, plan) =
    each(("Undo", "2 blue, 12 water"), ("Start over", ""), ("Show a solution", "2 blue, 12 water"))
  tab = open_plain_page()
  choose(tab, "Always Full")
  click_all(tab, ["Add blue", "Add blue", "Flush", "Pump"])
  wait(2s)
  expect tab.is_visible("Pause") and step_count(tab) == 1

  tab.click(button)
  expect not tab.is_visible("Pause")
  wait(3s)
  expect plan_on(tab) == plan and tab.is_visible("Pump")
}

test "undo sends the foreman away, and never reaches back into another game" {
  set_time_limit(4m)
  tab = open_plain_page()
  click_all(tab, ["Add red", "Foreman"])
  wait(2s)
  expect tab.is_checked("Foreman") and tab.is_visible("Pause")
  tab.click("Undo")
  wait(2s)
  expect not tab.is_checked("Foreman") and plan_on(tab) == "1 red"

  expect tab.is_enabled("Undo") and tab.is_enabled("Redo")
  choose(tab, "Always Full")
  expect tab.is_disabled("Undo") and tab.is_disabled("Redo")
}

test "each run of the pump is one step to undo" {
  set_time_limit(4m)
  tab = open_plain_page()
  plan_always_full(tab)
  var at_pauses = List<Text>()
  for _ in 0..2 {
    tab.click("Pump")
    wait(1s)
    tab.click("Pause")
    at_pauses.push(plan_on(tab))
  }

  // The second run begins by showing the rest of the stroke that was under way.
  expect at_pauses == ["12 water", "11 water"]
  for plan in ["12 water", "2 blue, 12 water"] {
    tab.click("Undo")
    expect plan_on(tab) == plan
  }
}

test "undo reaches back 200 steps" {
  set_time_limit(4m)
  tab = open_plain_page()
  choose(tab, "Always Full")
  for _ in 0..205 { tab.press("w") }
  while tab.is_enabled("Undo") { tab.press("ctrl+z") }
  expect plan_on(tab) == "5 water"
}
