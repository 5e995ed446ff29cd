// Tests of the mark: moving it, looking at the works there, and pumping to it.
import test_tabs { BrowserTab, css, role, wait }
import ./games { game_on, open_plain_page }
import ./looking { choose, click_all, drag_through, hue_at, look, open_page, point_at, tap }
import ./saving { has_three_stars, plan_on, pump_to_the_end }

with test_tabs

// What the page says of the mark, as in "After 5 of 14 strokes". It's empty if there's no look
// ahead.
pub fn mark_on(tab: BrowserTab) -> Text { tab.texts(css(".look-ahead span")).join("") }

pub fn press_all(tab: BrowserTab, keys: Str) {
  for key in keys.words() { tab.press(key) }
}

pub fn plan_always_full(tab: BrowserTab) {
  choose(tab, "Always Full")
  click_all(tab, ["Add blue", "Add blue", "Flush"])
}

test "the mark goes by one unit, with a plug going with its color, and stops at either end" {
  set_time_limit(4m)
  tab = open_plain_page()
  choose(tab, "A Plug of Water")
  press_all(tab, ", .")
  expect mark_on(tab) == "" and tab.is_disabled("Earlier") and tab.is_disabled("Later")
  press_all(tab, "g r r")
  for strokes in [0, 1, 3, 4, 4] {
    tab.click("Later")
    expect mark_on(tab) == "After {strokes} of 4 strokes"
  }

  tab.press("escape")
  expect mark_on(tab) == "" and tab.is_disabled("Clear mark")
  for strokes in [4, 3, 1, 0, 0] {
    tab.press(",")
    expect mark_on(tab) == "After {strokes} of 4 strokes"
  }

  tab.press(".")
  expect mark_on(tab) == "After 1 of 4 strokes"
  tab.press_in(css("canvas"), "escape")
  expect mark_on(tab) == ""
}

test "the valves are shown as they'll be at the mark, with no beads beside the pipes" {
  set_time_limit(8m)
  tab = open_page()
  choose(tab, "Yesterday's Leavings")
  tap(tab, 4, 4)
  press_all(tab, "g g y w .")
  look(tab, () => {
    expect hue_at(tab, 4.03, 3.62) == "water" and hue_at(tab, 3.61, 5) == "dark"
  })

  press_all(tab, ". . . . .")
  look(tab, () => {
    expect hue_at(tab, 4.1, 5.25) == "violet" and hue_at(tab, 3.61, 5) == "dark"
  })
}

test "moving the mark isn't saved, and is no step to undo" {
  set_time_limit(4m)
  (tab, other) = (open_plain_page(), open_plain_page())
  choose(other, "Always Full")
  plan_always_full(tab)
  click_all(tab, ["Add water", "Undo"])
  other.click("Add water")
  saved = tab.stored(:local, "game/Always Full")
  press_all(tab, ". . , escape . p")
  wait(1s)
  expect tab.stored(:local, "game/Always Full") == saved
  expect tab.is_enabled("Redo") and mark_on(tab) == "" and plan_on(tab) == ["×2", "×12"]
  tab.click("Undo")
  expect plan_on(tab) == ["×2"]
}

test "Pause keeps the mark, and moving or clearing the mark pauses the pump" {
  set_time_limit(4m)
  tab = open_plain_page()
  plan_always_full(tab)
  press_all(tab, ", , p")
  wait(1s)
  expect tab.is_visible("Pause") and mark_on(tab) == ""
  tab.click("Pause")
  wait(1s)
  expect mark_on(tab) == "After 13 of 14 strokes"

  for (key, mark) in [(",", "After 12 of 14 strokes"), ("escape", "")] {
    tab.click("Pump to here")
    wait(1s)
    tab.press(key)
    plan = plan_on(tab)
    expect mark_on(tab) == mark
    wait(2s)
    expect plan_on(tab) == plan and not tab.is_visible("Pause")
  }

  // With no mark to clear, Escape leaves the pump running.
  press_all(tab, "p escape")
  expect tab.is_visible("Pause")
}

test "undoing a run to the mark brings the mark back" {
  set_time_limit(4m)
  tab = open_plain_page()
  plan_always_full(tab)
  press_all(tab, ". . . . p")
  wait(4s)
  expect plan_on(tab) == ["×11"] and mark_on(tab) == ""
  tab.click("Undo")
  expect plan_on(tab) == ["×2", "×12"] and mark_on(tab) == "After 3 of 14 strokes"
}

test "the foreman has no mark while he works, and calling him clears it" {
  set_time_limit(4m)
  tab = open_plain_page()
  press_all(tab, ", .")
  expect tab.is_visible("Pause") and tab.is_disabled("Later") and tab.is_disabled("Clear mark")

  // Only looking at his plan doesn't send him away, and pumping to the mark does.
  press_all(tab, "p . .")
  expect mark_on(tab) != "" and tab.is_checked("Foreman")
  tab.click("Pump to here")
  wait(3s)
  expect tab.is_visible("Pump") and not tab.is_checked("Foreman") and plan_on(tab).size > 3

  click_all(tab, ["Later", "Foreman"])
  wait(3s)
  expect tab.is_visible("Pause") and tab.is_disabled("Clear mark")
}

test "pipework, reordering, starting over, a solution and choosing a game all clear the mark" {
  set_time_limit(8m)
  tab = open_page()
  choose(tab, "A Valve of Your Own")
  for way in ["lay", "wrench", "lift", "reorder", "Start over", "Show a solution", "choose"] {
    click_all(tab, ["Show a solution", "Earlier"])
    expect mark_on(tab) != ""
    match way {
      "lay" => {
        point_at(tab, 3, 1)
        tab.pointer_down()
        point_at(tab, 3, 0)
      }
      "wrench" => press_all(tab, "l l")
      "lift" => {
        point_at(tab, 3, 1)
        tab.press_in(css("canvas"), "delete")
      }
      "reorder" => {
        tab.press_in("Move 1 yellow", "space")
        press_all(tab, "right space")
      }
      "choose" => for title in ["Salvage", "A Valve of Your Own"] { choose(tab, title) }
      else => tab.click(way)
    }

    expect (way, mark_on(tab)) == (way, "")
    if way == "lay" { tab.pointer_up() }
  }
}

test "showing the solution again only clears the mark, which is no step to undo" {
  set_time_limit(4m)
  tab = open_plain_page()
  choose(tab, "Always Full")
  click_all(tab, ["Show a solution", "Later", "Show a solution", "Undo"])
  expect plan_on(tab).is_empty()
}
