// Tests of the mark: moving it, looking at the works there, and pumping to it.
import test_tabs { css, wait }
import ../test_helpers/boxes { is_in_strip }
import ../test_helpers/canvas { hue_at, look, point_at, tap }
import ../test_helpers/open_page { open_gpu_page, open_plain_page }
import ../test_helpers/play_page { choose, click_all, plan_always_full, press_all, pump_to_the_end }
import ../test_helpers/read_page { has_three_stars, mark_on, plan_on, step_count }
import ../test_helpers/watcher { check_bolt }

with test_tabs

test "the mark goes by one unit, with a plug going with its color, and stops at either end" {
  set_time_limit(4m)
  tab = open_plain_page()
  choose(tab, "A Plug of Water")
  press_all(tab, ", .")
  expect mark_on(tab) == "" and tab.is_disabled("Earlier") and tab.is_disabled("Later")
  press_all(tab, "g r r")
  for strokes in [0, 1, 3, 4, 4] {
    tab.click("Later")
    expect mark_on(tab) == "After {strokes} of 4 strokes"
  }

  tab.press("escape")
  expect mark_on(tab) == "" and tab.is_disabled("Clear mark")
  for strokes in [4, 3, 1, 0, 0] {
    tab.press(",")
    expect mark_on(tab) == "After {strokes} of 4 strokes"
  }

  tab.press(".")
  expect mark_on(tab) == "After 1 of 4 strokes"
  tab.press_in(css("canvas"), "escape")
  expect mark_on(tab) == ""
}

test "clicking a step shows the works as they'll be after it, and earns nothing" {
  set_time_limit(8m)
  tab = open_gpu_page()
  plan_always_full(tab)
  tab.click("Mark after 2 blue")
  expect mark_on(tab) == "After 2 of 14 strokes" and tab.texts(css(".tap .number")) == ["0"]
  expect tab.is_visible("This plan fills every order.") and tab.is_visible("14 strokes")
  expect tab.texts(css(".coming"))
    == ["Coming : 1 orange, 2 yellow, 1 orange, 2 red, 4 water, 2 blue"]
  check_bolt(tab, 4, "red red")
  look(tab, () => {
    expect [1, 2, 9].map(x => hue_at(tab, F32(x) + 0.25, 4)) == ["orange", "yellow", "blue"]
    expect hue_at(tab, 12.22, 6) == "dark"
  })

  tab.click("Mark after 12 water")
  wait(1s)
  expect mark_on(tab) == "After 14 of 14 strokes"
    and tab.texts(css(".coming")) == ["Coming : nothing"]
  check_bolt(
    tab,
    4,
    "red red orange yellow yellow orange red red water water water water blue blue",
  )
  look(tab, () => {
    floor = List.filled_by(60, k => hue_at(tab, F32(k % 12) * 0.5 - 7, F32(k / 12) * 0.6 + 5.5))
    expect floor.all(hue => hue == "dark")  // No scraps of cloth are falling.
  })

  expect tab.count(css(".verdict .rating")) == 0 and tab.stored(:local, "ledger") is none
  expect tab.count("Next") == 0 and tab.is_visible("This plan fills every order.")

  tab.click("Clear mark")
  check_bolt(tab, 4, "")
  tab.click("Undo")
  expect plan_on(tab) == "2 blue" and mark_on(tab) == ""
}

test "Pump to here stops at the mark, with the cloth that was shown there" {
  set_time_limit(8m)
  tab = open_gpu_page()
  plan_always_full(tab)
  click_all(tab, ["Mark after 2 blue", "Later", "Later", "Later"])
  expect mark_on(tab) == "After 5 of 14 strokes"
  expect tab.name_of(css(".mark")) == "The mark, after 3 of 12 water"
  check_bolt(tab, 4, "red red orange yellow yellow")
  coming = tab.texts(css(".coming"))

  tab.click("Pump to here")
  wait(6s)
  check_bolt(tab, 4, "red red orange yellow yellow")
  expect plan_on(tab) == "9 water" and tab.texts(css(".coming")) == coming
  expect mark_on(tab) == "" and tab.count(css(".mark")) == 0
  pump_to_the_end(tab)
  expect has_three_stars(tab)
}

test "a step can still be dragged, which puts no mark after it" {
  set_time_limit(4m)
  tab = open_plain_page()
  plan_always_full(tab)
  tab.click("Later")
  tab.point_at("Mark after 2 blue", 10, 10)
  tab.pointer_down()
  for x in [100.0, 260.0] {
    tab.point_at(css(".plan"), x, 20)
    wait(500ms)
  }

  tab.pointer_up()
  wait(1s)
  expect plan_on(tab) == "12 water, 2 blue" and mark_on(tab) == ""
  tab.click("Undo")
  expect plan_on(tab) == "2 blue, 12 water" and mark_on(tab) == "After 0 of 14 strokes"
}

test "the strip keeps the mark in view, and goes back to the plan's end without it" {
  set_time_limit(4m)
  tab = open_plain_page()
  choose(tab, "The Guild's Commission")
  tab.click("Show a solution")
  for _ in 0..42 {
    tab.press(".")
    wait(250ms)
    expect is_in_strip(tab, css(".mark"))
  }

  tab.resize(360, 700)
  for _ in 0..42 {
    wait(250ms)
    expect is_in_strip(tab, css(".mark"))
    tab.press(",")
  }

  tab.press("escape")
  wait(250ms)
  expect is_in_strip(tab, css(".plan li:last-child"))

  press_all(tab, ", , , , , , , , , , , , p")
  while tab.count(css(".mark")) == 1 {
    expect is_in_strip(tab, css(".mark"))
    wait(250ms)
  }
}

test "a step that's moved stays in view, though that clears the mark" {
  set_time_limit(4m)
  tab = open_plain_page()
  choose(tab, "The Guild's Commission")
  tab.resize(390, 800)
  click_all(tab, ["Show a solution", "Later"])
  tab.press_in("Move 4 water", "space")
  press_all(tab, "left space")
  wait(1s)
  expect mark_on(tab) == "" and is_in_strip(tab, "Move 4 water")
}

test "the valves are shown as they'll be at the mark, with no beads beside the pipes" {
  set_time_limit(8m)
  tab = open_gpu_page()
  choose(tab, "Yesterday's Leavings")
  tap(tab, 4, 4)
  press_all(tab, "g g y w")
  look(tab, () => {
    expect hue_at(tab, 4.03, 3.62) != "water" and hue_at(tab, 3.61, 5) == "violet"
  })

  tab.press(".")
  look(tab, () => {
    expect hue_at(tab, 4.03, 3.62) == "water" and hue_at(tab, 3.61, 5) == "dark"
  })

  press_all(tab, ". . . . .")
  look(tab, () => {
    expect hue_at(tab, 4.1, 5.25) == "violet" and hue_at(tab, 3.61, 5) == "dark"
  })
}

test "moving the mark isn't saved, and is no step to undo" {
  set_time_limit(4m)
  (tab, other) = (open_plain_page(), open_plain_page())
  choose(other, "Always Full")
  plan_always_full(tab)
  click_all(tab, ["Add water", "Undo"])
  other.click("Add water")
  saved = tab.stored(:local, "game/Always Full")
  press_all(tab, ". . , escape . p")
  wait(1s)
  expect tab.stored(:local, "game/Always Full") == saved
  expect tab.is_enabled("Redo") and mark_on(tab) == "" and plan_on(tab) == "2 blue, 12 water"
  tab.click("Undo")
  expect plan_on(tab) == "2 blue"
}

test "Pause keeps the mark, and moving or clearing the mark pauses the pump" {
  set_time_limit(4m)
  tab = open_plain_page()
  plan_always_full(tab)
  press_all(tab, ", , p")
  wait(1s)
  expect tab.is_visible("Pause") and mark_on(tab) == ""
  tab.click("Pause")
  wait(1s)
  expect mark_on(tab) == "After 13 of 14 strokes"

  for (key, mark) in [(",", "After 12 of 14 strokes"), ("escape", "")] {
    tab.click("Pump to here")
    wait(1s)
    tab.press(key)
    plan = plan_on(tab)
    expect mark_on(tab) == mark
    wait(2s)
    expect plan_on(tab) == plan and not tab.is_visible("Pause")
  }

  // With no mark to clear, Escape leaves the pump running.
  press_all(tab, "p escape")
  expect tab.is_visible("Pause")
}

test "undoing a run to the mark brings the mark back" {
  set_time_limit(4m)
  tab = open_plain_page()
  plan_always_full(tab)
  press_all(tab, ". . . . p")
  wait(4s)
  expect plan_on(tab) == "11 water" and mark_on(tab) == ""
  tab.click("Undo")
  expect plan_on(tab) == "2 blue, 12 water" and mark_on(tab) == "After 3 of 14 strokes"
}

test "the foreman has no mark while he works, and calling him clears it" {
  set_time_limit(4m)
  tab = open_plain_page()
  press_all(tab, ", .")
  expect tab.is_visible("Pause") and tab.is_disabled("Later") and tab.is_disabled("Clear mark")

  // Only looking at his plan doesn't send him away, and pumping to the mark does.
  press_all(tab, "p . .")
  expect mark_on(tab) != "" and tab.is_checked("Foreman")
  tab.click("Pump to here")
  wait(3s)
  expect tab.is_visible("Pump") and not tab.is_checked("Foreman") and step_count(tab) > 3

  click_all(tab, ["Later", "Foreman"])
  wait(3s)
  expect tab.is_visible("Pause") and tab.is_disabled("Clear mark")
}

test "pipework, reordering, starting over, a solution and choosing a game all clear the mark" {
  set_time_limit(8m)
  tab = open_gpu_page()
  choose(tab, "A Valve of Your Own")
  for way in ["lay", "wrench", "lift", "reorder", "Start over", "Show a solution", "choose"] {
    click_all(tab, ["Show a solution", "Earlier"])
    expect mark_on(tab) != ""
    match way {
      "lay" => {
        point_at(tab, 3, 1)
        tab.pointer_down()
        point_at(tab, 3, 0)
      }
      "wrench" => press_all(tab, "l l")
      "lift" => {
        point_at(tab, 3, 1)
        tab.press_in(css("canvas"), "delete")
      }
      "reorder" => {
        tab.press_in("Move 1 yellow", "space")
        press_all(tab, "right space")
      }
      "choose" => for title in ["Salvage", "A Valve of Your Own"] { choose(tab, title) }
      else => tab.click(way)
    }

    expect (way, mark_on(tab)) == (way, "")
    if way == "lay" { tab.pointer_up() }
  }
}

test "showing the solution again only clears the mark, which is no step to undo" {
  set_time_limit(4m)
  tab = open_plain_page()
  choose(tab, "Always Full")
  click_all(tab, ["Show a solution", "Later", "Show a solution", "Undo"])
  expect step_count(tab) == 0
}

test "the help explains the mark, and closing it by Escape leaves the mark" {
  set_time_limit(4m)
  tab = open_plain_page()
  plan_always_full(tab)
  click_all(tab, ["Later", "How to play"])
  for words in ["Earlier and Later", "Clear mark", "Pump to here", "Backspace", "Show me"] {
    expect tab.has_text(css(".help .wide"), words)
  }

  tab.press("escape")
  wait(1s)
  expect tab.count(css(".help")) == 0 and mark_on(tab) == "After 0 of 14 strokes"
}
