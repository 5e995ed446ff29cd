// Tests of changing the plan at the mark.
import random
import test_tabs { css, wait }
import ../test_helpers/canvas { tap }
import ../test_helpers/open_page { open_gpu_page, open_plain_page }
import ../test_helpers/play_page { choose, click_all, plan_always_full, press_all, pump_to_the_end }
import ../test_helpers/read_page { flagged_on, game_on, has_three_stars, mark_on, plan_on }

with test_tabs

test "an addition is accepted though later steps would stall, and the mark stops short of that" {
  set_time_limit(4m)
  tab = open_plain_page()
  plan_always_full(tab)
  tab.click("Later")
  expect mark_on(tab) == "After 0 of 14 strokes" and tab.texts(css(".tap .number")) == ["2"]
  tab.click("Add blue")
  expect plan_on(tab) == "3 blue, 12 water" and mark_on(tab) == "After 1 of 2 strokes"
  expect tab.is_visible("There's no more blue.")

  tab.click("Show me")
  expect mark_on(tab) == "After 2 of 2 strokes" and flagged_on(tab) == ["×3"]
  for way in ["Later", "Mark after 12 water"] {
    tab.click(way)
    expect mark_on(tab) == "After 2 of 2 strokes"
    expect tab.name_of(css(".mark")) == "The mark, after 2 of 3 blue"
  }

  tab.press("backspace")
  expect plan_on(tab) == "2 blue, 12 water" and mark_on(tab) == "After 1 of 14 strokes"
}

test "a flush clears the pipes as they'll be at the mark, and undo and redo bring their marks" {
  set_time_limit(4m)
  tab = open_plain_page()
  choose(tab, "A Plug of Water")
  press_all(tab, "g r r")
  click_all(tab, ["Mark after 1 green", "Flush"])
  expect plan_on(tab) == "1 green, 13 water, 2 red" and mark_on(tab) == "After 14 of 16 strokes"
  tab.click("Undo")
  expect plan_on(tab) == "1 green, 2 red" and mark_on(tab) == "After 1 of 4 strokes"
  tab.click("Redo")
  expect plan_on(tab) == "1 green, 13 water, 2 red" and mark_on(tab) == "After 14 of 16 strokes"
}

test "a puzzle is solved by tapping a valve inside its batches" {
  set_time_limit(8m)
  tab = open_gpu_page()
  choose(tab, "Yesterday's Leavings")
  press_all(tab, "g g y f")
  expect plan_on(tab) == "2 green, 1 yellow, 16 water"
  expect tab.is_visible("This plan would spoil order 1.") and flagged_on(tab) == ["×16"]
  tab.click("Show me")
  expect mark_on(tab) == "After 6 of 19 strokes"
  click_all(tab, ["Mark after 2 green", "Earlier"])
  for moves in ["", ". . .", ". .", ". ."] {
    press_all(tab, moves)
    tap(tab, 4, 4)
  }

  expect plan_on(tab)
    == "1 green, A, 1 green, 1 yellow, 1 water, A, 2 water, A, 2 water, A, 11 water"
  expect mark_on(tab) == "After 8 of 19 strokes" and tab.is_visible("This plan fills every order.")
  expect flagged_on(tab).is_empty() and tab.count("Show me") == 0
  click_all(tab, ["Clear mark", "Fast"])
  pump_to_the_end(tab)
  expect has_three_stars(tab)
}

test "an addition that would stall is refused, and a full circle makes a batch whole again" {
  set_time_limit(8m)
  tab = open_gpu_page()
  choose(tab, "Keep Them Apart")
  press_all(tab, "w w w . .")
  tap(tab, 4, 4)
  expect plan_on(tab) == "1 water, A, 2 water" and flagged_on(tab) == ["×2"]
  expect tab.has_text(css(".verdict"), "Clashing colors would meet.")

  before = game_on(tab)
  tab.click("Add orange")
  expect game_on(tab) == before and tab.has_text(css(".toast"), "Clashing colors would meet.")
  expect tab.name_of(css(".mark")) == "The mark, after turn of valve A"
  tap(tab, 4, 4)
  expect plan_on(tab) == "3 water" and mark_on(tab) == "After 1 of 3 strokes"
  tab.click("Undo")
  expect game_on(tab) == before
}

test "the mark keeps its place as steps are shortened, and goes with the last of them" {
  set_time_limit(4m)
  tab = open_plain_page()
  choose(tab, "Always Full")
  press_all(tab, "b w w w b , , , ,")
  for (button, mark) in [
    ("Shorten 3 water", "The mark, after 1 of 2 water"),
    ("Shorten 2 water", "The mark, after 1 water"),
    ("Shorten 1 water", "The mark, after 1 of 2 blue"),
  ] {
    tab.click(button)
    expect tab.name_of(css(".mark")) == mark
  }

  press_all(tab, "backspace backspace")
  expect plan_on(tab) == "1 blue" and mark_on(tab) == "After 0 of 1 stroke"
  tab.click("Shorten 1 blue")
  expect plan_on(tab) == "" and mark_on(tab) == ""
}

test "what's added while the pump runs to the mark is pumped, and what's after it isn't" {
  set_time_limit(4m)
  tab = open_plain_page()
  choose(tab, "Always Full")
  press_all(tab, "w w w w w w , , , p")
  wait(1s)
  tab.click("Add blue")
  expect tab.is_visible("Pause")
  wait(6s)
  expect plan_on(tab) == "2 water" and tab.texts(css(".tap .number")) == ["1"]
}

test "adding at a mark in the foreman's plan takes over from him, and loses none of it" {
  set_time_limit(4m)
  tab = open_plain_page()
  tab.click("Pause")
  plan = plan_on(tab)
  press_all(tab, ". w")
  expect plan_on(tab) == "1 water, {plan}" and not tab.is_checked("Foreman")
}

test "after any play, Pump to here leaves what was shown at the mark, and a reload keeps it" {
  set_time_limit(4m)
  var rng = random.new(each(1..=3))
  tab = open_plain_page()
  choose(tab, "Keep Them Apart")
  keys = [
    ",", ",", ".", ".", "w", "b", "o", "f", "d", "backspace", "enter", "escape", "ctrl+z", "p",
  ]
  for _ in 0..6 {
    click_all(tab, ["Show a solution", "Fast"])
    tab.focus(css("canvas"))
    press_all(tab, "left left left left left left . . . . . . . .")  // The cursor is on valve A.
    for _ in 0..15 {
      tab.press(keys[rng.below(keys.size)])
      wait(250ms)
    }

    tab.press(".")
    if mark_on(tab) == "" { continue }
    (mark, tanks, tally) = (mark_on(tab), tab.texts(css(".tap")), tab.texts(css(".tally")))
    tab.press("p")
    while tab.is_visible("Pause") { wait(1s) }
    expect tab.count(css(".mark")) == 0 and tab.texts(css(".tally")) == tally

    // A mark at the start of what's left shows the works as they are now.
    plan = plan_on(tab)
    tab.reload()
    tab.press(".")
    expect plan_on(tab) == plan and tab.texts(css(".tap")) == tanks
    expect plan.is_empty() or mark_on(tab) == mark
  }
}
