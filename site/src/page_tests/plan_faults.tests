// Tests of finding where a plan goes wrong.
import test_tabs { css, wait }
import ../test_helpers/boxes { is_in_strip }
import ../test_helpers/canvas { tap }
import ../test_helpers/open_page { open_gpu_page, open_plain_page }
import ../test_helpers/play_page { choose, press_all }
import ../test_helpers/read_page { flagged_on, mark_on, plan_on, step_count }
import ../test_helpers/watcher { check_bolt }

with test_tabs

test "the verdict names the order that would be spoiled soonest, and shows where" {
  set_time_limit(8m)
  tab = open_gpu_page()
  choose(tab, "Two Customers")
  tap(tab, 3, 4)
  press_all(tab, "w w w w w w w")
  tap(tab, 3, 4)
  tab.click("Flush")
  expect plan_on(tab) == "A, 7 water, A, 9 water"
  expect tab.is_visible("This plan would spoil order 2.") and flagged_on(tab) == ["×7"]
  tab.click("Show me")
  expect mark_on(tab) == "After 5 of 16 strokes"
}

test "on a phone, a step that's one short is found and mended, and the mark isn't saved" {
  set_time_limit(8m)
  tab = open_gpu_page(390, 800, has_touch: true)
  choose(tab, "The Guild's Commission")
  tab.tap("Show a solution")
  solution = plan_on(tab)
  for button in ["Shorten 4 water", "Show me"] { tab.tap(button) }
  wait(250ms)
  expect mark_on(tab) == "After 13 of 27 strokes" and is_in_strip(tab, css(".mark"))
  expect tab.count(css(".plan li:nth-child(15) .mark")) == 1
  expect tab.name_of(css(".mark")) == "The mark, after 2 of 5 water"

  for button in [css(".plan li:nth-child(2)"), "Add water"] { tab.tap(button) }
  expect plan_on(tab) == solution and mark_on(tab) == "After 4 of 28 strokes"
  expect tab.is_visible("This plan fills every order.")

  tab.reload()
  tab.set_gpu_drawing(false)
  wait(250ms)
  expect plan_on(tab) == solution and step_count(tab) == 22
  expect mark_on(tab) == "" and tab.count(css(".mark")) == 0
  for row in [1, 3, 5, 7] { check_bolt(tab, F32(row), "") }
}

test "a route that's blocked only after the plan's end is no fault of any step" {
  set_time_limit(4m)
  tab = open_plain_page()
  choose(tab, "Keep Them Apart")
  tab.click("Add water")
  tab.focus(css("canvas"))
  press_all(tab, "left left left left left left enter")
  expect plan_on(tab) == "1 water, A" and tab.is_visible("Clashing colors would meet.")
  expect flagged_on(tab).is_empty() and tab.count("Show me") == 0
}
