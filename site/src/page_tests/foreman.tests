// Tests of when the foreman comes and goes, and whether his plan goes with him.
import test_tabs { css, wait }
import ../test_helpers/open_page { open_plain_page }
import ../test_helpers/play_page { choose, click_all, press_all }
import ../test_helpers/read_page { plan_on }

with test_tabs

test "switching the foreman off clears the player's own steps too, until that's undone" {
  set_time_limit(4m)
  tab = open_plain_page()
  click_all(tab, ["Add red", "Add red", "Add yellow", "Foreman"])
  wait(1s)
  tab.click("Foreman")
  expect plan_on(tab) == "" and tab.is_visible("Pump")
  click_all(tab, ["Undo", "Undo"])
  expect plan_on(tab) == "2 red, 1 yellow" and not tab.is_checked("Foreman")
}

// A plan such as "1 red, A, 2 blue", without its last unit or turn.
fn shortened(plan: Str) -> Text {
  var steps = plan.split_text(", ").list().map(step => Text(step))
  last = steps.pop() else panic("the plan has a step")
  if last.cut(' ') is (count, some(liquid)) and count.to_int() is some(units) and units > 1 {
    steps.push("{units - 1} {liquid}")
  }

  steps.join(", ")
}

test "Backspace takes over from the foreman and keeps his plan, which the pump goes on with" {
  set_time_limit(4m)
  tab = open_plain_page()
  is_paused = each(true, false)
  if is_paused { tab.click("Pause") }
  left = shortened(plan_on(tab))
  tab.press("backspace")
  expect plan_on(tab) == left and not tab.is_checked("Foreman")
  expect tab.is_visible("Pause") == not is_paused

  wait(30s)
  expect plan_on(tab) == (if is_paused { left } else { "" }) and tab.is_visible("Pump")
}

test "moving a step takes over from the foreman, and keeps his plan" {
  set_time_limit(4m)
  tab = open_plain_page()
  tab.click("Pause")
  var steps = plan_on(tab).split_text(", ").list().map(step => Text(step))
  tab.press_in(css(".plan li:first-child .sortable-handle"), "space")
  press_all(tab, "right space")
  steps.swap(0, 1)
  expect plan_on(tab) == steps.join(", ") and not tab.is_checked("Foreman")
}

test "a foreman who was paused has gone when the player comes back, and has left his plan" {
  set_time_limit(4m)
  tab = open_plain_page()
  tab.click("Pause")
  plan = plan_on(tab)
  if each(true, false) {
    tab.reload()
  } else {
    choose(tab, "Always Full")
    click_all(tab, ["Puzzles", "Visit the open works"])
  }

  wait(2s)
  expect plan != "" and plan_on(tab) == plan
  expect not tab.is_checked("Foreman") and tab.is_visible("Pump")
}

test "the foreman goes back to work when the open works are visited again, or started over" {
  set_time_limit(4m)
  tab = open_plain_page()
  choose(tab, "Always Full")
  click_all(tab, ["Puzzles", "Visit the open works"])
  wait(2s)
  expect tab.is_checked("Foreman") and tab.is_visible("Pause") and tab.is_disabled("Undo")
  click_all(tab, ["Add red", "Start over"])
  expect tab.is_checked("Foreman") and tab.is_visible("Pause")
}
