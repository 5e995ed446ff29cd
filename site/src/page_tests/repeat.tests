// Tests of repeating the plan.
import test_tabs { BrowserTab, css, wait }
import ../test_helpers/canvas { tap }
import ../test_helpers/open_page { open_gpu_page, open_phone, open_plain_page }
import ../test_helpers/play_page { choose, click_all, press_all, pump_to_the_end }
import ../test_helpers/read_page { game_on, has_three_stars, mark_on, plan_on, step_count }

with test_tabs

// Which way the arrow of each turn in the plan points.
fn arrows_on(tab: BrowserTab) -> List<Text> {
  var ways = List<Text>()
  for number in 1..=step_count(tab) {
    arrow = css(".plan li:nth-child({number}) .valve-name + svg")
    if tab.count(arrow) == 0 { continue }
    style = tab.attribute(arrow, "style") else ""
    ways.push(
      if style.contains(" -1.57") { "up" } else if style.contains(" 1.57") { "down" } else { style }
    )
  }

  ways
}

test "each press doubles the plan, and is one step to undo" {
  set_time_limit(4m)
  tab = open_plain_page()
  choose(tab, "Always Full")
  tab.press("d")
  expect tab.is_disabled("Repeat") and tab.is_disabled("Undo")
  press_all(tab, "w w w d d")
  expect plan_on(tab) == "12 water" and tab.texts(css(".tally b")) == ["12 strokes"]
  tab.click("Undo")
  expect plan_on(tab) == "6 water"
  tab.click("Redo")
  expect plan_on(tab) == "12 water"
}

test "holding the key down makes only one copy" {
  set_time_limit(4m)
  tab = open_plain_page()
  choose(tab, "Always Full")
  tab.press("w")
  tab.key_down("d")
  for _ in 0..3 { tab.key_repeat("d") }
  tab.key_up("d")
  expect plan_on(tab) == "2 water"
}

test "a copy that there's no dye for is refused, and is no step to undo" {
  set_time_limit(4m)
  tab = open_plain_page()
  choose(tab, "Always Full")
  click_all(tab, ["Add blue", "Repeat"])
  expect plan_on(tab) == "2 blue" and tab.count(css(".toast")) == 0
  tab.click("Repeat")
  expect plan_on(tab) == "2 blue" and tab.has_text(css(".toast"), "There's no more blue.")
  tab.click("Undo")
  expect plan_on(tab) == "1 blue"
}

test "only what's before the mark is copied, and the mark then stands after the copy" {
  set_time_limit(4m)
  tab = open_plain_page()
  choose(tab, "Always Full")
  click_all(tab, ["Add blue", "Flush", "Later"])
  tab.press("d")
  expect plan_on(tab) == "1 blue, 12 water" and tab.is_disabled("Repeat")
  click_all(tab, ["Mark after 1 blue", "Repeat"])
  expect plan_on(tab) == "2 blue, 12 water" and mark_on(tab) == "After 2 of 14 strokes"
  expect tab.is_visible("This plan fills every order.")

  tab.click("Undo")
  expect plan_on(tab) == "1 blue, 12 water" and mark_on(tab) == "After 1 of 13 strokes"
  click_all(tab, ["Redo", "Clear mark", "Fast"])
  pump_to_the_end(tab)
  expect has_three_stars(tab)
}

test "a copy goes in inside a batch, though later steps would then stall" {
  set_time_limit(4m)
  tab = open_plain_page()
  choose(tab, "Always Full")
  press_all(tab, "w b b f")
  click_all(tab, ["Later", "Later", "Later", "Repeat"])
  expect plan_on(tab) == "1 water, 1 blue, 1 water, 2 blue, 12 water"
  expect mark_on(tab) == "After 4 of 4 strokes" and tab.count(css(".toast")) == 0
  expect tab.has_text(css(".verdict"), "There's no more blue.")

  // With no mark, the pump wouldn't even get to a copy.
  before = plan_on(tab)
  click_all(tab, ["Clear mark", "Repeat"])
  expect plan_on(tab) == before and tab.has_text(css(".toast"), "There's no more blue.")
}

test "a turn is copied though the valve already points that way, and an order may be spoiled" {
  set_time_limit(8m)
  tab = open_gpu_page()
  choose(tab, "Two Customers")
  tab.click("Add water")
  tap(tab, 3, 4)
  click_all(tab, ["Add water", "Add water", "Repeat"])
  expect plan_on(tab) == "1 water, A, 3 water, A, 2 water" and arrows_on(tab) == ["down", "down"]
  expect tab.texts(css(".tally b")) == ["6 strokes"]
  expect tab.is_visible("This plan would spoil order 2.")
}

test "a turn is copied though the valve has just been turned, and a reload keeps both" {
  set_time_limit(8m)
  tab = open_gpu_page()
  choose(tab, "Two Customers")
  tap(tab, 3, 4)
  click_all(tab, ["Add water", "Add water"])
  tap(tab, 3, 4)
  tab.click("Repeat")
  for _ in 0..2 {
    expect plan_on(tab) == "A, 2 water, A, A, 2 water, A"
    expect arrows_on(tab) == ["down", "up", "down", "up"]
    tab.reload()
    tab.set_gpu_drawing(false)
  }
}

test "a copy that would bring clashing colors together is refused" {
  set_time_limit(8m)
  tab = open_gpu_page()
  choose(tab, "Keep Them Apart")
  tab.click("Add water")
  tap(tab, 4, 4)
  tab.click("Repeat")
  expect plan_on(tab) == "1 water, A"
  expect tab.has_text(css(".toast"), "Clashing colors would meet.")
}

test "while the pump runs, what's still to be done is copied, and the pump carries on" {
  set_time_limit(4m)
  tab = open_plain_page()
  choose(tab, "Always Full")
  press_all(tab, "b w w w w p")
  while plan_on(tab) != "3 water" { wait(250ms) }
  tab.click("Repeat")
  expect plan_on(tab) == "6 water" and tab.is_visible("Pause")
  wait(8s)
  expect plan_on(tab) == "" and tab.texts(css(".tally b")) == ["8 strokes"]
  tab.click("Undo")
  expect plan_on(tab) == "3 water" and tab.texts(css(".tally b")) == ["5 strokes"]
}

test "a pump that's running to the mark goes on to the end of the copy" {
  set_time_limit(4m)
  tab = open_plain_page()
  choose(tab, "Always Full")
  press_all(tab, "w w w w b , , p")
  while plan_on(tab) != "3 water, 1 blue" { wait(250ms) }
  tab.press("d")
  expect plan_on(tab) == "6 water, 1 blue" and tab.is_visible("Pause")
  wait(8s)
  expect plan_on(tab) == "1 blue" and tab.texts(css(".tally b")) == ["8 strokes"]
}

test "the foreman isn't disturbed at his work, and his plan is repeated when he's paused" {
  set_time_limit(4m)
  tab = open_plain_page()
  wait(1s)
  game = game_on(tab)
  tab.press("d")
  expect tab.is_disabled("Repeat") and game_on(tab) == game
  expect tab.is_checked("Foreman") and tab.is_visible("Pause")

  // With the mark at the start, there's nothing to copy, and so no reason to take over.
  press_all(tab, "p . d escape")
  expect tab.is_checked("Foreman") and game_on(tab) == game

  plan = plan_on(tab)
  tab.click("Repeat")
  expect plan_on(tab) == "{plan}, {plan}" and not tab.is_checked("Foreman")
  tab.click("Undo")
  expect plan_on(tab) == plan and tab.is_disabled("Undo")
}

test "a foreman who's paused stays if his plan can't be repeated" {
  set_time_limit(4m)
  tab = open_plain_page()
  tab.press("w")
  for _ in 0..10 { tab.press("d") }
  click_all(tab, ["Foreman", "Pause"])
  game = game_on(tab)
  tab.click("Repeat")
  expect tab.count(css(".toast")) == 1 and game_on(tab) == game and tab.is_checked("Foreman")
}

const too_long = "Repeat can't make a plan of more than 2,000 units and turns."

test "a copy that would take the plan past 2,000 is refused, and a reload loses nothing" {
  set_time_limit(8m)
  tab = open_gpu_page()
  choose(tab, "Two Customers")
  for _ in 0..2 {
    tap(tab, 3, 4)
    tab.press("w")
  }

  for _ in 0..8 { tab.press("d") }
  expect step_count(tab) == 1024 and tab.count(css(".toast")) == 0
  saved = tab.stored(:local, "game/Two Customers")
  tab.press("d")
  expect step_count(tab) == 1024 and tab.stored(:local, "game/Two Customers") == saved
  expect tab.count(css(".toast")) == 1 and tab.has_text(css(".toast"), too_long)
  tab.reload()
  expect step_count(tab) == 1024 and tab.count(css(".toast")) == 0
}

test "the limit counts the steps after the mark, and is for Repeat alone" {
  set_time_limit(4m)
  tab = open_plain_page()
  choose(tab, "Always Full")
  for _ in 0..125 { tab.press("w") }
  press_all(tab, "d d d d")
  expect plan_on(tab) == "2000 water"
  tab.press("backspace")
  click_all(tab, ["Later", "Later", "Repeat"])
  expect tab.name_of(css(".mark")) == "The mark, after 2 of 2000 water"
  expect tab.count(css(".toast")) == 0

  tab.click("Repeat")
  expect tab.name_of(css(".mark")) == "The mark, after 2 of 2000 water"
  expect tab.has_text(css(".toast"), too_long)
  tab.click("Add water")
  expect plan_on(tab) == "2001 water"
}

test "on a phone, three taps make eight rounds of a pattern in the open works" {
  set_time_limit(4m)
  tab = open_phone(320, 640)
  expect tab.is_disabled("Repeat")
  for button in ["Add red", "Add red", "Add yellow", "Repeat", "Repeat", "Repeat"] {
    tab.tap(button)
  }

  expect plan_on(tab) == List.filled(8, "2 red, 1 yellow").join(", ")
}

test "the help explains Repeat, and gives its key" {
  set_time_limit(4m)
  tab = open_plain_page()
  tab.click("How to play")
  expect tab.has_text(css(".help .wide"), "Repeat doubles a pattern.")
  expect tab.texts(css(".help dl > div", showing: "Repeat")) == ["Repeat D"]
}
