// Tests of moving a step while the plan would otherwise be changing.
import random
import test_tabs { BrowserTab, css, wait }
import ../test_helpers/open_page { open_plain_page }
import ../test_helpers/play_page { choose, click_all, press_all }
import ../test_helpers/read_page { plan_on }

with test_tabs

test "a step that's held while the pump runs lands where it was put, or goes back" {
  set_time_limit(4m)
  (key, ending) = each(
    ("space", "green, 1 water, 1 blue, 1 violet"),
    ("escape", "green, 1 blue, 1 violet, 1 water"),
  )
  tab = open_plain_page()
  press_all(tab, "r r r o y g g g g g g g g g g g b v w p")
  tab.press_in("Move 1 water", "space")
  press_all(tab, "left left")
  wait(3s)
  tab.press(key)
  expect plan_on(tab).ends_with(ending)

  // The pump carries on.
  wait(20s)
  expect plan_on(tab) == ""
}

// The plan's dyes, each where it first comes.
fn dyes_on(tab: BrowserTab) -> List<Text> {
  var dyes = List<Text>()
  for step in plan_on(tab).split_text(", ") {
    (_, some(name)) = step.cut(' ') else continue
    if name != "water" and not dyes.has(name) { dyes.push(name) }
  }

  dyes
}

test "whatever runs or is pressed while a step is held, it lands among the others as it was put" {
  set_time_limit(4m)
  var rng = random.new(each(1..=4))
  tab = open_plain_page()
  press_all(tab, "r r o o y y g g b b v v")
  press_all(tab, each("", "p", ". .", ", p"))
  if rng.below(2) == 0 { tab.click("Fast") }

  // The red may be gone by now, so it's never the one that's moved.
  var order = dyes_on(tab), place = rng.between(1, 5)
  held = order.remove(place)
  tab.press_in("Move 2 {held}", "space")
  for _ in 0..8 {
    match rng.below(5) {
      0 if place > 0 => {
        tab.press("left")
        place -= 1
      }
      1 if place < 5 => {
        tab.press("right")
        place += 1
      }
      2 => wait(1s)
      else => tab.press(["w", "f", "d", "backspace", "ctrl+z", "p", "."][rng.below(7)])
    }
  }

  tab.press("space")
  order.insert(place, held)
  landed = dyes_on(tab)
  expect landed.has(held) and landed == order.filter(dye => landed.has(dye))
}

test "a step that's dragged or tapped into place isn't lost to the pump or the foreman meanwhile" {
  set_time_limit(4m)
  tab = open_plain_page()
  press_all(tab, "r o y g b v")
  tab.click(each("Pump", "Foreman"))
  while plan_on(tab).starts_with("1 red") { wait(250ms) }
  later =
    plan_on(tab).strip_prefix("1 orange, 1 yellow, 1 green, ") else panic("only the red has gone")
  handle = css(".plan li:nth-child(3) .sortable-handle")
  is_dragged = each(true, false)
  if is_dragged {
    tab.hover(handle)
    tab.pointer_down()
    for x in [200.0, 20.0] { tab.point_at(css(".plan"), x, 20) }
  } else {
    tab.tap(handle)
  }

  wait(3s)
  if is_dragged { tab.pointer_up() } else { tab.tap(css(".plan li:first-child .step")) }
  expect plan_on(tab) == "1 green, 1 orange, 1 yellow, {later}"
}

test "the pump doesn't wait for a step whose plan went while it was being dragged" {
  set_time_limit(4m)
  tab = open_plain_page()
  choose(tab, "Always Full")
  press_all(tab, "w b w")
  tab.hover("Move 1 blue")
  tab.pointer_down()
  for x in [100.0, 20.0] { tab.point_at(css(".plan"), x, 20) }
  tab.press_in("Start over", "enter")
  tab.pointer_up()
  press_all(tab, "w b w w")
  expect plan_on(tab) == "1 water, 1 blue, 2 water"
  tab.press("p")
  wait(5s)
  expect plan_on(tab) == ""
}

test "a step that's moved during Pump to here clears the mark, and the pump stays stopped" {
  set_time_limit(4m)
  tab = open_plain_page()
  choose(tab, "Always Full")
  press_all(tab, "w w w b b w w w w")
  click_all(tab, ["Mark after 2 blue", "Pump to here"])
  tab.press_in("Move 4 water", "space")
  tab.press("left")
  wait(3s)
  tab.press("space")
  wait(3s)
  expect plan_on(tab) == "2 water, 4 water, 2 blue" and tab.count(css(".mark")) == 0
  expect tab.is_visible("Pump") and tab.texts(css(".tally b")) == ["9 strokes"]
}
