// Tests of the game as a whole, and of what it draws. Each feature has more in page_tests/.
import random
import test_tabs { BrowserTab, css, role, wait }
import ./test_helpers/canvas { drag_through, hue_at, look, point_at, tap }
import ./test_helpers/open_page { open_gpu_page, open_plain_page }
import ./test_helpers/play_page { choose, click_all, pump_to_the_end }
import ./test_helpers/read_page { plan_on, step_count }
import ./test_helpers/watcher { Watcher }

with test_tabs

test "the page opens on the foreman at work, until the player takes over" {
  set_time_limit(8m)
  tab = open_gpu_page()
  look(tab, () => {
    tanks = [2, 3, 4, 5, 6, 7].map(row => hue_at(tab, 12.2, F32(row)))
    expect tanks == ["red", "orange", "yellow", "green", "blue", "violet"]
    expect hue_at(tab, 9.72, 3.72) is "yellow" | "orange"
    expect hue_at(tab, 7, 0) == "orange" and hue_at(tab, 6, 8) == "dark"
    for row in [1, 3, 5, 7] {
      expect [-1.5, -2.0, -2.5].any(
        x => hue_at(tab, F32(x), F32(row) + 0.14) is not "white" | "gray" | "dark"
      )
    }
  })

  coming = tab.texts(css(".coming"))
  wait(3s)
  expect tab.is_checked("Foreman") and tab.texts(css(".coming")) != coming

  click_all(tab, ["Add red", "Add red", "Add red", "Shorten 3 red"])
  tap(tab, 12, 6)
  expect not tab.is_checked("Foreman") and plan_on(tab) == "2 red, 1 blue"
  tab.click("Undo")
  expect plan_on(tab) == "2 red"
  tab.click("Redo")
  tab.click("Pump")
  wait(4s)
  expect tab.is_disabled("Pump") and step_count(tab) == 0
  look(tab, () => { expect hue_at(tab, 10.05, 4.2) == "blue" })
}

test "a puzzle is previewed, pumped and scored, lying down or standing up" {
  set_time_limit(8m)
  (width, height) = each((1000, 660), (640, 1100))
  tab = open_gpu_page(width, height)
  choose(tab, "Always Full")
  click_all(tab, ["Add blue", "Add blue", "Flush"])
  expect tab.is_disabled("Add blue") and tab.is_visible("This plan fills every order.")
  expect tab.texts(css(".order"))
    == ["Order 1 : 2 red, 1 orange, 2 yellow, 1 orange, 2 red, 2 blue"]
  expect tab.texts(css(".coming"))
    == ["Coming : 2 red, 1 orange, 2 yellow, 1 orange, 2 red, 4 water, 2 blue"]
  look(tab, () => {
    expect [1, 3, 4].map(x => hue_at(tab, F32(x) + 0.25, 4)) == ["red", "orange", "yellow"]
    expect hue_at(tab, -4.85, 3.39) == "orange" and hue_at(tab, -5.68, 4.76) == "red"
    expect hue_at(tab, -3, 4.14) == "white" and hue_at(tab, 12.22, 6) == "blue"
  })

  tab.click("Pump")
  wait(9s)
  look(tab, () => {
    floor = List.filled_by(60, k => hue_at(tab, F32(k % 12) * 0.5 - 7, F32(k / 12) * 0.6 + 5.5))
    expect floor.any(hue => hue != "dark")  // Scraps of cloth are falling.
  })

  wait(5s)
  look(tab, () => {
    // Fourteen stripes have moved west: two blue, four thin lines of water, and then the rest.
    stripes = [-1.2, -2.1, -3.05, -3.6, -4.55, -5.1].map(x => hue_at(tab, F32(x), 4.14))
    expect stripes == ["blue", "red", "orange", "yellow", "orange", "red"]
    expect hue_at(tab, 0.1, 4) == "blue" and hue_at(tab, 12.22, 6) == "dark"
    expect hue_at(tab, 1.25, 4) == "water" and hue_at(tab, -5.68, 4.76) == "dark"
  })

  expect tab.is_visible("Every order is filled.") and tab.is_visible(role(:img, "3 stars"))
  expect tab.texts(css(".tally b")) == ["14 strokes"]
  tab.click("Next")
  expect tab.texts(css("h1")) == ["The Missing Length"]
}

test "a valve sends a batch elsewhere, and a plan that would spoil an order says so" {
  set_time_limit(8m)
  tab = open_gpu_page()
  choose(tab, "Yesterday's Leavings")
  tab.click("Flush")
  expect tab.is_visible("This plan would spoil order 1.")
  look(tab, () => {
    // After six beads of water, the first violet has a cross on it, and the second hasn't.
    expect hue_at(tab, -4.742, 2.705) is "white" | "gray" and hue_at(tab, -4.26, 2.66) == "violet"
  })

  tab.click("Undo")
  tap(tab, 4, 4)
  click_all(tab, ["Add green", "Add green", "Add yellow", "Add water"])
  expect plan_on(tab) == "A, 2 green, 1 yellow, 1 water"
  expect tab.texts(css(".coming")) == ["Coming : nothing", "Coming : 4 water"]
  look(tab, () => {
    // The valve bends south, and beads show that violet will be in the south branch.
    expect hue_at(tab, 4.03, 4.38) == "water" and hue_at(tab, 3.75, 3.8) is "yellow" | "orange"
    expect hue_at(tab, 3.61, 5) == "violet" and hue_at(tab, 3.61, 3) == "dark"
  })
}

test "a tap on a tank adds its liquid, unless it's empty" {
  set_time_limit(8m)
  tab = open_gpu_page()
  choose(tab, "Always Full")
  (water, red, blue) = (F32(1), F32(2), F32(6))
  for row in [blue, water, red] { tap(tab, 12, row) }
  expect plan_on(tab) == "1 blue, 1 water" and tab.has_text(css(".toast"), "There's no more red.")
}

test "the pump won't push clashing colors together, and a warning shows where" {
  set_time_limit(8m)
  tab = open_gpu_page()
  choose(tab, "Keep Them Apart")
  tab.click("Add water")
  tap(tab, 4, 4)
  tab.click("Add water")
  expect plan_on(tab) == "1 water, A"
  expect tab.has_text(css(".verdict"), "Clashing colors would meet.")
  expect tab.has_text(css(".toast"), "Clashing colors would meet.")
  look(tab, () => { expect hue_at(tab, 4.11, 3.5) == "dark" })
}

test "pipe is laid by dragging or by the keys, bridges what it crosses, and can be lifted" {
  set_time_limit(8m)
  tab = open_gpu_page()
  choose(tab, "Over the Top")
  click_all(tab, ["Add water", "Pump"])
  wait(1s)
  drag_through(tab, [(7, 3), (7, 4), (0, 4)])
  drag_through(tab, [(9, 7), (9, 6)])
  tab.key_down("shift")
  for _ in 0..2 { tab.press("shift+up") }
  tab.key_up("shift")
  tab.press("down")
  tab.press("down")
  tab.press("down")
  tab.press("enter")
  tab.click("Flush")
  expect tab.texts(css(".spare")) == ["1 spare"]
  expect tab.texts(css(".coming"))[1] == "Coming : 7 water, 2 green, 1 yellow, 2 green, 1 blue"
  look(tab, () => {
    expect hue_at(tab, 2.25, 4) == "water" and hue_at(tab, 5.15, 4) == "water"
    expect hue_at(tab, 5, 4.42) == "orange"  // This runs under the bridge.
  })

  tab.click("Lift pipe")
  tap(tab, 2, 4)
  tap(tab, 5, 3)
  expect tab.is_visible("That pipe is bolted down.") and tab.texts(css(".spare")) == ["2 spare"]
  expect tab.has_text(css(".verdict"), "The open pipe reaches no vat.")
  look(tab, () => {
    expect hue_at(tab, 2, 4.1) == "dark" and hue_at(tab, 2.46, 4.1) is "yellow" | "orange"
  })
}

test "the bolts get what's shown, though the plan and the pipes change while the pump runs" {
  set_time_limit(8m)
  tab = open_gpu_page()
  choose(tab, "A Valve of Your Own")
  click_all(tab, ["Add yellow", "Flush"])
  var watcher = Watcher(tab)
  tab.click("Pump")
  watcher.watch(250ms)

  // The pump makes strokes in the middle of this drag, and letting go mustn't take them back.
  watcher.allow(() => {
    point_at(tab, 5, 5)
    tab.pointer_down()
    point_at(tab, 5, 7)
  })

  watcher.watch(1s)
  watcher.allow(() => {
    point_at(tab, 0, 7)
    tab.pointer_up()
  })

  // Ten strokes now go north, and the rest by the new pipe.
  watcher.allow(() => {
    for _ in 0..9 { tab.press("backspace") }
    tap(tab, 5, 5)
    click_all(tab, ["Add blue", "Flush"])
  })

  // Lifting a piece leaves only those ten, until it's laid again.
  watcher.watch(1s)
  watcher.allow(() => {
    tab.click("Lift pipe")
    tap(tab, 2, 7)
    tab.click("Lift pipe")
  })

  expect tab.texts(css(".tally b")) == ["10 strokes"]
  watcher.watch(1s)
  watcher.allow(() => drag_through(tab, [(3, 7), (1, 7)]))
  expect tab.is_visible("Pause") and tab.texts(css(".tap .number")) == ["0", "1"]

  tab.click("Fast")
  watcher.finish([1, 7])
  expect watcher.bolts.map(bolt => bolt.filter(unit => unit != "water").join(" "))
    == ["red red red violet", "yellow blue"]
}

test "the bolts get what's shown, while the player meddles at random" {
  set_time_limit(8m)
  var rng = random.new(each(1, 2))
  tab = open_gpu_page()
  choose(tab, "A Valve of Your Own")
  click_all(tab, ["Show a solution", "Fast"])
  var watcher = Watcher(tab)
  for _ in 0..24 {
    if not tab.is_visible("Pause") { mend_and_pump(tab, edit watcher) }
    watcher.watch(125ms * rng.between(1, 3))
    (deed, x) = (rng.below(8), F32(rng.between(1, 4)))
    watcher.allow(() => match deed {
      0 => tab.press("b")
      1 => tab.press("f")
      2 | 3 => tab.press("backspace")
      4 => tap(tab, 5, 5)
      5 => {
        tab.press("l")
        tap(tab, x, 7)
        tab.press("l")
      }
      6 => drag_through(tab, [(5, 7), (0, 7)])
      else => drag_through(tab, [(3, 1), (3, 0)])
    })
  }

  mend_and_pump(tab, edit watcher)
  watcher.finish([1, 7])
  expect watcher.bolts.all(bolt => bolt.any(unit => unit != "water"))
}

// Closes any gap in the pipe to the second vat, so that the game can go on.
fn mend_and_pump(tab: BrowserTab, edit watcher: Watcher) {
  watcher.allow(() => drag_through(tab, [(5, 7), (0, 7)]))
  if tab.is_visible("Pump") and tab.is_enabled("Pump") { tab.click("Pump") }
}

test "a plan can be typed, and put in another order" {
  set_time_limit(4m)
  tab = open_plain_page()
  choose(tab, "A Plug of Water")
  for key in ["r", "r", "g", "g", "g", "backspace"] { tab.press(key) }
  expect tab.is_visible("Shorten 2 red") and tab.is_visible("Shorten 2 green")
  expect tab.texts(css(".tally b")) == ["5 strokes"]  // One of them is the plug.

  tab.press_in("Move 2 green", "space")
  tab.press("left")
  tab.press("space")
  tab.press("f")
  expect tab.is_visible("This plan would spoil order 1.")
  tab.press("p")
  wait(20s)
  expect tab.is_visible("Order 1 is spoiled. Undo, or start over.")
  tab.click("Start over")
  expect tab.texts(css(".tally b")) == ["0 strokes"]
}

test "the wrench is put away when another puzzle is opened" {
  set_time_limit(4m)
  tab = open_plain_page()
  tab.click("Lift pipe")
  expect tab.attribute("Lift pipe", "aria-pressed") == "true"
  choose(tab, "Salvage")
  expect tab.attribute("Lift pipe", "aria-pressed") == "false"
}

test "the pump keeps going with the sound on" {
  set_time_limit(4m)
  tab = open_plain_page()
  choose(tab, "Always Full")
  click_all(tab, ["Sound", "Show a solution", "Pump"])
  wait(12s)
  expect tab.attribute("Sound", "aria-pressed") == "true"
    and tab.is_visible("Every order is filled.")
}

test "the help names the colors that clash" {
  set_time_limit(4m)
  tab = open_plain_page()
  tab.click("How to play")
  expect tab.texts(css(".clashes li")) == ["red and green", "orange and blue", "yellow and violet"]
}

test "the last puzzle leads to an odd job" {
  set_time_limit(4m)
  tab = open_plain_page()
  choose(tab, "The Guild's Commission")
  click_all(tab, ["Show a solution", "Fast"])
  pump_to_the_end(tab)
  tab.click("Next")
  expect tab.has_text(css("h1"), "Odd Job")
}

test "one odd job leads to another" {
  set_time_limit(4m)
  tab = open_plain_page()
  click_all(tab, ["Puzzles", "Take an odd job", "Show a solution", "Fast", "Pump"])
  title = tab.texts(css("h1"))
  wait(20s)
  tab.click("Next")
  expect tab.has_text(css("h1"), "Odd Job") and tab.texts(css("h1")) != title
}

test "a stroke is drawn as it happens, and a lost GPU loses nothing else" {
  set_time_limit(8m)
  tab = open_gpu_page()
  choose(tab, "Always Full")
  tab.click("Add blue")
  tab.lose_gpu(missing_for: 1s)
  wait(3s)
  tab.click("Pump")
  wait(125ms)
  look(tab, () => {
    // Yellow has entered this piece from the east, and orange hasn't quite left it.
    expect hue_at(tab, 3.35, 4.02) == "yellow" and hue_at(tab, 2.62, 4.02) == "orange"
    expect hue_at(tab, 11.15, 5) == "blue" and hue_at(tab, 11.15, 3) == "orange"
  })
}

test "a browser with no GPU is told so" {
  set_time_limit(4m)
  expect open_plain_page().is_visible("This page needs WebGPU to draw the works.")
}

test "clicking about at random never breaks the page" {
  set_time_limit(8m)
  tab = open_plain_page()
  tab.run_random_steps(120)
}
