import test_tabs { css }
import ./looking { drag_through, hue_at, let_pass, open_page, tap }

with test_tabs

test "the pipes show what's in them, lying down or standing up" {
  set_time_limit(8m)
  (width, height) = each((900, 640), (480, 900))
  tab = open_page(width, height)
  expect hue_at(tab, 1.25, 3) == "red" and hue_at(tab, 2.25, 3) == "violet"
  expect hue_at(tab, 4, 4.25) == "blue" and hue_at(tab, 4.25, 3) == "gray"
  expect hue_at(tab, 6.72, 3.68) is "yellow" | "orange" and hue_at(tab, 1, 4) == "dark"
}

test "the tanks, the pump, the tubs and the clutter are where they belong" {
  set_time_limit(8m)
  tab = open_page()
  tanks = [2, 3, 4, 5, 6, 7].map(row => hue_at(tab, 12.2, F32(row)))
  expect tanks == ["red", "orange", "yellow", "green", "blue", "violet"]
  expect hue_at(tab, 9.65, 3.65) == "yellow" and hue_at(tab, -0.1, 3.1) == "gray"
  expect hue_at(tab, 7, 0) == "orange" and hue_at(tab, 6, 8) == "dark"
}

test "the foreman's batches push yesterday's along the pipes" {
  set_time_limit(8m)
  tab = open_page()
  expect hue_at(tab, 8, 2.25) == "red"
  let_pass(tab, 1s)
  expect hue_at(tab, 8, 2.25) != "red"
}

test "what arrives at a vat colors its tub, and dyes its cloth from west to east" {
  set_time_limit(8m)
  tab = open_page()
  expect hue_at(tab, -2, 3.14) == "white"
  let_pass(tab, 40s)
  for row in [1, 3, 5, 7] { expect hue_at(tab, -0.9, F32(row) + 0.14) != "dark" }
  expect [1, 3, 5, 7].any(row => hue_at(tab, -2, F32(row) + 0.14) != "white")
}

test "the player takes over from the foreman, makes a plan and pumps it" {
  set_time_limit(8m)
  tab = open_page()
  tab.set_gpu_drawing(false)
  for label in ["Add red", "Add red", "Add red", "Shorten 3 red"] { tab.click(label) }
  tap(tab, 12, 6)
  tap(tab, 5, 6)
  expect not tab.is_checked("Foreman")
  expect tab.texts(css(".plan li")) == ["×2", "×1", "C"]
  tab.click("Undo")
  expect tab.texts(css(".plan li")) == ["×2", "×1"]

  // The foreman has had time to pump one green, so the red needs a plug, and four units come out.
  let_pass(tab, 1s)
  expect tab.texts(css(".coming"))[1] == "Coming : 2 violet, 1 water, 1 blue"
  expect hue_at(tab, -5.66, 3.72) == "violet" and hue_at(tab, -5.66, 5.72) == "dark"

  tab.click("Pump")
  let_pass(tab, 3s)
  expect hue_at(tab, -1.4, 3.14) == "violet" and hue_at(tab, -5.66, 3.72) == "dark"
  expect tab.is_disabled("Pump") and tab.count(css(".plan li")) == 0
  expect hue_at(tab, 10, 4.2) == "blue" and hue_at(tab, 9, 3.25) == "red"
}

test "pipe is laid by dragging or by the keys, and is lifted with the wrench" {
  set_time_limit(8m)
  tab = open_page()
  tab.set_gpu_drawing(false)
  tab.click("Foreman")
  drag_through(tab, [(1, 1), (1, 2), (3, 2)])
  tab.key_down("shift")
  for _ in 0..2 { tab.press("shift+up") }
  tab.key_up("shift")
  let_pass(tab, 1s)
  expect tab.texts(css(".valve-name")) == ["A", "B", "C", "D"]
  expect hue_at(tab, 2.25, 2) is "gray" | "blue"

  tab.click("Lift pipe")
  tap(tab, 2, 2)
  tap(tab, 1, 3)
  let_pass(tab, 1s)
  expect hue_at(tab, 2.25, 2) == "dark" and tab.is_visible("That pipe is bolted down.")
}
