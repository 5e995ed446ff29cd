import test_tabs
import ./looking { hue_at, let_pass, open_page }

with test_tabs

test "the pipes show what's in them, lying down or standing up" {
  set_time_limit(2m)
  (width, height) = each((900, 640), (480, 900))
  tab = open_page(width, height)
  expect hue_at(tab, 1.25, 3) == "red" and hue_at(tab, 2.25, 3) == "violet"
  expect hue_at(tab, 4, 4.25) == "blue" and hue_at(tab, 4.25, 3) == "gray"
  expect hue_at(tab, 7.2, 3.8) != "dark" and hue_at(tab, 1, 4) == "dark"
}

test "the tanks, the pump, the tubs and the clutter are where they belong" {
  set_time_limit(2m)
  tab = open_page()
  tanks = [2, 3, 4, 5, 6, 7].map(row => hue_at(tab, 12.2, F32(row)))
  expect tanks == ["red", "orange", "yellow", "green", "blue", "violet"]
  expect hue_at(tab, 9.65, 3.65) == "yellow" and hue_at(tab, -0.1, 3.1) == "gray"
  expect hue_at(tab, 7, 0) == "orange" and hue_at(tab, 6, 8) == "dark"
}

test "the foreman's batches push yesterday's along the pipes" {
  set_time_limit(2m)
  tab = open_page()
  expect hue_at(tab, 8, 2.25) == "red"
  let_pass(tab, 1s)
  expect hue_at(tab, 8, 2.25) != "red"
}

test "what arrives at a vat colors its tub, and dyes its cloth from west to east" {
  set_time_limit(2m)
  tab = open_page()
  expect hue_at(tab, -2, 3.14) == "white"
  let_pass(tab, 40s)
  for row in [1, 3, 5, 7] { expect hue_at(tab, -0.9, F32(row) + 0.14) != "dark" }
  expect [1, 3, 5, 7].any(row => hue_at(tab, -2, F32(row) + 0.14) != "white")
}
