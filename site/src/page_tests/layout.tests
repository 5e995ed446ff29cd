// Tests that the page can be used in any window of at least 320 by 400.
import random
import test_tabs { BoundingBox, BrowserTab, css, wait }
import ../puzzles/book
import ../test_helpers/boxes { are_clear, is_in_strip, is_within }
import ../test_helpers/open_page { open_phone, open_plain_page }
import ../test_helpers/play_page { choose, click_all, press_all, pump_to_the_end, visit_job }
import ../test_helpers/read_page { has_three_stars, plan_on, step_count }

with test_tabs

// A test's tap would scroll to a button that a finger can't get to.
fn touch(tab: BrowserTab, label: Str) {
  expect (label, is_within(tab.bounding_box(label), tab.bounding_box(css("main")))) == (label, true)
  tab.tap(label)
}

test "in a small window, a puzzle is planned and pumped by touch alone" {
  set_time_limit(4m)
  (width, height) = each((360, 400), (320, 460))
  tab = open_phone(width, height)
  touch(tab, "Puzzles")
  tab.tap(css(".docket", showing: "Always Full"))
  for label in ["Add blue", "Add blue", "Flush"] { touch(tab, label) }
  expect is_in_strip(tab, css(".plan li:first-child")) and plan_on(tab) == "2 blue, 12 water"
  touch(tab, "Pump")
  while tab.is_visible("Pause") { wait(1s) }
  expect has_three_stars(tab)
}

test "in a small window, a tap on each of the seven liquids adds that liquid" {
  set_time_limit(4m)
  (width, height) = each((412, 450), (320, 400))
  tab = open_phone(width, height)
  liquids = ["water", "red", "orange", "yellow", "green", "blue", "violet"]
  for liquid in liquids {
    expect tab.bounding_box("Add {liquid}").width >= 24.0
    touch(tab, "Add {liquid}")
  }

  expect plan_on(tab) == liquids.map(liquid => "1 {liquid}").join(", ")
}

// ## Every size

fn fits_a_finger(button: BoundingBox) -> Bool { min(button.width, button.height) >= 24.0 }

const buttons = ".tools button, .desk > :not(.plan) :is(button, label)"

// What's wrong with the page in its window.
fn flaws(tab: BrowserTab) -> List<Text> {
  (window, strip) = (tab.bounding_box(css("main")), tab.bounding_box(css(".plan")))
  parts =
    tab.bounding_boxes(css("{buttons}, h1, .masthead p, .stage, .plan, .verdict p:not(:empty)"))
  var found = List<Text>()
  if not parts.all(part => is_within(part, window)) { found.push("off the screen") }
  if not are_clear(parts) { found.push("an overlap") }
  if not tab.bounding_boxes(css(buttons)).all(fits_a_finger) { found.push("a small button") }
  if tab.overflows_horizontally(css(buttons)) { found.push("a button that's cut off") }
  if tab.bounding_box(css(".stage")).height < 120.0 { found.push("no room for the works") }
  if step_count(tab) == 0 { return found }

  // The strip scrolls sideways.
  for step in tab.bounding_boxes(css(".plan li")) {
    if not is_within(BoundingBox { ..step, x: strip.x }, strip) { found.push("a step is cut off") }
  }

  on_steps = tab.bounding_boxes(css(".plan li:nth-child(-n + 3) button"))
  if not (on_steps.all(fits_a_finger) and are_clear(on_steps)) { found.push("a step's buttons") }
  found
}

// The games in which the desk and the masthead have the most to show.
type Crowd = open_works | odd_job | spoiling | solved

fn set_up(tab: BrowserTab, crowd: Crowd) {
  match crowd {
    // The widest step, with a flag and a mark, and the foreman's switch.
    :open_works => {
      tab.press("w")
      saved = tab.stored(:local, "game/Open Works") else panic("a change is saved")
      tab.store(:local, "game/Open Works", saved.replace(`"count":1`, `"count":100000`))
      tab.reload()

      // This lays a dead end, and turns into it at the start of the plan.
      tab.focus(css("canvas"))
      press_all(tab, "left up shift+right left . enter")
      expect tab.is_visible("Show me") and tab.is_visible("Pump to here")
    }
    :odd_job => {
      visit_job(tab, 11)
      tab.click("Show a solution")
    }
    :spoiling => {
      choose(tab, "The Guild's Commission")
      tab.click("Show a solution")
      press_all(tab, ". w w w w w w w w w")
      expect tab.is_visible("Show me") and tab.is_visible("Pump to here")
    }
    :solved => {
      choose(tab, "The Missing Length")
      click_all(tab, ["Show a solution", "Fast"])
      pump_to_the_end(tab)
      expect tab.is_visible("No stars after a solution.")
    }
  }
}

test "in any window, a step and every button are whole, clear of the rest and fit a finger" {
  set_time_limit(8m)
  tab = if each(true, false) { open_phone(1280, 800) } else { open_plain_page() }
  set_up(tab, each(Crowd.all))

  // The layout is tightest where one of the style sheet's ranges begins.
  var sizes = List<(Int, Int)>(), rng = random.new(1)
  for width in [320, 360, 368, 400, 468, 568, 640, 720, 769, 960, 1280] {
    for height in [400, 479, 480, 720] { sizes.push((width, height)) }
  }

  for _ in 0..12 { sizes.push((rng.between(320, 1000), rng.between(400, 800))) }
  var faulty = List<Text>()
  for (width, height) in sizes {
    tab.resize(width, height)
    found = Set.of(flaws(tab))
    for flaw in found { faulty.push("{width} by {height}: {flaw}") }
  }

  expect faulty.join("; ") == ""
}

test "the smallest window has room for every puzzle's title and brief" {
  set_time_limit(4m)
  tab = open_phone(each(320, 640), 400)
  for docket in book.dockets {
    choose(tab, docket.title)
    tab.click("Show a solution")
    expect (docket.title, flaws(tab).join(", ")) == (docket.title, "")
  }
}

test "in the smallest window, a dialog only has to be scrolled down, and a notice covers no button" {
  set_time_limit(4m)
  tab = open_phone(320, 400)
  visit_job(tab, 999)
  tab.press("w")
  choose(tab, "Always Full")
  for opener in ["Puzzles", "How to play"] {
    touch(tab, opener)
    inside = tab.bounding_boxes(css("dialog button"))
    expect inside.all(fits_a_finger) and are_clear(inside)
    expect is_within(tab.bounding_box(css("dialog")), tab.bounding_box(css("main")))
    expect not tab.overflows_horizontally(css("dialog"))
    touch(tab, "Close")
  }

  press_all(tab, "b b b")
  expect tab.bounding_boxes(css(".toast button")).all(fits_a_finger)
  expect are_clear(tab.bounding_boxes(css("{buttons}, .plan, .toast")))
}
