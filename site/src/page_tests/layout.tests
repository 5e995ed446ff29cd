// Tests that the page fits its window.
import random
import test_tabs { BoundingBox, BrowserTab, css, role, wait }
import ../puzzles/book
import ../test_helpers/boxes { are_clear, is_above, is_in_strip, is_left_of, is_within }
import ../test_helpers/canvas { pixel_at }
import ../test_helpers/open_page { open_gpu_page, open_phone, open_plain_page }
import ../test_helpers/play_page { choose, click_all, press_all, pump_to_the_end, visit_job }
import ../test_helpers/read_page { has_three_stars, plan_on, step_count }

with test_tabs

// ## The windows

// Phones that are upright and on their sides, and then larger windows.
const common_windows: List<(Int, Int)> = [
  (320, 640), (360, 700), (390, 800), (430, 900), (568, 320), (667, 375), (740, 360), (500, 700),
  (700, 900), (960, 600), (960, 700), (1280, 800), (1400, 900),
]

// The layout is tightest where one of the style sheet's ranges begins. A dozen more are at random.
fn tight_windows() -> List<(Int, Int)> {
  var windows = List<(Int, Int)>(), rng = random.new(1)
  for width in [320, 360, 368, 400, 468, 568, 640, 720, 769, 960, 1280] {
    for height in [400, 479, 480, 720] { windows.push((width, height)) }
  }

  for _ in 0..12 {
    windows.push((rng.between(320, 1000), rng.between(400, 800)))
  }

  windows
}

// ## What it is to fit

const rounding = 0.5
const buttons = ".tools button, .desk > :not(.plan) :is(button, label)"

fn fits_a_finger(button: BoundingBox) -> Bool { min(button.width, button.height) >= 24.0 }

// What's wrong with the page in its window. The desk's parts get no slack, unless it's asked for.
fn flaws(tab: BrowserTab, desk_slack: F64 = 0.0) -> List<Text> {
  window = tab.bounding_box(css("main"))
  parts =
    tab.bounding_boxes(css("{buttons}, h1, .masthead p, .stage, .plan, .verdict p:not(:empty)"))
  on_desk = tab.bounding_boxes(css(".plan, .verdict > *, .taps > *, .marks > *, .switch > *"))
  var found = List<Text>()
  if not parts.all(part => is_within(part, window, rounding)) { found.push("off the screen") }
  if parts.any(part => min(part.width, part.height) <= rounding) { found.push("squeezed away") }
  if not are_clear(parts, rounding) { found.push("an overlap") }
  if not (on_desk.all(part => is_within(part, window)) and are_clear(on_desk, desk_slack)) {
    found.push("a crowded desk")
  }

  if not tab.bounding_boxes(css(buttons)).all(fits_a_finger) { found.push("a small button") }
  if tab.overflows_horizontally(css("{buttons}, .desk, .masthead")) { found.push("cut off") }
  if tab.bounding_box(css(".stage")).height < 120.0 { found.push("no room for the works") }
  found + flaws_of_taps(tab) + flaws_of_strip(tab)
}

// The liquids, Flush and Repeat share a row.
fn flaws_of_taps(tab: BrowserTab) -> List<Text> {
  (row, taps) = (tab.bounding_box(css(".taps")), tab.bounding_boxes(css(".taps button")))
  var found = List<Text>()
  if not taps.all(button => is_within(button, row, rounding)) { found.push("too many taps") }
  for index, liquid in taps[..taps.size - 2] {
    contents = tab.bounding_boxes(css(".tap:nth-child({index + 1}) > *"))
    if not contents.all(part => is_within(part, liquid)) { found.push("a tap overflows") }
  }

  found
}

fn flaws_of_strip(tab: BrowserTab) -> List<Text> {
  var found = List<Text>()
  if step_count(tab) == 0 { return found }

  // The strip scrolls sideways.
  strip = tab.bounding_box(css(".plan"))
  steps = tab.bounding_boxes(css(".plan li")).map(step => BoundingBox { ..step, x: strip.x })
  if not steps.all(step => is_within(step, strip, rounding)) { found.push("a step is cut off") }

  on_steps = tab.bounding_boxes(css(".plan li:nth-child(-n + 3) button"))
  if not (on_steps.all(fits_a_finger) and are_clear(on_steps, rounding)) {
    found.push("a step's buttons")
  }

  found
}

fn check_fits(tab: BrowserTab, windows: [(Int, Int)], desk_slack: F64 = 0.0) {
  var faulty = List<Text>()
  for (width, height) in windows {
    tab.resize(width, height)
    for flaw in flaws(tab, desk_slack) { faulty.push("{width} by {height}: {flaw}") }
  }

  expect faulty.join("; ") == ""
}

// ## What the page has to show

// The desk and the masthead have the most to show in the first four.
type Scene =
  | open_works
  | odd_job
  | spoiling
  | solved
  | foreman_at_work
  | marked
  | new_odd_job
  | one_short

fn set_up(tab: BrowserTab, scene: Scene) {
  match scene {
    // The widest step, with a flag and a mark, and the foreman's switch.
    :open_works => {
      tab.press("w")
      saved = tab.stored(:local, "game/Open Works") else panic("a change is saved")
      tab.store(:local, "game/Open Works", saved.replace(`"count":1`, `"count":100000`))
      tab.reload()

      // This lays a dead end, and turns into it at the start of the plan.
      tab.focus(css("canvas"))
      press_all(tab, "left up shift+right left . enter")
      expect tab.is_visible("Show me") and tab.is_visible("Pump to here")
    }
    :odd_job => {
      visit_job(tab, 11)
      tab.click("Show a solution")
    }
    :spoiling => {
      choose(tab, "The Guild's Commission")
      tab.click("Show a solution")
      press_all(tab, ". w w w w w w w w w")
      expect tab.is_visible("Show me") and tab.is_visible("Pump to here")
    }
    :solved => {
      choose(tab, "The Missing Length")
      click_all(tab, ["Show a solution", "Fast"])
      pump_to_the_end(tab)
      expect tab.is_visible("No stars after a solution.")
    }
    :foreman_at_work => expect tab.is_visible("Pause")
    :marked => click_all(tab, ["Add red", "Later"])
    :new_odd_job => visit_job(tab, 11)
    :one_short => plan_one_short(tab)
  }
}

// This leaves a mark and a fault.
fn plan_one_short(tab: BrowserTab) {
  choose(tab, "The Guild's Commission")
  click_all(tab, ["Show a solution", "Shorten 4 water", "Show me"])
}

// ## The desk and the masthead

test "in any window, a step and every button are whole, clear of the rest and fit a finger" {
  set_time_limit(8m)
  tab = if each(true, false) { open_phone(1280, 800) } else { open_plain_page() }
  set_up(tab, each(Scene.open_works, :odd_job, :spoiling, :solved))
  check_fits(tab, tight_windows(), desk_slack: rounding)
}

test "whatever it shows, the page fits the common windows, even on a phone that's on its side" {
  set_time_limit(8m)
  tab = open_plain_page()
  scene = each(Scene.all)
  set_up(tab, scene)
  if scene is :foreman_at_work | :new_odd_job { expect tab.count(css(".tap")) == 7 }
  for window in common_windows {
    check_fits(tab, [window])

    // In these windows, even the empty end of the taps' row is clear.
    expect (window, are_clear(tab.bounding_boxes(css(".taps, .marks > *, .switch > *"))))
      == (window, true)
  }
}

test "neither a mark nor a fault moves the works" {
  set_time_limit(4m)
  tab = open_plain_page()
  choose(tab, "The Guild's Commission")
  for (width, height) in common_windows {
    tab.resize(width, height)
    tab.click("Start over")
    canvas = tab.bounding_box(css("canvas"))
    plan_one_short(tab)
    expect (width, tab.bounding_box(css("canvas"))) == (width, canvas)
  }
}

// Lays the pipe for "The Missing Length", and makes its plan.
fn type_solution(tab: BrowserTab) {
  tab.focus(css("canvas"))
  for _ in 0..2 { tab.press("left") }
  for (key, times) in [("down", 2), ("left", 3), ("up", 2), ("left", 3), ("down", 4), ("left", 2)] {
    for _ in 0..times { tab.press("shift+{key}") }
  }

  for key in ["o", "o", "y", "r", "f"] { tab.press(key) }
}

test "on a phone, the verdict is under the taps and beside the switch at every stage of a game" {
  set_time_limit(4m)
  tab = open_plain_page()
  (width, height) = each((360, 700), (390, 800))
  tab.resize(width, height)
  choose(tab, "The Missing Length")
  tab.click("Fast")
  for (deed, shown) in [
    ("Start over", "The open pipe reaches no vat."),
    ("by hand", "This plan fills every order."),
    ("Pump", role(:img, "3 stars")),
    ("Show a solution", "This plan fills every order."),
    ("Pump", "No stars after a solution."),
  ] {
    if deed == "by hand" { type_solution(tab) } else { tab.click(deed) }
    wait(10s)
    expect tab.is_visible(shown) and flaws(tab).join(", ") == ""
    (taps, switch) = (tab.bounding_box(css(".taps")), tab.bounding_box(css(".switch")))
    for part in tab.bounding_boxes(css(".verdict > *")) {
      expect is_above(taps, part) and is_left_of(part, switch)
    }
  }
}

test "the smallest window has room for every puzzle's title and brief" {
  set_time_limit(4m)
  tab = open_phone(each(320, 640), 400)
  for docket in book.dockets {
    choose(tab, docket.title)
    tab.click("Show a solution")
    expect (docket.title, flaws(tab).join(", ")) == (docket.title, "")
  }
}

test "in the smallest window, a dialog only has to be scrolled down, and a notice covers no button" {
  set_time_limit(4m)
  tab = open_phone(320, 400)
  visit_job(tab, 999)
  tab.press("w")
  choose(tab, "Always Full")
  for opener in ["Puzzles", "How to play"] {
    touch(tab, opener)
    inside = tab.bounding_boxes(css("dialog button"))
    expect inside.all(fits_a_finger) and are_clear(inside, rounding)
    expect is_within(tab.bounding_box(css("dialog")), tab.bounding_box(css("main")), rounding)
    expect not tab.overflows_horizontally(css("dialog"))
    touch(tab, "Close")
  }

  press_all(tab, "b b b")
  expect tab.bounding_boxes(css(".toast button")).all(fits_a_finger)
  expect are_clear(tab.bounding_boxes(css("{buttons}, .plan, .toast")), rounding)
}

// ## The works

test "in the common windows, every caption lies between the canvas's edge and its row of tokens" {
  set_time_limit(8m)
  tab = open_gpu_page()
  choose(tab, each("Always Full", "The Guild's Commission"))
  for (width, height) in common_windows {
    tab.resize(width, height)
    wait(250ms)
    (canvas, (across, down)) = (tab.bounding_box(css("canvas")), pixel_at(tab, -5.95, 4))
    for caption in tab.bounding_boxes(css(".caption")) {
      room = if canvas.height > canvas.width {
        BoundingBox { ..caption, y: canvas.y, height: down }
      } else {
        BoundingBox { ..caption, x: canvas.x, width: across }
      }

      expect (width, height, is_within(caption, room)) == (width, height, true)
    }
  }
}

// ## Playing by touch

// A test's tap would scroll to a button that a finger can't get to.
fn touch(tab: BrowserTab, label: Str) {
  expect (label, is_within(tab.bounding_box(label), tab.bounding_box(css("main")), rounding))
    == (label, true)
  tab.tap(label)
}

test "in a small window, a puzzle is planned and pumped by touch alone" {
  set_time_limit(4m)
  (width, height) = each((360, 400), (320, 460))
  tab = open_phone(width, height)
  touch(tab, "Puzzles")
  tab.tap(css(".docket", showing: "Always Full"))
  for label in ["Add blue", "Add blue", "Flush"] { touch(tab, label) }
  expect is_in_strip(tab, css(".plan li:first-child")) and plan_on(tab) == "2 blue, 12 water"
  touch(tab, "Pump")
  while tab.is_visible("Pause") { wait(1s) }
  expect has_three_stars(tab)
}

test "in a small window, a tap on each of the seven liquids adds that liquid" {
  set_time_limit(4m)
  (width, height) = each((412, 450), (320, 400))
  tab = open_phone(width, height)
  liquids = ["water", "red", "orange", "yellow", "green", "blue", "violet"]
  for liquid in liquids {
    expect tab.bounding_box("Add {liquid}").width >= 24.0
    touch(tab, "Add {liquid}")
  }

  expect plan_on(tab) == liquids.map(liquid => "1 {liquid}").join(", ")
}
