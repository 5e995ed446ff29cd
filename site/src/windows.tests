// Tests that the page can be used in any window of at least 320 by 400.
import test_tabs { BoundingBox, BrowserTab, css, open_blank_tab, wait }
import ./changing { steps_on }
import ./marks { is_in_strip }
import ./saving { has_three_stars }

with test_tabs

fn open_phone(width: Int, height: Int) -> BrowserTab {
  tab = open_blank_tab()
  tab.add_touch_screen()
  tab.resize(width, height)
  tab.set_frame_rate(4)
  tab.visit("/")
  tab
}

fn is_within(inner: BoundingBox, outer: BoundingBox) -> Bool {
  outer.x <= inner.x + 0.5
    and inner.x + inner.width <= outer.x + outer.width + 0.5
    and outer.y <= inner.y + 0.5
    and inner.y + inner.height <= outer.y + outer.height + 0.5
}

// A test's tap would scroll to a button that a finger can't get to.
fn touch(tab: BrowserTab, label: Str) {
  expect (label, is_within(tab.bounding_box(label), tab.bounding_box(css("main")))) == (label, true)
  tab.tap(label)
}

test "in a small window, a puzzle is planned and pumped by touch alone" {
  set_time_limit(4m)
  (width, height) = each((360, 400), (320, 460))
  tab = open_phone(width, height)
  touch(tab, "Puzzles")
  tab.tap(css(".docket", showing: "Always Full"))
  for label in ["Add blue", "Add blue", "Flush"] { touch(tab, label) }
  expect is_in_strip(tab, css(".plan li:first-child")) and steps_on(tab) == "2 blue, 12 water"
  touch(tab, "Pump")
  wait(10s)
  expect has_three_stars(tab)
}

test "in a small window, a tap on each of the seven liquids adds that liquid" {
  set_time_limit(4m)
  (width, height) = each((412, 450), (320, 400))
  tab = open_phone(width, height)
  liquids = ["water", "red", "orange", "yellow", "green", "blue", "violet"]
  for liquid in liquids {
    expect tab.bounding_box("Add {liquid}").width >= 24.0
    touch(tab, "Add {liquid}")
  }

  expect steps_on(tab) == liquids.map(liquid => "1 {liquid}").join(", ")
}
