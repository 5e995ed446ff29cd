// Tests of the drags that lay and lift pipe.
import test_tabs { css }
import ./looking { choose, drag_through, open_page, pixel_at }

with test_tabs

test "a quick drag of the wrench lifts the pieces that the pointer skipped" {
  set_time_limit(8m)
  tab = open_page()
  choose(tab, "A Valve of Your Own")
  drag_through(tab, [(5, 5), (5, 7), (0, 7)])
  tab.click("Lift pipe")
  drag_through(tab, [(4, 7), (2, 7)])
  expect tab.texts(css(".spare")) == ["5 spare"]
}

test "a drag lays or lifts the same pipe, however far apart the pointer's reports are" {
  set_time_limit(8m)
  tab = open_page()
  choose(tab, "The Missing Length")
  capped_end = (F32(8), F32(2))
  line = List.filled_by(5, i => (F32(8), F32(3 + i)))
  for stride in [1, 2, 4] {
    reports = line.chunks(stride).map(cells => cells[0])
    for sweep in [reports, reports.reversed()] {
      drag_through(tab, [capped_end] + reports)
      expect tab.texts(css(".spare")) == ["14 spare"]
      tab.press("l")
      drag_through(tab, sweep)
      tab.press("l")
      expect tab.texts(css(".spare")) == ["19 spare"]
    }
  }
}

test "a resting finger doesn't draw pipe from where another one taps" {
  set_time_limit(8m)
  tab = open_page()
  choose(tab, "The Missing Length")
  (resting, tapped) = (pixel_at(tab, 8, 6), pixel_at(tab, 8, 2))
  tab.finger_down(css("canvas"), resting.0, resting.1, finger: 1)
  tab.finger_down(css("canvas"), tapped.0, tapped.1, finger: 2)
  tab.finger_move(css("canvas"), resting.0 + 3, resting.1, finger: 1)
  tab.finger_up(2)
  tab.finger_up(1)
  expect tab.texts(css(".spare")) == ["19 spare"]
}
