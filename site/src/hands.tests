// Tests of the drags that lay and lift pipe.
import test_tabs { css }
import ./looking { choose, drag_through, open_page }

with test_tabs

test "a quick drag of the wrench lifts the pieces that the pointer skipped" {
  set_time_limit(8m)
  tab = open_page()
  choose(tab, "A Valve of Your Own")
  drag_through(tab, [(5, 5), (5, 7), (0, 7)])
  tab.click("Lift pipe")
  drag_through(tab, [(4, 7), (2, 7)])
  expect tab.texts(css(".spare")) == ["5 spare"]
}
