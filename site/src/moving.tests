// Tests of moving a step while the plan would otherwise be changing.
import test_tabs { BrowserTab, css, wait }
import ./changing { steps_on }
import ./games { open_plain_page }
import ./marks { press_all }

with test_tabs

test "a step that's held while the pump runs lands where it was put, or goes back" {
  set_time_limit(4m)
  (key, ending) = each(
    ("space", "green, 1 water, 1 blue, 1 violet"),
    ("escape", "green, 1 blue, 1 violet, 1 water"),
  )
  tab = open_plain_page()
  press_all(tab, "r r r o y g g g g g g g g g g g b v w p")
  tab.press_in("Move 1 water", "space")
  press_all(tab, "left left")
  wait(3s)
  tab.press(key)
  expect steps_on(tab).ends_with(ending)

  // The pump carries on.
  wait(20s)
  expect steps_on(tab) == ""
}
