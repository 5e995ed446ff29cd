// Tests that a game whose solution was shown earns no stars, across reloads and tabs.
import random
import test_tabs { BrowserTab, css, wait }
import ../test_helpers/open_page { open_plain_page }
import ../test_helpers/play_page { choose, click_all, pump_to_the_end }
import ../test_helpers/read_page { has_three_stars }

with test_tabs

fn open_always_full() -> BrowserTab {
  tab = open_plain_page()
  choose(tab, "Always Full")
  tab
}

fn solve_by_hand(tab: BrowserTab) {
  click_all(tab, ["Add blue", "Add blue", "Flush"])
  pump_to_the_end(tab)
}

fn check_forfeit(tab: BrowserTab) {
  expect not has_three_stars(tab) and tab.is_visible("No stars after a solution.")
  expect tab.stored(:local, "ledger") is none
}

test "a shown solution earns no stars after a reload, but starting over on that visit can" {
  set_time_limit(4m)
  tab = open_always_full()
  tab.click("Show a solution")
  tab.reload()
  pump_to_the_end(tab)
  check_forfeit(tab)

  click_all(tab, ["Start over", "Undo"])
  check_forfeit(tab)

  tab.click("Start over")
  solve_by_hand(tab)
  expect has_three_stars(tab)
}

test "taking the solution back on the visit that showed it doesn't free the game" {
  set_time_limit(4m)
  tab = open_always_full()
  click_all(tab, ["Show a solution", each("Undo", "Start over")])
  tab.reload()
  solve_by_hand(tab)
  check_forfeit(tab)
}

test "a blank game that's forfeit is freed by starting over, which outlasts a reload" {
  set_time_limit(4m)
  tab = open_always_full()
  click_all(tab, ["Show a solution", "Undo"])
  tab.reload()
  tab.click("Start over")
  tab.reload()
  solve_by_hand(tab)
  expect has_three_stars(tab)
}

test "a solution can't be copied into a tab that was already open" {
  set_time_limit(4m)
  (shown, copied) = (open_always_full(), open_always_full())
  shown.click("Show a solution")
  if each(false, true) { click_all(copied, ["Add water", "Start over"]) }
  click_all(copied, ["Add blue", "Add blue", "Flush"])
  if each(false, true) { copied.reload() }
  pump_to_the_end(copied)
  check_forfeit(copied)
}

test "a pump that's running in another tab earns no stars once the solution is shown" {
  set_time_limit(4m)
  (shown, pumping) = (open_always_full(), open_always_full())
  click_all(pumping, ["Add blue", "Add blue", "Flush", "Pump"])
  wait(2s)
  shown.click("Show a solution")
  wait(10s)
  pump_to_the_end(pumping)
  check_forfeit(pumping)
}

test "showing the solution again forfeits an attempt that a later visit has begun" {
  set_time_limit(4m)
  shown = open_always_full()
  shown.click("Show a solution")
  open_always_full().click("Start over")
  shown.click("Show a solution")
  shown.reload()
  pump_to_the_end(shown)
  check_forfeit(shown)
}

// Stars need a Start over on a visit that began after the solution was last shown, and here there's
// no such thing.
test "no mix of reloads, undos, tabs and detours lets a shown solution earn stars" {
  set_time_limit(4m)
  var rng = random.new(each(1..=12))
  tabs = [open_always_full(), open_always_full()]
  var is_later_visit = [false, false]
  if rng.below(2) == 0 { click_all(tabs[1], ["Add blue", "Add blue", "Flush"]) }
  tabs[0].click("Show a solution")
  for _ in 0..40 {
    which = rng.below(2)
    tab = tabs[which]
    match rng.below(12) {
      0 => {
        tab.reload()
        is_later_visit[which] = true
      }
      1 | 2 => if not is_later_visit[which] { tab.click("Start over") }
      3 | 4 => tab.press("ctrl+z")
      5 => tab.press("ctrl+shift+z")
      6 => for title in ["The Siding", "Always Full"] { choose(tab, title) }
      7 => if rng.below(3) == 0 {
        tab.click("Show a solution")
        is_later_visit = [false, false]
      }
      else => {
        for key in ["b", "b", "f", "p"] { tab.press(key) }
        wait(3s * rng.between(1, 4))
      }
    }

    expect tab.stored(:local, "ledger") is none and tab.count(css(".verdict .rating")) == 0
  }

  tab = open_plain_page()
  tab.click("Start over")
  solve_by_hand(tab)
  expect has_three_stars(tab)
}
