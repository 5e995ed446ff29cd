// Tests of the stars that a puzzle earns, and of keeping the best.
import test_tabs { css, in_row, open_blank_tab, role, wait }
import ../test_helpers/open_page { open_plain_page }
import ../test_helpers/play_page { choose, click_all }

with test_tabs

test "stars are kept after a reload, and a solution that's been shown earns none" {
  set_time_limit(4m)
  tab = open_plain_page()
  choose(tab, "Always Full")
  click_all(tab, ["Add water", "Add blue", "Add blue", "Flush", "Pump"])
  wait(15s)
  choose(tab, "The Siding")
  click_all(tab, ["Show a solution", "Fast", "Pump"])
  wait(15s)
  expect tab.is_visible("Every order is filled.")

  tab.reload()
  tab.click("Puzzles")
  expect tab.count(role(:img, "2 stars")) == 1 and tab.count(role(:img, "0 stars")) == 11
}

test "a solution that's copied by hand after starting over earns no stars" {
  set_time_limit(4m)
  tab = open_plain_page()
  choose(tab, "Always Full")
  click_all(tab, ["Show a solution", "Start over", "Add blue", "Add blue", "Flush", "Fast", "Pump"])
  wait(6s)
  expect tab.is_visible("Every order is filled.") and tab.stored(:local, "ledger") is none
}

test "no detour makes the page forget a solution, which costs only its own puzzle's stars" {
  set_time_limit(4m)
  tab = open_plain_page()
  shown = each("Always Full", "The Siding")
  choose(tab, shown)
  click_all(tab, ["Show a solution", each("Undo", "Start over")])
  click_all(
    tab,
    each<List<Str>>([], ["Puzzles", "Take an odd job"], ["Puzzles", "Visit the open works"]),
  )
  choose(tab, "Always Full")
  click_all(tab, ["Add blue", "Add blue", "Flush", "Fast", "Pump"])
  wait(6s)
  is_forfeit = shown == "Always Full"
  expect tab.is_visible("Every order is filled.")
  expect (tab.stored(:local, "ledger") is none) == is_forfeit
  expect tab.is_visible("No stars after a solution.") == is_forfeit
}

test "a puzzle keeps its best stars, whichever tab earned them" {
  set_time_limit(4m)
  (first, second) = (open_plain_page(), open_plain_page())
  for tab in [first, second] {
    choose(tab, "Always Full")
    tab.click("Fast")
  }

  // Par is 14 strokes, and each unit of water ahead of the blue adds one.
  for (tab, wasted, earned, best) in [
    (first, 4, "1 star", "1 star"),
    (second, 0, "3 stars", "3 stars"),
    (first, 3, "2 stars", "3 stars"),
  ] {
    tab.click("Start over")
    for _ in 0..wasted { tab.click("Add water") }
    click_all(tab, ["Add blue", "Add blue", "Flush", "Pump"])
    wait(6s)
    expect tab.name_of(css(".verdict .rating")) == earned
    tab.click("Puzzles")
    expect tab.name_of(in_row("1. Always Full", css(".rating"))) == best
    tab.click("Close")
  }
}

test "a tab that hasn't heard of a better result doesn't save over it" {
  set_time_limit(4m)
  tab = open_plain_page()
  choose(tab, "Always Full")
  tab.store(:local, "ledger", `{"stars":{"Always Full":3}}`, is_heard: false)
  click_all(tab, ["Add water", "Add blue", "Add blue", "Flush", "Fast", "Pump"])
  wait(6s)
  expect tab.name_of(css(".verdict .rating")) == "2 stars"
  expect tab.stored(:local, "ledger") == `{"stars":{"Always Full":3}}`
}

test "stars that an earlier visit saved are read back" {
  set_time_limit(4m)
  tab = open_blank_tab()
  tab.store(:local, "ledger", `{"stars":{"The Siding":2}}`)
  tab.visit("/")
  tab.click("Puzzles")
  expect tab.name_of(in_row("9. The Siding", css(".rating"))) == "2 stars"
}
