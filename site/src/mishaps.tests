// Tests of a browser that won't save, and of damage to what it has saved.
import test_tabs { css, role, wait }
import ./games { open_plain_page }
import ./looking { choose, click_all }
import ./page/words
import ./saving { has_three_stars, lay_three_pieces, plan_on, pump_to_the_end }

with test_tabs

test "if the browser won't save, play goes on, and the page says so once" {
  set_time_limit(4m)
  tab = open_plain_page()
  choose(tab, "Always Full")
  tab.click("Add blue")
  expect tab.count(css(".toast")) == 0

  tab.set_storage_full(true)
  tab.click("Add blue")
  expect tab.count(css(".toast")) == 1 and tab.has_text(css(".toast"), words.cannot_save)
  wait(20s)
  for title in ["The Siding", "Always Full"] { choose(tab, title) }
  expect plan_on(tab) == ["×2"]
  tab.click("Flush")
  pump_to_the_end(tab)
  expect has_three_stars(tab) and tab.count(css(".toast")) == 0
  expect not tab.screen().contains("save")
  tab.click("Puzzles")
  expect tab.count(role(:img, "0 stars")) == 11
}

test "saving begins again when the browser allows it" {
  set_time_limit(4m)
  tab = open_plain_page()
  choose(tab, "The Missing Length")
  tab.set_storage_full(true)
  lay_three_pieces(tab)
  tab.set_storage_full(false)
  tab.press("shift+down")
  tab.reload()
  expect tab.texts(css(".spare")) == ["15 spare"]
}
