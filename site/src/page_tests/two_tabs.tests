// Tests of two tabs that share what's saved.
import test_tabs { css, wait }
import ../test_helpers/open_page { open_plain_page }
import ../test_helpers/play_page { choose, click_all, lay_three_pieces }
import ../test_helpers/read_page { game_on, plan_on }

with test_tabs

test "two tabs keep each other's games, and damage to one game costs no other" {
  set_time_limit(4m)
  (first, second) = (open_plain_page(), open_plain_page())
  choose(first, "Always Full")
  click_all(first, ["Add blue", "Add blue"])
  choose(second, "The Missing Length")
  lay_three_pieces(second)
  for tab in [first, second] { tab.close() }

  tab = open_plain_page()
  expect tab.texts(css("h1, .spare")) == ["The Missing Length", "16 spare"]
  choose(tab, "Always Full")
  expect plan_on(tab) == "2 blue"

  tab.store(:local, "game/Always Full", `{"shift":`)
  tab.reload()
  expect game_on(tab) == ["Always Full", "0 strokes", "", "2"]
  choose(tab, "The Missing Length")
  expect tab.texts(css(".spare")) == ["16 spare"]
}

test "a tab that's reloaded keeps to its own game, and a new one opens on the last that was played" {
  set_time_limit(4m)
  (first, second) = (open_plain_page(), open_plain_page())
  choose(first, "Always Full")
  choose(second, "The Siding")
  first.reload()
  expect first.texts(css("h1")) == ["Always Full"]
  second.click("Add water")
  expect open_plain_page().texts(css("h1")) == ["The Siding"]
}

test "the later change to a game is kept, and leaving or reloading the other tab is no change" {
  set_time_limit(4m)
  (first, second) = (open_plain_page(), open_plain_page())
  for tab in [first, second] { choose(tab, "Always Full") }
  click_all(first, ["Add blue", "Add blue"])
  click_all(second, ["Add water", "Add water", "Add water"])
  if each(false, true) {
    first.reload()
  } else {
    for title in ["The Siding", "Always Full"] { choose(first, title) }
  }

  expect plan_on(first) == "3 water" and first.is_disabled("Undo")
  expect plan_on(open_plain_page()) == "3 water"
}

test "pumping is a change too, even in a tab that's behind" {
  set_time_limit(4m)
  (first, second) = (open_plain_page(), open_plain_page())
  for tab in [first, second] { choose(tab, "Always Full") }
  first.click("Add blue")
  click_all(second, ["Add water", "Add water"])
  first.click("Pump")
  wait(2s)
  expect game_on(open_plain_page()) == ["Always Full", "1 stroke", "", "1"]
}

test "a foreman or a pump that was left running gives way to what's done in another tab" {
  set_time_limit(4m)
  left = open_plain_page()
  if each(false, true) {
    choose(left, "Always Full")
    click_all(left, ["Flush", "Pump"])
  }

  wait(1s)
  is_hidden = each(false, true)
  if is_hidden { left.hide() }
  played = open_plain_page()
  wait(1s)
  click_all(played, ["Add blue", "Add blue"])
  game = game_on(played)
  if is_hidden { left.show() }
  wait(3s)
  expect game_on(left) == game and left.is_visible("Pump")
  expect game_on(open_plain_page()) == game
}

test "a foreman in another tab doesn't make the open works the last that was open" {
  set_time_limit(4m)
  (watched, played) = (open_plain_page(), open_plain_page())
  choose(played, "Always Full")
  wait(3s)
  expect watched.is_visible("Pause") and open_plain_page().texts(css("h1")) == ["Always Full"]
}
