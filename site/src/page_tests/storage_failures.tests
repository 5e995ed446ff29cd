// Tests of a browser that won't save, and of damage to what it has saved.
import test_tabs { BrowserTab, css, in_row, open_blank_tab, role, wait }
import ../page/words
import ../test_helpers/open_page { open_plain_page }
import ../test_helpers/play_page { choose, click_all, lay_three_pieces, pump_to_the_end, visit_job }
import ../test_helpers/read_page { game_on, has_three_stars, plan_on }

with test_tabs

test "if the browser won't save, play goes on, and the page says so once" {
  set_time_limit(4m)
  tab = open_plain_page()
  choose(tab, "Always Full")
  tab.click("Add blue")
  expect tab.count(css(".toast")) == 0

  tab.set_storage_full(true)
  tab.click("Add blue")
  expect tab.count(css(".toast")) == 1 and tab.has_text(css(".toast"), words.cannot_save)
  wait(20s)
  for title in ["The Siding", "Always Full"] { choose(tab, title) }
  expect plan_on(tab) == "2 blue"
  tab.click("Flush")
  pump_to_the_end(tab)
  expect has_three_stars(tab) and tab.count(css(".toast")) == 0
  expect not tab.screen().contains("save")
  tab.click("Puzzles")
  expect tab.count(role(:img, "0 stars")) == 11
}

test "saving begins again when the browser allows it" {
  set_time_limit(4m)
  tab = open_plain_page()
  choose(tab, "The Missing Length")
  tab.set_storage_full(true)
  lay_three_pieces(tab)
  tab.set_storage_full(false)
  tab.press("shift+down")
  tab.reload()
  expect tab.texts(css(".spare")) == ["15 spare"]
}

// Opens "Always Full" from a save whose plan is this much water.
fn open_with_water(units: Int) -> BrowserTab {
  tab = open_plain_page()
  choose(tab, "Always Full")
  tab.click("Add water")
  text = tab.stored(:local, "game/Always Full") else panic("a change is saved")
  tab.store(:local, "game/Always Full", text.replace(`"count":1`, `"count":` + "{units}"))
  tab.reload()
  tab
}

test "a plan that's too long to be read back can be played, and the last save is kept" {
  set_time_limit(8m)
  tab = open_with_water(100_000)
  expect plan_on(tab) == "100000 water" and tab.count(css(".toast")) == 0
  tab.click("Add water")
  expect plan_on(tab) == "100001 water" and tab.has_text(css(".toast"), words.cannot_save)
  tab.reload()
  expect plan_on(tab) == "100000 water"

  // Saving begins again once the plan is short enough.
  for key in ["w", "backspace", "backspace"] { tab.press(key) }
  tab.reload()
  expect plan_on(tab) == "99999 water"
}

// Earns three stars, and leaves work in an odd job and two puzzles, with a solution shown in one.
fn play_a_while(tab: BrowserTab) {
  wait(1s)
  choose(tab, "Always Full")
  click_all(tab, ["Add blue", "Add blue", "Flush", "Fast"])
  pump_to_the_end(tab)
  visit_job(tab, 2)
  tab.click("Add water")
  choose(tab, "The Siding")
  tab.click("Show a solution")
  choose(tab, "The Missing Length")
  lay_three_pieces(tab)
}

const entrances: List<(Text, Text)> = [
  ("game/Always Full", css(".docket", showing: "Always Full")),
  ("game/The Siding", css(".docket", showing: "The Siding")),
  ("game/Odd Job 2", "Back to Odd Job 2"),
  ("game/The Missing Length", css(".docket", showing: "The Missing Length")),
]

fn game_behind(tab: BrowserTab, entrance: Str) -> List<Text> {
  click_all(tab, ["Puzzles", entrance])
  game_on(tab)
}

fn damage(text: Str) -> List<Text> {
  [
    "",
    text[..text.size / 2],
    "null",
    "[".repeat(100_000),
    "Odd Job 9223372036854775807",
    text.replace("3", "7"),
    text.replace(":1", ":9007199254740993"),
    text.replace(`"count":`, `"count":99999`),
    text.replace("red", "blue"),
  ]
}

test "no damage to anything that's saved stops the page, or costs another game or the stars" {
  set_time_limit(8m)
  tab = open_plain_page()
  play_a_while(tab)
  games = entrances.map(((_, entrance)) => game_behind(tab, entrance))
  keys = tab.stored_keys(:local)
  sound = keys.map(key => tab.stored(:local, key) else "")
  way = each(0..damage("").size)
  for which, key in keys {
    for i, other in keys { tab.store(:local, other, sound[i], is_heard: false) }
    tab.store(:local, key, damage(sound[which])[way], is_heard: false)

    // The page opens on the damaged game, if it's a game that's damaged.
    tab.store(:session, "last open", key.strip_prefix("game/"))
    tab.reload()
    wait(1s)
    tab.click("Puzzles")
    expect (key, tab.name_of(in_row("1. Always Full", css(".rating")))) == (key, "3 stars")
    tab.click("Visit the open works")
    for i, (own_key, entrance) in entrances {
      if own_key != key { expect (key, game_behind(tab, entrance)) == (key, games[i]) }
    }
  }
}

test "stars from before there was a second copy get one, and a damaged copy is mended" {
  set_time_limit(4m)
  tab = open_blank_tab()
  tab.store(:local, "ledger", `{"stars":{"The Siding":2}}`)
  tab.visit("/")
  for key in ["ledger", "spare ledger", "ledger"] {
    tab.store(:local, key, "?", is_heard: false)
    tab.reload()
  }

  tab.click("Puzzles")
  expect tab.name_of(in_row("9. The Siding", css(".rating"))) == "2 stars"
}
