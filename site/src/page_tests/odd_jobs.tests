// Tests of which odd jobs are kept, and which of them the order book lists.
import random
import test_tabs { BrowserTab, css }
import ../test_helpers/open_page { open_plain_page }
import ../test_helpers/play_page { choose, click_all, pump_to_the_end, visit_job }
import ../test_helpers/read_page { jobs_listed, plan_on, step_count }

with test_tabs

test "the ten odd jobs that were last played are kept, and only looking at one drops none" {
  set_time_limit(4m)
  tab = open_plain_page()
  for number in [1, 2, 3, 4, 5, 6, 7, 8, 9, 10, 1, 11, 12] {
    visit_job(tab, number)
    tab.click("Add water")
  }

  visit_job(tab, 13)
  expect tab.texts(css("h1")) == ["Odd Job 13"]
  expect jobs_listed(tab) == [1, 4, 5, 6, 7, 8, 9, 10, 11, 12]
  click_all(tab, ["Puzzles", "Back to Odd Job 1"])
  expect plan_on(tab) == "2 water"
  choose(tab, "Always Full")
  expect jobs_listed(tab) == [1, 4, 5, 6, 7, 8, 9, 10, 11, 12]
  visit_job(tab, 2)
  expect step_count(tab) == 0
}

test "an older job from this visit is saved again when the player goes back to it" {
  set_time_limit(4m)
  tab = open_plain_page()
  visit_job(tab, 1000)
  click_all(tab, ["Add water", "Add water"])
  while jobs_listed(tab).size <= 10 { click_all(tab, ["Puzzles", "Take an odd job", "Add water"]) }
  expect tab.stored(:local, "game/Odd Job 1000") is none

  click_all(tab, ["Puzzles", "Back to Odd Job 1000"])
  tab.reload()
  expect tab.texts(css("h1")) == ["Odd Job 1000"] and plan_on(tab) == "2 water"
}

// Takes this many different odd jobs, adds two water in each, and returns their titles.
fn play_jobs(tab: BrowserTab, count: Int) -> List<Text> {
  var titles = List<Text>()
  while titles.size < count {
    click_all(tab, ["Puzzles", "Take an odd job"])
    title = tab.texts(css("h1"))[0]
    if titles.has(title) { continue }
    click_all(tab, ["Add water", "Add water"])
    titles.push(title)
  }

  titles
}

test "going back to the eleventh job keeps it, and the ten that were played since" {
  set_time_limit(4m)
  tab = open_plain_page()
  titles = play_jobs(tab, 11)
  click_all(tab, ["Puzzles", "Back to {titles[0]}"])
  tab.reload()
  expect tab.texts(css("h1")) == [titles[0]] and plan_on(tab) == "2 water"
  expect jobs_listed(tab).size == 10
  for title in titles[1..] {
    click_all(tab, ["Puzzles", "Back to {title}"])
    expect plan_on(tab) == "2 water"
  }
}

fn saved_games(tab: BrowserTab) -> Map<Text, Text> {
  Map.of(
    tab.stored_keys(:local).filter(key => key.starts_with("game/")),
    key => (key, tab.stored(:local, key) else ""),
  )
}

test "in any mix of playing and looking, only playing drops a job, and never one of the last ten" {
  set_time_limit(8m)
  var rng = random.new(each(1..=3))
  tab = open_plain_page()
  var played = play_jobs(tab, 14)
  for turn in 0..40 {
    before = saved_games(tab)
    deed = rng.below(8)
    match deed {
      0 => tab.press("w")
      1 => for key in [",", ",", ".", "escape"] { tab.press(key) }
      2 => click_all(tab, ["Puzzles", "Take an odd job"])

      // A reload forgets the jobs that aren't saved, so it only comes late.
      3 if turn > 25 => tab.reload()
      else => {
        numbers = jobs_listed(tab)
        click_all(tab, ["Puzzles", "Back to Odd Job {numbers[rng.below(numbers.size)]}"])
      }
    }

    (title, after) = (tab.texts(css("h1"))[0], saved_games(tab))
    if deed == 0 {
      played = played.filter(other => other != title) + [title]
    } else {
      for key, text in before { expect (key, after.get(key) == text) == (key, true) }
    }

    for job in played[played.size - 10..] { expect (job, after.has("game/{job}")) == (job, true) }
    expect step_count(tab) == 0 or after.has("game/{title}")
  }

  // The jobs that were only looked at don't pile up.
  _ = play_jobs(tab, 1)
  expect saved_games(tab).count((key, _) => key.contains("Odd Job")) == 10
}

test "a job counts as played even if that change can't be saved" {
  set_time_limit(8m)
  tab = open_plain_page()
  titles = play_jobs(tab, 10)
  key = "game/{titles[0]}"
  tab.store(:local, key, saved_games(tab)[key].replace(`"count":2`, `"count":100000`))
  click_all(tab, ["Puzzles", "Back to {titles[0]}", "Add water"])
  expect plan_on(tab) == "100001 water"
  _ = play_jobs(tab, 1)
  expect saved_games(tab).has(key) and not saved_games(tab).has("game/{titles[1]}")
}

test "the order book lists the saved jobs that are unfinished, whichever tab played them" {
  set_time_limit(4m)
  (tab, other) = (open_plain_page(), open_plain_page())
  choose(other, "Always Full")
  visit_job(tab, 69)
  expect tab.is_visible("Par 24")
  click_all(tab, ["Show a solution", "Fast"])
  expect jobs_listed(other) == [69]
  pump_to_the_end(tab)
  visit_job(tab, 1)
  click_all(tab, ["Add water", "Undo"])
  visit_job(tab, 2)
  tab.click("Add water")
  pump_to_the_end(tab)
  expect jobs_listed(other) == [2] and jobs_listed(tab).is_empty()
}

test "damage to the list of odd jobs loses none of them" {
  set_time_limit(4m)
  tab = open_plain_page()
  for number in 1..=9 {
    visit_job(tab, number)
    tab.click("Add water")
  }

  tab.store(
    :local,
    "odd jobs",
    each("[9,", "[9,9,9,9,9,9,9,9,9,9,1]", "[20,21,22,-1,0,5,4,3,2,6,1]"),
  )
  visit_job(tab, 10)
  tab.click("Add water")
  visit_job(tab, 11)
  expect jobs_listed(tab) == [1, 2, 3, 4, 5, 6, 7, 8, 9, 10]
}

test "a job that was started over is listed for as long as that can be undone" {
  set_time_limit(4m)
  tab = open_plain_page()
  click_all(tab, ["Puzzles", "Take an odd job", "Add water", "Start over"])
  titles = tab.texts(css("h1"))
  choose(tab, "Always Full")
  expect jobs_listed(tab).map(number => "Odd Job {number}") == titles
  tab.reload()
  expect jobs_listed(tab).is_empty()
}
