// Reads back what the page says.
import test_tabs { BrowserTab, css }

// The plan, as in "1 green, A, 2 water". A step's liquid is only a picture, so that's read from
// what a screen reader is told, which has to agree with the count or the letter that shows.
pub fn plan_on(tab: BrowserTab) -> Text {
  var steps = List<Text>()
  for index, shown in tab.texts(css(".plan li")) {
    label = tab.name_of(css(".plan li:nth-child({index + 1}) .step"))
    step = label.replace("Mark after ", "").replace("turn of valve ", "")
    expect shown == (if step.cut(' ') is (count, some(_)) { "×{count}" } else { copy step })
    steps.push(step)
  }

  steps.join(", ")
}

pub fn step_count(tab: BrowserTab) -> Int { tab.count(css(".plan li")) }

pub fn flagged_on(tab: BrowserTab) -> List<Text> { tab.texts(css(".plan li:has(.flag)")) }

// What the page says of the mark, as in "After 5 of 14 strokes". It's empty if there's no look
// ahead.
pub fn mark_on(tab: BrowserTab) -> Text { tab.texts(css(".look-ahead span")).join("") }

// The title, the plan, the strokes, the tanks and the spare pipe, as the page gives them.
pub fn game_on(tab: BrowserTab) -> List<Text> {
  tab.texts(css("h1, .plan li, .tally b, .tap, .spare"))
}

// Each label is like "Coming : 2 red, 1 water".
pub fn read_coming(tab: BrowserTab) -> List<List<Text>> {
  tab.texts(css(".coming")).map(label => {
    batches = label.strip_prefix("Coming : ") else panic("{label} isn't a preview")
    var units = List<Text>()
    for batch in batches.split_text(", ") {
      (count, some(name)) = batch.cut(' ') else continue
      units.grow_by(count.to_int() else panic("{batch} isn't a batch"), name)
    }

    units
  })
}

// The odd jobs that the order book offers to go back to.
pub fn jobs_listed(tab: BrowserTab) -> List<Int> {
  tab.click("Puzzles")
  labels = tab.texts(css(".order-book footer button"))
  tab.click("Close")
  labels.filter_map(label => (try label.strip_prefix("Back to Odd Job ")).to_int())
}

pub fn has_three_stars(tab: BrowserTab) -> Bool {
  expect tab.is_visible("Every order is filled.")
  tab.count(css(".verdict .rating")) == 1 and tab.name_of(css(".verdict .rating")) == "3 stars"
}
