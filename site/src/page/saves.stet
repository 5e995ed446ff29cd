// The games that the browser keeps. Each has its own key, so that damage to one costs no other,
// and tabs that play different games never write over each other.
import json
import widgets/toasts
import ../puzzles/place { Place }
import ../puzzles/puzzle { Puzzle }
import ../puzzles/saved_game { SavedGame }
import ../rules/shift { Shift }
import ./words

const game_prefix = "game/"
const last_open_key = "last open"

// The text of each game, as this tab last read or wrote it.
var known = Map<Place, Text>()
var has_warned = false

fn key_of(place: Place) -> Text { "{game_prefix}{place.label()}" }

fn write(key: Str, text: Str) -> ignorable Bool {
  is_written = Storage.set(:local, key, text)
  if not is_written { warn_once() }
  is_written
}

pub fn warn_once() {
  if not replace(edit @has_warned, true) {
    toasts.show(words.cannot_save, kind: :warning, duration: 15s)
  }
}

// A tab that's reloaded keeps to its own game, whatever other tabs have opened since.
pub fn last_open() -> Place {
  label = Storage.get(:session, last_open_key) else Storage.get(:local, last_open_key) else ""
  Place.from_label(label) else :open_works
}

pub fn set_last_open(place: Place) {
  _ = Storage.set(:session, last_open_key, place.label())
  write(last_open_key, place.label())
}

pub fn has(place: Place) -> Bool { Storage.get(:local, key_of(place)) is not none }

// What's saved of a game, unless this tab has had it already.
fn news_of(place: Place) -> Text? {
  text = try Storage.get(:local, key_of(place))
  if @known.get(place) == text { none } else { text }
}

pub fn take_news(place: Place, puzzle: Puzzle) -> SavedGame? {
  text = try news_of(place)
  @known[place] = text
  saved_game.read(text, puzzle)
}

// A game that a reload would take for damage mustn't replace the last one that was saved.
pub fn store_game(place: Place, puzzle: Puzzle, game: SavedGame) {
  if not saved_game.fits(game, puzzle) { return warn_once() }
  text = saved_game.write(game)
  if not write(key_of(place), text) { return }
  @known[place] = text
  if place is :odd_job(number) { list_job(number) }
}

// ## Odd jobs

const jobs_to_keep = 10

// The numbers of the jobs that are saved, from the one that was last played.
const jobs_key = "odd jobs"

fn listed_jobs() -> List<Int> {
  json.try_decode<List<Int>>(Storage.get(:local, jobs_key) else "") else []
}

// Until it's played, a job that's new to the list comes last.
fn list_job(number: Int) {
  listed = listed_jobs()
  if not listed.has(number) { write(jobs_key, json.encode(listed + [number])) }
}

// Puts a job that has a save first in the list, and drops those that are then past the tenth. A job
// is dropped in no other way, so losing the list loses none.
pub fn count_as_played(place: Place) {
  :odd_job(number) = place else return
  listed = listed_jobs()
  if listed.first() == number or not has(place) { return }
  saved = saved_jobs()
  var jobs: List<Int> = [number]
  for other in listed {
    if jobs.has(other) or not saved.has(other) { continue }
    if jobs.size < jobs_to_keep {
      jobs.push(other)
    } else {
      _ = Storage.set(:local, key_of(:odd_job(other)), none)
    }
  }

  write(jobs_key, json.encode(jobs))
}

fn saved_jobs() -> List<Int> {
  Storage.keys(:local).filter_map(key => {
    :odd_job(number) = try Place.from_label(try key.strip_prefix(game_prefix)) else return none
    some(number)
  })
}

// The number and the shift of each saved job that this tab hasn't had yet.
pub fn news_of_jobs() -> List<(Int, Shift)> {
  saved_jobs().filter_map(number => {
    some((number, try saved_game.peek(try news_of(:odd_job(number)))))
  })
}

// ## Solutions that were shown

// Each puzzle's showings are counted apart from its game, which another tab may write over.
const showings_prefix = "showings/"

var showings_on_arrival = Map.of(
  Storage.keys(:local).filter(key => key.starts_with(showings_prefix)),
  key => (key, showings_at(key)),
)

fn showings_key(place: Place) -> Text { "{showings_prefix}{place.label()}" }

// All that matters is that the count changes, so one that's damaged can begin again.
fn showings_at(key: Str) -> u32 { u32.wrap((Storage.get(:local, key) else "").to_int() else 0) }

pub fn count_showing(place: Place) {
  key = showings_key(place)
  write(key, "{showings_at(key) +% 1}")
}

// Whether any tab has shown this solution since this visit began.
pub fn was_solution_shown(place: Place) -> Bool {
  key = showings_key(place)
  showings_at(key) != (@showings_on_arrival.get(key) else 0)
}
