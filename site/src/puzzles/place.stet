// The places where there's a game to play.
import ./book

pub type Place = open_works | docket(index: Size) | odd_job(number: Int)

// The name that a place's game is saved under.
pub fn Place.label(self) -> Text {
  match self {
    :open_works => "Open Works"
    :docket(index) => book.dockets[index].title
    :odd_job(number) => "Odd Job {number}"
  }
}

pub fn Place.from_label(label: Str) -> Place? {
  claim if result is some(:docket(index)) { index < book.dockets.size }
  claim never panics

  if label == Place.open_works.label() { return :open_works }
  if book.dockets.find_where(docket => docket.title == label) is some(index) {
    return :docket(index)
  }

  number = try (try label.strip_prefix("Odd Job ")).to_int()
  if number >= 1 { :odd_job(number) } else { none }
}

test "each place is found by its label" {
  places = List.filled_by(book.dockets.size, index => Place.docket(index))
  for place in places + [:open_works, :odd_job(1), :odd_job(1000)] {
    expect Place.from_label(place.label()) == place
  }

  expect Place.from_label(each("", "Odd Job ", "Odd Job 0", "Odd Job -3", "Always")) is none
}
