// The example match, which most tests use.
import ../../photos { Photo }
import ../../record { Record, Shirt }
import ../../record_file
import ../../timeline

pub const match_json: [u8] = embed "../../../examples/match.json"

pub const last_event = `{ "minute": "84", "team": "away", "type": "own_goal", "player": 5 }`

// The same match without its goals at 58' and 84', so that it ends 1-1.
pub fn drawn_json() -> List<u8> {
  winner = `{ "minute": "58", "team": "home", "type": "goal", "player": 7 },`
  match_json.replace(winner, "").replace(",\n    {last_event}", "")
}

pub fn record() -> Record {
  record_file.parse(match_json) catch e { panic("the example is refused: {e.message}") }
}

pub fn home(number: Int) -> Shirt { Shirt { side: :home, number } }
pub fn away(number: Int) -> Shirt { Shirt { side: :away, number } }

// The record's time in the middle of a minute, such as 45+1.
pub fn during(minute: Str) -> Int {
  parsed = timeline.Minute.parse(minute) else panic("that isn't a minute")
  (record().schedule.span_of(parsed) else panic("that minute wasn't played")).first + 30
}

// A picture from camera A, whose clock is an hour fast.
pub fn photo(minute: Str, caption: Str) -> Photo {
  Photo { id: minute, camera: "A", time: during(minute) + 3600, caption }
}

// Enough pictures to fix camera A's clock.
pub fn anchors() -> List<Photo> {
  [photo("12", "Reed is booked"), photo("34", "Kamara is booked"), photo("45+1", "Ibanez scores")]
}
