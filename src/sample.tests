// The example match, which most tests use.
import ./record { Record, Shirt }
import ./record_file

pub const match_json: [u8] = embed "../examples/match.json"

pub fn record() -> Record {
  record_file.parse(match_json) catch e { panic("the example is refused: {e.message}") }
}

pub fn home(number: Int) -> Shirt { Shirt { side: :home, number } }
pub fn away(number: Int) -> Shirt { Shirt { side: :away, number } }
