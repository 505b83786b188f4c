import ./names { Directory }
import ./record_file
import ./tests/helpers/sample

// The events paired with captions at these minutes, after one replacement in the example match.
fn paired(from: Str, to: Str, captions: [(Str, Str)]) -> Text {
  record = record_file.parse(sample.match_json.replace(from, to))
  shots = captions.map(((minute, text)) => Shot {
    photo: sample.photo(minute, text),
    caption: Caption.read(Directory(record), text),
  })

  fix = Fix { offset: 3600, range: Span { first: 3600, last: 3600 }, basis: :events(3) }
  shown: List<Text> = pair(record, shots, fix).map(pair => if pair is some(event) {
    "{record.events.find(event) else panic("it's from the record")}"
  } else {
    "-"
  })

  shown.join(" ")
}

test "a picture is paired by its action and its time, even under the wrong name" {
  expect paired("x", "x", [
    ("23", "Silvera scores"),
    ("24", "Silvera celebrates after scoring"),
    ("30", "Silvera scores"),
    ("34", "Silvera shoots"),
    ("34", "Reed reacts after being booked"),
    ("58", "Silvera scores"),
    ("71", "Reed is booked"),
  ]) == "1 1 - - - 5 7"
}

test "a later picture is never paired with an earlier event" {
  captions = [("23", "Silvera scores"), ("24", "Kamara is booked"), ("24", "Silvera scores")]
  expect paired(`"34"`, `"24"`, captions) == "1 2 -"
}

test "two cards in one minute are told apart by the name or the team, or not at all" {
  second_card = `"player": 4 }, { "minute": "12", "team": "home", "type": "yellow", "player": 2 }`
  from = `"yellow", "player": 4 }`
  captions = [("12", "Ferrand is booked"), ("12", "Mori is booked"), ("12", "Pereira is booked")]
  expect paired(from, `"yellow", ` + second_card, captions) == "1 0 -"
}

test "a second yellow and its red card are one sending-off" {
  from = `"second_yellow", "player": 4 }`
  red = `, { "minute": "71", "team": "away", "type": "red", "player": 4 }`
  expect paired(from, from + red, [("71", "Reed is sent off"), ("71", "Frye is sent off")]) == "7 7"
}
