import ./record { Score }
import ./tests/helpers/sample { away, home }

test "the example is read, and an own goal counts for the other team" {
  record = parse(sample.match_json)
  expect record.players.size == 28 and record.name_of(away(4)) == "Tom Reed"
  expect record.events[3].score == Score { home: 1, away: 1 }
  expect record.final_score() == Score { home: 3, away: 1 }
  expect record.entry(home(14))?.minute == Minute { regular: 63 }
  expect record.exit(home(14))?.minute == Minute { regular: 78 }
  expect record.exit(away(4))?.minute == Minute { regular: 71 }
  expect record.exit(home(5)) is none
}

// Why the example is refused after one replacement.
fn refusal(from: Str, to: Str) -> Text {
  _ = parse(sample.match_json.replace(from, to)) catch e { return e.message }
  "accepted"
}

test refusal {
  "15:00:20", "3pm"                                => `periods: "2026-05-09 3pm" isn't a time like 2026-05-09 15:00:20`
  "16:03:10", "15:03:10"                           => "periods: expected one to four, each after the one before"
  `"number": 17`, `"number": 2`                    => "home: two players wear No. 2"
  `"12"`, `"noon"`                                 => `events[0]: "noon" isn't a minute like 23 or 45+2`
  `"45+1"`, `"45+9"`                               => "events[3]: none of the periods has a minute 45+9"
  `"34"`, `"4"`                                    => "events[2]: 4' is listed after 23'"
  `"player": 7`, `"player": 77`                    => "events[5]: Harbour City has no No. 77"
  `"player": 7`, `"on": 7`                         => `events[5]: "player" is missing`
  `"player": 7`, `"player": 14`                    => "events[5]: Jonas Berg isn't on the field"
  `own_goal", "player": 5`, `goal", "player": 4`   => "events[9]: Tom Reed isn't on the field"
  `"off": 14`, `"off": 9`                          => "events[8]: Marco Silvera isn't on the field"
  `"on": 17`, `"on": 9`                            => "events[8]: Marco Silvera isn't available to come on"
  "second_yellow", "yellow"                        => "events[7]: Tom Reed is already booked, so this is a second_yellow"
  `"yellow", "player": 4`, `"yellow", "player": 3` => "events[7]: Tom Reed has no first yellow"
  `own_goal", "player": 5`, `red", "player": 13`   => "accepted"
}

expect refusal("substitutes", "subs").contains("subs")
expect refusal("Tom Reed", " ").contains("needs a letter")

// The example, with more cards at 80' for Tom Reed, whose second yellow is at 71', or Rovers'
// No. 3.
fn with_cards(number: Int, kinds: [Str]) -> Text {
  next = `{ "minute": "84"`
  cards = kinds.map(
    kind => `{ "minute": "80", "team": "away", "type": "` + "{kind}\", \"player\": {number} },"
  )
  refusal(next, cards.join("") + next)
}

test "a player isn't sent off twice, though a second yellow's red card may be listed" {
  expect with_cards(4, ["second_yellow"]) == "events[9]: Tom Reed has already been sent off"
  expect with_cards(3, ["red", each("red", "yellow")])
    == "events[10]: Yusuf Demir has already been sent off"
  expect with_cards(3, ["yellow", "red", "second_yellow"])
    == "events[11]: Yusuf Demir has already been sent off"
  expect with_cards(3, ["yellow", "second_yellow", "red"]) == "accepted"
}
