// How a camera's captions fix its clock.
import ./record_file
import ./tests/helpers/sample { anchors, during, photo }
import ./tests/helpers/trial { clock_of }

test "three events place a camera's pictures, in the order that they were taken" {
  [camera] =
    review(sample.record(), [photo("80", "Fans sing")] + anchors()) else panic("one camera")
  expect camera.clock is :fixed(fix) and fix.range.has(3600)
  expect camera.pictures.map(picture => picture.photo.id).join(" ") == "12 34 45+1 80"
  expect camera.pictures[3].placement is some(placement) and placement.window.has(during("80"))
}

test "a third picture that doesn't identify a third event leaves the clock unfixed" {
  third = each(
    photo("12", "Reed is shown a yellow card"),
    photo("23", "Silvera shoots"),
    photo("23", "Silvera scored the opener"),
    photo("23", "Okafor scores"),
    Photo { ..photo("23", "Silvera scores"), time: none },
    Photo { ..photo("23", "Silvera scores"), camera: "B" },
  )

  [camera, ..] = review(sample.record(), anchors()[..2] + [third]) else panic("a camera")
  expect camera.clock == :too_few_events(2)
  expect camera.pictures.all(picture => picture.placement is none)
}

test "one picture doesn't count as two events in neighboring minutes" {
  record = record_file.parse(sample.match_json.replace(`"34"`, `"24"`))
  photos = [anchors()[0], photo("24", "Kamara is booked as Silvera celebrates his goal")]
  expect review(record, photos)[0].clock == :too_few_events(1)
}

// Silvera also scores at 26', and Kamara's card is at this minute.
fn quick_brace(card: Str) -> Record {
  goal = `{ "minute": "26", "team": "home", "type": "goal", "player": 9 },`
  booking = `{ "minute": "34", "team": "home", "type": "yellow", "player": 5 },`
  moved = booking.replace("34", card)
  events = if card == "23" { moved + goal } else { goal + moved }
  record_file.parse(sample.match_json.replace(booking, events))
}

test "a burst of frames doesn't count as two goals by one player" {
  burst = [photo("23", "Silvera scores"), photo("24", "Silvera celebrates his goal")]
  expect review(quick_brace("34"), burst + [anchors()[0]])[0].clock == :too_few_events(2)
}

test "two events in one minute don't count as that minute and a later one" {
  same_minute = [photo("23", "Kamara is booked"), photo("24", "Silvera celebrates his goal")]
  expect review(quick_brace("23"), same_minute + [anchors()[0]])[0].clock == :too_few_events(2)
}

test "each of a player's two quick goals still counts if it's pictured" {
  first = [photo("23", "Silvera scores"), photo("24", "Silvera celebrates his goal")]
  third = each(photo("26", "Silvera scores"), photo("34", "Kamara is booked"))
  expect review(quick_brace("34"), first + [third, anchors()[0]])[0].clock is :fixed(fix)
    and fix.basis == :events(3)
    and fix.range.has(3600)
}

test "pictures from well after their events don't outvote two goals" {
  photos = [
    photo("18", "Reed reacts after being booked"),
    photo("23", "Silvera scores"),
    photo("40", "Kamara reacts after being booked"),
    photo("58", "Okafor scores"),
    photo("69", "Silvera smiles after being substituted"),
    photo("77", "Reed looks on after being sent off"),
  ]

  expect clock_of(photos) == :too_few_events(2)
  expect clock_of(photos + [photo("45+1", "Ibanez scores")]) is :fixed(fix) and fix.range.has(3600)
}

test "a live event in a caption doesn't make the rest of it live" {
  photos = [
    photo("17", "Okafor scores as Reed reacts after being booked"),
    photo("39", "Okafor scores as Kamara reacts after being booked"),
    photo("68", "Silvera smiles after being substituted"),
  ]

  expect clock_of(photos) == :too_few_events(1)
}

test "two pictures of one minute and a late one don't pass for three earlier events" {
  // Silvera scores at 23' and 58', and Kamara is booked at 24' and 58'.
  from = `"goal", "player": 7 }`
  to = `"goal", "player": 9 }, { "minute": "58", "team": "home", "type": "second_yellow", "player": 5 }`
  record = record_file.parse(sample.match_json.replace(from, to).replace(`"34"`, `"24"`))
  photos = [
    photo("46", "Reed reacts after being booked"),
    photo("58", "Silvera scores"),
    photo("58", "Kamara is booked"),
  ]

  expect review(record, photos)[0].clock == :ambiguous
}

test "a long burst of a sending-off that the record lists twice is quick to place" {
  from = `"second_yellow", "player": 4 }`
  red = `, { "minute": "71", "team": "away", "type": "red", "player": 4 }`
  record = record_file.parse(sample.match_json.replace(from, from + red))
  burst = List.filled(100, photo("71", "Reed is sent off"))
  expect review(record, burst + anchors())[0].clock is :fixed(fix) and fix.basis == :events(4)
}

test "a clock can be wrong by years" {
  reset =
    anchors().map(taken => Photo { ..taken, time: taken.time.map(time => time - 800_000_000) })
  expect clock_of(reset) is :fixed(fix) and fix.range.has(3600 - 800_000_000)
}
