import ./record_file
import ./sample { anchors, during, photo }

fn clock_of(photos: [Photo]) -> Estimate { review(sample.record(), photos)[0].clock }

test "three events place a camera's pictures, in the order that they were taken" {
  [camera] =
    review(sample.record(), [photo("80", "Fans sing")] + anchors()) else panic("one camera")
  expect camera.clock is :fixed(fix) and fix.range.has(3600)
  expect camera.pictures.map(picture => picture.photo.id).join(" ") == "12 34 45+1 80"
  expect camera.pictures[3].placement is some(placement) and placement.window.has(during("80"))
}

test "a third picture that doesn't identify a third event leaves the clock unfixed" {
  third = each(
    photo("12", "Reed is shown a yellow card"),
    photo("23", "Silvera shoots"),
    photo("23", "Silvera scored the opener"),
    photo("23", "Okafor scores"),
    Photo { ..photo("23", "Silvera scores"), time: none },
    Photo { ..photo("23", "Silvera scores"), camera: "B" },
  )

  [camera, ..] = review(sample.record(), anchors()[..2] + [third]) else panic("a camera")
  expect camera.clock == :too_few_events(2)
  expect camera.pictures.all(picture => picture.placement is none)
}

test "one picture doesn't count as two events in neighboring minutes" {
  record = record_file.parse(sample.match_json.replace(`"34"`, `"24"`))
  photos = [anchors()[0], photo("24", "Kamara is booked as Silvera celebrates his goal")]
  expect review(record, photos)[0].clock == :too_few_events(1)
}

test "a clock can be wrong by years" {
  reset =
    anchors().map(taken => Photo { ..taken, time: taken.time.map(time => time - 800_000_000) })
  expect clock_of(reset) is :fixed(fix) and fix.range.has(3600 - 800_000_000)
}
