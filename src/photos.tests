import ./tests/helpers/sample

fn photos_in(text: Str) -> List<Photo> { parse(text, sample.record().schedule) }

test "columns are found by name, and a time may be blank" {
  text = "\u{feff}Caption, ID,credit,camera,time\r\n\"Reed, left\",1,Ann,A,1970-01-01 00:01:00\r\n,1,Bo,B,"
  expect photos_in(text) == [
    Photo { id: "1", camera: "A", time: 60, caption: "Reed, left" },
    Photo { id: "1", camera: "B", time: none, caption: "" },
  ]
}

fn refusal(rows: Str, header: Str = "id,camera,time,caption") -> Text {
  _ = photos_in("{header}\n{rows}") catch e { return e.message }
  "accepted"
}

test refusal {
  ""               => "accepted"
  "1,A,,x\n1,A,,y" => "line 3: 1 is listed twice"
  " ,A,,x"         => "line 2: the id is blank"
  "1,,,x"          => "line 2: the camera is blank"
  "1,A,3pm,x"      => `line 2: "3pm" isn't blank or a time like 2026-05-09 15:23:10`
}

expect refusal("1,A,,Reed, left")
  == "a row has a different number of cells than the header, on line 2"

expect photos_in("id,time,caption") fails BadPhotos {
  message: `the first line has no column "camera"`,
}

const with_sync = "id,camera,time,caption, Sync"

fn sync_of(written: Str) -> Sync? {
  photos_in("{with_sync}\n1,A,1970-01-01 00:00:00,,{written}")[0].sync
}

test "a sync is blank, a time or a minute" {
  expect sync_of(each("", " ")) is none
  expect sync_of(each("1970-01-01 00:01:00", "1970:01:01 00:01:00", " 1970-01-01T00:01:00.9 "))
    == :time(60)

  (written, minute) = each(("67", "67"), ("67'", "67"), ("45+2", "45+2"), (" 45+2' ", "45+2"))
  middle = sample.during(minute)
  expect sync_of(written) == :minute(Span { first: middle - 30, last: middle + 29 })
}

test "a sync that's unreadable, or a minute that wasn't played, is refused" {
  written = each("noon", "15:00:00", "-5", "45+", "2026-05-09")
  expect refusal("1,A,,,\n2,A,2026-05-09 15:00:00,,{written}", with_sync)
    == "line 3: the sync \"{written}\" isn't a time, a minute or a link like Lee/A_0233.jpg"

  minute = each("0", "45+4", "44+1", "91")
  expect refusal("1,A,2026-05-09 15:00:00,,{minute}", with_sync)
    == "line 2: none of the periods has a minute {minute}"
}

expect refusal("1,A,,,{each("23", "2026-05-09 15:00:00", "B/1")}", with_sync)
  == "line 2: a sync frame needs a time"

// Rows of a camera, an id and a sync, which all have a time unless their id is "untimed".
fn linking(rows: [(Str, Str, Str)]) -> Text {
  rows
    .map(((camera, id, sync)) => {
      "{id},{camera},{if id == "untimed" { "" } else { "1970-01-01 00:01:00" }},,{sync}\n"
    })
    .join("")
}

test "a link names an earlier or a later picture, whose camera and id may have slashes" {
  (camera, id) = each(("B", "1"), ("B", "DCIM/1.jpg"), ("Lee/2nd body", "1"), ("T", "67"))
  rows = "1,A,1970-01-01 00:00:01,,{camera}/{id}\n{id},{camera},1970-01-01 00:01:00,,23\n2,A,1970-01-01 00:00:02,,{camera}/{id}"
  photos = photos_in("{with_sync}\n{rows}")
  expect photos[each(0, 2)].sync == :link(camera, 60)
}

test "a link that can't be followed is refused, with its own line" {
  others = [
    ("B", "1", ""),
    ("B", "untimed", ""),
    ("B", "x/y", ""),
    ("B/x", "y", ""),
    ("A", "2", ""),
    ("C", "1", ""),
    ("C", "2", "B/1"),
  ]

  (name, reason) = each(
    ("B/2", "names no picture"),
    ("b/1", "names no picture"),
    ("/", "names no picture"),
    ("B/x/y", "names more than one picture"),
    ("B/untimed", "names a picture with no time"),
    ("A/1", "is to its own camera"),
    ("A/2", "is to its own camera"),
    ("C/1", "is to a camera that has a link itself"),
  )

  rows = "0,D,,\"two\nlines\",\n{linking([("A", "1", name)])}{linking(others)}"
  expect refusal(rows, with_sync) == "line 4: the link \"{name}\" {reason}"
}

expect refusal(linking([("A", "1", "B/1"), ("B", "1", "A/1")]), with_sync)
  == `line 2: the link "B/1" is to a camera that has a link itself`
