test "columns are found by name, and a time may be blank" {
  text = "\u{feff}Caption, ID,credit,camera,time\r\n\"Reed, left\",1,Ann,A,1970-01-01 00:01:00\r\n,1,Bo,B,"
  expect parse(text) == [
    Photo { id: "1", camera: "A", time: 60, caption: "Reed, left" },
    Photo { id: "1", camera: "B", time: none, caption: "" },
  ]
}

fn refusal(rows: Str) -> Text {
  _ = parse("id,camera,time,caption\n{rows}") catch e { return e.message }
  "accepted"
}

test refusal {
  ""               => "accepted"
  "1,A,,x\n1,A,,y" => "line 3: 1 is listed twice"
  " ,A,,x"         => "line 2: the id is blank"
  "1,,,x"          => "line 2: the camera is blank"
  "1,A,3pm,x"      => `line 2: "3pm" isn't blank or a time like 2026-05-09 15:23:10`
}

expect refusal("1,A,,Reed, left")
  == "a row has a different number of cells than the header, on line 2"

expect parse("id,time,caption") fails BadPhotos { message: `the first line has no column "camera"` }
