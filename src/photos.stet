// Reads the list of photos from CSV.
import csv
import ./timeline { Minute, Schedule, Span }

// When the desk says that a picture was really taken.
pub type Sync =
  | time(Int)     // by the record's clock
  | minute(Span)  // the seconds of one of the record's minutes

// `time` is by the camera's own clock, and is none if the picture came without one. A photo with a
// `sync` is a sync frame.
pub data Photo { id: Text, camera: Text, time: Int?, caption: Text, sync: Sync? = none }
pub data BadPhotos { message: Text }

const columns = ["id", "camera", "time", "caption"]

pub fn parse(text: Str, schedule: Schedule) -> List<Photo> {
  read_rows(text, schedule) catch csv.ParseError(e) { fail BadPhotos { message: "{e}" } }
}

fn read_rows(text: Str, schedule: Schedule) -> List<Photo> {
  var reader = csv.named_reader(text, ',')
  reader.rename_columns(name => name.trim().lower_ascii())
  for column in columns {
    if not reader.names.any(name => name == column) {
      fail BadPhotos { message: "the first line has no column \"{column}\"" }
    }
  }

  var photos = List<Photo>(), seen = Set<(Text, Text)>()
  while reader.next() {
    photo = read_row(reader, schedule)

    // Cameras number their own files, so two of them may use the same name.
    if seen.has((photo.camera, photo.id)) { fail bad_row(reader, "{photo.id} is listed twice") }
    seen.add((photo.camera, photo.id))
    photos.push(photo)
  }

  photos
}

fn bad_row(reader: csv.Reader, reason: Str) -> BadPhotos {
  BadPhotos { message: "line {reader.line}: {reason}" }
}

fn cell(reader: csv.Reader, column: Str) -> Str {
  (reader.get(column) else panic("the columns were checked")).trim()
}

fn read_sync(reader: csv.Reader, schedule: Schedule) -> Sync? {
  written = (try reader.get("sync")).trim()
  if written.is_empty() { return none }
  if timeline.parse_time(written) is some(time) { return :time(time) }
  minute = Minute.parse(written)
    else fail bad_row(reader, "the sync \"{written}\" isn't a time or a minute")
  span =
    schedule.span_of(minute) else fail bad_row(reader, "none of the periods has a minute {written}")
  :minute(span)
}

fn read_row(reader: csv.Reader, schedule: Schedule) -> Photo {
  for column in ["id", "camera"] {
    if cell(reader, column).is_empty() { fail bad_row(reader, "the {column} is blank") }
  }

  written = cell(reader, "time")
  time = timeline.parse_time(written)
  if time is none and not written.is_empty() {
    fail bad_row(reader, "\"{written}\" isn't blank or a time like 2026-05-09 15:23:10")
  }

  sync = read_sync(reader, schedule)
  if sync is not none and time is none { fail bad_row(reader, "a sync frame needs a time") }

  Photo {
    id: cell(reader, "id"),
    camera: cell(reader, "camera"),
    time,
    caption: cell(reader, "caption"),
    sync,
  }
}
