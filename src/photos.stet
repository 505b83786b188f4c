// Reads the list of photos from CSV.
import csv
import ./timeline

// `time` is by the camera's own clock, and is none if the picture came without one.
pub data Photo { id: Text, camera: Text, time: Int?, caption: Text }
pub data BadPhotos { message: Text }

const columns = ["id", "camera", "time", "caption"]

pub fn parse(text: Str) -> List<Photo> {
  read_rows(text) catch csv.ParseError(e) { fail BadPhotos { message: "{e}" } }
}

fn read_rows(text: Str) -> List<Photo> {
  var reader = csv.named_reader(text, ',')
  reader.rename_columns(name => name.trim().lower_ascii())
  for column in columns {
    if not reader.names.any(name => name == column) {
      fail BadPhotos { message: "the first line has no column \"{column}\"" }
    }
  }

  var photos = List<Photo>(), seen = Set<(Text, Text)>()
  while reader.next() {
    photo = read_row(reader)

    // Cameras number their own files, so two of them may use the same name.
    if seen.has((photo.camera, photo.id)) { fail bad_row(reader, "{photo.id} is listed twice") }
    seen.add((photo.camera, photo.id))
    photos.push(photo)
  }

  photos
}

fn bad_row(reader: csv.Reader, reason: Str) -> BadPhotos {
  BadPhotos { message: "line {reader.line}: {reason}" }
}

fn cell(reader: csv.Reader, column: Str) -> Str {
  (reader.get(column) else panic("the columns were checked")).trim()
}

fn read_row(reader: csv.Reader) -> Photo {
  for column in ["id", "camera"] {
    if cell(reader, column).is_empty() { fail bad_row(reader, "the {column} is blank") }
  }

  written = cell(reader, "time")
  time = timeline.parse_time(written)
  if time is none and not written.is_empty() {
    fail bad_row(reader, "\"{written}\" isn't blank or a time like 2026-05-09 15:23:10")
  }

  Photo {
    id: cell(reader, "id"),
    camera: cell(reader, "camera"),
    time,
    caption: cell(reader, "caption"),
  }
}
