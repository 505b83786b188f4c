// Reads the list of photos from CSV.
import csv
import ./timeline { Minute, Schedule, Span }

// When the desk says that a picture was really taken.
pub type Sync =
  | time(Int)                      // by the record's clock
  | minute(Span)                   // the seconds of one of the record's minutes
  | link(camera: Text, time: Int)  // with another camera's picture, which has this time

// `time` is by the camera's own clock, and is none if the picture came without one. A photo with a
// `sync` is a sync frame.
pub data Photo { id: Text, camera: Text, time: Int?, caption: Text, sync: Sync? = none }
pub data BadPhotos { message: Text }

pub fn Photo.linked_camera(self) -> Str? {
  if @sync is some(:link(camera, _)) { camera } else { none }
}

// A link as it's written, in the photo at this index.
data Link { at: Int, line: Int, name: Text }

const columns = ["id", "camera", "time", "caption"]

pub fn parse(text: Str, schedule: Schedule) -> List<Photo> {
  read_rows(text, schedule) catch csv.ParseError(e) { fail BadPhotos { message: "{e}" } }
}

fn read_rows(text: Str, schedule: Schedule) -> List<Photo> {
  var reader = csv.named_reader(text, ',')
  reader.rename_columns(name => name.trim().lower_ascii())
  for column in columns {
    if not reader.names.any(name => name == column) {
      fail BadPhotos { message: "the first line has no column \"{column}\"" }
    }
  }

  var photos = List<Photo>(), seen = Set<(Text, Text)>(), links = List<Link>()
  while reader.next() {
    photo = read_row(reader, schedule)

    // Cameras number their own files, so two of them may use the same name.
    if seen.has((photo.camera, photo.id)) { fail bad_row(reader, "{photo.id} is listed twice") }
    seen.add((photo.camera, photo.id))
    if is_link(sync_cell(reader)) {
      links.push(Link { at: photos.size, line: reader.line, name: sync_cell(reader) })
    }

    photos.push(photo)
  }

  resolve(edit photos, links)
  photos
}

fn bad_line(line: Int, reason: Str) -> BadPhotos { BadPhotos { message: "line {line}: {reason}" } }
fn bad_row(reader: csv.Reader, reason: Str) -> BadPhotos { bad_line(reader.line, reason) }

fn cell(reader: csv.Reader, column: Str) -> Str {
  (reader.get(column) else panic("the columns were checked")).trim()
}

fn sync_cell(reader: csv.Reader) -> Str { (reader.get("sync") else "").trim() }

fn is_link(sync: Str) -> Bool { sync.has('/') }

// A link may name a later row, so it's left for `resolve`.
fn read_sync(reader: csv.Reader, schedule: Schedule) -> Sync? {
  written = sync_cell(reader)
  if written.is_empty() or is_link(written) { return none }
  if timeline.parse_time(written) is some(time) { return :time(time) }
  minute = Minute.parse(written) else fail bad_row(
    reader,
    "the sync \"{written}\" isn't a time, a minute or a link like Lee/A_0233.jpg",
  )
  span =
    schedule.span_of(minute) else fail bad_row(reader, "none of the periods has a minute {written}")
  :minute(span)
}

fn read_row(reader: csv.Reader, schedule: Schedule) -> Photo {
  for column in ["id", "camera"] {
    if cell(reader, column).is_empty() { fail bad_row(reader, "the {column} is blank") }
  }

  written = cell(reader, "time")
  time = timeline.parse_time(written)
  if time is none and not written.is_empty() {
    fail bad_row(reader, "\"{written}\" isn't blank or a time like 2026-05-09 15:23:10")
  }

  sync = read_sync(reader, schedule)
  if time is none and not sync_cell(reader).is_empty() {
    fail bad_row(reader, "a sync frame needs a time")
  }

  Photo {
    id: cell(reader, "id"),
    camera: cell(reader, "camera"),
    time,
    caption: cell(reader, "caption"),
    sync,
  }
}

// Gives each link's photo the camera and the time of the picture that it names.
fn resolve(edit photos: List<Photo>, links: [Link]) {
  if links.is_empty() { return }

  // A camera or an id may have a slash of its own, so two pictures can share a name.
  var by_name = Map<Text, List<Int>>()
  for at, photo in photos {
    by_name.get_or_insert("{photo.camera}/{photo.id}", []).push(at)
  }

  linking = Set.of(links.map(link => photos[link.at].camera))
  for link in links {
    named = by_name.get(link.name) else fail link.refusal("names no picture")
    [at] = named else fail link.refusal("names more than one picture")
    target = photos[at]
    time = target.time else fail link.refusal("names a picture with no time")
    if target.camera == photos[link.at].camera { fail link.refusal("is to its own camera") }
    if linking.has(target.camera) { fail link.refusal("is to a camera that has a link itself") }
    photos[link.at].sync = :link(target.camera, time)
  }
}

fn Link.refusal(self, reason: Str) -> BadPhotos { bad_line(@line, "the link \"{@name}\" {reason}") }
