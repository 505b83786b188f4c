// Lays out a review for a terminal.
import printf
import ./record { Record }
import ./review { Camera, Picture }
import ./wording

fn heading(record: Record, picture: Picture) -> Text {
  placement = picture.placement else return "{picture.photo.id}, time-based checks unavailable"
  var line = "{picture.photo.id}, {wording.time(record, placement.time)}"
  if picture.event is some(event) { line.add(": {wording.event(record, event)}") }
  line
}

fn picture_lines(record: Record, picture: Picture) -> List<Text> {
  caption = picture.photo.caption.words().list().join(" ")
  var lines: List<Text> = ["  {heading(record, picture)}", "    \"{caption}\""]
  for finding in picture.findings {
    lines.push("    {wording.label(finding.problem)}: {wording.reason(record, finding.problem)}")
    if finding.correction is some(correction) {
      lines.push("      suggest: {wording.correction(record, correction)}")
    }

    if finding.wearer is some(shirt) { lines.push("      or: {wording.player(record, shirt)}") }
  }

  lines
}

fn camera_lines(record: Record, camera: Camera, lists_all: Bool) -> List<Text> {
  var lines: List<Text> = [
    "Camera {camera.name}, {camera.pictures.size.with_noun("picture", "pictures")}",
    "  {wording.clock_state(camera.clock)}",
  ]

  lines.append(camera.unused_links.map(link => "  {wording.unused_link(link)}"))
  lines.push("")
  for picture in camera.pictures {
    if lists_all or not picture.findings.is_empty() {
      lines.append(picture_lines(record, picture) + [""])
    }
  }

  lines
}

fn summary(cameras: [Camera]) -> Text {
  all = cameras.sum(camera => camera.pictures.size)
  flagged = cameras.sum(camera => camera.flagged())
  untimed = cameras.sum(camera => camera.pictures.count(picture => picture.placement is none))
  var line = "{flagged.with_commas()} of {all.with_noun("caption", "captions")} to correct."
  if untimed > 0 {
    line.add(" Time-based checks were unavailable for {untimed.with_commas()}.")
  }

  line
}

pub fn text(record: Record, cameras: [Camera], lists_all: Bool) -> Text {
  lines = cameras.flat_map(camera => camera_lines(record, camera, lists_all)) + [summary(cameras)]

  // Captions and names come from other people, and mustn't be able to control the terminal.
  lines.map(line => "{printf.replace_control_chars(line)}\n").join("")
}
