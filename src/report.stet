// Lays out a review for a terminal.
import printf
import ./record { Record }
import ./review { Picture }
import ./wording

fn picture_lines(record: Record, picture: Picture) -> List<Text> {
  var lines: List<Text> = [
    "{picture.photo.id}",
    "  \"{picture.photo.caption.words().list().join(" ")}\"",
  ]
  for finding in picture.findings {
    lines.push("  {wording.label(finding.problem)}: {wording.reason(record, finding.problem)}")
    if finding.correction is some(correction) {
      lines.push("    suggest: {wording.correction(record, correction)}")
    }
  }

  lines
}

pub fn text(record: Record, pictures: [Picture]) -> Text {
  var lines = List<Text>()
  for picture in pictures {
    if not picture.findings.is_empty() { lines.append(picture_lines(record, picture) + [""]) }
  }

  flagged = pictures.count(picture => not picture.findings.is_empty())
  lines.push("{flagged} of {pictures.size.with_noun("caption", "captions")} to correct.")

  // Captions and names come from other people, and mustn't be able to control the terminal.
  lines.map(line => "{printf.replace_control_chars(line)}\n").join("")
}
