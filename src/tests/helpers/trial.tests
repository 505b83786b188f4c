// Reviews some pictures, by default of the example match, and shows the outcome in several ways.
import random { Rng }
import ../../clock { Estimate }
import ../../findings { Finding }
import ../../photos { Photo }
import ../../record { Record }
import ../../report
import ../../review { Camera }
import ./sample { anchors, during, photo }
import ../../wording

pub fn pick(edit rng: Rng, choices: [Str]) -> Text { copy choices[rng.below(choices.size)] }

pub data Trial { record: Record, cameras: List<Camera> }

pub fn Trial.new(photos: [Photo], take record: Record = sample.record()) -> Trial {
  cameras = review.review(record, photos)
  Trial { record, cameras }
}

// The first camera's.
pub fn clock_of(photos: [Photo]) -> Estimate { Trial(photos).cameras[0].clock }

// Tries one caption at this time by the record's clock, on a camera whose clock is fixed.
pub fn try_at(time: Int?, caption: Str, record: Record = sample.record()) -> Trial {
  tried = Photo { id: "tried", camera: "A", time: time.map(second => second + 3600), caption }
  Trial(anchors() + [tried], record)
}

// The same at a minute. With none, the picture has no usable time, in both of the ways that it may
// not: its camera's clock isn't fixed, or it has no time at all.
pub fn try_caption(minute: Str?, caption: Str, record: Record = sample.record()) -> Trial {
  if minute is some(played) { return try_at(during(played), caption, record) }
  unfixed = Trial([Photo { ..photo("1", caption), id: "tried" }], record)
  expect try_at(none, caption, record).findings() == unfixed.findings()
  unfixed
}

// Those of the picture that was tried.
pub fn Trial.findings(self) -> List<Finding> {
  picture = @cameras[0].pictures.first_where(picture => picture.photo.id == "tried")
    else panic("it's listed")
  picture.findings
}

pub fn Trial.report(self, lists_all: Bool = false) -> Text {
  report.text(@record, @cameras, lists_all)
}

// The report's lines, but for its quoted captions.
pub fn Trial.unquoted(self, lists_all: Bool = false) -> List<Text> {
  @report(lists_all).lines().filter(line => not line.starts_with("    \"")).map(line => "{line}")
}

// The report's lines of findings and suggestions.
pub fn problems(minute: Str?, caption: Str) -> List<Text> {
  try_caption(minute, caption)
    .unquoted()
    .filter(line => line.starts_with("    "))
    .map(line => "{line.trim()}")
}

// Each finding's reason, and after a > any correction.
pub fn told(minute: Str?, caption: Str) -> Text {
  trial = try_caption(minute, caption)
  lines: List<Text> = trial.findings().map(finding => {
    reason = wording.reason(trial.record, finding.problem)
    "{reason} > {wording.correction(trial.record, finding.correction else return reason)}"
  })

  lines.join(" ")
}

// The corrections alone, without their teams.
pub fn suggested(minute: Str?, caption: Str) -> Text {
  trial = try_caption(minute, caption)
  shown: List<Text> = trial.findings().map(finding => {
    wording.correction(trial.record, finding.correction else return "nothing").cut_text(" of ").0
  })

  shown.join(", ")
}

// Who the report's `or:` lines offer, without their teams.
pub fn Trial.offered(self) -> Text {
  @unquoted().filter_map(line => line.strip_prefix("      or: ")?.cut_text(" of ").0).join(", ")
}
