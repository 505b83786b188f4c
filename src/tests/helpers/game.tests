// A made-up match on which to try one caption at a time, and compare the findings with what really
// happened.
import random { Rng }
import /src/findings { Finding }
import /src/photos { Photo }
import /src/record { Record, Score }
import /src/record_file
import /src/review { Picture }
import ./made_up { Frame, Match }

pub data Game { truth: Match, record: Record }

pub fn Game.draw(edit rng: Rng) -> Game {
  truth = Match.play(edit rng)
  record = record_file.parse(truth.json()) catch e { panic("it's refused: {e.message}") }
  Game { truth, record }
}

pub fn Game.any_frame(self, edit rng: Rng) -> Frame { @truth.frames[rng.below(@truth.frames.size)] }

pub fn Game.goals(self) -> List<Frame> { @truth.frames.filter(frame => frame.scene is :goal) }

// Sometimes a picture has no time.
pub fn Game.any_time(self, edit rng: Rng) -> Int? {
  if rng.chance(0.2) { none } else { @any_frame(edit rng).second }
}

// The picture is its own sync frame, so its clock is right.
pub fn Game.picture(self, time: Int?, caption: Str) -> Picture {
  photo = Photo {
    id: "1",
    camera: "A",
    time,
    caption,
    sync: time.map(second => photos.Sync.time(second)),
  }

  review.review(@record, [photo])[0].pictures[0]
}

pub fn Game.findings(self, time: Int?, caption: Str) -> List<Finding> {
  @picture(time, caption).findings
}

// # is the score, % the team that's ahead, if either is, and & the other.
pub fn worded(form: Str, score: (Int, Int)) -> Text {
  (ahead, behind) = if score.0 >= score.1 { ("Port", "Vale") } else { ("Vale", "Port") }
  form
    .replace("#", "{max(score.0, score.1)}-{min(score.0, score.1)}")
    .replace("%", ahead)
    .replace("&", behind)
}

// This has more goals than the whole match.
pub fn Game.impossible_score(self) -> (Int, Int) { (@truth.score.0 + @truth.score.1 + 1, 0) }

// Whether the one finding is a wrong score, with this one suggested.
pub fn corrects_to(found: [Finding], score: (Int, Int)) -> Bool {
  found is [finding] and finding.correction == :score(Score { home: score.0, away: score.1 })
}
