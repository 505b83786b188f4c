// Draws crowded matches, whose captions often fit several events, and late pictures of them.
import random { Rng }
import ./tests/helpers/made_up { Happening, Match, surname }
import ./record_file
import ./review

// One camera's pictures, whose true offset is 0.
data Roll { record: Record, photos: List<Photo> }

fn happening(minute: Int, kind: Str, player: Int) -> Happening {
  fields = "\"minute\":\"{minute}\",\"team\":\"home\",\"type\":\"{kind}\",\"player\":{player + 1}"
  Happening { second: 1000 + (minute - 1) * 60, minute: "{minute}", json: "\{" + fields + "}" }
}

// Three players score again and again, and each of the others may be booked.
fn roll(edit rng: Rng) -> Roll {
  var events = List<Happening>(), photos = List<Photo>()
  usual_delay = rng.between(0, 3) * 600 + rng.below(2) * rng.below(300)
  for at, minute in [2, 3, 12, 13, 22, 24, 32, 33] {
    for scorer in 0..3 {
      if not rng.chance(0.2) { continue }
      goal = happening(minute, "goal", scorer)
      events.push(goal)
      if rng.chance(0.5) { continue }
      caption =
        "{surname(scorer)} {if rng.chance(0.5) { "scores" } else { "celebrates after scoring" }}"
      time = goal.second + rng.between(-30, 149)
      photos.push(Photo { id: "{photos.size}", camera: "A", time, caption })
    }

    card = happening(minute, "yellow", at + 3)
    events.push(card)
    for _ in 0..rng.below(2) {
      time = card.second
        + rng.below(60)
        + if rng.chance(0.8) { usual_delay } else { rng.below(900) }
      caption = "{surname(at + 3)} reacts after being booked"
      photos.push(Photo { id: "{photos.size}", camera: "A", time, caption })
    }
  }

  game = Match { ..Match.play(edit rng), events }
  Roll { record: record_file.parse(game.json()), photos }
}

test "the true offset is within the margin, however late some pictures are" {
  var fixed = 0
  for seed in 0..1000 {
    var rng = random.new(seed)
    taken = roll(edit rng)
    [camera] = review.review(taken.record, taken.photos) else continue
    :fixed(fix) = camera.clock else continue
    expect fix.range.has(0) and camera.flagged() == 0
    fixed += 1
  }

  expect fixed >= 100
}
