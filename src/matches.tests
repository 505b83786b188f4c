// Reviews made-up matches, and compares the result with what really happened in them.
import random { Rng }
import ./made_up { Match }
import ./photos { Photo }
import ./record { Shirt }
import ./record_file
import ./review { Camera, Picture }

// `named` is who the caption of each frame names.
data Trial { game: Match, offset: Int, named: List<Int>, camera: Camera }

// Some captions of open play name a random player, and so do all those of `spoiled_events` events.
fn trial(seed: Int, play_error_rate: F64, spoiled_events: Int) -> Trial {
  var rng = random.new(seed)
  game = Match.play(edit rng)
  offset = rng.between(-100_000, 100_000)
  events = game.frames.filter(frame => frame.scene is not :play)
  spoiled = rng.sample(events, min(spoiled_events, events.size))
  culprit = rng.below(made_up.player_count)
  var photos = List<Photo>(), named = List<Int>()
  for at, frame in game.frames {
    var player = frame.shows
    if frame.scene is :play and rng.chance(play_error_rate) {
      player = rng.below(made_up.player_count)
    }

    if spoiled.any(other => other.event == frame.event) { player = culprit }
    named.push(player)
    photos.push(Photo {
      id: "{at}",
      camera: "A",
      time: frame.second + offset,
      caption: frame.caption(player),
    })
  }

  rng.shuffle(edit photos)
  record = record_file.parse(game.json()) catch e {
    panic("a made-up record is refused: {e.message}")
  }

  Trial { game, offset, named, camera: review.review(record, photos)[0] }
}

fn index(picture: Picture) -> Int { picture.photo.id.to_int() else panic("an id is an index") }
fn player_of(shirt: Shirt) -> Int { Int(shirt.side is :away) * 15 + shirt.number - 1 }

test "correct captions are left alone, and the real offset is in range" (seed: Int) {
  run = trial(seed, 0.0, 0)
  expect run.camera.flagged() == 0
  if run.camera.clock is :fixed(fix) { expect fix.range.has(run.offset) }
}

test "one miscaptioned event doesn't mislead the clock, or get a correct caption reported" (
  seed: Int,
) {
  run = trial(seed, 0.3, 1)
  if run.camera.clock is :fixed(fix) { expect fix.range.has(run.offset) }
  for picture in run.camera.pictures {
    at = index(picture)
    expect picture.findings.is_empty() or run.named[at] != run.game.frames[at].shows
  }
}

test "nobody is suggested for play or a goal after they really left" (seed: Int) {
  run = trial(seed, 0.9, 1)
  for picture in run.camera.pictures {
    frame = run.game.frames[index(picture)]
    for finding in picture.findings {
      if finding.correction is some(:player(shirt)) and frame.scene is not :change | :red {
        expect frame.second < run.game.went_off[player_of(shirt)]
      }
    }
  }
}

test "pictures share an offset and keep their order, however bad the captions" (seed: Int) {
  run = trial(seed, 0.5, 3)
  var taken = Int.min_value(), reached = Int.min_value()
  for picture in run.camera.pictures {
    :fixed(fix) = run.camera.clock else {
      expect picture.placement is none and picture.event is none
      continue
    }

    second = run.game.frames[index(picture)].second
    expect taken <= second and picture.placement?.time == second + run.offset - fix.offset
    taken = second
    if picture.event is some(event) {
      expect reached <= event.span.first
      reached = event.span.first
    }
  }
}

// The tests above would pass if the program never fixed a clock or reported anything.
test "most clocks are fixed, and then a player who's five minutes from the field is always caught" {
  var fixed = 0, caught = 0
  for seed in 0..100 {
    run = trial(seed, 0.3, 1)
    if run.camera.clock is not :fixed(_) { continue }
    fixed += 1
    for picture in run.camera.pictures {
      frame = run.game.frames[index(picture)]
      named = run.named[index(picture)]
      is_near = frame.second + 300 >= run.game.came_on[named]
        and frame.second - 300 <= run.game.as_recorded(run.game.went_off[named])
      if frame.scene is :play and not is_near {
        expect picture.findings.any(finding => finding.problem is :impossible(_, _))
        caught += 1
      }
    }
  }

  expect fixed >= 90 and caught >= 200
}

test "the made-up matches have every kind of event, in every period" {
  var seen = Set<Text>()
  for seed in 0..100 {
    var rng = random.new(seed)
    for event in record_file.parse(Match.play(edit rng).json()).events {
      seen.add("{event.incident}".cut('(').0.trim_prefix(":"))
      if event.incident is :substitution(_, _) { seen.add(event.minute.text()) }
      if event.minute.added > 0 { seen.add("{event.minute.regular}+") }
    }
  }

  expect ["goal", "own_goal", "yellow", "second_yellow", "red"].all(kind => seen.has(kind))
  expect ["46'", "91'", "106'", "45+", "90+", "105+", "120+"].all(minute => seen.has(minute))
}
