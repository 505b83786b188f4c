// Reviews made-up matches, and compares the result with what really happened in them.
import random { Rng }
import ./captioner { Mistake, Written }
import ./findings { Correction }
import ./made_up { Frame, Match }
import ./photos { Photo }
import ./record { Score, Shirt }
import ./record_file
import ./review { Camera, Picture }

// What a photo really shows, and what's wrong with its caption.
data Truth { frame: Frame, mistake: Mistake?, written: Written }

// A photo's id is its index in `truths`.
data Trial { game: Match, offset: Int, truths: List<Truth>, camera: Camera }

// Some captions of open play name a random player, and so do all those of `spoiled_events` events.
// Half of the others have the `slip`.
fn trial(seed: Int, play_error_rate: F64, spoiled_events: Int, slip: Mistake? = none) -> Trial {
  var rng = random.new(seed)
  game = Match.play(edit rng)
  offset = rng.between(-100_000, 100_000)
  events = game.frames.filter_map(frame => frame.event)
  spoiled = rng.sample(events, min(spoiled_events, events.size))
  culprit = rng.below(made_up.player_count)
  var photos = List<Photo>(), truths = List<Truth>()
  for at, frame in game.frames {
    var named = frame.shows
    if frame.scene is :play and rng.chance(play_error_rate) {
      named = rng.below(made_up.player_count)
    }

    if frame.event is some(event) and spoiled.has(event) { named = culprit }
    var mistake = if rng.chance(0.5) { slip } else { none }
    if named != frame.shows { mistake = :player(named) }
    written = captioner.write(edit rng, game, frame, mistake)
    photos.push(Photo {
      id: "{at}",
      camera: "A",
      time: frame.second + offset,
      caption: written.text,
    })

    truths.push(Truth { frame, mistake, written })
  }

  rng.shuffle(edit photos)
  record = record_file.parse(game.json()) catch e {
    panic("a made-up record is refused: {e.message}")
  }

  Trial { game, offset, truths, camera: review.review(record, photos)[0] }
}

fn Trial.truth(self, picture: Picture) -> read Truth {
  @truths[picture.photo.id.to_int() else panic("an id is an index")]
}

fn player_of(shirt: Shirt) -> Int { Int(shirt.side is :away) * 15 + shirt.number - 1 }

fn corrections(picture: Picture) -> List<Correction?> {
  picture.findings.map(finding => finding.correction)
}

test "correct captions are left alone, and the real offset is in range" (seed: Int) {
  run = trial(seed, 0.0, 0)
  expect run.camera.flagged() == 0
  if run.camera.clock is :fixed(fix) { expect fix.range.has(run.offset) }
}

test "one miscaptioned event doesn't mislead the clock, or get a correct caption reported" (
  seed: Int,
) {
  run = trial(seed, 0.3, 1)
  if run.camera.clock is :fixed(fix) { expect fix.range.has(run.offset) }
  for picture in run.camera.pictures {
    expect picture.findings.is_empty() or run.truth(picture).mistake is not none
  }
}

test "nobody is suggested for play or a goal after they really left" (seed: Int) {
  run = trial(seed, 0.9, 1, each<Mistake?>(none, :spelling))
  for picture in run.camera.pictures {
    frame = run.truth(picture).frame
    for finding in picture.findings {
      if finding.correction is some(:player(shirt)) and frame.scene is not :change | :red | :bench {
        expect frame.second < run.game.went_off[player_of(shirt)]
      }
    }
  }
}

test "a wrong number or team is always caught, and put right" (seed: Int) {
  run = trial(seed, 0.0, 0, each<Mistake?>(:number, :team))
  for picture in run.camera.pictures {
    truth = run.truth(picture)
    player = truth.frame.shows
    expected: List<Correction?> = match truth.mistake {
      some(:number) => [:number(made_up.number(player))]
      some(:team) => [:team(if player < 15 { :home } else { :away })]
      else => []
    }

    expect corrections(picture) == expected
  }
}

test "a wrong score is always caught, and only the real one for that moment is suggested" (
  seed: Int,
) {
  run = trial(seed, 0.0, 0, :score)
  for picture in run.camera.pictures {
    truth = run.truth(picture)
    if truth.mistake is some(:score) and truth.written.score is some((home, away)) {
      expect corrections(picture) is [none]
        or corrections(picture) == [:score(Score { home, away })]
    } else {
      expect picture.findings.is_empty()
    }
  }
}

test "pictures share an offset and keep their order, however bad the captions" (seed: Int) {
  run = trial(seed, 0.5, 3)
  var taken = Int.min_value(), reached = Int.min_value()
  for picture in run.camera.pictures {
    :fixed(fix) = run.camera.clock else {
      expect picture.placement is none and picture.event is none
      continue
    }

    second = run.truth(picture).frame.second
    expect taken <= second and picture.placement?.time == second + run.offset - fix.offset
    taken = second
    if picture.event is some(event) {
      expect reached <= event.span.first
      reached = event.span.first
    }
  }
}

// The tests above would pass if the program never fixed a clock or reported anything.
test "most clocks are fixed, and then a player who's five minutes from the field is always caught" {
  var fixed = 0, caught = 0
  for seed in 0..100 {
    run = trial(seed, 0.3, 1)
    if run.camera.clock is not :fixed(_) { continue }
    fixed += 1
    for picture in run.camera.pictures {
      Truth { frame, mistake: some(:player(named)), .. } = run.truth(picture) else continue
      is_near = frame.second + 300 >= run.game.came_on[named]
        and frame.second - 300 <= run.game.as_recorded(run.game.went_off[named])
      if frame.scene is :play and not is_near {
        expect picture.findings.any(finding => finding.problem is :impossible(_, _))
        caught += 1
      }
    }
  }

  expect fixed >= 90 and caught >= 200
}

test "most wrong scores and misspelled names get a suggestion" {
  slip = each<Mistake?>(:score, :spelling)
  var reported = 0, corrected = 0
  for seed in 0..20 {
    findings = trial(seed, 0.0, 0, slip).camera.pictures.flat_map(picture => picture.findings)
    reported += findings.size
    corrected += findings.count(finding => finding.correction is not none)
  }

  expect reported >= 400 and corrected * 3 >= reported * 2
}

test "the made-up matches have every kind of event, in every period" {
  var seen = Set<Text>()
  for seed in 0..100 {
    var rng = random.new(seed)
    for event in record_file.parse(Match.play(edit rng).json()).events {
      seen.add("{event.incident}".cut('(').0.trim_prefix(":"))
      if event.incident is :substitution(_, _) { seen.add(event.minute.text()) }
      if event.minute.added > 0 { seen.add("{event.minute.regular}+") }
    }
  }

  expect ["goal", "own_goal", "yellow", "second_yellow", "red"].all(kind => seen.has(kind))
  expect ["46'", "91'", "106'", "45+", "90+", "105+", "120+"].all(minute => seen.has(minute))
}
