// Reviews all the photos of a made-up match together, from three cameras with wrong clocks, and
// compares the result with what really happened.
import random { Rng }
import ../helpers/captioner { Mistake, Written }
import ../../findings { Correction }
import ../helpers/made_up { Frame, Happening, Match }
import ../../photos { Photo, Sync }
import ../../record { Record, Score, Shirt }
import ../../record_file
import ../../report
import ../../review { Camera, Picture }
import ../../timeline { Span }

// What a photo really shows, and what's wrong with its caption.
data Truth { frame: Frame, mistake: Mistake?, written: Written }

// One camera's pictures. A photo's id is its index in `truths`, so cameras share ids.
data Trial { game: Match, offset: Int, truths: List<Truth>, camera: Camera }

// Some captions of open play name a random player, and so do all those of `spoiled_events` events.
// Half of the others have the `slip`.
data Errors { play_rate: F64 = 0.0, spoiled_events: Int = 0, slip: Mistake? = none }

fn caption_frames(edit rng: Rng, game: Match, frames: [Frame], errors: Errors) -> List<Truth> {
  events = frames.filter_map(frame => frame.event)
  spoiled = rng.sample(events, min(errors.spoiled_events, events.size))
  culprit = rng.below(made_up.player_count)
  frames.map(frame => {
    var named = frame.shows
    if frame.scene is :play and rng.chance(errors.play_rate) {
      named = rng.below(made_up.player_count)
    }

    if frame.event is some(event) and spoiled.has(event) { named = culprit }
    var mistake = if rng.chance(0.5) { errors.slip } else { none }
    if named != frame.shows { mistake = :player(named) }
    Truth { frame, mistake, written: captioner.write(edit rng, game, frame, mistake) }
  })
}

// Each camera's share of the frames. The last two often have too few events to fix their clocks.
const coverage = [("A", 1.0), ("B", 0.25), ("C", 0.1)]

// All that reaches the desk from one match, shuffled, and its review.
data Desk { record: Record, photos: List<Photo>, cameras: List<Camera>, trials: List<Trial> }

fn desk(seed: Int, errors: Errors) -> Desk {
  var rng = random.new(seed)
  game = Match.play(edit rng)
  record = record_file.parse(game.json()) catch e {
    panic("a made-up record is refused: {e.message}")
  }

  var photos = List<Photo>(), rolls = Map<Text, (Int, List<Truth>)>(), offset = 0
  for (camera, share) in coverage {
    // Cameras whose clocks agree are the ones that would gain from each other's votes.
    if rng.chance(0.6) { offset = rng.between(-100_000, 100_000) }
    frames = game.frames.filter(_ => rng.chance(share))
    truths = caption_frames(edit rng, game, frames, errors)
    for at, truth in truths {
      time = if rng.chance(0.1) { none } else { some(truth.frame.second + offset) }
      photos.push(Photo { id: "{at}", camera, time, caption: truth.written.text })
    }

    rolls[camera] = (offset, truths)
  }

  rng.shuffle(edit photos)
  cameras = review.review(record, photos)
  trials = cameras.map(camera => Trial {
    game,
    offset: rolls[camera.name].0,
    truths: rolls[camera.name].1,
    camera,
  })

  Desk { record, photos, cameras, trials }
}

fn Trial.truth(self, picture: Picture) -> read Truth {
  @truths[picture.photo.id.to_int() else panic("an id is an index")]
}

// Without a time, an unused substitute's kickabout reads as play (see NOTES.md).
fn Trial.is_taken_for_play(self, picture: Picture) -> Bool {
  frame = @truth(picture).frame
  frame.scene is :kickabout and picture.placement is none and not @game.has_played(frame.shows)
}

// All the other pictures.
fn Trial.pictures(self) -> List<Picture> {
  @camera.pictures.filter(picture => not @is_taken_for_play(picture))
}

fn player_of(shirt: Shirt) -> Int { Int(shirt.side is :away) * 15 + shirt.number - 1 }

fn corrections(picture: Picture) -> List<Correction?> {
  picture.findings.map(finding => finding.correction)
}

test "correct captions are left alone, and the real offset is in range" (seed: Int) {
  for run in desk(seed, Errors {}).trials {
    expect run.pictures().all(picture => picture.findings.is_empty())
    if run.camera.clock is :fixed(fix) { expect fix.range.has(run.offset) }
  }
}

test "one miscaptioned event doesn't mislead the clock, or get a correct caption reported" (
  seed: Int,
) {
  for run in desk(seed, Errors { play_rate: 0.3, spoiled_events: 1 }).trials {
    if run.camera.clock is :fixed(fix) { expect fix.range.has(run.offset) }
    for picture in run.pictures() {
      expect picture.findings.is_empty() or run.truth(picture).mistake is not none
    }
  }
}

table told_later(scene: made_up.Scene) -> Str? {
  :card   => "reacts after being booked"
  :red    => "looks on after being sent off"
  :change => "smiles after being substituted"
  else    => none
}

test "with two goals pictured, late pictures of the other events don't mislead the clock" (
  seed: Int,
) {
  var rng = random.new(seed)
  game = Match.play(edit rng)
  delay = rng.between(400, 900)
  var photos = List<Photo>(), minutes = Set<Text>()
  for at, frame in game.frames {
    late = told_later(frame.scene)
    event = game.events[frame.event else continue]

    // A player's two goals may be too close together to count.
    is_goal = frame.scene is :goal and game.goals_by[frame.shows] == 1
    if late is none and not is_goal { continue }
    if is_goal { minutes.add(event.minute) }
    photos.push(Photo {
      id: "{at}",
      camera: "A",
      time: frame.second + if is_goal { 0 } else { delay },
      caption: "{made_up.surname(frame.shows)} {late else "scores"}",
    })
  }

  if minutes.size < 2 { return }
  camera = review.review(record_file.parse(game.json()), photos)[0]
  expect camera.flagged() == 0
  if camera.clock is :fixed(fix) { expect fix.range.has(0) }
}

test "an unused substitute's kickabout is reported if it can't be placed" {
  var seen = 0
  for seed in 0..40 {
    for run in desk(seed, Errors {}).trials {
      for picture in run.camera.pictures.filter(picture => run.is_taken_for_play(picture)) {
        expect picture.findings is [finding]
          and finding.problem is :impossible(shirt, :never_played)
          and player_of(shirt) == run.truth(picture).frame.shows
        seen += 1
      }
    }
  }

  expect seen > 0
}

test "nobody is suggested for play or a goal after they really left" (seed: Int) {
  errors = Errors { play_rate: 0.9, spoiled_events: 1, slip: each<Mistake?>(none, :spelling) }
  for run in desk(seed, errors).trials {
    for picture in run.camera.pictures {
      frame = run.truth(picture).frame
      for finding in picture.findings {
        if finding.correction is some(:player(shirt))
            and frame.scene is not :change | :red | :bench {
          expect frame.second < run.game.went_off[player_of(shirt)]
        }
      }
    }
  }
}

test "a wrong number or team is always caught, and put right" (seed: Int) {
  for run in desk(seed, Errors { slip: each<Mistake?>(:number, :team) }).trials {
    for picture in run.pictures() {
      truth = run.truth(picture)
      player = truth.frame.shows
      expected: List<Correction?> = match truth.mistake {
        some(:number) => [:number(made_up.number(player))]
        some(:team) => [:team(if player < 15 { :home } else { :away })]
        else => []
      }

      expect corrections(picture) == expected
    }
  }
}

// The teammate whose number a caption gives the pictured player.
fn wearer_in(truth: Truth) -> Int {
  player = truth.frame.shows
  text = truth.written.text
  name = made_up.surname(player)
  teammates = List.filled_by(15, at => player / 15 * 15 + at)
  teammates.first_where(other => {
    number = made_up.number(other)
    text.contains("{name} ({number})") or text.contains("#{number} {name}")
  }) else panic("a wrong number is written out")
}

test "a wrong number's wearer is offered if they were well on the field, and never once they'd left" {
  var offered = 0, gone = 0
  for seed in 0..30 {
    for run in desk(seed, Errors { slip: :number }).trials {
      for picture in run.pictures() {
        truth = run.truth(picture)
        [finding] = picture.findings else continue
        (scene, second) = (truth.frame.scene, truth.frame.second)
        wearer = wearer_in(truth)
        if finding.wearer is some(shirt) {
          expect player_of(shirt) == wearer and scene is :play | :kickabout
          expect second < run.game.went_off[wearer]
          expect run.game.has_played(wearer) or picture.placement is not none
          offered += 1
        } else if scene is :play {
          // With no time, they have to have stayed on to the end.
          until = if picture.placement is none { 100_000 } else { second + 600 }
          expect not (run.game.is_on(wearer, second) and run.game.is_on(wearer, until))
          gone += Int(run.game.went_off[wearer] <= second)
        }
      }
    }
  }

  expect offered >= 500 and gone >= 100
}

test "a wrong score is always caught, and only the real one for that moment is suggested" (
  seed: Int,
) {
  for run in desk(seed, Errors { slip: :score }).trials {
    for picture in run.pictures() {
      truth = run.truth(picture)
      if truth.mistake is some(:score) and truth.written.score is some((home, away)) {
        expect corrections(picture) is [none]
          or corrections(picture) == [:score(Score { home, away })]
      } else {
        expect picture.findings.is_empty()
      }
    }
  }
}

test "pictures share an offset and keep their order, however bad the captions" (seed: Int) {
  for run in desk(seed, Errors { play_rate: 0.5, spoiled_events: 3 }).trials {
    var taken = Int.min_value(), reached = Int.min_value()
    for picture in run.camera.pictures {
      (:fixed(fix), some(_)) = (run.camera.clock, picture.photo.time) else {
        expect picture.placement is none and picture.event is none
        continue
      }

      second = run.truth(picture).frame.second
      expect taken <= second and picture.placement?.time == second + run.offset - fix.offset
      taken = second
      if picture.event is some(event) {
        expect reached <= event.span.first
        reached = event.span.first
      }
    }
  }
}

test "every photo comes out once, and each camera is reviewed as if it were alone" (seed: Int) {
  all = desk(seed, Errors { play_rate: 0.5, spoiled_events: 1 })
  listed = all.cameras.flat_map(camera => camera.pictures.map(picture => picture.photo))
  expect listed.size == all.photos.size and all.photos.all(photo => listed.has(photo))
  for camera in all.cameras {
    own = all.photos.filter(photo => photo.camera == camera.name)
    expect review.review(all.record, own) == [camera]
  }
}

fn with_its_red_card(event: Happening) -> List<Happening> {
  red = Happening { ..event, json: event.json.replace("second_yellow", "red") }
  if red == event { [event] } else { [event, red] }
}

test "listing the red card after each second yellow changes nothing in the report" {
  var seen = 0
  for seed in 0..60 {
    var rng = random.new(seed)
    game = Match.play(edit rng)
    events = game.events.flat_map(with_its_red_card)
    if events.size == game.events.size { continue }
    all = desk(seed, Errors { spoiled_events: 3 })
    record = record_file.parse(Match { ..game, events }.json())
    expect report.text(record, review.review(record, all.photos), true)
      == report.text(all.record, all.cameras, true)
    seen += 1
  }

  expect seen >= 10
}

// The events that the camera really has a picture of, with a time.
fn Trial.events_pictured(self, only_live: Bool) -> List<Happening> {
  timed = @camera.pictures.filter(
    picture => picture.photo.time is not none
      and not (only_live and picture.photo.caption.contains("after being"))
  )
  timed.filter_map(picture => @truth(picture).frame.event).map(at => @game.events[at])
}

// The minutes of those that pass this test. Only one counts without a live picture.
fn Trial.count_minutes(self, passes: fn(Happening) -> Bool) -> Int {
  [all, live] = [false, true].map(
    only_live => Set.of(@events_pictured(only_live).filter(passes).map(event => event.minute)).size
  ) else panic("there are two")
  live + Int(all > live)
}

test "a clock is fixed only by three minutes that its own camera really pictured" (seed: Int) {
  for run in desk(seed, Errors {}).trials {
    if run.camera.clock is :fixed(fix) {
      expect fix.basis is :events(events) and 3 <= events <= run.count_minutes(_ => true)
    }
  }
}

test "every pictured event that's seven minutes from any other counts toward the clock" (
  seed: Int,
) {
  for run in desk(seed, Errors {}).trials {
    clear = run.count_minutes(
      event => run.game.events.all(
        other => other.minute == event.minute or (other.second - event.second).abs() >= 420
      )
    )

    match run.camera.clock {
      :fixed(fix) => expect fix.basis is :events(events) and events >= clear
      :too_few_events(agreeing) => expect agreeing >= clear
      :ambiguous => {}
      :frames_disagree(_, _) | :frames_contradicted(_) => panic("there are no sync frames")
    }
  }
}

test "a picture that can't be placed is marked so, and judged as if it had no time" (seed: Int) {
  all = desk(seed, Errors { play_rate: 0.5, spoiled_events: 3, slip: :score })
  for camera in all.cameras {
    lines = report.text(all.record, [camera], true).lines().map(line => "{line}")
    is_fixed = camera.clock is :fixed(_)
    expect lines[1].starts_with("  Time-based checks are unavailable") == not is_fixed
    untimed = review.review(all.record, camera.pictures.map(picture => Photo {
      ..picture.photo,
      time: none,
    }))

    for at, picture in camera.pictures {
      is_placed = is_fixed and picture.photo.time is not none
      expect lines.has("  {picture.photo.id}, time-based checks unavailable") == not is_placed
      expect is_placed or picture.findings == untimed[0].pictures[at].findings
    }
  }
}

// The tests above would pass if the program never fixed a clock or reported anything.
test "most clocks are fixed, and then a player who's five minutes from the field is always caught" {
  var fixed = Map<Text, Int>(), caught = 0
  for seed in 0..100 {
    for run in desk(seed, Errors { play_rate: 0.3, spoiled_events: 1 }).trials {
      if run.camera.clock is not :fixed(_) { continue }
      fixed.increment(run.camera.name)
      for picture in run.camera.pictures {
        Truth { frame, mistake: some(:player(named)), .. } = run.truth(picture) else continue
        is_near = frame.second + 300 >= run.game.came_on[named]
          and frame.second - 300 <= run.game.as_recorded(run.game.went_off[named])
        if frame.scene is :play and picture.photo.time is not none and not is_near {
          expect picture.findings.any(finding => finding.problem is :impossible(_, _))
          caught += 1
        }
      }
    }
  }

  expect fixed["A"] >= 90 and caught >= 200
  expect 20 <= fixed["B"] <= 80  // So the tests see plenty of clocks that are, and that aren't.
}

test "most wrong scores and misspelled names get a suggestion" {
  slip = each<Mistake?>(:score, :spelling)
  var reported = 0, corrected = 0
  for seed in 0..20 {
    busy = desk(seed, Errors { slip }).cameras.filter(camera => camera.name == "A")
    findings = busy[0].pictures.flat_map(picture => picture.findings)
    reported += findings.size
    corrected += findings.count(finding => finding.correction is not none)
  }

  expect reported >= 400 and corrected * 3 >= reported * 2
}

test "the made-up matches have every kind of event, in every period" {
  var seen = Set<Text>()
  for seed in 0..100 {
    var rng = random.new(seed)
    for event in record_file.parse(Match.play(edit rng).json()).events {
      seen.add("{event.incident}".cut('(').0.trim_prefix(":"))
      if event.incident is :substitution(_, _) { seen.add(event.minute.text()) }
      if event.minute.added > 0 { seen.add("{event.minute.regular}+") }
    }
  }

  expect ["goal", "own_goal", "yellow", "second_yellow", "red"].all(kind => seen.has(kind))
  expect ["46'", "91'", "106'", "45+", "90+", "105+", "120+"].all(minute => seen.has(minute))
}

fn Desk.trial(self, camera: Str) -> read Trial {
  @trials.first_where(run => run.camera.name == camera) else panic("the camera has pictures")
}

fn Desk.second_of(self, photo: Photo) -> Int? { (try photo.time) - @trial(photo.camera).offset }

// Something true about when the photo was taken, with all the error that's allowed. Only C links.
fn Desk.draw_sync(self, edit rng: Rng, photo: Photo) -> Sync? {
  second = try @second_of(photo)
  if photo.camera == "C" and rng.chance(0.6) {
    together = @photos.filter(
      other => other.camera != "C" and @second_of(other) is some(its) and (its - second).abs() <= 5
    )
    other = try rng.choice(together)
    return :link(other.camera, try other.time)
  }

  if rng.chance(0.5) { return :time(second + rng.between(-10, 10)) }
  near = second + rng.between(-90, 30)
  periods = @trial(photo.camera).game.periods
  period = try periods.first_where(period => period.kickoff <= near <= period.whistle)
  first = near - (near - period.kickoff) % 60
  :minute(Span { first, last: first + 59 })
}

// The same desk, once it has made a few pictures sync frames. They're all right.
fn synced_desk(seed: Int, errors: Errors) -> Desk {
  all = desk(seed, errors)
  var rng = random.new(seed), photos = copy all.photos
  for edit photo in photos {
    share = if photo.camera == "C" { 0.2 } else { 0.02 }
    if rng.chance(share) { photo.sync = all.draw_sync(edit rng, photo) }
  }

  cameras = review.review(all.record, photos)
  trials = cameras.map(camera => Trial { ..all.trial(camera.name), camera })
  Desk { record: all.record, photos, cameras, trials }
}

test "right sync frames fix a clock, and correct captions are still left alone" (seed: Int) {
  for run in synced_desk(seed, Errors {}).trials {
    expect run.pictures().all(picture => picture.findings.is_empty())
    frames = run.camera.pictures.count(picture => picture.photo.sync is not none)
    usable = frames - run.camera.unused_links.size
    if usable == 0 { continue }
    expect run.camera.clock is :fixed(fix)
      and fix.basis == :sync_frames(usable)
      and fix.range.has(run.offset)
  }
}

test "right sync frames keep the true offset in the margin, however bad the captions" {
  var checked = 0, linked = 0
  for seed in 0..100 {
    all = synced_desk(seed, Errors { play_rate: 0.9, spoiled_events: 10 })
    for run in all.trials {
      sources = run.camera.pictures
        .filter_map(picture => picture.photo.linked_camera())
        .map(name => all.trial(name))
      is_misled =
        sources.any(other => other.camera.clock is :fixed(fix) and not fix.range.has(other.offset))
      if is_misled { continue }
      expect run.camera.clock is not :frames_disagree(_, _)
      :fixed(fix) = run.camera.clock else continue
      if fix.basis is :events(_) { continue }
      expect fix.range.has(run.offset)
      checked += 1
      linked += Int(sources.size > run.camera.unused_links.size)
      for picture in run.camera.pictures {
        frame = run.truth(picture).frame
        for correction in corrections(picture) {
          if correction is some(:player(shirt)) and frame.scene is not :change | :red | :bench {
            expect frame.second < run.game.went_off[player_of(shirt)]
          }
        }
      }
    }
  }

  expect checked >= 150 and linked >= 40
}

test "a camera is reviewed as if it were alone with those that it links to" (seed: Int) {
  all = synced_desk(seed, Errors { play_rate: 0.5, spoiled_events: 1 })
  for camera in all.cameras {
    names = camera.pictures.filter_map(picture => picture.photo.linked_camera()) + [camera.name[..]]
    kept = all.photos.filter(photo => names.has(photo.camera))
    expect review.review(all.record, kept).has(camera)
  }
}
