// Places one camera's pictures in the match.
part placing_rules

import ./caption { Caption }
import ./clock { Estimate, Evidence, Fix, Testimony }
import ./photos { Photo }
import ./record { Event, Record }
import ./timeline { Span }

// If the photo links to another camera, `linked_clock` is that camera's, if it's fixed. It's all
// that one camera's review knows of another.
pub data Shot { photo: Photo, caption: Caption, linked_clock: Fix? = none }

// `time` is the best guess at when a picture was taken, and `window` is all that it could be.
pub data Placement { time: Int, window: Span }

// A picture's camera time, and the windows of the events that its caption identifies.
// `live` has those of the events that it's said to show, and not just to be from after.
data Sighting { time: Int, windows: List<Span>, live: List<Span> }

// The sighting without what may be late, if that leaves anything.
fn Sighting.live_part(self) -> Sighting? {
  if @live.is_empty() { none } else { Sighting { ..self, windows: @live } }
}

// Whether two of the windows come within this many seconds of each other.
fn Sighting.has_neighbors(self, seconds: Int) -> Bool {
  @windows.any(
    a => @windows.any(b => a != b and a.first <= b.last + seconds and b.first <= a.last + seconds)
  )
}

// Whether two pictures of one event could fall in different windows. They're three minutes long.
fn Sighting.is_doubtful(self) -> Bool { @has_neighbors(179) }

// The offsets that would put the picture in this window.
fn Sighting.offsets(self, window: Span) -> Span {
  Span { first: @time - window.last, last: @time - window.first }
}

fn Sighting.fits(self, offset: Int) -> Bool { @windows.any(window => @offsets(window).has(offset)) }

fn sighting_in(record: Record, shot: Shot) -> Sighting? {
  claim if result is some(sighting) { is_sighting_of(record, shot, sighting) }
  claim if result is some(sighting) { are_live_windows(record, shot, sighting.live) }

  time = try shot.photo.time
  events = record.events.filter(event => shot.caption.identifies(event))
  sighting = Sighting {
    time,
    windows: events.map(event => event.window()),
    live: events.filter(event => shot.caption.shows_live(event)).map(event => event.window()),
  }

  // One picture mustn't give an offset the votes of two events that are close together.
  if events.is_empty() or sighting.has_neighbors(0) { none } else { sighting }
}

// Whether a picture that has already voted could be of the same minute as this one.
fn is_repeat(by_minute: Map<Span, Evidence>, sighting: Sighting) -> Bool {
  sighting.windows.any(
    window => by_minute.get(window) is some(evidence)
      and evidence.spans.any(span => span.overlaps(sighting.offsets(window)))
  )
}

// Events in one minute, such as a double substitution, share a window, and so are one to the clock.
fn tally(sightings: [Sighting]) -> Map<Span, Evidence> {
  claim come_from(sightings, result)

  // If a player scores at 23' and 26', two frames of one goal could vote for a goal each. So such
  // a picture votes last, and only if it can't be a repeat.
  var voters = copy sightings
  voters.sort_by_int(sighting => Int(sighting.is_doubtful()))
  var by_minute = Map<Span, Evidence>()
  for sighting in voters {
    invariant come_from(sightings, by_minute)

    if sighting.is_doubtful() and is_repeat(by_minute, sighting) { continue }
    for window in sighting.windows {
      edit evidence = by_minute.get_or_insert(window, Evidence { spans: [] })
      evidence.spans.push_unique(sighting.offsets(window))
    }
  }

  by_minute
}

// "Reacts after being booked" may be long after. So where live pictures of two events agree on an
// offset, such a picture only votes if it agrees with them.
fn without_late(sightings: [Sighting], live: [Evidence]) -> List<Sighting> {
  claim every sighting in result { sightings.has(sighting) }

  leaders = clock.leading_offsets(live)
  sightings.filter(
    sighting => not sighting.live.is_empty()
      or leaders.is_empty()
      or leaders.any(offset => sighting.fits(offset))
  )
}

// The offsets that fit every one of these sightings.
fn common_offsets(sightings: [Sighting]) -> List<Span> {
  claim every offset: Int {
    if all_fit(sightings, offset) {
      any span in result { span.first <= offset <= span.last }
    }
  }

  var common: List<Span> = [Span { first: Int.min_value(), last: Int.max_value() }]
  for sighting in sightings {
    common = common.flat_map(
      span => sighting.windows.filter_map(window => span.shared_with(sighting.offsets(window)))
    )
    common.dedup()  // Events in one minute repeat a window.
  }

  common
}

pub fn gather_evidence(record: Record, shots: [Shot]) -> Testimony {
  // Three votes for an offset are three events in different minutes, in three different pictures.
  claim every offset: Int {
    if clock.agreeing(result.events, offset) >= 3 { shows_three_minutes(record, shots, offset) }
  }

  claim every offset: Int {
    if clock.agreeing(result.live, offset) >= 2 { shows_two_live(record, shots, offset) }
  }

  claim every offset: Int {
    if explains_live(record, shots, offset) {
      any span in result.prompt { span.first <= offset <= span.last }
    }
  }

  sightings = shots.filter_map(shot => sighting_in(record, shot))
  live_sightings = sightings.filter_map(sighting => sighting.live_part())
  live = tally(live_sightings)
  voters = without_late(sightings, live.values())
  by_minute = tally(voters)
  prove every sighting in voters {
    any shot in shots { is_sighting_of(record, shot, sighting) }
  }

  prove every offset: Int {
    if clock.agreeing(by_minute.values(), offset) >= 3 {
      shows_three_minutes(record, shots, offset)
    }
  } by {
    three_votes_are_three_minutes(record, shots, by_minute, offset)
  }

  prove every sighting in live_sightings {
    any shot in shots { is_live_part_of(record, shot, sighting) }
  }

  prove every offset: Int {
    if clock.agreeing(live.values(), offset) >= 2 { shows_two_live(record, shots, offset) }
  } by {
    two_votes_are_two_live(record, shots, live, offset)
  }

  prove every offset: Int {
    if explains_live(record, shots, offset) { all_fit(live_sightings, offset) }
  } by {
    live_parts_fit(record, shots, live_sightings, offset)
  }

  Testimony {
    events: by_minute.values(),
    live: live.values(),
    prompt: common_offsets(live_sightings),
  }
}

pub fn place(estimate: Estimate, photo: Photo) -> Placement? {
  :fixed(fix) = estimate else return none
  time = try photo.time
  Placement { time: fix.time_of(time), window: fix.window_of(time) }
}
