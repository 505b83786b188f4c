// Places one camera's pictures in the match.
part placing_rules

import ./caption { Caption }
import ./clock { Estimate, Evidence }
import ./photos { Photo }
import ./record { Event, Record }
import ./timeline { Span }

pub data Shot { photo: Photo, caption: Caption }

// `time` is the best guess at when a picture was taken, and `window` is all that it could be.
pub data Placement { time: Int, window: Span }

// A picture's camera time, and the windows of the events that its caption identifies.
// It's live unless the caption only says that it's from after them.
data Sighting { time: Int, windows: List<Span>, is_live: Bool }

// Whether two of the windows come within this many seconds of each other.
fn Sighting.has_neighbors(self, seconds: Int) -> Bool {
  @windows.any(
    a => @windows.any(b => a != b and a.first <= b.last + seconds and b.first <= a.last + seconds)
  )
}

// Whether two pictures of one event could fall in different windows. They're three minutes long.
fn Sighting.is_doubtful(self) -> Bool { @has_neighbors(179) }

// The offsets that would put the picture in this window.
fn Sighting.offsets(self, window: Span) -> Span {
  Span { first: @time - window.last, last: @time - window.first }
}

fn Sighting.fits(self, offset: Int) -> Bool { @windows.any(window => @offsets(window).has(offset)) }

fn sighting_in(record: Record, shot: Shot) -> Sighting? {
  claim if result is some(sighting) { is_sighting_of(record, shot, sighting) }

  time = try shot.photo.time
  events = record.events.filter(event => shot.caption.identifies(event))
  sighting = Sighting {
    time,
    windows: events.map(event => event.window()),
    is_live: events.any(event => shot.caption.shows_live(event)),
  }

  // One picture mustn't give an offset the votes of two events that are close together.
  if events.is_empty() or sighting.has_neighbors(0) { none } else { sighting }
}

// Whether a picture that has already voted could be of the same minute as this one.
fn is_repeat(by_minute: Map<Span, Evidence>, sighting: Sighting) -> Bool {
  sighting.windows.any(
    window => by_minute.get(window) is some(evidence)
      and evidence.spans.any(span => span.overlaps(sighting.offsets(window)))
  )
}

// Events in one minute, such as a double substitution, share a window, and so are one to the clock.
fn tally(sightings: [Sighting]) -> Map<Span, Evidence> {
  claim come_from(sightings, result)

  // If a player scores at 23' and 26', two frames of one goal could vote for a goal each. So such
  // a picture votes last, and only if it can't be a repeat.
  var voters = copy sightings
  voters.sort_by_int(sighting => Int(sighting.is_doubtful()))
  var by_minute = Map<Span, Evidence>()
  for sighting in voters {
    invariant come_from(sightings, by_minute)

    if sighting.is_doubtful() and is_repeat(by_minute, sighting) { continue }
    for window in sighting.windows {
      edit evidence = by_minute.get_or_insert(window, Evidence { spans: [] })
      evidence.spans.push_unique(sighting.offsets(window))
    }
  }

  by_minute
}

// "Reacts after being booked" may be long after. So where live pictures of two events agree on an
// offset, such a picture only votes if it agrees with them.
fn without_late(sightings: [Sighting]) -> List<Sighting> {
  claim every sighting in result { sightings.has(sighting) }

  leaders = clock.leading_offsets(tally(sightings.filter(sighting => sighting.is_live)).values())
  sightings.filter(
    sighting => sighting.is_live
      or leaders.is_empty()
      or leaders.any(offset => sighting.fits(offset))
  )
}

pub fn gather_evidence(record: Record, shots: [Shot]) -> List<Evidence> {
  // Three votes for an offset are three events in different minutes, in three different pictures.
  claim every offset: Int {
    if clock.agreeing(result, offset) >= 3 { shows_three_minutes(record, shots, offset) }
  }

  sightings = without_late(shots.filter_map(shot => sighting_in(record, shot)))
  by_minute = tally(sightings)
  prove every sighting in sightings {
    any shot in shots { is_sighting_of(record, shot, sighting) }
  }

  prove every offset: Int {
    if clock.agreeing(by_minute.values(), offset) >= 3 {
      shows_three_minutes(record, shots, offset)
    }
  } by {
    three_votes_are_three_minutes(record, shots, by_minute, offset)
  }

  by_minute.values()
}

pub fn place(estimate: Estimate, photo: Photo) -> Placement? {
  :fixed(fix) = estimate else return none
  time = try photo.time
  Placement { time: fix.time_of(time), window: fix.window_of(time) }
}
