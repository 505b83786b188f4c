// Estimates a camera's clock offset, which is its time minus the record's, in seconds.
//
// A picture of a known event is only explained by a short span of offsets. Each event votes for the
// offsets that explain any of its pictures, and the offset with the most votes wins. Events vote,
// and not pictures, because a burst of frames shares one caption and so shares its mistakes.
import ./timeline { Span }

// It takes three events for two of them to outvote a wrong caption.
pub const min_events = 3

// One event's pictures span about three minutes. A range twice as wide holds two rival answers.
const max_range_seconds = 360

// The offsets that would explain each picture of one event.
pub data Evidence { spans: List<Span> }

// All that one camera's pictures say about its clock.
pub data Testimony {
  events: List<Evidence>,
  live: List<Evidence>,  // without the pictures from after an event, which may be late
  prompt: List<Span>,    // the offsets that explain every live picture
}

// How many events or sync frames agree with a clock's offset.
pub type Basis = events(Int) | sync_frames(Int)

// `offset` is the best guess, and findings have to hold for all of `range`. Going by events, that
// has every offset that would win if one more event were on its side.
pub data Fix { offset: Int, range: Span, basis: Basis }

pub type Estimate =
  | fixed(Fix)
  | too_few_events(agreeing: Int)
  | ambiguous
  | frames_disagree(earlier_id: Text, later_id: Text)
  | frames_contradicted(events: Int)

pub fn Evidence.supports(self, offset: Int) -> Bool { @spans.any(span => span.has(offset)) }

fn supporters(evidence: [Evidence], offset: Int) -> Int {
  claim result == agreeing(evidence, offset)

  evidence.count(event => event.supports(offset))
}

// Pictures from after events may all be equally late, so together they get one vote.
fn Testimony.votes(self, offset: Int) -> Int {
  claim result == counted(self, offset)

  min(supporters(@events, offset), supporters(@live, offset) + 1)
}

fn Testimony.spans(self) -> List<Span> {
  @events.flat_map(event => event.spans) + @live.flat_map(event => event.spans)
}

// The ends of spans that have the most votes, or none of them unless that's at least two. A span
// that has any offset with the most votes has one of these, since all spans are equally long.
pub fn leading_offsets(evidence: [Evidence]) -> List<Int> {
  ends = evidence.flat_map(event => event.spans).flat_map(span => [span.first, span.last])
  most = ends.map(offset => supporters(evidence, offset)).max() else 0
  ends.filter(offset => most >= 2 and supporters(evidence, offset) == most)
}

// How many events have a picture that this offset explains.
pub spec fn agreeing(evidence: [Evidence], offset: Int) -> Int {
  evidence.count(event => any span in event.spans { span.first <= offset <= span.last })
}

// How many of those count, when all but one have to be pictured live.
pub spec fn counted(testimony: Testimony, offset: Int) -> Int {
  min(agreeing(testimony.events, offset), agreeing(testimony.live, offset) + 1)
}

// Whether no offset has two votes more than this one.
pub spec fn is_contender(testimony: Testimony, offset: Int) -> Bool {
  every other: Int { counted(testimony, other) <= counted(testimony, offset) + 1 }
}

// Whether some offset has this many votes, and none has more.
pub spec fn is_most(testimony: Testimony, most: Int) -> Bool {
  (any offset: Int { counted(testimony, offset) == most })
    and every offset: Int { counted(testimony, offset) <= most }
}

spec fn has_every_span(spans: [Span], evidence: [Evidence]) -> Bool {
  every event in evidence {
    every span in event.spans { spans.has(span) }
  }
}

// Votes are only gained where a span starts, so no offset beats the nearest start below it.
proof fn a_start_does_as_well(testimony: Testimony, spans: [Span], offset: Int) {
  require has_every_span(spans, testimony.events), has_every_span(spans, testimony.live)
  claim if counted(testimony, offset) > 0 {
    any span in spans {
      span.first <= offset and counted(testimony, span.first) >= counted(testimony, offset)
    }
  }

  if spans.filter(span => span.first <= offset).max_by(span => span.first) is some(nearest) {
    prove agreeing(testimony.events, nearest.first) >= agreeing(testimony.events, offset)
    prove agreeing(testimony.live, nearest.first) >= agreeing(testimony.live, offset)
  }
}

// If no span starts between `low` and the offset, then `low` has all of its votes.
proof fn a_start_in_range_does_as_well(testimony: Testimony, spans: [Span], low: Int, offset: Int) {
  require has_every_span(spans, testimony.events), has_every_span(spans, testimony.live)
  require low <= offset
  claim counted(testimony, low) >= counted(testimony, offset) or any span in spans {
    low <= span.first <= offset and counted(testimony, span.first) >= counted(testimony, offset)
  }

  nearest =
    spans.filter(span => low <= span.first <= offset).max_by(span => span.first)?.first else low
  prove agreeing(testimony.events, nearest) >= agreeing(testimony.events, offset)
  prove agreeing(testimony.live, nearest) >= agreeing(testimony.live, offset)
}

// They're only lost where one ends, so no offset beats the nearest end above it.
proof fn an_end_does_as_well(testimony: Testimony, spans: [Span], offset: Int) {
  require has_every_span(spans, testimony.events), has_every_span(spans, testimony.live)
  claim if counted(testimony, offset) > 0 {
    any span in spans {
      span.last >= offset and counted(testimony, span.last) >= counted(testimony, offset)
    }
  }

  if spans.filter(span => span.last >= offset).min_by(span => span.last) is some(nearest) {
    prove agreeing(testimony.events, nearest.last) >= agreeing(testimony.events, offset)
    prove agreeing(testimony.live, nearest.last) >= agreeing(testimony.live, offset)
  }
}

pub fn estimate(testimony: Testimony) -> Estimate {
  claim result is :fixed(_) | :too_few_events(_) | :ambiguous

  // A clock is only fixed by three events or more, and only lacks events if no offset has three.
  claim if result is :fixed(fix) {
    fix.basis is :events(events) and counted(testimony, fix.offset) == events >= 3
  }

  claim if result is :too_few_events(_) {
    every offset: Int { counted(testimony, offset) < 3 }
  }

  // No offset does better, and the range has every offset that comes within one event.
  claim if result is :fixed(fix) {
    every offset: Int {
      counted(testimony, offset) <= counted(testimony, fix.offset)
        and if counted(testimony, offset) >= counted(testimony, fix.offset) - 1 {
          fix.range.first <= offset <= fix.range.last
        }
    }
  }

  // It also has every offset that explains all the live pictures.
  claim if result is :fixed(fix) {
    every span in testimony.prompt {
      fix.range.first <= span.first and span.last <= fix.range.last
    }
  }

  // The range is no wider than that takes, or than six minutes. A clock is only ambiguous if it
  // would be wider, or if an offset that explains all the live pictures is two votes behind.
  claim if result is :fixed(fix) {
    is_contender(testimony, fix.range.first)
      and is_contender(testimony, fix.range.last)
      and fix.range.last - fix.range.first <= 360
  }

  claim if result is :ambiguous {
    (any low: Int {
      any high: Int {
        high - low > 360 and is_contender(testimony, low) and is_contender(testimony, high)
      }
    })
      or any span in testimony.prompt {
        not is_contender(testimony, span.first) or not is_contender(testimony, span.last)
      }
  }

  spans = testimony.spans()
  prove every offset: Int {
    if counted(testimony, offset) > 0 {
      any span in spans {
        span.first <= offset and counted(testimony, span.first) >= counted(testimony, offset)
      }
    }
  } by {
    a_start_does_as_well(testimony, spans, offset)
  }

  prove every offset: Int {
    if counted(testimony, offset) > 0 {
      any span in spans {
        span.last >= offset and counted(testimony, span.last) >= counted(testimony, offset)
      }
    }
  } by {
    an_end_does_as_well(testimony, spans, offset)
  }

  most = spans.map(span => testimony.votes(span.first)).max() else 0
  if most < min_events { return :too_few_events(most) }

  range = Span {
    first: spans.map(span => span.first).filter(offset => testimony.votes(offset) >= most - 1).min()
      else panic("some span starts with the most votes"),
    last: spans.map(span => span.last).filter(offset => testimony.votes(offset) >= most - 1).max()
      else panic("some span ends with the most votes"),
  }

  prove is_contender(testimony, range.first) and is_contender(testimony, range.last)
  if range.last - range.first > max_range_seconds { return :ambiguous }

  // Two pictures of one minute get the true offset one vote, but may fit two events elsewhere.
  if not testimony.prompt.all(span => range.contains(span)) { return :ambiguous }
  :fixed(Fix { offset: best_offset(testimony, range, most), range, basis: :events(most) })
}

// Of the offsets with `most` votes, returns the middle one of those that explain the most pictures.
fn best_offset(testimony: Testimony, range: Span, most: Int) -> Int {
  claim counted(testimony, result) == most

  var best = List<Int>(), most_pictures = 0
  for offset in range.first..range.last + 1 {
    if testimony.votes(offset) != most { continue }
    pictures = testimony.events.sum(event => event.spans.count(span => span.has(offset)))
    if pictures > most_pictures {
      best.clear()
      most_pictures = pictures
    }

    if pictures == most_pictures { best.push(offset) }
  }

  best[best.size / 2]
}

// The most votes that any offset in the range has.
fn Testimony.most_votes(self, range: Span) -> Int {
  proved require range.first <= range.last
  claim any offset in range.first..=range.last { counted(self, offset) == result }
  claim every offset in range.first..=range.last { counted(self, offset) <= result }

  starts = @spans().map(span => span.first).filter(offset => range.has(offset))
  prove every offset in range.first..=range.last {
    counted(self, offset) <= counted(self, range.first)
      or any start in starts { counted(self, offset) <= counted(self, start) }
  } by {
    a_start_in_range_does_as_well(self, @spans(), range.first, offset)
  }

  max(@votes(range.first), starts.map(offset => @votes(offset)).max() else 0)
}

// Returns the most votes that any offset has, if that's at least two more than any in the range.
// A lead of one could come from one wrong caption.
pub fn Testimony.votes_against(self, range: Span) -> Int? {
  proved require range.first <= range.last
  claim (result is none) == any offset in range.first..=range.last { is_contender(self, offset) }
  claim if result is some(most) { is_most(self, most) }

  most = @most_votes(Span { first: Int.min_value(), last: Int.max_value() })
  if most >= @most_votes(range) + 2 { most } else { none }
}

pub fn Estimate.fix(self) -> Fix? {
  if self is :fixed(fix) { fix } else { none }
}

// The record's time at which a picture was most likely taken.
pub fn Fix.time_of(self, camera_time: Int) -> Int { camera_time - @offset }

// All the record's times at which it may have been taken.
pub fn Fix.window_of(self, camera_time: Int) -> Span {
  Span { first: camera_time - @range.last, last: camera_time - @range.first }
}
