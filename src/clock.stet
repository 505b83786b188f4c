// Estimates a camera's clock offset, which is its time minus the record's, in seconds.
//
// A picture of a known event is only explained by a short span of offsets. Each event votes for the
// offsets that explain any of its pictures, and the offset with the most votes wins. Events vote,
// and not pictures, because a burst of frames shares one caption and so shares its mistakes.
import ./timeline { Span }

// It takes three events for two of them to outvote a wrong caption.
pub const min_events = 3

// One event's pictures span about three minutes. A range twice as wide holds two rival answers.
const max_range_seconds = 360

// The offsets that would explain each picture of one event.
pub data Evidence { spans: List<Span> }

// `offset` is the best guess, and `events` agree with it. Findings have to hold for all of `range`,
// which has every offset that would win if one more event were on its side.
pub data Fix { offset: Int, range: Span, events: Int }

pub type Estimate = fixed(Fix) | too_few_events(agreeing: Int) | ambiguous

pub fn Evidence.supports(self, offset: Int) -> Bool { @spans.any(span => span.has(offset)) }

pub fn votes(evidence: [Evidence], offset: Int) -> Int {
  claim result == agreeing(evidence, offset)

  evidence.count(event => event.supports(offset))
}

// The ends of spans that have the most votes, or none of them unless that's at least two. A span
// that has any offset with the most votes has one of these, since all spans are equally long.
pub fn leading_offsets(evidence: [Evidence]) -> List<Int> {
  ends = evidence.flat_map(event => event.spans).flat_map(span => [span.first, span.last])
  most = ends.map(offset => votes(evidence, offset)).max() else 0
  ends.filter(offset => most >= 2 and votes(evidence, offset) == most)
}

// How many events have a picture that this offset explains.
pub spec fn agreeing(evidence: [Evidence], offset: Int) -> Int {
  evidence.count(event => any span in event.spans { span.first <= offset <= span.last })
}

// Whether no offset has two votes more than this one.
spec fn is_contender(evidence: [Evidence], offset: Int) -> Bool {
  every other: Int { agreeing(evidence, other) <= agreeing(evidence, offset) + 1 }
}

// Votes are only gained where a span starts, so no offset beats the nearest start below it.
proof fn a_start_does_as_well(evidence: [Evidence], spans: [Span], offset: Int) {
  require every event in evidence {
    every span in event.spans { spans.has(span) }
  }

  claim if agreeing(evidence, offset) > 0 {
    any span in spans {
      span.first <= offset and agreeing(evidence, span.first) >= agreeing(evidence, offset)
    }
  }

  if spans.filter(span => span.first <= offset).max_by(span => span.first) is some(nearest) {
    prove agreeing(evidence, nearest.first) >= agreeing(evidence, offset)
  }
}

// They're only lost where one ends, so no offset beats the nearest end above it.
proof fn an_end_does_as_well(evidence: [Evidence], spans: [Span], offset: Int) {
  require every event in evidence {
    every span in event.spans { spans.has(span) }
  }

  claim if agreeing(evidence, offset) > 0 {
    any span in spans {
      span.last >= offset and agreeing(evidence, span.last) >= agreeing(evidence, offset)
    }
  }

  if spans.filter(span => span.last >= offset).min_by(span => span.last) is some(nearest) {
    prove agreeing(evidence, nearest.last) >= agreeing(evidence, offset)
  }
}

pub fn estimate(evidence: [Evidence]) -> Estimate {
  // A clock is only fixed by three events or more, and only lacks events if no offset has three.
  claim if result is :fixed(fix) { agreeing(evidence, fix.offset) == fix.events >= 3 }
  claim if result is :too_few_events(_) {
    every offset: Int { agreeing(evidence, offset) < 3 }
  }

  // No offset does better, and the range has every offset that comes within one event.
  claim if result is :fixed(fix) {
    every offset: Int {
      agreeing(evidence, offset) <= fix.events
        and if agreeing(evidence, offset) >= fix.events - 1 {
          fix.range.first <= offset <= fix.range.last
        }
    }
  }

  // The range is no wider than that takes, or than six minutes. Only a wider one is ambiguous.
  claim if result is :fixed(fix) {
    is_contender(evidence, fix.range.first)
      and is_contender(evidence, fix.range.last)
      and fix.range.last - fix.range.first <= 360
  }

  claim if result is :ambiguous {
    any low: Int {
      any high: Int {
        high - low > 360 and is_contender(evidence, low) and is_contender(evidence, high)
      }
    }
  }

  spans = evidence.flat_map(event => event.spans)
  prove every offset: Int {
    if agreeing(evidence, offset) > 0 {
      any span in spans {
        span.first <= offset and agreeing(evidence, span.first) >= agreeing(evidence, offset)
      }
    }
  } by {
    a_start_does_as_well(evidence, spans, offset)
  }

  prove every offset: Int {
    if agreeing(evidence, offset) > 0 {
      any span in spans {
        span.last >= offset and agreeing(evidence, span.last) >= agreeing(evidence, offset)
      }
    }
  } by {
    an_end_does_as_well(evidence, spans, offset)
  }

  most = spans.map(span => votes(evidence, span.first)).max() else 0
  if most < min_events { return :too_few_events(most) }

  range = Span {
    first: spans.map(span => span.first).filter(offset => votes(evidence, offset) >= most - 1).min()
      else panic("some span starts with the most votes"),
    last: spans.map(span => span.last).filter(offset => votes(evidence, offset) >= most - 1).max()
      else panic("some span ends with the most votes"),
  }

  prove is_contender(evidence, range.first) and is_contender(evidence, range.last)
  if range.last - range.first > max_range_seconds { return :ambiguous }
  :fixed(Fix { offset: best_offset(evidence, range, most), range, events: most })
}

// Of the offsets with `most` votes, returns the middle one of those that explain the most pictures.
fn best_offset(evidence: [Evidence], range: Span, most: Int) -> Int {
  claim agreeing(evidence, result) == most

  var best = List<Int>(), most_pictures = 0
  for offset in range.first..range.last + 1 {
    if votes(evidence, offset) != most { continue }
    pictures = evidence.sum(event => event.spans.count(span => span.has(offset)))
    if pictures > most_pictures {
      best.clear()
      most_pictures = pictures
    }

    if pictures == most_pictures { best.push(offset) }
  }

  best[best.size / 2]
}

// The record's time at which a picture was most likely taken.
pub fn Fix.time_of(self, camera_time: Int) -> Int { camera_time - @offset }

// All the record's times at which it may have been taken.
pub fn Fix.window_of(self, camera_time: Int) -> Span {
  Span { first: camera_time - @range.last, last: camera_time - @range.first }
}
