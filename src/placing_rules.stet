// The terms of the claim about a clock's evidence, and its lemmas. None of this runs.
part of placing

// Whether the caption identifies the event, and this offset puts the picture in its window.
spec fn fits(shot: Shot, event: Event, offset: Int) -> Bool {
  shot.caption.identifies(event)
    and shot.photo.time is some(time)
    and event.span.first - 30 <= time - offset <= event.span.last + 90
}

// Whether some picture fits the event, and no event of another minute.
pub spec fn is_pictured(record: Record, shots: [Shot], event: Event, offset: Int) -> Bool {
  any shot in shots {
    fits(shot, event, offset) and every other in record.events {
      if fits(shot, other, offset) { other.minute == event.minute }
    }
  }
}

// Whether three events in different minutes each have a picture of their own at this offset.
pub spec fn shows_three_minutes(record: Record, shots: [Shot], offset: Int) -> Bool {
  pictured = record.events.filter(event => is_pictured(record, shots, event, offset))
  any a in pictured {
    any b in pictured {
      any c in pictured {
        a.minute != b.minute and a.minute != c.minute and b.minute != c.minute
      }
    }
  }
}

// Whether the picture is said to show the event itself, and this offset puts it in its window.
spec fn fits_live(shot: Shot, event: Event, offset: Int) -> Bool {
  shot.caption.shows_live(event)
    and shot.photo.time is some(time)
    and event.span.first - 30 <= time - offset <= event.span.last + 90
}

// Whether two events in different minutes are pictured live at this offset.
pub spec fn shows_two_live(record: Record, shots: [Shot], offset: Int) -> Bool {
  any a in record.events {
    any b in record.events {
      a.minute != b.minute
        and (any shot in shots { fits_live(shot, a, offset) })
        and (any shot in shots { fits_live(shot, b, offset) })
    }
  }
}

// Whether this could be the true offset, if live pictures are prompt and rightly captioned.
pub spec fn explains_live(record: Record, shots: [Shot], offset: Int) -> Bool {
  every shot in shots {
    if shot.photo.time is not none
        and any event in record.events { shot.caption.shows_live(event) } {
      any event in record.events { fits_live(shot, event, offset) }
    }
  }
}

spec fn is_window_of(window: Span, event: Event) -> Bool {
  window.first == event.span.first - 30 and window.last == event.span.last + 90
}

// Whether every offset in the span has a picture of an event with this window.
spec fn is_backed(record: Record, shots: [Shot], window: Span, offsets: Span) -> Bool {
  any event in record.events {
    is_window_of(window, event)
      and every offset in offsets.first..=offsets.last { is_pictured(record, shots, event, offset) }
  }
}

// Whether each of the sighting's windows is an identified event's, and clear of all the others.
spec fn is_sighting_of(record: Record, shot: Shot, sighting: Sighting) -> Bool {
  shot.photo.time == sighting.time and every window in sighting.windows {
    any event in record.events {
      is_window_of(window, event)
        and shot.caption.identifies(event)
        and every other in record.events {
          if shot.caption.identifies(other) and other.minute != event.minute {
            other.span.last + 90 < window.first or window.last < other.span.first - 30
          }
        }
    }
  }
}

// Whether these are the windows of just the events that the picture is said to show.
spec fn are_live_windows(record: Record, shot: Shot, windows: [Span]) -> Bool {
  (every window in windows {
    any event in record.events {
      shot.caption.shows_live(event) and is_window_of(window, event)
    }
  })
    and every event in record.events {
      if shot.caption.shows_live(event) {
        any window in windows { is_window_of(window, event) }
      }
    }
}

spec fn is_live_part_of(record: Record, shot: Shot, sighting: Sighting) -> Bool {
  shot.photo.time == sighting.time
    and sighting.windows.size > 0
    and are_live_windows(record, shot, sighting.windows)
}

spec fn all_fit(sightings: [Sighting], offset: Int) -> Bool {
  every sighting in sightings {
    any window in sighting.windows { window.first <= sighting.time - offset <= window.last }
  }
}

// Whether every vote is one of these sightings', for one of its own windows.
spec fn come_from(sightings: [Sighting], by_minute: Map<Span, Evidence>) -> Bool {
  every window, evidence in by_minute {
    every span in evidence.spans {
      any sighting in sightings {
        sighting.windows.has(window) and span == sighting.offsets(window)
      }
    }
  }
}

spec fn are_backed(record: Record, shots: [Shot], by_minute: Map<Span, Evidence>) -> Bool {
  every window, evidence in by_minute {
    every span in evidence.spans { is_backed(record, shots, window, span) }
  }
}

proof fn three_votes_are_three_minutes(
  record: Record,
  shots: [Shot],
  by_minute: Map<Span, Evidence>,
  offset: Int,
) {
  require are_backed(record, shots, by_minute)
  claim if clock.agreeing(by_minute.values(), offset) >= 3 {
    shows_three_minutes(record, shots, offset)
  }

  spec voters = by_minute.entry_list()
    .filter(entry => any span in entry.value.spans { span.first <= offset <= span.last })
  prove every voter in voters {
    any event in record.events {
      is_window_of(voter.key, event) and is_pictured(record, shots, event, offset)
    }
  }

  if voters is [a, b, c, ..] { prove a.key != b.key and a.key != c.key and b.key != c.key }
}

proof fn two_votes_are_two_live(
  record: Record,
  shots: [Shot],
  by_minute: Map<Span, Evidence>,
  offset: Int,
) {
  require every window, evidence in by_minute {
    if any span in evidence.spans { span.first <= offset <= span.last } {
      any event in record.events {
        is_window_of(window, event) and any shot in shots { fits_live(shot, event, offset) }
      }
    }
  }

  claim if clock.agreeing(by_minute.values(), offset) >= 2 { shows_two_live(record, shots, offset) }

  spec voters = by_minute.entry_list()
    .filter(entry => any span in entry.value.spans { span.first <= offset <= span.last })

  if voters is [a, b, ..] { prove a.key != b.key }
}

proof fn live_parts_fit(record: Record, shots: [Shot], sightings: [Sighting], offset: Int) {
  require every sighting in sightings {
    any shot in shots { is_live_part_of(record, shot, sighting) }
  }

  claim if explains_live(record, shots, offset) { all_fit(sightings, offset) }
}

pub proof fn order_is_ignored(record: Record, a: [Shot], b: [Shot], offset: Int) {
  require is_permutation(a, b)
  claim if shows_three_minutes(record, a, offset) { shows_three_minutes(record, b, offset) }
  claim if shows_two_live(record, a, offset) { shows_two_live(record, b, offset) }
  claim if explains_live(record, b, offset) { explains_live(record, a, offset) }

  permutation_has_same_items(a, b)
  prove every event in record.events {
    if is_pictured(record, a, event, offset) { is_pictured(record, b, event, offset) }
  }
}
