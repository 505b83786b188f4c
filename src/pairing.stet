// Pairs pictures with the events that they show.
import ./caption { Caption }
import ./clock { Fix }
import ./mentions { Mention }
import ./placing { Shot }
import ./record { Event, Record }
import ./timeline { Span }

// How many of the caption's names, numbers and teams are right if it's about this event.
fn agreement(caption: Caption, event: Event) -> (Int, Int, Int) {
  var names = 0, numbers = 0, teams = 0
  for mention in caption.mentions {
    doer = mention.doer_in(event) else continue
    players = mention.name.likeliest()
    if players.has(doer) { names += 1 }

    // Both teams have a No. 7, so a number counts only within the team that's given.
    if mention.name.number == doer.number and caption.side_of(mention) != doer.side.other() {
      numbers += 1
    }

    if mention.name.side == doer.side or players.any(shirt => shirt.side == doer.side) {
      teams += 1
    }
  }

  (names, numbers, teams)
}

// Of the events with the mention's deed that could be pictured in this window, returns the one that
// agrees best with the caption, even if its name is wrong. A tie gives none.
pub fn likeliest_event(
  record: Record,
  caption: Caption,
  mention: Mention,
  window: Span?,
) -> Event? {
  events = record.events.filter(
    event => mention.doer_in(event) is not none and event.may_be_seen_in(window)
  )
  best = try events.max_by(event => agreement(caption, event))
  top = agreement(caption, best)

  // A second yellow and its red card are one sending-off.
  has_rival = events.any(
    event => agreement(caption, event) == top
      and (event.minute, mention.doer_in(event)) != (best.minute, mention.doer_in(best))
  )
  if has_rival { none } else { best }
}

pub spec fn is_seen_at(event: Event, time: Int) -> Bool {
  event.span.first - 30 <= time <= event.span.last + 90
}

fn event_shown(record: Record, caption: Caption, time: Int) -> Event? {
  claim if result is some(event) { is_seen_at(event, time) }

  for mention in caption.mentions {
    event =
      likeliest_event(record, caption, mention, Span { first: time, last: time }) else continue

    // "After being booked" may be long after, while someone else is being booked.
    if mention.activity is :event(_, :live) or caption.identifies(event) { return event }
  }

  none
}

// Gives each of a camera's shots, in the order taken, its event if it has one. Where two events are
// close enough to be confused, a shot is left unpaired before it's allowed to go back in time.
pub fn pair(record: Record, shots: [Shot], fix: Fix) -> List<Event?> {
  claim result.size == shots.size
  claim every at, paired in result {
    if paired is some(event) {
      shots[at].photo.time is some(time) and is_seen_at(event, time - fix.offset)
    }
  }

  claim every later in 0..result.size {
    every earlier in 0..later {
      if result[earlier] is some(a) and result[later] is some(b) { a.span.first <= b.span.first }
    }
  }

  var pairs = List<Event?>(), reached = Int.min_value()
  for shot in shots {
    invariant every paired in pairs {
      if paired is some(event) { event.span.first <= reached }
    }

    if shot.photo.time is some(time)
        and event_shown(record, shot.caption, fix.time_of(time)) is some(event)
        and event.span.first >= reached {
      reached = event.span.first
      pairs.push(event)
    } else {
      pairs.push(none)
    }
  }

  pairs
}
