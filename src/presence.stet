// Decides whether a player could have been doing what a caption says. `window` is when the picture
// may have been taken, or none if that isn't known. A player is only ruled out if they're ruled out
// for the whole window.
import ./mentions { Activity, Timing }
import ./record { Deed, Event, Record, Shirt }
import ./timeline { Span }

pub type Conflict =
  | never_played
  | never_did(Deed)
  | not_yet_on(entry: Event)
  | already_off(exit: Event)
  | did_at_other_times(Deed, List<Event>)

pub spec fn takes_off(event: Event, shirt: Shirt) -> Bool {
  event.incident is :substitution(leaver, _) | :red(leaver) | :second_yellow(leaver)
    and leaver == shirt
}

// Whether the player may have been on the field at some time in the window, or in the match.
spec fn may_be_on(record: Record, shirt: Shirt, window: Span?) -> Bool {
  has_come_on = any event in record.events {
    event.incident is :substitution(_, on)
      and on == shirt
      and if window is some(taken) { event.span.first - 30 <= taken.last }
  }

  (has_come_on or any player in record.players { player.shirt == shirt and player.is_starter })
    and not is_long_gone(record, shirt, window)
}

// Whether the whole window is more than 90 seconds after the minute in which the player left.
pub spec fn is_long_gone(record: Record, shirt: Shirt, window: Span?) -> Bool {
  window is some(taken) and any event in record.events {
    takes_off(event, shirt) and event.span.last + 90 < taken.first
  }
}

pub spec fn may_be_seen_doing(record: Record, shirt: Shirt, deed: Deed, window: Span?) -> Bool {
  any event in record.events {
    event.incident.doer(deed) == shirt
      and if window is some(taken) {
        event.span.first - 30 <= taken.last and taken.first <= event.span.last + 90
      }
  }
}

// Whether the record has the player doing this, at a time that the picture could be from.
pub spec fn agrees(record: Record, shirt: Shirt, activity: Activity, window: Span?) -> Bool {
  match activity {
    :unstated | :off_field => true
    :playing => may_be_on(record, shirt, window)
    :event(deed, :recalled | :earlier) => may_be_seen_doing(record, shirt, deed, none)
    :event(deed, :live | :aftermath) => may_be_seen_doing(record, shirt, deed, window)
  }
}

pub fn conflict(record: Record, shirt: Shirt, activity: Activity, window: Span?) -> Conflict? {
  // Without a time, a player is only ruled out by what they never did in the whole match.
  claim if window is none { result is none | some(:never_played | :never_did(_)) }

  // Nobody is ruled out for what they did, and anyone who's long gone is ruled out of play.
  claim if agrees(record, shirt, activity, window) { result is none }
  claim if activity is :playing and is_long_gone(record, shirt, window) {
    result is some(:already_off(_))
  }

  match activity {
    :unstated | :off_field => none
    :playing => absence(record, shirt, window)
    :event(deed, timing) => deed_conflict(record, shirt, deed, timing, window)
  }
}

// Why the player wasn't on the field, if the whole window is in play.
pub fn absence_from_play(record: Record, shirt: Shirt, window: Span?) -> Conflict? {
  if record.schedule.is_in_play(try window) { absence(record, shirt, window) } else { none }
}

fn absence(record: Record, shirt: Shirt, window: Span?) -> Conflict? {
  if window is some(taken) {
    if record.exit(shirt) is some(exit) and exit.window().last < taken.first {
      return :already_off(exit)
    }

    // Substitutes kick a ball about before the match and at half-time.
    if not record.schedule.touches_play(taken) { return none }
  }

  if record.is_starter(shirt) { return none }
  entry = record.entry(shirt) else return :never_played
  if (try window).last < record.earliest(entry) { :not_yet_on(entry) } else { none }
}

fn deed_conflict(
  record: Record,
  shirt: Shirt,
  deed: Deed,
  timing: Timing,
  window: Span?,
) -> Conflict? {
  own = record.events.filter(event => event.incident.doer(deed) == shirt)
  if own.is_empty() { return :never_did(deed) }
  taken = try window
  if timing is :recalled | :earlier or own.any(event => event.may_be_seen_in(taken)) { return none }

  // In a break or after the match, a caption may look back, unless someone else has just done this.
  may_look_back = timing is :aftermath
    or not (record.schedule.is_in_play(taken)
      or record.events.any(
        event => event.incident.doer(deed) is not none and event.may_be_seen_in(taken)
      ))
  if may_look_back and own.any(event => record.earliest(event) <= taken.last) { return none }
  :did_at_other_times(deed, own)
}
