// Decides whether a player could have been doing what a caption says. `window` is when the picture
// may have been taken, or none if that isn't known. A player is only ruled out if they're ruled out
// for the whole window.
import ./actions { Activity, Timing }
import ./record { Deed, Event, Record, Shirt }
import ./timeline { Span }

pub type Conflict =
  | never_played
  | never_did(Deed)
  | not_yet_on(entry: Event)
  | already_off(exit: Event)
  | did_at_other_times(Deed, List<Event>)

pub fn conflict(record: Record, shirt: Shirt, activity: Activity, window: Span?) -> Conflict? {
  // Without a time, a player is only ruled out by what they never did in the whole match.
  claim if window is none { result is none | some(:never_played | :never_did(_)) }

  match activity {
    :unstated | :off_field => none
    :playing => absence(record, shirt, window)
    :event(deed, timing) => deed_conflict(record, shirt, deed, timing, window)
  }
}

fn absence(record: Record, shirt: Shirt, window: Span?) -> Conflict? {
  if window is some(taken) {
    if record.exit(shirt) is some(exit) and exit.window().last < taken.first {
      return :already_off(exit)
    }

    // Substitutes kick a ball about before the match and at half-time.
    if not record.schedule.touches_play(taken) { return none }
  }

  if record.is_starter(shirt) { return none }
  entry = record.entry(shirt) else return :never_played
  if (try window).last < record.earliest(entry) { :not_yet_on(entry) } else { none }
}

fn deed_conflict(
  record: Record,
  shirt: Shirt,
  deed: Deed,
  timing: Timing,
  window: Span?,
) -> Conflict? {
  own = record.events.filter(event => event.incident.doer(deed) == shirt)
  if own.is_empty() { return :never_did(deed) }
  taken = try window
  if timing is :recalled or own.any(event => event.may_be_seen_in(taken)) { return none }

  // In a break or after the match, a caption may look back, unless someone else has just done this.
  may_look_back = timing is :aftermath
    or not (record.schedule.is_in_play(taken)
      or record.events.any(
        event => event.incident.doer(deed) is not none and event.may_be_seen_in(taken)
      ))
  if may_look_back and own.any(event => record.earliest(event) <= taken.last) { return none }
  :did_at_other_times(deed, own)
}
