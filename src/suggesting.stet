// Suggests who a picture shows, when its caption names someone that it can't, or gives a number
// that isn't theirs.
import ./caption { Caption }
import ./mentions { Activity, Mention }
import ./pairing
import ./presence
import ./record { Event, Record, Shirt }
import ./timeline { Span }

// An activity that we couldn't read may well be play, so it counts as being on the field.
table needs_field(activity: Activity) -> Bool {
  :off_field            => false
  :event(:going_off, _) => false
  :event(:dismissal, _) => false
  else                  => true
}

// With no window, that's anyone who left at all.
fn may_have_left(record: Record, shirt: Shirt, window: Span?) -> Bool {
  record.events.any(
    event => event.incident.removes(shirt)
      and record.earliest(event) <= (window?.last else Int.max_value())
  )
}

// Whether the caption has the player off the field, or leaving it at a time when they did.
fn is_shown_off(record: Record, shirt: Shirt, mention: Mention, window: Span?) -> Bool {
  not needs_field(mention.activity) and match mention.whereabouts {
    :unstated => false
    :off_field => true
    :leaving(some(deed)) => presence.conflict(record, shirt, :event(deed, :live), window) is none
    :leaving(none) => presence.absence_from_play(record, shirt, window) is none
  }
}

// Accusing a caption takes certainty that its player had left. Suggesting a player takes certainty
// that they hadn't.
fn may_suggest(record: Record, shirt: Shirt, mention: Mention, window: Span?) -> Bool {
  if may_have_left(record, shirt, window) and not is_shown_off(record, shirt, mention, window) {
    return false
  }

  presence.conflict(record, shirt, mention.activity, window) is none
}

// Follows a player's substitutions, forward or back, to whoever had their place at the time.
fn holder_of_place(record: Record, shirt: Shirt, window: Span?) -> Shirt? {
  match presence.conflict(record, shirt, :playing, window) else return shirt {
    :already_off(exit) => holder_of_place(record, try exit.incident.doer(:coming_on), window)
    :not_yet_on(entry) => holder_of_place(record, try entry.incident.doer(:going_off), window)
    :never_played | :never_did(_) | :did_at_other_times(_, _) => none
  }
}

fn only(players: [Shirt]) -> Shirt? {
  if players is [shirt] { shirt } else { none }
}

// Everyone whom the record points to, strongest reason first.
fn candidates(record: Record, caption: Caption, mention: Mention, window: Span?) -> List<Shirt> {
  var found = List<Shirt>()
  if only(mention.name.similar) is some(similar) { found.push(similar) }
  if pairing.likeliest_event(record, caption, mention, window) is some(event) {
    found.push(mention.doer_in(event) else panic("the event has the mention's deed"))
  }

  named = only(mention.name.likeliest())
  var others = List<Shirt>()
  if mention.name.number is some(number)
      and (caption.side_of(mention) else named?.side) is some(side) {
    if record.player(Shirt { side, number }) is some(wearer) { others.push(wearer.shirt) }
  }

  if mention.activity is :playing and named is some(shirt) {
    if holder_of_place(record, shirt, window) is some(holder) { others.push(holder) }
  }

  // Nobody tackles themselves, so a weaker guess can't be someone who's already in the caption.
  found + others.filter(shirt => not caption.names(shirt))
}

// All but leaving the field and being off it, when that's said of the player themselves.
pub spec fn is_field_action(mention: Mention) -> Bool {
  mention.whereabouts is :unstated
    or mention.activity is :unstated
      | :playing
      | :event(:goal | :own_goal | :booking | :coming_on, _)
}

// Whether the event's minute, or a break that comes just before it, begins by this time.
pub spec fn may_precede(record: Record, event: Event, time: Int) -> Bool {
  event.span.first <= time or any at in 1..record.schedule.periods.size {
    record.schedule.periods[at].first == event.span.first
      and record.schedule.periods[at - 1].last <= time
  }
}

// Whether the record has the player leaving by the window's end, or at all if there's no window.
pub spec fn has_left(record: Record, shirt: Shirt, window: Span?) -> Bool {
  any event in record.events {
    presence.takes_off(event, shirt)
      and if window is some(taken) { may_precede(record, event, taken.last) }
  }
}

// During play, a player who has left is only suggested for leaving around the time that they did.
pub spec fn leaves_on_time(record: Record, shirt: Shirt, mention: Mention, window: Span?) -> Bool {
  if mention.whereabouts is :leaving(how) and window is some(taken) {
    if has_left(record, shirt, window) and record.schedule.is_in_play(taken) {
      match how {
        some(deed) => presence.may_be_seen_doing(record, shirt, deed, taken)
        none => not presence.is_long_gone(record, shirt, taken)
      }
    }
  }
}

pub fn player(record: Record, caption: Caption, mention: Mention, window: Span?) -> Shirt? {
  claim if result is some(shirt) and is_field_action(mention) {
    not has_left(record, shirt, window)
  }

  claim if result is some(shirt) { leaves_on_time(record, shirt, mention, window) }
  claim if mention.activity is :event(_, :earlier) { result is none }

  // The picture says nothing about who scored another goal.
  if mention.activity is :event(_, :earlier) { return none }
  candidates(record, caption, mention, window)
    .first_where(shirt => may_suggest(record, shirt, mention, window))
}

// Whether the caption has a slip for the player's name, or has the name itself with no team or
// number that points to a namesake.
spec fn is_named(caption: Caption, shirt: Shirt) -> Bool {
  any mention in caption.mentions {
    name = mention.name
    (name.is_misspelt and name.similar.has(shirt))
      or (name.players.has(shirt) and every other in name.players {
        (if name.side == other.side { name.side == shirt.side })
          and if name.number == other.number { name.number == shirt.number }
      })
  }
}

// The player wears the mention's number, for its team if it has one. They aren't in the caption
// already, and haven't left.
pub spec fn is_fair_wearer(
  record: Record,
  caption: Caption,
  mention: Mention,
  window: Span?,
  shirt: Shirt,
) -> Bool {
  (any player in record.players { player.shirt == shirt })
    and mention.name.number == shirt.number
    and (if mention.name.side is some(side) { shirt.side == side })
    and not is_named(caption, shirt)
    and not has_left(record, shirt, window)
}

// Who wears the number that a mention wrongly gives `named`. Photographers read the number off the
// shirt and guess the name, so in a picture of play it may be the name that's wrong.
pub fn wearer(
  record: Record,
  caption: Caption,
  mention: Mention,
  named: Shirt,
  window: Span?,
) -> Shirt? {
  claim if result is some(shirt) { is_fair_wearer(record, caption, mention, window, shirt) }
  claim if result is some(shirt) { presence.conflict(record, shirt, :playing, window) is none }

  is_in_play = mention.activity is :playing or caption.shows_playing(named)
  if not is_in_play or caption.gives_deed(named) { return none }
  side = mention.name.side else caption.side_given(named) else named.side
  shirt = Shirt { side, number: try mention.name.number }
  if record.player(shirt) is none or caption.may_name(shirt) { return none }
  if may_have_left(record, shirt, window) { return none }
  if presence.conflict(record, shirt, :playing, window) is none { shirt } else { none }
}
