// Checks who a caption says is in the picture.
import ./caption { Caption }
import ./findings { Correction, Finding, Problem }
import ./labels
import ./mentions { Mention }
import ./presence { Conflict }
import ./record { Record, Shirt }
import ./suggesting
import ./timeline { Span }

// What to report when no player fits a mention.
fn why_nobody(record: Record, mention: Mention, window: Span?) -> Problem? {
  if mention.name.likeliest().first() is some(shirt) {
    return :impossible(shirt, try presence.conflict(record, shirt, mention.activity, window))
  }

  // Captions also name guests, places and photographers.
  is_a_player = mention.name.number is not none
    or mention.activity is :playing | :event(_, _)
    or mention.name.is_slip_within_team()
  if is_a_player { :unknown_player(mention.name) } else { none }
}

// Why the one player that a name may mean was no part of the play that's pictured. They could still
// be applauding from the bench, so this only casts doubt on a name whose number is wrong too.
fn doubt(record: Record, caption: Caption, players: [Shirt], window: Span?) -> Conflict? {
  [shirt] = players else return none
  if caption.accounts_for(shirt) { none } else { presence.absence_from_play(record, shirt, window) }
}

// Whether the player is a substitute who can't have come on by the window's end.
spec fn is_still_waiting(record: Record, shirt: Shirt, taken: Span) -> Bool {
  (every player in record.players { not (player.shirt == shirt and player.is_starter) })
    and every event in record.events {
      if event.incident is :substitution(_, on) and on == shirt {
        taken.last < event.span.first - 30 and not suggesting.may_precede(record, event, taken.last)
      }
    }
}

// Whether the picture is of play that the player was no part of, and nothing in the caption
// accounts for them.
spec fn hides_wrong_name(record: Record, caption: Caption, shirt: Shirt, window: Span?) -> Bool {
  window is some(taken)
    and record.schedule.is_in_play(taken)
    and (presence.is_long_gone(record, shirt, window) or is_still_waiting(record, shirt, taken))
    and every mention in caption.mentions {
      if mention.name.players.has(shirt) {
        mention.activity is not :event(_, _)
          and not mention.has_aside_on_deed
          and mention.whereabouts is not :off_field
      }
    }
}

// Without a time, a player is only ruled out by what they never did. A player is never suggested
// for action on the field after leaving it. A suggested number or team is the named player's, and
// the number doesn't make a wrong name look right. Its wearer is offered only beside it, and during
// play only if they may have come on. Nobody is suggested for an earlier goal.
pub spec fn is_fair(
  record: Record,
  caption: Caption,
  mention: Mention,
  window: Span?,
  finding: Finding,
) -> Bool {
  (if window is none and finding.problem is :impossible(_, conflict) {
    conflict is :never_played | :never_did(_)
  })
    and (if finding.wearer is some(wearer) {
      finding.correction is some(:number(_))
        and suggesting.is_fair_wearer(record, caption, mention, window, wearer)
        and if window is some(taken) and record.schedule.is_in_play(taken) {
          not is_still_waiting(record, wearer, taken)
        }
    })
    and match finding.correction {
      some(:player(shirt)) => mention.activity is not :event(_, :earlier)
        and suggesting.leaves_on_time(record, shirt, mention, window)
        and if suggesting.is_field_action(mention) {
          not suggesting.has_left(record, shirt, window)
        }
      some(:number(number)) => any shirt in mention.name.players {
        shirt.number == number and not hides_wrong_name(record, caption, shirt, window)
      }
      some(:team(side)) => any shirt in mention.name.players { shirt.side == side }
      some(:score(_)) => false
      none => true
    }
}

// Whether someone of that name has the mention's number and team, and was doing what it says.
pub spec fn is_correct(record: Record, mention: Mention, window: Span?) -> Bool {
  any shirt in mention.name.players {
    (if mention.name.number is some(number) { shirt.number == number })
      and (if mention.name.side is some(side) { shirt.side == side })
      and presence.agrees(record, shirt, mention.activity, window)
  }
}

// Whether the mention has someone playing, though everyone of that name had left.
pub spec fn plays_after_leaving(record: Record, mention: Mention, window: Span?) -> Bool {
  mention.activity is :playing
    and mention.name.players.size > 0
    and every shirt in mention.name.players { presence.is_long_gone(record, shirt, window) }
}

pub fn check(record: Record, caption: Caption, mention: Mention, window: Span?) -> List<Finding> {
  proved require if window is some(taken) { taken.first <= taken.last }
  claim every finding in result { is_fair(record, caption, mention, window, finding) }
  claim if is_correct(record, mention, window) { result.is_empty() }
  claim if plays_after_leaving(record, mention, window) {
    result is [finding] and finding.problem is :impossible(_, :already_off(_))
  }

  players = mention.name.likeliest()
  possible =
    players.filter(shirt => presence.conflict(record, shirt, mention.activity, window) is none)

  // Correcting the number of someone who wasn't there would only make the mistake look right.
  if possible.is_empty() {
    problem = why_nobody(record, mention, window) else return []
    correction =
      suggesting.player(record, caption, mention, window).map(other => Correction.player(other))
    return [Finding { problem, correction }]
  }

  var findings = List<Finding>()
  absence = doubt(record, caption, possible, window)
  if labels.check_number(mention.name, possible, absence) is some(found) {
    wearer = if found.correction is not none and possible is [named] {
      suggesting.wearer(record, caption, mention, named, window)
    } else {
      none
    }

    // The finding is fair without the wearer, and stays so with them. These save a long search.
    prove is_fair(record, caption, mention, window, found)
    prove is_fair(record, caption, mention, window, Finding { ..found, wearer })
    findings.push(Finding { ..found, wearer })
  }

  if labels.check_team(mention.name, possible) is some(found) { findings.push(found) }
  findings
}
