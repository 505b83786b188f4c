// Checks who a caption says is in the picture.
import ./actions { Mention }
import ./caption { Caption }
import ./findings { Correction, Finding, Problem }
import ./labels
import ./presence
import ./record { Record }
import ./suggesting
import ./timeline { Span }

// What to report when no player fits a mention.
fn why_nobody(record: Record, mention: Mention, window: Span?) -> Problem? {
  if mention.name.likeliest().first() is some(shirt) {
    return :impossible(shirt, try presence.conflict(record, shirt, mention.activity, window))
  }

  // Captions also name guests, places and photographers.
  is_a_player = mention.name.number is not none or mention.activity is :playing | :event(_, _)
  if is_a_player { :unknown_player(mention.name) } else { none }
}

pub fn check(record: Record, caption: Caption, mention: Mention, window: Span?) -> List<Finding> {
  // A player is never suggested for action on the field after leaving it.
  claim every finding in result {
    if finding.correction is some(:player(shirt)) and suggesting.is_field_action(mention) {
      not suggesting.has_left(record, shirt, window)
    }
  }

  players = mention.name.likeliest()
  possible =
    players.filter(shirt => presence.conflict(record, shirt, mention.activity, window) is none)

  // Correcting the number of someone who wasn't there would only make the mistake look right.
  if possible.is_empty() {
    problem = why_nobody(record, mention, window) else return []
    correction =
      suggesting.player(record, caption, mention, window).map(other => Correction.player(other))
    return [Finding { problem, correction }]
  }

  var findings = List<Finding>()
  if labels.check_number(mention.name, possible) is some(found) { findings.push(found) }
  if labels.check_team(mention.name, possible) is some(found) { findings.push(found) }
  findings
}
