// Checks who a caption says is in the picture.
import ./actions { Mention }
import ./findings { Finding }
import ./labels
import ./presence
import ./record { Record }
import ./timeline { Span }

pub fn check(record: Record, mention: Mention, window: Span?) -> List<Finding> {
  players = mention.name.likeliest()
  possible =
    players.filter(shirt => presence.conflict(record, shirt, mention.activity, window) is none)

  // Correcting the number of someone who wasn't there would only make the mistake look right.
  if possible.is_empty() {
    shirt = players.first() else return []
    conflict =
      presence.conflict(record, shirt, mention.activity, window) else panic("none is possible")
    return [Finding { problem: :impossible(shirt, conflict), correction: none }]
  }

  var findings = List<Finding>()
  if labels.check_number(mention.name, possible) is some(found) { findings.push(found) }
  if labels.check_team(mention.name, possible) is some(found) { findings.push(found) }
  findings
}
