// Checks who a caption says is in the picture.
import ./actions { Mention }
import ./caption { Caption }
import ./findings { Correction, Finding }
import ./labels
import ./presence
import ./record { Record }
import ./suggesting
import ./timeline { Span }

pub fn check(record: Record, caption: Caption, mention: Mention, window: Span?) -> List<Finding> {
  players = mention.name.likeliest()
  possible =
    players.filter(shirt => presence.conflict(record, shirt, mention.activity, window) is none)

  // Correcting the number of someone who wasn't there would only make the mistake look right.
  if possible.is_empty() {
    shirt = players.first() else return []
    conflict =
      presence.conflict(record, shirt, mention.activity, window) else panic("none is possible")
    correction =
      suggesting.player(record, caption, mention, window).map(other => Correction.player(other))
    return [Finding { problem: :impossible(shirt, conflict), correction }]
  }

  var findings = List<Finding>()
  if labels.check_number(mention.name, possible) is some(found) { findings.push(found) }
  if labels.check_team(mention.name, possible) is some(found) { findings.push(found) }
  findings
}
