// Checks the shirt number and the team that a caption gives a player.
import ./findings { Finding }
import ./names { Name }
import ./presence { Conflict }
import ./record { Shirt }

// `players` are those whom the name may mean. Nothing is suggested if there are several, or if
// there's a reason why the one wasn't on the field.
pub fn check_number(name: Name, players: [Shirt], absence: Conflict?) -> Finding? {
  claim (result is not none)
    == (name.number is some(given) and every shirt in players { shirt.number != given })
  claim if result is some(finding) and finding.correction is some(correction) {
    players is [shirt] and correction == :number(shirt.number) and absence is none
  }

  number = try name.number
  if players.any(shirt => shirt.number == number) { return none }
  Finding {
    problem: :wrong_number(name, copy players, absence),
    correction: if players is [only] and absence is none { :number(only.number) } else { none },
  }
}

pub fn check_team(name: Name, players: [Shirt]) -> Finding? {
  claim (result is not none)
    == (name.side is some(given) and every shirt in players { shirt.side != given })
  claim if result is some(finding) {
    finding.correction is some(:team(side)) and every shirt in players { shirt.side == side }
  }

  side = try name.side
  if players.any(shirt => shirt.side == side) { return none }
  Finding { problem: :wrong_team(name, copy players), correction: :team(side.other()) }
}
