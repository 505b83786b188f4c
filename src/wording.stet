// Puts findings into an editor's words.
import ./findings { Correction, Problem }
import ./record { Record }

pub fn label(problem: Problem) -> Str {
  match problem {
    :wrong_number(_, _) => "wrong number"
    :wrong_team(_, _) => "wrong team"
  }
}

pub fn reason(record: Record, problem: Problem) -> Text {
  match problem {
    :wrong_number(name, players) => {
      worn = players.map(shirt => "{record.name_of(shirt)} wears {shirt.number}").join(" and ")
      "{worn}, not {name.number else panic("only a number that's given can be wrong")}."
    }
    :wrong_team(_, players) => {
      teams =
        players.map(shirt => "{record.name_of(shirt)} plays for {record.team(shirt.side).name}")
      "{teams.join(" and ")}."
    }
  }
}

pub fn correction(record: Record, suggested: Correction) -> Text {
  match suggested {
    :number(number) => "No. {number}"
    :team(side) => record.team(side).name
  }
}
