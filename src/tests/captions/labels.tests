// Tries captions on the example match, for a player's number and team.
import /src/record_file
import /src/review
import ../helpers/sample { photo }
import ../helpers/trial { problems, suggested, told, try_caption }

test "a team is the player's, whatever position stands between them" {
  caption =
    each("Rovers' centre-back Long", "Rovers' attacking midfielder Long", "Long of the Rovers")
  expect told(none, caption) == "Ben Long plays for Harbour City. > Harbour City"
}

expect suggested("23", "Long, Harbour's midfielder, scores") == "Marco Silvera (9)"

const positions = [
  "midfielder",
  "centre-back",
  "left back",
  "right winger",
  "attacking midfielder",
  "fullback",
  "playmaker",
  "young forward",
  "veteran central defender",
  "star",
  "Brazilian full-back",
]

test "a wrong number, team or action is caught however the player is introduced" {
  position = each(positions)
  form = each(
    "&'s {position} Long (%)",
    "&'s No. % {position} Long",
    "Long (%), &'s {position},",
    "Long #% of the &",
  )
  for team in ["Harbour City", "Rovers"] {
    for (number, action) in [("6", "shoots"), ("7", "shoots"), ("6", "scores")] {
      player = form.replace("%", number).replace("&", team)
      expect problems("23", "{player} {action}")
        == problems("23", "{team}'s Long ({number}) {action}")
    }
  }
}

test "a team in brackets doesn't hide an action, or give it to someone else" {
  expect problems("23", "Mori (Rovers) looks on, Long (Harbour City) scores")
    == problems("23", "Long scores")
}

test "a team that's only near a name isn't taken for the player's" {
  caption = each(
    "Long shoots past Hartl, Harbour City, May 9",
    "Mori, Harbour's tormentor, shoots",
    "Mori, Harbour's defender Long and Reed",
    "Mori, Harbour's goalkeeper, Pryce, and Reed",
    "Mori of Rovers, Harbour's goalkeeper, and Reed",
    "Mori pushes Harbour back Reed says",
    "Former Rovers centre-back Long shoots",
  )

  expect problems("30", caption) == []
}

test "a position after the name leaves the action the player's" {
  position =
    each(positions[..] + ["striker", "goalkeeper", "keeper", "Harbour striker", "substitute"])
  caption = each("@ shoots", "@ on the ball", "@ is booked", "@ and Mori battle for the ball")
  expect problems("83", caption.replace("@", "Silvera the {position}"))
    == problems("83", caption.replace("@", "Silvera"))
}

test "a team that's written more fully than in the record is read by its alias" {
  json = sample.match_json.replace("Harbour City", "Inter").replace("Northgate Rovers", "AC Milan")
  record = record_file.parse(json.replace("Mariners", "Inter Milan"))
  expect review.review(record, [photo("30", "Inter Milan's Long shoots")])[0].flagged() == 0
}

// Each was off the field at that minute.
const absentees = [
  ("70", "Silvera", "Marco Silvera wears 9", "had been substituted at 63'"),
  ("88", "Berg", "Jonas Berg wears 14", "had been substituted at 78'"),
  ("83", "Reed", "Tom Reed wears 4", "had been sent off at 71'"),
  ("30", "Berg", "Jonas Berg wears 14", "didn't come on until 63'"),
  ("30", "Albers", "Nico Albers wears 12", "was an unused substitute"),
]

test "no number is suggested for someone who wasn't in the play, whatever they're said to do" {
  (minute, name, wears, reason) = each(absentees)
  caption = each(
    "@ (2)",
    "@ (2) {each("applauds", "keeps the ball in play", "warms up", "is carried off")}",
    "No. 2 @ applauds {each("on the touchline", "the fans in the stands")}",
    "@ (2) applauds as {each("Mori watches from the bench", "Okafor, who scored, smiles")}",
    "Long hugs @ (2). Okafor scored.",
  )

  expect problems(minute, caption.replace("@", name))
    == ["wrong number: {wears}, not 2, and {reason}."]
}

const corrected: List<Text> = ["wrong number: Marco Silvera wears 9, not 2.", "suggest: No. 9"]

test "a number is still corrected if the caption accounts for the player" {
  caption = each(
    "Silvera (2) {each("watches from the bench", "warms up along the touchline")}",
    "Silvera (2) {each("scored the opener", "applauds after being substituted")}",
    "Silvera (2), who {each("scored the opener", "was substituted")}, applauds",
    "Silvera (2) applauds. Silvera {each("scored the opener", "sits in the dugout")}.",
  )

  expect problems("70", caption) == corrected
}

test "and so it is if the player may have been on, or the picture may not be of play" {
  expect problems(each<Str?>("30", "65", "90+4", none), "Silvera (2) applauds") == corrected
}

test "a name that fits several players gets no reason, unless its team says which" {
  record = record_file.parse(sample.match_json.replace("Rui Pereira", "Rui Silvera"))
  (caption, expected) = each(
    ("Silvera (2) applauds", "Marco Silvera wears 9 and Rui Silvera wears 7, not 2.\n\n"),
    ("Harbour's Silvera (2) applauds", "not 2, and had been substituted at 63'.\n\n"),
  )

  expect try_caption("70", caption, record).report().contains(expected)
}

test "a bare way of leaving accounts for nobody, and a team is corrected for a player who has left" {
  expect told("83", "Silvera (14) is carried off")
    == "Marco Silvera wears 9, not 14, and had been substituted at 63'."
  expect told("63", "Slivera (9) leaves the field") == "Slivera isn't in either lineup."
  expect told("83", "Rovers' Silvera applauds")
    == "Marco Silvera plays for Harbour City. > Harbour City"
}
