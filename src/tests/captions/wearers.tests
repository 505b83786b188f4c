// Tries captions on the example match, for who is offered on the `or:` line.
import /src/record_file
import ../helpers/sample { during }
import ../helpers/trial { try_at, try_caption }

fn offered(minute: Str?, caption: Str) -> Text { try_caption(minute, caption).offered() }

test "a wearer who has left, or may have, isn't offered" {
  (caption, wearer, left) = each(
    ("Long (9) shoots", "Marco Silvera (9)", 63),
    ("Long (14) shoots", "Jonas Berg (14)", 78),
    ("Mori (4) shoots", "Tom Reed (4)", 71),
  )

  expect offered("{left - 3}", caption) == wearer
  for minute in left - 2..=90 { expect offered("{minute}", caption) == "" }
  expect offered(none, caption) == ""
  expect try_at(during("90") + 900, caption).offered() == ""
}

test "at half-time, a substitute may be offered, but not a player who's taken off in the break" {
  in_break = during("46") - 400
  expect try_at(in_break, "Long (12) kicks the ball").offered() == "Nico Albers (12)"
  expect try_at(in_break, "Mori (11) kicks the ball").offered() == ""
}

test offered {
  "30", "Silvera scores past Hartl (2)"             => "Callum Frye (2)"
  "30", "Silvera (7) shoots as Mori is booked"      => "Chidi Okafor (7)"
  "30", "Silvera (7) shoots in the warm-up"         => ""
  "30", "Silvera (7), who scored, shoots"           => ""
  "30", "Silvera (7) shoots. Silvera scored twice." => ""
  "30", "Silvera (7) shoots. Okafor looks on."      => ""
  "30", "Silvera (7) tackles Chidi Okafur"          => ""
  "30", "Long (10) tackles Juca"                    => ""
  "30", "Long (10) tackles Pereira"                 => ""
  "30", "Long (10) tackles Rovers' Pereira"         => "João Pereira (10)"
  "30", "Rovers' Long (14) shoots"                  => ""
  "70", "Silvera (7) shoots"                        => ""
}

test "a shared name gets a wearer if only one of its players can be in play" {
  record = record_file.parse(sample.match_json.replace("Rui Pereira", "Rui Silvera"))
  expect try_caption("30", "Silvera (2) shoots", record).offered() == ""
  expect try_caption("70", "Silvera (2) shoots", record).offered() == "Callum Frye (2)"
}

test "nobody is offered if a goal, a card or a substitution comes with the play" {
  caption = each(
    "Silvera (7) shoots after {each("scoring", "being booked", "scoring an own goal")}",
    "Silvera (7) shoots before {each("scoring", "being sent off", "being substituted")}",
    "Silvera (7) shoots and was later {each("booked", "replaced by Berg")}",
    "Silvera (7) scored the opener and shoots",
    "Silvera (7), booked earlier, shoots",
    "{each("After scoring", "Having been booked", "Booked earlier")}, Silvera (7) shoots",
    "Silvera (7) shoots after scoring during the semi-final first leg",
    "Silvera (7) shoots. Berg, who replaced Silvera, smiles.",
  )

  expect offered(each<Str?>("30", none), caption) == ""
}

test "a miss, a disallowed goal or someone else's deed doesn't hold the wearer back" {
  caption = each(
    "Silvera (7) fails to score",
    "Silvera (7), who {each("failed to score", "came close to scoring")}, shoots",
    "After scoring a goal that was ruled out, Silvera (7) shoots",
    "Silvera (7) scores, but the goal is disallowed",
    "Silvera (7) tackles Reed and avoids being booked",
    "Silvera (7) tackles Reed, who was booked",
    "Silvera (7) shoots after Kamara was booked",
    "After {each("Harbour scored", "the keeper was booked")}, Silvera (7) shoots",
  )

  expect offered(each<Str?>("30", none), caption) == "Chidi Okafor (7)"
}

test "the play and the team may be in another part of the caption than the number" {
  expect offered("30", "Marco Silvera (7) of Harbour City. Silvera shoots.") == "Chidi Okafor (7)"
  expect offered("30", "Rovers' Silvera smiles. Silvera (7) shoots.") == "Rui Pereira (7)"
  expect offered("30", "Rovers' Silvera smiles. Harbour's Silvera (7) shoots.")
    == "Chidi Okafor (7)"
  expect offered("30", "Silvera (7) tackles Rovers' Mori") == "Chidi Okafor (7)"
  expect offered("30", "Silvera (7) smiles as Mori shoots") == ""
  expect offered("30", "João Pereira (8) smiles as Pereira shoots") == ""
}
