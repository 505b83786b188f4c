// Tries captions on the example match, for whose goal it is, and whether it is the pictured one.
import ../helpers/trial { problems, told, try_caption }

test "however a goal is told, it's an own goal just when the caption says so" {
  scoring = each(
    "scores",
    "nets",
    "heads home",
    "reacts after scoring",
    "reacts after netting",
    "stretches to score",
  )

  own = each(
    "an own goal",
    "own-goal",
    "a late own goal",
    "an unfortunate own goal",
    "into his own net",
    "past his own goalkeeper",
  )

  expect problems("84", "Weiss {scoring} {own}") == []
  expect problems("84", "Long {scoring} {own}") == problems("84", "Long scores an own goal")
  expect problems("23", "Silvera {scoring} {each("after", "to cancel out")} an own goal") == []
}

test "an own goal may come with a score, or be someone else's to celebrate" {
  caption = each(
    "@ makes it 3-1 with an own goal",
    "Okafor celebrates @'s own goal",
    "Okafor celebrates @'s late own goal",
    "Okafor celebrates an own goal by @",
  )

  expect problems("84", caption.replace("@", "Weiss")) == []
  expect problems("84", caption.replace("@", "Frye")) == problems("84", "Frye scores an own goal")
}

test "an own goal isn't taken for a goal" {
  expect told("84", each("Weiss scores a late own goal", "Long celebrates Weiss's own goal")) == ""
}

test "a goal that's named as a player's is the pictured one if nobody else scores" {
  caption = each(
    "Harbour celebrate Silvera's goal{each("", " to make it 2-1", ". Ibanez scored earlier")}",
    "Silvera's winner{each("", " makes it 2-1", ", which makes it 2-1", " puts Harbour 2-1 up")}",
    "Harbour make it 2-1 {each("with a goal by Silvera", "through Silvera's winner")}",
    "Long {each("crosses for", "sets up")} Silvera's winner to make it 2-1",
    "Long celebrates after Silvera scored{each("", " to make it 2-1")}",
    "Long, who tried to score, applauds Silvera's winner",
    "Long fails to score and watches Silvera's winner",
    "Ibanez, who scored, watches Silvera's winner",
  )

  expect problems("58", caption).has("suggest: Chidi Okafor (7) of Harbour City")
}

test "a shoot-out kick isn't an earlier goal, and doesn't hide another player's goal" {
  won = "as Harbour win 5-4 on penalties"
  expect problems("30", "Long scores a penalty after Kamara scored his penalty {won}") == []
  expect problems("30", "Kamara makes it 5-4 on penalties") == []
  expect problems("23", "Long scores and Kamara scores the last penalty {won}")
    == problems("23", "Long scores")
}

test "a goal that gave a team the lead in the past is an earlier one" {
  caption = each(
    "Harbour {each("took a 1-0 lead", "went 1-0 up")} {each("through @'s opener", "with a goal by @")}",
    "@'s opener had put Harbour 1-0 ahead",
  )

  expect problems("58", "Okafor scores. {caption.replace("@", "Silvera")}") == []
  expect problems("58", caption.replace("@", "Long"))
    == ["impossible identification: The record has no goal by Ben Long."]
}

test "a player who makes it a score is the scorer, however another's goal comes up" {
  other = each(", Ibanez's equaliser forgotten", " as Rovers rue a goal by Silvera")
  expect problems("58", "Okafor heads in to make it 2-1{other}") == []
  expect problems("58", "Okafor heads in to make it 2-1, though Ibanez's equaliser was better")
    == []
}

test "a player who makes it a score keeps the goal, whoever else's is near" {
  caption = each(
    "@ {each("scores the", "celebrates his", "heads in the")} goal that makes it 2-1",
    "@ {each("fires into Hartl's goal", "fires a shot at Hartl's goal")}, which makes it 2-1",
    "@ {each("turns in", "deflects")} Kamara's header, which makes it 2-1",
    "@ {each("scores", "heads")} a goal from Kamara that makes it 2-1",
    "@ {each("cancels out", "answers")} Ibanez's fine goal, which makes it 2-1",
    "@ follows Ibanez's equaliser with {each("a lob", "the goal")} that makes it 2-1",
    "After Ibanez's equaliser, @ hits a shot that makes it 2-1",
    "@ shrugs off Ibanez's equaliser that came late and makes it 2-1",
    "@ watches Ibanez's equaliser then scores a goal that makes it 2-1",
  )

  expect problems("58", caption.replace("@", "Okafor")) == []
  expect problems("58", caption.replace("@", "Long")) == problems("58", "Long scores")
}

test "an onlooker gets no goal beside an aside or an earlier goal, or from another verb" {
  caption = each(
    "Silvera, who scored the opener, celebrates @'s goal that makes it 2-1",
    "Silvera celebrates @'s goal that makes it 2-1 after Silvera's opener",
    "Long celebrates @'s goal, which cancels out Ibanez's equaliser and makes it 2-1",
    "Hartl despairs at @'s goal, Harbour's second, which makes it 2-1",
    "Hartl watches @ score the goal that makes it 2-1",
    "Long sets up @'s goal that {each("makes it 2-1", "opens the scoring", "equalises")}",
  )

  expect problems("58", caption.replace("@", "Okafor")) == []
  expect problems("58", caption.replace("@", "Kamara")) == problems("58", "Kamara scores")
}

test "nor does one in an aside, which would hold back a number's wearer" {
  expect problems("58", "Long (5), who cheers Okafor's goal that makes it 2-1, shoots")
    == problems("58", "Long (5) shoots")
}

test "the fans that follow an earlier goal aren't more about it" {
  caption = "fans applaud Kamara's goal that makes it 2-1"
  cameras = try_caption("58", "After Ibanez's equaliser {caption}").cameras
  expect cameras[0].pictures.last()?.event?.minute.text() == "58'"
}

test "a name inside an earlier goal's wording doesn't stop the goal being checked" {
  caption = each(
    "Ibanez scores to cancel out an Okafor-assisted goal by @",
    "ibanez scores to cancel out a long-range goal by @",
  )

  expect problems("45+1", caption.replace("@", "silvera (9)")) == []
  expect problems("45+1", caption.replace("@", "kamara (5)"))
    == ["impossible identification: The record has no goal by Idris Kamara."]
}
