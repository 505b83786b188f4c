// Draws captions of one meaning in many wordings, and checks the report on them.
import ./record_file
import ./review
import ./tests/helpers/sample { anchors, photo }
import ./tests/helpers/trial { Trial, problems, try_caption }

test "naming the competition, the round and the ground changes nothing" {
  pictures = [
    ("12", "Reed is booked"),
    ("23", "Silvera celebrates after scoring"),
    ("34", "Kamara receives a yellow card"),
    ("40", "Long (7) vies with Mori"),
    ("58", "Okafor scores to make it 3-1"),
    ("70", "Silvera shoots"),
    ("75", "Mori vies with Silvera"),
    ("80", "Reed runs with the ball"),
    ("84", "Long scores an own goal"),
  ]

  competition = each("Coastal League", "FA Trophy", "Vertu Trophy", "Champions League")
  round = each("", " Final", " semi-final first leg", " Quarter Final First Leg", " second leg")
  ground = each("", " at Quay Road", " at the Quay Road Training Centre")
  ending = " during the {competition}{round} match between Harbour and Northgate{ground}."
  plain = pictures.map(((minute, caption)) => photo(minute, caption))
  named = pictures.map(((minute, caption)) => photo(minute, "{caption}{ending}"))
  expect Trial(named).unquoted(true) == Trial(plain).unquoted(true)
}

test "what happened on another occasion isn't checked" {
  caption = each(
    "Albers shoots during {each("the warm-up", "warm-ups", "warmups", "the pre-match warm up")}",
    "Albers shoots {each("before", "ahead of", "prior to")} the match",
    "Albers shoots {each("in training", "during a training session", "at the training ground")}",
    "Albers shoots at the Quay Road Training Centre ahead of the match",
    "Long celebrates with the {each("", "FA ", "Coastal League ")}Trophy after scoring the winner",
    "Long lifts the trophy after scoring the last penalty",
    "Long smiles during the trophy presentation after scoring the last penalty",
    "Long scored in the first leg",
    "Long looks on after being sent off in the first leg",
    "Harbour {each("won", "lead by", "lead")} 5-0 {each("in", "from")} the first leg",
  )

  expect problems(each<Str?>("30", none), caption) == []
}

test "however a goal is told, it's an own goal just when the caption says so" {
  scoring = each(
    "scores",
    "nets",
    "heads home",
    "reacts after scoring",
    "reacts after netting",
    "stretches to score",
  )

  own = each(
    "an own goal",
    "own-goal",
    "a late own goal",
    "an unfortunate own goal",
    "into his own net",
    "past his own goalkeeper",
  )

  expect problems("84", "Weiss {scoring} {own}") == []
  expect problems("84", "Long {scoring} {own}") == problems("84", "Long scores an own goal")
  expect problems("23", "Silvera {scoring} {each("after", "to cancel out")} an own goal") == []
}

test "an own goal may come with a score, or be someone else's to celebrate" {
  caption = each(
    "@ makes it 3-1 with an own goal",
    "Okafor celebrates @'s own goal",
    "Okafor celebrates @'s late own goal",
    "Okafor celebrates an own goal by @",
  )

  expect problems("84", caption.replace("@", "Weiss")) == []
  expect problems("84", caption.replace("@", "Frye")) == problems("84", "Frye scores an own goal")
}

test "a deed that didn't happen isn't held against the record" {
  goal = each(
    "{each("tries", "tried", "attempting", "hopes", "aims", "fails", "is unable")} to score",
    "{each("misses", "reacts after missing")} {each("a chance", "an opportunity")} to score",
    "{each("comes", "goes", "reacts after coming")} close to scoring",
    "{each("is prevented", "is stopped", "tries to prevent Mori")} from scoring",
    "blocks Mori's attempt to score",
    "scores{each(", but it is", " a goal that was", ". The goal was")} {each("disallowed", "overturned")}",
  )

  expect problems(each<Str?>("23", none), "Long {goal}") == []
}

test "nor is a card or a substitution that didn't" {
  caption = each(
    "Long {each("isn't", "is not", "is lucky to avoid being")} {each("booked", "sent off")}",
    "Reed {each("wants", "demands", "appeals for")} a {each("red", "yellow")} card for Long",
    "Long is {each("taken off the ball", "taken off for treatment", "sent off balance")}",
    "Long comes off worse in a challenge",
    "Berg is {each("subbed", "substituted")} {each("into the game", "onto the pitch")}",
  )

  expect problems(each<Str?>("63", none), caption) == []
}

test "a goal that did happen is still checked" {
  goal = each(
    "taps in from close range to score",
    "beats Hartl to score",
    "scores. Rovers later cancelled the advantage out.",
    "scores. Reed was ruled out with an injury.",
  )

  expect problems("23", "Long {goal}") == problems("23", "Long scores")
}

// At 84' Strand is long gone, and he never did any of these.
test "someone who only watches an action isn't held to it" {
  watched = each(
    "{each("watches", "reacts to", "is passed by")} {each("Okafor", "a teammate", "Harbour", "the striker")} {each("scoring", "shooting", "being booked", "coming on")}",
    "watches {each("his teammates", "the players")} {each("in action", "battle for the ball")}",
    "{each("calls for", "signals for")} {each("Long", "the defender")} to be sent off",
    "smiles and {each("the striker scores", "the defender is booked", "the ball comes off the post")}",
    "reacts to a goal scored by {each("Harbour", "the hosts")}",
  )

  expect problems("84", "Strand {watched}").all(line => not line.contains("Strand"))
}

test "an action stays its subject's, whoever else is near the verb" {
  caption = each(
    "Long beats {each("Hartl", "the goalkeeper")} to score",
    "Long {each("under pressure from", "assisted by")} Okafor scores",
    "Long from Harbour City scores",
    "Long with the ball scores",
    "Long is congratulated by {each("Okafor", "teammates")} {each("for", "after")} scoring",
    "Okafor {each("applauds Long for scoring", "assists Long to score")}",
  )

  expect problems("23", caption) == problems("23", "Long scores")
  expect problems("80", "Reed and teammates battle for the ball") == problems("80", "Reed shoots")
}

const positions = [
  "midfielder",
  "centre-back",
  "left back",
  "right winger",
  "attacking midfielder",
  "fullback",
  "playmaker",
  "young forward",
  "veteran central defender",
  "star",
  "Brazilian full-back",
]

test "a wrong number, team or action is caught however the player is introduced" {
  position = each(positions)
  form = each(
    "&'s {position} Long (%)",
    "&'s No. % {position} Long",
    "Long (%), &'s {position},",
    "Long #% of the &",
  )
  for team in ["Harbour City", "Rovers"] {
    for (number, action) in [("6", "shoots"), ("7", "shoots"), ("6", "scores")] {
      player = form.replace("%", number).replace("&", team)
      expect problems("23", "{player} {action}")
        == problems("23", "{team}'s Long ({number}) {action}")
    }
  }
}

test "a team in brackets doesn't hide an action, or give it to someone else" {
  expect problems("23", "Mori (Rovers) looks on, Long (Harbour City) scores")
    == problems("23", "Long scores")
}

test "a team that's only near a name isn't taken for the player's" {
  caption = each(
    "Long shoots past Hartl, Harbour City, May 9",
    "Mori, Harbour's tormentor, shoots",
    "Mori, Harbour's defender Long and Reed",
    "Mori, Harbour's goalkeeper, Pryce, and Reed",
    "Mori of Rovers, Harbour's goalkeeper, and Reed",
    "Mori pushes Harbour back Reed says",
    "Former Rovers centre-back Long shoots",
  )

  expect problems("30", caption) == []
}

// The scores that are suggested for a picture from when it was 1-0.
fn suggested_scores(caption: Str) -> List<Text> {
  problems("30", caption)
    .filter_map(line => line.strip_prefix("suggest: Harbour City "))
    .map(rest => "{rest.cut(' ').0}")
}

test "a final and a half-time score in one sentence are each checked as what they are" {
  final = each("Full-time #", "FT #", "# at full time", "Harbour won #", "Harbour won the match #")
  half = each("half-time #", "HT #", "# at half-time", "half-time score #")
  both = each("{final}, {half}", "{half}, {final}", "{final} ({half})", "{half} and {final}")
  for (at_end, at_half, expected) in [
    ("3-1", "1-1", ""),
    ("2-1", "1-1", "3-1"),
    ("3-1", "1-0", "1-1"),
  ] {
    caption =
      both.replace(final, final.replace("#", at_end)).replace(half, half.replace("#", at_half))
    expect suggested_scores(caption).join(" ") == expected
    expect problems("30", caption).is_empty() == expected.is_empty()
  }
}

test "a score whose stage is in doubt may be any that the match had" {
  caption = each(
    "Harbour won 3-1 (#)",
    "FT 3-1 HT #",
    "# HT 3-1 FT",
    "It {each("ended", "finished")} # {each("after 90 minutes", "in normal time", "in regulation")}",
  )

  expect problems("30", caption.replace("#", "1-1")) == []
  expect problems("30", caption.replace("#", "2-2")) != []
}

// The findings for each picture, in words, if the record lists Marco Silvera in this way.
fn findings_if_listed_as(listed: Str, written: Str) -> List<Text> {
  record = record_file.parse(sample.match_json.replace("Marco Silvera", listed))
  photos = anchors()[..2] + [
    photo("23", "{written} scores"),
    photo("30", "Rovers' {written} (7) shoots"),
    photo("40", "Reed tackles {written}"),
    photo("70", "{written} shoots"),
  ]

  Trial(photos, record).unquoted().map(line => line.replace(listed, "Marco Silvera"))
}

test "how fully the record gives a name changes nothing" {
  listed = each(
    "Marco Silvera Jr.",
    "Marco Silvera Gomez",
    "Marco Antonio Silvera Gomez",
    "Marco da Silvera e Costa",
    "M. Silvera",
    "Silvera",
  )

  written = each("Silvera", "Marco Silvera", "M. Silvera")
  expect findings_if_listed_as(listed, written) == findings_if_listed_as("Marco Silvera", written)
}

test "a first name that the record contradicts is still reported" {
  listed = each("Marco Silvera", "Marco Silvera Jr.", "M. Silvera")
  wrong = each("Ben Silvera", "Tom Silvera")
  expect findings_if_listed_as(listed, wrong).count(line => line.contains("isn't in either")) == 4
}

test "one player's middle name doesn't hide another's first name" {
  record = record_file.parse(sample.match_json.replace("Gus Tanner", "Gus Marco Tanner"))
  expect review.review(record, [photo("23", "Marco scores")])[0].flagged() == 0
}

// Each was off the field at that minute.
const absentees = [
  ("70", "Silvera", "Marco Silvera wears 9", "had been substituted at 63'"),
  ("88", "Berg", "Jonas Berg wears 14", "had been substituted at 78'"),
  ("83", "Reed", "Tom Reed wears 4", "had been sent off at 71'"),
  ("30", "Berg", "Jonas Berg wears 14", "didn't come on until 63'"),
  ("30", "Albers", "Nico Albers wears 12", "was an unused substitute"),
]

test "no number is suggested for someone who wasn't in the play, whatever they're said to do" {
  (minute, name, wears, reason) = each(absentees)
  caption = each(
    "@ (2)",
    "@ (2) {each("applauds", "keeps the ball in play", "warms up", "is carried off")}",
    "No. 2 @ applauds {each("on the touchline", "the fans in the stands")}",
    "@ (2) applauds as {each("Mori watches from the bench", "Okafor, who scored, smiles")}",
    "Long hugs @ (2). Okafor scored.",
  )

  expect problems(minute, caption.replace("@", name))
    == ["wrong number: {wears}, not 2, and {reason}."]
}

const corrected: List<Text> = ["wrong number: Marco Silvera wears 9, not 2.", "suggest: No. 9"]

test "a number is still corrected if the caption accounts for the player" {
  caption = each(
    "Silvera (2) {each("watches from the bench", "warms up along the touchline")}",
    "Silvera (2) {each("scored the opener", "applauds after being substituted")}",
    "Silvera (2), who {each("scored the opener", "was substituted")}, applauds",
    "Silvera (2) applauds. Silvera {each("scored the opener", "sits in the dugout")}.",
  )

  expect problems("70", caption) == corrected
}

test "and so it is if the player may have been on, or the picture may not be of play" {
  expect problems(each<Str?>("30", "65", "90+4", none), "Silvera (2) applauds") == corrected
}

test "a name that fits several players gets no reason, unless its team says which" {
  record = record_file.parse(sample.match_json.replace("Rui Pereira", "Rui Silvera"))
  (caption, expected) = each(
    ("Silvera (2) applauds", "Marco Silvera wears 9 and Rui Silvera wears 7, not 2.\n\n"),
    ("Harbour's Silvera (2) applauds", "not 2, and had been substituted at 63'.\n\n"),
  )

  expect try_caption("70", caption, record).report().contains(expected)
}

// Each @ is someone who's playing.
const plain_play = [
  "@ shoots",
  "@ controls the ball",
  "@ battles for possession",
  "@ goes for a header",
  "@ goes up for a header",
  "@ attempts a shot",
  "@ on the ball",
  "@ is on the ball",
  "@ on the ball, watched by Mori,",
  "Mori battles for possession of the ball with @",
  "@ holds off Mori",
  "Mori holds off @",
  "@ is held off by Mori",
  "Mori vies for possession with @",
  "Mori goes for a header against @",
  "@ is put under pressure by Mori",
  "Mori is put under pressure by @",
  "@ controls the ball under pressure from Mori",
  "@ turns under pressure from Mori",
  "Mori controls the ball under pressure from @",
  "Mori attempts a shot under pressure from @",
  "Mori, under pressure from @, passes",
]

test "any wording of play is reported just as a shot is, even on the touchline" {
  play = each(plain_play)
  place = each("", " on the touchline", " from the left sidelines")
  for (minute, name) in [
    ("83", "Silvera"),
    ("30", "Silvera"),
    ("30", "Berg"),
    ("30", "Joe Bloggs"),
  ] {
    expect problems(minute, play.replace("@", name) + place) == problems(minute, "{name} shoots")
  }
}

test "the touchline may come first, and doesn't excuse scoring either" {
  expect problems("83", "Silvera, on the touchline, shoots") == problems("83", "Silvera shoots")
  expect problems("83", "Silvera scores from the touchline") == problems("83", "Silvera scores")
}

test "a position after the name leaves the action the player's" {
  position =
    each(positions[..] + ["striker", "goalkeeper", "keeper", "Harbour striker", "substitute"])
  caption = each("@ shoots", "@ on the ball", "@ is booked", "@ and Mori battle for the ball")
  expect problems("83", caption.replace("@", "Silvera the {position}"))
    == problems("83", caption.replace("@", "Silvera"))
}

test "warming up, the bench, the dugout, the stands and the tunnel still excuse play" {
  play = each(plain_play.filter(form => form.starts_with("@"))).replace("@", "Silvera")
  excuse = each(
    "while warming up on the touchline",
    "on the touchline while warming up",
    "on the bench",
    "in the dugout on the touchline",
    "on the touchline in front of the dugout",
    "in the stands",
    "in the tunnel",
    "while sitting on the sidelines",
  )

  expect problems("83", "{play} {excuse}") == []
}

test "what only looks like play, or is past, or is someone else's, isn't reported" {
  caption = each(
    "Silvera {each("applauds", "celebrates his goal", "is withdrawn")} on the touchline",
    "Silvera warms up and controls the ball under pressure from Mori",
    "Silvera {each("signs his name", "watches Mori", "looks at Mori", "watches a teammate")} on the ball",
    "Silvera {each("looks at Mori", "watches his side come")} under pressure from Long",
    "Silvera {each("scored", "was tackled", "lost the ball")} under pressure from Reed",
    "Silvera, under pressure from Reed, scored the opener",
    "Silvera {each("holds off tears", "goes for a drink", "attempts a smile")}",
    "Silvera the striker watches {each("teammates battle for possession", "the keeper on the ball")}",
  )

  expect problems("83", caption) == []
}

test "where or when a player is substituted doesn't say which way they went" {
  verb = each("is substituted", "is subbed", "was substituted")
  occasion = each("the touchline", "the hour", "the far side", "Saturday", "Sunday, May 9")
  expect problems(each<Str?>("63", none), "{each("Silvera", "Berg")} {verb} on {occasion}") == []
}

test "being substituted on is still coming on" {
  caption = each("Silvera is substituted on", "Silvera is subbed on for Long")
  expect problems("63", caption).has("suggest: Jonas Berg (14) of Harbour City")
}

// Ways to give @ with the team &, and with no number or known action.
const with_team = [
  "&'s @ reacts",
  "&'s @",
  "&'s Brazilian midfielder @ smiles",
  "@ of & celebrates",
  "@, &'s captain, waves",
  "Mori looks at @ of &",
  "&'s @ talks to the referee",
]

test "a slip in a name that's given with its team is reported, and put right" {
  (first, last, shirt) =
    each(("Chidi", "Okafor", 7), ("Sam", "Whitlock", 3), ("Idris", "Kamara", 5))
  at = each(1..last.size - 1)
  slipped = last[..at] + each("{last[at + 1..]}", "z{last[at..]}", "z{last[at + 1..]}")
  written = each("{slipped}", "{first} {slipped}", "{first}e {last}")
  for form in with_team {
    expect problems("30", form.replace("@", written).replace("&", "Harbour City")) == [
      "impossible identification: {written} isn't in either lineup.",
      "suggest: {first} {last} ({shirt}) of Harbour City",
    ]
  }
}

test "a misspelt player who has left, or may have, is reported and not suggested" {
  caption = each(with_team).replace("@", "Marco Slivera").replace("&", "Harbour")
  expect problems(each<Str?>("83", none), caption)
    == ["impossible identification: Marco Slivera isn't in either lineup."]
}

test "a name passes unless it's close to just one player, who's on that team" {
  name = each(
    "Pat Doyle",
    "{each("Peter", "Dan", "P.")} Long",
    "{each("Tim", "Jo", "P.")} Silvera",
    "Periera",
    "Prye",
    "Kenji Moro",
  )

  expect problems("30", each(with_team).replace("@", name).replace("&", "Harbour City")) == []
}

test "a misspelt name passes in a caption that's all in one case" {
  plain = each(with_team).replace("@", "Chidi Okafur").replace("&", "Harbour City")
  expect problems("30", each(plain.upper_ascii(), plain.lower_ascii())) == []
}

expect problems("30", "Chidi Okafur reacts") == []

test "a coach or a referee may have nearly a player's name" {
  caption = each(
    "Harbour City{each("", "'s")} {each("coach", "head coach", "Italian manager")} @ reacts",
    "{each("Referee", "Coach", "The head coach,")} @ of Harbour City reacts",
    "@, {each("Harbour City's head coach", "manager of Harbour City")}, reacts",
    "Harbour City's @{each(", the coach,", ", who is the coach,", " (assistant manager)", " the physio", ", left, head coach,")} reacts",
  )

  expect problems("30", caption.replace("@", "Chidi Okafur")) == []
}

test "a team that's written more fully than in the record is read by its alias" {
  json = sample.match_json.replace("Harbour City", "Inter").replace("Northgate Rovers", "AC Milan")
  record = record_file.parse(json.replace("Mariners", "Inter Milan"))
  expect review.review(record, [photo("30", "Inter Milan's Long shoots")])[0].flagged() == 0
}

test "after extra time, the score at full time is the final one" {
  extra =
    `"2026-05-09 16:52:40" }, { "start": "2026-05-09 17:00:00", "end": "2026-05-09 17:15:00" }`
  json = sample.match_json.replace(`"2026-05-09 16:52:40" }`, extra).replace(`"84"`, `"95"`)
  record = record_file.parse(json)
  trial = Trial([photo("30", "2-1 at full time"), photo("31", "2-1 after 90 minutes")], record)
  expect trial.cameras[0].flagged() == 1
  expect trial.report().contains("The final score was 3-1")
}

expect problems("83", "Slivera (9) warms up")
  == ["impossible identification: Slivera isn't in either lineup."]

test "the picture's own score is still checked, whatever else is past or near half-time" {
  caption = each(
    "Harbour {each("take", "have taken", "hold")} a 1-0 lead",
    "Long {each("is fouled", "tackled by Mori", "lies injured", "pictured")} at 1-0",
    "Frustrated Rovers players react at 1-0",
    "Mori was booked and Harbour lead 1-0",
    "Kamara, booked before the break, shoots as Harbour lead 1-0",
    "Haddad, on at half-time, shoots at 1-0",
  )

  expect problems("70", caption).last() == "suggest: Harbour City 2-1 Northgate Rovers"
}

test "and so is a pictured goal's" {
  caption = each(
    "Okafor {each("scores", "scored")} to {each("make it 1-0", "put Harbour 1-0 ahead")}",
    "Okafor scores to make it 1-0 {each("after the break", "before full time")}",
    "Okafor celebrates {each("after he", "the goal that")} put Harbour 1-0 ahead",
    "Okafor celebrates after he scored to make it 1-0",
    "Okafor has put Harbour 1-0 ahead",
  )

  expect problems("58", caption).last() == "suggest: Harbour City 2-1 Northgate Rovers"
}

test "a result that's told in the past isn't just any score" {
  caption = each(
    "Harbour triumphed 2-1",
    "Harbour stunned Rovers 2-1",
    "They sealed the win 2-1",
    "The match finished at 2-1",
    "Rovers went down 2-1 to Harbour",
    "{each("They", "The hosts", "Long smiles having")} won the final 2-1",
    "Harbour {each("went on", "came from behind")} to beat ten-man Rovers 2-1",
    "Rovers were defeated in the final 2-1",
    "The final was won by Harbour 2-1",
  )

  expect problems("90+4", caption).last() == "suggest: Harbour City 3-1 Northgate Rovers"
}

test "a goal that's named as a player's is the pictured one if nobody else scores" {
  caption = each(
    "Harbour celebrate Silvera's goal{each("", " to make it 2-1", ". Ibanez scored earlier")}",
    "Silvera's winner{each("", " makes it 2-1", ", which makes it 2-1", " puts Harbour 2-1 up")}",
    "Harbour make it 2-1 {each("with a goal by Silvera", "through Silvera's winner")}",
    "Long {each("crosses for", "sets up")} Silvera's winner to make it 2-1",
    "Long celebrates after Silvera scored{each("", " to make it 2-1")}",
    "Long, who tried to score, applauds Silvera's winner",
    "Long fails to score and watches Silvera's winner",
    "Ibanez, who scored, watches Silvera's winner",
  )

  expect problems("58", caption).has("suggest: Chidi Okafor (7) of Harbour City")
}

test "a shoot-out kick isn't an earlier goal, and doesn't hide another player's goal" {
  won = "as Harbour win 5-4 on penalties"
  expect problems("30", "Long scores a penalty after Kamara scored his penalty {won}") == []
  expect problems("30", "Kamara makes it 5-4 on penalties") == []
  expect problems("23", "Long scores and Kamara scores the last penalty {won}")
    == problems("23", "Long scores")
}

test "a team that's only near a result, or a keeper who's beaten, doesn't name a winner" {
  caption = each(
    "Silvera's goal against Rovers went on to win the match 3-1",
    "Harbour overcame Rovers to win 3-1",
    "Rovers {each("go down", "fall")} 3-1 to Harbour",
    "Rovers' defeat 3-1",
    "Hartl is beaten for 1-0",
    "Rovers are being beaten 1-0 by Harbour",
    "Rovers conceded a 1-0 lead",
  )

  expect problems("30", caption) == []
}

test "a goal that gave a team the lead in the past is an earlier one" {
  caption = each(
    "Harbour {each("took a 1-0 lead", "went 1-0 up")} {each("through @'s opener", "with a goal by @")}",
    "@'s opener had put Harbour 1-0 ahead",
  )

  expect problems("58", "Okafor scores. {caption.replace("@", "Silvera")}") == []
  expect problems("58", caption.replace("@", "Long"))
    == ["impossible identification: The record has no goal by Ben Long."]
}

test "a player who makes it a score is the scorer, however another's goal comes up" {
  other = each(", Ibanez's equaliser forgotten", " as Rovers rue a goal by Silvera")
  expect problems("58", "Okafor heads in to make it 2-1{other}") == []
  expect problems("58", "Okafor heads in to make it 2-1, though Ibanez's equaliser was better")
    == []
}

test "a player who makes it a score keeps the goal, whoever else's is near" {
  caption = each(
    "@ {each("scores the", "celebrates his", "heads in the")} goal that makes it 2-1",
    "@ {each("fires into Hartl's goal", "fires a shot at Hartl's goal")}, which makes it 2-1",
    "@ {each("turns in", "deflects")} Kamara's header, which makes it 2-1",
    "@ {each("scores", "heads")} a goal from Kamara that makes it 2-1",
    "@ {each("cancels out", "answers")} Ibanez's fine goal, which makes it 2-1",
    "@ follows Ibanez's equaliser with {each("a lob", "the goal")} that makes it 2-1",
    "After Ibanez's equaliser, @ hits a shot that makes it 2-1",
    "@ shrugs off Ibanez's equaliser that came late and makes it 2-1",
    "@ watches Ibanez's equaliser then scores a goal that makes it 2-1",
  )

  expect problems("58", caption.replace("@", "Okafor")) == []
  expect problems("58", caption.replace("@", "Long")) == problems("58", "Long scores")
}

test "an onlooker gets no goal beside an aside or an earlier goal, or from another verb" {
  caption = each(
    "Silvera, who scored the opener, celebrates @'s goal that makes it 2-1",
    "Silvera celebrates @'s goal that makes it 2-1 after Silvera's opener",
    "Long celebrates @'s goal, which cancels out Ibanez's equaliser and makes it 2-1",
    "Hartl despairs at @'s goal, Harbour's second, which makes it 2-1",
    "Hartl watches @ score the goal that makes it 2-1",
    "Long sets up @'s goal that {each("makes it 2-1", "opens the scoring", "equalises")}",
  )

  expect problems("58", caption.replace("@", "Okafor")) == []
  expect problems("58", caption.replace("@", "Kamara")) == problems("58", "Kamara scores")
}

test "nor does one in an aside, which would hold back a number's wearer" {
  expect problems("58", "Long (5), who cheers Okafor's goal that makes it 2-1, shoots")
    == problems("58", "Long (5) shoots")
}

test "the fans that follow an earlier goal aren't more about it" {
  caption = "fans applaud Kamara's goal that makes it 2-1"
  cameras = try_caption("58", "After Ibanez's equaliser {caption}").cameras
  expect cameras[0].pictures.last()?.event?.minute.text() == "58'"
}

test "a name inside an earlier goal's wording doesn't stop the goal being checked" {
  caption = each(
    "Ibanez scores to cancel out an Okafor-assisted goal by @",
    "ibanez scores to cancel out a long-range goal by @",
  )

  expect problems("45+1", caption.replace("@", "silvera (9)")) == []
  expect problems("45+1", caption.replace("@", "kamara (5)"))
    == ["impossible identification: The record has no goal by Idris Kamara."]
}
