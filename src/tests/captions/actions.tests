// Tries captions on the example match, for what a player is doing.
import ../helpers/trial { problems, told }

test "a player who couldn't have been in the picture is reported" {
  expect told("80", "Reed (99) shoots") == "Tom Reed had been sent off at 71'."
  expect told("30", "Okafor scores")
    == "The record has no goal by Chidi Okafor at this time, only at 58'."
  expect told(none, "Albers shoots") == "Nico Albers was an unused substitute."
  expect told(none, "Long scores") == "The record has no goal by Ben Long."
  expect told(none, each("Reed shoots", "Okafor scores")) == ""
  expect told("80", "Silvera (7) watches from the bench") == "Marco Silvera wears 9, not 7. > No. 9"
}

// Each @ is someone who's playing.
const plain_play = [
  "@ shoots",
  "@ controls the ball",
  "@ battles for possession",
  "@ goes for a header",
  "@ goes up for a header",
  "@ attempts a shot",
  "@ on the ball",
  "@ is on the ball",
  "@ on the ball, watched by Mori,",
  "Mori battles for possession of the ball with @",
  "@ holds off Mori",
  "Mori holds off @",
  "@ is held off by Mori",
  "Mori vies for possession with @",
  "Mori goes for a header against @",
  "@ is put under pressure by Mori",
  "Mori is put under pressure by @",
  "@ controls the ball under pressure from Mori",
  "@ turns under pressure from Mori",
  "Mori controls the ball under pressure from @",
  "Mori attempts a shot under pressure from @",
  "Mori, under pressure from @, passes",
]

test "any wording of play is reported just as a shot is, even on the touchline" {
  play = each(plain_play)
  place = each("", " on the touchline", " from the left sidelines")
  for (minute, name) in [
    ("83", "Silvera"),
    ("30", "Silvera"),
    ("30", "Berg"),
    ("30", "Joe Bloggs"),
  ] {
    expect problems(minute, play.replace("@", name) + place) == problems(minute, "{name} shoots")
  }
}

test "the touchline may come first, and doesn't excuse scoring either" {
  expect problems("83", "Silvera, on the touchline, shoots") == problems("83", "Silvera shoots")
  expect problems("83", "Silvera scores from the touchline") == problems("83", "Silvera scores")
}

test "warming up, the bench, the dugout, the stands and the tunnel still excuse play" {
  play = each(plain_play.filter(form => form.starts_with("@"))).replace("@", "Silvera")
  excuse = each(
    "while warming up on the touchline",
    "on the touchline while warming up",
    "on the bench",
    "in the dugout on the touchline",
    "on the touchline in front of the dugout",
    "in the stands",
    "in the tunnel",
    "while sitting on the sidelines",
  )

  expect problems("83", "{play} {excuse}") == []
}

test "what only looks like play, or is past, or is someone else's, isn't reported" {
  caption = each(
    "Silvera {each("applauds", "celebrates his goal", "is withdrawn")} on the touchline",
    "Silvera warms up and controls the ball under pressure from Mori",
    "Silvera {each("signs his name", "watches Mori", "looks at Mori", "watches a teammate")} on the ball",
    "Silvera {each("looks at Mori", "watches his side come")} under pressure from Long",
    "Silvera {each("scored", "was tackled", "lost the ball")} under pressure from Reed",
    "Silvera, under pressure from Reed, scored the opener",
    "Silvera {each("holds off tears", "goes for a drink", "attempts a smile")}",
    "Silvera the striker watches {each("teammates battle for possession", "the keeper on the ball")}",
  )

  expect problems("83", caption) == []
}

// At 84' Strand is long gone, and he never did any of these.
test "someone who only watches an action isn't held to it" {
  watched = each(
    "{each("watches", "reacts to", "is passed by")} {each("Okafor", "a teammate", "Harbour", "the striker")} {each("scoring", "shooting", "being booked", "coming on")}",
    "watches {each("his teammates", "the players")} {each("in action", "battle for the ball")}",
    "{each("calls for", "signals for")} {each("Long", "the defender")} to be sent off",
    "smiles and {each("the striker scores", "the defender is booked", "the ball comes off the post")}",
    "reacts to a goal scored by {each("Harbour", "the hosts")}",
  )

  expect problems("84", "Strand {watched}").all(line => not line.contains("Strand"))
}

test "an action stays its subject's, whoever else is near the verb" {
  caption = each(
    "Long beats {each("Hartl", "the goalkeeper")} to score",
    "Long {each("under pressure from", "assisted by")} Okafor scores",
    "Long from Harbour City scores",
    "Long with the ball scores",
    "Long is congratulated by {each("Okafor", "teammates")} {each("for", "after")} scoring",
    "Okafor {each("applauds Long for scoring", "assists Long to score")}",
  )

  expect problems("23", caption) == problems("23", "Long scores")
  expect problems("80", "Reed and teammates battle for the ball") == problems("80", "Reed shoots")
}

test "a player isn't given someone else's action" {
  expect told("80", "Silvera watches his teammates battle for the ball") == ""
  expect told("63", "Silvera is greeted by Berg coming on") == ""
  expect told("23", "Hartl reacts to a goal scored by Harbour") == ""
}

test "a deed that didn't happen isn't held against the record" {
  goal = each(
    "{each("tries", "tried", "attempting", "hopes", "aims", "fails", "is unable")} to score",
    "{each("misses", "reacts after missing")} {each("a chance", "an opportunity")} to score",
    "{each("comes", "goes", "reacts after coming")} close to scoring",
    "{each("is prevented", "is stopped", "tries to prevent Mori")} from scoring",
    "blocks Mori's attempt to score",
    "scores{each(", but it is", " a goal that was", ". The goal was")} {each("disallowed", "overturned")}",
  )

  expect problems(each<Str?>("23", none), "Long {goal}") == []
}

test "nor is a card or a substitution that didn't" {
  caption = each(
    "Long {each("isn't", "is not", "is lucky to avoid being")} {each("booked", "sent off")}",
    "Reed {each("wants", "demands", "appeals for")} a {each("red", "yellow")} card for Long",
    "Long is {each("taken off the ball", "taken off for treatment", "sent off balance")}",
    "Long comes off worse in a challenge",
    "Berg is {each("subbed", "substituted")} {each("into the game", "onto the pitch")}",
  )

  expect problems(each<Str?>("63", none), caption) == []
}

test "a goal that did happen is still checked" {
  goal = each(
    "taps in from close range to score",
    "beats Hartl to score",
    "scores. Rovers later cancelled the advantage out.",
    "scores. Reed was ruled out with an injury.",
  )

  expect problems("23", "Long {goal}") == problems("23", "Long scores")
}

test "a miss or a disallowed goal isn't taken for a goal" {
  expect told(
    "30",
    each(
      "Long reacts after missing an opportunity to score",
      "Hartl fails to prevent Silvera from scoring",
      "Long scores. The goal was disallowed for offside.",
    ),
  ) == ""
}

expect told("63", "Berg is substituted into the game") == ""

test "where or when a player is substituted doesn't say which way they went" {
  verb = each("is substituted", "is subbed", "was substituted")
  occasion = each("the touchline", "the hour", "the far side", "Saturday", "Sunday, May 9")
  expect problems(each<Str?>("63", none), "{each("Silvera", "Berg")} {verb} on {occasion}") == []
}

test "being substituted on is still coming on" {
  caption = each("Silvera is substituted on", "Silvera is subbed on for Long")
  expect problems("63", caption).has("suggest: Jonas Berg (14) of Harbour City")
}

expect told("63", "Silvera is substituted on the touchline") == ""
