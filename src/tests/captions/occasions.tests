// Tries captions on the example match, for which occasion a sentence is about.
import ../helpers/sample { photo }
import ../helpers/trial { Trial, problems, told }

test "naming the competition, the round and the ground changes nothing" {
  pictures = [
    ("12", "Reed is booked"),
    ("23", "Silvera celebrates after scoring"),
    ("34", "Kamara receives a yellow card"),
    ("40", "Long (7) vies with Mori"),
    ("58", "Okafor scores to make it 3-1"),
    ("70", "Silvera shoots"),
    ("75", "Mori vies with Silvera"),
    ("80", "Reed runs with the ball"),
    ("84", "Long scores an own goal"),
  ]

  competition = each("Coastal League", "FA Trophy", "Vertu Trophy", "Champions League")
  round = each("", " Final", " semi-final first leg", " Quarter Final First Leg", " second leg")
  ground = each("", " at Quay Road", " at the Quay Road Training Centre")
  ending = " during the {competition}{round} match between Harbour and Northgate{ground}."
  plain = pictures.map(((minute, caption)) => photo(minute, caption))
  named = pictures.map(((minute, caption)) => photo(minute, "{caption}{ending}"))
  expect Trial(named).unquoted(true) == Trial(plain).unquoted(true)
}

test "what happened on another occasion isn't checked" {
  caption = each(
    "Albers shoots during {each("the warm-up", "warm-ups", "warmups", "the pre-match warm up")}",
    "Albers shoots {each("before", "ahead of", "prior to")} the match",
    "Albers shoots {each("in training", "during a training session", "at the training ground")}",
    "Albers shoots at the Quay Road Training Centre ahead of the match",
    "Long celebrates with the {each("", "FA ", "Coastal League ")}Trophy after scoring the winner",
    "Long lifts the trophy after scoring the last penalty",
    "Long smiles during the trophy presentation after scoring the last penalty",
    "Long scored in the first leg",
    "Long looks on after being sent off in the first leg",
    "Harbour {each("won", "lead by", "lead")} 5-0 {each("in", "from")} the first leg",
  )

  expect problems(each<Str?>("30", none), caption) == []
}

test "a cup's name or a first leg doesn't switch the checks off" {
  occasion = each("the FA Trophy match", "the semi-final first leg match")
  expect told("80", "Reed shoots during {occasion}") == "Tom Reed had been sent off at 71'."
}

expect told(none, "Albers shoots during warmups") == ""
