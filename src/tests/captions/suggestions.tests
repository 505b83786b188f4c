// Tries captions on the example match, for who is suggested, above all once they have left.
import random
import ../helpers/sample { during }
import ../helpers/trial { problems, suggested, try_at }

test suggested {
  "58", "Silvera scores"                  => "Chidi Okafor (7)"
  "34", "Mori is booked"                  => "Idris Kamara (5)"
  "63", "Silvera replaces Berg"           => "Jonas Berg (14), Marco Silvera (9)"
  "71", "Frye is sent off"                => "Tom Reed (4)"
  "84", "Long scores"                     => "nothing"
  "80", "Reed (2) shoots"                 => "Callum Frye (2)"
  "70", "Silvera shoots"                  => "Jonas Berg (14)"
  "70", "Silvera shoots as Berg looks on" => "nothing"
  "88", "Silvera shoots"                  => "Theo Lloyd-Marsh (17)"
  "10", "Lloyd-Marsh shoots"              => "Marco Silvera (9)"
  none, "Mori scores"                     => "Andrés Ibáñez (9)"
  none, "Tanner (1) saves"                => "Pavel Hartl (1)"
}

test "nobody is suggested who has left, or may have" {
  expect suggested("77", "Silvera shoots") == "nothing"
  expect suggested("80", "Tanner (4) shoots") == "nothing"
  expect suggested(none, "Albers (9) shoots") == "nothing"
  expect suggested("80", "at half-time : É. Slivera (9) shoots") == "nothing"
  expect suggested("80", "Slivera scores in front of fans in the stands") == "nothing"
  expect suggested("10", "Albers (9) shoots") == "Marco Silvera (9)"
}

const misnamed = ["Slivera (9)", "Harbour's Bloggs (9)", "Harbour City's Marco Slivera (9)"]

// The phrases know only the first few of these.
const field_actions = [
  "shoots",
  "scores",
  "is booked",
  "controls the ball",
  "keeps the ball in play",
  "celebrates",
  "lines up a free kick",
  "looks on",
  "sits on the pitch",
  "watches his shot",
  "warms up the crowd",
  "warms up on the pitch",
  "sits injured",
  "watches a cross",
  "leaves the ball",
  "goes off balance",
]

// None of these puts the player off the field at the moment of the picture.
const surroundings = [
  "by the touchline",
  "in front of the fans in the stands",
  "to cheers from the bench",
  "near fans sitting in the stands",
  "with his coach looking on from the dugout",
  "and the substitutes watch from the bench",
  "as Berg watches from the bench",
  "and Berg sits on the bench",
  "beside substitutes warming up on the touchline",
  ", watched from the stands",
  "after warming up on the touchline",
  "before sitting on the bench",
  "before being substituted",
  "and was later carried off",
  "near a fan being helped off",
  "despite a ball coming off the post",
  "until a call from the bench",
  "near a teammate being substituted",
  "in front of his coach as he watches from the bench",
]

test "a player who has left isn't suggested for play, whatever is around them" (seed: Int) {
  var rng = random.new(seed)
  name = misnamed[rng.below(misnamed.size)]
  action = field_actions[rng.below(field_actions.size)]
  around = rng.sample(surroundings, rng.below(4)).join(" ")
  expect not suggested(each<Str?>("83", none), "{name} {action} {around}").contains("Silvera")
}

test "a player who has left is suggested where they themselves are off the field" {
  name = each(misnamed)
  off = each(
    "watches from the bench",
    "watches the second half from the stands",
    "looks on dejectedly from the dugout",
    "is seen sitting on the substitutes' bench",
    "sits with his teammates on the bench",
    "sits and watches from the bench",
    "sits on the bench after being substituted",
    "smiles as he watches from the bench",
    "applauds while sitting in the stands",
    "and Berg watch from the bench",
    ", who scored the opener, watches from the bench",
    "warms up along the touchline",
    "warms up in front of the bench",
    "watches the closing stages unfold from the bench",
    "sits with an ice pack on the bench",
    "sits next to Berg in the dugout",
  )

  expect suggested(each<Str?>("83", none), "{name} {off}") == "Marco Silvera (9)"
}

expect problems("83", "Slivera (9) warms up")
  == ["impossible identification: Slivera isn't in either lineup."]

test "a player is suggested for being taken off only in a picture that could show it" {
  leaving = each(
    "Slivera is substituted",
    "Berg replaces Slivera",
    "Slivera waves to the fans on being substituted",
    "Slivera is replaced by Berg on the touchline",
    "Slivera applauds after being substituted",
    "Slivera reacts on the touchline after being substituted",
  )

  expect suggested(each<Str?>("63", none), leaving) == "Marco Silvera (9)"
  expect not suggested("83", leaving).contains("Silvera")
  expect suggested(
    "71",
    each("Reid reacts after being sent off", "Reid fouls Long and is sent off"),
  ) == "Tom Reed (4)"
}

const ways_off = [
  "is stretchered off",
  "is carried off the field",
  "is helped off the pitch",
  "leaves the field to applause from the stands",
  "limps off to cheers from the bench",
  "is led from the field to applause from the stands",
  "walks down the tunnel to cheers from the stands",
  "waves as he is carried off",
]

test "during play, a player who has left is suggested for leaving only around that time" {
  (name, player, left) = each(
    ("Harbour's Bloggs (9)", "Marco Silvera (9)", 63),
    ("Slivera (9)", "Marco Silvera (9)", 63),
    ("Rovers' Reid (4)", "Tom Reed (4)", 71),
    ("Harbour's Bloggs (14)", "Jonas Berg (14)", 78),
  )

  caption = "{name} {each(ways_off)}"
  for minute in left..=left + 2 { expect suggested("{minute}", caption) == player }
  for minute in left + 3..=90 by 3 { expect suggested("{minute}", caption) == "nothing" }
  expect suggested(none, caption) == player
}

test "a player who has left may be suggested for leaving in a break, or after the match" {
  time = each(during("46") - 400, during("90") + 900)
  findings = try_at(time, "Rovers' Bloggs (11) {each(ways_off)}").findings()
  expect findings is [finding] and finding.correction == :player(sample.away(11))
}

test "walking off after being substituted is held to the time of the substitution" {
  caption = "{each(misnamed)} walks off after being substituted"
  expect suggested(each<Str?>("63", none), caption) == "Marco Silvera (9)"
  expect suggested("83", caption) == "nothing"
}
