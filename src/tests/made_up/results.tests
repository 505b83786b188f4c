// Tries single captions on made-up matches, for results, and who won.
import random { Rng }
import ../helpers/game { Game, corrects_to, worded }
import ../helpers/trial { pick }

const winners = [
  "% beat & #",
  "% defeat & #",
  "% defeats the & #",
  "% defeat rivals & #",
  "% eventually went on to win #",
  "Players leave after being beaten # at home by %",
  "% have beaten & #",
  "% went on to win #",
  "% go on to win the match #",
  "% would go on to beat & #",
  "% came back to defeat & #",
  "& went on to lose #",
  "& were beaten # by %",
  "& are beaten by % #",
  "& were well beaten #",
  "& defeated # by %",
  "& defeated #",
  "Fans leave after their side was defeated # by the %",
  "The match ended # to %",
  "Final score: # to %",
  "They lost # to %",
]

test "a result passes with the right winner, and is corrected with the wrong one" (seed: Int) {
  var rng = random.new(seed)
  game = Game.draw(edit rng)
  final = game.truth.score
  for form in winners {
    time = game.any_time(edit rng)
    expect (form, game.findings(time, worded(form, final))) == (form, [])
    if final.0 == final.1 { continue }
    expect game.findings(time, worded(form, (final.1, final.0)))
      == game.findings(time, worded("% beat & #", (final.1, final.0)))
    expect corrects_to(game.findings(time, worded(form, (final.1, final.0))), final)
  }
}

// Each is how the winners or the losers open a result, with * for the verb.
const result_subjects = [
  "@ *",
  "@ have *",
  "@ eventually *",
  "Ten-man @ *",
  "@'s players *",
  "Fans leave after @ *",
  "After the break @ *",
  "Fans applaud @, who *",
  "@, playing in blue, *",
  "@ started well and *",
  "@ won the toss but *",
]

// @ is the other team.
const before_score = [
  "the final",
  "Saturday's match",
  "the Coastal League derby against @",
  "that match",
  "a tense and scrappy game",
  "the match at Quay Road",
  "at @",
  "by a score of",
  "Abaki's farewell match",
  "a high-scoring",
  "the final after extra time",
  "the match through second-half goals",
  "the final without Abaki",
  "the final,",
  "with a half-time switch",
  "a penalty-strewn tie in front of their fans",
]

const other_teams = [
  "ten-man @", "local rivals @", "cup winners @", "free-scoring @", "in-form @", "@ at home",
]

const after_score = ["", " on Saturday", " behind closed doors", " with a goal in the second half"]

// A team's result with this verb, and any words around it. `team` and `other` are % and &.
fn any_result(edit rng: Rng, team: Str, verb: Str, other: Str) -> Text {
  takes_team = verb is not "won" | "lost" | "drew"
  between = if takes_team { pick(edit rng, other_teams) } else { pick(edit rng, before_score) }
  opening = pick(edit rng, result_subjects).replace("@", team).replace("*", verb)
  "{opening} {between.replace("@", other)} #{pick(edit rng, after_score)}"
}

// Each verb, and the plain wording of its result.
const result_verbs = [
  ("%", "won", "&", "% won #"),
  ("%", "won against", "&", "% won #"),
  ("%", "beat", "&", "% won #"),
  ("%", "defeated", "&", "% won #"),
  ("&", "lost", "%", "& lost #"),
  ("&", "lost to", "%", "& lost #"),
  ("&", "drew", "%", "& drew #"),
  ("%", "drew with", "&", "% drew #"),
]

test "a team's result has to be the final score, whatever words are around its verb" (seed: Int) {
  var rng = random.new(seed)
  game = Game.draw(edit rng)
  final = game.truth.score
  for _ in 0..5 {
    for (team, verb, other, plain) in result_verbs {
      form = any_result(edit rng, team, verb, other)
      time = game.any_time(edit rng)
      for told in [
        final,
        (final.1, final.0),
        game.any_frame(edit rng).score,
        game.impossible_score(),
      ] {
        found = game.findings(time, worded(form, told))
        is_right = told == final or (verb.starts_with("drew") and told == (final.1, final.0))
        expect (form, if is_right { found.is_empty() } else { corrects_to(found, final) })
          == (form, true)
        expect (form, found) == (form, game.findings(time, worded(plain, told)))
      }
    }
  }
}

// @ is either team.
const no_results = [
  "@ lost a man at #",
  "@ won a corner with the score #",
  "@ won a corner with the scores level #",
  "@ won a corner with & # down",
  "@ won a corner with & down #",
  "@ won a corner with % leading #",
  "@ won a corner while % led #",
  "@ won the toss and it was soon #",
  "@ lost Abaki with % winning #",
  "@ won a corner against & (#)",
  "% lost an early # lead",
  "% lost an early # advantage",
  "% lost their lead of #",
  "@ drew level #",
  "@ drew level with their rivals #",
  "@ drew the first half #",
  "@ drew the first half of the match #",
  "@ drew with their rivals # before the break",
  "@ drew the second half with their rivals #",
  "@ drew with their rivals # in the first half",
  "In the first half, @ drew with their rivals #",
  "@ drew in normal time with their old rivals #",
  "@ won a penalty to make it #",
  "@ won a penalty to level the match #",
  "@ beat the offside trap for #",
  "@ lost the ball for the # goal",
  "@'s striker beat the keeper again #",
  "A shot against @ beat the keeper again #",
  "@ nearly won the final #",
]

test "a score that only follows such a verb may be any that the match had" (seed: Int) {
  var rng = random.new(seed)
  game = Game.draw(edit rng)
  for form in no_results {
    either = form.replace("@", pick(edit rng, ["%", "&"]))
    time = game.any_time(edit rng)
    expect (form, game.findings(time, worded(either, game.any_frame(edit rng).score))) == (form, [])
    expect game.findings(time, worded(either, game.impossible_score())).size == 1
  }
}

const other_verbs_results = [
  "& won a penalty in a # defeat",
  "& won a corner during %'s # win",
  "& won the group with a # defeat",
  "% lost their captain in a # thriller",
  "& were defeated in the final #",
  "& defeated by ten-man % #",
  "A goal against & won the final #",
  "It's a final between % and & won # by %",
  "% fell behind after & scored but won the final #",
]

test "a verb that isn't the team's result doesn't give it the match" (seed: Int) {
  var rng = random.new(seed)
  game = Game.draw(edit rng)
  for form in other_verbs_results {
    found = game.findings(game.any_time(edit rng), worded(form, game.truth.score))
    expect (form, found) == (form, [])
  }
}
