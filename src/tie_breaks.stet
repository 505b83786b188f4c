// Tells which scores and goals are from a shoot-out or an aggregate, which the record doesn't have.
import ./clauses
import ./names { Part, is_word_at }
import ./patterns { Pattern, Patterns }

const penalties = "penalties|pens"
const aggregate = "aggregate|agg"
const on_penalties = Pattern("on {penalties}")

// These can only mean a tie-break, so they excuse a score however far away it is.
const sure_signs = Patterns(["on {penalties}|{aggregate}", "shootout|shootouts", "shoot out|outs"])

// These may mean something else, as in "Okafor scored two penalties", so they have to be near it.
const weak_signs = Pattern("{penalties}|{aggregate}|shoot")

// `own` is the parts around a score as far as any other score, and `near` is the nearest of those.
pub fn excuses_score(own: [Part], near: [Part]) -> Bool {
  sure_signs.is_in(own) or weak_signs.is_in(near)
}

const kicks = Patterns([
  "spot kick",
  "from the penalty? spot",
  "the|their penalties",
  "winner|scores|scoring|scored on {penalties}",
  "it # on {penalties}",
])

// A clause runs on in "scores the fifth and final penalty" and "his goal after scoring a penalty".
const more_of_kick =
  Patterns(["and final|last|winning|decisive|deciding", "after scoring|converting"])

// Whether the goal that's told in the parts `first..end` is a penalty in a shoot-out.
pub fn is_shoot_out_kick(sentence: [Part], first: Int, end: Int) -> Bool {
  if not on_penalties.is_in(sentence) { return false }
  var start = clauses.start(sentence, first), stop = clauses.end(sentence, end)

  // "Takes the last penalty and scores"
  if start == first and is_word_at(sentence, first - 1, ["and"]) {
    start = clauses.start(sentence, first - 1)
  }

  if more_of_kick.starts_at(sentence, stop) { stop = clauses.end(sentence, stop + 1) }

  clause = sentence[start..stop]
  kicks.is_in(clause) or any at in 0..clause.size {
    is_word_at(clause, at, ["penalty"]) and not is_word_at(clause, at + 1, ["area", "box", "arc"])
  }
}
