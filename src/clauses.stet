// Finds the clause around a part of a sentence.
import ./english
import ./names { Part }

// Each starts a clause with a verb of its own. Unlike the conjunctions, the others leave the
// subject as it was, so it's Long's goal in "Long hits a shot that makes it 2-1".
const clause_openers = english.conjunctions[..]
  + english.relative_pronouns[..]
  + ["despite", "though", "although", "who"]

pub fn is_break(sentence: [Part], at: Int) -> Bool {
  if sentence[at].key() == "and" {
    return at == 0 or sentence[at - 1..] is not [:team(_), _, :team(_), ..]
  }

  sentence[at] is :token(:comma | :pause) or sentence[at].is_one_of(clause_openers)
}

// The first index of the clause that leads up to this one.
pub fn start(sentence: [Part], at: Int) -> Int {
  var first = at
  while first > 0 and not is_break(sentence, first - 1) { first -= 1 }
  first
}

// The index after the clause that this one is in.
pub fn end(sentence: [Part], at: Int) -> Int {
  var after = at
  while after < sentence.size and not is_break(sentence, after) { after += 1 }
  after
}

// One with no verb of its own, as in "struck early, putting Harbour 1-0 up", goes with the one
// before.
pub fn lead_up_start(sentence: [Part], at: Int) -> Int {
  var first = start(sentence, at), last = at
  while first > 0 {
    opening = sentence[first].key() else ""
    if first < last and opening != "to" and not opening.ends_with("ing") { break }
    last = first - 1
    first = start(sentence, last)
  }

  first
}

// The parts from the start of a clause up to this index.
pub fn lead_up(sentence: [Part], at: Int) -> [Part] { sentence[lead_up_start(sentence, at)..at] }

// Whether the three words before this index include one of these, with no conjunction in between.
pub fn is_preceded_by(sentence: [Part], at: Int, keys: [Str]) -> Bool {
  for part in reverse sentence[..at].last_items(3) {
    if part.key() is none or part.is_one_of(english.conjunctions) { break }
    if part.is_one_of(keys) { return true }
  }

  false
}
