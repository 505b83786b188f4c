// Finds the clause around a part of a sentence, and its tense.
import ./english
import ./names { Part, has_word, is_word_at }

// Each starts a clause with a verb of its own. Unlike the conjunctions, the others leave the
// subject as it was, so it's Long's goal in "Long hits a shot that makes it 2-1".
const clause_openers = english.conjunctions[..]
  + english.relative_pronouns[..]
  + ["despite", "though", "although", "who"]

// A word after one of these isn't its clause's verb, as in "Long's shot" and "to make it".
const before_non_verbs = english.determiners[..] + ["its", "'s", "to"]

const present_verbs = [
  "is", "are", "has", "have", "lead", "leads", "trail", "trails", "score", "scores", "make",
  "makes", "give", "gives", "puts", "take", "takes", "go", "goes", "hold", "holds", "look", "looks",
  "celebrate", "celebrates",
]

const past_auxiliaries = ["was", "were", "had"]

const irregular_past = [
  "took", "went", "put", "gave", "made", "led", "held", "fell", "came", "got", "drew", "stood",
  "sat", "ran", "shot", "struck", "sent", "built", "found", "kept", "left", "lost", "won", "beat",
  "brought", "swept", "drove", "rose", "broke", "saw", "overcame", "did", "let", "blew", "threw",
]

// These end like a past verb, but are as likely in "with the score tied at 1-1".
const states = ["tied", "locked", "deadlocked", "poised", "pictured", "united"]

pub fn is_break(sentence: [Part], at: Int) -> Bool {
  if sentence[at].key() == "and" {
    return at == 0 or sentence[at - 1..] is not [:team(_), _, :team(_), ..]
  }

  sentence[at] is :token(:comma | :pause) or sentence[at].is_one_of(clause_openers)
}

// The first index of the clause that leads up to this one.
pub fn start(sentence: [Part], at: Int) -> Int {
  var first = at
  while first > 0 and not is_break(sentence, first - 1) { first -= 1 }
  first
}

// The index after the clause that this one is in.
pub fn end(sentence: [Part], at: Int) -> Int {
  var after = at
  while after < sentence.size and not is_break(sentence, after) { after += 1 }
  after
}

// One with no verb of its own, as in "struck early, putting Harbour 1-0 up", goes with the one
// before.
fn lead_up_start(sentence: [Part], at: Int) -> Int {
  var first = start(sentence, at), last = at
  while first > 0 {
    opening = sentence[first].key() else ""
    if first < last and opening != "to" and not opening.ends_with("ing") { break }
    last = first - 1
    first = start(sentence, last)
  }

  first
}

// The parts from the start of a clause up to this index.
pub fn lead_up(sentence: [Part], at: Int) -> [Part] { sentence[lead_up_start(sentence, at)..at] }

fn is_present_verb(sentence: [Part], at: Int, key: Str) -> Bool {
  present_verbs.has(key)
    or (sentence.get(at - 1) is some(:name(_)) and key.ends_with("s") and key is not "'s" | "goals")
}

fn is_past_verb(sentence: [Part], at: Int, key: Str) -> Bool {
  if is_word_at(sentence, at + 1, ["by"]) { return false }  // Long tackled by Mori
  if irregular_past.has(key) { return true }

  if key.size < 5 or not key.ends_with("ed") or states.has(key) { return false }

  // Without a subject or an object, it may be as in "Frustrated Rovers players".
  (at > 0 and not is_break(sentence, at - 1))
    or is_word_at(sentence, at - 1, ["and"])
    or is_word_at(sentence, at + 1, english.articles)
}

// Whether the part at this index is told in the past, going by its clause's first verb.
pub fn is_past(sentence: [Part], at: Int) -> Bool {
  first = lead_up_start(sentence, at)
  if has_word(sentence[first..at], past_auxiliaries) { return true }
  for verb in first..at {
    key = sentence[verb].key() else continue
    if is_word_at(sentence, verb - 1, before_non_verbs) { continue }
    if is_present_verb(sentence, verb, key) { return false }
    if is_past_verb(sentence, verb, key) { return true }
  }

  false
}
