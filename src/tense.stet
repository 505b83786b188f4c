// Tells whether something is told in the past, and so needn't be from the picture's moment.
//
// There are two tests. An action is a phrase whose verb is known, so the words beside it decide. A
// score may follow any verb at all, so its clause is searched for one.
import ./clauses
import ./english
import ./names { Part, has_word, is_word_at }

const past_auxiliaries = ["was", "were", "had"]
const irregular_past = ["lost", "won", "shot", "kept", "held", "took", "ran", "went", "fell"]

// "Reed has been booked" may be from any time after the card. These don't count for a score, since
// "Harbour have taken a 1-0 lead" and "Okafor has put Harbour 1-0 ahead" say how it stands now.
const past_before_action = past_auxiliaries[..] + ["has", "having"]

// The past forms of the verbs in phrases.stet.
const past_deeds = [
  "scored", "netted", "equalised", "equalized", "converted", "opened", "received", "saw", "came",
  "made", "replaced",
]

// "Hit" is past after one player, where the present would be "hits". It doesn't count for a score,
// since a team is plural in "Harbour hit back at 1-1".
const past_play = irregular_past[..] + past_before_action[..] + past_deeds[..] + ["hit"]

// These tell how a score came about, as in "Harbour built a 1-0 lead". They don't count for play,
// where some are as likely in a picture's own "Silvera put under pressure by Mori".
const past_before_score = irregular_past[..] + [
  "put", "gave", "made", "led", "came", "got", "drew", "stood", "sat", "struck", "sent", "built",
  "found", "left", "beat", "brought", "swept", "drove", "rose", "broke", "saw", "overcame", "did",
  "let", "blew", "threw",
]

const present_before_score = [
  "is", "are", "has", "have", "lead", "leads", "trail", "trails", "score", "scores", "make",
  "makes", "give", "gives", "puts", "take", "takes", "go", "goes", "hold", "holds", "look", "looks",
  "celebrate", "celebrates",
]

// A word after one of these isn't its clause's verb, as in "Long's shot" and "to make it".
const before_non_verbs = english.determiners[..] + ["its", "'s", "to"]

// These end like a past verb, but are as likely in "with the score tied at 1-1".
const states = ["tied", "locked", "deadlocked", "poised", "pictured", "united"]

// Such a verb has no tense of its own, as in "Long tackled by Mori".
fn is_followed_by_doer(parts: [Part], verb: Int) -> Bool { is_word_at(parts, verb + 1, ["by"]) }

// Whether the phrase at `at..end` is told in the past.
pub fn is_past_action(sentence: [Part], at: Int, end: Int) -> Bool {
  is_passive = clauses.is_preceded_by(sentence, at, ["is", "are", "being"])
    or has_word(sentence[at..end], ["by"])
  clauses.is_preceded_by(sentence, at, past_before_action)
    or clauses.is_preceded_by(sentence, at, ["later", "earlier"])
    or is_word_at(sentence, end, ["twice", "later", "earlier"])
    or (sentence[at].is_one_of(past_deeds) and not is_passive)
}

// "On the ball" and "under pressure" have no verb, so they take the tense of the one in the parts
// before them, or else in those after.
pub fn is_past_beside(before: [Part], after: [Part]) -> Bool {
  opens_in_past(before) else opens_in_past(after) else false
}

// Whether the first word that could be a verb is past, if there is one.
fn opens_in_past(parts: [Part]) -> Bool? {
  at = try parts.find_where(
    part => part.key() is some(key) and key is not "he" | "she" and not key.ends_with("ly")
  )
  verb = try parts[at].key()
  past_play.has(verb) or (verb.ends_with("ed") and not is_followed_by_doer(parts, at))
}

// Whether the score or the goal at this index is told in the past, going by its clause's first
// verb.
pub fn is_past_clause(sentence: [Part], at: Int) -> Bool {
  first = clauses.lead_up_start(sentence, at)
  if has_word(sentence[first..at], past_auxiliaries) { return true }
  for verb in first..at {
    key = sentence[verb].key() else continue
    if is_word_at(sentence, verb - 1, before_non_verbs) { continue }
    if is_present_verb(sentence, verb, key) { return false }
    if is_past_verb(sentence, verb, key) { return true }
  }

  false
}

fn is_present_verb(sentence: [Part], at: Int, key: Str) -> Bool {
  present_before_score.has(key)
    or (sentence.get(at - 1) is some(:name(_)) and key.ends_with("s") and key is not "'s" | "goals")
}

fn is_past_verb(sentence: [Part], at: Int, key: Str) -> Bool {
  if is_followed_by_doer(sentence, at) { return false }
  if past_before_score.has(key) { return true }
  if key.size < 5 or not key.ends_with("ed") or states.has(key) { return false }

  // Without a subject or an object, it may be as in "Frustrated Rovers players".
  (at > 0 and not clauses.is_break(sentence, at - 1))
    or is_word_at(sentence, at - 1, ["and"])
    or is_word_at(sentence, at + 1, english.articles)
}
