// Finds the goals that a sentence names as a player's, and tells how it brings each one up.
// earlier_goals.stet decides which of them are pictured, and goal_clauses.stet which verbs are
// theirs.
import ./clauses
import ./english
import ./names { Name, Part, is_word_at }
import ./patterns { Pattern, Patterns }
import ./phrases
import ./record { Deed }
import ./tie_breaks

// How much it takes to be sure that the words name a goal.
pub type Naming =
  | stock   // "Silvera's opener" is one wherever it stands.
  | loose   // "Hartl's goal" may be the one that he keeps, so it takes "after" or "that makes it".
  | strike  // "Okafor's header" may be a pass, so it also takes someone who's looking on.

// It's named in the parts `first..end`, and its player at `name_at`.
pub data NamedGoal { first: Int, end: Int, name_at: Int, deed: Deed, naming: Naming }

pub fn NamedGoal.name(self, sentence: [Part]) -> read Name {
  :name(name) = sentence[@name_at] else panic("a named goal has a name")
  name
}

// What a sentence's wording says of when a goal came.
pub type Lead =
  | cancels  // "cancels out Silvera's opener"
  | follows  // "after Silvera's opener"
  | shows    // "celebrate Okafor's goal", "make it 2-1 with a goal by Okafor"
  | other

// These say both that the goal is an earlier one, and that the sentence's subject has scored since.
// The wordings that are added to them below count for just one of the two.
const cancels_out = "cancel|cancels|cancelling|wipe|wipes out"
const adds_to = "add|adds|adding|reply to"

const cancelling = Patterns([cancels_out, "canceling|cancelled|canceled out"])
const following = Patterns([english.lead_ins.join("|"), adds_to, "response to"])
const answering = Patterns([cancels_out, adds_to, "replies to", "answers"])

const being_cancelled = Pattern("is|was cancelled|canceled|wiped out")
const showing = Patterns(["with|through|via|by|for|up|assists", "thanks|courtesy to|of"])

// After these, the sentence's subject only sees the goal, gladly or not.
const looking_on = Patterns([
  "{english.celebrating.join("|")}|applauds|cheers|watches|concedes|stop|save",
  "reacts|react to",
  "beaten by",
])

// After these, it's the goal that a keeper keeps.
const aiming =
  Patterns(["into|towards|toward", "shot|shoots|fires|header|heads at|on", "corner|back|roof of"])

pub fn NamedGoal.lead(self, sentence: [Part]) -> Lead {
  before = sentence[..@first]
  if cancelling.ends(before) or being_cancelled.starts_at(sentence, @end) {
    // That settles that it's an earlier goal only if it's surely a goal.
    return if @naming is :stock { :cancels } else { :follows }
  }

  if following.ends(before) { return :follows }
  is_shown = clauses.start(sentence, @first) == @first
    or is_word_at(sentence, @first, english.celebrating)
    or showing.ends(before)
  if is_shown { :shows } else { :other }
}

// Whether it comes straight after a word such as "after".
pub fn NamedGoal.has_lead_in(self, sentence: [Part]) -> Bool {
  is_word_at(sentence, @first - 1, english.lead_ins)
}

pub fn NamedGoal.is_watched(self, sentence: [Part]) -> Bool { looking_on.ends(sentence[..@first]) }
pub fn NamedGoal.is_answered(self, sentence: [Part]) -> Bool { answering.ends(sentence[..@first]) }
pub fn NamedGoal.is_aimed_at(self, sentence: [Part]) -> Bool { aiming.ends(sentence[..@first]) }

// The goals that can be told from their own words and those just before, outside any shoot-out.
pub fn find(sentence: [Part]) -> List<NamedGoal> {
  var goals = List<NamedGoal>(), from = 0
  for at in 0..sentence.size {
    if at < from { continue }
    goal = by_phrase(sentence, from, at)
      else by_lead(sentence, at)
      else by_verb(sentence, at)
      else continue
    from = goal.end
    if not tie_breaks.is_shoot_out_kick(sentence, goal.first, goal.end) { goals.push(goal) }
  }

  goals
}

// A goal that one of the phrases names from this index on. Those before it end at `from`.
fn by_phrase(sentence: [Part], from: Int, at: Int) -> NamedGoal? {
  (phrase, found) = try phrases.find_named_goal(sentence, at)
  :deed(deed) = phrase.named else panic("a named goal is a deed")
  name_at = found.name else panic("a named goal has a name")

  // "An early goal by Silvera" starts at its article.
  earliest = max(max(from, at - 3), clauses.start(sentence, at))
  article = sentence[earliest..at].find_last_where(part => part.is_one_of(english.articles))
  first = if name_at == found.end - 1 and article is some(offset) { earliest + offset } else { at }
  NamedGoal { first, end: found.end, name_at, deed, naming: :stock }
}

const loosely_named =
  Pattern("@ 's early|earlier|late|opening|first|second? half? goal|opener|equaliser|equalizer")

// "After Silvera's early goal"
fn by_lead(sentence: [Part], at: Int) -> NamedGoal? {
  end = (try loosely_named.match_at(sentence, at)).end
  if is_word_at(sentence, end, ["kick", "line", "attempt"]) { return none }
  goal = NamedGoal { first: at, end, name_at: at, deed: :goal, naming: :loose }
  if goal.lead(sentence) is :follows { goal } else { none }
}

// "After Ibanez equalised", unless it has a score of its own, as with "to make it 1-1".
fn by_verb(sentence: [Part], at: Int) -> NamedGoal? {
  if sentence[at] is not :name(_) or not is_word_at(sentence, at - 1, ["after"]) { return none }
  verb = if is_word_at(sentence, at + 1, ["had"]) { at + 2 } else { at + 1 }
  if not (try sentence.get(verb)?.key()).ends_with("ed") { return none }
  (phrase, found) = try phrases.find(sentence, verb)
  :deed(deed) = phrase.subject_role(sentence, found.end) else return none
  if deed is not :goal | :own_goal or found.name is not none { return none }
  if sentence[verb..].find_where(part => part is :token(:score(_, _))) is some(distance) {
    if clauses.lead_up(sentence, verb + distance).size >= distance { return none }
  }

  NamedGoal { first: at, end: found.end, name_at: at, deed, naming: :loose }
}

const strikes = ["header", "strike", "shot", "volley", "penalty", "kick", "finish", "effort"]

// Any other word before a goal's noun may describe it, as "over" does in "over-head goal".
const not_adjectives = english.determiners[..]
  + english.prepositions[..]
  + ["'s", "s", "into", "scores", "celebrate", "celebrates"]

// The s is from "Okafor (7)'s goal". The others are as in "watches Okafor score the goal".
const owner = Pattern("@ 's|s|score|net the|a?")
const by_player = Pattern("scored? by|from @")

// The index of what stands before the adjectives of the noun at this one, or -1.
fn before_adjectives(sentence: [Part], noun: Int) -> Int {
  start = clauses.start(sentence, noun)
  offset = sentence[start..noun].find_last_where(part => part.is_one_of(not_adjectives))

  start + (offset else -1)
}

// The noun at this index, if it's a player's, as in "Okafor's late goal" or "a goal by Okafor".
// This takes far more wordings than `find` does, so it's for a noun that a clause goes on to
// explain.
pub fn at_noun(sentence: [Part], noun: Int) -> NamedGoal? {
  is_goal = sentence[noun].is_one_of(english.goal_nouns)
  if not is_goal and not sentence[noun].is_one_of(strikes) { return none }
  if is_word_at(sentence, noun + 1, ["kick", "line"]) { return none }
  deed: Deed = if is_word_at(sentence, noun - 1, ["own"]) { :own_goal } else { :goal }
  opening = before_adjectives(sentence, noun)
  if owner.start_around(sentence, opening) is some(name_at) {
    first = name_at - Int(is_word_at(sentence, name_at - 1, english.possessives))
    naming: Naming = if is_goal { :loose } else { :strike }
    return NamedGoal { first, end: noun + 1, name_at, deed, naming }
  }

  end = (try by_player.match_at(sentence, noun + 1)).end
  if is_word_at(sentence, end, ["'s"]) { return none }
  first = if is_word_at(sentence, opening, english.articles) { opening } else { noun }

  // "A goal from Kamara" may be from his pass.
  is_theirs = is_goal and (deed is :own_goal or is_word_at(sentence, end - 2, ["by"]))
  NamedGoal { first, end, name_at: end - 1, deed, naming: if is_theirs { :loose } else { :strike } }
}
