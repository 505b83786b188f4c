// Finds the verbs that belong to a player's goal and not to the sentence's subject, as "makes" does
// in "Long celebrates Okafor's goal that makes it 2-1".
import ./clauses
import ./english
import ./names { Part, has_word, is_word_at }
import ./patterns { Pattern, Patterns }
import ./phrases
import ./record { Deed }

// The phrase for scoring at the index `verb` tells of a goal by the player at `name_at`.
pub data GoalClause { verb: Int, name_at: Int, deed: Deed }

// A player's goal, which is named in the parts `first..end`. "Okafor's header" may only be a pass.
data Antecedent { first: Int, end: Int, name_at: Int, deed: Deed, is_surely_goal: Bool }

const strikes = ["header", "strike", "shot", "volley", "penalty", "kick", "finish", "effort"]

// Any other word before a goal's noun may describe it, as "over" does in "over-head goal".
const not_adjectives = english.determiners[..]
  + english.prepositions[..]
  + ["'s", "s", "into", "scores", "celebrate", "celebrates"]

// The s is from "Okafor (7)'s goal". The others are as in "watches Okafor score the goal".
const owner = Pattern("@ 's|s|score|net the|a?")
const by_player = Pattern("scored? by|from @")
const another_strike = Pattern("with a|an")

// After these, the sentence's subject only sees the goal, gladly or not.
const looking_on = Patterns([
  "{english.celebrating.join("|")}|applauds|cheers|watches|concedes|stop|save",
  "reacts|react to",
  "beaten by",
])

// After these, it's the goal that a keeper keeps, or one that the subject scores in reply to.
const not_pictured = Patterns([
  "into|towards|toward|answers",
  "shot|shoots|fires|header|heads at|on",
  "corner|back|roof of",
  "cancels|cancel|cancelling|wipes|wipe out",
  "adds|add|adding|replies|reply to",
])

fn is_scoring(sentence: [Part], at: Int) -> Bool {
  phrases.find(sentence, at) is some((phrase, _)) and phrase.subject is :deed(:goal | :own_goal)
}

// The index of what stands before the adjectives of the noun at this one, or -1.
fn before_adjectives(sentence: [Part], noun: Int) -> Int {
  start = clauses.start(sentence, noun)
  offset = sentence[start..noun].find_last_where(part => part.is_one_of(not_adjectives))

  start + (offset else -1)
}

// The noun at this index, if it's a player's, as in "Okafor's late goal" or "a goal by Okafor".
fn antecedent_at(sentence: [Part], noun: Int) -> Antecedent? {
  is_goal = sentence[noun].is_one_of(english.goal_nouns)
  if not is_goal and not sentence[noun].is_one_of(strikes) { return none }
  if is_word_at(sentence, noun + 1, ["kick", "line"]) { return none }
  deed: Deed = if is_word_at(sentence, noun - 1, ["own"]) { :own_goal } else { :goal }
  opening = before_adjectives(sentence, noun)
  if owner.start_around(sentence, opening) is some(name_at) {
    first = if is_word_at(sentence, name_at - 1, english.possessives) {
      name_at - 1
    } else {
      name_at
    }

    return Antecedent { first, end: noun + 1, name_at, deed, is_surely_goal: is_goal }
  }

  end = (try by_player.match_at(sentence, noun + 1)).end
  if is_word_at(sentence, end, ["'s"]) { return none }
  Antecedent {
    first: if is_word_at(sentence, opening, english.articles) { opening } else { noun },
    end,
    name_at: end - 1,
    deed,
    is_surely_goal: is_goal and (deed is :own_goal or is_word_at(sentence, end - 2, ["by"])),
  }
}

// Whether the subject is said to score, as in "scores after Ibanez's goal, which makes it 2-1".
fn Antecedent.follows_scoring(self, sentence: [Part]) -> Bool {
  any at in clauses.start(sentence, max(@first - 1, 0))..@first { is_scoring(sentence, at) }
}

// Whether the parts up to this index only say more of the goal, as "against Rovers" and ", his
// tenth," do. In "After Silvera's opener, a header", the comma ends what's said of it.
fn Antecedent.runs_to(self, sentence: [Part], pronoun: Int) -> Bool {
  allows_asides = not is_word_at(sentence, @first - 1, english.lead_ins)
  every at in @end..pronoun - 1 {
    if clauses.is_break(sentence, at) {
      allows_asides and sentence[at..] is [:token(:comma), next, ..] and next is not :name(_)
    } else {
      is_word_at(sentence, at, ["scored"]) or not is_scoring(sentence, at)
    }
  }
}

// The player's goal that the "that" or "which" at this index stands for.
fn antecedent_of(sentence: [Part], pronoun: Int) -> Antecedent? {
  for noun in reverse 0..pronoun {
    goal = antecedent_at(sentence, noun) else continue
    is_watched = looking_on.ends(sentence[..goal.first])
    if not is_watched and not goal.is_surely_goal { continue }
    if not goal.runs_to(sentence, pronoun) { return none }
    if is_watched { return goal }

    // "Follows Ibanez's equaliser with a lob that makes it 2-1"
    between = sentence[goal.end..pronoun]
    if has_word(between, english.goal_nouns) or another_strike.is_in(between) { return none }

    if not_pictured.ends(sentence[..goal.first]) or goal.follows_scoring(sentence) { return none }
    return goal
  }

  none
}

pub fn find(sentence: [Part]) -> List<GoalClause> {
  var found = List<GoalClause>()
  for pronoun, part in sentence {
    if not part.is_one_of(english.relative_pronouns) { continue }
    goal = antecedent_of(sentence, pronoun) else continue

    // It may have two verbs, as in "that stuns Rovers and makes it 2-1", and "scored" before it.
    var end = clauses.end(sentence, pronoun + 1)
    is_present = sentence.get(pronoun + 1)?.key() is some(key) and key.ends_with("s")
    if is_present and is_word_at(sentence, end, ["and"]) { end = clauses.end(sentence, end + 1) }
    for verb in goal.end..end {
      has_subject = sentence[verb - 1] is :name(_) or is_word_at(sentence, verb - 1, ["he", "she"])
      if not has_subject and is_scoring(sentence, verb) {
        found.push(GoalClause { verb, name_at: goal.name_at, deed: goal.deed })
      }
    }
  }

  found
}
