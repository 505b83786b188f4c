// Finds the verbs that belong to a player's goal and not to the sentence's subject, as "makes" does
// in "Long celebrates Okafor's goal that makes it 2-1".
import ./clauses
import ./english
import ./named_goals { NamedGoal }
import ./names { Part, has_word, is_word_at }
import ./patterns { Pattern }
import ./phrases

// The phrase for scoring at the index `verb` tells of this goal.
pub data GoalClause { verb: Int, goal: NamedGoal }

// It goes on with the clause that names its goal, so it's late in "after Okafor's goal, which makes
// it 2-1". This is the index of what opens that clause, or -1.
pub fn GoalClause.opener(self, sentence: [Part]) -> Int {
  clauses.start(sentence, @goal.name_at) - 1
}

const another_strike = Pattern("with a|an")

// Whether the subject is said to score, as in "scores after Ibanez's goal, which makes it 2-1".
fn follows_scoring(sentence: [Part], goal: NamedGoal) -> Bool {
  any at in clauses.start(sentence, max(goal.first - 1, 0))..goal.first {
    phrases.is_scoring_at(sentence, at)
  }
}

// Whether the parts up to this index only say more of the goal, as "against Rovers" and ", his
// tenth," do. In "After Silvera's opener, a header", the comma ends what's said of it.
fn runs_to(sentence: [Part], goal: NamedGoal, pronoun: Int) -> Bool {
  allows_asides = not goal.has_lead_in(sentence)
  every at in goal.end..pronoun - 1 {
    if clauses.is_break(sentence, at) {
      allows_asides and sentence[at..] is [:token(:comma), next, ..] and next is not :name(_)
    } else {
      is_word_at(sentence, at, ["scored"]) or not phrases.is_scoring_at(sentence, at)
    }
  }
}

// The player's goal that the "that" or "which" at this index stands for.
fn antecedent_of(sentence: [Part], pronoun: Int) -> NamedGoal? {
  for noun in reverse 0..pronoun {
    goal = named_goals.at_noun(sentence, noun) else continue
    is_watched = goal.is_watched(sentence)
    if not is_watched and goal.naming is :strike { continue }
    if not runs_to(sentence, goal, pronoun) { return none }
    if is_watched { return goal }

    // "Follows Ibanez's equaliser with a lob that makes it 2-1"
    between = sentence[goal.end..pronoun]
    if has_word(between, english.goal_nouns) or another_strike.is_in(between) { return none }

    is_subjects_own =
      goal.is_aimed_at(sentence) or goal.is_answered(sentence) or follows_scoring(sentence, goal)
    return if is_subjects_own { none } else { goal }
  }

  none
}

// The phrases for scoring in each "that" or "which" clause of a player's goal.
pub fn find(sentence: [Part]) -> List<GoalClause> {
  var found = List<GoalClause>()
  for pronoun, part in sentence {
    if not part.is_one_of(english.relative_pronouns) { continue }
    goal = antecedent_of(sentence, pronoun) else continue

    // It may have two verbs, as in "that stuns Rovers and makes it 2-1", and "scored" before it.
    var end = clauses.end(sentence, pronoun + 1)
    is_present = sentence.get(pronoun + 1)?.key() is some(key) and key.ends_with("s")
    if is_present and is_word_at(sentence, end, ["and"]) { end = clauses.end(sentence, end + 1) }
    for verb in goal.end..end {
      has_subject = sentence[verb - 1] is :name(_) or is_word_at(sentence, verb - 1, ["he", "she"])
      if not has_subject and phrases.is_scoring_at(sentence, verb) {
        found.push(GoalClause { verb, goal })
      }
    }
  }

  found
}

// The index of the verb by which a goal changes the score, as in "Okafor's winner puts Harbour 2-1
// up". Unlike `find`, this needs no "that" or "which", and the verb needn't be a phrase for
// scoring.
pub fn own_verb(sentence: [Part], goal: NamedGoal) -> Int? {
  var at = goal.end
  if sentence.get(at) is some(:token(:comma)) and is_word_at(sentence, at + 1, ["which"]) {
    at += 1
  }

  if is_word_at(sentence, at, english.relative_pronouns) { at += 1 }
  end = clauses.end(sentence, at)
  while at < end and sentence[at].key() is some(key) and key != "to" {
    if key is "makes" | "puts" | "gives" | "made" | "put" | "gave" { return at }
    at += 1
  }

  none
}
