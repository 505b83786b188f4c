// Finds the goals that a sentence mentions beside the pictured one, as in "Ibanez scores to cancel
// out Silvera's opener". They're taken out, so that the rest is read just as it would be alone.
import ./actions
import ./clauses
import ./goal_clauses { GoalClause }
import ./mentions { Mention }
import ./named_goals { NamedGoal }
import ./names { Name, Part, is_word_at }
import ./patterns { Pattern, Patterns }
import ./record { Shirt }
import ./stated_scores
import ./tense

// After a goal, these start on something else.
const moving_on = ["to", "as", "and", "a", "an", "fans", "supporters", "players", "teammates"]

const taking_lead = Pattern("# lead|up|ahead")

// Scoring that may be nobody's by name.
const unnamed_scoring = Patterns([
  "scores|equalises|equalizes|equalise|equalize",
  "& score|scored|equalised|equalized",
  "after scoring",
])

// "Harbour took a 1-0 lead through Silvera's opener", "Silvera's opener had put Harbour 1-0 ahead"
fn is_past_lead(sentence: [Part], goal: NamedGoal) -> Bool {
  (taking_lead.is_in(clauses.lead_up(sentence, goal.first))
      and tense.is_past_clause(sentence, goal.first))
    or (is_word_at(sentence, goal.end, ["had"])
      and goal_clauses.own_verb(sentence, goal) is not none)
}

// The player who makes it a score by the verb at this index, as in "Okafor heads in to make it
// 2-1", unless one of these goals is in that clause too.
fn maker(sentence: [Part], verb: Int, goals: [NamedGoal]) -> Name? {
  clause = clauses.lead_up(sentence, verb)
  end = clauses.end(sentence, verb)
  if goals.any(goal => verb - clause.size <= goal.name_at < end) { return none }
  clause.filter_map(part => if part is :name(name) { name } else { none }).first()
}

// What a sentence says of scoring, apart from the goals that may be earlier ones.
data Scoring {
  players: List<Shirt>,  // all who are said to score or to make it a score, at any time
  names_scorer: Bool,    // of the pictured goal
  has_goal: Bool,        // by anyone, at any time
  verbs: List<Int>,      // as in "makes it 2-1"
}

// `rest` is the sentence without those goals.
fn Scoring.of(sentence: [Part], rest: [Part], named: [NamedGoal], told: [GoalClause]) -> Scoring {
  verbs = stated_scores.goal_verbs(sentence)
  makers = verbs
    .filter(verb => told.all(clause => clause.verb != verb))
    .filter_map(verb => maker(sentence, verb, named))
  scorers = actions.read(rest).filter(mention => mention.activity is :event(:goal | :own_goal, _))
  Scoring {
    players: (makers + scorers.map(scorer => scorer.name)).flat_map(name => name.likeliest()),
    names_scorer: not makers.is_empty() or scorers.any(scorer => scorer.deed() is not none),
    has_goal: not scorers.is_empty() or unnamed_scoring.is_in(rest),
    verbs,
  }
}

// Whether the goal is the scorer's own, or changes the score in the present tense.
fn is_pictured(sentence: [Part], goal: NamedGoal, scoring: Scoring) -> Bool {
  goal.name(sentence).likeliest().any(shirt => scoring.players.has(shirt))
    or (goal_clauses.own_verb(sentence, goal) is some(verb)
      and is_word_at(sentence, verb, ["makes", "puts", "gives"]))
}

// Whether the sentence has another goal that the picture could be of.
fn has_rival(sentence: [Part], goal: NamedGoal, scoring: Scoring, goals: [NamedGoal]) -> Bool {
  own_verb = goal_clauses.own_verb(sentence, goal)
  scoring.has_goal
    or scoring.verbs.any(verb => verb != own_verb)
    or (goal.lead(sentence) is :follows
      and goals.any(other => other.lead(sentence) is :shows | :other))
}

// A goal's own wording counts for most, and then what the rest of the sentence says.
fn is_earlier(sentence: [Part], goal: NamedGoal, scoring: Scoring, goals: [NamedGoal]) -> Bool {
  lead = goal.lead(sentence)
  if lead is :cancels or is_past_lead(sentence, goal) { return true }
  if is_pictured(sentence, goal, scoring) { return false }

  // With no scorer by name, it's the pictured goal if it's shown or nothing else could be.
  scoring.names_scorer or (lead is not :shows and has_rival(sentence, goal, scoring, goals))
}

// The goals that are earlier than the picture's.
pub fn find(sentence: [Part]) -> List<NamedGoal> {
  named = named_goals.find(sentence)
  if named.is_empty() { return named }

  // "Okafor's goal that makes it 2-1" is the pictured one, and says who makes it so.
  told = goal_clauses.find(sentence)
  goals = named.filter(
    goal => told.all(clause => clause.goal.name_at != goal.name_at)
      or goal.lead(sentence) is :cancels
  )
  scoring = Scoring.of(sentence, without(sentence, goals), named, told)
  goals.filter(goal => is_earlier(sentence, goal, scoring, goals))
}

// Whether what comes next may be about the goal, as in "after Silvera's opener had put Harbour 1-0
// up" and "after Silvera's opener (1-0)".
fn has_more(sentence: [Part], goal: NamedGoal) -> Bool {
  match sentence[goal.end..] {
    [] | [:name(_) | :team(_), ..] => false
    [:token(:comma), :token(:score(_, _)), ..] => true
    [next, ..] => next is not :token(:comma | :pause) and not next.is_one_of(moving_on)
  }
}

// The sentence without these goals, or an "after" that's only theirs.
pub fn without(sentence: [Part], goals: [NamedGoal]) -> List<Part> {
  var rest = List<Part>(), from = 0
  for goal in goals {
    rest.extend(sentence[from..goal.first])
    if goal.has_lead_in(sentence) and not has_more(sentence, goal) { _ = rest.pop() }

    from = goal.end
  }

  rest.extend(sentence[from..])
  rest
}

// Puts these goals' players among the rest of the sentence's mentions. Findings are listed in the
// order of the mentions, and each name has one, so a player's place is the count of names before.
pub fn add_mentions(
  edit mentions: List<Mention>,
  sentence: [Part],
  goals: [NamedGoal],
  is_goal_disallowed: Bool,
) {
  if goals.is_empty() { return }
  is_checked = actions.checks_other_goals(sentence, is_goal_disallowed)
  for goal in goals {
    // A name inside a goal, as in "an Okafor-assisted goal by Silvera", was taken out with it. It
    // has no mention, so the count may be past the end.
    names_before = sentence[..goal.name_at].count(part => part is :name(_))
    mentions.insert(min(names_before, mentions.size), Mention {
      name: goal.name(sentence),
      activity: if is_checked { :event(goal.deed, :earlier) } else { :unstated },
      is_given_deed: is_checked,
    })
  }
}
