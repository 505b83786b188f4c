// Finds the goals that a sentence mentions beside the pictured one, as in "Ibanez scores to cancel
// out Silvera's opener". They're taken out, so that the rest is read just as it would be alone.
import ./actions { Mention }
import ./clauses
import ./english
import ./names { Name, Part, is_word_at }
import ./patterns { Pattern, Patterns }
import ./phrases
import ./record { Deed }
import ./relative_clauses
import ./stated_scores
import ./tense
import ./tie_breaks

// How a sentence brings a goal up.
type Lead =
  | cancels  // "cancels out Silvera's opener"
  | follows  // "after Silvera's opener"
  | shows    // "celebrate Okafor's goal", "make it 2-1 with a goal by Okafor"
  | other

// A goal that's named as a player's, in the parts `first..end`. The name is at `name_at`.
pub type NamedGoal { first: Int, end: Int, name_at: Int, name: Name, deed: Deed, lead: Lead }

const cancelling = Pattern("cancel|cancels|cancelling|canceling|cancelled|canceled|wipe|wipes out")
const being_cancelled = Pattern("is|was cancelled|canceled|wiped out")

const following = Patterns([english.lead_ins.join("|"), "add|adds|adding|reply|response to"])

const showing = Patterns(["with|through|via|by|for|up|assists", "thanks|courtesy to|of"])

// This needs a lead such as "after", since "Hartl's goal" may be the one that he keeps.
const loosely_named =
  Pattern("@ 's early|earlier|late|opening|first|second? half? goal|opener|equaliser|equalizer")

// After a goal, these start on something else.
const moving_on = ["to", "as", "and", "a", "an", "fans", "supporters", "players", "teammates"]

const taking_lead = Pattern("# lead|up|ahead")

// Scoring that may be nobody's by name.
const scoring = Patterns([
  "scores|equalises|equalizes|equalise|equalize",
  "& score|scored|equalised|equalized",
  "after scoring",
])

fn lead_of(sentence: [Part], first: Int, end: Int) -> Lead {
  before = sentence[..first]
  if cancelling.ends(before) or being_cancelled.starts_at(sentence, end) { return :cancels }

  if following.ends(before) { return :follows }
  is_shown = clauses.start(sentence, first) == first
    or is_word_at(sentence, first, english.celebrating)
    or showing.ends(before)
  if is_shown { :shows } else { :other }
}

// A goal that one of the phrases names from this index on. Those before it end at `from`.
fn named_by_phrase(sentence: [Part], from: Int, at: Int) -> NamedGoal? {
  (phrase, found) = try phrases.find_named_goal(sentence, at)
  :deed(deed) = phrase.named else panic("a named goal is a deed")
  name_at = found.name else panic("a named goal has a name")
  :name(name) = sentence[name_at] else panic("@ matches a name")

  // "An early goal by Silvera" starts at its article.
  earliest = max(max(from, at - 3), clauses.start(sentence, at))
  article = sentence[earliest..at].find_last_where(part => part.is_one_of(english.articles))
  first = if name_at == found.end - 1 and article is some(offset) { earliest + offset } else { at }
  lead = lead_of(sentence, first, found.end)
  NamedGoal { first, end: found.end, name_at, name, deed, lead }
}

// "After Silvera's early goal"
fn named_loosely(sentence: [Part], at: Int) -> NamedGoal? {
  :name(name) = sentence[at] else return none
  end = (try loosely_named.match_at(sentence, at)).end
  if lead_of(sentence, at, end) is :shows | :other { return none }
  if is_word_at(sentence, end, ["kick", "line", "attempt"]) { return none }
  NamedGoal { first: at, end, name_at: at, name, deed: :goal, lead: :follows }
}

// "After Ibanez equalised", unless it has a score of its own, as with "to make it 1-1".
fn named_by_verb(sentence: [Part], at: Int) -> NamedGoal? {
  :name(name) = sentence[at] else return none
  if not is_word_at(sentence, at - 1, ["after"]) { return none }
  verb = if is_word_at(sentence, at + 1, ["had"]) { at + 2 } else { at + 1 }
  if not (try sentence.get(verb)?.key()).ends_with("ed") { return none }
  (phrase, found) = try phrases.find(sentence, verb)
  :deed(deed) = phrase.subject_role(sentence, found.end) else return none
  if deed is not :goal | :own_goal or found.name is not none { return none }
  if sentence[verb..].find_where(part => part is :token(:score(_, _))) is some(distance) {
    if clauses.lead_up(sentence, verb + distance).size >= distance { return none }
  }

  NamedGoal { first: at, end: found.end, name_at: at, name, deed, lead: :follows }
}

fn named_goals(sentence: [Part]) -> List<NamedGoal> {
  var goals = List<NamedGoal>(), from = 0
  for at in 0..sentence.size {
    if at < from { continue }
    goal = named_by_phrase(sentence, from, at)
      else named_loosely(sentence, at)
      else named_by_verb(sentence, at)
      else continue
    from = goal.end
    if not tie_breaks.is_shoot_out_kick(sentence, goal.first, goal.end) { goals.push(goal) }
  }

  goals
}

// The index of its own verb, as in "Okafor's winner, which makes it 2-1".
fn NamedGoal.verb(self, sentence: [Part]) -> Int? {
  var at = @end
  if sentence.get(at) is some(:token(:comma)) and is_word_at(sentence, at + 1, ["which"]) {
    at += 1
  }

  if is_word_at(sentence, at, english.relative_pronouns) { at += 1 }
  end = clauses.end(sentence, at)
  while at < end and sentence[at].key() is some(key) and key != "to" {
    if key is "makes" | "puts" | "gives" | "made" | "put" | "gave" { return at }
    at += 1
  }

  none
}

// "Harbour took a 1-0 lead through Silvera's opener", "Silvera's opener had put Harbour 1-0 ahead"
fn NamedGoal.is_past_lead(self, sentence: [Part]) -> Bool {
  (taking_lead.is_in(clauses.lead_up(sentence, @first)) and tense.is_past_clause(sentence, @first))
    or (is_word_at(sentence, @end, ["had"]) and @verb(sentence) is not none)
}

// The player who makes it a score by the verb at this index, as in "Okafor heads in to make it
// 2-1", unless one of these goals is in that clause too.
fn maker(sentence: [Part], verb: Int, goals: [NamedGoal]) -> Name? {
  clause = clauses.lead_up(sentence, verb)
  end = clauses.end(sentence, verb)
  if goals.any(goal => verb - clause.size <= goal.name_at < end) { return none }
  clause.filter_map(part => if part is :name(name) { name } else { none }).first()
}

// The goals that are earlier than the picture's.
pub fn find(sentence: [Part]) -> List<NamedGoal> {
  named = named_goals(sentence)
  if named.is_empty() { return named }

  // "Okafor's goal that makes it 2-1" is the pictured one, and says who makes it so.
  told = relative_clauses.find(sentence)
  goals = named.filter(
    goal => goal.lead is :cancels or told.all(clause => clause.name_at != goal.name_at)
  )
  rest = without(sentence, goals)
  verbs = stated_scores.goal_verbs(sentence)
  makers = verbs
    .filter(verb => told.all(clause => clause.verb != verb))
    .filter_map(verb => maker(sentence, verb, named))
  scorers = actions.read(rest).filter(mention => mention.activity is :event(:goal | :own_goal, _))
  players = (makers + scorers.map(scorer => scorer.name)).flat_map(name => name.likeliest())
  names_scorer = not makers.is_empty() or scorers.any(scorer => scorer.deed() is not none)
  has_scoring = not scorers.is_empty() or scoring.is_in(rest)
  may_show_goal = goals.any(goal => goal.lead is :shows | :other)
  goals.filter(goal => {
    if goal.lead is :cancels or goal.is_past_lead(sentence) { return true }
    own_verb = goal.verb(sentence)
    is_pictured = goal.name.likeliest().any(shirt => players.has(shirt))
      or (own_verb is some(at) and is_word_at(sentence, at, ["makes", "puts", "gives"]))
    if is_pictured { return false }

    // With no scorer by name, it's the pictured goal if it's shown or nothing else could be.
    has_rival = has_scoring
      or verbs.any(verb => verb != own_verb)
      or (goal.lead is :follows and may_show_goal)
    names_scorer or (has_rival and goal.lead is not :shows)
  })
}

// Whether what comes next may be about the goal, as in "after Silvera's opener had put Harbour 1-0
// up" and "after Silvera's opener (1-0)".
fn NamedGoal.has_more(self, sentence: [Part]) -> Bool {
  match sentence[@end..] {
    [] | [:name(_) | :team(_), ..] => false
    [:token(:comma), :token(:score(_, _)), ..] => true
    [next, ..] => next is not :token(:comma | :pause) and not next.is_one_of(moving_on)
  }
}

// The sentence without these goals, or an "after" that's only theirs.
pub fn without(sentence: [Part], goals: [NamedGoal]) -> List<Part> {
  var rest = List<Part>(), from = 0
  for goal in goals {
    rest.extend(sentence[from..goal.first])
    if is_word_at(sentence, goal.first - 1, english.lead_ins) and not goal.has_more(sentence) {
      _ = rest.pop()
    }

    from = goal.end
  }

  rest.extend(sentence[from..])
  rest
}

// Puts these goals' players among the rest of the sentence's mentions. Findings are listed in the
// order of the mentions, and each name has one, so a player's place is the count of names before.
pub fn add_mentions(
  edit mentions: List<Mention>,
  sentence: [Part],
  goals: [NamedGoal],
  is_goal_disallowed: Bool,
) {
  if goals.is_empty() { return }
  is_checked = actions.checks_other_goals(sentence, is_goal_disallowed)
  for goal in goals {
    // A name inside a goal, as in "an Okafor-assisted goal by Silvera", was taken out with it. It
    // has no mention, so the count may be past the end.
    names_before = sentence[..goal.name_at].count(part => part is :name(_))
    mentions.insert(min(names_before, mentions.size), Mention {
      name: goal.name,
      activity: if is_checked { :event(goal.deed, :earlier) } else { :unstated },
      has_deed: is_checked,
    })
  }
}
