// Works out what a score's own words say of it, by the tables in wordings.stet. Throughout, `at` is
// the score's index, and `verb` is that of the word that leads up to it, or -1.
part of stated_scores

// `at` is the index of that word. `stage` leaves out any time that the sentence names.
data Cue { at: Int, stage: Stage, leader: Side?, is_teams_result: Bool }

// The more words a reading takes in, the surer it is. So a set wording comes first, then the verb
// of a team's result, and then whatever word is nearest.
fn cue_of(sentence: [Part], at: Int) -> Cue {
  wording = set_wording_around(sentence, at)
  told = team_result(sentence, at)
  verb = told?.verb else nearest_cue(sentence, at)
  is_result = is_named_result(sentence, at) or wording?.is_result == true
  Cue {
    at: verb,
    stage: if is_result { :full_time } else { stage_by_verb(sentence, verb, at) },
    leader: wording?.leader else told?.leader else leader_by_verb(sentence, verb, at),
    is_teams_result: told is not none,
  }
}

fn is_named_result(sentence: [Part], at: Int) -> Bool { is_word_at(sentence, at + 1, result_nouns) }

data WordingMatch { leader: Side?, is_result: Bool }

fn set_wording_around(sentence: [Part], at: Int) -> WordingMatch? {
  for wording in set_wordings {
    start = wording.pattern.start_around(sentence, at) else continue

    // In "a goal against Rovers went on to win it", Rovers aren't the subject.
    if is_word_at(sentence, start - 1, ["against", "over", "past"]) { continue }
    some(:team(side)) =
      sentence[start..].first_where(part => part is :team(_)) else panic("each wording has a team")
    return WordingMatch { leader: wording.standing.leader(side), is_result: wording.is_result }
  }

  none
}

// These may stand between a score and the word that explains it, as in "gives his side a 2-1 lead".
const cue_fillers = [
  "a", "an", "the", "it", "his", "her", "their", "side", "team", "them", "'s", "for", "hosts",
  "visitors",
]

// So may this, but only after a result's verb: "win the match 3-1", and not "at the match 3-1".
const the_match = Pattern("the match|game")

fn nearest_cue(sentence: [Part], at: Int) -> Int {
  last = sentence[..at].find_last_where(
    part => part is not :team(_) and not part.is_one_of(cue_fillers)
  ) else return -1
  has_object =
    the_match.starts_at(sentence, last - 1) and cue_word_at(sentence, last - 2)?.stage == :full_time
  if has_object { last - 2 } else { last }
}

// "Harbour lost a 1-0 lead" is no defeat.
fn is_lost_lead(sentence: [Part], verb: Int, at: Int) -> Bool {
  is_word_at(sentence, verb, ["lost", "lose"]) and is_word_at(sentence, at + 1, ["lead"])
}

// Who's ahead, if a team stands just before the verb.
fn leader_by_verb(sentence: [Part], verb: Int, at: Int) -> Side? {
  subject = try team_at(sentence, verb - 1)

  // "Rovers defeated 3-1 by their rivals"
  if is_word_at(sentence, at + 1, ["by"]) or is_lost_lead(sentence, verb, at) { return none }
  (try cue_word_at(sentence, verb)).standing.leader(subject)
}

// The verb's own stage, unless its tense or its object puts the score earlier.
fn stage_by_verb(sentence: [Part], verb: Int, at: Int) -> Stage {
  is_past = tense.is_past_clause(sentence, at)
  is_margin = is_word_at(sentence, at + 1, margins)
  match cue_word_at(sentence, verb)?.stage else Stage.unclear {
    :after_goal if other_time.is_in(sentence[..at]) => :earlier
    :after_goal if is_past and not says_which_goal(sentence, at) => :earlier
    :full_time if is_lost_lead(sentence, verb, at) => :earlier
    :current | :unclear if is_past and (is_margin or not may_be_result(sentence, at)) => :earlier
    :unclear if is_margin => :current
    stage => stage
  }
}

const other_time = Pattern("who|whose|earlier|later")
const pluperfect = Pattern("had")

const goal_in_picture = Patterns([english.celebrating.join("|"), "scores the|a *? goal that|which"])

// Whether a goal's score that's told in the past still says which goal it was: by its scorer, as in
// "Okafor scored to make it 2-1", or by the picture, as in "Okafor celebrates after he put".
fn says_which_goal(sentence: [Part], at: Int) -> Bool {
  clause = clauses.lead_up(sentence, at)
  if pluperfect.is_in(clause) { return false }
  names_scorer = any verb in 1..clause.size {
    (clause[verb - 1] is :name(_) or clause[verb - 1].key() == "after")
      and phrases.is_scoring_at(clause, verb)
  }

  start = at - clause.size
  is_of_goal = is_word_at(sentence, start - 1, english.relative_pronouns)
    and has_word(sentence[..start].last_items(3), english.goal_nouns)
  carries_on = is_of_goal or is_word_at(sentence, start, ["he", "she"])
  names_scorer
    or (carries_on
      and goal_in_picture.is_in(sentence[..start])
      and sentence[..start].count(part => part is :name(_)) <= 1)
}

// "Harbour triumphed 3-1", or with any verb between the teams, "Harbour stunned Rovers 3-1".
fn may_be_result(sentence: [Part], at: Int) -> Bool {
  clause = clauses.lead_up(sentence, at)
  clause is [.., :team(_), _, :team(_)]
    or result_hints.is_in(clause)
    or going_down.starts_at(sentence, max(at - 1, 0))
}
