// Reads the scores in a sentence, and which stage of the match each is said to be from.
part cues, leaders, result_subjects, results, stages, wordings

import ./clauses
import ./english
import ./names { Part, has_word, is_word_at }
import ./occasions
import ./patterns { Pattern, Patterns }
import ./phrases
import ./record { Score, Side }
import ./tense
import ./tie_breaks

pub type Stage =
  | full_time   // "won 3-1"
  | half_time   // "1-1 at half-time"
  | after_goal  // "scores to make it 2-1"
  | current     // "Harbour lead 2-1"
  | unclear     // "(2-1)", which may be the current score or the final one
  | earlier     // "came from 1-0 down"

pub data StatedScore { first: Int, second: Int, stage: Stage, leader: Side? }

// Captions put the home team, the winner or their subject first, so either order will do.
pub fn StatedScore.fits(self, score: Score) -> Bool {
  claim result
    == (max(@first, @second) == max(score.home, score.away)
      and min(@first, @second) == min(score.home, score.away)
      and not (@leader == :home and score.home < score.away)
      and not (@leader == :away and score.away < score.home))

  same_goals =
    (@first, @second) == (score.home, score.away) or (@first, @second) == (score.away, score.home)
  same_goals and match @leader {
    some(:home) => score.home >= score.away
    some(:away) => score.away >= score.home
    none => true
  }
}

const other_figures = Pattern("formation|series")

// These are from another match, unless it's as in "Harbour beat cup winners Rovers 3-1".
const past_form = Pattern("winners|improved")

pub fn read(sentence: [Part]) -> List<StatedScore> {
  var scores = List<StatedScore>()
  if occasions.is_another_match(sentence) { return scores }
  for at, part in sentence {
    :token(:score(first, second)) = part else continue
    if is_other_figure(sentence, at) { continue }
    cue = cue_of(sentence, at)
    if not cue.is_teams_result and past_form.is_in(near(sentence, at)) { continue }
    stage = stage_of(sentence, cue, at)
    if stage is not :after_goal and occasions.mentions_first_leg(sentence) { continue }
    scores.push(StatedScore {
      first,
      second,
      stage,
      leader: leader_of(sentence, cue, at, first > second),
    })
  }

  scores
}

// Whether it's a tie-break's score, a formation, or a date such as May 9-10.
fn is_other_figure(sentence: [Part], at: Int) -> Bool {
  nearby = near(sentence, at)
  tie_breaks.excuses_score(between_scores(sentence, at), nearby)
    or other_figures.is_in(nearby)
    or (sentence.get(at - 1)?.key() is some(key) and names.is_month(key))
}

// The indexes of the verbs in "makes it 2-1", "put Harbour 1-0 ahead" and the like.
pub fn goal_verbs(sentence: [Part]) -> List<Int> {
  var verbs = List<Int>()
  for at, part in sentence {
    if not is_score(part) { continue }
    verb = nearest_cue(sentence, at)
    if cue_word_at(sentence, verb) is some(word) and word.tells_of_goal() { verbs.push(verb) }
  }

  verbs
}

// The parts on both sides of a score, as far as any other score.
fn between_scores(sentence: [Part], at: Int) -> [Part] {
  start = (sentence[..at].find_last_where(is_score) else -1) + 1
  after = sentence[at + 1..]
  sentence[start..at + 1 + (after.find_where(is_score) else after.size)]
}

// Those of them that are within four of it.
fn near(sentence: [Part], at: Int) -> [Part] {
  start = max(at - 4, 0)
  between_scores(sentence[start..min(at + 5, sentence.size)], at - start)
}

fn is_score(part: Part) -> Bool { part is :token(:score(_, _)) }

fn team_at(sentence: [Part], at: Int) -> Side? {
  if sentence.get(at) is some(:team(side)) { side } else { none }
}
