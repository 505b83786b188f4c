// Checks the scores that a caption states.
import ./caption { Caption }
import ./findings { Finding }
import ./record { Event, Record, Score }
import ./stated_scores { Stage, StatedScore }
import ./timeline { Span }

spec fn stood(record: Record, score: Score) -> Bool {
  (score.home == 0 and score.away == 0) or any event in record.events { event.score == score }
}

// Every score that may have stood at some time in the window, or in the match if there's none.
fn scores_during(record: Record, window: Span?) -> List<Score> {
  claim every score in result { stood(record, score) }

  var scores: List<Score> = [Score {}]
  for event in record.events {
    if window is some(taken) and event.window().last < taken.first { scores.clear() }
    if scores.is_empty() or event.may_be_seen_in(window) { scores.push_unique(event.score) }
  }

  scores
}

fn names_scorer(caption: Caption, goal: Event) -> Bool {
  caption.mentions.any(
    mention => mention.activity is :event(deed, _)
      and goal.incident.doer(deed) is some(scorer)
      and mention.name.likeliest().has(scorer)
  )
}

// The scores after each goal that the caption could be about.
fn scores_after_goal(record: Record, caption: Caption, window: Span?) -> List<Score> {
  claim every score in result { stood(record, score) }

  looks_back = caption.mentions.any(
    mention => mention.activity is :event(:goal | :own_goal, :aftermath | :recalled)
  )
  goals = record.events.filter(
    event => event.incident is :goal(_) | :own_goal(_)
      and (looks_back or event.may_be_seen_in(window))
  )
  if goals.is_empty() { return scores_during(record, none) }
  named = goals.filter(goal => names_scorer(caption, goal))
  (if named.is_empty() { goals } else { named }).map(goal => goal.score)
}

fn possible_scores(record: Record, caption: Caption, stage: Stage, window: Span?) -> List<Score> {
  claim every score in result { stood(record, score) }

  match stage {
    :full_time => [record.final_score()]
    :half_time => [
      record.events.last_where(event => event.minute.regular <= 45)?.score else Score {},
    ]
    :after_goal => scores_after_goal(record, caption, window)
    :current => scores_during(record, window)
    :earlier => scores_during(record, none)
    :unclear => {
      var scores = scores_during(record, window)
      scores.push_unique(record.final_score())
      scores
    }
  }
}

pub fn check(record: Record, caption: Caption, stated: StatedScore, window: Span?) -> Finding? {
  // A suggested score is one that really stood in the match.
  claim if result is some(finding) and finding.correction is some(correction) {
    correction is :score(score) and stood(record, score)
  }

  possible = possible_scores(record, caption, stated.stage, window)
  if possible.any(score => stated.fits(score)) { return none }
  Finding {
    correction: if possible is [only] { :score(only) } else { none },
    problem: :wrong_score(stated, possible),
  }
}
