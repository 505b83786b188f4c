// Checks the scores that a caption states.
part score_rules

import ./caption { Caption }
import ./findings { Finding }
import ./record { Event, Record, Score, is_score_of }
import ./stated_scores { Stage, StatedScore }
import ./timeline { Span }

// Every score that may have stood at some time in the window, or in the match if there's none.
fn scores_during(record: Record, window: Span?) -> List<Score> {
  proved require if window is some(taken) { taken.first <= taken.last }
  claim every count in 0..=record.events.size {
    if may_be_taken_after(record, count, window) { result.has(score_after(record, count)) }
  }

  claim every score in result {
    any count in 0..=record.events.size {
      may_be_taken_after(record, count, window) and score == score_after(record, count)
    }
  }

  var scores: List<Score> = [Score {}]
  for at, event in record.events {
    invariant not scores.is_empty()

    // The list has every score so far that may be the picture's, and no other but the latest.
    invariant every count in 0..=at {
      if may_be_taken_after(record, count, window) { scores.has(score_after(record, count)) }
    }

    invariant every score in scores {
      any count in 0..=at {
        (count == at or may_be_taken_after(record, count, window))
          and score == score_after(record, count)
          and if window is some(taken) and count > 0 {
            record.events[count - 1].span.first - 30 <= taken.last
          }
      }
    }

    if window is some(taken) and event.window().last < taken.first { scores.clear() }
    if scores.is_empty() or event.may_be_seen_in(window) { scores.push_unique(event.score) }
  }

  scores
}

fn names_scorer(caption: Caption, goal: Event) -> Bool {
  caption.mentions.any(
    mention => mention.activity is :event(deed, :live | :aftermath | :recalled)
      and goal.incident.doer(deed) is some(scorer)
      and mention.name.likeliest().has(scorer)
  )
}

fn looks_back(caption: Caption) -> Bool {
  caption.mentions.any(
    mention => mention.activity is :event(:goal | :own_goal, :aftermath | :recalled)
  )
}

// The scores after each goal that the caption could be about.
fn scores_after_goal(record: Record, caption: Caption, window: Span?) -> List<Score> {
  claim are_meant(record, caption, :after_goal, window, result)

  is_recalled = looks_back(caption)
  goals = record.events.filter(
    event => event.incident is :goal(_) | :own_goal(_)
      and (is_recalled or event.may_be_seen_in(window))
  )
  if goals.is_empty() { return scores_during(record, none) }
  named = goals.filter(goal => names_scorer(caption, goal))
  meant = if named.is_empty() { goals } else { named }
  prove every at, event in record.events { score_after(record, at + 1) == event.score }
  prove every event in record.events { goals.has(event) == may_be_the_goal(caption, event, window) }

  prove every at, event in record.events {
    meant.has(event) == may_mean_goal(record, caption, at + 1, window)
  }

  prove not may_mean_goal(record, caption, 0, window)
  prove every goal in meant { record.events.has(goal) }
  meant.map(goal => goal.score)
}

fn possible_scores(record: Record, caption: Caption, stage: Stage, window: Span?) -> List<Score> {
  proved require if window is some(taken) { taken.first <= taken.last }
  claim are_meant(record, caption, stage, window, result)

  match stage {
    :full_time => [record.final_score()]
    :half_time => [
      record.events.last_where(event => event.minute.regular <= 45)?.score else Score {},
    ]
    :after_goal => scores_after_goal(record, caption, window)
    :current => scores_during(record, window)
    :earlier => scores_during(record, none)
    :unclear => {
      var scores = scores_during(record, window)
      scores.push_unique(record.final_score())
      scores
    }
  }
}

pub fn check(record: Record, caption: Caption, stated: StatedScore, window: Span?) -> Finding? {
  proved require if window is some(taken) { taken.first <= taken.last }

  // A score is reported just when it's none of those that the caption could mean.
  claim (result is none) == is_correct(record, caption, stated, window)
  claim if result is some(finding) { is_fair(record, caption, stated, window, finding) }

  possible = possible_scores(record, caption, stated.stage, window)
  if possible.any(score => stated.fits(score)) { return none }
  if window is none {
    proof untimed_mistakes_are_timeless(record, caption, stated)
  }

  if possible is [only] and stated.stage is :current | :unclear | :earlier {
    proof right_scores_stand(record, only, window)
  }

  Finding {
    correction: if possible is [only] { :score(only) } else { none },
    problem: :wrong_score(stated, possible),
  }
}
