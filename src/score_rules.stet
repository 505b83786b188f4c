// The terms of the claims about scores, and their lemmas. None of this runs.
part of scores

// A point in the match is a count of the record's events that had happened by then.
pub spec fn is_score_after(record: Record, count: Int, score: Score) -> Bool {
  0 <= count <= record.events.size and is_score_of(score, record.events[..count])
}

// Whether a picture from this window could have been taken after just that many events.
spec fn may_be_taken_after(record: Record, count: Int, window: Span?) -> Bool {
  if window is some(taken) {
    (if record.events.get(count - 1) is some(before) { before.span.first - 30 <= taken.last })
      and if record.events.get(count) is some(next) { taken.first <= next.span.last + 90 }
  }
}

// Whether "to make it 2-1" could be about this event, going by the time.
spec fn may_be_the_goal(caption: Caption, event: Event, window: Span?) -> Bool {
  event.incident is :goal(_) | :own_goal(_)
    and if window is some(taken) and not looks_back(caption) {
      event.span.first - 30 <= taken.last and taken.first <= event.span.last + 90
    }
}

// The caption's scorer settles which goal it was. If there was none, it could mean any score.
spec fn may_mean_goal(record: Record, caption: Caption, count: Int, window: Span?) -> Bool {
  every other in record.events {
    if may_be_the_goal(caption, other, window) {
      record.events.get(count - 1) is some(goal)
        and may_be_the_goal(caption, goal, window)
        and if names_scorer(caption, other) { names_scorer(caption, goal) }
    }
  }
}

// Whether a score from this stage could be the one after that many events.
pub spec fn may_mean(
  record: Record,
  caption: Caption,
  stage: Stage,
  count: Int,
  window: Span?,
) -> Bool {
  match stage {
    :full_time => count == record.events.size
    :half_time => every at, event in record.events { (at < count) == (event.minute.regular <= 45) }
    :after_goal => may_mean_goal(record, caption, count, window)
    :current => may_be_taken_after(record, count, window)
    :earlier => true
    :unclear => count == record.events.size or may_be_taken_after(record, count, window)
  }
}

spec fn score_after(record: Record, count: Int) -> Score {
  claim if 0 <= count <= record.events.size { is_score_after(record, count, result) }

  record.events.get(count - 1)?.score else Score {}
}

// Whether these are just the scores that the caption could mean.
spec fn are_meant(
  record: Record,
  caption: Caption,
  stage: Stage,
  window: Span?,
  scores: [Score],
) -> Bool {
  (every count in 0..=record.events.size {
    if may_mean(record, caption, stage, count, window) { scores.has(score_after(record, count)) }
  })
    and every score in scores {
      any count in 0..=record.events.size {
        may_mean(record, caption, stage, count, window) and score == score_after(record, count)
      }
    }
}

// Whether the caption means some point in the match, and this was the score at all that it may
// mean.
pub spec fn is_right(
  record: Record,
  caption: Caption,
  stage: Stage,
  window: Span?,
  score: Score,
) -> Bool {
  (any count in 0..=record.events.size { may_mean(record, caption, stage, count, window) })
    and every count in 0..=record.events.size {
      if may_mean(record, caption, stage, count, window) { is_score_after(record, count, score) }
    }
}

// Whether this was the score at every second of the window, or of the match if there's none.
pub spec fn stands_throughout(record: Record, score: Score, window: Span?) -> Bool {
  every second: Int {
    if (if window is some(taken) { taken.first <= second <= taken.last }) {
      is_score_of(score, record.events.filter(event => event.span.first <= second))
    }
  }
}

// Whether the score is wrong for the stage that it names, whenever its picture was taken.
pub spec fn is_wrong_at_any_time(record: Record, caption: Caption, stated: StatedScore) -> Bool {
  match stated.stage {
    :full_time => not stated.fits(score_after(record, record.events.size))
    :half_time => every count in 0..=record.events.size {
      if may_mean(record, caption, :half_time, count, none) {
        not stated.fits(score_after(record, count))
      }
    }
    :after_goal => {
      goals = record.events.filter(event => event.incident is :goal(_) | :own_goal(_))
      every goal in goals {
        if names_scorer(caption, goal) or not goals.any(other => names_scorer(caption, other)) {
          not stated.fits(goal.score)
        }
      }
    }
    :current | :unclear | :earlier => not stated.fits(Score {})
      and every event in record.events { not stated.fits(event.score) }
  }
}

pub spec fn is_correct(
  record: Record,
  caption: Caption,
  stated: StatedScore,
  window: Span?,
) -> Bool {
  any count in 0..=record.events.size {
    may_mean(record, caption, stated.stage, count, window)
      and stated.fits(score_after(record, count))
  }
}

// Without a time, no score is reported for coming at the wrong time. A suggested score is the right
// one whichever point the caption means, so a running score is never one from another time.
pub spec fn is_fair(
  record: Record,
  caption: Caption,
  stated: StatedScore,
  window: Span?,
  finding: Finding,
) -> Bool {
  finding.problem is :wrong_score(reported, _)
    and reported == stated
    and finding.wearer is none
    and (if window is none { is_wrong_at_any_time(record, caption, stated) })
    and if finding.correction is some(correction) {
      correction is :score(score)
        and is_right(record, caption, stated.stage, window, score)
        and if stated.stage is :current | :unclear | :earlier {
          stands_throughout(record, score, window)
        }
    }
}

// The events that have begun by any second are the first few.
proof fn begun_come_first(events: [Event], second: Int) {
  require every later in 0..events.size {
    every earlier in 0..later { events[earlier].span.first <= events[later].span.first }
  }

  spec count = events.count(event => event.span.first <= second)
  claim every at, event in events { (at < count) == (event.span.first <= second) }
  claim events.filter(event => event.span.first <= second) == events[..count]
}

proof fn right_scores_stand(record: Record, score: Score, window: Span?) {
  require every count in 0..=record.events.size {
    if may_be_taken_after(record, count, window) { is_score_after(record, count, score) }
  }

  claim stands_throughout(record, score, window)

  prove every second: Int {
    if (if window is some(taken) { taken.first <= second <= taken.last }) {
      is_score_of(score, record.events.filter(event => event.span.first <= second))
    }
  } by {
    begun_come_first(record.events, second)
    prove may_be_taken_after(
      record,
      record.events.count(event => event.span.first <= second),
      window,
    )
  }
}

proof fn untimed_mistakes_are_timeless(record: Record, caption: Caption, stated: StatedScore) {
  require not is_correct(record, caption, stated, none)
  claim is_wrong_at_any_time(record, caption, stated)

  prove score_after(record, 0) == Score {}
  prove every at, event in record.events {
    if may_mean(record, caption, stated.stage, at + 1, none) { not stated.fits(event.score) }
  }
}
