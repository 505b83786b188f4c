// Tries single captions on made-up matches, for which moment a score is from.
import random
import ../helpers/game { Game, corrects_to, worded }
import ../helpers/made_up

const other_moments = [
  "after the break",
  "just before half-time",
  "shortly after the interval",
  "five minutes after halftime",
  "after the half-time break",
  "on the stroke of half-time",
  "just before full time",
  "two minutes from full-time",
  "before the final whistle",
  "at half-time in extra time",
]

const running_scores = [
  "% lead #",
  "& trail % #",
  "% are # up",
  "% hold a # lead over their old rivals",
  "the score is #",
  "Port and Vale play on at #",
]

const past_scores = [
  "% took a # lead",
  "% took an early # lead through a header",
  "% had taken a # lead",
  "% had a # lead",
  "% raced into a # lead",
  "% went # up",
  "% went ahead #",
  "% were leading #",
  "% started well and moved # ahead",
  "& fell # behind",
  "& lost their way at #",
  "% lost a # lead",
  "The score stood at #",
  "A header put % # ahead",
  "A header had put % # ahead",
  "Fans sing after a header had put % # ahead",
  "% struck early, putting them # up",
  "% scored to make it #",
]

fn from_another_moment() -> List<Text> {
  timed = other_moments.flat_map(when => running_scores.flat_map(score => [
    "{score} {when}",
    "{when} {score}",
    "{when}, {score}",
  ]))

  timed + past_scores.map(form => "{form}")
}

test "a score from another moment passes if the match had it, and is reported if not" (seed: Int) {
  var rng = random.new(seed)
  game = Game.draw(edit rng)
  for form in from_another_moment() {
    time = game.any_time(edit rng)
    caption = worded(form, game.any_frame(edit rng).score)
    expect (caption, game.findings(time, caption)) == (caption, [])
    expect game.findings(time, worded(form, game.impossible_score())) is [finding]
      and (finding.correction is none or game.truth.score == (0, 0))
  }
}

const half_time_scores = [
  "The teams go in with a # draw at half-time",
  "A # draw at Quay Road at half-time",
  "The teams leave at half-time after a # draw",
  "A # draw with Vale at the break",
  "The teams go in at half-time with a # draw",
  "At half-time, Port and Vale go in with a # draw",
  "At half-time, % lead & #",
  "At half-time it's # after a late goal",
  "% took a # lead at half-time",
  "% had a # lead over & at half-time",
  "The first half ended in a # draw",
  "The first half ended # after a goal just before the break",
]

const results = [
  "% celebrate their # win after full time",
  "% celebrate their # win after trailing at half-time",
  "Players leave at half-time during %'s # win",
  "Fans cheer a # draw having been quiet at half-time",
  "A half-time substitute celebrates a # draw",
  "After the break % won #",
  "Level at halftime, % won #",
  "% won # just before full time",
  "Two goals after the break made the final score #",
  "The score is # after full time",
]

test "a half-time score or a result has to be just that one, whenever its picture is from" (
  seed: Int,
) {
  var rng = random.new(seed)
  game = Game.draw(edit rng)
  for form in half_time_scores[..] + results[..] {
    real = if results.has(form) { game.truth.score } else { game.truth.half_time }
    time = game.any_time(edit rng)
    expect (form, game.findings(time, worded(form, real))) == (form, [])
    other = game.any_frame(edit rng).score
    if other.0 + other.1 != real.0 + real.1 {
      expect corrects_to(game.findings(time, worded(form, other)), real)
    }
  }
}

test "a goal's score is held to the team that it's \"to\", and to no other" (seed: Int) {
  var rng = random.new(seed)
  game = Game.draw(edit rng)
  for goal in game.goals() {
    scorer = made_up.surname(goal.shows)
    made = "{scorer} scores to make it #"
    for ending in ["to %", "for %", "for &", "to &'s dismay", "to & fans' dismay"] {
      expect game.findings(goal.second, worded("{made} {ending}", goal.score)) == []
    }

    // A player's two quick goals may turn the score round.
    if goal.score.0 != goal.score.1 and game.truth.goals_by[goal.shows] == 1 {
      expect corrects_to(game.findings(goal.second, worded("{made} to &", goal.score)), goal.score)
    }
  }
}

const past_leaders = [
  "% took a # lead",
  "% had taken an early # lead",
  "% went # up",
  "% went ahead #",
  "% were leading #",
  "& fell # behind",
  "& were trailing #",
  "A header had put % # ahead",
  "After the break % lead #",
  "It was # to %",
]

test "a lead from another moment is reported just if that team never had it" (seed: Int) {
  var rng = random.new(seed)
  game = Game.draw(edit rng)
  for form in past_leaders {
    real = game.any_frame(edit rng).score
    time = game.any_time(edit rng)
    expect (form, game.findings(time, worded(form, real))) == (form, [])
    was_reversed = game.record.events.any(event => (event.score.away, event.score.home) == real)
      or real == (0, 0)
    expect game.findings(time, worded(form, (real.1, real.0))).is_empty() == was_reversed
  }
}
