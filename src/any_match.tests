// Says one thing about a made-up match in many wordings, and checks the findings against what
// really happened.
import random { Rng }
import ./findings { Finding }
import ./tests/helpers/made_up { Frame, Match }
import ./photos { Photo }
import ./record { Record, Score, Shirt, Side }
import ./record_file
import ./review { Picture }
import ./tests/helpers/trial { pick }

data Game { truth: Match, record: Record }

fn Game.draw(edit rng: Rng) -> Game {
  truth = Match.play(edit rng)
  record = record_file.parse(truth.json()) catch e { panic("it's refused: {e.message}") }
  Game { truth, record }
}

fn Game.any_frame(self, edit rng: Rng) -> Frame { @truth.frames[rng.below(@truth.frames.size)] }

// Sometimes a picture has no time.
fn Game.any_time(self, edit rng: Rng) -> Int? {
  if rng.chance(0.2) { none } else { @any_frame(edit rng).second }
}

// The picture is its own sync frame, so its clock is right.
fn Game.picture(self, time: Int?, caption: Str) -> Picture {
  photo = Photo {
    id: "1",
    camera: "A",
    time,
    caption,
    sync: time.map(second => photos.Sync.time(second)),
  }

  review.review(@record, [photo])[0].pictures[0]
}

fn Game.findings(self, time: Int?, caption: Str) -> List<Finding> {
  @picture(time, caption).findings
}

// # is the score, % the team that's ahead, if either is, and & the other.
fn worded(form: Str, score: (Int, Int)) -> Text {
  (ahead, behind) = if score.0 >= score.1 { ("Port", "Vale") } else { ("Vale", "Port") }
  form
    .replace("#", "{max(score.0, score.1)}-{min(score.0, score.1)}")
    .replace("%", ahead)
    .replace("&", behind)
}

// This has more goals than the whole match.
fn Game.impossible_score(self) -> (Int, Int) { (@truth.score.0 + @truth.score.1 + 1, 0) }

// Whether the one finding is a wrong score, with this one suggested.
fn corrects_to(found: [Finding], score: (Int, Int)) -> Bool {
  found is [finding] and finding.correction == :score(Score { home: score.0, away: score.1 })
}

const other_moments = [
  "after the break",
  "just before half-time",
  "shortly after the interval",
  "five minutes after halftime",
  "after the half-time break",
  "on the stroke of half-time",
  "just before full time",
  "two minutes from full-time",
  "before the final whistle",
  "at half-time in extra time",
]

const running_scores = [
  "% lead #",
  "& trail % #",
  "% are # up",
  "% hold a # lead over their old rivals",
  "the score is #",
  "Port and Vale play on at #",
]

const past_scores = [
  "% took a # lead",
  "% took an early # lead through a header",
  "% had taken a # lead",
  "% had a # lead",
  "% raced into a # lead",
  "% went # up",
  "% went ahead #",
  "% were leading #",
  "% started well and moved # ahead",
  "& fell # behind",
  "& lost their way at #",
  "% lost a # lead",
  "The score stood at #",
  "A header put % # ahead",
  "A header had put % # ahead",
  "Fans sing after a header had put % # ahead",
  "% struck early, putting them # up",
  "% scored to make it #",
]

fn from_another_moment() -> List<Text> {
  timed = other_moments.flat_map(when => running_scores.flat_map(score => [
    "{score} {when}",
    "{when} {score}",
    "{when}, {score}",
  ]))

  timed + past_scores.map(form => "{form}")
}

test "a score from another moment passes if the match had it, and is reported if not" (seed: Int) {
  var rng = random.new(seed)
  game = Game.draw(edit rng)
  for form in from_another_moment() {
    time = game.any_time(edit rng)
    caption = worded(form, game.any_frame(edit rng).score)
    expect (caption, game.findings(time, caption)) == (caption, [])
    expect game.findings(time, worded(form, game.impossible_score())) is [finding]
      and (finding.correction is none or game.truth.score == (0, 0))
  }
}

const half_time_scores = [
  "The teams go in with a # draw at half-time",
  "A # draw at Quay Road at half-time",
  "The teams leave at half-time after a # draw",
  "A # draw with Vale at the break",
  "The teams go in at half-time with a # draw",
  "At half-time, Port and Vale go in with a # draw",
  "At half-time, % lead & #",
  "At half-time it's # after a late goal",
  "% took a # lead at half-time",
  "% had a # lead over & at half-time",
  "The first half ended in a # draw",
  "The first half ended # after a goal just before the break",
]

const results = [
  "% celebrate their # win after full time",
  "% celebrate their # win after trailing at half-time",
  "Players leave at half-time during %'s # win",
  "Fans cheer a # draw having been quiet at half-time",
  "A half-time substitute celebrates a # draw",
  "After the break % won #",
  "Level at halftime, % won #",
  "% won # just before full time",
  "Two goals after the break made the final score #",
  "The score is # after full time",
]

test "a half-time score or a result has to be just that one, whenever its picture is from" (
  seed: Int,
) {
  var rng = random.new(seed)
  game = Game.draw(edit rng)
  for form in half_time_scores[..] + results[..] {
    real = if results.has(form) { game.truth.score } else { game.truth.half_time }
    time = game.any_time(edit rng)
    expect (form, game.findings(time, worded(form, real))) == (form, [])
    other = game.any_frame(edit rng).score
    if other.0 + other.1 != real.0 + real.1 {
      expect corrects_to(game.findings(time, worded(form, other)), real)
    }
  }
}

// @ is the scorer, and * is where another goal may be mentioned.
const goal_captions = [
  "@ scores*",
  "@ scores to make it #*",
  "@ scores* to make it #",
  "@ heads in to make it #*",
  "@ turns and puts % # ahead*",
  "@ celebrates after scoring*",
  "@ celebrates his goal*",
  "@ scores* as % lead #",
  "@ scored to make it #*",
  "% make it #*",
  "% make it # with a goal by @*",
  "A goal by @ makes it #*",
  "Fans celebrate @'s goal to make it #*",
  "@'s winner makes it #*",
  "Fans applaud @'s goal that makes it #*",
]

// @ is the other player. Those that begin with a capital open the sentence.
const other_goals = [
  " after @'s opener",
  " following @'s equaliser",
  " after a goal by @",
  " after @'s early goal",
  " despite @'s equaliser",
  " after @ equalised",
  " after @ had opened the scoring",
  " to cancel out @'s opener",
  " to cancel out @'s goal",
  " to cancel out the opener scored by @",
  ", adding to @'s opener,",
  " in reply to a goal by @",
  "After @'s opener, ",
  "After @'s equaliser ",
]

fn with_other_goal(caption: Str, other_goal: Str, player: Int) -> Text {
  mention = other_goal.replace("@", made_up.surname(player))
  if mention.starts_with("After") {
    mention + caption.replace("*", "")
  } else if other_goal.contains("@ ") and caption.contains("* to make") {
    // In the middle, "after Ibanez equalised to make it 2-1" would give that goal the score.
    caption.replace("*", "") + mention
  } else {
    caption.replace("*", mention)
  }
}

// A caption for a goal, whose scorer and score may be wrong, and another player to mention.
fn Game.caption_goal(self, edit rng: Rng, goal: Frame, form: Str) -> (Text, Int) {
  named = if rng.chance(0.8) { goal.shows } else { rng.below(made_up.player_count) }
  score = if rng.chance(0.7) { goal.score } else { @any_frame(edit rng).score }
  scorers = @truth.goals_by.keys().filter(player => player != named)
  anyone = (named + 1 + rng.below(made_up.player_count - 1)) % made_up.player_count
  other = if rng.chance(0.7) { rng.choice(scorers) else anyone } else { anyone }
  (worded(form, score).replace("@", made_up.surname(named)), other)
}

fn Game.goals(self) -> List<Frame> { @truth.frames.filter(frame => frame.scene is :goal) }

test "mentioning another player's goal adds a finding only if they never scored" (seed: Int) {
  var rng = random.new(seed)
  game = Game.draw(edit rng)
  goals = game.goals()
  for form in goal_captions {
    for other_goal in other_goals {
      goal = rng.choice(goals) else return
      (caption, other) = game.caption_goal(edit rng, goal, form)
      time = if rng.chance(0.7) { some(goal.second) } else { game.any_time(edit rng) }
      plain = game.picture(time, caption.replace("*", ""))
      told = game.picture(time, with_other_goal(caption, other_goal, other))
      shirt = Shirt { side: if other < 15 { :home } else { :away }, number: made_up.number(other) }
      never_scored = Finding { problem: :impossible(shirt, :never_did(:goal)), correction: none }
      expect told.event == plain.event
      expect told.findings.filter(finding => finding != never_scored) == plain.findings
      expect told.findings.has(never_scored) == not game.truth.goals_by.has(other)
    }
  }
}

test "mentioning other players' goals doesn't move a clock" (seed: Int) {
  var rng = random.new(seed)
  game = Game.draw(edit rng)
  var plain = List<Photo>(), told = List<Photo>()
  for at, goal in game.goals() {
    (caption, other) =
      game.caption_goal(edit rng, goal, goal_captions[rng.below(goal_captions.size)])
    photo = Photo { id: "{at}", camera: "A", time: goal.second, caption: caption.replace("*", "") }
    other_goal = other_goals[rng.below(other_goals.size)]
    told.push(Photo { ..photo, caption: with_other_goal(caption, other_goal, other) })
    plain.push(photo)
  }

  expect review.review(game.record, told).map(camera => camera.clock)
    == review.review(game.record, plain).map(camera => camera.clock)
}

// @ is the onlooker, and * is the goal.
const onlookers = [
  "@ celebrates *",
  "@ applauds *",
  "@ reacts to *",
  "@ can't stop *",
  "@ watches *",
  "@, with his arms raised, celebrates *",
  "@ smiles and celebrates *",
]

// @ is the scorer.
const players_goals = [
  "@'s goal",
  "@'s winner",
  "@'s stunning 58th-minute goal",
  "@'s goal against the run of play",
  "@'s goal, his tenth of the season,",
  "@'s goal, scored from close range,",
  "@'s first Coastal League goal",
  "@'s header",
  "his teammate @'s goal",
  "the goal by @",
  "a late goal scored by @ from the edge of the box",
  "a goal from @",
]

const players_own_goals = ["@'s own goal", "@'s late own goal", "an own goal by @ under the bar"]

const what_it_does = [
  " that makes it #",
  ", which makes it #",
  " which finally makes it #",
  " that stuns the crowd and makes it #",
]

test "a goal that makes it a score is its named scorer's, and never an onlooker's" (seed: Int) {
  var rng = random.new(seed)
  game = Game.draw(edit rng)
  goals = game.truth.frames.filter(frame => frame.scene is :goal | :own_goal)
  for opening in onlookers {
    for ending in what_it_does {
      goal = rng.choice(goals) else return
      is_own = goal.scene is :own_goal
      named = pick(edit rng, if is_own { players_own_goals[..] } else { players_goals[..] })
      (form, other) = game.caption_goal(edit rng, goal, "{named}{ending}|@ makes it #")
      (told, some(alone)) = form.replace(",,", ",").cut('|') else panic("there are two")
      onlooker = made_up.surname(other) + pick(edit rng, ["", " ({rng.between(1, 15)})"])
      caption = opening.replace("@", onlooker).replace("*", told)

      // The goal is checked as if its scorer were alone, and the onlooker as one who only smiles.
      time = if rng.chance(0.7) { some(goal.second) } else { game.any_time(edit rng) }
      scorer = game.picture(time, if is_own { "{alone} with an own goal" } else { "{alone}" })
      smiles = game.findings(time, opening.replace("@", onlooker).replace("*", "the fans"))
      seen = game.picture(time, caption)
      expect (caption, seen.event, seen.findings)
        == (caption, scorer.event, smiles + scorer.findings)
    }
  }
}

const tie_breaks = [
  "on penalties",
  "on aggregate",
  "in the penalty shoot-out",
  "in the shootout",
  "on Penalties",
  "in the Penalty Shoot-Out",
]

test "a shoot-out or an aggregate excuses just the nearest score on each side" (seed: Int) {
  var rng = random.new(seed)
  game = Game.draw(edit rng)
  wrong = game.impossible_score()
  for tie_break in tie_breaks {
    time = game.any_time(edit rng)
    gap = " over their rivals".repeat(rng.below(6))
    nearest = [
      "% celebrate their # win{gap} {tie_break}",
      "Fans cheer {tie_break}{gap} as % win #",
      "% win #{gap} {tie_break}{gap} after a # draw",
    ]

    for form in nearest { expect game.findings(time, worded(form, wrong)) == [] }
    further = [
      "The match ended # before a 5-4 win{gap} {tie_break}",
      "It's 5-4 {tie_break}, from 4-4, after a # draw",
      "The match ended #. Fans cheer {tie_break}",
    ]

    for form in further {
      expect corrects_to(game.findings(time, worded(form, wrong)), game.truth.score)
    }
  }
}

const penalties = [
  "@ scores the winning penalty",
  "@ scores the fifth and final penalty",
  "@ converts his penalty",
  "@ celebrates after scoring a penalty",
  "@ scores from the spot",
  "@ nets the decisive spot-kick",
  "@ takes the last penalty and scores",
  "The winning penalty is scored by @",
]

const other_scoring = [
  "@ scores",
  "@ scores the opener",
  "@ scores from outside the penalty area",
  "@ scores after a penalty is saved",
  "Fans celebrate @'s goal",
]

test "\"on penalties\" makes a penalty a shoot-out kick, and leaves other goals checked" (
  seed: Int,
) {
  var rng = random.new(seed)
  game = Game.draw(edit rng)
  for form in penalties[..] + other_scoring[..] {
    time = game.any_time(edit rng)
    caption = form.replace("@", made_up.surname(rng.below(made_up.player_count)))
    alone = game.picture(time, caption)
    for ending in [" as Port win 5-4 on penalties", ", and Vale lose on penalties"] {
      told = game.picture(time, caption + ending)
      expected = if penalties.has(form) { (none, []) } else { (alone.event, alone.findings) }
      expect (told.event, told.findings) == expected
    }

    for ending in [" as Port win on aggregate", ". Port win on penalties"] {
      expect game.findings(time, caption + ending) == alone.findings
    }
  }
}

const winners = [
  "% beat & #",
  "% defeat & #",
  "% defeats the & #",
  "% defeat rivals & #",
  "% eventually went on to win #",
  "Players leave after being beaten # at home by %",
  "% have beaten & #",
  "% went on to win #",
  "% go on to win the match #",
  "% would go on to beat & #",
  "% came back to defeat & #",
  "& went on to lose #",
  "& were beaten # by %",
  "& are beaten by % #",
  "& were well beaten #",
  "& defeated # by %",
  "& defeated #",
  "Fans leave after their side was defeated # by the %",
  "The match ended # to %",
  "Final score: # to %",
  "They lost # to %",
]

test "a result passes with the right winner, and is corrected with the wrong one" (seed: Int) {
  var rng = random.new(seed)
  game = Game.draw(edit rng)
  final = game.truth.score
  for form in winners {
    time = game.any_time(edit rng)
    expect (form, game.findings(time, worded(form, final))) == (form, [])
    if final.0 == final.1 { continue }
    expect game.findings(time, worded(form, (final.1, final.0)))
      == game.findings(time, worded("% beat & #", (final.1, final.0)))
    expect corrects_to(game.findings(time, worded(form, (final.1, final.0))), final)
  }
}

// Each is how the winners or the losers open a result, with * for the verb.
const result_subjects = [
  "@ *",
  "@ have *",
  "@ eventually *",
  "Ten-man @ *",
  "@'s players *",
  "Fans leave after @ *",
  "After the break @ *",
  "Fans applaud @, who *",
  "@, playing in blue, *",
  "@ started well and *",
  "@ won the toss but *",
]

// @ is the other team.
const before_score = [
  "the final",
  "Saturday's match",
  "the Coastal League derby against @",
  "that match",
  "a tense and scrappy game",
  "the match at Quay Road",
  "at @",
  "by a score of",
  "Abaki's farewell match",
  "a high-scoring",
  "the final after extra time",
  "the match through second-half goals",
  "the final without Abaki",
  "the final,",
  "with a half-time switch",
  "a penalty-strewn tie in front of their fans",
]

const other_teams = [
  "ten-man @", "local rivals @", "cup winners @", "free-scoring @", "in-form @", "@ at home",
]

const after_score = ["", " on Saturday", " behind closed doors", " with a goal in the second half"]

// A team's result with this verb, and any words around it. `team` and `other` are % and &.
fn any_result(edit rng: Rng, team: Str, verb: Str, other: Str) -> Text {
  takes_team = verb is not "won" | "lost" | "drew"
  between = if takes_team { pick(edit rng, other_teams) } else { pick(edit rng, before_score) }
  opening = pick(edit rng, result_subjects).replace("@", team).replace("*", verb)
  "{opening} {between.replace("@", other)} #{pick(edit rng, after_score)}"
}

// Each verb, and the plain wording of its result.
const result_verbs = [
  ("%", "won", "&", "% won #"),
  ("%", "won against", "&", "% won #"),
  ("%", "beat", "&", "% won #"),
  ("%", "defeated", "&", "% won #"),
  ("&", "lost", "%", "& lost #"),
  ("&", "lost to", "%", "& lost #"),
  ("&", "drew", "%", "& drew #"),
  ("%", "drew with", "&", "% drew #"),
]

test "a team's result has to be the final score, whatever words are around its verb" (seed: Int) {
  var rng = random.new(seed)
  game = Game.draw(edit rng)
  final = game.truth.score
  for _ in 0..5 {
    for (team, verb, other, plain) in result_verbs {
      form = any_result(edit rng, team, verb, other)
      time = game.any_time(edit rng)
      for told in [
        final,
        (final.1, final.0),
        game.any_frame(edit rng).score,
        game.impossible_score(),
      ] {
        found = game.findings(time, worded(form, told))
        is_right = told == final or (verb.starts_with("drew") and told == (final.1, final.0))
        expect (form, if is_right { found.is_empty() } else { corrects_to(found, final) })
          == (form, true)
        expect (form, found) == (form, game.findings(time, worded(plain, told)))
      }
    }
  }
}

// @ is either team.
const no_results = [
  "@ lost a man at #",
  "@ won a corner with the score #",
  "@ won a corner with the scores level #",
  "@ won a corner with & # down",
  "@ won a corner with & down #",
  "@ won a corner with % leading #",
  "@ won a corner while % led #",
  "@ won the toss and it was soon #",
  "@ lost Abaki with % winning #",
  "@ won a corner against & (#)",
  "% lost an early # lead",
  "% lost an early # advantage",
  "% lost their lead of #",
  "@ drew level #",
  "@ drew level with their rivals #",
  "@ drew the first half #",
  "@ drew the first half of the match #",
  "@ drew with their rivals # before the break",
  "@ drew the second half with their rivals #",
  "@ drew with their rivals # in the first half",
  "In the first half, @ drew with their rivals #",
  "@ drew in normal time with their old rivals #",
  "@ won a penalty to make it #",
  "@ won a penalty to level the match #",
  "@ beat the offside trap for #",
  "@ lost the ball for the # goal",
  "@'s striker beat the keeper again #",
  "A shot against @ beat the keeper again #",
  "@ nearly won the final #",
]

test "a score that only follows such a verb may be any that the match had" (seed: Int) {
  var rng = random.new(seed)
  game = Game.draw(edit rng)
  for form in no_results {
    either = form.replace("@", pick(edit rng, ["%", "&"]))
    time = game.any_time(edit rng)
    expect (form, game.findings(time, worded(either, game.any_frame(edit rng).score))) == (form, [])
    expect game.findings(time, worded(either, game.impossible_score())).size == 1
  }
}

const other_verbs_results = [
  "& won a penalty in a # defeat",
  "& won a corner during %'s # win",
  "& won the group with a # defeat",
  "% lost their captain in a # thriller",
  "& were defeated in the final #",
  "& defeated by ten-man % #",
  "A goal against & won the final #",
  "It's a final between % and & won # by %",
  "% fell behind after & scored but won the final #",
]

test "a verb that isn't the team's result doesn't give it the match" (seed: Int) {
  var rng = random.new(seed)
  game = Game.draw(edit rng)
  for form in other_verbs_results {
    found = game.findings(game.any_time(edit rng), worded(form, game.truth.score))
    expect (form, found) == (form, [])
  }
}

test "a goal's score is held to the team that it's \"to\", and to no other" (seed: Int) {
  var rng = random.new(seed)
  game = Game.draw(edit rng)
  for goal in game.goals() {
    scorer = made_up.surname(goal.shows)
    made = "{scorer} scores to make it #"
    for ending in ["to %", "for %", "for &", "to &'s dismay", "to & fans' dismay"] {
      expect game.findings(goal.second, worded("{made} {ending}", goal.score)) == []
    }

    // A player's two quick goals may turn the score round.
    if goal.score.0 != goal.score.1 and game.truth.goals_by[goal.shows] == 1 {
      expect corrects_to(game.findings(goal.second, worded("{made} to &", goal.score)), goal.score)
    }
  }
}

const past_leaders = [
  "% took a # lead",
  "% had taken an early # lead",
  "% went # up",
  "% went ahead #",
  "% were leading #",
  "& fell # behind",
  "& were trailing #",
  "A header had put % # ahead",
  "After the break % lead #",
  "It was # to %",
]

test "a lead from another moment is reported just if that team never had it" (seed: Int) {
  var rng = random.new(seed)
  game = Game.draw(edit rng)
  for form in past_leaders {
    real = game.any_frame(edit rng).score
    time = game.any_time(edit rng)
    expect (form, game.findings(time, worded(form, real))) == (form, [])
    was_reversed = game.record.events.any(event => (event.score.away, event.score.home) == real)
      or real == (0, 0)
    expect game.findings(time, worded(form, (real.1, real.0))).is_empty() == was_reversed
  }
}

// @ is the player, & their team by the caption, # their number if there's one, and * what they do.
const with_team = ["&'s @ # *", "@ # of & *", "&'s @ smiles. @ # *", "@ # *. &'s @ smiles"]

fn suggested_from(found: [Finding], side: Side) -> List<Shirt> {
  offered = found.filter_map(finding => {
    if finding.correction is some(:player(shirt)) { shirt } else { finding.wearer }
  })

  offered.filter(shirt => shirt.side == side)
}

test "where a caption gives a player's team, no number gets an opponent suggested" (seed: Int) {
  var rng = random.new(seed)
  game = Game.draw(edit rng)
  for _ in 0..10 {
    for action in ["scores", "is booked", "is sent off", "is substituted", "comes on", "shoots"] {
      player = rng.below(made_up.player_count)
      team = if rng.chance(0.7) { player } else { rng.below(made_up.player_count) }
      opponents: Side = if team < 15 { :away } else { :home }
      time = if rng.chance(0.5) { none } else { game.any_time(edit rng) }
      caption = with_team[rng.below(with_team.size)]
        .replace("@", made_up.surname(player))
        .replace("&", made_up.team_name(team))
        .replace("*", action)
      anyway = suggested_from(game.findings(time, caption.replace("#", "")), opponents)
      numbered = game.findings(time, caption.replace("#", "({rng.between(1, 15)})"))
      expect suggested_from(numbered, opponents).all(shirt => anyway.has(shirt))
    }
  }
}
