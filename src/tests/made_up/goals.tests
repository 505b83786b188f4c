// Tries single captions on made-up matches, for earlier goals and onlookers.
import random { Rng }
import /src/findings { Finding }
import /src/photos { Photo }
import /src/record { Shirt }
import /src/review
import ../helpers/game { Game, worded }
import ../helpers/made_up { Frame }
import ../helpers/trial { pick }

// @ is the scorer, and * is where another goal may be mentioned.
const goal_captions = [
  "@ scores*",
  "@ scores to make it #*",
  "@ scores* to make it #",
  "@ heads in to make it #*",
  "@ turns and puts % # ahead*",
  "@ celebrates after scoring*",
  "@ celebrates his goal*",
  "@ scores* as % lead #",
  "@ scored to make it #*",
  "% make it #*",
  "% make it # with a goal by @*",
  "A goal by @ makes it #*",
  "Fans celebrate @'s goal to make it #*",
  "@'s winner makes it #*",
  "Fans applaud @'s goal that makes it #*",
]

// @ is the other player. Those that begin with a capital open the sentence.
const other_goals = [
  " after @'s opener",
  " following @'s equaliser",
  " after a goal by @",
  " after @'s early goal",
  " despite @'s equaliser",
  " after @ equalised",
  " after @ had opened the scoring",
  " to cancel out @'s opener",
  " to cancel out @'s goal",
  " to cancel out the opener scored by @",
  ", adding to @'s opener,",
  " in reply to a goal by @",
  "After @'s opener, ",
  "After @'s equaliser ",
]

fn with_other_goal(caption: Str, other_goal: Str, player: Int) -> Text {
  mention = other_goal.replace("@", made_up.surname(player))
  if mention.starts_with("After") {
    mention + caption.replace("*", "")
  } else if other_goal.contains("@ ") and caption.contains("* to make") {
    // In the middle, "after Ibanez equalised to make it 2-1" would give that goal the score.
    caption.replace("*", "") + mention
  } else {
    caption.replace("*", mention)
  }
}

// A caption for a goal, whose scorer and score may be wrong, and another player to mention.
fn Game.caption_goal(self, edit rng: Rng, goal: Frame, form: Str) -> (Text, Int) {
  named = if rng.chance(0.8) { goal.shows } else { rng.below(made_up.player_count) }
  score = if rng.chance(0.7) { goal.score } else { @any_frame(edit rng).score }
  scorers = @truth.goals_by.keys().filter(player => player != named)
  anyone = (named + 1 + rng.below(made_up.player_count - 1)) % made_up.player_count
  other = if rng.chance(0.7) { rng.choice(scorers) else anyone } else { anyone }
  (worded(form, score).replace("@", made_up.surname(named)), other)
}

test "mentioning another player's goal adds a finding only if they never scored" (seed: Int) {
  var rng = random.new(seed)
  game = Game.draw(edit rng)
  goals = game.goals()
  for form in goal_captions {
    for other_goal in other_goals {
      goal = rng.choice(goals) else return
      (caption, other) = game.caption_goal(edit rng, goal, form)
      time = if rng.chance(0.7) { some(goal.second) } else { game.any_time(edit rng) }
      plain = game.picture(time, caption.replace("*", ""))
      told = game.picture(time, with_other_goal(caption, other_goal, other))
      shirt = Shirt { side: if other < 15 { :home } else { :away }, number: made_up.number(other) }
      never_scored = Finding { problem: :impossible(shirt, :never_did(:goal)), correction: none }
      expect told.event == plain.event
      expect told.findings.filter(finding => finding != never_scored) == plain.findings
      expect told.findings.has(never_scored) == not game.truth.goals_by.has(other)
    }
  }
}

test "mentioning other players' goals doesn't move a clock" (seed: Int) {
  var rng = random.new(seed)
  game = Game.draw(edit rng)
  var plain = List<Photo>(), told = List<Photo>()
  for at, goal in game.goals() {
    (caption, other) =
      game.caption_goal(edit rng, goal, goal_captions[rng.below(goal_captions.size)])
    photo = Photo { id: "{at}", camera: "A", time: goal.second, caption: caption.replace("*", "") }
    other_goal = other_goals[rng.below(other_goals.size)]
    told.push(Photo { ..photo, caption: with_other_goal(caption, other_goal, other) })
    plain.push(photo)
  }

  expect review.review(game.record, told).map(camera => camera.clock)
    == review.review(game.record, plain).map(camera => camera.clock)
}

// @ is the onlooker, and * is the goal.
const onlookers = [
  "@ celebrates *",
  "@ applauds *",
  "@ reacts to *",
  "@ can't stop *",
  "@ watches *",
  "@, with his arms raised, celebrates *",
  "@ smiles and celebrates *",
]

// @ is the scorer.
const players_goals = [
  "@'s goal",
  "@'s winner",
  "@'s stunning 58th-minute goal",
  "@'s goal against the run of play",
  "@'s goal, his tenth of the season,",
  "@'s goal, scored from close range,",
  "@'s first Coastal League goal",
  "@'s header",
  "his teammate @'s goal",
  "the goal by @",
  "a late goal scored by @ from the edge of the box",
  "a goal from @",
]

const players_own_goals = ["@'s own goal", "@'s late own goal", "an own goal by @ under the bar"]

const what_it_does = [
  " that makes it #",
  ", which makes it #",
  " which finally makes it #",
  " that stuns the crowd and makes it #",
]

test "a goal that makes it a score is its named scorer's, and never an onlooker's" (seed: Int) {
  var rng = random.new(seed)
  game = Game.draw(edit rng)
  goals = game.truth.frames.filter(frame => frame.scene is :goal | :own_goal)
  for opening in onlookers {
    for ending in what_it_does {
      goal = rng.choice(goals) else return
      is_own = goal.scene is :own_goal
      named = pick(edit rng, if is_own { players_own_goals[..] } else { players_goals[..] })
      (form, other) = game.caption_goal(edit rng, goal, "{named}{ending}|@ makes it #")
      (told, some(alone)) = form.replace(",,", ",").cut('|') else panic("there are two")
      onlooker = made_up.surname(other) + pick(edit rng, ["", " ({rng.between(1, 15)})"])
      caption = opening.replace("@", onlooker).replace("*", told)

      // The goal is checked as if its scorer were alone, and the onlooker as one who only smiles.
      time = if rng.chance(0.7) { some(goal.second) } else { game.any_time(edit rng) }
      scorer = game.picture(time, if is_own { "{alone} with an own goal" } else { "{alone}" })
      smiles = game.findings(time, opening.replace("@", onlooker).replace("*", "the fans"))
      seen = game.picture(time, caption)
      expect (caption, seen.event, seen.findings)
        == (caption, scorer.event, smiles + scorer.findings)
    }
  }
}
