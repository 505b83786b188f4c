// Tries single captions on made-up matches, for shoot-outs and aggregates.
import random
import ../helpers/game { Game, corrects_to, worded }
import ../helpers/made_up

const tie_breaks = [
  "on penalties",
  "on aggregate",
  "in the penalty shoot-out",
  "in the shootout",
  "on Penalties",
  "in the Penalty Shoot-Out",
]

test "a shoot-out or an aggregate excuses just the nearest score on each side" (seed: Int) {
  var rng = random.new(seed)
  game = Game.draw(edit rng)
  wrong = game.impossible_score()
  for tie_break in tie_breaks {
    time = game.any_time(edit rng)
    gap = " over their rivals".repeat(rng.below(6))
    nearest = [
      "% celebrate their # win{gap} {tie_break}",
      "Fans cheer {tie_break}{gap} as % win #",
      "% win #{gap} {tie_break}{gap} after a # draw",
    ]

    for form in nearest { expect game.findings(time, worded(form, wrong)) == [] }
    further = [
      "The match ended # before a 5-4 win{gap} {tie_break}",
      "It's 5-4 {tie_break}, from 4-4, after a # draw",
      "The match ended #. Fans cheer {tie_break}",
    ]

    for form in further {
      expect corrects_to(game.findings(time, worded(form, wrong)), game.truth.score)
    }
  }
}

const penalties = [
  "@ scores the winning penalty",
  "@ scores the fifth and final penalty",
  "@ converts his penalty",
  "@ celebrates after scoring a penalty",
  "@ scores from the spot",
  "@ nets the decisive spot-kick",
  "@ takes the last penalty and scores",
  "The winning penalty is scored by @",
]

const other_scoring = [
  "@ scores",
  "@ scores the opener",
  "@ scores from outside the penalty area",
  "@ scores after a penalty is saved",
  "Fans celebrate @'s goal",
]

test "\"on penalties\" makes a penalty a shoot-out kick, and leaves other goals checked" (
  seed: Int,
) {
  var rng = random.new(seed)
  game = Game.draw(edit rng)
  for form in penalties[..] + other_scoring[..] {
    time = game.any_time(edit rng)
    caption = form.replace("@", made_up.surname(rng.below(made_up.player_count)))
    alone = game.picture(time, caption)
    for ending in [" as Port win 5-4 on penalties", ", and Vale lose on penalties"] {
      told = game.picture(time, caption + ending)
      expected = if penalties.has(form) { (none, []) } else { (alone.event, alone.findings) }
      expect (told.event, told.findings) == expected
    }

    for ending in [" as Port win on aggregate", ". Port win on penalties"] {
      expect game.findings(time, caption + ending) == alone.findings
    }
  }
}
