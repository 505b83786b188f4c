// Writes captions for a made-up match, in many forms, and with a chosen mistake.
import random { Rng }
import ./made_up { Frame, Match, Scene, number, surname, team_name }

pub type Mistake = player(Int) | spelling | number | team | score

// @ is the player and & the other one. # is the score now, $ at half-time and % at the end.
fn forms(scene: Scene) -> List<Str> {
  match scene {
    :play => [
      "@ shoots at #",
      "@ controls the ball (#)",
      "@ tackles & at #",
      "@ holds off & on the touchline at #",
      "& controls the ball under pressure from @ at #",
      "@ and & battle for the ball. The match ended %.",
      "& is fouled by @. It was $ at half-time.",
      "@ heads the ball past &. Final score: Port % Vale",
    ]
    :goal => [
      "@ scores to make it #",
      "@ celebrates after scoring to make it #",
      "@ heads home to make it #",
      "A goal by @ makes it #",
      "@ celebrates his goal. The match ended %.",
    ]
    :own_goal => ["@ scores an own goal to make it #", "An own goal by @ makes it #"]
    :card => ["@ is booked", "The referee shows a yellow card to @", "@ reacts after being booked"]
    :red => ["@ is sent off", "The referee sends off @", "@ is shown a straight red card"]
    :change => ["@ is substituted", "& replaces @", "@ makes way for &", "& comes on for @"]
    :bench => ["@ watches from the bench", "@ sits in the dugout at #"]
    :kickabout => ["@ kicks the ball", "@ shoots. It was $ at half-time."]
  }
}

// The team is only given along with the number.
fn label(edit rng: Rng, name: Str, shirt: Int, team: Str, is_in_full: Bool) -> Text {
  match rng.below(if is_in_full { 3 } else { 5 }) {
    0 => "{team}'s {name} ({shirt})"
    1 => "{name} ({shirt}) of {team}"
    2 => "{team}'s midfielder #{shirt} {name}"
    3 => "{name} ({shirt})"
    else => name
  }
}

fn subject(edit rng: Rng, shown: Int, mistake: Mistake?) -> Text {
  player = if mistake is some(:player(named)) { named } else { shown }
  label(
    edit rng,
    surname(player) + if mistake is some(:spelling) { "h" } else { "" },
    number(if mistake is some(:number) { player + 1 + rng.below(14) } else { player }),
    team_name(if mistake is some(:team) { (player + 15) % 30 } else { player }),
    mistake is some(:number | :team | :spelling),
  )
}

// `score` is the real one for the moment that the caption gives a score for, if it gives any.
pub data Written { text: Text, score: (Int, Int)? }

pub fn write(edit rng: Rng, game: Match, frame: Frame, mistake: Mistake?) -> Written {
  usable = forms(frame.scene).filter(form => frame.other is not none or not form.has('&'))
  var written = Written { text: "", score: none }
  for c in usable[rng.below(usable.size)].chars {
    match c {
      '@' => written.text.add(subject(edit rng, frame.shows, mistake))
      '&' => written.text.add(subject(edit rng, frame.other else panic("it's usable"), none))
      '#' | '$' | '%' => {
        real = if c == '#' { frame.score } else if c == '$' { game.half_time } else { game.score }

        // A wrong score has more goals than the whole match, so it's wrong at any time.
        extra = if mistake is some(:score) { game.score.0 + game.score.1 + 1 } else { 0 }
        written.text.add("{real.0 + extra}-{real.1}")

        // Two numbers from 10 up are a date or a season (see README.md).
        if min(real.0 + extra, real.1) < 10 { written.score = real }
      }
      else => written.text.push_char(c)
    }
  }

  written
}
