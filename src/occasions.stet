// Tells when a sentence isn't about play that the record covers. Agencies name the competition and
// the ground in every caption, so a word such as "Trophy" or "Training" isn't enough by itself.
import ./names { Part }
import ./patterns { Pattern, Patterns }

const with_trophy =
  "with|lift|lifts|lifting|hold|holds|holding|kiss|kisses|kissing|raise|raises|raising|receives"

const outside_play = Patterns([
  "during|in the|a? pre? match? warm up|ups",
  "warmup|warmups|shootout",
  "shoot out",
  "{with_trophy} trophy",
  "{with_trophy} up|aloft? the|a|his|her|their @? *? *? trophy",
  "trophy presentation|ceremony|celebration|celebrations|lift",
  "after|before the match|game|tie",
  "ahead|prior of|to the match|game|tie",
  "before kickoff",
  "before kick off",
  "after|at the final whistle",
  "at half|full time",
  "at halftime|fulltime",
])

const training = Pattern("training")
const training_ground = Pattern("training ground|centre|center|complex|facility")
const a_match = Pattern("match|game")

const other_matches =
  Patterns(["last|previous week|weeks|month|season|year|round", "file photo|picture"])

const first_leg = Pattern("first leg")

// Matches are played at training grounds too.
fn is_training(sentence: [Part]) -> Bool {
  any at in 0..sentence.size {
    training.starts_at(sentence, at)
      and not (training_ground.starts_at(sentence, at) and a_match.is_in(sentence))
  }
}

pub fn is_outside_play(sentence: [Part]) -> Bool {
  is_training(sentence) or outside_play.is_in(sentence)
}

pub fn is_another_match(sentence: [Part]) -> Bool { other_matches.is_in(sentence) }

// The first leg may be this match or an earlier one. So what the picture shows is checked, and the
// rest of the sentence isn't.
pub fn mentions_first_leg(sentence: [Part]) -> Bool { first_leg.is_in(sentence) }
