// The phrases that say what a player is doing. To teach the tool a new one, add a row.
import ./english
import ./names { Part, is_word_at }
import ./patterns { Match, Pattern, Patterns }
import ./record { Deed }

// The touchline is off the field for those who aren't playing, and on it for those who are.
pub type Role = unstated | off_field | touchline | playing | deed(Deed)

// `subject` is the role of whoever the clause is about, and `named` is that of the pattern's `@`.
pub data Phrase { pattern: Pattern, subject: Role, named: Role }

fn phrase(pattern: Str, subject: Role, named: Role = :unstated) -> Phrase {
  Phrase { pattern: Pattern(pattern), subject, named }
}

const shown = "shown|given|receives|received|receiving|gets|getting|sees|saw|seeing"
const duels = "battles|battle|vies|vie|duels|duel|fights|fight|competes|compete|tussles|tussle"
const a_weekday = english.weekdays.join("|")
const celebrating = english.celebrating.join("|")
const a_goal = english.goal_nouns.join("|")
const away_from_play = "bench|dugout|stands|tunnel"
const on_touchline = "on|from|in the *? *? sidelines|touchline"

// These name a goal as a player's, and so may be about an earlier one (see named_goals.stet).
const named_goals: List<Phrase> = [
  phrase("{celebrating} @ 's *? own goal", :unstated, :deed(:own_goal)),
  phrase("{celebrating} @ 's *? goal", :unstated, :deed(:goal)),
  phrase("@ 's equaliser|equalizer|opener|winner", :unstated, :deed(:goal)),
  phrase("goal|scored by @", :unstated, :deed(:goal)),
  phrase("@ 's *? own goal", :unstated, :deed(:own_goal)),
  phrase("own goal scored? by|from @", :unstated, :deed(:own_goal)),
]

const phrases: List<Phrase> = named_goals + [
  phrase("scores|scoring|scored|nets|netting|netted past? @?", :deed(:goal), :playing),
  phrase("to score", :deed(:goal)),
  phrase("equalises|equalizes|equalising|equalizing|equalised|equalized", :deed(:goal)),
  phrase("heads|fires|slots|taps|nods|volleys home", :deed(:goal)),
  phrase("converts|converting|converted a|the|his|her penalty", :deed(:goal)),
  phrase("opens|opening|opened the scoring", :deed(:goal)),
  phrase("celebrates|celebrating his|her *? {a_goal}", :deed(:goal)),
  phrase("for|to|up|assists @ to score", :unstated, :deed(:goal)),
  phrase("applauds|thanks|praises @ for scoring", :unstated, :deed(:goal)),
  phrase("makes it #", :deed(:goal)),
  phrase("to? score|scores|scoring|scored|nets an own goal", :deed(:own_goal)),
  phrase("booked|cautioned", :deed(:booking)),
  phrase("{shown} a|the? yellow card?", :deed(:booking)),
  phrase("books|cautions @", :unstated, :deed(:booking)),
  phrase("shows|gives @ a|the? yellow card?", :unstated, :deed(:booking)),
  phrase("yellow card to|for @", :unstated, :deed(:booking)),
  phrase("sent off", :deed(:dismissal)),
  phrase("{shown} a|the? straight? red card?", :deed(:dismissal)),
  phrase("{shown} a|his|her? second yellow card?", :deed(:dismissal)),
  phrase("sends off @", :unstated, :deed(:dismissal)),
  phrase("sends @ off", :unstated, :deed(:dismissal)),
  phrase("shows|gives @ a|the? straight? red card?", :unstated, :deed(:dismissal)),
  phrase("red card to|for @", :unstated, :deed(:dismissal)),
  phrase("to? replace|replaces|replacing|replaced @", :deed(:coming_on), :deed(:going_off)),
  phrase("replace|replaces|replacing|replaced @ with", :unstated, :deed(:going_off)),
  phrase("comes|come|coming|came|brought|subbed|substituted on", :deed(:coming_on)),
  phrase(
    "comes|coming|came|brought|subbed|substituted on for @",
    :deed(:coming_on),
    :deed(:going_off),
  ),
  phrase("substituted|subbed|replaced|withdrawn", :deed(:going_off)),
  phrase("comes|coming|came|taken off", :deed(:going_off)),
  phrase("substituted|subbed|replaced off? by|with @", :deed(:going_off), :deed(:coming_on)),
  phrase("makes|making|made way for @", :deed(:going_off), :deed(:coming_on)),
  phrase("shoots|shooting|dribbles|dribbling past? @?", :playing, :playing),
  phrase("tackles|tackling|fouls|fouling|saves from? @?", :playing, :playing),
  phrase("challenges|blocks|chases|outjumps|denies @", :playing, :playing),
  phrase("stop|stops|denies|prevents @ from? scoring", :playing, :playing),
  phrase("tackled|fouled|challenged|chased|marked|denied by @", :playing, :playing),
  phrase("tackled|fouled", :playing),
  phrase(
    "{duels}|jumps|jump|challenges|challenge for the|a ball|header with? @?",
    :playing,
    :playing,
  ),
  phrase(
    "{duels}|challenges|challenge for possession of? the? ball? with|against? @?",
    :playing,
    :playing,
  ),
  phrase("goes|go|going up? for a|the header with|against? @?", :playing, :playing),
  phrase("{duels} with @", :playing, :playing),
  phrase("holds|hold|holding off @", :playing, :playing),
  phrase("held off by @", :playing, :playing),
  phrase("put? under pressure from|by @", :playing, :playing),
  phrase("attempts|attempt|attempting a shot past? @?", :playing, :playing),
  phrase("on the ball", :playing),
  phrase("in action with|against? @?", :playing, :playing),
  phrase("runs with the ball", :playing),
  phrase(
    "heads|kicks|passes|crosses|controls|clears|wins|shields the ball past? @?",
    :playing,
    :playing,
  ),
  phrase("punches|catches|strikes|chases the ball", :playing),
  phrase("heads|fires|volleys wide|clear", :playing),
  phrase("takes|makes|misses a|the corner|penalty|shot|save|tackle|throw|free", :playing),
  phrase("on|from|in the *? *? {away_from_play}", :off_field),
  phrase("{on_touchline} by|near|beside|in front? of? the *? *? {away_from_play}", :off_field),
  phrase(on_touchline, :touchline),
  phrase("warms|warm|warming up", :off_field),
  phrase("stretchered|carried|helped off", :off_field),
  // These only look like one of the phrases above.
  phrase("comes|coming|came off the|his|her|second bench|line|best", :unstated),
  phrase("comes|come|coming|came on to the", :unstated),
  phrase("comes|coming|came off worse|worst", :unstated),
  phrase("comes|coming|came|taken off for treatment", :unstated),
  phrase("taken off the ball", :unstated),
  phrase("sent off balance", :unstated),
  phrase("substituted|subbed for|in|into|onto", :unstated),
  phrase("substituted|subbed on the|{a_weekday}", :unstated),
  phrase("close to scoring", :unstated),
  phrase("from scoring", :unstated),
  phrase("scoring chance|opportunity|position", :unstated),
  phrase("scores of", :unstated),
  phrase("scored by", :unstated),
  phrase("the nets|scores|scoring", :unstated),
]

const vocabulary: Set<Text> = Set.of(phrases.flat_map(each_phrase => each_phrase.pattern.words()))

pub fn has_word(key: Str) -> Bool { vocabulary.has(key) }

// After any phrase for scoring, these make it an own goal.
const own_goal_endings = Patterns([
  "own goal",
  "with? a|an|the|his|her *? own goal",
  "in|into|past? his|her own net|goal|goalkeeper|keeper",
])

// The subject's role, for a match of this phrase that ends at this index.
pub fn Phrase.subject_role(self, parts: [Part], end: Int) -> Role {
  is_own_goal = @subject is :deed(:goal) and own_goal_endings.starts_at(parts, end)
  if is_own_goal { :deed(:own_goal) } else { @subject }
}

pub fn find(parts: [Part], at: Int) -> (read Phrase, Match)? { longest_of(phrases, parts, at) }

// Whether a phrase starts at this index that gives its subject a goal or an own goal.
pub fn is_scoring_at(parts: [Part], at: Int) -> Bool {
  find(parts, at) is some((found, _)) and found.subject is :deed(:goal | :own_goal)
}

// Whether the phrase at this index is "on the ball" or "under pressure", which have no verb.
pub fn is_verbless_at(parts: [Part], at: Int) -> Bool { is_word_at(parts, at, ["on", "under"]) }

pub fn find_named_goal(parts: [Part], at: Int) -> (read Phrase, Match)? {
  longest_of(named_goals, parts, at)
}

// The first of the longest phrases that start at this index.
fn longest_of(choices: [Phrase], parts: [Part], at: Int) -> (read Phrase, Match)? {
  var best: (read Phrase, Match)? = none
  for each_phrase in choices {
    found = each_phrase.pattern.match_at(parts, at) else continue
    if best is some((_, longest)) and longest.end >= found.end { continue }
    best = (each_phrase, found)
  }

  best
}
