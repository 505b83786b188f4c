// Finds the verb of a team's result, which may be far from its score, as in "Harbour won Saturday's
// final 3-1". Throughout, `verb` and `at` are the indexes of the verb and the score.
part of stated_scores

data TeamResult { verb: Int, leader: Side? }

const contests = [
  "match", "game", "final", "derby", "tie", "contest", "encounter", "clash", "fixture", "thriller",
  "cup", "trophy",
]

const parts_of_play = [
  "corner", "penalty", "kick", "throw", "toss", "ball", "possession", "header", "player", "captain",
  "keeper", "goalkeeper", "lead", "advantage", "half", "period", "minutes", "level", "ahead",
  "blood",
]

const a_contest = contests.join("|")
const in_a_half = "in the first|second|opening half|period"

// These only seem to start another clause.
const run_ons = Patterns(["that {a_contest}", "and * {a_contest}", "after extra time"])

// A score in one of these is a moment's, a lead, a goal's or a half's, or another team's result.
const not_results = Patterns([
  "at|for|from|to #",
  "the score|scores|scoreline #",
  "level|tied|locked|poised|still #",
  "# up|ahead|down|behind",
  "# first|second? half|home|away? lead|advantage|deficit|cushion",
  "up|ahead|down|leading|trailing by? #",
  "& behind #",
  "# goal|opener|equaliser|equalizer",
  "to score|equalise|equalize|level|tie the? *? #",
  "won|lost|drew {in_a_half} *? &? #",
  "& {in_a_half} #",
  "# {in_a_half}",
  "# before the? break|interval|half|halftime",
  "& 's *? # win|victory",
  "won # by the? &",
  "won #? by the hosts|visitors #?",
])

// These only look like a margin, or like the score's own verb.
const lookalikes = Patterns([
  "# behind closed",
  "# ahead of",
  "man|goal|goals down #",
  "high|low|free|top|league scoring|leading &? #",
  "by beating the? & #",
])

const half_opening = Pattern(in_a_half)
const defeated_where = Pattern("defeated again? by|in|at|on")

// What was won, beaten, lost or drawn, without the owner in "won Long's farewell match".
fn object_of(sentence: [Part], verb: Int, at: Int) -> [Part] {
  rest = sentence[verb + 1..at]
  end = rest.find_where(part => part.is_one_of(result_prepositions) or part.key() == "of")
    else rest.size
  object = rest[..end]
  object[(object.find_last_where(part => part.key() == "'s") else -1) + 1..]
}

fn is_contest(part: Part) -> Bool { part.is_one_of(contests) }

fn names_match(object: [Part]) -> Bool {
  object.any(part => is_contest(part) or part is :team(_) or part.is_one_of(team_words))
}

// "Won a corner" and "lost Reed", but not "won a penalty-strewn tie".
fn is_part_of_play(object: [Part]) -> Bool {
  not names_match(object)
    and object.any(
      part => part.is_one_of(parts_of_play) or (part is :name(name) and not name.players.is_empty())
    )
}

fn reaches_far(part: Part) -> Bool {
  part.key() is some(key) and CueWord.from_name(key)?.reaches_far == true
}

// The verb whose clause has this as its first score.
fn verb_before(sentence: [Part], at: Int) -> Int? {
  verb = try sentence[..at].find_last_where(part => is_score(part) or reaches_far(part))
  if is_score(sentence[verb]) { return none }
  var end = clauses.end(sentence, verb)
  while run_ons.starts_at(sentence, end) { end = clauses.end(sentence, end + 1) }

  // "Harbour won, 3-1" and "Harbour won the final (3-1)"
  is_set_off = at == end + 1
    and is_comma(sentence[end])
    and (end == verb + 1 or names_match(object_of(sentence, verb, at)))
  if at < end or is_set_off { verb } else { none }
}

// "Rovers won the group with a 3-1 defeat"
fn is_against_noun(sentence: [Part], verb: Int, at: Int) -> Bool {
  words = (sentence[verb].key() else "", sentence.get(at + 1)?.key() else "")
  words is ("won", "defeat" | "loss") | ("lost", "win" | "victory" | "triumph")
}

// Whether the score is something else, as in "won a corner at 1-0" or "drew the first half 1-1".
fn is_other_score(sentence: [Part], verb: Int, at: Int) -> Bool {
  object = object_of(sentence, verb, at)
  is_in_half = half_opening.starts_at(sentence, 0)
    and not object.any(is_contest)
    and not sentence[..verb].any(is_score)
  if is_part_of_play(object) or is_in_half or is_set_at_half_time(sentence, at) { return true }
  if normal_time.is_in(sentence[clauses.start(sentence, verb)..at]) { return true }
  if is_against_noun(sentence, verb, at) { return true }
  if lookalikes.takes_in(sentence, at) { return false }
  nearest = nearest_cue(sentence, at)
  has_own_verb =
    nearest > verb and cue_word_at(sentence, nearest) is some(word) and word is not :at | :from
  has_own_verb or not_results.takes_in(sentence, at)
}

// "Rovers were defeated" or "Rovers defeated at home", but not "Harbour defeated in-form Rovers".
fn is_defeat(sentence: [Part], verb: Int, at: Int) -> Bool {
  has_word(sentence[verb_start(sentence, verb)..verb], passives)
    or verb + 1 == at
    or (defeated_where.match_at(sentence, verb) is some(found)
      and not is_word_at(sentence, found.end, ["form"]))
}

// If this score is what a team "won", "beat", "defeated", "lost" or "drew", who that puts ahead.
fn team_result(sentence: [Part], at: Int) -> TeamResult? {
  verb = try verb_before(sentence, at)
  subject = try subject_of(sentence, verb)
  if is_other_score(sentence, verb, at) { return none }
  :named(side) = subject else return TeamResult { verb, leader: none }
  word = cue_word_at(sentence, verb) else panic("a result's verb is a cue word")
  is_passive = word is :defeated and is_defeat(sentence, verb, at)
  TeamResult { verb, leader: if is_passive { side.other() } else { word.standing.leader(side) } }
}
