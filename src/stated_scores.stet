// Reads the scores in a sentence, and which stage of the match each is said to be from.
import ./names { Part, is_word_at }
import ./occasions
import ./patterns { Pattern }
import ./record { Score, Side }

pub type Stage =
  | full_time   // "won 3-1"
  | half_time   // "1-1 at half-time"
  | after_goal  // "scores to make it 2-1"
  | current     // "Harbour lead 2-1"
  | unclear     // "(2-1)", which may be the current score or the final one
  | earlier     // "came from 1-0 down"

pub data StatedScore { first: Int, second: Int, stage: Stage, leader: Side? }

// Captions put the home team, the winner or their subject first, so either order will do.
pub fn StatedScore.fits(self, score: Score) -> Bool {
  claim result
    == (max(@first, @second) == max(score.home, score.away)
      and min(@first, @second) == min(score.home, score.away)
      and not (@leader == :home and score.home < score.away)
      and not (@leader == :away and score.away < score.home))

  same_goals =
    (@first, @second) == (score.home, score.away) or (@first, @second) == (score.away, score.home)
  same_goals and match @leader {
    some(:home) => score.home >= score.away
    some(:away) => score.away >= score.home
    none => true
  }
}

// These may stand between a score and the word that explains it, as in "gives his side a 2-1 lead".
const fillers = [
  "a", "an", "the", "it", "his", "her", "their", "side", "team", "them", "'s", "for", "hosts",
  "visitors",
]

const half_time = [
  "half time",
  "halftime|ht|interval",
  "the break",
  "first half ended|finished|ends",
].map(text => Pattern(text))

const full_time = ["final score", "full time", "fulltime|ft"].map(text => Pattern(text))

// A match may have gone on to extra time.
const normal_time =
  ["90|ninety minutes", "normal|regular time", "regulation"].map(text => Pattern(text))

const not_this_score =
  Pattern("aggregate|agg|penalties|pens|shootout|shoot|formation|series|winners|improved")

const roughly = Pattern("before|after|until|on")  // as in "1-0 just before half-time"
const looks_back = Pattern("after|despite|having")
const other_time = Pattern("who|whose|earlier|later")

table stage_by_cue(cue: Str) -> Stage {
  "won" or "win" or "wins" or "beat" or "beats" or "beating" or "defeated" => :full_time
  "lost" or "lose" or "drew" or "ended" or "finished" => :full_time
  "make" or "makes" or "making" or "give" or "gives" or "giving" => :after_goal
  "put" or "puts" or "putting" or "scores" or "scoring" => :after_goal
  "lead" or "leads" or "leading" or "trail" or "trails" or "trailing" or "at" => :current
  "led" or "trailed" or "made" or "gave" or "was" or "were" or "been" or "from" => :earlier
  else => :unclear
}

pub fn read(sentence: [Part]) -> List<StatedScore> {
  var scores = List<StatedScore>()
  if occasions.is_another_match(sentence) { return scores }
  for at, part in sentence {
    :token(:score(first, second)) = part else continue
    if not_this_score.is_in(near(sentence, at)) { continue }
    if sentence.get(at - 1)?.key() is some(key) and names.is_month(key) { continue }  // May 9-10
    cue = cue_before(sentence, at)
    stage = stage_of(sentence, cue, at)
    if stage is not :after_goal and occasions.mentions_first_leg(sentence) { continue }
    scores.push(StatedScore {
      first,
      second,
      stage,
      leader: leader_of(sentence, cue, at, first > second),
    })
  }

  scores
}

// The index of the word that leads up to this one, or -1.
fn cue_before(sentence: [Part], at: Int) -> Int {
  cue = sentence[..at].find_last_where(word => word is not :team(_) and not word.is_one_of(fillers))
    else return -1
  is_result = sentence[..cue + 1] is [.., verb, article, noun]
    and stage_by_cue(verb.key() else "") is :full_time
    and article.key() == "the"
    and noun.is_one_of(["match", "game"])
  if is_result { cue - 2 } else { cue }
}

// The parts within four of a score, short of any other score.
fn near(sentence: [Part], at: Int) -> [Part] {
  before = sentence[..at].last_items(4)
  after = sentence[at + 1..].first_items(4)
  start = at - before.size + (before.find_last_where(is_score) else -1) + 1
  end = at + 1 + (after.find_where(is_score) else after.size)
  sentence[start..end]
}

fn is_score(part: Part) -> Bool { part is :token(:score(_, _)) }
fn is_separator(part: Part) -> Bool { part is :token(:comma) or part.key() == "and" }

// The parts near a score that may name its stage. In "won 3-1, half-time 1-1", those beyond the
// comma are the other score's.
fn own_words(sentence: [Part], at: Int) -> [Part] {
  var start = 0, end = sentence.size
  if sentence[..at].any(is_score) and sentence[..at].find_last_where(is_separator) is some(found) {
    start = found + 1
  }

  if sentence[at + 1..].any(is_score) and sentence[at..].find_where(is_separator) is some(found) {
    end = at + found
  }

  near(sentence[start..end], at - start)
}

fn has_any(parts: [Part], patterns: [Pattern]) -> Bool {
  patterns.any(pattern => pattern.is_in(parts))
}

// `cue` is the index of the word that leads up to the score at `at`, or -1.
fn stage_of(sentence: [Part], cue: Int, at: Int) -> Stage {
  words = own_words(sentence, at)
  if has_any(words, normal_time) { return :earlier }
  if is_word_at(sentence, at + 1, ["win", "victory", "defeat", "loss", "draw", "triumph"]) {
    return :full_time
  }

  stage = stage_by_cue(sentence.get(cue)?.key() else "")
  if stage is :after_goal {
    return if other_time.is_in(sentence[..at]) { :earlier } else { stage }
  }

  if has_any(words, half_time) {
    // Nothing says which label is whose in "FT 3-1 HT 1-1".
    if has_any(words, full_time) { return :earlier }
    if not roughly.is_in(sentence[at..].first_items(3)) { return :half_time }
    if stage is not :full_time { return :earlier }
  }

  if stage is :full_time or has_any(words, full_time) { return :full_time }

  if looks_back.is_in(sentence[..at]) or other_time.is_in(sentence[..at]) { return :earlier }

  // won 3-1 (1-1)
  if sentence[..at] is [.., :token(:score(_, _)), :token(:comma)] { return :earlier }
  is_margin = is_word_at(sentence, at + 1, ["lead", "up", "ahead", "down", "behind"])
  if stage is :unclear and is_margin { :current } else { stage }
}

fn team_at(sentence: [Part], at: Int) -> Side? {
  if sentence.get(at) is some(:team(side)) { side } else { none }
}

// The team that the sentence puts ahead, if it says.
fn leader_of(sentence: [Part], cue: Int, at: Int, is_first_higher: Bool) -> Side? {
  if team_at(sentence, at - 1) is some(before) and team_at(sentence, at + 1) == before.other() {
    return if is_first_higher { before } else { before.other() }
  }

  if is_word_at(sentence, at + 1, ["by"]) { return none }  // Rovers defeated 3-1 by Harbour
  if team_at(sentence, cue - 1) is some(subject) {
    match sentence[cue].key() else "" {
      "won" | "win" | "wins" | "beat" | "beats" | "defeated" | "lead" | "leads" | "leading"
        | "led" => return subject
      "lost" | "lose" | "trail" | "trails" | "trailing" | "trailed" => return subject.other()
      else => {}
    }
  }

  if not is_word_at(sentence, at + 1, ["lead", "up", "ahead", "win", "victory"]) { return none }
  team_at(sentence, try sentence[..at].find_last_where(part => not part.is_one_of([
    "a", "an", "'s",
  ])))
}
