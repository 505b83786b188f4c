// Works out which stage of the match a score is from, by weighing its cue against any time that
// the sentence names. Throughout, `at` is the score's index.
part of stated_scores

const half_time_labels = ["half time", "halftime|ht", "the break|interval"]
const full_time_labels = ["full time", "fulltime|ft"]

const half_time = Patterns(half_time_labels[..] + ["interval", "first half ended|finished|ends"])

const full_time = Patterns(full_time_labels[..] + ["final score"])

const normal_time = Patterns(["90|ninety minutes", "normal|regular time", "regulation"])

const extra_time_break = Patterns(["% in|of extra time"], half_time_labels)

const at_half_time = Patterns(
  [
    "# {margins.join("|")}|{result_nouns.join("|")}? over|against|with|to? &? at the? %",
    "# draw against|with? &? at|in the? * *? at %",
    "at % after a # draw",
    "% score is|was|of? #",
    "first half ended|finished|ends in? a? #",
  ],
  half_time_labels,
)

const half_time_openings = Patterns(["at %"], half_time_labels)
const half_time_headings = Patterns(["at? %"], half_time_labels)
const half_time_with = Patterns(["at % with"], half_time_labels)

const just_before = [
  "before|near|nearing|approaching|towards the? %",
  "minute|minutes|seconds from the? %",
  "ahead|stroke of the? %",
  "close|prior to the? %",
]

const around_half_time =
  Patterns(just_before[..] + ["after|following|since|until the? %"], half_time_labels)

const before_full_time = Patterns(just_before, full_time_labels[..] + ["final whistle"])

// Most sentences name no such time, and this tells so quickly.
const label_endings = Pattern("time|halftime|ht|break|interval|fulltime|ft|whistle")

const roughly = Pattern("before|after|until|on")  // as in "1-0 on half-time"
const a_half_time = Pattern("with|by|from|to a half|halftime")
const looks_back = Pattern("after|despite|having")
fn is_separator(part: Part) -> Bool { part is :token(:comma) or part.key() == "and" }

// The start and end of what may name a score's stage. In "won 3-1, half-time 1-1", the parts beyond
// the comma are the other score's.
fn own_range(sentence: [Part], at: Int) -> (Int, Int) {
  var start = 0, end = sentence.size
  if sentence[..at].any(is_score) and sentence[..at].find_last_where(is_separator) is some(found) {
    start = found + 1
  }

  if sentence[at + 1..].any(is_score) and sentence[at..].find_where(is_separator) is some(found) {
    end = at + found
  }

  (start, end)
}

fn own_words(sentence: [Part], at: Int) -> [Part] {
  (start, end) = own_range(sentence, at)
  near(sentence[start..end], at - start)
}

fn is_comma(part: Part) -> Bool { part is :token(:comma) }
fn is_mark(part: Part) -> Bool { part is :token(:comma | :pause) }

// Whether the part at this index is about a player, as in "Kamara, booked before the break, shoots
// at 2-1".
fn is_in_aside(sentence: [Part], index: Int, at: Int) -> Bool {
  comma = sentence[..index].find_last_where(is_comma) else return false
  sentence.get(comma - 1) is some(:name(_)) and index < at and sentence[index..at].any(is_comma)
}

// Whether one of these times is said of the score, from however far away.
fn is_timed(sentence: [Part], at: Int, times: Patterns) -> Bool {
  if not label_endings.is_in(sentence) { return false }
  (start, end) = own_range(sentence, at)
  any index in start..end {
    times.starts_at(sentence, index) and not is_in_aside(sentence, index, at)
  }
}

// Whether the score's clause has already said that it's half-time, as "At half-time, the teams go
// in with a 1-1 draw" and "They go in at half-time with Harbour 1-0 up" have.
fn is_set_at_half_time(sentence: [Part], at: Int) -> Bool {
  start = clauses.start(sentence, at)
  clause = sentence[start..at]
  if clause.any(is_score) { return false }
  if half_time_openings.starts_at(clause, 0) { return true }
  if half_time_with.is_in(clause) { return true }
  if start == 0 or not is_mark(sentence[start - 1]) { return false }
  before = sentence[(sentence[..start - 1].find_last_where(is_mark) else -1) + 1..start - 1]
  half_time_headings.covers(before)
}

// The record has no score for half-time in extra time, so that may be any that the match had.
fn stage_at_break(sentence: [Part], at: Int) -> Stage {
  if is_timed(sentence, at, extra_time_break) { :earlier } else { :half_time }
}

fn is_around_break(sentence: [Part], at: Int) -> Bool {
  is_timed(sentence, at, extra_time_break) or is_timed(sentence, at, around_half_time)
}

// Whether a half-time label near the score gives its time only roughly.
fn is_rough(sentence: [Part], at: Int) -> Bool {
  is_around_break(sentence, at) or roughly.is_in(sentence[at..].first_items(3))
}

// "A 3-1 win" is the result wherever it's said, but the teams also go in at half-time with a draw.
fn stage_of_result_noun(sentence: [Part], cue: Cue, at: Int) -> Stage {
  if not is_word_at(sentence, at + 1, ["draw"]) or not is_set_at_half_time(sentence, at) {
    return :full_time
  }

  // "At half-time, Long rests in the 2-2 draw" may be either.
  if is_word_at(sentence, cue.at, ["in", "during"]) { :earlier } else { :half_time }
}

// "Harbour won 3-1" is the result, unless a half-time label is the score's own.
fn stage_of_result_verb(sentence: [Part], at: Int) -> Stage {
  words = own_words(sentence, at)
  if not half_time.is_in(words) { return :full_time }
  if full_time.is_in(words) { return :earlier }  // Nothing says which label is whose.

  // In "Level at halftime, Harbour won 3-1", the label is another clause's, and in "won with a
  // half-time switch 3-1" it's another noun's.
  clause = sentence[clauses.start(sentence, at)..clauses.end(sentence, at)]
  is_own_label = half_time.is_in(clause) and not a_half_time.is_in(clause)
  if is_own_label and not is_rough(sentence, at) { :half_time } else { :full_time }
}

// "Harbour lead 2-1" goes by any time that's named, from the most exact to the least.
fn stage_of_running_score(sentence: [Part], cue: Cue, at: Int) -> Stage {
  // "At half-time, Rovers are back from 1-0 down" isn't the score at the break.
  if not is_word_at(sentence, cue.at, ["from"]) and is_set_at_half_time(sentence, at) {
    return stage_at_break(sentence, at)
  }

  // Nothing says which label is whose in "FT 3-1 HT 1-1".
  words = own_words(sentence, at)
  if half_time.is_in(words) {
    return if full_time.is_in(words) or is_rough(sentence, at) { :earlier } else { :half_time }
  }

  // "Just before full time" has the label in it, so it has to be tried first.
  if is_timed(sentence, at, before_full_time) { return :earlier }
  if full_time.is_in(words) { return :full_time }

  before = sentence[..at]
  is_from_another_moment = is_around_break(sentence, at)
    or looks_back.is_in(before)
    or other_time.is_in(before)
    or before is [.., :token(:score(_, _)), :token(:comma)]  // won 3-1 (1-1)
  if is_from_another_moment { :earlier } else { cue.stage }
}

// Each rule here overrules those below it.
fn stage_of(sentence: [Part], cue: Cue, at: Int) -> Stage {
  // Extra time may have followed, so even "ended 1-1 after 90 minutes" needn't be the result.
  if normal_time.is_in(own_words(sentence, at)) { return :earlier }

  // A goal's score is the one that it made, even "at half-time" or "just before full time".
  if cue.stage is :after_goal { return :after_goal }

  // "A 1-0 win at half-time" is the half-time score, though it's worded as a result.
  if at_half_time.takes_in(sentence, at) { return stage_at_break(sentence, at) }

  // Any other time counts for less the more surely the score is a result.
  if is_named_result(sentence, at) { return stage_of_result_noun(sentence, cue, at) }
  if cue.stage is :full_time { return stage_of_result_verb(sentence, at) }
  stage_of_running_score(sentence, cue, at)
}
