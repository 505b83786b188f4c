// Works out which stage of the match a score is said to be from. Throughout, `at` is the score's
// index, and `cue` is that of the word that leads up to it, or -1.
part of stated_scores

const half_time_labels = ["half time", "halftime|ht", "the break|interval"]
const full_time_labels = ["full time", "fulltime|ft"]

const half_time = Patterns(half_time_labels[..] + ["interval", "first half ended|finished|ends"])

const full_time = Patterns(full_time_labels[..] + ["final score"])

// A match may have gone on to extra time.
const normal_time = Patterns(["90|ninety minutes", "normal|regular time", "regulation"])

const extra_time_break = Patterns(["% in|of extra time"], half_time_labels)

const at_half_time = Patterns(
  [
    "# {margins.join("|")}|{result_nouns.join("|")}? over|against|with|to? &? at the? %",
    "# draw against|with? &? at|in the? * *? at %",
    "at % after a # draw",
    "% score is|was|of? #",
    "first half ended|finished|ends in? a? #",
  ],
  half_time_labels,
)

const half_time_openings = Patterns(["at %"], half_time_labels)
const half_time_headings = Patterns(["at? %"], half_time_labels)
const half_time_with = Patterns(["at % with"], half_time_labels)

const just_before = [
  "before|near|nearing|approaching|towards the? %",
  "minute|minutes|seconds from the? %",
  "ahead|stroke of the? %",
  "close|prior to the? %",
]

const around_half_time =
  Patterns(just_before[..] + ["after|following|since|until the? %"], half_time_labels)

const before_full_time = Patterns(just_before, full_time_labels[..] + ["final whistle"])

// Most sentences name no such time, and this tells so quickly.
const label_endings = Pattern("time|halftime|ht|break|interval|fulltime|ft|whistle")

const roughly = Pattern("before|after|until|on")  // as in "1-0 on half-time"
const a_half_time = Pattern("with|by|from|to a half|halftime")
const looks_back = Pattern("after|despite|having")
fn is_separator(part: Part) -> Bool { part is :token(:comma) or part.key() == "and" }

// The start and end of what may name a score's stage. In "won 3-1, half-time 1-1", the parts beyond
// the comma are the other score's.
fn own_range(sentence: [Part], at: Int) -> (Int, Int) {
  var start = 0, end = sentence.size
  if sentence[..at].any(is_score) and sentence[..at].find_last_where(is_separator) is some(found) {
    start = found + 1
  }

  if sentence[at + 1..].any(is_score) and sentence[at..].find_where(is_separator) is some(found) {
    end = at + found
  }

  (start, end)
}

fn own_words(sentence: [Part], at: Int) -> [Part] {
  (start, end) = own_range(sentence, at)
  near(sentence[start..end], at - start)
}

fn is_comma(part: Part) -> Bool { part is :token(:comma) }
fn is_mark(part: Part) -> Bool { part is :token(:comma | :pause) }

// Whether the part at this index is about a player, as in "Kamara, booked before the break, shoots
// at 2-1".
fn is_in_aside(sentence: [Part], index: Int, at: Int) -> Bool {
  comma = sentence[..index].find_last_where(is_comma) else return false
  sentence.get(comma - 1) is some(:name(_)) and index < at and sentence[index..at].any(is_comma)
}

// Whether one of these times is said of the score, from however far away.
fn is_timed(sentence: [Part], at: Int, times: Patterns) -> Bool {
  if not label_endings.is_in(sentence) { return false }
  (start, end) = own_range(sentence, at)
  any index in start..end {
    times.starts_at(sentence, index) and not is_in_aside(sentence, index, at)
  }
}

// Whether the score's clause has already said that it's half-time, as "At half-time, the teams go
// in with a 1-1 draw" and "They go in at half-time with Harbour 1-0 up" have.
fn is_set_at_half_time(sentence: [Part], at: Int) -> Bool {
  start = clauses.start(sentence, at)
  clause = sentence[start..at]
  if clause.any(is_score) { return false }
  if half_time_openings.starts_at(clause, 0) { return true }
  if half_time_with.is_in(clause) { return true }
  if start == 0 or not is_mark(sentence[start - 1]) { return false }
  before = sentence[(sentence[..start - 1].find_last_where(is_mark) else -1) + 1..start - 1]
  half_time_headings.covers(before)
}

// The stage of "a 3-1 win" or "a 1-1 draw".
fn stage_of_result(sentence: [Part], cue: Int, at: Int) -> Stage {
  if not is_word_at(sentence, at + 1, ["draw"]) or not is_set_at_half_time(sentence, at) {
    return :full_time
  }

  // "At half-time, Long rests in the 2-2 draw" may be either.
  if is_word_at(sentence, cue, ["in", "during"]) { :earlier } else { :half_time }
}

fn stage_of(sentence: [Part], cue: Cue, at: Int) -> Stage {
  words = own_words(sentence, at)
  if normal_time.is_in(words) { return :earlier }
  is_result = is_named_result(sentence, at)
  stage = cue.stage
  if stage is :after_goal { return stage }

  is_in_extra_time = is_timed(sentence, at, extra_time_break)
  at_break: Stage = if is_in_extra_time { :earlier } else { :half_time }
  if at_half_time.takes_in(sentence, at) { return at_break }
  if is_result { return stage_of_result(sentence, cue.at, at) }
  if stage is not :full_time and not is_word_at(sentence, cue.at, ["from"]) {
    if is_set_at_half_time(sentence, at) { return at_break }
  }

  is_around_break = is_in_extra_time or is_timed(sentence, at, around_half_time)
  if half_time.is_in(words) {
    // Nothing says which label is whose in "FT 3-1 HT 1-1".
    if full_time.is_in(words) { return :earlier }
    is_rough = is_around_break or roughly.is_in(sentence[at..].first_items(3))
    if stage is not :full_time {
      return if is_rough { :earlier } else { :half_time }
    }

    // In "Level at halftime, Harbour won 3-1", the label is another clause's, and in "won with a
    // half-time switch 3-1" it's another noun's.
    clause = sentence[clauses.start(sentence, at)..clauses.end(sentence, at)]
    is_own_label = half_time.is_in(clause) and not a_half_time.is_in(clause)
    if not is_rough and is_own_label { return :half_time }
  }

  if stage is :full_time { return stage }
  if is_timed(sentence, at, before_full_time) { return :earlier }
  if full_time.is_in(words) { return :full_time }
  if is_around_break or looks_back.is_in(sentence[..at]) or other_time.is_in(sentence[..at]) {
    return :earlier
  }

  // won 3-1 (1-1)
  if sentence[..at] is [.., :token(:score(_, _)), :token(:comma)] { :earlier } else { stage }
}
