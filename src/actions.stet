// Works out what a sentence says each named player is doing. When in doubt it says nothing, since
// a wrong reading would put a correct caption on the editor's list.
import ./clauses
import ./english
import ./goal_clauses { GoalClause }
import ./mentions { Account, Activity, Mention, Timing }
import ./names { Part, has_word, is_word_at }
import ./occasions
import ./patterns { Pattern }
import ./phrases { Role }
import ./tense
import ./tie_breaks
import ./whereabouts { Whereabouts }

const openers = ["after", "before", "despite", "having", "being", "been"]

const doubts = [
  "not", "cannot", "cant", "fails", "failing", "failed", "tries", "trying", "attempts", "looks",
  "chance", "unable", "nearly", "almost", "without", "escapes", "avoids", "waits", "waiting",
  "prepares", "preparing", "about", "ready", "asks", "appeals", "calls", "way", "isnt", "wasnt",
  "doesnt", "tried", "attempt", "attempting", "attempted", "opportunity", "hopes", "hoping", "aims",
  "aiming", "avoid", "avoiding", "wants", "demands",
]

const participles = [
  "booked", "cautioned", "sent", "shown", "substituted", "subbed", "replaced", "replacing",
  "withdrawn", "brought",
]

// A name after one of these words isn't what its clause is about. The added ones place a second
// player in the picture, as in "Long stands behind Mori" and "Long hugs Silvera".
const before_other_players = english.prepositions[..]
  + ["of", "over", "behind", "near", "beside", "around", "hugs", "embraces"]

// In "Berg congratulates Silvera after scoring", it wasn't Berg who scored.
const handovers = ["congratulates", "congratulate", "consoles", "joins", "hugs", "embraces"]

// In "Silvera passes his coach as he watches from the bench", it may not be Silvera who watches.
const bystanders = [
  "coach", "manager", "boss", "assistant", "physio", "fan", "teammate", "substitute",
]

// In "Silvera watches his teammates battle for the ball", it isn't Silvera who battles.
const other_doers = [
  "teammate", "teammates", "player", "players", "goalkeeper", "keeper", "defender", "midfielder",
  "striker", "substitute", "substitutes",
]

// What follows one of these is someone else's play, as in "watches his side come under pressure".
const seeing_verbs = ["watches", "watch", "watching", "sees"]

const and_the_ball = Pattern("and the? ball|it")

const celebrations = english.celebrating[..] + ["congratulates", "congratulate", "congratulated"]

const no_goal = Pattern("disallowed|offside|ruled|chalked|overturned|annulled")

// Reads one sentence from left to right. Mentions and subjects are indexes of its parts.
type Reader {
  parts: [Part],
  is_goal_disallowed: Bool,
  is_celebration: Bool,
  goal_clauses: List<GoalClause>,
  accounts: Map<Int, Account>,
  subjects: List<Int> = [],
  timing: Timing = :live,  // of the current clause
}

// Whether a sentence such as "The goal was ruled out" speaks for its whole caption.
pub fn disallows_goal(sentence: [Part]) -> Bool {
  no_goal.is_in(sentence) and has_word(sentence, ["goal", "it"])
}

// Whether what a sentence says of goals that aren't pictured is held against the record.
pub fn checks_other_goals(sentence: [Part], is_goal_disallowed: Bool) -> Bool {
  not (is_goal_disallowed
    or no_goal.is_in(sentence)
    or is_off_the_record(sentence)
    or occasions.mentions_first_leg(sentence))
}

fn is_off_the_record(sentence: [Part]) -> Bool {
  occasions.is_another_match(sentence) or occasions.is_outside_play(sentence)
}

pub fn read(sentence: [Part], is_goal_disallowed: Bool = false) -> List<Mention> {
  var reader = Reader {
    parts: sentence,
    is_goal_disallowed: is_goal_disallowed or no_goal.is_in(sentence),
    goal_clauses: goal_clauses.find(sentence),
    accounts: Map(),
    is_celebration: has_word(sentence, celebrations),
  }

  is_elsewhere = is_off_the_record(sentence)
  for at, part in sentence {
    :name(name) = part else continue
    reader.accounts[at] = Account(name)
  }

  var at = 0
  while at < sentence.size and not is_elsewhere { at = reader.step(at) }
  reader.accounts.map((_, account) => account.mention)
}

// Reads whatever starts at this index, and returns the index after it.
fn Reader.step(edit self, at: Int) -> Int {
  if @subjects_whereabouts(at) is some(stated) {
    for subject in copy @subjects { @accounts[subject].place(stated) }
  }

  if phrases.find(@parts, at) is some((phrase, found)) {
    role = phrase.subject_role(@parts, found.end)
    is_goal = role is :deed(:goal) or phrase.named is :deed(:goal)
    if is_goal and tie_breaks.is_shoot_out_kick(@parts, at, found.end) { return found.end }

    // "Berg and Mori celebrate after scoring" doesn't say that both scored.
    is_shared_goal = @subjects.size > 1 and role is :deed(:goal | :own_goal)
    if @goal_clause_at(at) is some(clause) {
      // It's as late as the goal's own clause, in "after Okafor's goal, which makes it 2-1".
      @timing =
        timing_after(@parts.get(clauses.start(@parts, clause.goal.name_at) - 1)?.key() else "")
      @assign(clause.goal.name_at, :deed(clause.goal.deed), at, found.end)
    } else if role is :off_field | :touchline or not (is_shared_goal or @has_other_doer(at)) {
      for subject in copy @subjects { @assign(subject, role, at, found.end) }
    }

    if @subject_after_opening(at) is some(subject) { @note_deed(subject, role, at) }
    if found.name is some(named) { @assign(named, phrase.named, at, found.end) }
    return found.end
  }

  match @parts[at] {
    :name(_) => @note_name(at)
    :team(_) => if @follows_and(at) { @subjects.clear() }
    :token(:comma) if is_word_at(@parts, at + 1, participles) => return @skip_aside(at + 1)
    :token(:comma) => @timing = :live
    :token(:pause) => @start_clause(at)
    :token(:word(word)) if word.key is "who" | "whose" => return @skip_aside(at)
    part if part.is_one_of(english.conjunctions) => @start_clause(at)
    part if part.is_one_of(handovers) => @subjects.clear()
    else => {}
  }

  at + 1
}

fn Reader.goal_clause_at(self, at: Int) -> GoalClause? {
  @goal_clauses.first_where(clause => clause.verb == at)
}

// Who a phrase at this index is about, if it opens the sentence, as in "After scoring, Silvera".
fn Reader.subject_after_opening(self, at: Int) -> Int? {
  if not @parts[..at].all(part => part.is_one_of(openers)) { return none }
  subject = @end_of_aside(at) + 1
  if @accounts.has(subject) { subject } else { none }
}

// Where a phrase at this index puts the subjects, if it's said of them and of the picture.
fn Reader.subjects_whereabouts(self, at: Int) -> Whereabouts? {
  subject = try @subjects.last()
  stated = try whereabouts.stated_at(@parts, at)
  is_theirs =
    whereabouts.is_own_verb(@lead_up_to(at)) and not has_word(@parts[subject..at], bystanders)
  if is_theirs and @timing is :live { stated } else { none }
}

// The index after the last subject, and after "the striker" if that follows it and comes before
// `at`.
fn Reader.end_of_subjects(self, at: Int) -> Int? {
  end = (try @subjects.last()) + 1
  end + names.epithet_size(@parts[end..at])
}

// What stands between the subjects and a verb at this index, in its clause and past any aside.
fn Reader.lead_up_to(self, at: Int) -> [Part] {
  var start = @end_of_subjects(at) else at
  if @parts[start] is :token(:comma) and @end_of_aside(start + 1) < at {
    start = @end_of_aside(start + 1)
  }

  between = @parts[start..at]
  between[(between.find_last_where(part => part.is_one_of(english.conjunctions)) else -1) + 1..]
}

// Whether the verb at this index belongs to someone who stands between it and the subjects.
fn Reader.has_other_doer(self, at: Int) -> Bool {
  between = @lead_up_to(at)
  if whereabouts.is_own_verb(between) { return false }

  // "Signs his name on the ball", and "watches his side come under pressure from Reed"
  if is_word_at(@parts, at, ["on"]) { return true }
  if @is_verbless(at) and has_word(between, seeing_verbs) { return true }

  // "Beats the goalkeeper to score"
  if is_word_at(@parts, at, ["to"]) { return false }
  doer = between.find_last_where(part => not part.is_one_of(["is", "are", "being", "to", "be"]))
    else return false
  if and_the_ball.is_in(between.last_items(3)) { return true }
  if between[doer] is :token(_) { return between[doer].is_one_of(other_doers) }

  // After a name, it's the subject who "scores", but not who's "scoring" or "to be sent off".
  next = @parts[at - between.size + doer + 1].key() else ""
  next.ends_with("ing") or next is "to" | "under"
}

// Whether the phrase at this index is "on the ball" or "under pressure", which have no verb.
fn Reader.is_verbless(self, at: Int) -> Bool { is_word_at(@parts, at, ["on", "under"]) }

// Skips "who scored the opener," or "booked in the first half,", which aren't about the picture.
fn Reader.skip_aside(edit self, at: Int) -> Int {
  end = @end_of_aside(at)
  subject = @parts[..at].find_last_where(part => part is :name(_))
  var read_to = at
  for start in at..end {
    if @goal_clause_at(start) is not none { continue }
    (phrase, found) = phrases.find(@parts, start) else continue
    if phrase.subject is :deed(_) and subject is some(told_of) {
      @accounts[told_of].note_aside_on_deed()
    }

    // "Scoring" is no goal if it's the end of "close to scoring".
    if start < read_to { continue }
    read_to = found.end
    if subject is some(told_of) { @note_deed(told_of, phrase.subject, start) }
    if found.name is some(named) { @note_deed(named, phrase.named, start) }
  }

  end
}

fn Reader.end_of_aside(self, at: Int) -> Int {
  at + (@parts[at..].find_where(part => part is :token(:comma)) else (@parts.size - at))
}

fn Reader.follows_and(self, at: Int) -> Bool {
  @parts.get(at - 1) is some(:token(:comma)) or is_word_at(@parts, at - 1, ["and"])
}

table timing_after(conjunction: Str) -> Timing {
  "after" or "following" => :aftermath
  "before" or "until"    => :recalled
  else                   => :live
}

fn Reader.start_clause(edit self, at: Int) {
  @timing = timing_after(@parts[at].key() else "")

  // The subject carries on in "after scoring", and in "as he scores" if "he" can only be them.
  next = @parts.get(at + 1)?.key() else ""
  last_name = @parts[..at].find_last_where(part => part is :name(_))
  carries_on = next.ends_with("ing") or (next is "he" | "she" and last_name == @subjects.last())
  if not carries_on { @subjects.clear() }
}

fn Reader.note_name(edit self, at: Int) {
  if is_word_at(@parts, at + 1, ["'s"]) { return }
  if is_word_at(@parts, at - 1, before_other_players) { return }
  previous = if @follows_and(at) { at - 2 } else { at - 1 }
  has_own_verb = phrases.find(@parts, at + 1) is not none and not is_word_at(@parts, at + 1, ["to"])
    or is_word_at(@parts, at + 1, ["is", "was", "being"])

  // An unknown name that opens a sentence and does nothing is likely a place, as in a dateline.
  if @subjects is [first] and @accounts[first].is_idle_stranger() {
    if not is_word_at(@parts, at - 1, ["and"]) and (previous == first or @follows_and(at)) {
      @subjects.clear()
    }
  }

  if @subjects.is_empty() or @end_of_subjects(at) == previous + 1 {
    @subjects.push(at)
  } else if has_own_verb {
    @subjects = [at]
  }
}

fn Reader.timing_of(self, role: Role, at: Int, end: Int) -> Timing {
  if @timing is :aftermath {
    is_celebrated = role is :deed(:goal) and @is_celebration
    return if is_celebrated { :live } else { :aftermath }
  }

  is_past = tense.is_past_action(@parts, at, end)
    or (role is :playing
      and @is_verbless(at)
      and tense.is_past_beside(@lead_up_to(at), @parts[end..]))
  if is_past { :recalled } else { @timing }
}

// Notes a goal, a card or a substitution from the phrase at this index, unless it didn't happen.
fn Reader.note_deed(edit self, mention: Int, role: Role, at: Int) {
  :deed(deed) = role else return
  if clauses.is_preceded_by(@parts, at, doubts)
      or (deed is :goal | :own_goal and @is_goal_disallowed) {
    return
  }

  @accounts[mention].give_deed()
}

// Gives a mention the role from the phrase at `at..end`.
fn Reader.assign(edit self, mention: Int, role: Role, at: Int, end: Int) {
  @note_deed(mention, role, at)
  timing = @timing_of(role, at, end)
  if timing is not :live and occasions.mentions_first_leg(@parts) { return }

  // In "attempts a shot under pressure from Reed", the doubt is about the shot.
  is_doubted = if @is_verbless(at) {
    is_word_at(@parts, at - 1, doubts)
  } else {
    clauses.is_preceded_by(@parts, at, doubts)
  }

  activity: Activity = match role {
    :unstated => return
    :off_field | :touchline => :off_field
    :deed(:goal | :own_goal) if is_doubted or @is_goal_disallowed => if timing is :live {
      :playing
    } else {
      return
    }
    :deed(deed) if not is_doubted => :event(deed, timing)
    :playing if timing is :live and not is_doubted => :playing
    :deed(_) | :playing => return
  }

  if activity is :event(deed, :live | :aftermath)
      and deed is :going_off | :dismissal
      and (mention > at or whereabouts.may_be_own_verb(@lead_up_to(at))) {
    @accounts[mention].leave_by(deed)
  }

  @accounts[mention].add(role, activity, @is_celebration)
}
