// Works out what a sentence says each named player is doing. When in doubt it says nothing, since
// a wrong reading would put a correct caption on the editor's list.
import ./asides
import ./clauses
import ./english
import ./goal_clauses { GoalClause }
import ./mentions { Account, Activity, Mention, Timing }
import ./names { Part, has_word, is_word_at }
import ./occasions
import ./patterns { Pattern }
import ./phrases { Role }
import ./subjects { Subjects }
import ./tense
import ./tie_breaks
import ./whereabouts

const doubts = [
  "not", "cannot", "cant", "fails", "failing", "failed", "tries", "trying", "attempts", "looks",
  "chance", "unable", "nearly", "almost", "without", "escapes", "avoids", "waits", "waiting",
  "prepares", "preparing", "about", "ready", "asks", "appeals", "calls", "way", "isnt", "wasnt",
  "doesnt", "tried", "attempt", "attempting", "attempted", "opportunity", "hopes", "hoping", "aims",
  "aiming", "avoid", "avoiding", "wants", "demands",
]

const celebrations = english.celebrating[..] + ["congratulates", "congratulate", "congratulated"]

const no_goal = Pattern("disallowed|offside|ruled|chalked|overturned|annulled")

// Reads one sentence from left to right. Mentions and subjects are indexes of its parts.
type Reader {
  parts: [Part],
  is_goal_disallowed: Bool,
  is_celebration: Bool,
  goal_clauses: List<GoalClause>,
  accounts: Map<Int, Account>,
  subjects: Subjects,
  timing: Timing = :live,  // of the current clause
}

// Whether a sentence such as "The goal was ruled out" speaks for its whole caption.
pub fn disallows_goal(sentence: [Part]) -> Bool {
  no_goal.is_in(sentence) and has_word(sentence, ["goal", "it"])
}

// Whether what a sentence says of goals that aren't pictured is held against the record.
pub fn checks_other_goals(sentence: [Part], is_goal_disallowed: Bool) -> Bool {
  not (is_goal_disallowed
    or no_goal.is_in(sentence)
    or is_off_the_record(sentence)
    or occasions.mentions_first_leg(sentence))
}

fn is_off_the_record(sentence: [Part]) -> Bool {
  occasions.is_another_match(sentence) or occasions.is_outside_play(sentence)
}

pub fn read(sentence: [Part], is_goal_disallowed: Bool = false) -> List<Mention> {
  var reader = Reader {
    parts: sentence,
    is_goal_disallowed: is_goal_disallowed or no_goal.is_in(sentence),
    goal_clauses: goal_clauses.find(sentence),
    accounts: Map(),
    subjects: Subjects(sentence),
    is_celebration: has_word(sentence, celebrations),
  }

  is_elsewhere = is_off_the_record(sentence)
  for at, part in sentence {
    :name(name) = part else continue
    reader.accounts[at] = Account(name)
  }

  var at = 0
  while at < sentence.size and not is_elsewhere { at = reader.step(at) }
  reader.accounts.map((_, account) => account.mention)
}

// Reads whatever starts at this index, and returns the index after it.
fn Reader.step(edit self, at: Int) -> Int {
  if @timing is :live and @subjects.whereabouts_at(at) is some(stated) {
    for subject in copy @subjects.names { @accounts[subject].place(stated) }
  }

  if phrases.find(@parts, at) is some((phrase, found)) {
    role = phrase.subject_role(@parts, found.end)
    is_goal = role is :deed(:goal) or phrase.named is :deed(:goal)
    if is_goal and tie_breaks.is_shoot_out_kick(@parts, at, found.end) { return found.end }

    // "Berg and Mori celebrate after scoring" doesn't say that both scored.
    is_shared_goal = @subjects.names.size > 1 and role is :deed(:goal | :own_goal)
    if @goal_clause_at(at) is some(clause) {
      // It's as late as the goal's own clause, in "after Okafor's goal, which makes it 2-1".
      @timing =
        timing_after(@parts.get(clauses.start(@parts, clause.goal.name_at) - 1)?.key() else "")
      @assign(clause.goal.name_at, :deed(clause.goal.deed), at, found.end)
    } else if role is :off_field | :touchline
        or not (is_shared_goal or @subjects.has_other_doer(at)) {
      for subject in copy @subjects.names { @assign(subject, role, at, found.end) }
    }

    if asides.name_after_opening(@parts, at) is some(subject) { @note_deed(subject, role, at) }
    if found.name is some(named) { @assign(named, phrase.named, at, found.end) }
    return found.end
  }

  if asides.start(@parts, at) is some(first) { return @skip_aside(first) }
  part = @parts[at]
  if part is :token(:comma | :pause) or part.is_one_of(english.conjunctions) {
    @timing = timing_after(part.key() else "")
  }

  @subjects.pass(at, @subjects.names is [only] and @accounts[only].is_idle_stranger())
  at + 1
}

fn Reader.goal_clause_at(self, at: Int) -> GoalClause? {
  @goal_clauses.first_where(clause => clause.verb == at)
}

// Skips "who scored the opener," or "booked in the first half,", which aren't about the picture.
fn Reader.skip_aside(edit self, at: Int) -> Int {
  end = asides.end(@parts, at)
  subject = @parts[..at].find_last_where(part => part is :name(_))
  var read_to = at
  for start in at..end {
    if @goal_clause_at(start) is not none { continue }
    (phrase, found) = phrases.find(@parts, start) else continue
    if phrase.subject is :deed(_) and subject is some(told_of) {
      @accounts[told_of].note_aside_on_deed()
    }

    // "Scoring" is no goal if it's the end of "close to scoring".
    if start < read_to { continue }
    read_to = found.end
    if subject is some(told_of) { @note_deed(told_of, phrase.subject, start) }
    if found.name is some(named) { @note_deed(named, phrase.named, start) }
  }

  end
}

table timing_after(conjunction: Str) -> Timing {
  "after" or "following" => :aftermath
  "before" or "until"    => :recalled
  else                   => :live
}

fn Reader.timing_of(self, role: Role, at: Int, end: Int) -> Timing {
  if @timing is :aftermath {
    is_celebrated = role is :deed(:goal) and @is_celebration
    return if is_celebrated { :live } else { :aftermath }
  }

  is_past = tense.is_past_action(@parts, at, end)
    or (role is :playing
      and phrases.is_verbless_at(@parts, at)
      and tense.is_past_beside(@subjects.lead_up_to(at), @parts[end..]))
  if is_past { :recalled } else { @timing }
}

// Notes a goal, a card or a substitution from the phrase at this index, unless it didn't happen.
fn Reader.note_deed(edit self, mention: Int, role: Role, at: Int) {
  :deed(deed) = role else return
  if clauses.is_preceded_by(@parts, at, doubts)
      or (deed is :goal | :own_goal and @is_goal_disallowed) {
    return
  }

  @accounts[mention].give_deed()
}

// Gives a mention the role from the phrase at `at..end`.
fn Reader.assign(edit self, mention: Int, role: Role, at: Int, end: Int) {
  @note_deed(mention, role, at)
  timing = @timing_of(role, at, end)
  if timing is not :live and occasions.mentions_first_leg(@parts) { return }

  // In "attempts a shot under pressure from Reed", the doubt is about the shot.
  is_doubted = if phrases.is_verbless_at(@parts, at) {
    is_word_at(@parts, at - 1, doubts)
  } else {
    clauses.is_preceded_by(@parts, at, doubts)
  }

  activity: Activity = match role {
    :unstated => return
    :off_field | :touchline => :off_field
    :deed(:goal | :own_goal) if is_doubted or @is_goal_disallowed => if timing is :live {
      :playing
    } else {
      return
    }
    :deed(deed) if not is_doubted => :event(deed, timing)
    :playing if timing is :live and not is_doubted => :playing
    :deed(_) | :playing => return
  }

  if activity is :event(deed, :live | :aftermath)
      and deed is :going_off | :dismissal
      and (mention > at or whereabouts.may_be_own_verb(@subjects.lead_up_to(at))) {
    @accounts[mention].leave_by(deed)
  }

  @accounts[mention].add(role, activity, @is_celebration)
}
