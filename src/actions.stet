// Works out what a sentence says each named player is doing. When in doubt it says nothing, since
// a wrong reading would put a correct caption on the editor's list.
import ./asides
import ./clauses
import ./english
import ./goal_clauses { GoalClause }
import ./mentions { Account, Activity, Mention, Timing }
import ./names { Part, has_word, is_word_at }
import ./occasions
import ./patterns { Match, Pattern }
import ./phrases { Phrase, Role }
import ./subjects { Subjects }
import ./tense
import ./tie_breaks
import ./whereabouts

const doubts = [
  "not", "cannot", "cant", "fails", "failing", "failed", "tries", "trying", "attempts", "looks",
  "chance", "unable", "nearly", "almost", "without", "escapes", "avoids", "waits", "waiting",
  "prepares", "preparing", "about", "ready", "asks", "appeals", "calls", "way", "isnt", "wasnt",
  "doesnt", "tried", "attempt", "attempting", "attempted", "opportunity", "hopes", "hoping", "aims",
  "aiming", "avoid", "avoiding", "wants", "demands",
]

const celebrations = english.celebrating[..] + ["congratulates", "congratulate", "congratulated"]

const no_goal = Pattern("disallowed|offside|ruled|chalked|overturned|annulled")

// Whether a sentence such as "The goal was ruled out" speaks for its whole caption.
pub fn disallows_goal(sentence: [Part]) -> Bool {
  no_goal.is_in(sentence) and has_word(sentence, ["goal", "it"])
}

// Whether what a sentence says of goals that aren't pictured is held against the record.
pub fn checks_other_goals(sentence: [Part], is_goal_disallowed: Bool) -> Bool {
  not (is_goal_disallowed
    or no_goal.is_in(sentence)
    or is_off_the_record(sentence)
    or occasions.mentions_first_leg(sentence))
}

fn is_off_the_record(sentence: [Part]) -> Bool {
  occasions.is_another_match(sentence) or occasions.is_outside_play(sentence)
}

// One mention for each name, in the sentence's order.
pub fn read(sentence: [Part], is_goal_disallowed: Bool = false) -> List<Mention> {
  var reader = Reader(sentence, is_goal_disallowed)
  if not is_off_the_record(sentence) {
    var at = 0
    while at < sentence.size { at = reader.step(at) }
  }

  reader.accounts.map((_, account) => account.mention)
}

// Goes through a sentence from left to right, and hands each phrase to the players that it's about.
// A player is known by the index of their name.
type Reader {
  parts: [Part],
  is_goal_disallowed: Bool,
  is_celebration: Bool,
  goal_clauses: List<GoalClause>,
  accounts: Map<Int, Account>,
  subjects: Subjects,
  clause_timing: Timing = :live,
}

fn Reader.new(sentence: [Part], is_goal_disallowed: Bool) -> Reader {
  var accounts = Map<Int, Account>()
  for at, part in sentence {
    if part is :name(name) { accounts[at] = Account(name) }
  }

  Reader {
    parts: sentence,
    is_goal_disallowed: is_goal_disallowed or no_goal.is_in(sentence),
    is_celebration: has_word(sentence, celebrations),
    goal_clauses: goal_clauses.find(sentence),
    accounts,
    subjects: Subjects(sentence),
  }
}

// Reads whatever starts at this index, and returns the index after it.
fn Reader.step(edit self, at: Int) -> Int {
  if @clause_timing is :live and @subjects.whereabouts_at(at) is some(stated) {
    for subject in copy @subjects.names { @accounts[subject].place(stated) }
  }

  if phrases.find(@parts, at) is some((phrase, found)) {
    @read_phrase(phrase, at, found)
    return found.end
  }

  if asides.start(@parts, at) is some(first) { return @read_aside(first) }
  if @parts[at] is :token(:comma | :pause) or @parts[at].is_one_of(english.conjunctions) {
    @enter_clause(at)
  }

  @subjects.pass(at, @subjects.names is [only] and @accounts[only].is_idle_stranger())
  at + 1
}

// A clause's timing comes from the word or the mark that opens it, which is at this index.
fn Reader.enter_clause(edit self, opener: Int) {
  @clause_timing = match @parts.get(opener)?.key() else "" {
    "after" | "following" => :aftermath
    "before" | "until" => :recalled
    else => :live
  }
}

fn Reader.read_phrase(edit self, phrase: Phrase, at: Int, found: Match) {
  role = phrase.subject_role(@parts, found.end)
  is_goal = role is :deed(:goal) or phrase.named is :deed(:goal)
  if is_goal and tie_breaks.is_shoot_out_kick(@parts, at, found.end) { return }

  if @goal_clause_at(at) is some(clause) {
    @enter_clause(clause.opener(@parts))
    @assign(clause.goal.name_at, :deed(clause.goal.deed), at, found.end)
  } else if @subjects.have_role(role, at) {
    for subject in copy @subjects.names { @assign(subject, role, at, found.end) }
  }

  if asides.name_after_opening(@parts, at) is some(player) { @note_deed(player, role, at) }
  if found.name is some(player) { @assign(player, phrase.named, at, found.end) }
}

fn Reader.goal_clause_at(self, at: Int) -> GoalClause? {
  @goal_clauses.first_where(clause => clause.verb == at)
}

// An aside isn't about the picture, so only its deeds are noted. Returns the index after it.
fn Reader.read_aside(edit self, first: Int) -> Int {
  end = asides.end(@parts, first)
  told_of = @parts[..first].find_last_where(part => part is :name(_))
  var read_to = first
  for at in first..end {
    if @goal_clause_at(at) is not none { continue }
    (phrase, found) = phrases.find(@parts, at) else continue
    if phrase.subject is :deed(_) and told_of is some(player) {
      @accounts[player].note_aside_on_deed()
    }

    // "Scoring" is no goal if it's the end of "close to scoring".
    if at < read_to { continue }
    read_to = found.end
    if told_of is some(player) { @note_deed(player, phrase.subject, at) }
    if found.name is some(player) { @note_deed(player, phrase.named, at) }
  }

  end
}

// Whether what the phrase at this index tells of really happened.
fn Reader.is_real(self, role: Role, at: Int) -> Bool {
  if role is :deed(:goal | :own_goal) and @is_goal_disallowed { return false }

  // In "attempts a shot under pressure from Reed", the doubt is about the shot.
  if phrases.is_verbless_at(@parts, at) { return not is_word_at(@parts, at - 1, doubts) }
  not clauses.is_preceded_by(@parts, at, doubts)
}

fn Reader.timing_of(self, role: Role, at: Int, end: Int) -> Timing {
  if @clause_timing is :aftermath {
    return if role is :deed(:goal) and @is_celebration { :live } else { :aftermath }
  }

  is_past = tense.is_past_action(@parts, at, end)
    or (role is :playing
      and phrases.is_verbless_at(@parts, at)
      and tense.is_past_beside(@subjects.lead_up_to(at), @parts[end..]))
  if is_past { :recalled } else { @clause_timing }
}

// A player who only nearly scores is still playing.
table activity_of(role: Role, is_real: Bool, timing: Timing) -> Activity? {
  :off_field or :touchline         | _     | _     => :off_field
  :deed(deed)                      | true  | _     => :event(deed, timing)
  :deed(:goal) or :deed(:own_goal) | false | :live => :playing
  :playing                         | true  | :live => :playing
  _                                | _     | _     => none
}

fn Reader.note_deed(edit self, player: Int, role: Role, at: Int) {
  if role is :deed(_) and @is_real(role, at) { @accounts[player].give_deed() }
}

// Gives a player the role from the phrase at `at..end`.
fn Reader.assign(edit self, player: Int, role: Role, at: Int, end: Int) {
  @note_deed(player, role, at)
  timing = @timing_of(role, at, end)
  if timing is not :live and occasions.mentions_first_leg(@parts) { return }
  activity = activity_of(role, @is_real(role, at), timing) else return
  if activity is :event(deed, :live | :aftermath)
      and deed is :going_off | :dismissal
      and (player > at or whereabouts.may_be_own_verb(@subjects.lead_up_to(at))) {
    @accounts[player].leave_by(deed)
  }

  @accounts[player].add(role, activity, @is_celebration)
}
