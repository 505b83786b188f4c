// Follows who a sentence is about, as it's read from left to right.
import ./asides
import ./english
import ./names { Part, has_word, is_word_at }
import ./patterns { Pattern }
import ./phrases { Role }
import ./whereabouts { Whereabouts }

// A name after one of these words isn't what its clause is about. The added ones place a second
// player in the picture, as in "Long stands behind Mori" and "Long hugs Silvera".
const before_other_players = english.prepositions[..]
  + ["of", "over", "behind", "near", "beside", "around", "hugs", "embraces"]

// In "Berg congratulates Silvera after scoring", it wasn't Berg who scored.
const handovers = ["congratulates", "congratulate", "consoles", "joins", "hugs", "embraces"]

// In "Silvera passes his coach as he watches from the bench", it may not be Silvera who watches.
const bystanders = [
  "coach", "manager", "boss", "assistant", "physio", "fan", "teammate", "substitute",
]

// In "Silvera watches his teammates battle for the ball", it isn't Silvera who battles.
const other_doers = [
  "teammate", "teammates", "player", "players", "goalkeeper", "keeper", "defender", "midfielder",
  "striker", "substitute", "substitutes",
]

// What follows one of these is someone else's play, as in "watches his side come under pressure".
const seeing_verbs = ["watches", "watch", "watching", "sees"]

const and_the_ball = Pattern("and the? ball|it")

// `names` are the indexes of the current subjects among the sentence's parts.
pub type Subjects { parts: [Part], pub readonly names: List<Int> = [] }

pub fn Subjects.new(sentence: [Part]) -> Subjects { Subjects { parts: sentence } }

// Takes in a part that's in no phrase or aside. `may_be_place` says that the one subject so far is
// an unknown name that has done nothing.
pub fn Subjects.pass(edit self, at: Int, may_be_place: Bool) {
  match @parts[at] {
    :name(_) => @pass_name(at, may_be_place)
    :team(_) => if @follows_and(at) { @names.clear() }
    :token(:pause) => @start_clause(at)
    part if part.is_one_of(english.conjunctions) => @start_clause(at)
    part if part.is_one_of(handovers) => @names.clear()
    else => {}
  }
}

fn Subjects.pass_name(edit self, at: Int, may_be_place: Bool) {
  if is_word_at(@parts, at + 1, ["'s"]) { return }
  if is_word_at(@parts, at - 1, before_other_players) { return }
  previous = if @follows_and(at) { at - 2 } else { at - 1 }

  // In a dateline, the place comes before the real subject, with no "and".
  if may_be_place and not is_word_at(@parts, at - 1, ["and"]) {
    if @names.first() == previous or @follows_and(at) { @names.clear() }
  }

  if @names.is_empty() or @end(at) == previous + 1 {
    @names.push(at)
  } else if @has_own_verb(at) {
    @names = [at]
  }
}

// The subject carries on in "after scoring", and in "as he scores" if "he" can only be them.
fn Subjects.start_clause(edit self, at: Int) {
  next = @parts.get(at + 1)?.key() else ""
  last_name = @parts[..at].find_last_where(part => part is :name(_))
  carries_on = next.ends_with("ing") or (next is "he" | "she" and last_name == @names.last())
  if not carries_on { @names.clear() }
}

fn Subjects.follows_and(self, at: Int) -> Bool {
  @parts.get(at - 1) is some(:token(:comma)) or is_word_at(@parts, at - 1, ["and"])
}

fn Subjects.has_own_verb(self, name_at: Int) -> Bool {
  next = name_at + 1
  is_word_at(@parts, next, ["is", "was", "being"])
    or (not is_word_at(@parts, next, ["to"]) and phrases.find(@parts, next) is not none)
}

// The index after the last subject, and after "the striker" if that follows it and comes before
// `at`.
fn Subjects.end(self, at: Int) -> Int? {
  end = (try @names.last()) + 1
  end + names.epithet_size(@parts[end..at])
}

// What stands between the subjects and a verb at this index, in its clause and past any aside.
pub fn Subjects.lead_up_to(self, at: Int) -> [Part] {
  var start = @end(at) else at
  if @parts[start] is :token(:comma) and asides.end(@parts, start + 1) < at {
    start = asides.end(@parts, start + 1)
  }

  between = @parts[start..at]
  between[(between.find_last_where(part => part.is_one_of(english.conjunctions)) else -1) + 1..]
}

// Whether the subjects have this role, from the phrase at this index. Any mention of a place
// counts.
pub fn Subjects.have_role(self, role: Role, at: Int) -> Bool {
  // "Berg and Mori celebrate after scoring" doesn't say that both scored.
  if @names.size > 1 and role is :deed(:goal | :own_goal) { return false }
  role is :off_field | :touchline or not @has_other_doer(at)
}

// Whether the verb at this index belongs to someone who stands between it and the subjects.
fn Subjects.has_other_doer(self, at: Int) -> Bool {
  between = @lead_up_to(at)
  if whereabouts.is_own_verb(between) { return false }

  // "Signs his name on the ball", and "watches his side come under pressure from Reed"
  if is_word_at(@parts, at, ["on"]) { return true }
  if phrases.is_verbless_at(@parts, at) and has_word(between, seeing_verbs) { return true }

  // "Beats the goalkeeper to score"
  if is_word_at(@parts, at, ["to"]) { return false }
  doer = between.find_last_where(part => not part.is_one_of(["is", "are", "being", "to", "be"]))
    else return false
  if and_the_ball.is_in(between.last_items(3)) { return true }
  if between[doer] is :token(_) { return between[doer].is_one_of(other_doers) }

  // After a name, it's the subject who "scores", but not who's "scoring" or "to be sent off".
  next = @parts[at - between.size + doer + 1].key() else ""
  next.ends_with("ing") or next is "to" | "under"
}

// Where a phrase at this index puts the subjects, if it's said of them.
pub fn Subjects.whereabouts_at(self, at: Int) -> Whereabouts? {
  last = try @names.last()
  stated = try whereabouts.stated_at(@parts, at)
  is_theirs =
    whereabouts.is_own_verb(@lead_up_to(at)) and not has_word(@parts[last..at], bystanders)
  if is_theirs { stated } else { none }
}
