// Works out whether a result's verb is a team's, and which team's.
part of stated_scores

// "They" and "the hosts" don't say which team.
type Subject = named(Side) | unnamed

const helping_words = ["has", "have", "had", "then", "later", "also", "still", "just", "again"]
const passives = ["is", "are", "was", "were", "been"]
const not_quite = ["nearly", "previously", "rarely"]
const team_words = ["they", "hosts", "visitors", "side", "team", "holders", "champions"]

// These end what was won or lost, and a team after one isn't a subject. "Of" isn't among them,
// since it's the team that won in "the players of Harbour won".
const result_prepositions = english.prepositions[..] + ["over", "without", "during", "through"]

// After a team, these mean that it's someone else who's meant.
const not_the_team = ["'s", "fans", "supporters"]

const team_phrase = Pattern("& 's? players|side|team?")
const went_on_to_beat = Pattern("& {went_on_to} beat")

// Where the verb begins, with the words that go with it, as in "have eventually won".
fn verb_start(sentence: [Part], verb: Int) -> Int {
  may_be_passive = is_word_at(sentence, verb, ["defeated"])
  other = sentence[..verb].find_last_where(part => {
    key = part.key() else return true
    is_adverb = key.ends_with("ly") and not not_quite.has(key)
    not (is_adverb or helping_words.has(key) or (may_be_passive and passives.has(key)))
  })

  (other else -1) + 1
}

// The team that's just before this index, unless it's as in "a goal against Rovers won it".
fn subject_before(sentence: [Part], end: Int) -> Subject? {
  start = team_phrase.start_around(sentence[..end], end - 1)
    else return if is_word_at(sentence, end - 1, team_words) { :unnamed } else { none }
  before = if is_word_at(sentence, start - 1, ["the"]) { start - 2 } else { start - 1 }
  if is_word_at(sentence, before, result_prepositions) { return none }
  :named(try team_at(sentence, start))
}

// The team that opens the clause before this index, as in "Harbour trailed but won". In "Harbour
// trailed after Rovers scored but won", it could be either.
fn subject_carried_to(sentence: [Part], end: Int) -> Subject? {
  start = clauses.start(sentence, end)
  first = if is_word_at(sentence, start, ["the"]) { start + 1 } else { start }
  side = team_at(sentence, first)
    else return if is_word_at(sentence, first, team_words) { :unnamed } else { none }
  if is_word_at(sentence, first + 1, not_the_team) { return none }
  has_rival = sentence[..start].any(part => part is not :token(_) or part.is_one_of(team_words))
  if has_rival { :unnamed } else { :named(side) }
}

fn subject_of(sentence: [Part], verb: Int) -> Subject? {
  link = verb_start(sentence, verb) - 1

  // "Harbour, the holders, won"
  if is_comma(try sentence.get(link)) {
    return subject_before(sentence, try sentence[..link].find_last_where(is_comma))
  }

  end = if sentence.get(link - 1) is some(:token(:comma)) { link - 1 } else { link }
  match sentence[link].key() else "" {
    "having" => :unnamed
    "who" => :named(try team_at(sentence, end - 1))
    "and" | "but" | "yet" => subject_carried_to(sentence, end)

    // In other wordings, they may only have tried "to beat" them.
    "to" => match went_on_to_beat.start_around(sentence, verb) {
      some(team) => subject_before(sentence, team + 1)
      none => subject_carried_to(sentence, end).map(_ => Subject.unnamed)
    }
    else => subject_before(sentence, link + 1)
  }
}
