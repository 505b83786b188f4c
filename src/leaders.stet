// Works out which team a score is said to put ahead.
part of stated_scores

const to_team = Pattern("# to the? &")

// "3-1 to Harbour" has Harbour ahead, even after "lost". "To Harbour's dismay" doesn't.
fn team_after_to(sentence: [Part], at: Int) -> Side? {
  end = (try to_team.match_at(sentence, at)).end
  if is_word_at(sentence, end, not_the_team) { return none }
  team_at(sentence, end - 1)
}

// "Harbour's 3-1 win" and "gives Harbour a 2-1 lead"
fn team_before_lead(sentence: [Part], at: Int) -> Side? {
  if not is_word_at(sentence, at + 1, ["lead", "up", "ahead", "win", "victory"]) { return none }
  team = try sentence[..at].find_last_where(part => not part.is_one_of(["a", "an", "'s"]))
  team_at(sentence, team)
}

// The team that the sentence puts ahead, if it says. "Harbour 3-1 Rovers" leaves no doubt, so it
// comes before any verb.
fn leader_of(sentence: [Part], cue: Cue, at: Int, is_first_higher: Bool) -> Side? {
  if team_at(sentence, at - 1) is some(before) and team_at(sentence, at + 1) == before.other() {
    return if is_first_higher { before } else { before.other() }
  }

  cue.leader else team_after_to(sentence, at) else team_before_lead(sentence, at)
}
