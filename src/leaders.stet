// Works out which team a score is said to put ahead.
part of stated_scores

// A wording that says how its first team stands, and whether that's the result.
data Standing { pattern: Pattern, is_team_ahead: Bool, is_result: Bool }

fn ahead(pattern: Str) -> Standing {
  Standing { pattern: Pattern(pattern), is_team_ahead: true, is_result: false }
}

fn behind(pattern: Str) -> Standing { Standing { ..ahead(pattern), is_team_ahead: false } }
fn won(pattern: Str) -> Standing { Standing { ..ahead(pattern), is_result: true } }
fn lost(pattern: Str) -> Standing { Standing { ..behind(pattern), is_result: true } }

const went_on_to =
  "would? eventually|then|later? went|go|goes|came|come|comes|held|hold|holds on|back to"

const soundly = "well|soundly|heavily|narrowly|comfortably|eventually"
const went = "had? went|gone|moved|fell|fallen"

// The first that fits is used.
const standings: List<Standing> = [
  ahead("is|are|was|were being beaten # by the? &"),
  won("& defeated # &"),
  won("& has|have|had? defeat|defeats|defeated|beaten the|hosts|visitors|rivals? & #"),
  won("& has|have|had? defeat|defeats|defeated|beaten the|their * #"),
  lost("& is|are|was|were|has|have|had? been? {soundly}? beaten|defeated #"),
  won("beaten|defeated # at? home? by the? &"),
  won("beaten|defeated|won by the? & #"),
  won("& {went_on_to} win|beat|defeat the|it? match|game? &? #"),
  lost("& {went_on_to} lose the|it? match|game? to? &? #"),
  ahead("& had? took|taken|held|had a|an early? # lead"),
  ahead("& {went} # up|ahead"),
  ahead("& {went} up|ahead #"),
  ahead("& was|were leading &? #"),
  behind("& {went} # down|behind"),
  behind("& {went} down|behind #"),
  behind("& was|were trailing &? #"),
]

const to_team = Pattern("# to the? &")

fn team_at(sentence: [Part], at: Int) -> Side? {
  if sentence.get(at) is some(:team(side)) { side } else { none }
}

// The first of the wordings that the score is in, and the team that it puts ahead.
fn standing_at(sentence: [Part], at: Int) -> (read Standing, Side)? {
  for standing in standings {
    start = standing.pattern.start_around(sentence, at) else continue

    // In "a goal against Rovers went on to win it", Rovers aren't the subject.
    if is_word_at(sentence, start - 1, ["against", "over", "past"]) { continue }
    some(:team(side)) =
      sentence[start..].first_where(part => part is :team(_)) else panic("each wording has a team")
    return (standing, if standing.is_team_ahead { side } else { side.other() })
  }

  none
}

// "3-1 to Harbour" has Harbour ahead, even after "lost". "To Harbour's dismay" doesn't.
fn team_after_to(sentence: [Part], at: Int) -> Side? {
  end = (try to_team.match_at(sentence, at)).end
  if is_word_at(sentence, end, not_the_team) { return none }
  team_at(sentence, end - 1)
}

// The team that the sentence puts ahead, if it says.
fn leader_of(
  sentence: [Part],
  cue: Int,
  at: Int,
  is_first_higher: Bool,
  told: TeamResult?,
) -> Side? {
  if team_at(sentence, at - 1) is some(before) and team_at(sentence, at + 1) == before.other() {
    return if is_first_higher { before } else { before.other() }
  }

  if standing_at(sentence, at) is some((_, leader)) { return leader }
  if told?.leader is some(leader) { return leader }
  if is_word_at(sentence, at + 1, ["by"]) { return none }  // Rovers defeated 3-1 by their rivals
  if team_at(sentence, cue - 1) is some(subject) and not is_lost_lead(sentence, cue, at) {
    match sentence[cue].key() else "" {
      "won" | "win" | "wins" | "beat" | "beats" | "defeated" | "lead" | "leads" | "leading"
        | "led" => return subject
      "lost" | "lose" | "trail" | "trails" | "trailing" | "trailed" => return subject.other()
      else => {}
    }
  }

  if team_after_to(sentence, at) is some(side) { return side }
  if not is_word_at(sentence, at + 1, ["lead", "up", "ahead", "win", "victory"]) { return none }
  team_at(sentence, try sentence[..at].find_last_where(part => not part.is_one_of([
    "a", "an", "'s",
  ])))
}
