// What the words around a score mean. To teach the tool a new verb or wording, add it here.
// cues.stet says which counts, where a score has several.
part of stated_scores

// How a verb's subject stands, or a wording's first team.
type Standing = ahead | behind | unsaid

fn Standing.leader(self, team: Side) -> Side? {
  match self {
    :ahead => team
    :behind => team.other()
    :unsaid => none
  }
}

// The words that may lead up to a score, nearly all of them verbs. One that reaches far gives a
// team's result whatever words stand before the score (results.stet). The rest have to be beside
// it.
table CueWord | stage: Stage | standing: Standing | reaches_far: Bool {
  won         | :full_time   | :ahead             | true
  beat        | :full_time   | :ahead             | true
  defeated    | :full_time   | :ahead             | true
  lost        | :full_time   | :behind            | true
  drew        | :full_time   | :unsaid            | true
  win         | :full_time   | :ahead             | false
  wins        | :full_time   | :ahead             | false
  beats       | :full_time   | :ahead             | false
  lose        | :full_time   | :behind            | false
  beating     | :full_time   | :unsaid            | false
  ended       | :full_time   | :unsaid            | false
  finished    | :full_time   | :unsaid            | false
  make        | :after_goal  | :unsaid            | false
  makes       | :after_goal  | :unsaid            | false
  making      | :after_goal  | :unsaid            | false
  give        | :after_goal  | :unsaid            | false
  gives       | :after_goal  | :unsaid            | false
  giving      | :after_goal  | :unsaid            | false
  put         | :after_goal  | :unsaid            | false
  puts        | :after_goal  | :unsaid            | false
  putting     | :after_goal  | :unsaid            | false
  scores      | :after_goal  | :unsaid            | false
  scoring     | :after_goal  | :unsaid            | false
  lead        | :current     | :ahead             | false
  leads       | :current     | :ahead             | false
  leading     | :current     | :ahead             | false
  trail       | :current     | :behind            | false
  trails      | :current     | :behind            | false
  trailing    | :current     | :behind            | false
  at          | :current     | :unsaid            | false
  led         | :earlier     | :ahead             | false
  trailed     | :earlier     | :behind            | false
  made        | :earlier     | :unsaid            | false
  gave        | :earlier     | :unsaid            | false
  was         | :earlier     | :unsaid            | false
  were        | :earlier     | :unsaid            | false
  been        | :earlier     | :unsaid            | false
  from        | :earlier     | :unsaid            | false
}

fn cue_word_at(sentence: [Part], at: Int) -> CueWord? {
  CueWord.from_name(try sentence.get(at)?.key())
}

fn CueWord.tells_of_goal(self) -> Bool { @stage is :after_goal or self is :made | :gave }

// After a score, as in "a 3-1 win", these make it the result.
const result_nouns = ["win", "victory", "defeat", "loss", "draw", "triumph"]

// And these make it a lead, as in "1-0 up".
const margins = ["lead", "up", "ahead", "down", "behind"]

// A wording whose verb says too little by itself, or the opposite, as in "were beaten 3-1 by".
data SetWording { pattern: Pattern, standing: Standing, is_result: Bool }

fn ahead(pattern: Str) -> SetWording {
  SetWording { pattern: Pattern(pattern), standing: :ahead, is_result: false }
}

fn behind(pattern: Str) -> SetWording { SetWording { ..ahead(pattern), standing: :behind } }
fn won(pattern: Str) -> SetWording { SetWording { ..ahead(pattern), is_result: true } }
fn lost(pattern: Str) -> SetWording { SetWording { ..behind(pattern), is_result: true } }

const went_on_to =
  "would? eventually|then|later? went|go|goes|came|come|comes|held|hold|holds on|back to"

const soundly = "well|soundly|heavily|narrowly|comfortably|eventually"
const went = "had? went|gone|moved|fell|fallen"

// The first that fits is used, so "being beaten" isn't taken for a result.
const set_wordings: List<SetWording> = [
  ahead("is|are|was|were being beaten # by the? &"),
  won("& defeated # &"),
  won("& has|have|had? defeat|defeats|defeated|beaten the|hosts|visitors|rivals? & #"),
  won("& has|have|had? defeat|defeats|defeated|beaten the|their * #"),
  lost("& is|are|was|were|has|have|had? been? {soundly}? beaten|defeated #"),
  won("beaten|defeated # at? home? by the? &"),
  won("beaten|defeated|won by the? & #"),
  won("& {went_on_to} win|beat|defeat the|it? match|game? &? #"),
  lost("& {went_on_to} lose the|it? match|game? to? &? #"),
  ahead("& had? took|taken|held|had a|an early? # lead"),
  ahead("& {went} # up|ahead"),
  ahead("& {went} up|ahead #"),
  ahead("& was|were leading &? #"),
  behind("& {went} # down|behind"),
  behind("& {went} down|behind #"),
  behind("& was|were trailing &? #"),
]

// These only hint at a result. They keep a score that's told in the past from being taken for just
// any that the match had.
const result_hints = Patterns([
  "triumphed|prevailed|edged|overcame|downed|routed|thrashed|crushed",
  "ended|finished|win|victory|points",
  "held|hung on",
  "ran out",
  "at full time",
  "at the final whistle",
])

const going_down = Pattern("down|fell|slumped # to")
