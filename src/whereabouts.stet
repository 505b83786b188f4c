// Reads whether a caption says that a player is off the field. Only this lets someone who has left
// be suggested, so a phrase belongs here only if it can't be said of a player who's still playing.
import ./names { Part, is_word_at }
import ./patterns { Pattern, Patterns }
import ./record { Deed }

pub type Whereabouts =
  | unstated
  | off_field       // "watches from the bench"
  | leaving(Deed?)  // "is substituted", or with no deed to say why, "is carried off"

const place = "the *? 's? team? bench|dugout|stand|stands|sideline|sidelines|touchline|tunnel"
const company = "with|beside|among|alongside|next to? a|an|his|her|the? *? *? @? and? @?"
const sits = "sits|sit|sitting|sat|seated down? *?"
const watches = "watches|watch|watching"
const warms_up = "warms|warm|warming up"
const along = "on|in|along|by|near|beside|at|down|behind front? of?"
const spectacle = "match|game|action|play|half|minutes|stages|moments|team|side|teammates"
const the_match = "the|his|her rest? of? the? *? {spectacle} unfold|play?"

const goes =
  "stretchered|carried|helped|led|escorted|walks|walking|limps|limping|trudges|trudging|goes|going"

const off_field = Patterns([
  "{sits} on|in {place}",
  "{sits} {company} on|in {place}",
  "{watches} on? on|in {place}",
  "{watches} on? *? @? from {place}",
  "{watches} {the_match} from {place}",
  "looks|look|looking on *? from|on|in {place}",
  "{warms_up} *? {along} {place}",
  "{warms_up} {company} {along} {place}",
  "{warms_up} off the field|pitch",
])

const leaving = Patterns([
  "{goes} off|from the field|pitch",
  "{goes}|heads|heading down|into the tunnel",
  "leaves|leave|leaving the field|pitch",
])

const goes_off = Pattern("{goes} off")

// Where a phrase at this index puts whoever does it, if it's off the field or on their way.
pub fn stated_at(parts: [Part], at: Int) -> Whereabouts? {
  if off_field.starts_at(parts, at) { return :off_field }

  // "Walks off the knock" and "is helped off the ground" aren't ways of leaving.
  is_leaving = leaving.starts_at(parts, at)
    or (goes_off.match_at(parts, at) is some(found)
      and not is_word_at(parts, found.end, ["the", "a", "an", "his", "her", "balance"]))
  if is_leaving { :leaving(none) } else { none }
}

const links = [
  "he", "she", "is", "are", "being", "be", "gets", "getting", "has", "to", "seen", "pictured",
  "his", "her",
]

fn is_link(part: Part) -> Bool { part is :token(:comma) or part.is_one_of(links) }

// Whether a verb is a subject's own, given what stands between them. In "Silvera celebrates in
// front of fans sitting in the stands", it isn't Silvera who sits.
pub fn is_own_verb(between: [Part]) -> Bool {
  match between.filter(part => not is_link(part)) {
    [] => true
    [adverb] => adverb.key() is some(key) and key.ends_with("ly") and key != "family"
    [first, second] =>
      second.key() == "and" or (first.key() == "and" and second.key() == "teammates")
    else => false
  }
}

// This also takes "Reed fouls Long and is sent off" and "waves on being substituted", for deeds
// that the record can confirm.
pub fn may_be_own_verb(between: [Part]) -> Bool {
  is_own_verb(between) or between.last_where(part => not is_link(part))?.key() is some("and" | "on")
}
