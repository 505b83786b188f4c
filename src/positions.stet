// The words that may stand between a team and its player's name.
part of names

const titles = [
  "goalkeeper", "keeper", "defender", "midfielder", "forward", "striker", "winger", "captain",
  "skipper", "substitute", "teammate", "player", "scorer", "goalscorer",
]

const other_positions = ["attacker", "playmaker", "goalie", "fullback", "wingback", "sweeper"]

// These may stand on either side of a nationality.
const descriptions = ["young", "teenage", "veteran", "star", "new", "reserve", "international"]

table is_two_word_position(first: Str, second: Str) -> Bool {
  "central" or "attacking" or "defensive" or "holding" | "midfielder"    => true
  "left" or "right" or "wide"       | "midfielder" or "winger" or "wing" => true
  "left" or "right" or "centre" or "center" or "full" or "wing" | "back" => true
  "central" or "centre" or "center" | "defender" or "forward" or "half"  => true
  "head"                            | "coach"                            => true
  _                                 | _                                  => false
}

// How many parts at the end of these are one position or description.
fn position_size(parts: [Part]) -> Int {
  last = parts.last()?.key() else return 0
  if is_two_word_position(parts.get(parts.size - 2)?.key() else "", last) { return 2 }
  Int(titles.has(last) or other_positions.has(last) or descriptions.has(last))
}

// How many parts at the start of these say who the name before them is, as "the big striker" does.
pub fn epithet_size(parts: [Part]) -> Int {
  if not is_word_at(parts, 0, ["the"]) { return 0 }
  var size = 0
  for at in 1..parts.size {
    // A word that ends in s is a verb or a plural, as in "the striker watches teammates".
    key = parts[at].key() else ""
    is_verb = key.ends_with("s") and key != tokens.possessive
    if is_verb or key == "and" or english.determiners.has(key) { break }
    if parts[at] is :token(:comma | :pause) { break }
    if position_size(parts[..at + 1]) > 0 { size = at + 1 }
  }

  size
}

fn are_positions(parts: [Part]) -> Bool {
  size = position_size(parts)
  size > 0 and (size == parts.size or are_positions(parts[..parts.size - size]))
}
