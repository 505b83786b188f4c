// Matches short patterns of words against a caption's parts.
//
// A pattern's slots are separated by spaces. `a|b` is either word, `*` is any word, `@` is a name,
// `&` is a team, `#` is a score, and a slot that ends in `?` may be left out. In a list of
// patterns, `%` is any of the choices that come with the list, which may have several slots each.
import ./names { Part }

type Filling = words(List<Text>) | any_word | name | team | score
data Slot { filling: Filling, is_optional: Bool }
pub type Pattern { slots: List<Slot> }

// `end` is the index after the match, and `name` is the index of the name that `@` matched.
pub data Match { end: Int, name: Int? = none }

pub fn Pattern.new(text: Str) -> Pattern {
  slots = text.words().map(slot => {
    filling: Filling = match slot.trim_suffix("?") {
      "*" => :any_word
      "@" => :name
      "&" => :team
      "#" => :score
      words => :words(words.split('|').map(word => "{word}"))
    }

    Slot { filling, is_optional: slot.ends_with("?") }
  })

  Pattern { slots }
}

pub fn Pattern.match_at(self, parts: [Part], at: Int) -> Match? { match_slots(@slots, parts, at) }

pub fn Pattern.starts_at(self, parts: [Part], at: Int) -> Bool { @match_at(parts, at) is not none }

pub fn Pattern.is_in(self, parts: [Part]) -> Bool {
  any at in 0..parts.size { @starts_at(parts, at) }
}

// Where a match starts that takes in the part at this index.
pub fn Pattern.start_around(self, parts: [Part], at: Int) -> Int? {
  for start in max(at + 1 - @slots.size, 0)..=at {
    if @match_at(parts, start) is some(found) and found.end > at { return start }
  }

  none
}

pub fn Pattern.words(self) -> List<Text> {
  @slots.flat_map(slot => if slot.filling is :words(words) { words } else { [] })
}

// Several wordings of one thing. Each question is whether any of them matches.
pub type Patterns { wordings: List<Pattern> }

pub fn Patterns.new(texts: [Str], choices: [Str] = []) -> Patterns {
  wordings: List<Pattern> = texts.flat_map(text => {
    if not text.has('%') { return [Pattern(text)] }
    if choices.is_empty() { panic("a % needs choices") }
    choices.map(choice => Pattern(text.replace("%", choice)))
  })

  Patterns { wordings }
}

pub fn Patterns.starts_at(self, parts: [Part], at: Int) -> Bool {
  @wordings.any(wording => wording.starts_at(parts, at))
}

pub fn Patterns.is_in(self, parts: [Part]) -> Bool {
  @wordings.any(wording => wording.is_in(parts))
}

// Whether a match takes in the part at this index.
pub fn Patterns.takes_in(self, parts: [Part], at: Int) -> Bool {
  @wordings.any(wording => wording.start_around(parts, at) is not none)
}

// Whether a match takes in the last of these parts.
pub fn Patterns.ends(self, parts: [Part]) -> Bool { @takes_in(parts, parts.size - 1) }

// Whether a match takes in all of these parts.
pub fn Patterns.covers(self, parts: [Part]) -> Bool {
  @wordings.any(wording => wording.match_at(parts, 0)?.end == parts.size)
}

fn Filling.accepts(self, part: Part) -> Bool {
  match self {
    :words(words) => part.key() is some(key) and words.any(word => word == key)
    :any_word => part.key() is not none
    :name => part is :name(_)
    :team => part is :team(_)
    :score => part is :token(:score(_, _))
  }
}

fn match_slots(slots: [Slot], parts: [Part], at: Int) -> Match? {
  slot = slots.first() else return Match { end: at }
  if parts.get(at) is some(part) and slot.filling.accepts(part) {
    if match_slots(slots[1..], parts, at + 1) is some(rest) {
      return if slot.filling is :name { Match { ..rest, name: at } } else { rest }
    }
  }

  if slot.is_optional { match_slots(slots[1..], parts, at) } else { none }
}
