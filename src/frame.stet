// Drops places in the frame, such as (L) or (2nd from right), before a caption is split up.
import ./phrases
import ./tokens

const directions = [
  "l", "r", "c", "cl", "cr", "left", "right", "centre", "center", "middle", "top", "bottom",
  "front", "back", "rear", "above", "below", "foreground", "background",
]

const details = [
  "", "st", "nd", "rd", "th", "first", "second", "third", "fourth", "fifth", "sixth", "far",
  "extreme", "upper", "lower", "row", "from", "to", "on", "in", "at", "the",
]

const ordinal_endings = ["st", "nd", "rd", "th"]
const digits = ascii_set("0123456789")
const brackets = ascii_set("()[]")

// Leaves the L of 2L and of 2ndL.
fn without_count(key: Str) -> Str {
  letters = key.trim_chars(digits)
  if letters.size == key.size { return key }
  for ending in ordinal_endings {
    if letters.strip_prefix(ending) is some(rest) { return rest }
  }

  letters
}

fn is_place(text: Str) -> Bool {
  words = tokens.keys(text).map(key => "{without_count(key)}")
  words.any(word => directions.has(word))
    and words.all(word => directions.has(word) or details.has(word))
}

// After "the ball", (C) is likelier to be a copyright sign.
fn may_end_in_name(text: Str) -> Bool {
  not text.is_blank() and not phrases.has_word(text.trim_end().cut_last(' ').1 else text)
}

// Whatever else the brackets hold is kept, so (9, L) becomes (9).
pub fn without_places(caption: Str) -> Text {
  var kept = "", done = 0
  for open, byte in caption.bytes {
    if byte is not '(' | '[' { continue }
    close = open + 1 + (caption[open + 1..].bytes.find_in(brackets) else break)
    if caption[close] is not ')' | ']' or not may_end_in_name(caption[..open]) { continue }
    inside = caption[open + 1..close].split(',').list()
    others = inside.filter(piece => not is_place(piece))
    if others.size == inside.size { continue }

    kept.add(caption[done..open].trim_end())
    done = close + 1
    if not others.is_empty() { kept.add(" ({others.join(",").trim()})") }
    if caption[done..].chars.first() is some(next) and tokens.is_word_char(next) { kept.add(" ") }
  }

  kept + caption[done..]
}
