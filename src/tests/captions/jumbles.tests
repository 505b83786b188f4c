// Tries captions that make no sense on the example match.
import random
import ../helpers/trial { suggested, told }

const pieces = [
  "Silvera", "Berg", "Pereira", "Reed", "Bloggs", "Slivera", "van", "É", "Harbour", "Rovers", "'s",
  "(9)", "No. 4", ",", ".", ":", "(", "-", "2-1", "0-0", "and", "of", "by", "after", "who", "he",
  "left", "referee", "striker", "scores", "shoots", "replaces", "is booked", "sent off", "won",
  "to make it", "lead", "at half-time", "on the bench",
]

test "any jumble of words is reviewed, and Silvera is never suggested to shoot at 80'" (seed: Int) {
  var rng = random.new(seed)
  jumble = List.filled_by(rng.below(16), _ => pieces[rng.below(pieces.size)]).join(" ")
  _ = told(each<Str?>("23", "63", none), jumble)
  expect not suggested("80", "{jumble}. Slivera (9) shoots").ends_with("Marco Silvera (9)")
}

// Letters of one to four bytes, ones that change size when folded, and all that marks a label, a
// heading or a credit.
const scraps = [
  "9",
  "2nd",
  "2026",
  "L",
  "é",
  "ß",
  "İ",
  "ﬁ",
  "½",
  "\u{301}",
  "号",
  "번",
  "𝐋",
  "⚽",
  " ",
  "(",
  ")",
  "[",
  "]",
  ",",
  ".",
  "'",
  "’",
  " - ",
  "—",
  "/",
  "#",
  "May",
  "Photo:",
  "Reed",
]

test "what's in another sentence, in any script, doesn't stop a caption being checked" {
  odd = each(scraps) + each(scraps)
  for sentence in ["{odd}", "Mori ({odd})", "Soccer - {odd}", "Mori {odd}/Lee"] {
    expect told(none, "{sentence} smiles. Long (7) shoots").contains("Ben Long wears 6, not 7.")
  }
}
