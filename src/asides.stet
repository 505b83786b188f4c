// Finds what a sentence says in passing, which isn't about the picture: "who scored the opener," or
// ", booked in the first half,".
import ./names { Part, is_word_at }

const participles = [
  "booked", "cautioned", "sent", "shown", "substituted", "subbed", "replaced", "replacing",
  "withdrawn", "brought",
]

const openers = ["after", "before", "despite", "having", "being", "been"]

// Where an aside's words start, if the part at this index brings one in.
pub fn start(sentence: [Part], at: Int) -> Int? {
  if is_word_at(sentence, at, ["who", "whose"]) { return at }
  if sentence[at] is :token(:comma) and is_word_at(sentence, at + 1, participles) {
    at + 1
  } else {
    none
  }
}

// The index of the comma that closes the aside at this one, or else the sentence's size.
pub fn end(sentence: [Part], at: Int) -> Int {
  at + (sentence[at..].find_where(part => part is :token(:comma)) else (sentence.size - at))
}

// Who a phrase at this index is about, if it opens the sentence, as in "After scoring, Silvera".
pub fn name_after_opening(sentence: [Part], at: Int) -> Int? {
  if not sentence[..at].all(part => part.is_one_of(openers)) { return none }
  next = end(sentence, at) + 1
  if sentence.get(next) is some(:name(_)) { next } else { none }
}
