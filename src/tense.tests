import ./names { Directory }
import ./tests/helpers/sample

// Whether these words are past before "booked", before "under pressure" and before a score.
fn past_for(words: Str) -> (Bool, Bool, Bool) {
  before = Directory(sample.record()).read(words)
  sentence = Directory(sample.record()).read("Long {words} booked")
  last = sentence.size - 1
  (
    is_past_action(sentence, last, last + 1),
    is_past_beside(before, []),
    is_past_clause(sentence, last),
  )
}

test past_for {
  "is"         => (false, false, false)
  "had"        => (true, true, true)
  "has"        => (true, true, false)
  "having"     => (true, true, false)
  "took"       => (false, true, true)
  "turned"     => (false, true, true)
  "watched by" => (false, false, false)
  "hit"        => (false, true, false)
  "put"        => (false, false, true)
  "built"      => (false, false, true)
}
