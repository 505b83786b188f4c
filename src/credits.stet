// Drops a closing credit, such as "REUTERS/Jo Lee" or "Photo by Jo Lee", before names are found.
part of names

// These go on from another word of an agency's name, as in "Getty Images" and "EPA-EFE".
const agency_words = [
  "agency", "alliance", "efe", "france", "image", "images", "media", "news", "photo", "photography",
  "photos", "picture", "pictures", "pix", "press", "presse", "sport", "sports", "today", "wire",
]

// An action may end in one of these, so unknown words between it and a credit are the agency's.
const action_ends = [
  "ball", "header", "possession", "shot", "action", "scores", "scoring", "shoots", "saves",
]

fn word_at(all: [Token], at: Int) -> read tokens.Word? {
  if all.get(at) is some(:word(word)) { word } else { none }
}

// Whether these tokens say nothing about the match, and so could be the rest of a credit.
fn Directory.is_credit_text(self, rest: [Token]) -> Bool {
  for at, token in rest {
    if token is :comma | :pause { continue }
    :word(word) = token else return false
    if word.key == tokens.possessive and @teams.has(key_at(rest, at - 1)) { return false }

    // A photographer may be called Shields or Ball.
    if word.is_capitalized and word.text != word.text.upper_ascii() { continue }
    if is_verb(word.key) or titles.has(word.key) { return false }
    if not word.is_capitalized and word.key.size > 3 and phrases.has_word(word.key) { return false }
  }

  true
}

// In "a photo by" and "File photo:", the word is the caption's own.
fn begins_photo_credit(sentence: [Token], at: Int) -> Bool {
  key_at(sentence, at) == "photo"
    and (sentence.get(at + 1) is some(:pause) or key_at(sentence, at + 1) == "by")
    and key_at(sentence, at - 1) is not "file" | "a" | "the" | "this"
}

// Whether this word ends an agency's name, with a slash and a photographer after it.
fn Directory.ends_agency(self, sentence: [Token], at: Int) -> Bool {
  next = word_at(sentence, at + 1) else return false
  word = word_at(sentence, at) else return false
  if not next.follows_slash or not (word.is_capitalized or next.is_capitalized) { return false }

  // The slash in "Silvera/Berg", "captain/Silvera" or "w/ Berg" isn't a credit's.
  if @is_known(word.key) or is_common(word.key) or word.text == "w" { return false }
  rest = sentence[at + 1..]
  rest.size <= 2 or rest.all(token => token is not :word(later) or is_credit_word(later))
}

// Short words are those such as "via", "for" and the "de la" of a name.
fn is_credit_word(word: tokens.Word) -> Bool {
  word.is_capitalized or word.follows_slash or word.key.size <= 3 or agency_words.has(word.key)
}

fn Directory.is_known(self, key: Str) -> Bool { @players.has(key) or @teams.has(key) }

fn Directory.is_unknown_name_at(self, sentence: [Token], at: Int) -> Bool {
  word_at(sentence, at) is some(word) and word.is_capitalized and not @is_known(word.key)
}

// Where the agency's name starts, given its last word. Nothing may mark that, as in "tackles Joe
// Bloggs Action Images via Reuters/Jo Lee", so this takes only the words that it has a reason to.
fn Directory.agency_start(self, sentence: [Token], last: Int) -> Int {
  var start = last
  while word_at(sentence, start) is some(word) {
    previous = key_at(sentence, start - 1)
    goes_on = word.key == "via" or (word.is_capitalized and agency_words.has(word.key))
    is_joined = previous == "via"
      or (agency_words.has(word.key) and agency_words.has(previous))
      or (goes_on and @is_unknown_name_at(sentence, start - 1))
      or (goes_on and @is_known(previous) and action_ends.has(key_at(sentence, start - 2)))
    if not is_joined { break }
    start -= 1
  }

  var first = start
  while @is_unknown_name_at(sentence, first - 1) and not is_common(key_at(sentence, first - 1)) {
    first -= 1
  }

  if first == 0 or action_ends.has(key_at(sentence, first - 1)) { first } else { start }
}

fn Directory.credit_start(self, sentence: [Token], opens_caption: Bool) -> Int? {
  for at in 0..sentence.size {
    // A caption that opens with "Photo:" goes on to describe it.
    if begins_photo_credit(sentence, at) and not (opens_caption and at == 0) {
      if @is_credit_text(sentence[at..]) { return at }
    } else if @ends_agency(sentence, at) and @is_credit_text(sentence[at + 1..]) {
      return @agency_start(sentence, at)
    }
  }

  none
}

// A credit runs to the end of its sentence, since terms of use may follow it.
fn Directory.without_credits(self, all: [Token]) -> List<Token> {
  var kept = List<Token>(), start = 0
  while start < all.size {
    end = start + (all[start..].find_where(token => token is :stop) else (all.size - start))
    sentence = all[start..end]
    kept.extend(sentence[..@credit_start(sentence, start == 0) else sentence.size])
    if end < all.size { kept.push(:stop) }
    start = end + 1
  }

  kept
}
