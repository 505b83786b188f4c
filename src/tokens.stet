// Splits a caption into words, shirt numbers, scores and punctuation.
import unicode

// `key` is the word in lower case and without accents, which hurried captions often leave out.
pub data Word { text: Text, key: Text, is_capitalized: Bool, follows_slash: Bool = false }

pub type Token =
  | word(Word)
  | number_after_name(Int)  // (9)
  | number(Int)             // No. 9 or #9, which may stand on either side of a name
  | score(Int, Int)
  | comma  // or a bracket, or a dash between phrases
  | pause  // a colon or a semicolon
  | stop

// The key of the word that stands for both 's and a bare apostrophe, as in Rovers'.
pub const possessive = "'s"

const abbreviations = ["no", "nr", "jr", "sr", "st", "v", "vs"]

// Letters that Unicode doesn't split into a plain letter and an accent.
table plain_spelling(letter: Char) -> Str? {
  'ø'        => "o"
  'æ'        => "ae"
  'œ'        => "oe"
  'ł'        => "l"
  'đ' or 'ð' => "d"
  'þ'        => "th"
  'ı'        => "i"
  else       => none
}

fn is_accent(c: Char) -> Bool { unicode.category(c) is :nonspacing_mark }
fn is_apostrophe(c: Char) -> Bool { c is '\'' | '’' | '‘' }
pub fn is_dash(c: Char) -> Bool { unicode.category(c) is :dash_punctuation }
pub fn is_word_char(c: Char) -> Bool { unicode.is_letter(c) or c.is_digit() or is_accent(c) }

fn key_of(word: Str) -> Text {
  var key = ""
  for c in unicode.nfkd(unicode.fold_full(word)).chars {
    if is_accent(c) or is_apostrophe(c) { continue }
    if plain_spelling(c) is some(plain) { key.add(plain) } else { key.push_char(c) }
  }

  key
}

pub fn text_of(chars: [Char]) -> Text {
  var text = ""
  for c in chars { text.push_char(c) }
  text
}

pub fn run_end(chars: [Char], from: Int, is_member: fn(Char) -> Bool) -> Int {
  var at = from
  while at < chars.size and is_member(chars[at]) { at += 1 }
  at
}

// Reads a whole word of at most `max_digits` digits, after any spaces. Returns it and its end.
fn small_number(chars: [Char], from: Int, max_digits: Int) -> (Int, Int)? {
  start = run_end(chars, from, c => c.is_space())
  end = run_end(chars, start, is_word_char)
  if end - start > max_digits { return none }
  (try text_of(chars[start..end]).to_int(), end)
}

// Reads 2-1, but not a formation such as 4-4-2, a date or a season.
fn score_at(chars: [Char], at: Int) -> (Token, Int)? {
  if not chars[at].is_digit() { return none }
  if at >= 2 and is_dash(chars[at - 1]) and chars[at - 2].is_digit() { return none }
  (first, first_end) = try small_number(chars, at, 2)
  dash = run_end(chars, first_end, c => c.is_space())
  if not is_dash(try chars.get(dash)) { return none }
  (second, end) = try small_number(chars, dash + 1, 2)
  if chars[end..] is [next, after, ..] and is_dash(next) and is_word_char(after) { return none }
  if min(first, second) >= 10 { return none }
  (:score(first, second), end)
}

fn shirt_number_at(chars: [Char], at: Int) -> (Token, Int)? {
  if chars[at] is '(' {
    (number, end) = try small_number(chars, at + 1, 3)
    if chars.get(end) is some(')' | ',') { return (:number_after_name(number), end + 1) }
    return none
  }

  var label_end = run_end(chars, at, c => unicode.is_letter(c) or c is '#')
  if text_of(chars[at..label_end]).lower_ascii() is not "#" | "no" | "nr" | "number" { return none }
  if chars.get(label_end) == '.' { label_end += 1 }
  (number, end) = try small_number(chars, label_end, 3)
  (:number(number), end)
}

fn is_possessive_at(chars: [Char], at: Int) -> Bool {
  if at == 0 or not is_apostrophe(chars[at]) or not is_word_char(chars[at - 1]) { return false }
  rest = chars[at + 1..run_end(chars, at + 1, is_word_char)]
  rest is ['s' | 'S'] or (rest.is_empty() and chars[at - 1] is 's' | 'S')
}

// O'Dowd is one word. Lloyd-Marsh is two, so that it's found with or without its hyphen.
fn word_at(chars: [Char], at: Int) -> (Token, Int)? {
  if is_possessive_at(chars, at) {
    end = run_end(chars, at + 1, is_word_char)
    return (:word(Word { text: possessive, key: possessive, is_capitalized: false }), end)
  }

  if not is_word_char(chars[at]) { return none }
  var end = run_end(chars, at, is_word_char)
  while chars[end..] is [mark, next, ..] and is_apostrophe(mark) and is_word_char(next) {
    if is_possessive_at(chars, end) { break }
    end = run_end(chars, end + 1, is_word_char)
  }

  text = text_of(chars[at..end])
  is_capitalized = unicode.is_letter(chars[at]) and not unicode.is_lower(chars[at])
  follows_slash = chars[..at].last_where(c => not c.is_space()) is some('/')
  (:word(Word { key: key_of(text), text, is_capitalized, follows_slash }), end)
}

fn is_abbreviation(word: Word) -> Bool {
  abbreviations.has(word.key) or (word.is_capitalized and word.key.char_count() == 1)
}

fn punctuation(chars: [Char], at: Int, before: [Token]) -> Token? {
  match chars[at] {
    '.' if before.last() is some(:word(word)) and is_abbreviation(word) => none
    '.' | '!' | '?' => :stop
    ':' | ';' => :pause
    ',' | '(' | ')' => :comma
    c if is_dash(c) and (c is '—' or chars.get(at + 1) == ' ') => :comma
    else => none
  }
}

pub fn split(caption: Str) -> List<Token> {
  chars = caption.char_list()
  var tokens = List<Token>(), at = 0
  while at < chars.size {
    found = score_at(chars, at) else shirt_number_at(chars, at) else word_at(chars, at)
    if found is some((token, end)) {
      tokens.push(token)
      at = end
    } else {
      if punctuation(chars, at, tokens) is some(mark) { tokens.push(mark) }
      at += 1
    }
  }

  tokens
}

// The keys of a name's words, to compare with a caption's.
pub fn keys(name: Str) -> List<Text> {
  split(name).filter_map(token => if token is :word(word) { word.key } else { none })
}
