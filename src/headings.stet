// Finds an agency's heading, as in "Soccer - Coastal League - Quay Road - May 9, 2026". It reads
// characters and not tokens, since "Round 9 - 9 May" would come out as a score.
import time
import ./english
import ./tokens { is_dash, is_word_char, run_end, text_of }

pub data Headed { heading: Text, rest: Text }

type DatePart = number | month | year | filler

const date_fillers = english.weekdays[..] + ["mon", "tue", "wed", "thu", "fri", "sat", "sun", "of"]

fn date_part(word: Str) -> DatePart? {
  digits = word.bytes.count(byte => byte.is_digit())
  if digits == 4 and word.size == 4 { return :year }
  if 1 <= digits <= 2 and word.slice(digits, word.size) is some("" | "st" | "nd" | "rd" | "th") {
    return :number
  }

  if word.size >= 3 and time.month_names.any(month => month.lower_ascii().starts_with(word)) {
    return :month
  }

  if date_fillers.has(word) { :filler } else { none }
}

fn is_joined_by(written: [Char], marks: Str) -> Bool {
  written.all(c => c.is_digit() or marks.char_list().has(c))
}

// Three numbers are a date only if they're written as one, and not as a formation such as 4-4-2.
fn is_date(parts: [DatePart], written: [Char]) -> Bool {
  match parts {
    [:month, :number | :year] | [:number, :month] => true
    [:month, :number, :year] | [:number, :month, :year] | [:year, :month, :number] => true
    [:number, :number, :year] | [:year, :number, :number] => is_joined_by(written, "/.-")
    [:number, :number, :number] => is_joined_by(written, "/.")
    else => false
  }
}

fn is_gap(c: Char) -> Bool { c.is_space() or c is ',' | '.' | '/' or is_dash(c) }

// The end of the longest date that starts at this index.
fn date_end(chars: [Char], start: Int) -> Int? {
  var parts = List<DatePart>(), at = start, longest: Int? = none
  while parts.size < 3 {
    end = run_end(chars, at, is_word_char)
    part = date_part(text_of(chars[at..end]).lower_ascii()) else break
    if part is not :filler {
      parts.push(part)
      if is_date(parts, chars[start..end]) { longest = end }
    }

    at = run_end(chars, end, is_gap)
  }

  longest
}

// A hyphen inside a word or a number doesn't separate fields.
fn ends_field(chars: [Char], at: Int) -> Bool {
  is_dash(chars[at]) and (chars[at] != '-' or chars.get(at + 1)?.is_space() == true)
}

// Splits a caption after the first date that ends a run of fields.
pub fn split(caption: Str) -> Headed? {
  chars = caption.char_list()
  var dashes = 0
  for at, c in chars {
    is_separator = ends_field(chars, at)
    if is_separator { dashes += 1 }

    // The date may also end the last field, as in "Soccer - League - Quay Road, May 9, 2026".
    if not is_separator and not (c is ',' and dashes >= 2) { continue }
    end = date_end(chars, run_end(chars, at + 1, next => next.is_space())) else continue
    start = run_end(chars, end, next => is_gap(next) or next is ':' | ';')
    return Headed { heading: text_of(chars[..end]), rest: text_of(chars[start..]) }
  }

  none
}
