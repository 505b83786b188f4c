// Times of day, and where a match's minutes fall among them. A time is a count of seconds on a wall
// clock with no zone: a camera that's set to another zone just has a larger offset.
import time

// Both ends are included.
pub data Span { first: Int, last: Int }

pub fn Span.has(self, second: Int) -> Bool { @first <= second <= @last }
pub fn Span.overlaps(self, other: Span) -> Bool { @first <= other.last and other.first <= @last }
pub fn Span.contains(self, other: Span) -> Bool { @first <= other.first and other.last <= @last }

pub fn Span.widened(self, seconds: Int) -> Span {
  Span { first: @first - seconds, last: @last + seconds }
}

pub fn Span.shared_with(self, other: Span) -> Span? {
  if not @overlaps(other) { return none }
  Span { first: max(@first, other.first), last: min(@last, other.last) }
}

// Reads 2026-05-09 15:23:10, with a T in place of the space or with EXIF's colons in the date. Any
// fraction of a second is dropped.
pub fn parse_time(text: Str) -> Int? {
  (date_text, rest) = text.cut(if text.has('T') { 'T' } else { ' ' })
  date = try time.Date.parse(date_text.replace(":", "-"))
  time_of_day = try time.TimeOfDay.parse(try rest)
  date.day_number() * 86_400 + time_of_day.ms_since_midnight() / 1000
}

// Writes a length of time as H:MM:SS.
pub fn duration_text(seconds: Int) -> Text {
  "{seconds / 3600}:{(seconds / 60 % 60).zero_pad(2)}:{(seconds % 60).zero_pad(2)}"
}

// A minute as match records count them: minute 1 starts at kickoff, and 45+2 is the second minute
// of added time.
pub data Minute { regular: u8, added: u8 = 0 }

pub fn Minute.parse(text: Str) -> Minute? {
  (regular, added) = text.trim_suffix("'").cut('+')
  Minute {
    regular: try u8.of(try regular.parse_digits(10)),
    added: try u8.of(try (added else "0").parse_digits(10)),
  }
}

pub fn Minute.text(self) -> Text { minute_text(@regular, @added) }

fn minute_text(regular: Int, added: Int) -> Text {
  if added == 0 { "{regular}'" } else { "{regular}+{added}'" }
}

// How many regular minutes are played before each period, and then in all.
const minutes_before = [0, 45, 90, 105, 120]

// When each period kicked off and ended: two halves, and perhaps two of extra time.
pub type Schedule { pub readonly periods: List<Span> } where 1 <= periods.size <= 4
  claim every at, period in @periods {
    period.first < period.last and if at > 0 { @periods[at - 1].last < period.first }
  }

// Returns none unless there are one to four periods, each after the one before.
pub fn Schedule.from_periods(periods: [Span]) -> Schedule? {
  if not 1 <= periods.size <= 4 { return none }
  for index, period in periods {
    if period.last <= period.first { return none }
    if index > 0 and period.first <= periods[index - 1].last { return none }
  }

  Schedule { periods: copy periods }
}

// Returns the sixty seconds of a minute, or none if that minute wasn't played.
pub fn Schedule.span_of(self, minute: Minute) -> Span? {
  claim if result is some(span) { span.last == span.first + 59 }

  for index, period in @periods {
    before = minutes_before[index]
    end = minutes_before[index + 1]
    if not before < minute.regular <= end { continue }
    if minute.added > 0 and minute.regular != end { return none }
    first = period.first + (Int(minute.regular) + minute.added - before - 1) * 60
    return if first <= period.last { Span { first, last: first + 59 } } else { none }
  }

  none
}

// If a later period kicks off at this time, returns when the break before it began.
pub fn Schedule.break_before(self, kickoff: Int) -> Int? {
  index = try @periods.find_where(period => period.first == kickoff)
  @periods.get(index - 1)?.last
}

// Whether the whole span falls within one period.
pub fn Schedule.is_in_play(self, span: Span) -> Bool {
  @periods.any(period => period.contains(span))
}

// Whether any of the span falls within a period.
pub fn Schedule.touches_play(self, span: Span) -> Bool {
  @periods.any(period => period.overlaps(span))
}

// Names a time as a match report would, such as 23' or at half-time.
pub fn Schedule.describe(self, second: Int) -> Text {
  index = @periods.find_last_where(period => period.first <= second) else return "before kickoff"
  period = @periods[index]
  if second > period.last {
    if index == @periods.size - 1 { return "after the match" }
    return if index == 0 { "at half-time" } else { "in a break of extra time" }
  }

  minute = minutes_before[index] + (second - period.first) / 60 + 1
  regular = min(minute, minutes_before[index + 1])
  minute_text(regular, minute - regular)
}
