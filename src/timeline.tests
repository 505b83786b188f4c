test parse_time {
  "1970-01-02 00:00:05"    => 86_405
  "1970-01-02T00:00:05.75" => 86_405
  "1970:01:02 00:00:05"    => 86_405
  "1969-12-31 23:59:59.5"  => -1
  "0000:00:00 00:00:00"    => none
  "15:23:10"               => none
  "1970-01-02T00:00:05+01" => none
}

expect duration_text(3725) == "1:02:05"
expect Minute.parse("45+2'") == Minute { regular: 45, added: 2 }
expect Minute.parse(each("", "45+", "-3", "1000", "HT")) is none

// Each half has two minutes added, and the break lasts 15.
fn two_halves() -> Schedule {
  Schedule.from_periods([Span { first: 0, last: 2819 }, Span { first: 3720, last: 6539 }])
    else panic("the halves are in order")
}

fn start_of(minute: Str) -> Int? { two_halves().span_of(try Minute.parse(minute))?.first }

test start_of {
  "1"    => 0
  "45+2" => 2760
  "46"   => 3720
  "90+2" => 6480
  "0"    => none
  "44+1" => none
  "45+3" => none
  "91"   => none
}

test "every second of play is in the minute that it's described as" {
  schedule = two_halves()
  for period in schedule.periods {
    for second in period.first..=period.last {
      minute = Minute.parse(schedule.describe(second)) else panic("it's during play")
      expect schedule.span_of(minute) is some(span) and span.has(second)
    }
  }
}

test "times outside play are named" {
  expect two_halves().describe(-1) == "before kickoff"
  expect two_halves().describe(3000) == "at half-time"
  expect two_halves().describe(6540) == "after the match"
  expect two_halves().break_before(3720) == 2819
  expect two_halves().break_before(each(0, 3780)) is none
  expect not two_halves().is_in_play(Span { first: 2800, last: 3800 })
}

test "extra time has its own minutes and breaks" {
  periods = [(0, 2819), (3720, 6539), (6900, 7859), (8000, 8999)]
  schedule = Schedule.from_periods(periods.map(((first, last)) => Span { first, last }))
    else panic("they're in order")
  expect [6900, 7859, 8000, 8999].map(second => schedule.describe(second)).join(" ")
    == "91' 105+1' 106' 120+2'"
  expect schedule.describe(each(6600, 7900)) == "in a break of extra time"
  expect schedule.break_before(8000) == 7859
}

test "periods have to be in order" {
  expect Schedule.from_periods([]) is none
  expect Schedule.from_periods([Span { first: 9, last: 1 }]) is none
  expect Schedule.from_periods([Span { first: 0, last: 9 }, Span { first: 5, last: 20 }]) is none
}
