// An event whose pictures are explained by 100 seconds of offsets from each of these.
fn event(starts: [Int]) -> Evidence {
  Evidence { spans: starts.map(first => Span { first, last: first + 100 }) }
}

fn estimate_live(events: [Evidence]) -> Estimate {
  estimate(Testimony { events, live: events, prompt: [] })
}

test "three events fix the clock, and the range allows for one of them being wrong" {
  expect estimate_live([event([0]), event([20]), event([60])])
    == :fixed(Fix { offset: 80, range: Span { first: 20, last: 120 }, basis: :events(3) })
}

test "a burst of frames counts as one event" {
  expect estimate_live([]) == :too_few_events(0)
  expect estimate_live([event([0, 1, 2, 3, 4]), event([5, 6])]) == :too_few_events(2)
}

test "a wrong caption is outvoted, however many frames it's on" {
  expect estimate_live([event([0]), event([0]), event([0, 900, 901, 902, 903])]) is :fixed(fix)
    and fix.offset == 50
}

test "a close rival leaves the clock unfixed" {
  expect estimate_live([event([0]), event([0]), event([0]), event([900]), event([900])])
    == :ambiguous
}

test "the offset explains as many pictures as it can" {
  expect estimate_live([event([0, 80]), event([0]), event([0])]) is :fixed(fix) and fix.offset == 90
}

type Start = Int where 0 <= it <= 12
type Few = List<Start> where it.size <= 3

fn evidence_of(starts: [Start]) -> Evidence { event(starts.map(start => start * 50)) }

fn explains(starts: [Start], offset: Int) -> Bool {
  starts.any(start => start * 50 <= offset <= start * 50 + 100)
}

// Each event has its live pictures, and then those from after it.
test "agrees with trying every offset" (events: [(Few, Few); 5]) {
  tally = List.filled_by(701, offset => {
    has_late = events.any(((live, late)) => explains(late, offset) and not explains(live, offset))
    events.count(((live, _)) => explains(live, offset)) + Int(has_late)
  })

  testimony = Testimony {
    events: events.map(((live, late)) => evidence_of(live + late)),
    live: events.map(((live, _)) => evidence_of(live)),
    prompt: [],
  }

  most = tally.max() else 0
  first = tally.find_where(count => count >= most - 1) else 0
  last = tally.find_last_where(count => count >= most - 1) else 0
  for start in 0..650 by 25 {
    allowed = tally[start..start + 50].max() else 0
    expect testimony.votes_against(Span { first: start, last: start + 49 })
      == if most >= allowed + 2 { some(most) } else { none }
  }

  match estimate(testimony) {
    :too_few_events(agreeing) => expect agreeing == most and most < 3
    :ambiguous => expect most >= 3 and last - first > 360
    :fixed(fix) => {
      expect most >= 3 and last - first <= 360
      expect tally[fix.offset] == most
        and fix.basis == :events(most)
        and fix.range == Span { first, last }
    }
    :frames_disagree(_, _) | :frames_contradicted(_) => panic("there are no sync frames")
  }
}
