import ./names { Directory }
import ./tests/helpers/sample

fn parts_of(text: Str) -> List<Part> { Directory(sample.record()).read(text) }

const at_break = Patterns(["at? %", "level at #"], ["half time", "the break|interval"])

test "a list matches if any of its patterns does, with any choice for a %" {
  parts = parts_of(each("at half-time", "the interval", "at the break", "level at 1-1"))
  expect at_break.covers(parts) and at_break.starts_at(parts, 0) and at_break.ends(parts)
  expect not at_break.is_in(parts_of(each("", "at half", "at the time", "level at Harbour")))
}

test "a list tells where its match is" {
  parts = parts_of("Long rests at the break today")
  expect at_break.is_in(parts) and not at_break.ends(parts) and not at_break.covers(parts[2..])
  for at in 0..=parts.size {
    expect at_break.starts_at(parts, at) == (at is 2 | 3)
    expect at_break.takes_in(parts, at) == (at is 2..=4)
  }
}
