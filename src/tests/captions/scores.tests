// Tries captions on the example match, for which moment a score is from.
import /src/record_file
import ../helpers/sample { photo }
import ../helpers/trial { Trial, problems, told, try_caption }

test "a wrong score is explained" {
  expect told(none, "Rovers won 3-1")
    == "The final score was 3-1 (Harbour City first), not 3-1 to Northgate Rovers. > Harbour City 3-1 Northgate Rovers"
  expect told("30", "Long shoots (2-1)")
    == "The score can only be 1-0 or 3-1 (Harbour City first), not 2-1."
}

// The score that's suggested, with the home team's first.
fn better_score(minute: Str?, caption: Str) -> Text {
  [.., finding] = try_caption(minute, caption).findings() else return "fine"
  if finding.correction is some(:score(score)) { "{score.home}-{score.away}" } else { "nothing" }
}

test better_score {
  "58", "Okafor scores to make it 2-1"            => "fine"
  "58", "Okafor scores to make it 1-1"            => "2-1"
  "58", "Silvera scores to make it 1-0"           => "2-1"
  "58", "Okafor scores at 1-1"                    => "fine"
  "58", "Silvera scored to make it 1-0"           => "fine"
  "84", "Weiss scores an own goal to make it 2-2" => "3-1"
  none, "Okafor scores to make it 1-0"            => "2-1"
  "5", "Long shoots at 1-0"                       => "0-0"
  "30", "Long shoots at 1-1"                      => "1-0"
  "30", "Rovers lead 1-0"                         => "1-0"
  "30", "Long shoots. Harbour won 3-1."           => "fine"
  "30", "It was 1-0 at half-time"                 => "1-1"
  "22", "Long shoots at 1-0"                      => "fine"
  "24", "Long shoots at 0-0"                      => "fine"
  "30", "Full-time 3-1, half-time 1-1"            => "fine"
  "30", "Harbour won 3-1 (HT 1-1)"                => "fine"
  "30", "Harbour won 3-1 (1-1)"                   => "fine"
  "30", "Harbour won the match 1-0"               => "3-1"
  none, "Rovers defeated 3-1 by Harbour"          => "fine"
  none, "It ended 1-1 after 90 minutes"           => "fine"
  none, "Long shoots at 1-1"                      => "fine"
  none, "Long shoots at 2-2"                      => "nothing"
  none, "The match ended 21-9"                    => "3-1"
  none, "The match ended 21-10"                   => "fine"
}

// The scores that are suggested for a picture from when it was 1-0.
fn suggested_scores(caption: Str) -> List<Text> {
  problems("30", caption)
    .filter_map(line => line.strip_prefix("suggest: Harbour City "))
    .map(rest => "{rest.cut(' ').0}")
}

test "a final and a half-time score in one sentence are each checked as what they are" {
  final = each("Full-time #", "FT #", "# at full time", "Harbour won #", "Harbour won the match #")
  half = each("half-time #", "HT #", "# at half-time", "half-time score #")
  both = each("{final}, {half}", "{half}, {final}", "{final} ({half})", "{half} and {final}")
  for (at_end, at_half, expected) in [
    ("3-1", "1-1", ""),
    ("2-1", "1-1", "3-1"),
    ("3-1", "1-0", "1-1"),
  ] {
    caption =
      both.replace(final, final.replace("#", at_end)).replace(half, half.replace("#", at_half))
    expect suggested_scores(caption).join(" ") == expected
    expect problems("30", caption).is_empty() == expected.is_empty()
  }
}

test "a score whose stage is in doubt may be any that the match had" {
  caption = each(
    "Harbour won 3-1 (#)",
    "FT 3-1 HT #",
    "# HT 3-1 FT",
    "It {each("ended", "finished")} # {each("after 90 minutes", "in normal time", "in regulation")}",
  )

  expect problems("30", caption.replace("#", "1-1")) == []
  expect problems("30", caption.replace("#", "2-2")) != []
}

test "after extra time, the score at full time is the final one" {
  extra =
    `"2026-05-09 16:52:40" }, { "start": "2026-05-09 17:00:00", "end": "2026-05-09 17:15:00" }`
  json = sample.match_json.replace(`"2026-05-09 16:52:40" }`, extra).replace(`"84"`, `"95"`)
  record = record_file.parse(json)
  trial = Trial([photo("30", "2-1 at full time"), photo("31", "2-1 after 90 minutes")], record)
  expect trial.cameras[0].flagged() == 1
  expect trial.report().contains("The final score was 3-1")
}

test "the picture's own score is still checked, whatever else is past or near half-time" {
  caption = each(
    "Harbour {each("take", "have taken", "hold")} a 1-0 lead",
    "Long {each("is fouled", "tackled by Mori", "lies injured", "pictured")} at 1-0",
    "Frustrated Rovers players react at 1-0",
    "Mori was booked and Harbour lead 1-0",
    "Kamara, booked before the break, shoots as Harbour lead 1-0",
    "Haddad, on at half-time, shoots at 1-0",
  )

  expect problems("70", caption).last() == "suggest: Harbour City 2-1 Northgate Rovers"
}

test "and so is a pictured goal's" {
  caption = each(
    "Okafor {each("scores", "scored")} to {each("make it 1-0", "put Harbour 1-0 ahead")}",
    "Okafor scores to make it 1-0 {each("after the break", "before full time")}",
    "Okafor celebrates {each("after he", "the goal that")} put Harbour 1-0 ahead",
    "Okafor celebrates after he scored to make it 1-0",
    "Okafor has put Harbour 1-0 ahead",
  )

  expect problems("58", caption).last() == "suggest: Harbour City 2-1 Northgate Rovers"
}

test "a result that's told in the past isn't just any score" {
  caption = each(
    "Harbour triumphed 2-1",
    "Harbour stunned Rovers 2-1",
    "They sealed the win 2-1",
    "The match finished at 2-1",
    "Rovers went down 2-1 to Harbour",
    "{each("They", "The hosts", "Long smiles having")} won the final 2-1",
    "Harbour {each("went on", "came from behind")} to beat ten-man Rovers 2-1",
    "Rovers were defeated in the final 2-1",
    "The final was won by Harbour 2-1",
  )

  expect problems("90+4", caption).last() == "suggest: Harbour City 3-1 Northgate Rovers"
}

test "a team that's only near a result, or a keeper who's beaten, doesn't name a winner" {
  caption = each(
    "Silvera's goal against Rovers went on to win the match 3-1",
    "Harbour overcame Rovers to win 3-1",
    "Rovers {each("go down", "fall")} 3-1 to Harbour",
    "Rovers' defeat 3-1",
    "Hartl is beaten for 1-0",
    "Rovers are being beaten 1-0 by Harbour",
    "Rovers conceded a 1-0 lead",
  )

  expect problems("30", caption) == []
}
