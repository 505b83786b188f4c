// These tests run the real main on a simulated machine.
import server/scenarios { CommandResult, run_command, write_file }
import ./tests/helpers/sample

with scenarios

// Runs the command with these arguments, beside the files match.json and photos.csv.
pub fn run_with(arguments: Str, photos: [u8], record: [u8] = sample.match_json) -> CommandResult {
  var result = CommandResult {}
  scenarios.run(main, autostart: false, () => {
    write_file("match.json", record)
    write_file("photos.csv", photos)
    result = run_command(arguments)
  })

  result
}

// Runs it on these rows of photos.
pub fn run_on(
  rows: Str,
  options: Str = "",
  header: Str = "id,camera,time,caption",
  record: [u8] = sample.match_json,
) -> CommandResult {
  run_with("match.json photos.csv{options}", "{header}\n{rows}", record)
}

pub fn run_synced(rows: Str, options: Str = "", record: [u8] = sample.match_json) -> CommandResult {
  run_on(rows, options, "id,camera,time,caption,sync", record)
}

test "a wrong number and a wrong team are corrected" {
  result = run_on("a.jpg,A,,Rovers' Silvera (7)\nb.jpg,A,,Pereira (3)\nc.jpg,A,,Pereira (7)")
  expect result.exit_code == 1
  expect result.stdout == """
    Camera A, 3 pictures
      Time-based checks are unavailable: its clock needs 3 identifiable events that agree, and has 0.

      a.jpg, time-based checks unavailable
        "Rovers' Silvera (7)"
        wrong number: Marco Silvera wears 9, not 7.
          suggest: No. 9
        wrong team: Marco Silvera plays for Harbour City.
          suggest: Harbour City

      b.jpg, time-based checks unavailable
        "Pereira (3)"
        wrong number: João Pereira wears 10 and Rui Pereira wears 7, not 3.

    2 of 3 captions to correct. Time-based checks were unavailable for 3.

    """
}

test "it exits with 0 when nothing is wrong" {
  expect run_on(each("", "a.jpg,A,,Silvera (9)")).exit_code == 0
}

test "a caption can't control the terminal" {
  expect run_on("a.jpg,A,,\"Reed (9)\n\u{1b}[2J\"").stdout.contains("\"Reed (9) \u{fffd}[2J\"")
}

test "bad input is refused with its file's name" {
  photos = "id,camera,time,caption\n,A,,Reed"
  expect run_on(",A,,Reed")
    == CommandResult { exit_code: 2, stderr: "captions: photos.csv: line 2: the id is blank\n" }
  expect run_with("photos.csv photos.csv", photos).stderr.starts_with("captions: photos.csv: ")
  expect run_with("match.json x", photos)
    == CommandResult { exit_code: 2, stderr: "captions: \"x\": no such file or folder\n" }
  expect run_with("match.json", photos).exit_code == 2
}

const timed_rows = """
  4.jpg,A,2026-05-09 14:55:00,Fans sing
  1.jpg,A,2026-05-09 14:11:50,Reed is booked
  2.jpg,A,2026-05-09 14:22:50,Silvera scores
  3.jpg,A,2026-05-09 15:20:40,Berg replaces Silvera
  5.jpg,A,,Silvera shoots
  """

test "--all lists every picture with its time and event" {
  expect run_on(timed_rows, " --all").stdout == """
    Camera A, 5 pictures
      Its clock is 1:00:29 slow, to within 90 s, going by 3 events.

      5.jpg, time-based checks unavailable
        "Silvera shoots"

      1.jpg, taken at about 12': yellow card for Tom Reed (12')
        "Reed is booked"

      2.jpg, taken at about 23': goal by Marco Silvera (23')
        "Silvera scores"

      4.jpg, taken at half-time
        "Fans sing"

      3.jpg, taken at about 63': Jonas Berg on for Marco Silvera (63')
        "Berg replaces Silvera"

    0 of 5 captions to correct. Time-based checks were unavailable for 1.

    """
}

const example_photos: [u8] = embed "../examples/photos.csv"
const example_report: [u8] = embed "../examples/report.txt"

test "the example gives its report" {
  result = run_with("match.json photos.csv", example_photos)
  expect result.exit_code == 1 and result.stderr == ""
  expect result.stdout == example_report.utf8_lossy()
}

// Enough pictures to fix camera A's clock.
pub const anchor_rows = """
  a,A,2026-05-09 15:12:00,Tom Reed is booked.
  b,A,2026-05-09 15:23:00,Marco Silvera scores.
  c,A,2026-05-09 15:34:00,Idris Kamara is booked.

  """

test "a mention of the touchline or the stands doesn't bring back a player who has left" {
  rows = """
    p1,A,2026-05-09 16:40:00,Harbour City's Marco Slivera (9) keeps the ball in play on the touchline.
    p2,A,2026-05-09 16:40:05,Harbour City's Bloggs (9) celebrates in front of the fans in the stands.
    p3,A,2026-05-09 16:40:08,Harbour City's Marco Slivera (9) watches from the bench.
    p4,A,2026-05-09 15:30:00,Harbour City's Marco Slivera (9) keeps the ball in play on the touchline.
    """

  result = run_on(anchor_rows + rows)
  expect result.exit_code == 1
  expect result.stdout == """
    Camera A, 7 pictures
      Its clock is 0:00:19 slow, to within 90 s, going by 3 events.

      p4, taken at about 30'
        "Harbour City's Marco Slivera (9) keeps the ball in play on the touchline."
        impossible identification: Marco Slivera isn't in either lineup.
          suggest: Marco Silvera (9) of Harbour City

      p1, taken at about 83'
        "Harbour City's Marco Slivera (9) keeps the ball in play on the touchline."
        impossible identification: Marco Slivera isn't in either lineup.

      p2, taken at about 83'
        "Harbour City's Bloggs (9) celebrates in front of the fans in the stands."
        impossible identification: Bloggs isn't in either lineup.

      p3, taken at about 83'
        "Harbour City's Marco Slivera (9) watches from the bench."
        impossible identification: Marco Slivera isn't in either lineup.
          suggest: Marco Silvera (9) of Harbour City

    4 of 7 captions to correct.

    """
}

test "three agency captions fix the clock, and are quoted whole" {
  rows = """
    a,A,2026-05-09 15:12:00,"Soccer Football - Coastal League - Harbour City v Northgate Rovers - Quay Road, Porthaven, Britain - May 9, 2026 Northgate Rovers' Tom Reed reacts after being booked REUTERS/Jo Lee"
    b,A,2026-05-09 15:23:00,"Soccer Football - Coastal League - Harbour City v Northgate Rovers - Quay Road, Porthaven, Britain - May 9, 2026 Harbour City's Marco Silvera celebrates after scoring REUTERS/Jo Lee"
    c,A,2026-05-09 15:34:00,"Soccer Football - Coastal League - Harbour City v Northgate Rovers - Quay Road, Porthaven, Britain - May 9, 2026 Harbour City's Idris Kamara is shown a yellow card REUTERS/Jo Lee"
    """

  result = run_on(rows, " --all")
  expect result.exit_code == 0
  expect result.stdout == """
    Camera A, 3 pictures
      Its clock is 0:00:19 slow, to within 90 s, going by 3 events.

      a, taken at about 12': yellow card for Tom Reed (12')
        "Soccer Football - Coastal League - Harbour City v Northgate Rovers - Quay Road, Porthaven, Britain - May 9, 2026 Northgate Rovers' Tom Reed reacts after being booked REUTERS/Jo Lee"

      b, taken at about 23': goal by Marco Silvera (23')
        "Soccer Football - Coastal League - Harbour City v Northgate Rovers - Quay Road, Porthaven, Britain - May 9, 2026 Harbour City's Marco Silvera celebrates after scoring REUTERS/Jo Lee"

      c, taken at about 34': yellow card for Idris Kamara (34')
        "Soccer Football - Coastal League - Harbour City v Northgate Rovers - Quay Road, Porthaven, Britain - May 9, 2026 Harbour City's Idris Kamara is shown a yellow card REUTERS/Jo Lee"

    0 of 3 captions to correct.

    """
}

test "a credit names no player" {
  rows = """
    p1,A,2026-05-09 15:30:00,"Soccer Football - Coastal League - Harbour City v Northgate Rovers - Quay Road, Porthaven, Britain - May 9, 2026 Harbour City's Ben Long controls the ball REUTERS/Jo Lee"
    p2,A,2026-05-09 15:30:05,"Soccer Football - Coastal League - Harbour City v Northgate Rovers - Quay Road, Porthaven, Britain - May 9, 2026 Harbour City's Ben Long heads the ball Action Images via Reuters/Sam Reed"
    p3,A,2026-05-09 15:30:08,Harbour City's Ben Long controls the ball Photo: Jo Lee/dpa
    """

  result = run_on(anchor_rows + rows)
  expect result.exit_code == 0
  expect result.stdout == """
    Camera A, 6 pictures
      Its clock is 0:00:19 slow, to within 90 s, going by 3 events.

    0 of 6 captions to correct.

    """
}

test "mistakes between a heading and a credit are reported" {
  rows = """
    p1,A,2026-05-09 15:23:00,"Soccer Football - Coastal League - Harbour City v Northgate Rovers - Quay Road, Porthaven, Britain - May 9, 2026 Harbour City's Chidi Okafor celebrates after scoring REUTERS/Jo Lee"
    p2,A,2026-05-09 15:30:00,"Soccer Football - Coastal League - Harbour City v Northgate Rovers - Quay Road, Porthaven, Britain - May 9, 2026 Harbour City's Joe Bloggs controls the ball REUTERS/Jo Lee"
    """

  result = run_on(anchor_rows + rows)
  expect result.exit_code == 1
  expect result.stdout == """
    Camera A, 5 pictures
      Its clock is 0:00:19 slow, to within 90 s, going by 3 events.

      p1, taken at about 23': goal by Marco Silvera (23')
        "Soccer Football - Coastal League - Harbour City v Northgate Rovers - Quay Road, Porthaven, Britain - May 9, 2026 Harbour City's Chidi Okafor celebrates after scoring REUTERS/Jo Lee"
        impossible identification: The record has no goal by Chidi Okafor at this time, only at 58'.
          suggest: Marco Silvera (9) of Harbour City

      p2, taken at about 30'
        "Soccer Football - Coastal League - Harbour City v Northgate Rovers - Quay Road, Porthaven, Britain - May 9, 2026 Harbour City's Joe Bloggs controls the ball REUTERS/Jo Lee"
        impossible identification: Joe Bloggs isn't in either lineup.

    2 of 5 captions to correct.

    """
}

test "places in the frame and nationalities name no player" {
  rows = """
    a,A,2026-05-09 15:12:00,Northgate Rovers' Tom Reed (2nd L) is booked.
    b,A,2026-05-09 15:23:00,Harbour City's Marco Silvera (C) celebrates after scoring.
    c,A,2026-05-09 15:34:00,Harbour City's Idris Kamara (R) is booked.
    p1,A,2026-05-09 15:30:00,Harbour City's English midfielder #06 Ben Long (L) vies with Northgate Rovers' Japanese midfielder #10 Kenji Mori (R).
    """

  result = run_on(rows, " --all")
  expect result.exit_code == 0
  expect result.stdout == """
    Camera A, 4 pictures
      Its clock is 0:00:19 slow, to within 90 s, going by 3 events.

      a, taken at about 12': yellow card for Tom Reed (12')
        "Northgate Rovers' Tom Reed (2nd L) is booked."

      b, taken at about 23': goal by Marco Silvera (23')
        "Harbour City's Marco Silvera (C) celebrates after scoring."

      p1, taken at about 30'
        "Harbour City's English midfielder #06 Ben Long (L) vies with Northgate Rovers' Japanese midfielder #10 Kenji Mori (R)."

      c, taken at about 34': yellow card for Idris Kamara (34')
        "Harbour City's Idris Kamara (R) is booked."

    0 of 4 captions to correct.

    """
}

test "mistakes beside a place in the frame or a nationality are reported" {
  rows = """
    p1,A,2026-05-09 15:30:00,Northgate Rovers' English midfielder Ben Long (L) controls the ball.
    p2,A,2026-05-09 15:30:05,Ben Long (L) vies with Northgate Rovers' South Korean midfielder #12 Kenji Mori (R).
    p3,A,2026-05-09 16:40:00,Kenji Mori (L) vies with Harbour City's Brazilian forward Marco Silvera (R).
    """

  result = run_on(anchor_rows + rows)
  expect result.exit_code == 1
  expect result.stdout == """
    Camera A, 6 pictures
      Its clock is 0:00:19 slow, to within 90 s, going by 3 events.

      p1, taken at about 30'
        "Northgate Rovers' English midfielder Ben Long (L) controls the ball."
        wrong team: Ben Long plays for Harbour City.
          suggest: Harbour City

      p2, taken at about 31'
        "Ben Long (L) vies with Northgate Rovers' South Korean midfielder #12 Kenji Mori (R)."
        wrong number: Kenji Mori wears 10, not 12.
          suggest: No. 10

      p3, taken at about 83'
        "Kenji Mori (L) vies with Harbour City's Brazilian forward Marco Silvera (R)."
        impossible identification: Marco Silvera had been substituted at 63'.
          suggest: Theo Lloyd-Marsh (17) of Harbour City

    3 of 6 captions to correct.

    """
}

test "a bracket with a digit and a word of another script is read like any other" {
  result = run_on("a.jpg,A,,Silvera (9号) shoots\nb.jpg,A,,Long (7) shoots (2026년)")
  expect result.exit_code == 1 and result.stderr == ""
  expect result.stdout.contains("Ben Long wears 6, not 7.")
}

test "pictures from after events count as one event between them" {
  rows = """
    a1,A,2026-05-09 15:17:00,Reed reacts after being booked.
    a2,A,2026-05-09 15:39:00,Kamara reacts after being booked.
    a3,A,2026-05-09 16:22:50,Berg shoots.
    a4,A,2026-05-09 16:25:50,Silvera applauds the fans after being substituted.
    b1,B,2026-05-09 15:12:00,Reed reacts after being booked.
    b2,B,2026-05-09 15:23:00,Silvera celebrates after scoring.
    b3,B,2026-05-09 15:34:00,Kamara reacts after being booked.
    """

  result = run_on(rows)
  expect result.exit_code == 0
  expect result.stdout == """
    Camera A, 4 pictures
      Time-based checks are unavailable: its clock needs 3 identifiable events that agree, and has 1.

    Camera B, 3 pictures
      Time-based checks are unavailable: its clock needs 3 identifiable events that agree, and has 2.

    0 of 7 captions to correct. Time-based checks were unavailable for 7.

    """
}

test "two late pictures don't pull the margin off the true offset" {
  rows = """
    a,A,2026-05-09 15:14:40,Reed reacts after being booked.
    b,A,2026-05-09 15:23:00,Silvera scores.
    c,A,2026-05-09 15:36:40,Kamara reacts after being booked.
    d,A,2026-05-09 16:15:50,Okafor celebrates after scoring.
    p1,A,2026-05-09 16:20:25,Marco Slivera (9) shoots.
    """

  result = run_on(rows)
  expect result.exit_code == 1
  expect result.stdout == """
    Camera A, 5 pictures
      Its clock is 0:01:01 fast, to within 170 s, going by 3 events.

      p1, taken at about 62'
        "Marco Slivera (9) shoots."
        impossible identification: Marco Slivera isn't in either lineup.

    1 of 5 captions to correct.

    """
}

test "a player who has left is carried off only around the time that they left" {
  rows = """
    p1,A,2026-05-09 16:20:30,Harbour City's Bloggs (9) is carried off.
    p2,A,2026-05-09 16:40:00,Harbour City's Bloggs (9) is carried off.
    p3,A,2026-05-09 16:40:05,Harbour City's Marco Slivera (9) is stretchered off.
    p4,A,2026-05-09 16:40:10,Harbour City's Marco Slivera (9) watches from the bench.
    p5,A,2026-05-09 17:00:00,Harbour City's Marco Slivera (9) is helped off.
    """

  result = run_on(anchor_rows + rows)
  expect result.exit_code == 1
  expect result.stdout == """
    Camera A, 8 pictures
      Its clock is 0:00:19 slow, to within 90 s, going by 3 events.

      p1, taken at about 63'
        "Harbour City's Bloggs (9) is carried off."
        impossible identification: Bloggs isn't in either lineup.
          suggest: Marco Silvera (9) of Harbour City

      p2, taken at about 83'
        "Harbour City's Bloggs (9) is carried off."
        impossible identification: Bloggs isn't in either lineup.

      p3, taken at about 83'
        "Harbour City's Marco Slivera (9) is stretchered off."
        impossible identification: Marco Slivera isn't in either lineup.

      p4, taken at about 83'
        "Harbour City's Marco Slivera (9) watches from the bench."
        impossible identification: Marco Slivera isn't in either lineup.
          suggest: Marco Silvera (9) of Harbour City

      p5, taken after the match
        "Harbour City's Marco Slivera (9) is helped off."
        impossible identification: Marco Slivera isn't in either lineup.
          suggest: Marco Silvera (9) of Harbour City

    5 of 8 captions to correct.

    """
}

test "a number isn't corrected for a player who wasn't on the field" {
  rows = """
    p1,A,2026-05-09 15:29:30,Berg (9) applauds.
    p2,A,2026-05-09 15:29:35,Albers (9) applauds.
    p3,A,2026-05-09 15:29:40,Silvera (14) applauds.
    p4,A,2026-05-09 16:27:30,Silvera (14) applauds.
    p5,A,2026-05-09 16:27:35,Silvera (14) watches from the bench.
    p6,A,2026-05-09 16:40:00,Reed (5) applauds.
    p7,A,2026-05-09 17:00:00,Silvera (14) applauds.
    """

  result = run_on(anchor_rows + rows)
  expect result.exit_code == 1
  expect result.stdout == """
    Camera A, 10 pictures
      Its clock is 0:00:19 slow, to within 90 s, going by 3 events.

      p1, taken at about 30'
        "Berg (9) applauds."
        wrong number: Jonas Berg wears 14, not 9, and didn't come on until 63'.

      p2, taken at about 30'
        "Albers (9) applauds."
        wrong number: Nico Albers wears 12, not 9, and was an unused substitute.

      p3, taken at about 30'
        "Silvera (14) applauds."
        wrong number: Marco Silvera wears 9, not 14.
          suggest: No. 9

      p4, taken at about 70'
        "Silvera (14) applauds."
        wrong number: Marco Silvera wears 9, not 14, and had been substituted at 63'.

      p5, taken at about 70'
        "Silvera (14) watches from the bench."
        wrong number: Marco Silvera wears 9, not 14.
          suggest: No. 9

      p6, taken at about 83'
        "Reed (5) applauds."
        wrong number: Tom Reed wears 4, not 5, and had been sent off at 71'.

      p7, taken after the match
        "Silvera (14) applauds."
        wrong number: Marco Silvera wears 9, not 14.
          suggest: No. 9

    7 of 10 captions to correct.

    """
}

test "the touchline and a position after the name don't excuse play" {
  rows = """
    p1,A,2026-05-09 15:29:30,Silvera controls the ball on the touchline.
    p2,A,2026-05-09 16:40:00,Silvera controls the ball on the touchline.
    p3,A,2026-05-09 16:40:05,Silvera is tackled by Mori on the sidelines.
    p4,A,2026-05-09 16:40:10,Silvera the striker shoots.
    p5,A,2026-05-09 16:40:15,Albers controls the ball as he warms up on the touchline.
    p6,A,2026-05-09 16:40:20,Silvera catches the ball in the dugout.
    p7,A,2026-05-09 16:40:25,Silvera applauds on the touchline.
    """

  result = run_on(anchor_rows + rows)
  expect result.exit_code == 1
  expect result.stdout == """
    Camera A, 10 pictures
      Its clock is 0:00:19 slow, to within 90 s, going by 3 events.

      p2, taken at about 83'
        "Silvera controls the ball on the touchline."
        impossible identification: Marco Silvera had been substituted at 63'.
          suggest: Theo Lloyd-Marsh (17) of Harbour City

      p3, taken at about 83'
        "Silvera is tackled by Mori on the sidelines."
        impossible identification: Marco Silvera had been substituted at 63'.
          suggest: Theo Lloyd-Marsh (17) of Harbour City

      p4, taken at about 83'
        "Silvera the striker shoots."
        impossible identification: Marco Silvera had been substituted at 63'.
          suggest: Theo Lloyd-Marsh (17) of Harbour City

    3 of 10 captions to correct.

    """
}

test "plain wordings of play are checked, for both players" {
  rows = """
    p1,A,2026-05-09 16:40:00,Marco Silvera of Harbour City battles for possession with Kenji Mori of Northgate Rovers.
    p2,A,2026-05-09 16:40:05,Silvera goes for a header.
    p3,A,2026-05-09 16:40:10,Silvera attempts a shot.
    p4,A,2026-05-09 16:40:15,Mori holds off Silvera.
    p5,A,2026-05-09 16:40:20,Marco Silvera of Harbour City on the ball.
    p6,A,2026-05-09 16:40:25,Mori is put under pressure by Silvera.
    p7,A,2026-05-09 16:40:30,Mori controls the ball under pressure from Silvera.
    p8,A,2026-05-09 16:40:40,Silvera watches from the bench as Mori holds off Long.
    """

  result = run_on(anchor_rows + rows)
  expect result.exit_code == 1
  expect result.stdout == """
    Camera A, 11 pictures
      Its clock is 0:00:19 slow, to within 90 s, going by 3 events.

      p1, taken at about 83'
        "Marco Silvera of Harbour City battles for possession with Kenji Mori of Northgate Rovers."
        impossible identification: Marco Silvera had been substituted at 63'.
          suggest: Theo Lloyd-Marsh (17) of Harbour City

      p2, taken at about 83'
        "Silvera goes for a header."
        impossible identification: Marco Silvera had been substituted at 63'.
          suggest: Theo Lloyd-Marsh (17) of Harbour City

      p3, taken at about 83'
        "Silvera attempts a shot."
        impossible identification: Marco Silvera had been substituted at 63'.
          suggest: Theo Lloyd-Marsh (17) of Harbour City

      p4, taken at about 83'
        "Mori holds off Silvera."
        impossible identification: Marco Silvera had been substituted at 63'.
          suggest: Theo Lloyd-Marsh (17) of Harbour City

      p5, taken at about 83'
        "Marco Silvera of Harbour City on the ball."
        impossible identification: Marco Silvera had been substituted at 63'.
          suggest: Theo Lloyd-Marsh (17) of Harbour City

      p6, taken at about 83'
        "Mori is put under pressure by Silvera."
        impossible identification: Marco Silvera had been substituted at 63'.
          suggest: Theo Lloyd-Marsh (17) of Harbour City

      p7, taken at about 83'
        "Mori controls the ball under pressure from Silvera."
        impossible identification: Marco Silvera had been substituted at 63'.
          suggest: Theo Lloyd-Marsh (17) of Harbour City

    7 of 11 captions to correct.

    """
}

test "a misspelt name is reported if it's given with its team" {
  rows = """
    p1,A,2026-05-09 15:29:30,Harbour City's Chidi Okafur reacts.
    p2,A,2026-05-09 15:29:35,Harbour's Slivera celebrates.
    p3,A,2026-05-09 15:29:40,Harbour City's Peter Long reacts.
    p4,A,2026-05-09 15:29:45,Harbour City's Pat Doyle reacts.
    p5,A,2026-05-09 15:29:50,Harbour City coach Chidi Okafur reacts.
    p6,A,2026-05-09 16:40:00,Marco Slivera of Harbour City celebrates.
    """

  result = run_on(anchor_rows + rows)
  expect result.exit_code == 1
  expect result.stdout == """
    Camera A, 9 pictures
      Its clock is 0:00:19 slow, to within 90 s, going by 3 events.

      p1, taken at about 30'
        "Harbour City's Chidi Okafur reacts."
        impossible identification: Chidi Okafur isn't in either lineup.
          suggest: Chidi Okafor (7) of Harbour City

      p2, taken at about 30'
        "Harbour's Slivera celebrates."
        impossible identification: Slivera isn't in either lineup.
          suggest: Marco Silvera (9) of Harbour City

      p6, taken at about 83'
        "Marco Slivera of Harbour City celebrates."
        impossible identification: Marco Slivera isn't in either lineup.

    3 of 9 captions to correct.

    """
}

pub fn refused(message: Str) -> CommandResult {
  CommandResult { exit_code: 2, stderr: "captions: photos.csv: {message}\n" }
}

test "a sync frame needs a time, and a minute that was played" {
  rows = """
    p1,Lee,2026-05-09 15:23:00,Marco Silvera scores.,23
    p2,Lee,2026-05-09 15:50:00,Ben Long shoots.,45+9
    """

  expect run_synced(rows) == refused("line 3: none of the periods has a minute 45+9")
  expect run_synced("p1,Lee,,Marco Silvera scores.,23")
    == refused("line 2: a sync frame needs a time")
}

test "a picture of the time fixes a clock, without events" {
  rows = """
    s1,Lee,2026-05-09 14:34:00,,2026-05-09 14:30:00
    p1,Lee,2026-05-09 15:27:00,Marco Silvera scores to make it 1-0.,
    p2,Lee,2026-05-09 15:33:30,Ben Long shoots with the score at 2-0.,
    p3,Lee,2026-05-09 16:27:00,Silvera shoots.,
    p4,Lee,2026-05-09 16:44:00,Tom Reed tackles Ben Long.,
    """

  result = run_synced(rows, " --all")
  expect result.exit_code == 1
  expect result.stdout == """
    Camera Lee, 5 pictures
      Its clock is 0:04:00 fast, to within 10 s, going by 1 sync frame.

      s1, taken before kickoff
        ""

      p1, taken at about 23': goal by Marco Silvera (23')
        "Marco Silvera scores to make it 1-0."

      p2, taken at about 30'
        "Ben Long shoots with the score at 2-0."
        wrong score: The score can only be 1-0 (Harbour City first), not 2-0.
          suggest: Harbour City 1-0 Northgate Rovers

      p3, taken at about 65'
        "Silvera shoots."
        impossible identification: Marco Silvera had been substituted at 63'.
          suggest: Jonas Berg (14) of Harbour City

      p4, taken at about 82'
        "Tom Reed tackles Ben Long."
        impossible identification: Tom Reed had been sent off at 71'.

    3 of 5 captions to correct.

    """
}

test "minutes fix a clock, and a sync frame is checked like any other picture" {
  rows = """
    o1,Osei,2026-05-09 14:23:00,Marco Silvera scores.,23
    o2,Osei,2026-05-09 14:47:00,Northgate players celebrate.,45+1
    o3,Osei,2026-05-09 15:27:50,Silvera shoots.,
    k1,Kim,2026-05-09 16:20:00,Marco Silvera scores.,58'
    k2,Kim,2026-05-09 16:44:00,Ben Long shoots.,
    """

  result = run_synced(rows, " --all")
  expect result.exit_code == 1
  expect result.stdout == """
    Camera Osei, 3 pictures
      Its clock is 0:59:49 slow, to within 60 s, going by 2 sync frames.

      o1, taken at about 23': goal by Marco Silvera (23')
        "Marco Silvera scores."

      o2, taken at about 45+2'
        "Northgate players celebrate."

      o3, taken at about 70'
        "Silvera shoots."
        impossible identification: Marco Silvera had been substituted at 63'.
          suggest: Jonas Berg (14) of Harbour City

    Camera Kim, 2 pictures
      Its clock is 0:03:51 fast, to within 90 s, going by 1 sync frame.

      k1, taken at about 58': goal by Chidi Okafor (58')
        "Marco Silvera scores."
        impossible identification: The record has no goal by Marco Silvera at this time, only at 23'.
          suggest: Chidi Okafor (7) of Harbour City

      k2, taken at about 82'
        "Ben Long shoots."

    2 of 5 captions to correct.

    """
}

test "events that contradict a sync frame leave the clock unfixed" {
  rows = """
    s1,Lee,2026-05-09 14:30:00,,2026-05-09 13:30:00
    a1,Lee,2026-05-09 15:12:00,Tom Reed is booked.,
    a2,Lee,2026-05-09 15:23:00,Marco Silvera scores.,
    p1,Lee,2026-05-09 16:27:30,Silvera shoots.,
    s2,Osei,2026-05-09 14:30:00,,2026-05-09 14:30:05
    b1,Osei,2026-05-09 15:12:00,Tom Reed is booked.,
    b2,Osei,2026-05-09 15:23:00,Marco Silvera scores.,
    b3,Osei,2026-05-09 15:34:00,Idris Kamara is booked.,
    p2,Osei,2026-05-09 16:23:00,Silvera shoots.,
    """

  result = run_synced(rows)
  expect result.exit_code == 1
  expect result.stdout == """
    Camera Lee, 4 pictures
      Time-based checks are unavailable: 2 identifiable events contradict its sync frames.

    Camera Osei, 5 pictures
      Its clock is 0:00:05 slow, to within 10 s, going by 1 sync frame.

      p2, taken at about 65'
        "Silvera shoots."
        impossible identification: Marco Silvera had been substituted at 63'.
          suggest: Jonas Berg (14) of Harbour City

    1 of 9 captions to correct. Time-based checks were unavailable for 4.

    """
}

test "a link sets a clock from another camera's, however that was fixed" {
  rows = """
    r1,Remote,2026-05-09 03:00:00,The ball hits the net.,Lee/a2
    r2,Remote,2026-05-09 04:04:30,Silvera shoots.,
    a1,Lee,2026-05-09 15:12:00,Tom Reed is booked.,
    a2,Lee,2026-05-09 15:23:00,Marco Silvera scores.,
    a3,Lee,2026-05-09 15:34:00,Idris Kamara is booked.,
    t1,Tele,2026-05-09 15:30:00,,2026:05:09 15:30:00
    w1,Wide,2026-05-09 15:31:00,Kenji Mori shoots.,Tele/t1
    w2,Wide,2026-05-09 16:41:00,Tom Reed shoots.,
    """

  result = run_synced(rows)
  expect result.exit_code == 1
  expect result.stdout == """
    Camera Remote, 2 pictures
      Its clock is 12:23:19 slow, to within 95 s, going by 1 sync frame.

      r2, taken at about 70'
        "Silvera shoots."
        impossible identification: Marco Silvera had been substituted at 63'.
          suggest: Jonas Berg (14) of Harbour City

    Camera Lee, 3 pictures
      Its clock is 0:00:19 slow, to within 90 s, going by 3 events.

    Camera Tele, 1 picture
      Its clock is 0:00:00 fast, to within 10 s, going by 1 sync frame.

    Camera Wide, 2 pictures
      Its clock is 0:01:00 fast, to within 15 s, going by 1 sync frame.

      w2, taken at about 82'
        "Tom Reed shoots."
        impossible identification: Tom Reed had been sent off at 71'.

    2 of 8 captions to correct.

    """
}

test "a link to a camera that has a link is refused" {
  rows = """
    p1,Lee,2026-05-09 15:23:00,Marco Silvera scores.,23
    o1,Osei,2026-05-09 15:24:00,Ben Long shoots.,Lee/p1
    r1,Remote,2026-05-09 15:25:00,Ben Long shoots.,Osei/o1
    """

  expect run_synced(rows)
    == refused(`line 4: the link "Osei/o1" is to a camera that has a link itself`)
}

test "sync frames that disagree are named, and so are the links that can't be used" {
  rows = """
    o1,Osei,2026-05-09 15:00:00,,2026-05-09 15:00:00
    o2,Osei,2026-05-09 15:23:00,Marco Silvera (7) scores.,23
    o3,Osei,2026-05-09 16:27:30,Silvera shoots.,
    o4,Osei,2026-05-09 16:55:00,,2026-05-09 16:54:39
    r1,Remote,2026-05-09 15:25:00,The ball hits the net.,Osei/o2
    r2,Remote,2026-05-09 16:29:30,Silvera shoots.,
    w1,Wide,2026-05-09 15:23:00,The ball hits the net.,Osei/o2
    w2,Wide,2026-05-09 16:27:30,Silvera shoots.,2026-05-09 16:27:00
    """

  result = run_synced(rows)
  expect result.exit_code == 1
  expect result.stdout == """
    Camera Osei, 4 pictures
      Time-based checks are unavailable: sync frames o1 and o4 disagree.

      o2, time-based checks unavailable
        "Marco Silvera (7) scores."
        wrong number: Marco Silvera wears 9, not 7.
          suggest: No. 9

    Camera Remote, 2 pictures
      Time-based checks are unavailable: its clock needs 3 identifiable events that agree, and has 0.
      Sync frame r1 wasn't used: the clock of Osei isn't fixed.

    Camera Wide, 2 pictures
      Its clock is 0:00:30 fast, to within 10 s, going by 1 sync frame.
      Sync frame w1 wasn't used: the clock of Osei isn't fixed.

      w2, taken at about 69'
        "Silvera shoots."
        impossible identification: Marco Silvera had been substituted at 63'.
          suggest: Jonas Berg (14) of Harbour City

    2 of 8 captions to correct. Time-based checks were unavailable for 6.

    """
}

test "the wearer of a wrong number is offered, for each player who's in play" {
  rows = """
    a1,Lee,2026-05-09 15:12:00,Tom Reed is booked.
    a2,Lee,2026-05-09 15:23:00,Marco Silvera scores.
    p1,Lee,2026-05-09 15:29:30,Marco Silvera (7) shoots.
    p2,Lee,2026-05-09 15:29:31,Northgate Rovers' #8 Kenji Mori tackles Ben Long (6).
    p3,Lee,2026-05-09 15:29:32,Okafor (9) vies with Weiss (6).
    a3,Lee,2026-05-09 15:34:00,Idris Kamara is booked.
    """

  result = run_on(rows)
  expect result.exit_code == 1
  expect result.stdout == """
    Camera Lee, 6 pictures
      Its clock is 0:00:19 slow, to within 90 s, going by 3 events.

      p1, taken at about 30'
        "Marco Silvera (7) shoots."
        wrong number: Marco Silvera wears 9, not 7.
          suggest: No. 9
          or: Chidi Okafor (7) of Harbour City

      p2, taken at about 30'
        "Northgate Rovers' #8 Kenji Mori tackles Ben Long (6)."
        wrong number: Kenji Mori wears 10, not 8.
          suggest: No. 10
          or: Emil Novak (8) of Northgate Rovers

      p3, taken at about 30'
        "Okafor (9) vies with Weiss (6)."
        wrong number: Chidi Okafor wears 7, not 9.
          suggest: No. 7
          or: Marco Silvera (9) of Harbour City
        wrong number: Anton Weiss wears 5, not 6.
          suggest: No. 5
          or: Kofi Mensah (6) of Northgate Rovers

    3 of 6 captions to correct.

    """
}

test "the wearer is from the team that the caption gives, or else the player's own" {
  rows = """
    a1,Lee,2026-05-09 15:12:00,Tom Reed is booked.
    a2,Lee,2026-05-09 15:23:00,Marco Silvera scores.
    p1,Lee,2026-05-09 15:29:30,Northgate Rovers' Marco Silvera (7) shoots.
    p2,Lee,2026-05-09 15:29:31,Northgate Rovers' Marco Silvera (9) shoots.
    p3,Lee,2026-05-09 15:29:32,Harbour City's Pereira (8) shoots.
    p4,Lee,2026-05-09 15:29:33,Pereira (8) shoots.
    a3,Lee,2026-05-09 15:34:00,Idris Kamara is booked.
    """

  result = run_on(rows)
  expect result.exit_code == 1
  expect result.stdout == """
    Camera Lee, 7 pictures
      Its clock is 0:00:19 slow, to within 90 s, going by 3 events.

      p1, taken at about 30'
        "Northgate Rovers' Marco Silvera (7) shoots."
        wrong number: Marco Silvera wears 9, not 7.
          suggest: No. 9
          or: Rui Pereira (7) of Northgate Rovers
        wrong team: Marco Silvera plays for Harbour City.
          suggest: Harbour City

      p2, taken at about 30'
        "Northgate Rovers' Marco Silvera (9) shoots."
        wrong team: Marco Silvera plays for Harbour City.
          suggest: Harbour City

      p3, taken at about 30'
        "Harbour City's Pereira (8) shoots."
        wrong number: João Pereira wears 10, not 8.
          suggest: No. 10
          or: Søren Møller (8) of Harbour City

      p4, taken at about 30'
        "Pereira (8) shoots."
        wrong number: João Pereira wears 10 and Rui Pereira wears 7, not 8.

    4 of 7 captions to correct.

    """
}

test "no wearer is offered without play, for a number that nobody has, or if they're named" {
  rows = """
    a1,Lee,2026-05-09 15:12:00,Tom Reed is booked.
    a2,Lee,2026-05-09 15:23:00,Marco Silvera scores.
    p1,Lee,2026-05-09 15:23:05,Marco Silvera (7) scores.
    p2,Lee,2026-05-09 15:29:30,Marco Silvera (23) shoots.
    p3,Lee,2026-05-09 15:29:31,Long (7) tackles Okafor (6).
    p4,Lee,2026-05-09 15:29:32,Marco Silvera (7) smiles.
    a3,Lee,2026-05-09 15:34:00,Idris Kamara is booked.
    p5,Lee,2026-05-09 15:34:05,Idris Kamara (6) is booked.
    """

  result = run_on(rows)
  expect result.exit_code == 1
  expect result.stdout == """
    Camera Lee, 8 pictures
      Its clock is 0:00:17 slow, to within 92 s, going by 3 events.

      p1, taken at about 24': goal by Marco Silvera (23')
        "Marco Silvera (7) scores."
        wrong number: Marco Silvera wears 9, not 7.
          suggest: No. 9

      p2, taken at about 30'
        "Marco Silvera (23) shoots."
        wrong number: Marco Silvera wears 9, not 23.
          suggest: No. 9

      p3, taken at about 30'
        "Long (7) tackles Okafor (6)."
        wrong number: Ben Long wears 6, not 7.
          suggest: No. 6
        wrong number: Chidi Okafor wears 7, not 6.
          suggest: No. 7

      p4, taken at about 30'
        "Marco Silvera (7) smiles."
        wrong number: Marco Silvera wears 9, not 7.
          suggest: No. 9

      p5, taken at about 35': yellow card for Idris Kamara (34')
        "Idris Kamara (6) is booked."
        wrong number: Idris Kamara wears 5, not 6.
          suggest: No. 5

    5 of 8 captions to correct.

    """
}

test "a substitute is offered only once they've come on" {
  rows = """
    a1,Lee,2026-05-09 15:12:00,Tom Reed is booked.
    a2,Lee,2026-05-09 15:23:00,Marco Silvera scores.
    p1,Lee,2026-05-09 15:29:30,Long (12) shoots.
    p2,Lee,2026-05-09 15:29:31,Long (17) shoots.
    a3,Lee,2026-05-09 15:34:00,Idris Kamara is booked.
    p3,Lee,2026-05-09 16:27:30,Mori (15) shoots.
    p4,Lee,2026-05-09 16:45:00,Long (17) shoots.
    """

  result = run_on(rows)
  expect result.exit_code == 1
  expect result.stdout == """
    Camera Lee, 7 pictures
      Its clock is 0:00:19 slow, to within 90 s, going by 3 events.

      p1, taken at about 30'
        "Long (12) shoots."
        wrong number: Ben Long wears 6, not 12.
          suggest: No. 6

      p2, taken at about 30'
        "Long (17) shoots."
        wrong number: Ben Long wears 6, not 17.
          suggest: No. 6

      p3, taken at about 70'
        "Mori (15) shoots."
        wrong number: Kenji Mori wears 10, not 15.
          suggest: No. 10
          or: Omar Haddad (15) of Northgate Rovers

      p4, taken at about 88'
        "Long (17) shoots."
        wrong number: Ben Long wears 6, not 17.
          suggest: No. 6
          or: Theo Lloyd-Marsh (17) of Harbour City

    4 of 7 captions to correct.

    """
}

test "the wearer is offered without a time too" {
  rows = """
    p1,Lee,,Long (8) shoots.
    p2,Lee,2026-05-09 15:29:30,Mori (6) tackles Okafor.
    p3,Lee,2026-05-09 15:29:31,Mori (18) shoots.
    p4,Lee,2026-05-09 15:29:32,Long (17) shoots.
    """

  result = run_on(rows)
  expect result.exit_code == 1
  expect result.stdout == """
    Camera Lee, 4 pictures
      Time-based checks are unavailable: its clock needs 3 identifiable events that agree, and has 0.

      p1, time-based checks unavailable
        "Long (8) shoots."
        wrong number: Ben Long wears 6, not 8.
          suggest: No. 6
          or: Søren Møller (8) of Harbour City

      p2, time-based checks unavailable
        "Mori (6) tackles Okafor."
        wrong number: Kenji Mori wears 10, not 6.
          suggest: No. 10
          or: Kofi Mensah (6) of Northgate Rovers

      p3, time-based checks unavailable
        "Mori (18) shoots."
        wrong number: Kenji Mori wears 10, not 18.
          suggest: No. 10

      p4, time-based checks unavailable
        "Long (17) shoots."
        wrong number: Ben Long wears 6, not 17.
          suggest: No. 6
          or: Theo Lloyd-Marsh (17) of Harbour City

    4 of 4 captions to correct. Time-based checks were unavailable for 4.

    """
}

test "the wearer is offered in an agency's caption" {
  rows = """
    s1,Lee,2026-05-09 14:34:00,,2026-05-09 14:30:00
    p1,Lee,2026-05-09 15:33:30,"Soccer Football - Coastal League - Quay Road, Porthaven - May 9, 2026 Harbour City's Ben Long (7, L) in action with Northgate Rovers' Kenji Mori (R). REUTERS/Jo Lee",
    p2,Lee,2026-05-09 15:33:40,Ben Long (6) shoots.,
    """

  result = run_synced(rows, " --all")
  expect result.exit_code == 1
  expect result.stdout == """
    Camera Lee, 3 pictures
      Its clock is 0:04:00 fast, to within 10 s, going by 1 sync frame.

      s1, taken before kickoff
        ""

      p1, taken at about 30'
        "Soccer Football - Coastal League - Quay Road, Porthaven - May 9, 2026 Harbour City's Ben Long (7, L) in action with Northgate Rovers' Kenji Mori (R). REUTERS/Jo Lee"
        wrong number: Ben Long wears 6, not 7.
          suggest: No. 6
          or: Chidi Okafor (7) of Harbour City

      p2, taken at about 30'
        "Ben Long (6) shoots."

    1 of 3 captions to correct.

    """
}

test "a right score from another moment is left alone" {
  rows = """
    s,Lee,2026-05-09 14:30:00,,2026-05-09 14:30:00
    p1,Lee,2026-05-09 15:39:50,Just before half-time Harbour lead 1-0.,
    p2,Lee,2026-05-09 15:50:00,The teams go in with a 1-1 draw at half-time.,
    p3,Lee,2026-05-09 16:15:40,Okafor scores. Silvera had put Harbour 1-0 ahead.,
    p4,Lee,2026-05-09 16:27:40,After the break Harbour lead 2-1.,
    p5,Lee,2026-05-09 16:37:40,Harbour took a 1-0 lead through Silvera.,
    p6,Lee,2026-05-09 16:37:40,Harbour went 1-0 up in the first half.,
    p7,Lee,2026-05-09 16:39:40,Harbour lead 2-1 just before full time.,
    """

  result = run_synced(rows)
  expect result.exit_code == 0
  expect result.stdout == """
    Camera Lee, 8 pictures
      Its clock is 0:00:00 fast, to within 10 s, going by 1 sync frame.

    0 of 8 captions to correct.

    """
}

test "a score that the match never had, or a result, is still reported" {
  rows = """
    s,Lee,2026-05-09 14:30:00,,2026-05-09 14:30:00
    p1,Lee,2026-05-09 15:50:00,The teams go in with a 0-0 draw at half-time.,
    p2,Lee,2026-05-09 16:15:40,Okafor scores to make it 3-1 just after half-time.,
    p3,Lee,2026-05-09 16:27:40,After the break Harbour lead 3-0.,
    p4,Lee,2026-05-09 16:27:40,Harbour lead 1-0.,
    p5,Lee,2026-05-09 16:37:40,They went 2-0 up in the first half.,
    p6,Lee,2026-05-09 17:00:00,Harbour celebrate their 2-1 win after full time.,
    """

  result = run_synced(rows)
  expect result.exit_code == 1
  expect result.stdout == """
    Camera Lee, 7 pictures
      Its clock is 0:00:00 fast, to within 10 s, going by 1 sync frame.

      p1, taken at half-time
        "The teams go in with a 0-0 draw at half-time."
        wrong score: The half-time score was 1-1 (Harbour City first), not 0-0.
          suggest: Harbour City 1-1 Northgate Rovers

      p2, taken at about 58': goal by Chidi Okafor (58')
        "Okafor scores to make it 3-1 just after half-time."
        wrong score: The goal made it 2-1 (Harbour City first), not 3-1.
          suggest: Harbour City 2-1 Northgate Rovers

      p3, taken at about 70'
        "After the break Harbour lead 3-0."
        wrong score: The score can only be 0-0 or 1-0 or 1-1 or 2-1 or 3-1 (Harbour City first), not 3-0 to Harbour City.

      p4, taken at about 70'
        "Harbour lead 1-0."
        wrong score: The score can only be 2-1 (Harbour City first), not 1-0 to Harbour City.
          suggest: Harbour City 2-1 Northgate Rovers

      p5, taken at about 80'
        "They went 2-0 up in the first half."
        wrong score: The score can only be 0-0 or 1-0 or 1-1 or 2-1 or 3-1 (Harbour City first), not 2-0.

      p6, taken after the match
        "Harbour celebrate their 2-1 win after full time."
        wrong score: The final score was 3-1 (Harbour City first), not 2-1.
          suggest: Harbour City 3-1 Northgate Rovers

    6 of 7 captions to correct.

    """
}

test "a goal that's mentioned beside the pictured one is an earlier one" {
  rows = """
    p1,Lee,2026-05-09 15:22:50,Silvera scores.,
    p2,Lee,2026-05-09 15:45:50,Ibanez scores to cancel out Silvera's opener.,
    p3,Lee,2026-05-09 16:15:40,"Okafor scores, adding to Silvera's opener.",
    p4,Lee,2026-05-09 16:15:40,Okafor heads in to make it 2-1 after Ibanez's equaliser.,
    """

  result = run_synced(rows)
  expect result.exit_code == 0
  expect result.stdout == """
    Camera Lee, 4 pictures
      Its clock is 0:00:29 slow, to within 90 s, going by 3 events.

    0 of 4 captions to correct.

    """
}

test "an earlier goal is reported only if its player never scored" {
  rows = """
    s,Lee,2026-05-09 14:30:00,,2026-05-09 14:30:00
    p1,Lee,2026-05-09 15:45:50,Ibanez scores to cancel out Long's opener.,
    p2,Lee,2026-05-09 15:45:50,Mori scores to cancel out Silvera's opener.,
    p3,Lee,2026-05-09 16:15:40,Okafor scores to make it 1-1 after Ibanez's equaliser.,
    p4,Lee,2026-05-09 16:15:40,Harbour celebrate Silvera's goal.,
    """

  result = run_synced(rows)
  expect result.exit_code == 1
  expect result.stdout == """
    Camera Lee, 5 pictures
      Its clock is 0:00:00 fast, to within 10 s, going by 1 sync frame.

      p1, taken at about 45+1': goal by Andrés Ibáñez (45+1')
        "Ibanez scores to cancel out Long's opener."
        impossible identification: The record has no goal by Ben Long.

      p2, taken at about 45+1': goal by Andrés Ibáñez (45+1')
        "Mori scores to cancel out Silvera's opener."
        impossible identification: The record has no goal by Kenji Mori.
          suggest: Andrés Ibáñez (9) of Northgate Rovers

      p3, taken at about 58': goal by Chidi Okafor (58')
        "Okafor scores to make it 1-1 after Ibanez's equaliser."
        wrong score: The goal made it 2-1 (Harbour City first), not 1-1.
          suggest: Harbour City 2-1 Northgate Rovers

      p4, taken at about 58': goal by Chidi Okafor (58')
        "Harbour celebrate Silvera's goal."
        impossible identification: The record has no goal by Marco Silvera at this time, only at 23'.
          suggest: Chidi Okafor (7) of Harbour City

    4 of 5 captions to correct.

    """
}

test "a shoot-out's and an aggregate's scores are left alone, and others aren't" {
  rows = """
    s,Lee,2026-05-09 14:30:00,,2026-05-09 14:30:00
    p1,Lee,2026-05-09 15:22:50,Kamara scores a penalty.,
    p2,Lee,2026-05-09 15:22:50,Silvera scores to make it 2-0 on the night and 4-3 on aggregate.,
    p3,Lee,2026-05-09 17:00:00,Okafor scores in the penalty shoot-out to make it 4-3.,
    p4,Lee,2026-05-09 17:00:00,Kamara scores the winning penalty as Harbour win 5-4 on penalties.,
    p5,Lee,2026-05-09 17:00:00,Harbour celebrate their 5-4 win in the penalty shootout.,
    p6,Lee,2026-05-09 17:00:00,Harbour celebrate their 5-4 victory over Northgate Rovers on penalties.,
    p7,Lee,2026-05-09 17:00:00,Harbour celebrate a 5-4 win over Northgate on aggregate.,
    p8,Lee,2026-05-09 17:00:00,Harbour celebrate after a 2-2 draw.,
    """

  result = run_synced(rows, record: sample.drawn_json())
  expect result.exit_code == 1
  expect result.stdout == """
    Camera Lee, 9 pictures
      Its clock is 0:00:00 fast, to within 10 s, going by 1 sync frame.

      p1, taken at about 23': goal by Marco Silvera (23')
        "Kamara scores a penalty."
        impossible identification: The record has no goal by Idris Kamara.
          suggest: Marco Silvera (9) of Harbour City

      p2, taken at about 23': goal by Marco Silvera (23')
        "Silvera scores to make it 2-0 on the night and 4-3 on aggregate."
        wrong score: The goal made it 1-0 (Harbour City first), not 2-0.
          suggest: Harbour City 1-0 Northgate Rovers

      p8, taken after the match
        "Harbour celebrate after a 2-2 draw."
        wrong score: The final score was 1-1 (Harbour City first), not 2-2.
          suggest: Harbour City 1-1 Northgate Rovers

    3 of 9 captions to correct.

    """
}

test "a result that's given to the wrong team is reported" {
  rows = """
    s,Lee,2026-05-09 14:30:00,,2026-05-09 14:30:00
    p1,Lee,2026-05-09 16:15:40,Okafor scores to make it 2-1 to Northgate.,
    p2,Lee,2026-05-09 17:00:00,Harbour were beaten 3-1 by Northgate.,
    p3,Lee,2026-05-09 17:00:00,The match ended 3-1 to Northgate.,
    p4,Lee,2026-05-09 17:00:00,Northgate went on to win 3-1.,
    p5,Lee,2026-05-09 17:00:00,Northgate Rovers defeat Harbour City 3-1.,
    """

  result = run_synced(rows)
  expect result.exit_code == 1
  expect result.stdout == """
    Camera Lee, 6 pictures
      Its clock is 0:00:00 fast, to within 10 s, going by 1 sync frame.

      p1, taken at about 58': goal by Chidi Okafor (58')
        "Okafor scores to make it 2-1 to Northgate."
        wrong score: The goal made it 2-1 (Harbour City first), not 2-1 to Northgate Rovers.
          suggest: Harbour City 2-1 Northgate Rovers

      p2, taken after the match
        "Harbour were beaten 3-1 by Northgate."
        wrong score: The final score was 3-1 (Harbour City first), not 3-1 to Northgate Rovers.
          suggest: Harbour City 3-1 Northgate Rovers

      p3, taken after the match
        "The match ended 3-1 to Northgate."
        wrong score: The final score was 3-1 (Harbour City first), not 3-1 to Northgate Rovers.
          suggest: Harbour City 3-1 Northgate Rovers

      p4, taken after the match
        "Northgate went on to win 3-1."
        wrong score: The final score was 3-1 (Harbour City first), not 3-1 to Northgate Rovers.
          suggest: Harbour City 3-1 Northgate Rovers

      p5, taken after the match
        "Northgate Rovers defeat Harbour City 3-1."
        wrong score: The final score was 3-1 (Harbour City first), not 3-1 to Northgate Rovers.
          suggest: Harbour City 3-1 Northgate Rovers

    5 of 6 captions to correct.

    """
}

test "the same wordings pass with the teams the right way round" {
  rows = """
    s,Lee,2026-05-09 14:30:00,,2026-05-09 14:30:00
    p1,Lee,2026-05-09 16:15:40,Okafor scores to make it 2-1 to Harbour.,
    p2,Lee,2026-05-09 17:00:00,Northgate were beaten 3-1 by Harbour.,
    p3,Lee,2026-05-09 17:00:00,The match ended 3-1 to Harbour.,
    p4,Lee,2026-05-09 17:00:00,Harbour went on to win 3-1.,
    p5,Lee,2026-05-09 17:00:00,Harbour City defeat Northgate Rovers 3-1.,
    p6,Lee,2026-05-09 17:00:00,Northgate lost 3-1 to Harbour.,
    p7,Lee,2026-05-09 17:00:00,Fans leave after Northgate's 3-1 defeat to Harbour.,
    p8,Lee,2026-05-09 17:00:00,Fans cheer Harbour's 3-1 defeat of Northgate.,
    """

  result = run_synced(rows)
  expect result.exit_code == 0
  expect result.stdout == """
    Camera Lee, 9 pictures
      Its clock is 0:00:00 fast, to within 10 s, going by 1 sync frame.

    0 of 9 captions to correct.

    """
}

test "a number doesn't point to an opponent of the team that the caption gives" {
  rows = """
    s,Lee,2026-05-09 14:30:00,,2026-05-09 14:30:00
    p1,Lee,,Northgate Rovers' Rui Pereira (7) scores.,
    p2,Lee,,Northgate's Weiss (5) is booked.,
    p3,Lee,,Harbour City's Long (7) scores.,
    p4,Lee,2026-05-09 16:15:40,Northgate Rovers' Rui Pereira (7) scores.,
    """

  result = run_synced(rows)
  expect result.exit_code == 1
  expect result.stdout == """
    Camera Lee, 5 pictures
      Its clock is 0:00:00 fast, to within 10 s, going by 1 sync frame.

      p1, time-based checks unavailable
        "Northgate Rovers' Rui Pereira (7) scores."
        impossible identification: The record has no goal by Rui Pereira.
          suggest: Andrés Ibáñez (9) of Northgate Rovers

      p2, time-based checks unavailable
        "Northgate's Weiss (5) is booked."
        impossible identification: The record has no yellow card for Anton Weiss.

      p3, time-based checks unavailable
        "Harbour City's Long (7) scores."
        impossible identification: The record has no goal by Ben Long.
          suggest: Chidi Okafor (7) of Harbour City

      p4, taken at about 58': goal by Chidi Okafor (58')
        "Northgate Rovers' Rui Pereira (7) scores."
        impossible identification: The record has no goal by Rui Pereira.
          suggest: Chidi Okafor (7) of Harbour City

    4 of 5 captions to correct. Time-based checks were unavailable for 3.

    """
}

test "an out-of-date result is corrected, whatever stands between its verb and its score" {
  rows = """
    s,Lee,2026-05-09 14:30:00,,2026-05-09 14:30:00
    p1,Lee,2026-05-09 17:00:00,Harbour won the final 2-1.,
    p2,Lee,2026-05-09 17:00:00,Harbour won Saturday's match 2-1.,
    p3,Lee,2026-05-09 17:00:00,Harbour beat ten-man Northgate 2-1.,
    p4,Lee,2026-05-09 17:00:00,Harbour beat Northgate by a score of 2-1.,
    p5,Lee,2026-05-09 17:00:00,Northgate lost to Harbour 2-1.,
    p6,Lee,2026-05-09 17:00:00,Harbour drew with Northgate 1-1.,
    p7,Lee,2026-05-09 17:00:00,Harbour won the final 4-1.,
    """

  result = run_synced(rows)
  expect result.exit_code == 1
  expect result.stdout == """
    Camera Lee, 8 pictures
      Its clock is 0:00:00 fast, to within 10 s, going by 1 sync frame.

      p1, taken after the match
        "Harbour won the final 2-1."
        wrong score: The final score was 3-1 (Harbour City first), not 2-1 to Harbour City.
          suggest: Harbour City 3-1 Northgate Rovers

      p2, taken after the match
        "Harbour won Saturday's match 2-1."
        wrong score: The final score was 3-1 (Harbour City first), not 2-1 to Harbour City.
          suggest: Harbour City 3-1 Northgate Rovers

      p3, taken after the match
        "Harbour beat ten-man Northgate 2-1."
        wrong score: The final score was 3-1 (Harbour City first), not 2-1 to Harbour City.
          suggest: Harbour City 3-1 Northgate Rovers

      p4, taken after the match
        "Harbour beat Northgate by a score of 2-1."
        wrong score: The final score was 3-1 (Harbour City first), not 2-1 to Harbour City.
          suggest: Harbour City 3-1 Northgate Rovers

      p5, taken after the match
        "Northgate lost to Harbour 2-1."
        wrong score: The final score was 3-1 (Harbour City first), not 2-1 to Harbour City.
          suggest: Harbour City 3-1 Northgate Rovers

      p6, taken after the match
        "Harbour drew with Northgate 1-1."
        wrong score: The final score was 3-1 (Harbour City first), not 1-1.
          suggest: Harbour City 3-1 Northgate Rovers

      p7, taken after the match
        "Harbour won the final 4-1."
        wrong score: The final score was 3-1 (Harbour City first), not 4-1 to Harbour City.
          suggest: Harbour City 3-1 Northgate Rovers

    7 of 8 captions to correct.

    """
}

test "such a result is corrected during the match, and with no time" {
  rows = """
    s,Lee,2026-05-09 14:30:00,,2026-05-09 14:30:00
    p1,Lee,,Long shoots. Harbour won the derby 2-1.,
    p2,Lee,2026-05-09 15:29:50,Silvera shoots. Harbour defeated local rivals Northgate 1-0.,
    p3,Lee,2026-05-09 16:27:40,Long shoots. Northgate lost the Coastal League match 2-1.,
    p4,Lee,2026-05-09 16:27:40,Long shoots. Harbour won the match against Northgate 3-1.,
    """

  result = run_synced(rows)
  expect result.exit_code == 1
  expect result.stdout == """
    Camera Lee, 5 pictures
      Its clock is 0:00:00 fast, to within 10 s, going by 1 sync frame.

      p1, time-based checks unavailable
        "Long shoots. Harbour won the derby 2-1."
        wrong score: The final score was 3-1 (Harbour City first), not 2-1 to Harbour City.
          suggest: Harbour City 3-1 Northgate Rovers

      p2, taken at about 30'
        "Silvera shoots. Harbour defeated local rivals Northgate 1-0."
        wrong score: The final score was 3-1 (Harbour City first), not 1-0 to Harbour City.
          suggest: Harbour City 3-1 Northgate Rovers

      p3, taken at about 70'
        "Long shoots. Northgate lost the Coastal League match 2-1."
        wrong score: The final score was 3-1 (Harbour City first), not 2-1 to Harbour City.
          suggest: Harbour City 3-1 Northgate Rovers

    3 of 5 captions to correct. Time-based checks were unavailable for 1.

    """
}

test "such a result's verb says who's ahead" {
  rows = """
    s,Lee,2026-05-09 14:30:00,,2026-05-09 14:30:00
    p1,Lee,2026-05-09 17:00:00,Northgate won the final 3-1.,
    p2,Lee,2026-05-09 17:00:00,Harbour lost to Northgate 3-1.,
    p3,Lee,2026-05-09 17:00:00,Harbour won against Northgate 3-1.,
    p4,Lee,2026-05-09 17:00:00,Northgate lost to Harbour 1-3.,
    p5,Lee,2026-05-09 17:00:00,Harbour won the final 3-1 after leading 1-0.,
    """

  result = run_synced(rows)
  expect result.exit_code == 1
  expect result.stdout == """
    Camera Lee, 6 pictures
      Its clock is 0:00:00 fast, to within 10 s, going by 1 sync frame.

      p1, taken after the match
        "Northgate won the final 3-1."
        wrong score: The final score was 3-1 (Harbour City first), not 3-1 to Northgate Rovers.
          suggest: Harbour City 3-1 Northgate Rovers

      p2, taken after the match
        "Harbour lost to Northgate 3-1."
        wrong score: The final score was 3-1 (Harbour City first), not 3-1 to Northgate Rovers.
          suggest: Harbour City 3-1 Northgate Rovers

    2 of 6 captions to correct.

    """
}

test "a score that only follows such a verb isn't a result" {
  rows = """
    s,Lee,2026-05-09 14:30:00,,2026-05-09 14:30:00
    p1,Lee,2026-05-09 16:37:40,Northgate lost Reed at 2-1.,
    p2,Lee,2026-05-09 16:37:40,Harbour won a corner with the score 1-0.,
    p3,Lee,2026-05-09 16:37:40,Harbour lost an early 1-0 lead.,
    p4,Lee,2026-05-09 16:37:40,Harbour won a corner with Northgate 1-0 down.,
    p5,Lee,2026-05-09 16:37:40,Northgate drew level 1-1.,
    p6,Lee,2026-05-09 16:37:40,Northgate drew the first half 1-1.,
    p7,Lee,2026-05-09 16:37:40,Okafor beat Hartl for 2-1.,
    p8,Lee,2026-05-09 16:37:40,Harbour won the toss and led 1-0.,
    p9,Lee,2026-05-09 16:37:40,Northgate lost Reed at 2-0.,
    """

  result = run_synced(rows)
  expect result.exit_code == 1
  expect result.stdout == """
    Camera Lee, 10 pictures
      Its clock is 0:00:00 fast, to within 10 s, going by 1 sync frame.

      p9, taken at about 80'
        "Northgate lost Reed at 2-0."
        wrong score: The score can only be 0-0 or 1-0 or 1-1 or 2-1 or 3-1 (Harbour City first), not 2-0.

    1 of 10 captions to correct.

    """
}

test "such a result may be a draw, and a shoot-out's or an aggregate isn't checked" {
  rows = """
    s,Lee,2026-05-09 14:30:00,,2026-05-09 14:30:00
    p1,Lee,2026-05-09 17:00:00,Harbour won the final 5-4 on penalties.,
    p2,Lee,2026-05-09 17:00:00,Harbour won the tie 3-2 on aggregate.,
    p3,Lee,2026-05-09 17:00:00,Harbour drew with Northgate 1-1.,
    p4,Lee,2026-05-09 17:00:00,Harbour won the derby 1-0.,
    """

  result = run_synced(rows, record: sample.drawn_json())
  expect result.exit_code == 1
  expect result.stdout == """
    Camera Lee, 5 pictures
      Its clock is 0:00:00 fast, to within 10 s, going by 1 sync frame.

      p4, taken after the match
        "Harbour won the derby 1-0."
        wrong score: The final score was 1-1 (Harbour City first), not 1-0 to Harbour City.
          suggest: Harbour City 1-1 Northgate Rovers

    1 of 5 captions to correct.

    """
}

test "an onlooker isn't given the goal that makes it a score" {
  rows = """
    s,Lee,2026-05-09 14:30:00,,2026-05-09 14:30:00
    p1,Lee,2026-05-09 16:15:40,Long celebrates Okafor's goal that makes it 2-1.,
    p2,Lee,2026-05-09 16:15:40,"Long celebrates Okafor's winner, which makes it 2-1.",
    p3,Lee,2026-05-09 16:41:40,Long celebrates Weiss's own goal that makes it 3-1.,
    """

  result = run_synced(rows, " --all")
  expect result.exit_code == 0
  expect result.stdout == """
    Camera Lee, 4 pictures
      Its clock is 0:00:00 fast, to within 10 s, going by 1 sync frame.

      s, taken before kickoff
        ""

      p1, taken at about 58': goal by Chidi Okafor (58')
        "Long celebrates Okafor's goal that makes it 2-1."

      p2, taken at about 58': goal by Chidi Okafor (58')
        "Long celebrates Okafor's winner, which makes it 2-1."

      p3, taken at about 84': own goal by Anton Weiss (84')
        "Long celebrates Weiss's own goal that makes it 3-1."

    0 of 4 captions to correct.

    """
}

test "that goal's scorer and score, and the onlooker's number, are still checked" {
  rows = """
    s,Lee,2026-05-09 14:30:00,,2026-05-09 14:30:00
    p1,Lee,2026-05-09 16:15:40,Long celebrates Okafor's goal that makes it 3-1.,
    p2,Lee,2026-05-09 16:15:40,Long celebrates Kamara's goal that makes it 2-1.,
    p3,Lee,2026-05-09 16:15:40,Long (7) celebrates Okafor's goal that makes it 2-1.,
    p4,Lee,2026-05-09 16:15:40,Long makes it 2-1.,
    p5,Lee,2026-05-09 16:15:40,Long scores the goal that makes it 2-1.,
    p6,Lee,2026-05-09 16:15:40,Hartl reacts to the goal by Okafor that makes it 2-1.,
    """

  result = run_synced(rows)
  expect result.exit_code == 1
  expect result.stdout == """
    Camera Lee, 7 pictures
      Its clock is 0:00:00 fast, to within 10 s, going by 1 sync frame.

      p1, taken at about 58': goal by Chidi Okafor (58')
        "Long celebrates Okafor's goal that makes it 3-1."
        wrong score: The goal made it 2-1 (Harbour City first), not 3-1.
          suggest: Harbour City 2-1 Northgate Rovers

      p2, taken at about 58': goal by Chidi Okafor (58')
        "Long celebrates Kamara's goal that makes it 2-1."
        impossible identification: The record has no goal by Idris Kamara.
          suggest: Chidi Okafor (7) of Harbour City

      p3, taken at about 58': goal by Chidi Okafor (58')
        "Long (7) celebrates Okafor's goal that makes it 2-1."
        wrong number: Ben Long wears 6, not 7.
          suggest: No. 6

      p4, taken at about 58': goal by Chidi Okafor (58')
        "Long makes it 2-1."
        impossible identification: The record has no goal by Ben Long.
          suggest: Chidi Okafor (7) of Harbour City

      p5, taken at about 58': goal by Chidi Okafor (58')
        "Long scores the goal that makes it 2-1."
        impossible identification: The record has no goal by Ben Long.
          suggest: Chidi Okafor (7) of Harbour City

    5 of 7 captions to correct.

    """
}

test "a goal or a substitution is reported from the first second outside its window" {
  rows = """
    s,Lee,2026-05-09 14:30:00,,2026-05-09 14:30:00
    p1,Lee,2026-05-09 15:21:39,Silvera scores.,
    p2,Lee,2026-05-09 15:21:40,Silvera scores.,
    p3,Lee,2026-05-09 15:24:59,Silvera scores.,
    p4,Lee,2026-05-09 15:25:00,Silvera scores.,
    p5,Lee,2026-05-09 16:19:29,Berg shoots.,
    p6,Lee,2026-05-09 16:19:30,Berg shoots.,
    p7,Lee,2026-05-09 16:22:49,Silvera shoots.,
    p8,Lee,2026-05-09 16:22:50,Silvera shoots.,
    """

  result = run_synced(rows)
  expect result.exit_code == 1
  expect result.stdout == """
    Camera Lee, 9 pictures
      Its clock is 0:00:00 fast, to within 10 s, going by 1 sync frame.

      p1, taken at about 22'
        "Silvera scores."
        impossible identification: The record has no goal by Marco Silvera at this time, only at 23'.

      p4, taken at about 25'
        "Silvera scores."
        impossible identification: The record has no goal by Marco Silvera at this time, only at 23'.

      p5, taken at about 62'
        "Berg shoots."
        impossible identification: Jonas Berg didn't come on until 63'.
          suggest: Marco Silvera (9) of Harbour City

      p8, taken at about 65'
        "Silvera shoots."
        impossible identification: Marco Silvera had been substituted at 63'.
          suggest: Jonas Berg (14) of Harbour City

    4 of 9 captions to correct.

    """
}

test "substitutions and red cards are paired and checked" {
  red = `{ "minute": "88", "team": "away", "type": "red", "player": 3 }`
  record = sample.match_json.replace(sample.last_event, "{sample.last_event}, {red}")
  rows = """
    s,Lee,2026-05-09 14:30:00,,2026-05-09 14:30:00
    p1,Lee,2026-05-09 16:20:40,Silvera replaces Berg.,
    p2,Lee,2026-05-09 16:28:40,Frye is shown a second yellow card.,
    p3,Lee,2026-05-09 16:35:40,Lloyd-Marsh replaces Berg.,
    p4,Lee,2026-05-09 16:45:40,Demir is sent off.,
    p5,Lee,2026-05-09 16:50:40,Demir shoots.,
    """

  result = run_synced(rows, " --all", record)
  expect result.exit_code == 1
  expect result.stdout == """
    Camera Lee, 6 pictures
      Its clock is 0:00:00 fast, to within 10 s, going by 1 sync frame.

      s, taken before kickoff
        ""

      p1, taken at about 63': Jonas Berg on for Marco Silvera (63')
        "Silvera replaces Berg."
        impossible identification: The record has no substitution that brings on Marco Silvera.
          suggest: Jonas Berg (14) of Harbour City
        impossible identification: The record has no substitution that takes off Jonas Berg at this time, only at 78'.
          suggest: Marco Silvera (9) of Harbour City

      p2, taken at about 71': second yellow card for Tom Reed (71')
        "Frye is shown a second yellow card."
        impossible identification: The record has no red card for Callum Frye.
          suggest: Tom Reed (4) of Northgate Rovers

      p3, taken at about 78': Theo Lloyd-Marsh on for Jonas Berg (78')
        "Lloyd-Marsh replaces Berg."

      p4, taken at about 88': red card for Yusuf Demir (88')
        "Demir is sent off."

      p5, taken at about 90+3'
        "Demir shoots."
        impossible identification: Yusuf Demir had been sent off at 88'.

    3 of 6 captions to correct.

    """
}

test "scores are checked in extra time" {
  whistle = `"2026-05-09 16:52:40" }`
  extra_time = [
    `{ "start": "2026-05-09 17:00:00", "end": "2026-05-09 17:16:00" }`,
    `{ "start": "2026-05-09 17:18:00", "end": "2026-05-09 17:35:00" }`,
  ]

  last_change = `"off": 14, "on": 17 }`
  winner = `{ "minute": "109", "team": "home", "type": "goal", "player": 7 }`
  record = sample.drawn_json()
    .replace(whistle, "{whistle}, {extra_time.join(", ")}")
    .replace(last_change, "{last_change}, {winner}")
  rows = """
    s,Lee,2026-05-09 14:30:00,,2026-05-09 14:30:00
    p1,Lee,2026-05-09 17:17:00,It is 1-1 at half-time in extra time.,
    p2,Lee,2026-05-09 17:21:30,Long scores to make it 2-1.,
    p3,Lee,2026-05-09 17:25:30,Mori shoots at 1-1.,
    p4,Lee,2026-05-09 17:40:00,It ended 1-1 after 90 minutes.,
    p5,Lee,2026-05-09 17:41:00,It is 1-1 at full time.,
    """

  result = run_synced(rows, record: record)
  expect result.exit_code == 1
  expect result.stdout == """
    Camera Lee, 6 pictures
      Its clock is 0:00:00 fast, to within 10 s, going by 1 sync frame.

      p2, taken at about 109': goal by Chidi Okafor (109')
        "Long scores to make it 2-1."
        impossible identification: The record has no goal by Ben Long.
          suggest: Chidi Okafor (7) of Harbour City

      p3, taken at about 113'
        "Mori shoots at 1-1."
        wrong score: The score can only be 2-1 (Harbour City first), not 1-1.
          suggest: Harbour City 2-1 Northgate Rovers

      p5, taken after the match
        "It is 1-1 at full time."
        wrong score: The final score was 2-1 (Harbour City first), not 1-1.
          suggest: Harbour City 2-1 Northgate Rovers

    3 of 6 captions to correct.

    """
}

test "events that fit two offsets leave the clock unfixed" {
  rows = """
    p1,Lee,2026-05-09 15:11:50,Reed is booked.
    p2,Lee,2026-05-09 15:22:50,Silvera scores.
    p3,Lee,2026-05-09 15:33:50,Kamara is booked.
    p4,Lee,2026-05-09 16:45:50,Ibanez scores.
    p5,Lee,2026-05-09 17:15:40,Okafor scores.
    p6,Lee,2026-05-09 17:37:40,Silvera shoots.
    p7,Lee,2026-05-09 17:38:40,Albers shoots.
    """

  result = run_on(rows)
  expect result.exit_code == 1
  expect result.stdout == """
    Camera Lee, 7 pictures
      Time-based checks are unavailable: its events fit more than one clock offset.

      p7, time-based checks unavailable
        "Albers shoots."
        impossible identification: Nico Albers was an unused substitute.

    1 of 7 captions to correct. Time-based checks were unavailable for 7.

    """
}

test "aliases are read, with the columns in any order" {
  rows = """
    ,2026:05:09 13:30:00,2026-05-09 14:30:00,Lee,s
    Mariners captain Juca (10) shoots.,2026:05:09 14:29:50,,Lee,p1
    Juca (#19) smiles.,2026:05:09 14:30:50,,Lee,p2
    "Kenji Mori of the Mariners, No. 10, shoots.",2026:05:09 14:31:50,,Lee,p3
    "Rovers' Pereira (10) smiles.",2026:05:09 14:32:50,,Lee,p4
    """

  result = run_on(rows, header: "caption,time,sync,camera,id")
  expect result.exit_code == 1
  expect result.stdout == """
    Camera Lee, 5 pictures
      Its clock is 1:00:00 slow, to within 10 s, going by 1 sync frame.

      p2, taken at about 31'
        "Juca (#19) smiles."
        wrong number: João Pereira wears 10, not 19.
          suggest: No. 10

      p3, taken at about 32'
        "Kenji Mori of the Mariners, No. 10, shoots."
        wrong team: Kenji Mori plays for Northgate Rovers.
          suggest: Northgate Rovers

      p4, taken at about 33'
        "Rovers' Pereira (10) smiles."
        wrong number: Rui Pereira wears 7, not 10.
          suggest: No. 7

    3 of 5 captions to correct.

    """
}

test "an action and a score each have their own signs of the past" {
  rows = """
    s,Lee,2026-05-09 14:30:00,,2026-05-09 14:30:00
    p1,Lee,2026-05-09 15:29:50,Reed has been booked.,
    p2,Lee,2026-05-09 16:15:40,Okafor has put Harbour 1-0 ahead.,
    p3,Lee,2026-05-09 16:27:40,Harbour have taken a 1-0 lead.,
    p4,Lee,2026-05-09 16:37:40,Harbour built a 1-0 lead.,
    p5,Lee,2026-05-09 16:39:40,Silvera hit the post under pressure from Mori.,
    p6,Lee,2026-05-09 16:39:50,Silvera turns under pressure from Mori.,
    p7,Lee,2026-05-09 17:00:00,Northgate won a penalty in a 3-1 defeat.,
    """

  result = run_synced(rows)
  expect result.exit_code == 1
  expect result.stdout == """
    Camera Lee, 8 pictures
      Its clock is 0:00:00 fast, to within 10 s, going by 1 sync frame.

      p2, taken at about 58'
        "Okafor has put Harbour 1-0 ahead."
        wrong score: The goal made it 2-1 (Harbour City first), not 1-0 to Harbour City.
          suggest: Harbour City 2-1 Northgate Rovers

      p3, taken at about 70'
        "Harbour have taken a 1-0 lead."
        wrong score: The score can only be 2-1 (Harbour City first), not 1-0.
          suggest: Harbour City 2-1 Northgate Rovers

      p6, taken at about 82'
        "Silvera turns under pressure from Mori."
        impossible identification: Marco Silvera had been substituted at 63'.
          suggest: Theo Lloyd-Marsh (17) of Harbour City

    3 of 8 captions to correct.

    """
}

test "a record that contradicts itself is refused" {
  goal = `{ "minute": "80", "team": "home", "type": "goal", "player": 9 }`
  record = sample.match_json.replace(sample.last_event, "{goal}, {sample.last_event}")
  rows = """
    s,Lee,2026-05-09 14:30:00,,2026-05-09 14:30:00
    p1,Lee,2026-05-09 15:29:50,Long shoots.,
    """

  expect run_synced(rows, record: record) == CommandResult {
    exit_code: 2,
    stderr: "captions: match.json: events[9]: Marco Silvera isn't on the field\n",
  }
}

test "two cameras may share an id, but one can't use it twice" {
  expect run_on("p1,Lee,,Long shoots.\np1,Osei,,Long shoots.\np1,Lee,,Mori shoots.")
    == refused("line 4: p1 is listed twice")
}
