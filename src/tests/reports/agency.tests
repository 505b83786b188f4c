// The command's whole report on what agencies add to a caption.
import server/scenarios
import /src/main { anchor_rows, run_on }

with scenarios

test "three agency captions fix the clock, and are quoted whole" {
  rows = """
    a,A,2026-05-09 15:12:00,"Soccer Football - Coastal League - Harbour City v Northgate Rovers - Quay Road, Porthaven, Britain - May 9, 2026 Northgate Rovers' Tom Reed reacts after being booked REUTERS/Jo Lee"
    b,A,2026-05-09 15:23:00,"Soccer Football - Coastal League - Harbour City v Northgate Rovers - Quay Road, Porthaven, Britain - May 9, 2026 Harbour City's Marco Silvera celebrates after scoring REUTERS/Jo Lee"
    c,A,2026-05-09 15:34:00,"Soccer Football - Coastal League - Harbour City v Northgate Rovers - Quay Road, Porthaven, Britain - May 9, 2026 Harbour City's Idris Kamara is shown a yellow card REUTERS/Jo Lee"
    """

  result = run_on(rows, " --all")
  expect result.exit_code == 0
  expect result.stdout == """
    Camera A, 3 pictures
      Its clock is 0:00:19 slow, to within 90 s, going by 3 events.

      a, taken at about 12': yellow card for Tom Reed (12')
        "Soccer Football - Coastal League - Harbour City v Northgate Rovers - Quay Road, Porthaven, Britain - May 9, 2026 Northgate Rovers' Tom Reed reacts after being booked REUTERS/Jo Lee"

      b, taken at about 23': goal by Marco Silvera (23')
        "Soccer Football - Coastal League - Harbour City v Northgate Rovers - Quay Road, Porthaven, Britain - May 9, 2026 Harbour City's Marco Silvera celebrates after scoring REUTERS/Jo Lee"

      c, taken at about 34': yellow card for Idris Kamara (34')
        "Soccer Football - Coastal League - Harbour City v Northgate Rovers - Quay Road, Porthaven, Britain - May 9, 2026 Harbour City's Idris Kamara is shown a yellow card REUTERS/Jo Lee"

    0 of 3 captions to correct.

    """
}

test "a credit names no player" {
  rows = """
    p1,A,2026-05-09 15:30:00,"Soccer Football - Coastal League - Harbour City v Northgate Rovers - Quay Road, Porthaven, Britain - May 9, 2026 Harbour City's Ben Long controls the ball REUTERS/Jo Lee"
    p2,A,2026-05-09 15:30:05,"Soccer Football - Coastal League - Harbour City v Northgate Rovers - Quay Road, Porthaven, Britain - May 9, 2026 Harbour City's Ben Long heads the ball Action Images via Reuters/Sam Reed"
    p3,A,2026-05-09 15:30:08,Harbour City's Ben Long controls the ball Photo: Jo Lee/dpa
    """

  result = run_on(anchor_rows + rows)
  expect result.exit_code == 0
  expect result.stdout == """
    Camera A, 6 pictures
      Its clock is 0:00:19 slow, to within 90 s, going by 3 events.

    0 of 6 captions to correct.

    """
}

test "mistakes between a heading and a credit are reported" {
  rows = """
    p1,A,2026-05-09 15:23:00,"Soccer Football - Coastal League - Harbour City v Northgate Rovers - Quay Road, Porthaven, Britain - May 9, 2026 Harbour City's Chidi Okafor celebrates after scoring REUTERS/Jo Lee"
    p2,A,2026-05-09 15:30:00,"Soccer Football - Coastal League - Harbour City v Northgate Rovers - Quay Road, Porthaven, Britain - May 9, 2026 Harbour City's Joe Bloggs controls the ball REUTERS/Jo Lee"
    """

  result = run_on(anchor_rows + rows)
  expect result.exit_code == 1
  expect result.stdout == """
    Camera A, 5 pictures
      Its clock is 0:00:19 slow, to within 90 s, going by 3 events.

      p1, taken at about 23': goal by Marco Silvera (23')
        "Soccer Football - Coastal League - Harbour City v Northgate Rovers - Quay Road, Porthaven, Britain - May 9, 2026 Harbour City's Chidi Okafor celebrates after scoring REUTERS/Jo Lee"
        impossible identification: The record has no goal by Chidi Okafor at this time, only at 58'.
          suggest: Marco Silvera (9) of Harbour City

      p2, taken at about 30'
        "Soccer Football - Coastal League - Harbour City v Northgate Rovers - Quay Road, Porthaven, Britain - May 9, 2026 Harbour City's Joe Bloggs controls the ball REUTERS/Jo Lee"
        impossible identification: Joe Bloggs isn't in either lineup.

    2 of 5 captions to correct.

    """
}

test "places in the frame and nationalities name no player" {
  rows = """
    a,A,2026-05-09 15:12:00,Northgate Rovers' Tom Reed (2nd L) is booked.
    b,A,2026-05-09 15:23:00,Harbour City's Marco Silvera (C) celebrates after scoring.
    c,A,2026-05-09 15:34:00,Harbour City's Idris Kamara (R) is booked.
    p1,A,2026-05-09 15:30:00,Harbour City's English midfielder #06 Ben Long (L) vies with Northgate Rovers' Japanese midfielder #10 Kenji Mori (R).
    """

  result = run_on(rows, " --all")
  expect result.exit_code == 0
  expect result.stdout == """
    Camera A, 4 pictures
      Its clock is 0:00:19 slow, to within 90 s, going by 3 events.

      a, taken at about 12': yellow card for Tom Reed (12')
        "Northgate Rovers' Tom Reed (2nd L) is booked."

      b, taken at about 23': goal by Marco Silvera (23')
        "Harbour City's Marco Silvera (C) celebrates after scoring."

      p1, taken at about 30'
        "Harbour City's English midfielder #06 Ben Long (L) vies with Northgate Rovers' Japanese midfielder #10 Kenji Mori (R)."

      c, taken at about 34': yellow card for Idris Kamara (34')
        "Harbour City's Idris Kamara (R) is booked."

    0 of 4 captions to correct.

    """
}

test "mistakes beside a place in the frame or a nationality are reported" {
  rows = """
    p1,A,2026-05-09 15:30:00,Northgate Rovers' English midfielder Ben Long (L) controls the ball.
    p2,A,2026-05-09 15:30:05,Ben Long (L) vies with Northgate Rovers' South Korean midfielder #12 Kenji Mori (R).
    p3,A,2026-05-09 16:40:00,Kenji Mori (L) vies with Harbour City's Brazilian forward Marco Silvera (R).
    """

  result = run_on(anchor_rows + rows)
  expect result.exit_code == 1
  expect result.stdout == """
    Camera A, 6 pictures
      Its clock is 0:00:19 slow, to within 90 s, going by 3 events.

      p1, taken at about 30'
        "Northgate Rovers' English midfielder Ben Long (L) controls the ball."
        wrong team: Ben Long plays for Harbour City.
          suggest: Harbour City

      p2, taken at about 31'
        "Ben Long (L) vies with Northgate Rovers' South Korean midfielder #12 Kenji Mori (R)."
        wrong number: Kenji Mori wears 10, not 12.
          suggest: No. 10

      p3, taken at about 83'
        "Kenji Mori (L) vies with Harbour City's Brazilian forward Marco Silvera (R)."
        impossible identification: Marco Silvera had been substituted at 63'.
          suggest: Theo Lloyd-Marsh (17) of Harbour City

    3 of 6 captions to correct.

    """
}

test "a bracket with a digit and a word of another script is read like any other" {
  result = run_on("a.jpg,A,,Silvera (9号) shoots\nb.jpg,A,,Long (7) shoots (2026년)")
  expect result.exit_code == 1 and result.stderr == ""
  expect result.stdout.contains("Ben Long wears 6, not 7.")
}
