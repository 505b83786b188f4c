// The command's whole report on results, and who won.
import server/scenarios
import /src/main { run_synced }
import ../helpers/sample

with scenarios

test "a result that's given to the wrong team is reported" {
  rows = """
    s,Lee,2026-05-09 14:30:00,,2026-05-09 14:30:00
    p1,Lee,2026-05-09 16:15:40,Okafor scores to make it 2-1 to Northgate.,
    p2,Lee,2026-05-09 17:00:00,Harbour were beaten 3-1 by Northgate.,
    p3,Lee,2026-05-09 17:00:00,The match ended 3-1 to Northgate.,
    p4,Lee,2026-05-09 17:00:00,Northgate went on to win 3-1.,
    p5,Lee,2026-05-09 17:00:00,Northgate Rovers defeat Harbour City 3-1.,
    """

  result = run_synced(rows)
  expect result.exit_code == 1
  expect result.stdout == """
    Camera Lee, 6 pictures
      Its clock is 0:00:00 fast, to within 10 s, going by 1 sync frame.

      p1, taken at about 58': goal by Chidi Okafor (58')
        "Okafor scores to make it 2-1 to Northgate."
        wrong score: The goal made it 2-1 (Harbour City first), not 2-1 to Northgate Rovers.
          suggest: Harbour City 2-1 Northgate Rovers

      p2, taken after the match
        "Harbour were beaten 3-1 by Northgate."
        wrong score: The final score was 3-1 (Harbour City first), not 3-1 to Northgate Rovers.
          suggest: Harbour City 3-1 Northgate Rovers

      p3, taken after the match
        "The match ended 3-1 to Northgate."
        wrong score: The final score was 3-1 (Harbour City first), not 3-1 to Northgate Rovers.
          suggest: Harbour City 3-1 Northgate Rovers

      p4, taken after the match
        "Northgate went on to win 3-1."
        wrong score: The final score was 3-1 (Harbour City first), not 3-1 to Northgate Rovers.
          suggest: Harbour City 3-1 Northgate Rovers

      p5, taken after the match
        "Northgate Rovers defeat Harbour City 3-1."
        wrong score: The final score was 3-1 (Harbour City first), not 3-1 to Northgate Rovers.
          suggest: Harbour City 3-1 Northgate Rovers

    5 of 6 captions to correct.

    """
}

test "the same wordings pass with the teams the right way round" {
  rows = """
    s,Lee,2026-05-09 14:30:00,,2026-05-09 14:30:00
    p1,Lee,2026-05-09 16:15:40,Okafor scores to make it 2-1 to Harbour.,
    p2,Lee,2026-05-09 17:00:00,Northgate were beaten 3-1 by Harbour.,
    p3,Lee,2026-05-09 17:00:00,The match ended 3-1 to Harbour.,
    p4,Lee,2026-05-09 17:00:00,Harbour went on to win 3-1.,
    p5,Lee,2026-05-09 17:00:00,Harbour City defeat Northgate Rovers 3-1.,
    p6,Lee,2026-05-09 17:00:00,Northgate lost 3-1 to Harbour.,
    p7,Lee,2026-05-09 17:00:00,Fans leave after Northgate's 3-1 defeat to Harbour.,
    p8,Lee,2026-05-09 17:00:00,Fans cheer Harbour's 3-1 defeat of Northgate.,
    """

  result = run_synced(rows)
  expect result.exit_code == 0
  expect result.stdout == """
    Camera Lee, 9 pictures
      Its clock is 0:00:00 fast, to within 10 s, going by 1 sync frame.

    0 of 9 captions to correct.

    """
}

test "an out-of-date result is corrected, whatever stands between its verb and its score" {
  rows = """
    s,Lee,2026-05-09 14:30:00,,2026-05-09 14:30:00
    p1,Lee,2026-05-09 17:00:00,Harbour won the final 2-1.,
    p2,Lee,2026-05-09 17:00:00,Harbour won Saturday's match 2-1.,
    p3,Lee,2026-05-09 17:00:00,Harbour beat ten-man Northgate 2-1.,
    p4,Lee,2026-05-09 17:00:00,Harbour beat Northgate by a score of 2-1.,
    p5,Lee,2026-05-09 17:00:00,Northgate lost to Harbour 2-1.,
    p6,Lee,2026-05-09 17:00:00,Harbour drew with Northgate 1-1.,
    p7,Lee,2026-05-09 17:00:00,Harbour won the final 4-1.,
    """

  result = run_synced(rows)
  expect result.exit_code == 1
  expect result.stdout == """
    Camera Lee, 8 pictures
      Its clock is 0:00:00 fast, to within 10 s, going by 1 sync frame.

      p1, taken after the match
        "Harbour won the final 2-1."
        wrong score: The final score was 3-1 (Harbour City first), not 2-1 to Harbour City.
          suggest: Harbour City 3-1 Northgate Rovers

      p2, taken after the match
        "Harbour won Saturday's match 2-1."
        wrong score: The final score was 3-1 (Harbour City first), not 2-1 to Harbour City.
          suggest: Harbour City 3-1 Northgate Rovers

      p3, taken after the match
        "Harbour beat ten-man Northgate 2-1."
        wrong score: The final score was 3-1 (Harbour City first), not 2-1 to Harbour City.
          suggest: Harbour City 3-1 Northgate Rovers

      p4, taken after the match
        "Harbour beat Northgate by a score of 2-1."
        wrong score: The final score was 3-1 (Harbour City first), not 2-1 to Harbour City.
          suggest: Harbour City 3-1 Northgate Rovers

      p5, taken after the match
        "Northgate lost to Harbour 2-1."
        wrong score: The final score was 3-1 (Harbour City first), not 2-1 to Harbour City.
          suggest: Harbour City 3-1 Northgate Rovers

      p6, taken after the match
        "Harbour drew with Northgate 1-1."
        wrong score: The final score was 3-1 (Harbour City first), not 1-1.
          suggest: Harbour City 3-1 Northgate Rovers

      p7, taken after the match
        "Harbour won the final 4-1."
        wrong score: The final score was 3-1 (Harbour City first), not 4-1 to Harbour City.
          suggest: Harbour City 3-1 Northgate Rovers

    7 of 8 captions to correct.

    """
}

test "such a result is corrected during the match, and with no time" {
  rows = """
    s,Lee,2026-05-09 14:30:00,,2026-05-09 14:30:00
    p1,Lee,,Long shoots. Harbour won the derby 2-1.,
    p2,Lee,2026-05-09 15:29:50,Silvera shoots. Harbour defeated local rivals Northgate 1-0.,
    p3,Lee,2026-05-09 16:27:40,Long shoots. Northgate lost the Coastal League match 2-1.,
    p4,Lee,2026-05-09 16:27:40,Long shoots. Harbour won the match against Northgate 3-1.,
    """

  result = run_synced(rows)
  expect result.exit_code == 1
  expect result.stdout == """
    Camera Lee, 5 pictures
      Its clock is 0:00:00 fast, to within 10 s, going by 1 sync frame.

      p1, time-based checks unavailable
        "Long shoots. Harbour won the derby 2-1."
        wrong score: The final score was 3-1 (Harbour City first), not 2-1 to Harbour City.
          suggest: Harbour City 3-1 Northgate Rovers

      p2, taken at about 30'
        "Silvera shoots. Harbour defeated local rivals Northgate 1-0."
        wrong score: The final score was 3-1 (Harbour City first), not 1-0 to Harbour City.
          suggest: Harbour City 3-1 Northgate Rovers

      p3, taken at about 70'
        "Long shoots. Northgate lost the Coastal League match 2-1."
        wrong score: The final score was 3-1 (Harbour City first), not 2-1 to Harbour City.
          suggest: Harbour City 3-1 Northgate Rovers

    3 of 5 captions to correct. Time-based checks were unavailable for 1.

    """
}

test "such a result's verb says who's ahead" {
  rows = """
    s,Lee,2026-05-09 14:30:00,,2026-05-09 14:30:00
    p1,Lee,2026-05-09 17:00:00,Northgate won the final 3-1.,
    p2,Lee,2026-05-09 17:00:00,Harbour lost to Northgate 3-1.,
    p3,Lee,2026-05-09 17:00:00,Harbour won against Northgate 3-1.,
    p4,Lee,2026-05-09 17:00:00,Northgate lost to Harbour 1-3.,
    p5,Lee,2026-05-09 17:00:00,Harbour won the final 3-1 after leading 1-0.,
    """

  result = run_synced(rows)
  expect result.exit_code == 1
  expect result.stdout == """
    Camera Lee, 6 pictures
      Its clock is 0:00:00 fast, to within 10 s, going by 1 sync frame.

      p1, taken after the match
        "Northgate won the final 3-1."
        wrong score: The final score was 3-1 (Harbour City first), not 3-1 to Northgate Rovers.
          suggest: Harbour City 3-1 Northgate Rovers

      p2, taken after the match
        "Harbour lost to Northgate 3-1."
        wrong score: The final score was 3-1 (Harbour City first), not 3-1 to Northgate Rovers.
          suggest: Harbour City 3-1 Northgate Rovers

    2 of 6 captions to correct.

    """
}

test "a score that only follows such a verb isn't a result" {
  rows = """
    s,Lee,2026-05-09 14:30:00,,2026-05-09 14:30:00
    p1,Lee,2026-05-09 16:37:40,Northgate lost Reed at 2-1.,
    p2,Lee,2026-05-09 16:37:40,Harbour won a corner with the score 1-0.,
    p3,Lee,2026-05-09 16:37:40,Harbour lost an early 1-0 lead.,
    p4,Lee,2026-05-09 16:37:40,Harbour won a corner with Northgate 1-0 down.,
    p5,Lee,2026-05-09 16:37:40,Northgate drew level 1-1.,
    p6,Lee,2026-05-09 16:37:40,Northgate drew the first half 1-1.,
    p7,Lee,2026-05-09 16:37:40,Okafor beat Hartl for 2-1.,
    p8,Lee,2026-05-09 16:37:40,Harbour won the toss and led 1-0.,
    p9,Lee,2026-05-09 16:37:40,Northgate lost Reed at 2-0.,
    """

  result = run_synced(rows)
  expect result.exit_code == 1
  expect result.stdout == """
    Camera Lee, 10 pictures
      Its clock is 0:00:00 fast, to within 10 s, going by 1 sync frame.

      p9, taken at about 80'
        "Northgate lost Reed at 2-0."
        wrong score: The score can only be 0-0 or 1-0 or 1-1 or 2-1 or 3-1 (Harbour City first), not 2-0.

    1 of 10 captions to correct.

    """
}

test "such a result may be a draw, and a shoot-out's or an aggregate isn't checked" {
  rows = """
    s,Lee,2026-05-09 14:30:00,,2026-05-09 14:30:00
    p1,Lee,2026-05-09 17:00:00,Harbour won the final 5-4 on penalties.,
    p2,Lee,2026-05-09 17:00:00,Harbour won the tie 3-2 on aggregate.,
    p3,Lee,2026-05-09 17:00:00,Harbour drew with Northgate 1-1.,
    p4,Lee,2026-05-09 17:00:00,Harbour won the derby 1-0.,
    """

  result = run_synced(rows, record: sample.drawn_json())
  expect result.exit_code == 1
  expect result.stdout == """
    Camera Lee, 5 pictures
      Its clock is 0:00:00 fast, to within 10 s, going by 1 sync frame.

      p4, taken after the match
        "Harbour won the derby 1-0."
        wrong score: The final score was 1-1 (Harbour City first), not 1-0 to Harbour City.
          suggest: Harbour City 1-1 Northgate Rovers

    1 of 5 captions to correct.

    """
}
