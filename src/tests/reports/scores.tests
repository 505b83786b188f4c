// The command's whole report on scores from any moment of the match.
import server/scenarios
import /src/main { run_synced }
import ../helpers/sample

with scenarios

test "a right score from another moment is left alone" {
  rows = """
    s,Lee,2026-05-09 14:30:00,,2026-05-09 14:30:00
    p1,Lee,2026-05-09 15:39:50,Just before half-time Harbour lead 1-0.,
    p2,Lee,2026-05-09 15:50:00,The teams go in with a 1-1 draw at half-time.,
    p3,Lee,2026-05-09 16:15:40,Okafor scores. Silvera had put Harbour 1-0 ahead.,
    p4,Lee,2026-05-09 16:27:40,After the break Harbour lead 2-1.,
    p5,Lee,2026-05-09 16:37:40,Harbour took a 1-0 lead through Silvera.,
    p6,Lee,2026-05-09 16:37:40,Harbour went 1-0 up in the first half.,
    p7,Lee,2026-05-09 16:39:40,Harbour lead 2-1 just before full time.,
    """

  result = run_synced(rows)
  expect result.exit_code == 0
  expect result.stdout == """
    Camera Lee, 8 pictures
      Its clock is 0:00:00 fast, to within 10 s, going by 1 sync frame.

    0 of 8 captions to correct.

    """
}

test "a score that the match never had, or a result, is still reported" {
  rows = """
    s,Lee,2026-05-09 14:30:00,,2026-05-09 14:30:00
    p1,Lee,2026-05-09 15:50:00,The teams go in with a 0-0 draw at half-time.,
    p2,Lee,2026-05-09 16:15:40,Okafor scores to make it 3-1 just after half-time.,
    p3,Lee,2026-05-09 16:27:40,After the break Harbour lead 3-0.,
    p4,Lee,2026-05-09 16:27:40,Harbour lead 1-0.,
    p5,Lee,2026-05-09 16:37:40,They went 2-0 up in the first half.,
    p6,Lee,2026-05-09 17:00:00,Harbour celebrate their 2-1 win after full time.,
    """

  result = run_synced(rows)
  expect result.exit_code == 1
  expect result.stdout == """
    Camera Lee, 7 pictures
      Its clock is 0:00:00 fast, to within 10 s, going by 1 sync frame.

      p1, taken at half-time
        "The teams go in with a 0-0 draw at half-time."
        wrong score: The half-time score was 1-1 (Harbour City first), not 0-0.
          suggest: Harbour City 1-1 Northgate Rovers

      p2, taken at about 58': goal by Chidi Okafor (58')
        "Okafor scores to make it 3-1 just after half-time."
        wrong score: The goal made it 2-1 (Harbour City first), not 3-1.
          suggest: Harbour City 2-1 Northgate Rovers

      p3, taken at about 70'
        "After the break Harbour lead 3-0."
        wrong score: The score can only be 0-0 or 1-0 or 1-1 or 2-1 or 3-1 (Harbour City first), not 3-0 to Harbour City.

      p4, taken at about 70'
        "Harbour lead 1-0."
        wrong score: The score can only be 2-1 (Harbour City first), not 1-0 to Harbour City.
          suggest: Harbour City 2-1 Northgate Rovers

      p5, taken at about 80'
        "They went 2-0 up in the first half."
        wrong score: The score can only be 0-0 or 1-0 or 1-1 or 2-1 or 3-1 (Harbour City first), not 2-0.

      p6, taken after the match
        "Harbour celebrate their 2-1 win after full time."
        wrong score: The final score was 3-1 (Harbour City first), not 2-1.
          suggest: Harbour City 3-1 Northgate Rovers

    6 of 7 captions to correct.

    """
}

test "scores are checked in extra time" {
  whistle = `"2026-05-09 16:52:40" }`
  extra_time = [
    `{ "start": "2026-05-09 17:00:00", "end": "2026-05-09 17:16:00" }`,
    `{ "start": "2026-05-09 17:18:00", "end": "2026-05-09 17:35:00" }`,
  ]

  last_change = `"off": 14, "on": 17 }`
  winner = `{ "minute": "109", "team": "home", "type": "goal", "player": 7 }`
  record = sample.drawn_json()
    .replace(whistle, "{whistle}, {extra_time.join(", ")}")
    .replace(last_change, "{last_change}, {winner}")
  rows = """
    s,Lee,2026-05-09 14:30:00,,2026-05-09 14:30:00
    p1,Lee,2026-05-09 17:17:00,It is 1-1 at half-time in extra time.,
    p2,Lee,2026-05-09 17:21:30,Long scores to make it 2-1.,
    p3,Lee,2026-05-09 17:25:30,Mori shoots at 1-1.,
    p4,Lee,2026-05-09 17:40:00,It ended 1-1 after 90 minutes.,
    p5,Lee,2026-05-09 17:41:00,It is 1-1 at full time.,
    """

  result = run_synced(rows, record: record)
  expect result.exit_code == 1
  expect result.stdout == """
    Camera Lee, 6 pictures
      Its clock is 0:00:00 fast, to within 10 s, going by 1 sync frame.

      p2, taken at about 109': goal by Chidi Okafor (109')
        "Long scores to make it 2-1."
        impossible identification: The record has no goal by Ben Long.
          suggest: Chidi Okafor (7) of Harbour City

      p3, taken at about 113'
        "Mori shoots at 1-1."
        wrong score: The score can only be 2-1 (Harbour City first), not 1-1.
          suggest: Harbour City 2-1 Northgate Rovers

      p5, taken after the match
        "It is 1-1 at full time."
        wrong score: The final score was 2-1 (Harbour City first), not 1-1.
          suggest: Harbour City 2-1 Northgate Rovers

    3 of 6 captions to correct.

    """
}

test "a shoot-out's and an aggregate's scores are left alone, and others aren't" {
  rows = """
    s,Lee,2026-05-09 14:30:00,,2026-05-09 14:30:00
    p1,Lee,2026-05-09 15:22:50,Kamara scores a penalty.,
    p2,Lee,2026-05-09 15:22:50,Silvera scores to make it 2-0 on the night and 4-3 on aggregate.,
    p3,Lee,2026-05-09 17:00:00,Okafor scores in the penalty shoot-out to make it 4-3.,
    p4,Lee,2026-05-09 17:00:00,Kamara scores the winning penalty as Harbour win 5-4 on penalties.,
    p5,Lee,2026-05-09 17:00:00,Harbour celebrate their 5-4 win in the penalty shootout.,
    p6,Lee,2026-05-09 17:00:00,Harbour celebrate their 5-4 victory over Northgate Rovers on penalties.,
    p7,Lee,2026-05-09 17:00:00,Harbour celebrate a 5-4 win over Northgate on aggregate.,
    p8,Lee,2026-05-09 17:00:00,Harbour celebrate after a 2-2 draw.,
    """

  result = run_synced(rows, record: sample.drawn_json())
  expect result.exit_code == 1
  expect result.stdout == """
    Camera Lee, 9 pictures
      Its clock is 0:00:00 fast, to within 10 s, going by 1 sync frame.

      p1, taken at about 23': goal by Marco Silvera (23')
        "Kamara scores a penalty."
        impossible identification: The record has no goal by Idris Kamara.
          suggest: Marco Silvera (9) of Harbour City

      p2, taken at about 23': goal by Marco Silvera (23')
        "Silvera scores to make it 2-0 on the night and 4-3 on aggregate."
        wrong score: The goal made it 1-0 (Harbour City first), not 2-0.
          suggest: Harbour City 1-0 Northgate Rovers

      p8, taken after the match
        "Harbour celebrate after a 2-2 draw."
        wrong score: The final score was 1-1 (Harbour City first), not 2-2.
          suggest: Harbour City 1-1 Northgate Rovers

    3 of 9 captions to correct.

    """
}
