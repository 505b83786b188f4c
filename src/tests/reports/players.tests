// The command's whole report on players who couldn't have been in the picture.
import server/scenarios
import /src/main { anchor_rows, run_on, run_synced }
import ../helpers/sample

with scenarios

test "a goal or a substitution is reported from the first second outside its window" {
  rows = """
    s,Lee,2026-05-09 14:30:00,,2026-05-09 14:30:00
    p1,Lee,2026-05-09 15:21:39,Silvera scores.,
    p2,Lee,2026-05-09 15:21:40,Silvera scores.,
    p3,Lee,2026-05-09 15:24:59,Silvera scores.,
    p4,Lee,2026-05-09 15:25:00,Silvera scores.,
    p5,Lee,2026-05-09 16:19:29,Berg shoots.,
    p6,Lee,2026-05-09 16:19:30,Berg shoots.,
    p7,Lee,2026-05-09 16:22:49,Silvera shoots.,
    p8,Lee,2026-05-09 16:22:50,Silvera shoots.,
    """

  result = run_synced(rows)
  expect result.exit_code == 1
  expect result.stdout == """
    Camera Lee, 9 pictures
      Its clock is 0:00:00 fast, to within 10 s, going by 1 sync frame.

      p1, taken at about 22'
        "Silvera scores."
        impossible identification: The record has no goal by Marco Silvera at this time, only at 23'.

      p4, taken at about 25'
        "Silvera scores."
        impossible identification: The record has no goal by Marco Silvera at this time, only at 23'.

      p5, taken at about 62'
        "Berg shoots."
        impossible identification: Jonas Berg didn't come on until 63'.
          suggest: Marco Silvera (9) of Harbour City

      p8, taken at about 65'
        "Silvera shoots."
        impossible identification: Marco Silvera had been substituted at 63'.
          suggest: Jonas Berg (14) of Harbour City

    4 of 9 captions to correct.

    """
}

test "substitutions and red cards are paired and checked" {
  red = `{ "minute": "88", "team": "away", "type": "red", "player": 3 }`
  record = sample.match_json.replace(sample.last_event, "{sample.last_event}, {red}")
  rows = """
    s,Lee,2026-05-09 14:30:00,,2026-05-09 14:30:00
    p1,Lee,2026-05-09 16:20:40,Silvera replaces Berg.,
    p2,Lee,2026-05-09 16:28:40,Frye is shown a second yellow card.,
    p3,Lee,2026-05-09 16:35:40,Lloyd-Marsh replaces Berg.,
    p4,Lee,2026-05-09 16:45:40,Demir is sent off.,
    p5,Lee,2026-05-09 16:50:40,Demir shoots.,
    """

  result = run_synced(rows, " --all", record)
  expect result.exit_code == 1
  expect result.stdout == """
    Camera Lee, 6 pictures
      Its clock is 0:00:00 fast, to within 10 s, going by 1 sync frame.

      s, taken before kickoff
        ""

      p1, taken at about 63': Jonas Berg on for Marco Silvera (63')
        "Silvera replaces Berg."
        impossible identification: The record has no substitution that brings on Marco Silvera.
          suggest: Jonas Berg (14) of Harbour City
        impossible identification: The record has no substitution that takes off Jonas Berg at this time, only at 78'.
          suggest: Marco Silvera (9) of Harbour City

      p2, taken at about 71': second yellow card for Tom Reed (71')
        "Frye is shown a second yellow card."
        impossible identification: The record has no red card for Callum Frye.
          suggest: Tom Reed (4) of Northgate Rovers

      p3, taken at about 78': Theo Lloyd-Marsh on for Jonas Berg (78')
        "Lloyd-Marsh replaces Berg."

      p4, taken at about 88': red card for Yusuf Demir (88')
        "Demir is sent off."

      p5, taken at about 90+3'
        "Demir shoots."
        impossible identification: Yusuf Demir had been sent off at 88'.

    3 of 6 captions to correct.

    """
}

test "plain wordings of play are checked, for both players" {
  rows = """
    p1,A,2026-05-09 16:40:00,Marco Silvera of Harbour City battles for possession with Kenji Mori of Northgate Rovers.
    p2,A,2026-05-09 16:40:05,Silvera goes for a header.
    p3,A,2026-05-09 16:40:10,Silvera attempts a shot.
    p4,A,2026-05-09 16:40:15,Mori holds off Silvera.
    p5,A,2026-05-09 16:40:20,Marco Silvera of Harbour City on the ball.
    p6,A,2026-05-09 16:40:25,Mori is put under pressure by Silvera.
    p7,A,2026-05-09 16:40:30,Mori controls the ball under pressure from Silvera.
    p8,A,2026-05-09 16:40:40,Silvera watches from the bench as Mori holds off Long.
    """

  result = run_on(anchor_rows + rows)
  expect result.exit_code == 1
  expect result.stdout == """
    Camera A, 11 pictures
      Its clock is 0:00:19 slow, to within 90 s, going by 3 events.

      p1, taken at about 83'
        "Marco Silvera of Harbour City battles for possession with Kenji Mori of Northgate Rovers."
        impossible identification: Marco Silvera had been substituted at 63'.
          suggest: Theo Lloyd-Marsh (17) of Harbour City

      p2, taken at about 83'
        "Silvera goes for a header."
        impossible identification: Marco Silvera had been substituted at 63'.
          suggest: Theo Lloyd-Marsh (17) of Harbour City

      p3, taken at about 83'
        "Silvera attempts a shot."
        impossible identification: Marco Silvera had been substituted at 63'.
          suggest: Theo Lloyd-Marsh (17) of Harbour City

      p4, taken at about 83'
        "Mori holds off Silvera."
        impossible identification: Marco Silvera had been substituted at 63'.
          suggest: Theo Lloyd-Marsh (17) of Harbour City

      p5, taken at about 83'
        "Marco Silvera of Harbour City on the ball."
        impossible identification: Marco Silvera had been substituted at 63'.
          suggest: Theo Lloyd-Marsh (17) of Harbour City

      p6, taken at about 83'
        "Mori is put under pressure by Silvera."
        impossible identification: Marco Silvera had been substituted at 63'.
          suggest: Theo Lloyd-Marsh (17) of Harbour City

      p7, taken at about 83'
        "Mori controls the ball under pressure from Silvera."
        impossible identification: Marco Silvera had been substituted at 63'.
          suggest: Theo Lloyd-Marsh (17) of Harbour City

    7 of 11 captions to correct.

    """
}

test "the touchline and a position after the name don't excuse play" {
  rows = """
    p1,A,2026-05-09 15:29:30,Silvera controls the ball on the touchline.
    p2,A,2026-05-09 16:40:00,Silvera controls the ball on the touchline.
    p3,A,2026-05-09 16:40:05,Silvera is tackled by Mori on the sidelines.
    p4,A,2026-05-09 16:40:10,Silvera the striker shoots.
    p5,A,2026-05-09 16:40:15,Albers controls the ball as he warms up on the touchline.
    p6,A,2026-05-09 16:40:20,Silvera catches the ball in the dugout.
    p7,A,2026-05-09 16:40:25,Silvera applauds on the touchline.
    """

  result = run_on(anchor_rows + rows)
  expect result.exit_code == 1
  expect result.stdout == """
    Camera A, 10 pictures
      Its clock is 0:00:19 slow, to within 90 s, going by 3 events.

      p2, taken at about 83'
        "Silvera controls the ball on the touchline."
        impossible identification: Marco Silvera had been substituted at 63'.
          suggest: Theo Lloyd-Marsh (17) of Harbour City

      p3, taken at about 83'
        "Silvera is tackled by Mori on the sidelines."
        impossible identification: Marco Silvera had been substituted at 63'.
          suggest: Theo Lloyd-Marsh (17) of Harbour City

      p4, taken at about 83'
        "Silvera the striker shoots."
        impossible identification: Marco Silvera had been substituted at 63'.
          suggest: Theo Lloyd-Marsh (17) of Harbour City

    3 of 10 captions to correct.

    """
}

test "an action and a score each have their own signs of the past" {
  rows = """
    s,Lee,2026-05-09 14:30:00,,2026-05-09 14:30:00
    p1,Lee,2026-05-09 15:29:50,Reed has been booked.,
    p2,Lee,2026-05-09 16:15:40,Okafor has put Harbour 1-0 ahead.,
    p3,Lee,2026-05-09 16:27:40,Harbour have taken a 1-0 lead.,
    p4,Lee,2026-05-09 16:37:40,Harbour built a 1-0 lead.,
    p5,Lee,2026-05-09 16:39:40,Silvera hit the post under pressure from Mori.,
    p6,Lee,2026-05-09 16:39:50,Silvera turns under pressure from Mori.,
    p7,Lee,2026-05-09 17:00:00,Northgate won a penalty in a 3-1 defeat.,
    """

  result = run_synced(rows)
  expect result.exit_code == 1
  expect result.stdout == """
    Camera Lee, 8 pictures
      Its clock is 0:00:00 fast, to within 10 s, going by 1 sync frame.

      p2, taken at about 58'
        "Okafor has put Harbour 1-0 ahead."
        wrong score: The goal made it 2-1 (Harbour City first), not 1-0 to Harbour City.
          suggest: Harbour City 2-1 Northgate Rovers

      p3, taken at about 70'
        "Harbour have taken a 1-0 lead."
        wrong score: The score can only be 2-1 (Harbour City first), not 1-0.
          suggest: Harbour City 2-1 Northgate Rovers

      p6, taken at about 82'
        "Silvera turns under pressure from Mori."
        impossible identification: Marco Silvera had been substituted at 63'.
          suggest: Theo Lloyd-Marsh (17) of Harbour City

    3 of 8 captions to correct.

    """
}

test "a misspelt name is reported if it's given with its team" {
  rows = """
    p1,A,2026-05-09 15:29:30,Harbour City's Chidi Okafur reacts.
    p2,A,2026-05-09 15:29:35,Harbour's Slivera celebrates.
    p3,A,2026-05-09 15:29:40,Harbour City's Peter Long reacts.
    p4,A,2026-05-09 15:29:45,Harbour City's Pat Doyle reacts.
    p5,A,2026-05-09 15:29:50,Harbour City coach Chidi Okafur reacts.
    p6,A,2026-05-09 16:40:00,Marco Slivera of Harbour City celebrates.
    """

  result = run_on(anchor_rows + rows)
  expect result.exit_code == 1
  expect result.stdout == """
    Camera A, 9 pictures
      Its clock is 0:00:19 slow, to within 90 s, going by 3 events.

      p1, taken at about 30'
        "Harbour City's Chidi Okafur reacts."
        impossible identification: Chidi Okafur isn't in either lineup.
          suggest: Chidi Okafor (7) of Harbour City

      p2, taken at about 30'
        "Harbour's Slivera celebrates."
        impossible identification: Slivera isn't in either lineup.
          suggest: Marco Silvera (9) of Harbour City

      p6, taken at about 83'
        "Marco Slivera of Harbour City celebrates."
        impossible identification: Marco Slivera isn't in either lineup.

    3 of 9 captions to correct.

    """
}

test "a mention of the touchline or the stands doesn't bring back a player who has left" {
  rows = """
    p1,A,2026-05-09 16:40:00,Harbour City's Marco Slivera (9) keeps the ball in play on the touchline.
    p2,A,2026-05-09 16:40:05,Harbour City's Bloggs (9) celebrates in front of the fans in the stands.
    p3,A,2026-05-09 16:40:08,Harbour City's Marco Slivera (9) watches from the bench.
    p4,A,2026-05-09 15:30:00,Harbour City's Marco Slivera (9) keeps the ball in play on the touchline.
    """

  result = run_on(anchor_rows + rows)
  expect result.exit_code == 1
  expect result.stdout == """
    Camera A, 7 pictures
      Its clock is 0:00:19 slow, to within 90 s, going by 3 events.

      p4, taken at about 30'
        "Harbour City's Marco Slivera (9) keeps the ball in play on the touchline."
        impossible identification: Marco Slivera isn't in either lineup.
          suggest: Marco Silvera (9) of Harbour City

      p1, taken at about 83'
        "Harbour City's Marco Slivera (9) keeps the ball in play on the touchline."
        impossible identification: Marco Slivera isn't in either lineup.

      p2, taken at about 83'
        "Harbour City's Bloggs (9) celebrates in front of the fans in the stands."
        impossible identification: Bloggs isn't in either lineup.

      p3, taken at about 83'
        "Harbour City's Marco Slivera (9) watches from the bench."
        impossible identification: Marco Slivera isn't in either lineup.
          suggest: Marco Silvera (9) of Harbour City

    4 of 7 captions to correct.

    """
}

test "a player who has left is carried off only around the time that they left" {
  rows = """
    p1,A,2026-05-09 16:20:30,Harbour City's Bloggs (9) is carried off.
    p2,A,2026-05-09 16:40:00,Harbour City's Bloggs (9) is carried off.
    p3,A,2026-05-09 16:40:05,Harbour City's Marco Slivera (9) is stretchered off.
    p4,A,2026-05-09 16:40:10,Harbour City's Marco Slivera (9) watches from the bench.
    p5,A,2026-05-09 17:00:00,Harbour City's Marco Slivera (9) is helped off.
    """

  result = run_on(anchor_rows + rows)
  expect result.exit_code == 1
  expect result.stdout == """
    Camera A, 8 pictures
      Its clock is 0:00:19 slow, to within 90 s, going by 3 events.

      p1, taken at about 63'
        "Harbour City's Bloggs (9) is carried off."
        impossible identification: Bloggs isn't in either lineup.
          suggest: Marco Silvera (9) of Harbour City

      p2, taken at about 83'
        "Harbour City's Bloggs (9) is carried off."
        impossible identification: Bloggs isn't in either lineup.

      p3, taken at about 83'
        "Harbour City's Marco Slivera (9) is stretchered off."
        impossible identification: Marco Slivera isn't in either lineup.

      p4, taken at about 83'
        "Harbour City's Marco Slivera (9) watches from the bench."
        impossible identification: Marco Slivera isn't in either lineup.
          suggest: Marco Silvera (9) of Harbour City

      p5, taken after the match
        "Harbour City's Marco Slivera (9) is helped off."
        impossible identification: Marco Slivera isn't in either lineup.
          suggest: Marco Silvera (9) of Harbour City

    5 of 8 captions to correct.

    """
}
