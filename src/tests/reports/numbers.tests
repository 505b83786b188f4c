// The command's whole report on wrong numbers and teams, and who else may be meant.
import server/scenarios
import /src/main { anchor_rows, run_on, run_synced }

with scenarios

test "a wrong number and a wrong team are corrected" {
  result = run_on("a.jpg,A,,Rovers' Silvera (7)\nb.jpg,A,,Pereira (3)\nc.jpg,A,,Pereira (7)")
  expect result.exit_code == 1
  expect result.stdout == """
    Camera A, 3 pictures
      Time-based checks are unavailable: its clock needs 3 identifiable events that agree, and has 0.

      a.jpg, time-based checks unavailable
        "Rovers' Silvera (7)"
        wrong number: Marco Silvera wears 9, not 7.
          suggest: No. 9
        wrong team: Marco Silvera plays for Harbour City.
          suggest: Harbour City

      b.jpg, time-based checks unavailable
        "Pereira (3)"
        wrong number: João Pereira wears 10 and Rui Pereira wears 7, not 3.

    2 of 3 captions to correct. Time-based checks were unavailable for 3.

    """
}

test "aliases are read, with the columns in any order" {
  rows = """
    ,2026:05:09 13:30:00,2026-05-09 14:30:00,Lee,s
    Mariners captain Juca (10) shoots.,2026:05:09 14:29:50,,Lee,p1
    Juca (#19) smiles.,2026:05:09 14:30:50,,Lee,p2
    "Kenji Mori of the Mariners, No. 10, shoots.",2026:05:09 14:31:50,,Lee,p3
    "Rovers' Pereira (10) smiles.",2026:05:09 14:32:50,,Lee,p4
    """

  result = run_on(rows, header: "caption,time,sync,camera,id")
  expect result.exit_code == 1
  expect result.stdout == """
    Camera Lee, 5 pictures
      Its clock is 1:00:00 slow, to within 10 s, going by 1 sync frame.

      p2, taken at about 31'
        "Juca (#19) smiles."
        wrong number: João Pereira wears 10, not 19.
          suggest: No. 10

      p3, taken at about 32'
        "Kenji Mori of the Mariners, No. 10, shoots."
        wrong team: Kenji Mori plays for Northgate Rovers.
          suggest: Northgate Rovers

      p4, taken at about 33'
        "Rovers' Pereira (10) smiles."
        wrong number: Rui Pereira wears 7, not 10.
          suggest: No. 7

    3 of 5 captions to correct.

    """
}

test "a number isn't corrected for a player who wasn't on the field" {
  rows = """
    p1,A,2026-05-09 15:29:30,Berg (9) applauds.
    p2,A,2026-05-09 15:29:35,Albers (9) applauds.
    p3,A,2026-05-09 15:29:40,Silvera (14) applauds.
    p4,A,2026-05-09 16:27:30,Silvera (14) applauds.
    p5,A,2026-05-09 16:27:35,Silvera (14) watches from the bench.
    p6,A,2026-05-09 16:40:00,Reed (5) applauds.
    p7,A,2026-05-09 17:00:00,Silvera (14) applauds.
    """

  result = run_on(anchor_rows + rows)
  expect result.exit_code == 1
  expect result.stdout == """
    Camera A, 10 pictures
      Its clock is 0:00:19 slow, to within 90 s, going by 3 events.

      p1, taken at about 30'
        "Berg (9) applauds."
        wrong number: Jonas Berg wears 14, not 9, and didn't come on until 63'.

      p2, taken at about 30'
        "Albers (9) applauds."
        wrong number: Nico Albers wears 12, not 9, and was an unused substitute.

      p3, taken at about 30'
        "Silvera (14) applauds."
        wrong number: Marco Silvera wears 9, not 14.
          suggest: No. 9

      p4, taken at about 70'
        "Silvera (14) applauds."
        wrong number: Marco Silvera wears 9, not 14, and had been substituted at 63'.

      p5, taken at about 70'
        "Silvera (14) watches from the bench."
        wrong number: Marco Silvera wears 9, not 14.
          suggest: No. 9

      p6, taken at about 83'
        "Reed (5) applauds."
        wrong number: Tom Reed wears 4, not 5, and had been sent off at 71'.

      p7, taken after the match
        "Silvera (14) applauds."
        wrong number: Marco Silvera wears 9, not 14.
          suggest: No. 9

    7 of 10 captions to correct.

    """
}

test "the wearer of a wrong number is offered, for each player who's in play" {
  rows = """
    a1,Lee,2026-05-09 15:12:00,Tom Reed is booked.
    a2,Lee,2026-05-09 15:23:00,Marco Silvera scores.
    p1,Lee,2026-05-09 15:29:30,Marco Silvera (7) shoots.
    p2,Lee,2026-05-09 15:29:31,Northgate Rovers' #8 Kenji Mori tackles Ben Long (6).
    p3,Lee,2026-05-09 15:29:32,Okafor (9) vies with Weiss (6).
    a3,Lee,2026-05-09 15:34:00,Idris Kamara is booked.
    """

  result = run_on(rows)
  expect result.exit_code == 1
  expect result.stdout == """
    Camera Lee, 6 pictures
      Its clock is 0:00:19 slow, to within 90 s, going by 3 events.

      p1, taken at about 30'
        "Marco Silvera (7) shoots."
        wrong number: Marco Silvera wears 9, not 7.
          suggest: No. 9
          or: Chidi Okafor (7) of Harbour City

      p2, taken at about 30'
        "Northgate Rovers' #8 Kenji Mori tackles Ben Long (6)."
        wrong number: Kenji Mori wears 10, not 8.
          suggest: No. 10
          or: Emil Novak (8) of Northgate Rovers

      p3, taken at about 30'
        "Okafor (9) vies with Weiss (6)."
        wrong number: Chidi Okafor wears 7, not 9.
          suggest: No. 7
          or: Marco Silvera (9) of Harbour City
        wrong number: Anton Weiss wears 5, not 6.
          suggest: No. 5
          or: Kofi Mensah (6) of Northgate Rovers

    3 of 6 captions to correct.

    """
}

test "the wearer is from the team that the caption gives, or else the player's own" {
  rows = """
    a1,Lee,2026-05-09 15:12:00,Tom Reed is booked.
    a2,Lee,2026-05-09 15:23:00,Marco Silvera scores.
    p1,Lee,2026-05-09 15:29:30,Northgate Rovers' Marco Silvera (7) shoots.
    p2,Lee,2026-05-09 15:29:31,Northgate Rovers' Marco Silvera (9) shoots.
    p3,Lee,2026-05-09 15:29:32,Harbour City's Pereira (8) shoots.
    p4,Lee,2026-05-09 15:29:33,Pereira (8) shoots.
    a3,Lee,2026-05-09 15:34:00,Idris Kamara is booked.
    """

  result = run_on(rows)
  expect result.exit_code == 1
  expect result.stdout == """
    Camera Lee, 7 pictures
      Its clock is 0:00:19 slow, to within 90 s, going by 3 events.

      p1, taken at about 30'
        "Northgate Rovers' Marco Silvera (7) shoots."
        wrong number: Marco Silvera wears 9, not 7.
          suggest: No. 9
          or: Rui Pereira (7) of Northgate Rovers
        wrong team: Marco Silvera plays for Harbour City.
          suggest: Harbour City

      p2, taken at about 30'
        "Northgate Rovers' Marco Silvera (9) shoots."
        wrong team: Marco Silvera plays for Harbour City.
          suggest: Harbour City

      p3, taken at about 30'
        "Harbour City's Pereira (8) shoots."
        wrong number: João Pereira wears 10, not 8.
          suggest: No. 10
          or: Søren Møller (8) of Harbour City

      p4, taken at about 30'
        "Pereira (8) shoots."
        wrong number: João Pereira wears 10 and Rui Pereira wears 7, not 8.

    4 of 7 captions to correct.

    """
}

test "no wearer is offered without play, for a number that nobody has, or if they're named" {
  rows = """
    a1,Lee,2026-05-09 15:12:00,Tom Reed is booked.
    a2,Lee,2026-05-09 15:23:00,Marco Silvera scores.
    p1,Lee,2026-05-09 15:23:05,Marco Silvera (7) scores.
    p2,Lee,2026-05-09 15:29:30,Marco Silvera (23) shoots.
    p3,Lee,2026-05-09 15:29:31,Long (7) tackles Okafor (6).
    p4,Lee,2026-05-09 15:29:32,Marco Silvera (7) smiles.
    a3,Lee,2026-05-09 15:34:00,Idris Kamara is booked.
    p5,Lee,2026-05-09 15:34:05,Idris Kamara (6) is booked.
    """

  result = run_on(rows)
  expect result.exit_code == 1
  expect result.stdout == """
    Camera Lee, 8 pictures
      Its clock is 0:00:17 slow, to within 92 s, going by 3 events.

      p1, taken at about 24': goal by Marco Silvera (23')
        "Marco Silvera (7) scores."
        wrong number: Marco Silvera wears 9, not 7.
          suggest: No. 9

      p2, taken at about 30'
        "Marco Silvera (23) shoots."
        wrong number: Marco Silvera wears 9, not 23.
          suggest: No. 9

      p3, taken at about 30'
        "Long (7) tackles Okafor (6)."
        wrong number: Ben Long wears 6, not 7.
          suggest: No. 6
        wrong number: Chidi Okafor wears 7, not 6.
          suggest: No. 7

      p4, taken at about 30'
        "Marco Silvera (7) smiles."
        wrong number: Marco Silvera wears 9, not 7.
          suggest: No. 9

      p5, taken at about 35': yellow card for Idris Kamara (34')
        "Idris Kamara (6) is booked."
        wrong number: Idris Kamara wears 5, not 6.
          suggest: No. 5

    5 of 8 captions to correct.

    """
}

test "a substitute is offered only once they've come on" {
  rows = """
    a1,Lee,2026-05-09 15:12:00,Tom Reed is booked.
    a2,Lee,2026-05-09 15:23:00,Marco Silvera scores.
    p1,Lee,2026-05-09 15:29:30,Long (12) shoots.
    p2,Lee,2026-05-09 15:29:31,Long (17) shoots.
    a3,Lee,2026-05-09 15:34:00,Idris Kamara is booked.
    p3,Lee,2026-05-09 16:27:30,Mori (15) shoots.
    p4,Lee,2026-05-09 16:45:00,Long (17) shoots.
    """

  result = run_on(rows)
  expect result.exit_code == 1
  expect result.stdout == """
    Camera Lee, 7 pictures
      Its clock is 0:00:19 slow, to within 90 s, going by 3 events.

      p1, taken at about 30'
        "Long (12) shoots."
        wrong number: Ben Long wears 6, not 12.
          suggest: No. 6

      p2, taken at about 30'
        "Long (17) shoots."
        wrong number: Ben Long wears 6, not 17.
          suggest: No. 6

      p3, taken at about 70'
        "Mori (15) shoots."
        wrong number: Kenji Mori wears 10, not 15.
          suggest: No. 10
          or: Omar Haddad (15) of Northgate Rovers

      p4, taken at about 88'
        "Long (17) shoots."
        wrong number: Ben Long wears 6, not 17.
          suggest: No. 6
          or: Theo Lloyd-Marsh (17) of Harbour City

    4 of 7 captions to correct.

    """
}

test "the wearer is offered without a time too" {
  rows = """
    p1,Lee,,Long (8) shoots.
    p2,Lee,2026-05-09 15:29:30,Mori (6) tackles Okafor.
    p3,Lee,2026-05-09 15:29:31,Mori (18) shoots.
    p4,Lee,2026-05-09 15:29:32,Long (17) shoots.
    """

  result = run_on(rows)
  expect result.exit_code == 1
  expect result.stdout == """
    Camera Lee, 4 pictures
      Time-based checks are unavailable: its clock needs 3 identifiable events that agree, and has 0.

      p1, time-based checks unavailable
        "Long (8) shoots."
        wrong number: Ben Long wears 6, not 8.
          suggest: No. 6
          or: Søren Møller (8) of Harbour City

      p2, time-based checks unavailable
        "Mori (6) tackles Okafor."
        wrong number: Kenji Mori wears 10, not 6.
          suggest: No. 10
          or: Kofi Mensah (6) of Northgate Rovers

      p3, time-based checks unavailable
        "Mori (18) shoots."
        wrong number: Kenji Mori wears 10, not 18.
          suggest: No. 10

      p4, time-based checks unavailable
        "Long (17) shoots."
        wrong number: Ben Long wears 6, not 17.
          suggest: No. 6
          or: Theo Lloyd-Marsh (17) of Harbour City

    4 of 4 captions to correct. Time-based checks were unavailable for 4.

    """
}

test "the wearer is offered in an agency's caption" {
  rows = """
    s1,Lee,2026-05-09 14:34:00,,2026-05-09 14:30:00
    p1,Lee,2026-05-09 15:33:30,"Soccer Football - Coastal League - Quay Road, Porthaven - May 9, 2026 Harbour City's Ben Long (7, L) in action with Northgate Rovers' Kenji Mori (R). REUTERS/Jo Lee",
    p2,Lee,2026-05-09 15:33:40,Ben Long (6) shoots.,
    """

  result = run_synced(rows, " --all")
  expect result.exit_code == 1
  expect result.stdout == """
    Camera Lee, 3 pictures
      Its clock is 0:04:00 fast, to within 10 s, going by 1 sync frame.

      s1, taken before kickoff
        ""

      p1, taken at about 30'
        "Soccer Football - Coastal League - Quay Road, Porthaven - May 9, 2026 Harbour City's Ben Long (7, L) in action with Northgate Rovers' Kenji Mori (R). REUTERS/Jo Lee"
        wrong number: Ben Long wears 6, not 7.
          suggest: No. 6
          or: Chidi Okafor (7) of Harbour City

      p2, taken at about 30'
        "Ben Long (6) shoots."

    1 of 3 captions to correct.

    """
}

test "a number doesn't point to an opponent of the team that the caption gives" {
  rows = """
    s,Lee,2026-05-09 14:30:00,,2026-05-09 14:30:00
    p1,Lee,,Northgate Rovers' Rui Pereira (7) scores.,
    p2,Lee,,Northgate's Weiss (5) is booked.,
    p3,Lee,,Harbour City's Long (7) scores.,
    p4,Lee,2026-05-09 16:15:40,Northgate Rovers' Rui Pereira (7) scores.,
    """

  result = run_synced(rows)
  expect result.exit_code == 1
  expect result.stdout == """
    Camera Lee, 5 pictures
      Its clock is 0:00:00 fast, to within 10 s, going by 1 sync frame.

      p1, time-based checks unavailable
        "Northgate Rovers' Rui Pereira (7) scores."
        impossible identification: The record has no goal by Rui Pereira.
          suggest: Andrés Ibáñez (9) of Northgate Rovers

      p2, time-based checks unavailable
        "Northgate's Weiss (5) is booked."
        impossible identification: The record has no yellow card for Anton Weiss.

      p3, time-based checks unavailable
        "Harbour City's Long (7) scores."
        impossible identification: The record has no goal by Ben Long.
          suggest: Chidi Okafor (7) of Harbour City

      p4, taken at about 58': goal by Chidi Okafor (58')
        "Northgate Rovers' Rui Pereira (7) scores."
        impossible identification: The record has no goal by Rui Pereira.
          suggest: Chidi Okafor (7) of Harbour City

    4 of 5 captions to correct. Time-based checks were unavailable for 3.

    """
}
