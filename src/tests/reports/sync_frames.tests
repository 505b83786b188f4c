// The command's whole report on clocks that sync frames fix.
import server/scenarios
import /src/main { refused, run_synced }

with scenarios

test "a sync frame needs a time, and a minute that was played" {
  rows = """
    p1,Lee,2026-05-09 15:23:00,Marco Silvera scores.,23
    p2,Lee,2026-05-09 15:50:00,Ben Long shoots.,45+9
    """

  expect run_synced(rows) == refused("line 3: none of the periods has a minute 45+9")
  expect run_synced("p1,Lee,,Marco Silvera scores.,23")
    == refused("line 2: a sync frame needs a time")
}

test "a picture of the time fixes a clock, without events" {
  rows = """
    s1,Lee,2026-05-09 14:34:00,,2026-05-09 14:30:00
    p1,Lee,2026-05-09 15:27:00,Marco Silvera scores to make it 1-0.,
    p2,Lee,2026-05-09 15:33:30,Ben Long shoots with the score at 2-0.,
    p3,Lee,2026-05-09 16:27:00,Silvera shoots.,
    p4,Lee,2026-05-09 16:44:00,Tom Reed tackles Ben Long.,
    """

  result = run_synced(rows, " --all")
  expect result.exit_code == 1
  expect result.stdout == """
    Camera Lee, 5 pictures
      Its clock is 0:04:00 fast, to within 10 s, going by 1 sync frame.

      s1, taken before kickoff
        ""

      p1, taken at about 23': goal by Marco Silvera (23')
        "Marco Silvera scores to make it 1-0."

      p2, taken at about 30'
        "Ben Long shoots with the score at 2-0."
        wrong score: The score can only be 1-0 (Harbour City first), not 2-0.
          suggest: Harbour City 1-0 Northgate Rovers

      p3, taken at about 65'
        "Silvera shoots."
        impossible identification: Marco Silvera had been substituted at 63'.
          suggest: Jonas Berg (14) of Harbour City

      p4, taken at about 82'
        "Tom Reed tackles Ben Long."
        impossible identification: Tom Reed had been sent off at 71'.

    3 of 5 captions to correct.

    """
}

test "minutes fix a clock, and a sync frame is checked like any other picture" {
  rows = """
    o1,Osei,2026-05-09 14:23:00,Marco Silvera scores.,23
    o2,Osei,2026-05-09 14:47:00,Northgate players celebrate.,45+1
    o3,Osei,2026-05-09 15:27:50,Silvera shoots.,
    k1,Kim,2026-05-09 16:20:00,Marco Silvera scores.,58'
    k2,Kim,2026-05-09 16:44:00,Ben Long shoots.,
    """

  result = run_synced(rows, " --all")
  expect result.exit_code == 1
  expect result.stdout == """
    Camera Osei, 3 pictures
      Its clock is 0:59:49 slow, to within 60 s, going by 2 sync frames.

      o1, taken at about 23': goal by Marco Silvera (23')
        "Marco Silvera scores."

      o2, taken at about 45+2'
        "Northgate players celebrate."

      o3, taken at about 70'
        "Silvera shoots."
        impossible identification: Marco Silvera had been substituted at 63'.
          suggest: Jonas Berg (14) of Harbour City

    Camera Kim, 2 pictures
      Its clock is 0:03:51 fast, to within 90 s, going by 1 sync frame.

      k1, taken at about 58': goal by Chidi Okafor (58')
        "Marco Silvera scores."
        impossible identification: The record has no goal by Marco Silvera at this time, only at 23'.
          suggest: Chidi Okafor (7) of Harbour City

      k2, taken at about 82'
        "Ben Long shoots."

    2 of 5 captions to correct.

    """
}

test "events that contradict a sync frame leave the clock unfixed" {
  rows = """
    s1,Lee,2026-05-09 14:30:00,,2026-05-09 13:30:00
    a1,Lee,2026-05-09 15:12:00,Tom Reed is booked.,
    a2,Lee,2026-05-09 15:23:00,Marco Silvera scores.,
    p1,Lee,2026-05-09 16:27:30,Silvera shoots.,
    s2,Osei,2026-05-09 14:30:00,,2026-05-09 14:30:05
    b1,Osei,2026-05-09 15:12:00,Tom Reed is booked.,
    b2,Osei,2026-05-09 15:23:00,Marco Silvera scores.,
    b3,Osei,2026-05-09 15:34:00,Idris Kamara is booked.,
    p2,Osei,2026-05-09 16:23:00,Silvera shoots.,
    """

  result = run_synced(rows)
  expect result.exit_code == 1
  expect result.stdout == """
    Camera Lee, 4 pictures
      Time-based checks are unavailable: 2 identifiable events contradict its sync frames.

    Camera Osei, 5 pictures
      Its clock is 0:00:05 slow, to within 10 s, going by 1 sync frame.

      p2, taken at about 65'
        "Silvera shoots."
        impossible identification: Marco Silvera had been substituted at 63'.
          suggest: Jonas Berg (14) of Harbour City

    1 of 9 captions to correct. Time-based checks were unavailable for 4.

    """
}

test "a link sets a clock from another camera's, however that was fixed" {
  rows = """
    r1,Remote,2026-05-09 03:00:00,The ball hits the net.,Lee/a2
    r2,Remote,2026-05-09 04:04:30,Silvera shoots.,
    a1,Lee,2026-05-09 15:12:00,Tom Reed is booked.,
    a2,Lee,2026-05-09 15:23:00,Marco Silvera scores.,
    a3,Lee,2026-05-09 15:34:00,Idris Kamara is booked.,
    t1,Tele,2026-05-09 15:30:00,,2026:05:09 15:30:00
    w1,Wide,2026-05-09 15:31:00,Kenji Mori shoots.,Tele/t1
    w2,Wide,2026-05-09 16:41:00,Tom Reed shoots.,
    """

  result = run_synced(rows)
  expect result.exit_code == 1
  expect result.stdout == """
    Camera Remote, 2 pictures
      Its clock is 12:23:19 slow, to within 95 s, going by 1 sync frame.

      r2, taken at about 70'
        "Silvera shoots."
        impossible identification: Marco Silvera had been substituted at 63'.
          suggest: Jonas Berg (14) of Harbour City

    Camera Lee, 3 pictures
      Its clock is 0:00:19 slow, to within 90 s, going by 3 events.

    Camera Tele, 1 picture
      Its clock is 0:00:00 fast, to within 10 s, going by 1 sync frame.

    Camera Wide, 2 pictures
      Its clock is 0:01:00 fast, to within 15 s, going by 1 sync frame.

      w2, taken at about 82'
        "Tom Reed shoots."
        impossible identification: Tom Reed had been sent off at 71'.

    2 of 8 captions to correct.

    """
}

test "a link to a camera that has a link is refused" {
  rows = """
    p1,Lee,2026-05-09 15:23:00,Marco Silvera scores.,23
    o1,Osei,2026-05-09 15:24:00,Ben Long shoots.,Lee/p1
    r1,Remote,2026-05-09 15:25:00,Ben Long shoots.,Osei/o1
    """

  expect run_synced(rows)
    == refused(`line 4: the link "Osei/o1" is to a camera that has a link itself`)
}

test "sync frames that disagree are named, and so are the links that can't be used" {
  rows = """
    o1,Osei,2026-05-09 15:00:00,,2026-05-09 15:00:00
    o2,Osei,2026-05-09 15:23:00,Marco Silvera (7) scores.,23
    o3,Osei,2026-05-09 16:27:30,Silvera shoots.,
    o4,Osei,2026-05-09 16:55:00,,2026-05-09 16:54:39
    r1,Remote,2026-05-09 15:25:00,The ball hits the net.,Osei/o2
    r2,Remote,2026-05-09 16:29:30,Silvera shoots.,
    w1,Wide,2026-05-09 15:23:00,The ball hits the net.,Osei/o2
    w2,Wide,2026-05-09 16:27:30,Silvera shoots.,2026-05-09 16:27:00
    """

  result = run_synced(rows)
  expect result.exit_code == 1
  expect result.stdout == """
    Camera Osei, 4 pictures
      Time-based checks are unavailable: sync frames o1 and o4 disagree.

      o2, time-based checks unavailable
        "Marco Silvera (7) scores."
        wrong number: Marco Silvera wears 9, not 7.
          suggest: No. 9

    Camera Remote, 2 pictures
      Time-based checks are unavailable: its clock needs 3 identifiable events that agree, and has 0.
      Sync frame r1 wasn't used: the clock of Osei isn't fixed.

    Camera Wide, 2 pictures
      Its clock is 0:00:30 fast, to within 10 s, going by 1 sync frame.
      Sync frame w1 wasn't used: the clock of Osei isn't fixed.

      w2, taken at about 69'
        "Silvera shoots."
        impossible identification: Marco Silvera had been substituted at 63'.
          suggest: Jonas Berg (14) of Harbour City

    2 of 8 captions to correct. Time-based checks were unavailable for 6.

    """
}
