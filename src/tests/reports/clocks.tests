// The command's whole report on clocks that captions fix.
import server/scenarios
import /src/main { run_on }

with scenarios

test "pictures from after events count as one event between them" {
  rows = """
    a1,A,2026-05-09 15:17:00,Reed reacts after being booked.
    a2,A,2026-05-09 15:39:00,Kamara reacts after being booked.
    a3,A,2026-05-09 16:22:50,Berg shoots.
    a4,A,2026-05-09 16:25:50,Silvera applauds the fans after being substituted.
    b1,B,2026-05-09 15:12:00,Reed reacts after being booked.
    b2,B,2026-05-09 15:23:00,Silvera celebrates after scoring.
    b3,B,2026-05-09 15:34:00,Kamara reacts after being booked.
    """

  result = run_on(rows)
  expect result.exit_code == 0
  expect result.stdout == """
    Camera A, 4 pictures
      Time-based checks are unavailable: its clock needs 3 identifiable events that agree, and has 1.

    Camera B, 3 pictures
      Time-based checks are unavailable: its clock needs 3 identifiable events that agree, and has 2.

    0 of 7 captions to correct. Time-based checks were unavailable for 7.

    """
}

test "two late pictures don't pull the margin off the true offset" {
  rows = """
    a,A,2026-05-09 15:14:40,Reed reacts after being booked.
    b,A,2026-05-09 15:23:00,Silvera scores.
    c,A,2026-05-09 15:36:40,Kamara reacts after being booked.
    d,A,2026-05-09 16:15:50,Okafor celebrates after scoring.
    p1,A,2026-05-09 16:20:25,Marco Slivera (9) shoots.
    """

  result = run_on(rows)
  expect result.exit_code == 1
  expect result.stdout == """
    Camera A, 5 pictures
      Its clock is 0:01:01 fast, to within 170 s, going by 3 events.

      p1, taken at about 62'
        "Marco Slivera (9) shoots."
        impossible identification: Marco Slivera isn't in either lineup.

    1 of 5 captions to correct.

    """
}

test "events that fit two offsets leave the clock unfixed" {
  rows = """
    p1,Lee,2026-05-09 15:11:50,Reed is booked.
    p2,Lee,2026-05-09 15:22:50,Silvera scores.
    p3,Lee,2026-05-09 15:33:50,Kamara is booked.
    p4,Lee,2026-05-09 16:45:50,Ibanez scores.
    p5,Lee,2026-05-09 17:15:40,Okafor scores.
    p6,Lee,2026-05-09 17:37:40,Silvera shoots.
    p7,Lee,2026-05-09 17:38:40,Albers shoots.
    """

  result = run_on(rows)
  expect result.exit_code == 1
  expect result.stdout == """
    Camera Lee, 7 pictures
      Time-based checks are unavailable: its events fit more than one clock offset.

      p7, time-based checks unavailable
        "Albers shoots."
        impossible identification: Nico Albers was an unused substitute.

    1 of 7 captions to correct. Time-based checks were unavailable for 7.

    """
}
