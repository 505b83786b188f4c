// The command's whole report on earlier goals, and those that a player only watches.
import server/scenarios
import /src/main { run_synced }

with scenarios

test "a goal that's mentioned beside the pictured one is an earlier one" {
  rows = """
    p1,Lee,2026-05-09 15:22:50,Silvera scores.,
    p2,Lee,2026-05-09 15:45:50,Ibanez scores to cancel out Silvera's opener.,
    p3,Lee,2026-05-09 16:15:40,"Okafor scores, adding to Silvera's opener.",
    p4,Lee,2026-05-09 16:15:40,Okafor heads in to make it 2-1 after Ibanez's equaliser.,
    """

  result = run_synced(rows)
  expect result.exit_code == 0
  expect result.stdout == """
    Camera Lee, 4 pictures
      Its clock is 0:00:29 slow, to within 90 s, going by 3 events.

    0 of 4 captions to correct.

    """
}

test "an earlier goal is reported only if its player never scored" {
  rows = """
    s,Lee,2026-05-09 14:30:00,,2026-05-09 14:30:00
    p1,Lee,2026-05-09 15:45:50,Ibanez scores to cancel out Long's opener.,
    p2,Lee,2026-05-09 15:45:50,Mori scores to cancel out Silvera's opener.,
    p3,Lee,2026-05-09 16:15:40,Okafor scores to make it 1-1 after Ibanez's equaliser.,
    p4,Lee,2026-05-09 16:15:40,Harbour celebrate Silvera's goal.,
    """

  result = run_synced(rows)
  expect result.exit_code == 1
  expect result.stdout == """
    Camera Lee, 5 pictures
      Its clock is 0:00:00 fast, to within 10 s, going by 1 sync frame.

      p1, taken at about 45+1': goal by Andrés Ibáñez (45+1')
        "Ibanez scores to cancel out Long's opener."
        impossible identification: The record has no goal by Ben Long.

      p2, taken at about 45+1': goal by Andrés Ibáñez (45+1')
        "Mori scores to cancel out Silvera's opener."
        impossible identification: The record has no goal by Kenji Mori.
          suggest: Andrés Ibáñez (9) of Northgate Rovers

      p3, taken at about 58': goal by Chidi Okafor (58')
        "Okafor scores to make it 1-1 after Ibanez's equaliser."
        wrong score: The goal made it 2-1 (Harbour City first), not 1-1.
          suggest: Harbour City 2-1 Northgate Rovers

      p4, taken at about 58': goal by Chidi Okafor (58')
        "Harbour celebrate Silvera's goal."
        impossible identification: The record has no goal by Marco Silvera at this time, only at 23'.
          suggest: Chidi Okafor (7) of Harbour City

    4 of 5 captions to correct.

    """
}

test "an onlooker isn't given the goal that makes it a score" {
  rows = """
    s,Lee,2026-05-09 14:30:00,,2026-05-09 14:30:00
    p1,Lee,2026-05-09 16:15:40,Long celebrates Okafor's goal that makes it 2-1.,
    p2,Lee,2026-05-09 16:15:40,"Long celebrates Okafor's winner, which makes it 2-1.",
    p3,Lee,2026-05-09 16:41:40,Long celebrates Weiss's own goal that makes it 3-1.,
    """

  result = run_synced(rows, " --all")
  expect result.exit_code == 0
  expect result.stdout == """
    Camera Lee, 4 pictures
      Its clock is 0:00:00 fast, to within 10 s, going by 1 sync frame.

      s, taken before kickoff
        ""

      p1, taken at about 58': goal by Chidi Okafor (58')
        "Long celebrates Okafor's goal that makes it 2-1."

      p2, taken at about 58': goal by Chidi Okafor (58')
        "Long celebrates Okafor's winner, which makes it 2-1."

      p3, taken at about 84': own goal by Anton Weiss (84')
        "Long celebrates Weiss's own goal that makes it 3-1."

    0 of 4 captions to correct.

    """
}

test "that goal's scorer and score, and the onlooker's number, are still checked" {
  rows = """
    s,Lee,2026-05-09 14:30:00,,2026-05-09 14:30:00
    p1,Lee,2026-05-09 16:15:40,Long celebrates Okafor's goal that makes it 3-1.,
    p2,Lee,2026-05-09 16:15:40,Long celebrates Kamara's goal that makes it 2-1.,
    p3,Lee,2026-05-09 16:15:40,Long (7) celebrates Okafor's goal that makes it 2-1.,
    p4,Lee,2026-05-09 16:15:40,Long makes it 2-1.,
    p5,Lee,2026-05-09 16:15:40,Long scores the goal that makes it 2-1.,
    p6,Lee,2026-05-09 16:15:40,Hartl reacts to the goal by Okafor that makes it 2-1.,
    """

  result = run_synced(rows)
  expect result.exit_code == 1
  expect result.stdout == """
    Camera Lee, 7 pictures
      Its clock is 0:00:00 fast, to within 10 s, going by 1 sync frame.

      p1, taken at about 58': goal by Chidi Okafor (58')
        "Long celebrates Okafor's goal that makes it 3-1."
        wrong score: The goal made it 2-1 (Harbour City first), not 3-1.
          suggest: Harbour City 2-1 Northgate Rovers

      p2, taken at about 58': goal by Chidi Okafor (58')
        "Long celebrates Kamara's goal that makes it 2-1."
        impossible identification: The record has no goal by Idris Kamara.
          suggest: Chidi Okafor (7) of Harbour City

      p3, taken at about 58': goal by Chidi Okafor (58')
        "Long (7) celebrates Okafor's goal that makes it 2-1."
        wrong number: Ben Long wears 6, not 7.
          suggest: No. 6

      p4, taken at about 58': goal by Chidi Okafor (58')
        "Long makes it 2-1."
        impossible identification: The record has no goal by Ben Long.
          suggest: Chidi Okafor (7) of Harbour City

      p5, taken at about 58': goal by Chidi Okafor (58')
        "Long scores the goal that makes it 2-1."
        impossible identification: The record has no goal by Ben Long.
          suggest: Chidi Okafor (7) of Harbour City

    5 of 7 captions to correct.

    """
}
