Camera Lee, 11 pictures
  Its clock is 0:03:53 fast, to within 86 s, going by 5 events.

  A_0233.jpg, taken at about 23': goal by Marco Silvera (23')
    "Harbour City's Marco Silvera (7) scores past goalkeeper Pavel Hartl to make it 1-0."
    wrong number: Marco Silvera wears 9, not 7.
      suggest: No. 9

  A_0502.jpg, taken at about 58': goal by Chidi Okafor (58')
    "Marco Silvera celebrates after scoring for Harbour City."
    impossible identification: The record has no goal by Marco Silvera at this time, only at 23'.
      suggest: Chidi Okafor (7) of Harbour City

  A_0590.jpg, taken at about 69'
    "Silvera shoots as Anton Weiss looks on."
    impossible identification: Marco Silvera had been substituted at 63'.
      suggest: Jonas Berg (14) of Harbour City

Camera Osei, 7 pictures
  Its clock is 1:00:34 slow, to within 88 s, going by 4 events.

  DSC_4610.jpg, taken at about 58': goal by Chidi Okafor (58')
    "Okafor (7) scores to give Harbour a 2-0 lead."
    wrong score: The goal made it 2-1 (Harbour City first), not 2-0 to Harbour City.
      suggest: Harbour City 2-1 Northgate Rovers

  DSC_4720.jpg, taken at about 80'
    "Northgate's Tom Reed (4) tackles Ben Long (6)."
    impossible identification: Tom Reed had been sent off at 71'.

  DSC_4755.jpg, taken at about 84': own goal by Anton Weiss (84')
    "Anton Wiess scores an own goal."
    impossible identification: Anton Wiess isn't in either lineup.
      suggest: Anton Weiss (5) of Northgate Rovers

Camera Remote, 3 pictures
  Time-based checks are unavailable: its clock needs 3 identifiable events that agree, and has 1.

  IMG_0031.jpg, time-based checks unavailable
    "Silvera scores. Harbour City won 2-1."
    wrong score: The final score was 3-1 (Harbour City first), not 2-1 to Harbour City.
      suggest: Harbour City 3-1 Northgate Rovers

  IMG_0064.jpg, time-based checks unavailable
    "Northgate keeper Gus Tanner (1) catches the ball."
    impossible identification: Gus Tanner was an unused substitute.
      suggest: Pavel Hartl (1) of Northgate Rovers

8 of 21 captions to correct. Time-based checks were unavailable for 3.
