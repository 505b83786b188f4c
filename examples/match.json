{
  "periods": [
    { "start": "2026-05-09 15:00:20", "end": "2026-05-09 15:47:35" },
    { "start": "2026-05-09 16:03:10", "end": "2026-05-09 16:52:40" }
  ],
  "home": {
    "name": "Harbour City",
    "aliases": ["Mariners"],
    "starters": [
      { "number": 1, "name": "Owen Pryce" },
      { "number": 2, "name": "Luc Ferrand" },
      { "number": 3, "name": "Sam Whitlock" },
      { "number": 4, "name": "Daan van Houten" },
      { "number": 5, "name": "Idris Kamara" },
      { "number": 6, "name": "Ben Long" },
      { "number": 7, "name": "Chidi Okafor" },
      { "number": 8, "name": "Søren Møller" },
      { "number": 9, "name": "Marco Silvera" },
      { "number": 10, "name": "João Pereira", "aliases": ["Juca"] },
      { "number": 11, "name": "Liam O'Dowd" }
    ],
    "substitutes": [
      { "number": 12, "name": "Nico Albers" },
      { "number": 14, "name": "Jonas Berg" },
      { "number": 17, "name": "Theo Lloyd-Marsh" }
    ]
  },
  "away": {
    "name": "Northgate Rovers",
    "starters": [
      { "number": 1, "name": "Pavel Hartl" },
      { "number": 2, "name": "Callum Frye" },
      { "number": 3, "name": "Yusuf Demir" },
      { "number": 4, "name": "Tom Reed" },
      { "number": 5, "name": "Anton Weiss" },
      { "number": 6, "name": "Kofi Mensah" },
      { "number": 7, "name": "Rui Pereira" },
      { "number": 8, "name": "Emil Novak" },
      { "number": 9, "name": "Andrés Ibáñez" },
      { "number": 10, "name": "Kenji Mori" },
      { "number": 11, "name": "Felix Strand" }
    ],
    "substitutes": [
      { "number": 13, "name": "Gus Tanner" },
      { "number": 15, "name": "Omar Haddad" },
      { "number": 18, "name": "Wes Calloway" }
    ]
  },
  "events": [
    { "minute": "12", "team": "away", "type": "yellow", "player": 4 },
    { "minute": "23", "team": "home", "type": "goal", "player": 9 },
    { "minute": "34", "team": "home", "type": "yellow", "player": 5 },
    { "minute": "45+1", "team": "away", "type": "goal", "player": 9 },
    { "minute": "46", "team": "away", "type": "substitution", "off": 11, "on": 15 },
    { "minute": "58", "team": "home", "type": "goal", "player": 7 },
    { "minute": "63", "team": "home", "type": "substitution", "off": 9, "on": 14 },
    { "minute": "71", "team": "away", "type": "second_yellow", "player": 4 },
    { "minute": "78", "team": "home", "type": "substitution", "off": 14, "on": 17 },
    { "minute": "84", "team": "away", "type": "own_goal", "player": 5 }
  ]
}
