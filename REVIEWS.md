# Reviews

## 2027-01-09, at bd6a629

**Tried,** all through the built program: about 400 handwritten captions, right and wrong, in several agencies' styles; each rule of the `or:` line and its edges in time; names and teams that are also ordinary words; files that are cut short, malformed, linked or piped; a full disk; 30,000 photos from one camera (5 s); and 200,000 captions of random words (4 s). Nothing crashed or was slow, and the 27 given cases match. I found no bug in the clocks, the sync frames or the reading of files. The bugs are all in how captions are read. README.md warns that unknown wording can be misread, so this lists only cases that break a stated rule or that a desk would often meet.

**To repeat a case,** use examples/match.json and this list, with the case's time and caption in the last row. The sync frame makes the camera's clock right.

    id,camera,time,caption,sync
    s,L,2026-05-09 14:30:00,,2026-05-09 14:30:00
    p,L,2026-05-09 15:29:50,"Silvera (7) shoots.",

The times used are 15:22:50 (23'), 15:29:50 (30'), 15:39:50 (40'), 15:45:50 (45+1'), 16:15:40 (58'), 16:27:40 (70'), 16:37:40 (80') and 16:39:40 (82').

### Bugs, worst first

**1. A caption that's followed by a date and one more field can go unchecked, with no warning.**
- Input: `Marco Silvera (7) of Harbour City - 09/05/2026 - Quay Road` at 30', or `SILVERA (7) SHOOTS - 09/05/2026 - QUAY ROAD` at 80'.
- Right: a wrong number in the first, and "had been substituted at 63'" in the second. README.md says that fields that tell of a player are read as the caption. Both are reported in other forms: the first without `- Quay Road`, and the second when it isn't all capitals.
- Got: nothing for either. `A smile from Northgate's Marco Silvera (7) - 09/05/2026 - Quay Road` also passes, with its wrong team and number.

**2. In a caption whose only capital is its first letter, ordinary words are taken for players and teams.**
- Input: `Hartl saves from long range.` or `Hartl kicks the ball long.` at 80', with `{"minute": "65", "team": "home", "type": "substitution", "off": 6, "on": 12}` added to the record.
- Right: nothing (rule 4), as for `Pavel Hartl saves from long range.`
- Got: "Ben Long had been substituted at 65'", with Nico Albers suggested.
- It hides mistakes too. With the away team named `New York Red Bulls`, `Long is shown a red card.` at 30' passes, and `Reed is shown a red card.` at 71' doesn't count toward a clock. With Albers renamed `Nico Ball`, `Silvera controls the ball.` at 80' passes. With the record as it is, `Silvera (6) shoots from long range.` at 30' gets no `or: Ben Long`. All four work once the first name is added.

**3. A correct caption that refers to an earlier goal gets a false correction.**
- Input: `Ibanez scores to cancel out Silvera's opener.` at 45+1'.
- Right: nothing (rule 4). Silvera opened the scoring at 23', and Ibáñez equalised at 45+1'.
- Got: "The record has no goal by Marco Silvera at this time", with Ibáñez suggested in his place. `Okafor scores, adding to Silvera's opener.` at 58' goes the same way.
- `Okafor heads in to make it 2-1 after Ibanez's equaliser.` at 58' is also correct, and gets "The goal made it 1-1", with 1-1 suggested. An editor who takes that prints a wrong score.

**4. A correct running score near half-time or full time is corrected to a wrong one.**
- Input: `After the break Harbour lead 2-1.` at 70', `Just before half-time Harbour lead 1-0.` at 40', or `Harbour lead 2-1 just before full time.` at 82'.
- Right: nothing (rule 4). Each was the score then, and none is said to be the score at the break or the end.
- Got: "wrong score", with 1-1, 1-1 and 3-1 suggested.

**5. The `or:` line offers a player whom the caption already names.**
- Input, at 30': `Marco Silvera (7) shoots as okafor looks on.` or `Silvera (7) shoots as player-coach Chidi Okafor looks on.`
- Right: `suggest: No. 9` alone, by the ticket's "must hold" and rule 9. `Silvera (7) shoots as okafor looks on.` gets that.
- Got: `or: Chidi Okafor (7) of Harbour City` as well. So do `Silvera (7) shoots from an Okafur pass.` and `SILVERA (7) SHOOTS AS OKAFUR LOOKS ON.`, though NOTES.md counts a misspelling as naming him.

**6. The `or:` line comes with a goal or a card.**
- Input: `Silvera (7) shoots to make it 1-0.` or `Silvera (7) shoots to open the scoring.` at 23', or `Ibanez (8) shoots to equalise.` at 45+1'.
- Right: the number alone. The ticket leaves the line out when the caption gives the player a goal, and the record confirms these goals. `shoots and makes it 1-0` and `shoots and opens the scoring` get no line.
- Got: Okafor is offered for Silvera's goal, and Novak for Ibáñez's. Likewise `Reed (5) fouls Long and picks up a yellow card.` at 12' (15:11:50) gets Weiss.

**7. A saved shot is reported as a goal that the record doesn't have.**
- Input, at 30': `Long is denied a goal by Hartl.` or `Hartl saves a shot on goal by Ben Long.`
- Right: nothing (rule 4), since neither says that anyone scored.
- Got: "The record has no goal by Pavel Hartl", and "no goal by Ben Long". `Long shoots in a bid to score.` gets the second too.

**8. A coach whose title follows the name is reported as an unknown player.**
- Input, at 40': `Bill Smith, Manager of Northgate Rovers, is shown a yellow card by referee Ann Whitlock.`
- Right: nothing. NOTES.md says that coaches aren't players, and `Northgate head coach Bill Smith is booked.` passes.
- Got: "Bill Smith isn't in either lineup." `Bill Smith, Head Coach of Northgate Rovers, receives a yellow card.` gets "Head isn't in either lineup."

**9. "Last season's champions" turns a sentence's checks off, with no warning.**
- Input, at 80': `Long scores in the 5-0 win over last season's champions.` or `Silvera shoots during the last round of the Coastal League.`
- Right: Long never scored, the match ended 3-1, and Silvera left at 63'. NOTES.md exempts only other matches, and both captions are about this one.
- Got: nothing.

**10. The second player in "vies for the ball against" isn't in play.**
- Input: `Reed (4) vies for the ball against Silvera (7).` at 30', and `Long vies for the ball against Reed.` at 80'.
- Right: `or: Chidi Okafor (7) of Harbour City` for the first, by the ticket, and "had been sent off at 71'" for the second, as "with" in place of "against" gives.
- Got: no `or:` line, and no finding. `Hartl saves a shot from Silvera.` at 80' passes too.

### Known gaps that could hurt, for the owner to decide
README.md or NOTES.md names each of these, and I saw each happen.
- **A lone wrong sync frame** can get a player suggested after he's left. With a frame from 70' marked as 30', `Long (9) shoots.` at 75' gets `or: Marco Silvera`, and the clock is called good "to within 10 s". Should a clock that rests on one frame carry a warning?
- **A mention of the stands excuses play.** `Silvera shoots in front of fans in the stands.` at 80' passes, 17 minutes after he left.
- **Any offside excuses a goal.** `Long beats the offside trap to score.` passes, though he never scored.
- **Play that isn't in the phrases** passes silently, as `Silvera keeps the ball in play.` does at 80'. `Silvera (7) passes to Long.`, `crosses` and `has a shot on goal` get no `or:` line.
- **Other scores are taken for this match's.** `Harbour won 2-0 in March.` gets 3-1 suggested, and `Long plays a 1-2 with Okafor.` is reported.
- **A bare score may be the final one.** `Silvera celebrates his goal for 3-1.` passes at 23', when his goal made it 1-0.
- **A team that follows the name without "of" is ignored.** `Long (Northgate Rovers) shoots.` passes. `Silvera (7, Northgate Rovers) shoots.` and `Silvera (7) shoots for Northgate Rovers.` are offered Harbour City's No. 7, though the ticket says to use the team that the caption gives.
- **A missing alias gives a false finding.** With the teams `Leicester` and `Manchester City`, `Leicester City's Marco Silvera shoots.` is a "wrong team".
- **"He" isn't followed.** `Silvera (7) shoots. He scored the opener.` gets the `or:` line.
