# Reviews

Since fixed, within the limits that README.md gives: bugs 3 and 4 of the first review, and 4, 5 and 10 of the second.

## 2027-01-09, at bd6a629

**Tried,** all through the built program: about 400 handwritten captions, right and wrong, in several agencies' styles; each rule of the `or:` line and its edges in time; names and teams that are also ordinary words; files that are cut short, malformed, linked or piped; a full disk; 30,000 photos from one camera (5 s); and 200,000 captions of random words (4 s). Nothing crashed or was slow, and the 27 given cases match. I found no bug in the clocks, the sync frames or the reading of files. The bugs are all in how captions are read. README.md warns that unknown wording can be misread, so this lists only cases that break a stated rule or that a desk would often meet.

**To repeat a case,** use examples/match.json and this list, with the case's time and caption in the last row. The sync frame makes the camera's clock right.

    id,camera,time,caption,sync
    s,L,2026-05-09 14:30:00,,2026-05-09 14:30:00
    p,L,2026-05-09 15:29:50,"Silvera (7) shoots.",

The times used are 15:22:50 (23'), 15:29:50 (30'), 15:39:50 (40'), 15:45:50 (45+1'), 16:15:40 (58'), 16:27:40 (70'), 16:37:40 (80') and 16:39:40 (82').

### Bugs, worst first

**1. A caption that's followed by a date and one more field can go unchecked, with no warning.**
- Input: `Marco Silvera (7) of Harbour City - 09/05/2026 - Quay Road` at 30', or `SILVERA (7) SHOOTS - 09/05/2026 - QUAY ROAD` at 80'.
- Right: a wrong number in the first, and "had been substituted at 63'" in the second. README.md says that fields that tell of a player are read as the caption. Both are reported in other forms: the first without `- Quay Road`, and the second when it isn't all capitals.
- Got: nothing for either. `A smile from Northgate's Marco Silvera (7) - 09/05/2026 - Quay Road` also passes, with its wrong team and number.

**2. In a caption whose only capital is its first letter, ordinary words are taken for players and teams.**
- Input: `Hartl saves from long range.` or `Hartl kicks the ball long.` at 80', with `{"minute": "65", "team": "home", "type": "substitution", "off": 6, "on": 12}` added to the record.
- Right: nothing (rule 4), as for `Pavel Hartl saves from long range.`
- Got: "Ben Long had been substituted at 65'", with Nico Albers suggested.
- It hides mistakes too. With the away team named `New York Red Bulls`, `Long is shown a red card.` at 30' passes, and `Reed is shown a red card.` at 71' doesn't count toward a clock. With Albers renamed `Nico Ball`, `Silvera controls the ball.` at 80' passes. With the record as it is, `Silvera (6) shoots from long range.` at 30' gets no `or: Ben Long`. All four work once the first name is added.

**3. A correct caption that refers to an earlier goal gets a false correction.**
- Input: `Ibanez scores to cancel out Silvera's opener.` at 45+1'.
- Right: nothing (rule 4). Silvera opened the scoring at 23', and Ibáñez equalised at 45+1'.
- Got: "The record has no goal by Marco Silvera at this time", with Ibáñez suggested in his place. `Okafor scores, adding to Silvera's opener.` at 58' goes the same way.
- `Okafor heads in to make it 2-1 after Ibanez's equaliser.` at 58' is also correct, and gets "The goal made it 1-1", with 1-1 suggested. An editor who takes that prints a wrong score.

**4. A correct running score near half-time or full time is corrected to a wrong one.**
- Input: `After the break Harbour lead 2-1.` at 70', `Just before half-time Harbour lead 1-0.` at 40', or `Harbour lead 2-1 just before full time.` at 82'.
- Right: nothing (rule 4). Each was the score then, and none is said to be the score at the break or the end.
- Got: "wrong score", with 1-1, 1-1 and 3-1 suggested.

**5. The `or:` line offers a player whom the caption already names.**
- Input, at 30': `Marco Silvera (7) shoots as okafor looks on.` or `Silvera (7) shoots as player-coach Chidi Okafor looks on.`
- Right: `suggest: No. 9` alone, by the ticket's "must hold" and rule 9. `Silvera (7) shoots as okafor looks on.` gets that.
- Got: `or: Chidi Okafor (7) of Harbour City` as well. So do `Silvera (7) shoots from an Okafur pass.` and `SILVERA (7) SHOOTS AS OKAFUR LOOKS ON.`, though NOTES.md counts a misspelling as naming him.

**6. The `or:` line comes with a goal or a card.**
- Input: `Silvera (7) shoots to make it 1-0.` or `Silvera (7) shoots to open the scoring.` at 23', or `Ibanez (8) shoots to equalise.` at 45+1'.
- Right: the number alone. The ticket leaves the line out when the caption gives the player a goal, and the record confirms these goals. `shoots and makes it 1-0` and `shoots and opens the scoring` get no line.
- Got: Okafor is offered for Silvera's goal, and Novak for Ibáñez's. Likewise `Reed (5) fouls Long and picks up a yellow card.` at 12' (15:11:50) gets Weiss.

**7. A saved shot is reported as a goal that the record doesn't have.**
- Input, at 30': `Long is denied a goal by Hartl.` or `Hartl saves a shot on goal by Ben Long.`
- Right: nothing (rule 4), since neither says that anyone scored.
- Got: "The record has no goal by Pavel Hartl", and "no goal by Ben Long". `Long shoots in a bid to score.` gets the second too.

**8. A coach whose title follows the name is reported as an unknown player.**
- Input, at 40': `Bill Smith, Manager of Northgate Rovers, is shown a yellow card by referee Ann Whitlock.`
- Right: nothing. NOTES.md says that coaches aren't players, and `Northgate head coach Bill Smith is booked.` passes.
- Got: "Bill Smith isn't in either lineup." `Bill Smith, Head Coach of Northgate Rovers, receives a yellow card.` gets "Head isn't in either lineup."

**9. "Last season's champions" turns a sentence's checks off, with no warning.**
- Input, at 80': `Long scores in the 5-0 win over last season's champions.` or `Silvera shoots during the last round of the Coastal League.`
- Right: Long never scored, the match ended 3-1, and Silvera left at 63'. NOTES.md exempts only other matches, and both captions are about this one.
- Got: nothing.

**10. The second player in "vies for the ball against" isn't in play.**
- Input: `Reed (4) vies for the ball against Silvera (7).` at 30', and `Long vies for the ball against Reed.` at 80'.
- Right: `or: Chidi Okafor (7) of Harbour City` for the first, by the ticket, and "had been sent off at 71'" for the second, as "with" in place of "against" gives.
- Got: no `or:` line, and no finding. `Hartl saves a shot from Silvera.` at 80' passes too.

### Known gaps that could hurt, for the owner to decide
README.md or NOTES.md names each of these, and I saw each happen.
- **A lone wrong sync frame** can get a player suggested after he's left. With a frame from 70' marked as 30', `Long (9) shoots.` at 75' gets `or: Marco Silvera`, and the clock is called good "to within 10 s". Should a clock that rests on one frame carry a warning?
- **A mention of the stands excuses play.** `Silvera shoots in front of fans in the stands.` at 80' passes, 17 minutes after he left.
- **Any offside excuses a goal.** `Long beats the offside trap to score.` passes, though he never scored.
- **Play that isn't in the phrases** passes silently, as `Silvera keeps the ball in play.` does at 80'. `Silvera (7) passes to Long.`, `crosses` and `has a shot on goal` get no `or:` line.
- **Other scores are taken for this match's.** `Harbour won 2-0 in March.` gets 3-1 suggested, and `Long plays a 1-2 with Okafor.` is reported.
- **A bare score may be the final one.** `Silvera celebrates his goal for 3-1.` passes at 23', when his goal made it 1-0.
- **A team that follows the name without "of" is ignored.** `Long (Northgate Rovers) shoots.` passes. `Silvera (7, Northgate Rovers) shoots.` and `Silvera (7) shoots for Northgate Rovers.` are offered Harbour City's No. 7, though the ticket says to use the team that the caption gives.
- **A missing alias gives a false finding.** With the teams `Leicester` and `Manchester City`, `Leicester City's Marco Silvera shoots.` is a "wrong team".
- **"He" isn't followed.** `Silvera (7) shoots. He scored the opener.` gets the `or:` line.

## 2027-01-09, second review, at beceb97

The code is the same as for the review above, and its findings aren't repeated. This one looked mostly at other records than the example.

**Tried,** all through the built program: real clubs' and players' names; records with surnames or initials only; extra time, shoot-outs, double substitutions and short halves; about 350 handwritten captions; and 30 odd CSV files, for their encodings, quotes, columns and times. I also ran 1,500 records with random names in several scripts, 20,000 long agency captions (6 s) and 20,000 linked cameras (under 1 s). Nothing crashed. The clocks were checked against 6,000 simulated matches with four cameras each. Where the pictures of events were rightly captioned, the true offset was never outside the stated margin, and no correct caption was reported. Nobody was suggested for play after leaving.

**To repeat a case,** use the record and the list above, with any change that's given. The further times are 16:03:40 (46'), 16:20:40 (63'), 16:41:40 (84') and 17:05:00 (after the match).

### Bugs, worst first

**1. A team whose name begins "1." turns off the checks on its players, with no warning.**
- Input, with the home team named `1. FC Köln`: `Ben Long of 1. FC Köln scores.` at 58', `Marco Silvera of 1. FC Köln shoots.` at 80', and `Tom Reed of 1. FC Köln shoots.` at 30'.
- Right: no goal by Long, Silvera had been substituted, and a wrong team. The captions use the record's exact name, and `of Köln` gets all three.
- Got: nothing. Such captions don't count toward a clock either: three correct ones give "has 0".
- With the away team named `Schalke 04`, the correct `Schalke 04 - 1. FC Köln: Silvera shoots.` at 30' gets "wrong score … not 4-1".

**2. A sentence with "at half-time" has no action checked, with no warning.**
- Input: `Calloway replaces Strand at half-time.` at 46', and `Mori scores to make it 1-1 at half-time.` at 45+1'.
- Right: Haddad came on and Ibáñez scored, as is reported without those words. Calloway never played and Mori never scored, so no time makes either true. NOTES.md exempts only shoot-outs, warm-ups and other matches.
- Got: nothing. `Long is sent off after the final whistle.` passes too, though he had no card.

**3. A first name that the record lacks gets a correct caption reported.** NOTES.md says that a caption "may add a first name where the record has none, or only its initial".
- Input, with Pryce listed as `O. Pryce` and Strand as `F. Owen`: `Owen Pryce (1) catches the ball.` at 80', and `Harbour City's Owen Pryce (1) catches the ball.` at 30'.
- Right: nothing (rule 4).
- Got: "F. Owen had been substituted at 46'" with Haddad suggested, and a wrong team. The false `Owen Pryce scores.` at 58' passes.
- With No. 4 listed as `van Houten`, `Daan van Houten (4) shoots.` gets "Daan van Houten isn't in either lineup". With No. 17 as `Lloyd-Marsh`, `Northgate's Theo Lloyd-Marsh (17) shoots.` at 80' passes with its wrong team.

**4. Shoot-out and aggregate scores are corrected to the match's.** NOTES.md says that they aren't checked, and nor are actions in shoot-outs.
- Input, with the goals at 58' and 84' removed, after the match: `Harbour celebrate their 5-4 win in the penalty shootout.`, `Harbour celebrate their 5-4 victory over Northgate Rovers on penalties.` or `Harbour celebrate a 5-4 win over Northgate on aggregate.`
- Right: nothing.
- Got: "wrong score", with 1-1 suggested. `Okafor scores in the penalty shoot-out to make it 4-3.` is a "wrong score" too, and `Kamara scores the winning penalty as Harbour win 5-4 on penalties.` gets "no goal by Idris Kamara".

**5. A result that's given to the wrong team passes.**
- Input, after the match: `Harbour were beaten 3-1 by Northgate.`, `The match ended 3-1 to Northgate.`, `Northgate went on to win 3-1.` or `Northgate Rovers defeat Harbour City 3-1.` Also `Okafor scores to make it 2-1 to Northgate.` at 58'.
- Right: a wrong score, as `Northgate beat Harbour 3-1.` gets. Harbour won, and NOTES.md allows either order only "unless the caption says who's ahead".
- Got: nothing.

**6. A substitution that never happened passes, if each player had some substitution.**
- Input: `Haddad replaces Silvera.` with no time, or `Haddad replaced Silvera.` at 80'. Or add `{"minute": "63", "team": "away", "type": "substitution", "off": 8, "on": 18}` after the other change at 63', and give `Calloway replaces Silvera.` at 63'.
- Right: an impossible identification. Berg replaced Silvera, and Haddad and Calloway play for the other team.
- Got: nothing. With a double change at 63', of Berg for Silvera and Albers for Long, `Berg replaces Long.` passes too.

**7. A team isn't checked if its whole name is a word of the other's.**
- Input, with the home team named `Dundee` and the away team `Dundee United`: `Tom Reed of Dundee shoots.` at 30', and `Dundee lost 3-1.` after the match.
- Right: a wrong team and a wrong score. "Dundee" is the record's exact name for the home team.
- Got: nothing, even with `Dundee` as an alias. `Guinea` and `Equatorial Guinea` go the same way.
- A player can also take a team's word. With the home team named `Aston Villa` and Tanner renamed `David Villa`, the correct `Villa striker Ben Long shoots.` gets "David Villa was an unused substitute".

**8. A sync time with no seconds is taken as exact, and a correct caption is reported.**
- Input: a sync frame with the time `2026-05-09 14:30:55` and the sync `2026-05-09 14:30`, as a phone's lock screen shows it. Then `Silvera scores.` at 15:22:25. The camera's clock is right.
- Right: the file is refused, since README.md's times have seconds, or the sync allows that whole minute.
- Got: "0:00:55 fast, to within 10 s", and "no goal by Marco Silvera at this time". A second such frame, `17:00` at 17:00:05, is said to disagree with the first.

**9. "Is substituted on" can still be read as coming on, and the other player is suggested.**
- Input, at 63': `Silvera is substituted on 63 minutes.`, `Silvera is substituted on his debut.` or `Silvera is substituted on May 9, 2026.`
- Right: nothing (rule 4). He went off then.
- Got: "no substitution that brings on Marco Silvera", with Berg suggested. An editor who takes that prints the wrong name.

**10. A correct score from earlier in the match is corrected to a wrong one.**
- Input: `Harbour took a 1-0 lead through Silvera.` or `Harbour went 1-0 up in the first half.` at 80', or `Okafor scores. Silvera had put Harbour 1-0 ahead.` at 58'.
- Right: nothing (rule 4). README.md lets a score from earlier be any that the match had.
- Got: "wrong score", with 2-1 suggested. `The teams go in with a 1-1 draw at half-time.` at 15:50:00 gets 3-1. In a match with extra time, the right score "at half-time in extra time" gets the score after 45 minutes.

**11. A caption that says "own goal" is read as an ordinary goal.**
- Input, at 84': `Weiss scores an 84th-minute own goal.`, `Weiss scores past Hartl for an own goal.` or `Weiss scores Harbour's third goal, an own goal.`
- Right: nothing, by rule 4 and NOTES.md's line on own goals.
- Got: "The record has no goal by Anton Weiss".

**12. The second of two players after a verb isn't checked.**
- Input: `Okafor battles for the ball with Frye and Reed.` at 80', and `The referee shows a yellow card to Kamara and Mori.` at 34' (15:33:50).
- Right: Reed had been sent off, as `with Reed and Frye` gets, and Mori was never booked.
- Got: nothing.

**13. In a list of players, a number can go to its neighbour.**
- Input, at 30': `No. 9 Silvera, No. 6 midfielder Ben Long celebrate.`, `(9) Marco Silvera, (6) Ben Long` or `Silvera #9 Long #6 Okafor #7`.
- Right: nothing (rule 4). Every number is right.
- Got: "Marco Silvera wears 9, not 6" for the first two, and "Ben Long wears 6, not 9" for the third.

### Gaps that could hurt, for the owner to decide
I saw each happen. README.md or NOTES.md allows for all but the first, which neither mentions.
- **Halves are always taken to be 45 minutes.** A youth match of 40-minute halves is accepted, and its second half is placed five minutes late. End the first period at 15:41:20, and remove the events at 45+1', 46' and 84'. The correct `Okafor scores.` at 16:20:40, the 58th minute of such a match, is put at 63' and reported. Should such a record be refused, or give its length?
- **One wrong caption and one late picture can outvote three correct ones.** Add a yellow card for Mori at 36', and use a right clock with no sync frame. Give `Silvera scores.` at 15:24:40, `Ibanez scores.` at 15:47:30, `Okafor scores.` at 16:17:30, Mori's card as `Kamara is booked.` at 15:36:50, and `Reed reacts after being sent off.` at 16:32:10. The clock is "0:02:06 fast, to within 65 s", and `Berg shoots.` at 16:20:10 (63') is reported, with Silvera suggested. The true offset was outside the stated margin for 3 of about 8,000 simulated cameras that had one miscaptioned event and no sync frame.
- **Late pictures can overrule a right sync frame.** Add a yellow card for Silvera at 23' and a goal for him at 27'. Give `Silvera scores.` at 15:22:50, `Silvera reacts after being booked.` at 15:25:10 and `Kamara reacts after being booked.` at 15:36:10. All are correct, and the one live picture agrees with the sync frame, but "2 identifiable events contradict its sync frames".
- **A name in another order needs an alias, and nothing warns of it.** With Long renamed `Son Heung-min`, the false `Heung-min Son scores.` passes. If the record puts surnames first, as in `LONG Ben`, the false `Ben Long scores.` passes, and `Marco Silvera shoots.` at 80' gets its finding twice.
- **A nationality with no position is taken for a name.** `Harbour City's Brazilian Silvera shoots.` gets "Brazilian Silvera isn't in either lineup", and `Northgate's Brazilian Marco Silvera shoots.` passes with its wrong team. README.md limits nationalities to before a position, but rule 6 doesn't.
