# Notes

## Rules that must always hold
1. All pictures from one camera share one offset and keep their order. Another camera can affect them only through their own camera's links to it.
2. A player is never suggested for action on the field after leaving it, whatever places the caption mentions. Nor is one who may have left offered as the wearer of a wrong number.
3. With no usable sync frame and too few identifiable events, or when sync frames disagree or events contradict them, time-based checks are marked unavailable, and no finding rests on the picture's time.
4. A caption that agrees with the record isn't reported. The one exception is an unused substitute's kickabout, below.
5. A suggested number or score is the record's own.
6. Adding a heading, a credit or a place in the frame to a caption changes nothing in the report but the quoted caption. Nor does a nationality between a team and a position.
7. If captions fix a camera's clock, and its live pictures of events are prompt and rightly captioned, its true offset is within the margin, however late its other pictures are.
8. If sync frames fix a camera's clock, and they're right, its true offset is within the margin, whatever its captions say. A link is right only if the other camera's true offset is within its own margin.
9. A player who's offered for a wrong number wears the caption's number in the record, and isn't already named in the caption.
10. A score that puts the wrong team ahead is reported, in each wording that README.md gives for who's ahead.
11. Where a caption gives a player's team, their number points to nobody in the other team.
12. Where a team "won", "beat", "defeated", "lost" or "drew", its result is reported unless it's the final score, with the right team ahead. A score isn't the result if what was won or lost is a player or part of play, and README.md says which others aren't.

## Other rules
- An event's pictures are taken from 30 seconds before its minute to 90 seconds after it.
- Fractions of a second are dropped, so a camera's pictures from one second keep the file's order.
- With no usable sync frame, it takes three events, in different minutes, to fix a clock, so that one wrong caption can be outvoted.
- A burst of frames, or several events in one minute, count once toward the clock. So a caption that fits two events up to five minutes apart, such as a player's two quick goals, doesn't count if another picture within three minutes already counts for one of them. If they're up to two minutes apart, it never counts.
- A picture "after being booked" or the like may be from long after, even if its caption also shows another event live. If pictures of two events themselves agree on an offset, it counts toward the clock only if it agrees with them.
- With no usable sync frame, a clock also stays unfixed if offsets more than six minutes apart come within one event of the best, or if an offset outside the margin explains every live picture.
- A clock that sync frames fix has the middle offset of those that they all allow, or the faster of two.
- If no offset suits all of a camera's sync frames, the report names the first, in the order taken, to disagree with an earlier one, and before it the first that it disagrees with.
- A clock that rests on a lone sync frame gets no warning in the report.
- If events contradict sync frames, the report gives the most events that any offset has. They're counted as they are to fix a clock.
- A camera or an id may have a slash in it, so a link is compared whole with each picture's `camera/id`, capitals and all.
- A picture is paired by its action and time, even if its name is wrong. It's left unpaired if two events fit equally well (other than one player's in one minute), or if its event is earlier than the previous picture's.
- A player is suggested, in this order: for a near spelling, for doing the pictured deed, for wearing the caption's number, or for holding the named player's place through substitutions.
- During play, someone who has left is suggested for any way of leaving the field, such as "is carried off", only around the time that they left. A picture is from during play if its whole margin is.
- With no substitution, card or place such as the stands, only being carried, stretchered or helped off brings back a player who may have left. So "Slivera (9) leaves the field" doesn't get Silvera suggested, even at the time that he left.
- Without a time, nobody who left during the match is suggested for action on the field, even to correct a spelling.
- Correcting a shirt number isn't suggesting a player. But if the picture's whole margin is in play and the player would be ruled out for "shoots", a wrong number gets the reason and no suggestion. It's still corrected if any part of the caption gives the player a goal, card or substitution, or says that they themselves are off the field. Leaving it isn't enough, so "Silvera (14) is carried off", long after he left, gets the reason and no number. A name that fits several players gets no reason, unless its team tells them apart.
- Only numbers are held back in that way. "Rovers' Silvera applauds", after he left, still gets "Harbour City".
- A wrong number that gets a number suggested also gets its wearer offered, if any part of the caption shows the named player in play. The wearer is from the team that the caption gives the player, first beside that number and then anywhere else, or else from the player's own. A bare team after the name doesn't count.
- The wearer isn't offered if they'd be reported as an unused substitute or as not yet on, so a substitute may be offered for a kickabout in a break. Nor are they if any name in the caption may mean them, even a shared surname or a misspelling, as "Ken Long" is and "Dan Long" isn't.
- Nor is anyone offered if any part of the caption gives the named player a goal, a card or a substitution, as "shoots after being booked" does. A miss or a disallowed goal isn't one, and "he" isn't followed into another sentence.
- Play is excused by a mention of warming up, the bench, the dugout, the stands or the tunnel, though that isn't enough to have a player who has left suggested. The touchline or sidelines excuse it only if the player is said to sit, watch or warm up there. Scoring counts as play, but a celebration, card or substitution on the touchline isn't checked against the time.
- In "holds off", "under pressure from" and the like, both players are playing. "On the ball" and "under pressure" take their tense from the verb beside them.
- A player who's ruled out gets no finding about their number or team.
- A bare team after a name, as in "Long (Harbour City)", isn't checked.
- A caption may leave the last words off the record's name, such as "Jr." or a second surname. It may add a first name where the record has none, or only its initial. Any other form needs an alias.
- A name that's in neither lineup is reported only if it has a shirt number or an action, or is given with a team and is a near spelling of just one player in the match, who's on that team. A bare team after the name doesn't count. In a caption that's all in one case, it needs a number. Referees and coaches aren't players.
- A near spelling is one slip away, or two in a name of eight characters or more. If its surname is right, it's reported without a number or an action only if most of the first name is right too: "Ken Long" is, and "Dan Long" and "P. Long" aren't.
- "After being substituted" or "after being sent off" shows a player leaving the field only if the picture could be from when they left.
- "Warms up", with no place, doesn't say that a player is off the field.
- "Albers shoots" is reported if Albers was an unused substitute and the picture has no usable time, though it could be a kickabout. It's left alone if the caption mentions the warm-up, or the picture is placed outside play.
- After extra time, a score "at full time" is the final one, and is corrected to it. "After 90 minutes" and "in normal time" are left alone.
- Substitutes may kick a ball before the match and in breaks. Past-tense actions are checked against the record, but not against the time. Actions in shoot-outs, warm-ups and other matches aren't checked. A first leg may be this match or an earlier one, so in a sentence that mentions it, only the pictured action and the score that its goal made are checked.
- A goal isn't checked if its caption says that one was disallowed, overturned or offside, even in another sentence.
- A goal that's "cancelled out" is an earlier one, even if nobody is said to score. So is one that comes "after" in a sentence that names another, as in "Harbour celebrate Okafor's goal after Ibanez's equaliser", and one that gave a lead in the past, as in "Harbour took a 1-0 lead through Silvera's opener".
- "That opens the scoring" and "that equalises" belong to a named goal just as "that makes it" does. None of them does if the sentence's subject cancels that goal out or answers it, as in "Okafor cancels out Ibanez's goal, which makes it 2-1".
- An earlier goal's player still has their number and team corrected, but a misspelling gets no suggestion.
- An own goal isn't "scoring" unless the caption says so, as with "own goal" or "into his own net". A second yellow is both a booking and a sending-off.
- A bare score may be the current one or the final one. A score after 90 minutes, in brackets after another or at half-time in extra time may be any that the match had. A score within four words of "aggregate", "penalties" or the like isn't checked, even without "on". Two numbers from 10 up, such as 21-10, are taken for a date or a season.
- A score that's told in the past is still held to one goal if a named player is said to have scored ("Okafor scored to make it 2-1") or the picture celebrates it ("celebrates after he put Harbour 2-1 ahead"), unless it's told with "had". The scorer's name alone isn't enough, so "Okafor put Harbour 1-0 ahead" passes.
- A result may be set off from its verb, the match or the other team by a comma or brackets, as in "Harbour won the final (3-1)". "They won", "the hosts won" and "came from behind to beat" give a result, but don't say who's ahead.
- A draw is a result unless it's said to be at half-time. "At half-time, Long rests in a 1-1 draw" could be either, so it may be any score that the match had.
- "Makes it 5-4 on penalties" and "scores the winner on penalties" are shoot-out kicks, without the word "penalty".
- A record that contradicts itself is refused, and so is a list of photos with an unreadable time or an id that one camera uses twice. A player who has been sent off can't get another card, but a `red` may follow their `second_yellow`.
