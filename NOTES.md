# Notes

## Rules that must always hold
1. All pictures from one camera share one offset and keep their order. Another camera can affect them only through their own camera's links to it.
2. A player is never suggested for action on the field after leaving it, whatever places the caption mentions.
3. With no usable sync frame and too few identifiable events, or when sync frames disagree or events contradict them, time-based checks are marked unavailable, and no finding rests on the picture's time.
4. A caption that agrees with the record isn't reported. The one intended exception is an unused substitute's kickabout with no usable time. The others in README.md's limits are known faults.
5. A suggested number or score is the record's own.
6. Adding a heading, a credit or a place in the frame to a caption changes nothing in the report but the quoted caption. Nor does a nationality between a team and a position.
7. A fixed clock's true offset is within its margin, if what fixed it is right. Sync frames have to be right, whatever the captions say, and a link is right only if the other camera's true offset is within its own margin. With no usable sync frame, the live pictures of events have to be prompt and rightly captioned, however late the others are.
8. A player on an `or:` line wears the caption's number in the record, isn't already named in the caption, and can't have left the field.
9. Where a caption gives a player's team, their number points to nobody in the other team.
10. Where a team "won", "beat", "defeated", "lost" or "drew", its result is reported unless it's the final score. So is any score that puts the wrong team ahead. README.md says which scores aren't results, and which wordings say who's ahead.

## Other rules
**The files**
- A record that contradicts itself is refused, and so is a list of photos with an unreadable time or an id that one camera uses twice. A player who has been sent off can't get another card, but a `red` may follow their `second_yellow`.
- Fractions of a second are dropped, so a camera's pictures from one second keep the file's order.
- A camera or an id may have a slash in it, so a link is compared whole with each picture's `camera/id`, capitals and all.

**Clocks and pairing**
- An event's pictures are taken from 30 seconds before its minute to 90 seconds after it. A picture is from during play if its whole margin is. A change at half-time counts from the start of the break.
- A burst of frames, or several events in one minute, count once toward the clock. So a caption that fits two events up to five minutes apart doesn't count if another picture within three minutes already counts for one of them. If they're up to two minutes apart, it never counts.
- A picture "after being booked" or the like may be late even if its caption also shows another event live. If live pictures of two events agree on an offset, it counts only if it agrees with them.
- The margin of a clock that captions fix takes in every offset that comes within one event of the best. The clock stays unfixed if two of those are over six minutes apart.
- A clock that sync frames fix has the middle offset of those that they all allow, or the faster of two.
- If sync frames disagree, the report names the first, in the order taken, to disagree with an earlier one, and before it the first that it disagrees with. If events contradict them, it gives the most events that any offset has, counted as they are to fix a clock.
- A picture is paired by its action and time, even if its name is wrong. It's left unpaired if two events fit equally well (other than one player's in one minute), or if its event is earlier than the previous picture's.

**Names**
- A caption may leave the last words off the record's name, such as "Jr." or a second surname. It may add a first name where the record has none, or only its initial. Any other form needs an alias.
- A name that's in neither lineup is reported only if it has a shirt number or an action, or is given with a team and is a near spelling of just one player in the match, who's on that team. In a caption that's all in one case, it needs a number. Referees and coaches aren't players.
- A near spelling is one slip away, or two in a name of eight characters or more. If its surname is right, it's reported without a number or an action only if most of the first name is right too: "Ken Long" is, and "Dan Long" isn't.
- A heading's fields are read as the caption if they tell of a player, or if nothing follows them. If an unknown name runs into a credit, the agency is its last word, or a name such as "Getty Images". A nationality is known by its capitals, or by a list in a caption that's all in one case.

**Actions**
- Past-tense actions are checked against the record, but not against the time. "On the ball" and "under pressure" take their tense from the verb beside them.
- In "holds off", "under pressure from" and the like, both players are playing.
- Substitutes may kick a ball before the match and in breaks. Play is also excused by a mention of warming up, the bench, the dugout, the stands or the tunnel. The touchline or sidelines excuse it only if the player is said to sit, watch or warm up there. Scoring counts as play, but a celebration, card or substitution on the touchline isn't checked against the time.
- Actions in shoot-outs, warm-ups and other matches aren't checked. "Makes it 5-4 on penalties" and "scores the winner on penalties" are shoot-out kicks. A first leg may be this match or an earlier one, so with it only the pictured action and the score that its goal made are checked.
- A goal isn't checked if its caption says that one was disallowed, overturned or offside, even in another sentence.
- An own goal isn't "scoring" unless the caption says so, as with "own goal" or "into his own net". A second yellow is both a booking and a sending-off.
- A goal is an earlier one, even if nobody is said to score, if it's "cancelled out", gave a lead in the past, or comes "after" in a sentence that names another. Its player's number and team are still corrected.
- "That opens the scoring" and "that equalises" belong to a named goal just as "that makes it" does. None of them does if the sentence's subject cancels that goal out or answers it.

**Suggestions**
- A player is suggested, in this order: for a near spelling, for doing the pictured deed, for wearing the caption's number, or for holding the named player's place through substitutions. A player who's ruled out gets no finding about their number or team.
- With no usable time, anyone who left during the match may have left, and isn't suggested for action on the field even to correct a spelling. To be shown leaving takes a substitution, a sending-off, being carried, stretchered or helped off, or a way of leaving with a place such as the stands. "After being substituted" or "sent off" counts only if the picture could be from when they left. "Warms up" needs a place.
- During play, a wrong number gets a reason and no suggestion if its player would be ruled out for "shoots". It's still corrected if any part of the caption gives them a goal, a card or a substitution, or says that they themselves are off the field, and not just leaving it. A name that fits several players gets no reason, unless its team tells them apart. A team is always corrected.
- The `or:` line goes by the whole caption, for the play, the team and any goal, card or substitution. A team beside the number comes first, and a miss or a disallowed goal doesn't count. A shared surname or a misspelling such as "Ken Long" counts as naming the wearer. A substitute may be offered for a kickabout in a break.

**Scores**
- After extra time, a score "at full time" is the final one. One after 90 minutes, in normal time, at half-time in extra time or in brackets after another may be any that the match had. So may a draw that could be the half-time score or the result, as in "At half-time, Long rests in a 1-1 draw".
- With no usable time, a running score may be any that the match had, and a goal's score any that the named scorer made. If there was no goal at the picture's time, a goal's score may be any that the match had.
- A score that's told in the past is still held to one goal if a named player is said to have scored ("Okafor scored to make it 2-1") or the picture celebrates it ("celebrates after he put Harbour 2-1 ahead"), unless it's told with "had". The scorer's name alone isn't enough, so "Okafor put Harbour 1-0 ahead" passes.
- A result may be set off from its verb, the match or the other team by a comma or brackets, as in "Harbour won the final (3-1)". "They won", "the hosts won" and "came from behind to beat" give a result, but don't say who's ahead. Nor does "2-1 for Northgate".
- A score within four words of "aggregate", "penalties" or the like isn't checked, even without "on".
