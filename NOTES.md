# Notes

## Open questions about the spec
- **How few events are too few?** The spec gives no number. It takes three, in different minutes, so that one wrong caption can be outvoted.
- **Is correcting a shirt number "suggesting a player"?** Taken as no: the caption already names the player. The number is corrected unless the record rules that player out of the picture.

## Rules that must always hold
1. All pictures from one camera share one offset and keep their order.
2. A player is never suggested for action on the field after leaving it.
3. With too few identifiable events to fix the clock, time-based checks are marked unavailable, and no finding rests on the picture's time.
4. A caption that agrees with the record isn't reported.
5. A suggested number or score is the record's own.

## Other rules
- An event's pictures are taken from 30 seconds before its minute to 90 seconds after it.
- A burst of frames, or several events in one minute, count once toward the clock.
- A clock also stays unfixed if offsets more than six minutes apart come within one event of the best.
- A picture is paired by its action and time, even if its name is wrong. It's left unpaired if two events fit equally well, or if its event is earlier than the previous picture's.
- A player is suggested, in this order: for a near spelling, for doing the pictured deed, for wearing the caption's number, or for holding the named player's place through substitutions.
- Without a time, nobody who left during the match is suggested for action on the field, even to correct a spelling. A caption with no recognized action counts as action on the field for this.
- A player who's ruled out gets no finding about their number or team.
- A name that's in neither lineup is reported only if it has a shirt number or an action. Referees and coaches aren't players.
- Substitutes may kick a ball before the match and in breaks. Past-tense actions are checked against the record, but not against the time. Actions in shoot-outs, warm-ups and other matches aren't checked.
- An own goal isn't "scoring" unless the caption says "own goal". A second yellow is both a booking and a sending-off.
- A score may be in either order, unless the caption says who's ahead. A bare score may be the current one or the final one. Aggregate and shoot-out scores aren't checked.
- A record that contradicts itself is refused, and so is a list of photos with an unreadable time or an id that one camera uses twice.
