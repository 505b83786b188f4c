# Notes

## Open questions about the spec
- **How few events are too few?** The spec gives no number. It takes three, in different minutes, so that one wrong caption can be outvoted.
- **Is correcting a shirt number "suggesting a player"?** Taken as no: the caption already names the player. The number is corrected unless the record rules that player out of the picture.

## Rules that must always hold
1. All pictures from one camera share one offset and keep their order.
2. A player is never suggested for action on the field after leaving it.
3. With too few identifiable events to fix the clock, time-based checks are marked unavailable, and no finding rests on the picture's time.
4. A caption that agrees with the record isn't reported.
5. A suggested number or score is the record's own.
