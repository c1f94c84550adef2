# Notes

## Rules that must always hold
1. One airing satisfies at most one booked spot, whichever report or period is asked for. No frame that viewers saw is given to two items, and a spot never has more than one airing.
2. Anything played by a machine that was off the air counts for nothing.
3. A spot is whole only if viewers saw every frame of it, within its purchased hours. One frame short is clipped.
4. A spot that was clipped, fell outside its purchased hours or never ran is listed as owed, and a whole one isn't.
5. Every booked spot is counted exactly once in its advertiser's totals.
6. An advertiser sees only their own spots, totals and statements, and those don't depend on another's spots.
7. What a machine reported is never lost, changed or retracted, and sending it late, twice or out of order makes no difference.
8. All the spots for one content have the same advertiser and length, and no program has that content.
9. A spot has at most one replacement, which starts later, is at least as long and is for the same advertiser. It can't be removed while it has one.
10. A statement, once issued, never changes or disappears, whoever asks and whatever is reported later.
11. No purchase and no airing ever has two standing charges on an advertiser's account, even if statements are requested at the same moment.
12. An advertiser's statements add up to exactly the prices of the purchases that had earned a charge when the last was issued.
13. What's shown beside a spot is an airing that viewers saw, with no other airing between the two. It has no bearing on any outcome, total or charge.
14. Among back-to-back copies that are otherwise reported on time, one lost or extra report changes no other copy's frames.
15. Spots with the same hours, or programs with the same content, get their airings in planned order, however an overrun has changed when each is due. But those that aired within 5 seconds of when they were due only trade with each other, in the order that they were due. So two spots that each ran on time keep their airings, even out of planned order.

## Other rules
Time
- A time is rounded to the nearest frame, counted from 1970 in UTC. So at 29.97, a spot of 900 frames has to play for 30.03 seconds.
- The last time accepted is 9999-12-31T23:49:11Z.
- A period or purchased hours include `from` and not `until`. `/aired` selects by when an airing began, and the other reports by planned start.

Outcomes
- A copy with no reported stop is clipped, even if a backup finished it.
- In telling whether a copy froze, each machine's copy is counted by itself, and all its stretches on the air add up, even after a switch away and back.
- `/aired` still says that a copy which froze had a stop, if one was reported: its `has_stop` is true.
- `delivered_frames` counts each of a commercial's frames that viewers saw in the spot's airing, in any order, and includes those of clipped and moved spots. So a spot that skipped frames, and went back to them, is clipped with all of them delivered.
- An outcome is never final: a rerun, a late report or a change of plan can alter it.

The plan
- An item lasts at most 36,288,000 frames, and a spot has to be no longer than its hours. It may be planned outside them.
- Once a spot's hours begin, a scheduler can change only its start. Only an admin can correct or remove it.
- A booking with no price is shown with none. It costs the same as one with a price of 0, but going from one to the other is a change of price. So a scheduler who moves a spot has to send its price as it stands.
- A scheduler may book hours that are over, and an extra copy that the advertiser has already had may serve a replacement.
- A replacement may be booked before the original is owed. It counts in the totals as a spot of its own, but not as a purchase, and is owed in turn if it fails.

Playout
- No machine is on the air before the first switch.
- A switch to the machine that's already on the air is kept, and counts if another is later reported just before it.
- A machine plays one thing at a time, from its first frame, so a start ends whatever it was playing.
- A report is refused, with its whole batch, if it's over a minute in the future, or if that frame already has a different switch, or a different start by that machine.
- A switch to a machine that's partway through the same content continues the airing. Frames that it repeats count once, and any that it skips clip the spot. But one that goes back over half of a commercial's length begins another copy.

Pairing
- As many spots as possible get a complete airing within their hours, even one that was played for another spot of the same commercial. Spots that are due go first, and otherwise the nearest, to within a factor of two.
- A spot is due at its planned start, plus however late the last part of the program before it ended. That program has to be planned to end within the 12 hours before it. While it's still playing, the spot isn't due. But any spot is due once its hours are over.
- The program before a spot is the one that's planned to end last, at or before the spot's start. Of those that tie, it's the one that really ended last. For a spot that's planned inside any program, it's the one that's planned to begin last before the spot, so a spot after a match's bulletin is as late as the bulletin.
- If a spot's planned start has passed, and its start is then made later with nothing else changed but its price, it's due from then on. That lasts until an admin changes something other than its start or its price. A spot whose start has never passed waits.
- Such a spot is paired as if planned at whichever is nearest to the airing: its start, or one that it was postponed from. So it doesn't lose its clipped airing to another spot. Reports list it, and count `late_frames`, by its new start.
- The remaining items that are due get the remaining airings, up to 12 hours outside the span from the earliest to the latest of their starts and their hours. The nearer pairs are made first, and none is broken up to serve one more item. Any other airing is unplanned, and counts for nobody, unless it's a further part of a program (README.md).
- A commercial that's still playing isn't paired yet. An airing that only begins after the commercial's last frame is never paired.

Beside a spot
- If an advertiser may not see the airing beside a spot, nothing further off takes its place. Content that's nowhere in the plan is hidden because of rule 6, since a rival's booking of it would otherwise change the reply.

Billing
- With `to_book=true`, a period selects by the planned start of a purchase's last spot.
- A statement's `until` is rounded to a frame before it's compared with the last one, and is shown as rounded.
- A statement takes in every report and change of plan that was saved before it was.
- Any advertiser's name can be given a statement, even one with no spots.
- Accounts are settled one at a time. So a spot that's given to another advertiser can be charged to both, until the first one's next statement.
