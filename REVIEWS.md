# Reviews

## 2027-01-08, of d3de531
Five bugs, each seen on the built server.

Also tried, with nothing wrong found:
- Every route with each role, a stranger and a rival, and another account's cursors.
- Odd names, prices, limits and times, and the first and last times at all eight frame rates.
- Sixteen requests for one statement at once, a kill under eight writers, data reached through a link, and a second server on the same data. A journal that's cut short is refused, or loses its torn end with a warning.
- 300 drawn logs on two machines, with corrections, comparing `/aired`, `/owed`, the spots, their neighbors and the statements' sums.
- A year of 576 spots a day at the highest price. Reports took about 2 s at most, and the statement took 3.4 s and was exact.

Below, each case has a fresh server at 25 frames a second, with main on the air and reporting. Times are in UTC, on 2026-12-01. A spot is acme's, for soap, of 750 frames, with hours from 18:00 to 22:00.

### Bugs, worst first

**1. One stop with no start erases all the back-to-back copies after it.**
- Input: spot a is planned at 20:00 for 50,000, b at 20:00:30 for 30,000, and c at 20:01 for 20,000. All run as planned, and every start and stop is reported, except the start at 20:00.
- Right: b and c are whole, and a statement totals 50,000. Each has its own start and stop, and NOTES.md says that a stop with no start is ignored. The server does answer so if that stop is a frame earlier.
- Got: all three are missed and owed, `/aired` is empty, and the statement totals 0.
- With nothing lost, one extra stop at 20:00:29.960 also makes b and c missed, and reverses their charges.
- NOTES.md's line on a stop on the frame of a start allows this, and the last closing note mentioned it. But copies that were reported in full are said never to have run.

**2. A stop that's one frame late clips both of two back-to-back copies.**
- Input: a and b as above. soap starts at 20:00 and 20:00:30, and film at 20:01. Each of soap's stops is a frame after the next start, at 20:00:30.040 and 20:01:00.040.
- Right: both are whole, for 80,000. All 1,500 frames went out, and there's a stop for each start. NOTES.md lets a stop lag the next start by 300 frames, though it only says so of a start of "something else". If b is for another commercial, the same times do give 80,000.
- Got: a is clipped with 0 frames and b with 1. Both are owed, `/aired` has a hole of 749 frames, and the statement totals 0.

**3. Planning a halftime bulletin hides the match's overrun, so the wrong spot is billed and owed.**
- Input: match is planned at 18:00 for 180,000 frames, and news at 19:00 for 4,500. Spot a is planned at 20:00 for 50,000, and b at 20:30 for 30,000. match runs from 18:00 to 19:00, news to 19:03, and match again to 20:25. One complete copy of soap runs, at 20:25.
- Right: a is whole and b is missed, for 50,000. By NOTES.md, a spot is due as late as the program before it ended. That's the match, which is planned to end at a's start, an hour after the news. The server does answer so if news is left out of the plan.
- Got: a is missed and b is whole, for 30,000, though `/plan` shows the overrun of 37,500 frames. Adding news to the plan after a statement reverses a's charge.
- It also makes a due while the match is still playing. With an earlier false start of soap, a was clipped and listed to book, where without news it was pending.

**4. Ten months of a nightly ident loop stop the reports and the billing.**
- Input: on each of 300 nights, main and backup both play 2,160 touching copies of a 10-second ident, from midnight to 06:00, and then soap. One spot a day is planned at 06:00, with hours until 10:00. The last night's loop is planned as one program of 540,000 frames, with the ident as its content.
- Right: the reports answer, with 300 whole spots. README.md gives a year with a six-hour ident loop every night as a case that works, and warns only of a commercial's history.
- Got: 507 `over_memory` for acme's totals, for acme's spots with `limit=1`, and for the last day of `/owed` and of `/plan`. A statement gets 500 `unsure`, and isn't issued. One minute of `/aired` during the loop gets 507 even if the ident is never planned, so asking for less, as the error says to, doesn't help. With 240 nights, the calls that I tried took 1 to 2 s.

**5. A brief switch away makes one copy count as two, or loses the rest of its frames.**
- Input: a is planned at 20:00, and main plays it then in full. An idle backup is switched to at 20:00:01, and main again at 20:00:02.
- Right: a is clipped, with 725 `delivered_frames`. NOTES.md says that it counts each of a commercial's frames that viewers saw.
- Got: 25. The other 700 count for nobody.
- Add b, planned at 21:00 and run in full at 22:05. It should be moved with 750 frames, as it is without the switches. It's clipped instead, by the last 700 frames of a's copy, and its own airing counts for nothing. The totals have 2 clipped, 0 moved and 725 frames, where viewers saw 1,475.

### For the owner to decide
These follow README.md or NOTES.md, but could hurt someone. I saw each of them.

Charges that could be disputed:
- **A moved airing can serve its own replacement.** a is planned at 21:59 for 50,000, runs at 22:05, and is owed. A scheduler books a replacement weeks ahead, with hours that began at 22:00. It's whole at once by that airing, a turns missed, and acme is charged 50,000 with nothing more aired.
- **A dead machine's stop counts days later.** main dies in a spot, and the backup finishes it in step. It's clipped and owed. main's stop, dated December 3, then makes it whole and charged.
- **A spot can be billed before it ends.** A stop may be dated a minute ahead, so a spot was whole and charged 2 seconds in.
- **One airing can stand charged to two advertisers,** if an admin gives its spot to another, until the first one's next statement.

The wrong purchase is billed, now that spots have prices:
- **Planned order outranks nearness.** a is planned at 19:00 for 50,000, and b at 20:00 for 30,000. A copy at 20:00:06 is charged to b. Another at 22:30 then makes b moved, and has a charged for the one at 20:00:06.
- **A needless replacement can take a paid spot's airing.** a is whole, its replacement is still planned at 20:00, and b at 20:30. A copy at 20:10 goes to the replacement, so b is owed and not billed.
- **An overrun is easily lost.** Bug 3's wrong answer also comes with no news, if an ident planned between the match and a is dropped, if the break lasts 21 minutes, or if a repeat of the match at 23:30 is dropped. Spots planned inside a film that starts 25 minutes late aren't delayed either.
- **A spot that ran on its very frame can be missed.** a runs at 20:00 as planned, in a break of a match that overruns to 20:25. Its airing goes to a dropped spot that was planned at 19:50.

Others:
- A copy that played in full, and was held for 301 frames, delivers none and is owed.
- A clipped spot that was postponed goes back to pending if an admin lengthens its hours by a minute.
- Any machine's key can report a switch, weeks back, to a name that no machine has, such as `Main`. Spots after it turn missed and their charges are reversed, with no warning. It can't be retracted, though a switch back on the next frame mends it.
- A rerun 15 minutes after a program shows as a 45-minute overrun. A film in two parts that began 30 minutes early shows as 25 minutes short.
- An advertiser isn't shown the slate that cut off their spot. That's the open question in NOTES.md.
- In README.md's quadratic case, with 20,000 spots and reports arriving, a statement got 503 after 30 s.
