# Reviews
Since mended: the first review's bugs 1, 2 and 3, and the second's 1 and 4. The other findings stand.

## 2027-01-08, of d3de531
Five bugs, each seen on the built server.

Also tried, with nothing wrong found:
- Every route with each role, a stranger and a rival, and another account's cursors.
- Odd names, prices, limits and times, and the first and last times at all eight frame rates.
- Sixteen requests for one statement at once, a kill under eight writers, data reached through a link, and a second server on the same data. A journal that's cut short is refused, or loses its torn end with a warning.
- 300 drawn logs on two machines, with corrections, comparing `/aired`, `/owed`, the spots, their neighbors and the statements' sums.
- A year of 576 spots a day at the highest price. Reports took about 2 s at most, and the statement took 3.4 s and was exact.

Below, each case has a fresh server at 25 frames a second, with main on the air and reporting. Times are in UTC, on 2026-12-01. A spot is acme's, for soap, of 750 frames, with hours from 18:00 to 22:00.

### Bugs, worst first

**1. One stop with no start erases all the back-to-back copies after it.**
- Input: spot a is planned at 20:00 for 50,000, b at 20:00:30 for 30,000, and c at 20:01 for 20,000. All run as planned, and every start and stop is reported, except the start at 20:00.
- Right: b and c are whole, and a statement totals 50,000. Each has its own start and stop, and NOTES.md says that a stop with no start is ignored. The server does answer so if that stop is a frame earlier.
- Got: all three are missed and owed, `/aired` is empty, and the statement totals 0.
- With nothing lost, one extra stop at 20:00:29.960 also makes b and c missed, and reverses their charges.
- NOTES.md's line on a stop on the frame of a start allows this, and the last closing note mentioned it. But copies that were reported in full are said never to have run.

**2. A stop that's one frame late clips both of two back-to-back copies.**
- Input: a and b as above. soap starts at 20:00 and 20:00:30, and film at 20:01. Each of soap's stops is a frame after the next start, at 20:00:30.040 and 20:01:00.040.
- Right: both are whole, for 80,000. All 1,500 frames went out, and there's a stop for each start. NOTES.md lets a stop lag the next start by 300 frames, though it only says so of a start of "something else". If b is for another commercial, the same times do give 80,000.
- Got: a is clipped with 0 frames and b with 1. Both are owed, `/aired` has a hole of 749 frames, and the statement totals 0.

**3. Planning a halftime bulletin hides the match's overrun, so the wrong spot is billed and owed.**
- Input: match is planned at 18:00 for 180,000 frames, and news at 19:00 for 4,500. Spot a is planned at 20:00 for 50,000, and b at 20:30 for 30,000. match runs from 18:00 to 19:00, news to 19:03, and match again to 20:25. One complete copy of soap runs, at 20:25.
- Right: a is whole and b is missed, for 50,000. By NOTES.md, a spot is due as late as the program before it ended. That's the match, which is planned to end at a's start, an hour after the news. The server does answer so if news is left out of the plan.
- Got: a is missed and b is whole, for 30,000, though `/plan` shows the overrun of 37,500 frames. Adding news to the plan after a statement reverses a's charge.
- It also makes a due while the match is still playing. With an earlier false start of soap, a was clipped and listed to book, where without news it was pending.

**4. Ten months of a nightly ident loop stop the reports and the billing.**
- Input: on each of 300 nights, main and backup both play 2,160 touching copies of a 10-second ident, from midnight to 06:00, and then soap. One spot a day is planned at 06:00, with hours until 10:00. The last night's loop is planned as one program of 540,000 frames, with the ident as its content.
- Right: the reports answer, with 300 whole spots. README.md gives a year with a six-hour ident loop every night as a case that works, and warns only of a commercial's history.
- Got: 507 `over_memory` for acme's totals, for acme's spots with `limit=1`, and for the last day of `/owed` and of `/plan`. A statement gets 500 `unsure`, and isn't issued. One minute of `/aired` during the loop gets 507 even if the ident is never planned, so asking for less, as the error says to, doesn't help. With 240 nights, the calls that I tried took 1 to 2 s.

**5. A brief switch away makes one copy count as two, or loses the rest of its frames.**
- Input: a is planned at 20:00, and main plays it then in full. An idle backup is switched to at 20:00:01, and main again at 20:00:02.
- Right: a is clipped, with 725 `delivered_frames`. NOTES.md says that it counts each of a commercial's frames that viewers saw.
- Got: 25. The other 700 count for nobody.
- Add b, planned at 21:00 and run in full at 22:05. It should be moved with 750 frames, as it is without the switches. It's clipped instead, by the last 700 frames of a's copy, and its own airing counts for nothing. The totals have 2 clipped, 0 moved and 725 frames, where viewers saw 1,475.

### For the owner to decide
These follow README.md or NOTES.md, but could hurt someone. I saw each of them.

Charges that could be disputed:
- **A moved airing can serve its own replacement.** a is planned at 21:59 for 50,000, runs at 22:05, and is owed. A scheduler books a replacement weeks ahead, with hours that began at 22:00. It's whole at once by that airing, a turns missed, and acme is charged 50,000 with nothing more aired.
- **A dead machine's stop counts days later.** main dies in a spot, and the backup finishes it in step. It's clipped and owed. main's stop, dated December 3, then makes it whole and charged.
- **A spot can be billed before it ends.** A stop may be dated a minute ahead, so a spot was whole and charged 2 seconds in.
- **One airing can stand charged to two advertisers,** if an admin gives its spot to another, until the first one's next statement.

The wrong purchase is billed, now that spots have prices:
- **Planned order outranks nearness.** a is planned at 19:00 for 50,000, and b at 20:00 for 30,000. A copy at 20:00:06 is charged to b. Another at 22:30 then makes b moved, and has a charged for the one at 20:00:06.
- **A needless replacement can take a paid spot's airing.** a is whole, its replacement is still planned at 20:00, and b at 20:30. A copy at 20:10 goes to the replacement, so b is owed and not billed.
- **An overrun is easily lost.** Bug 3's wrong answer also comes with no news, if an ident planned between the match and a is dropped, if the break lasts 21 minutes, or if a repeat of the match at 23:30 is dropped. Spots planned inside a film that starts 25 minutes late aren't delayed either.
- **A spot that ran on its very frame can be missed.** a runs at 20:00 as planned, in a break of a match that overruns to 20:25. Its airing goes to a dropped spot that was planned at 19:50.

Others:
- A copy that played in full, and was held for 301 frames, delivers none and is owed.
- A clipped spot that was postponed goes back to pending if an admin lengthens its hours by a minute.
- Any machine's key can report a switch, weeks back, to a name that no machine has, such as `Main`. Spots after it turn missed and their charges are reversed, with no warning. It can't be retracted, though a switch back on the next frame mends it.
- A rerun 15 minutes after a program shows as a 45-minute overrun. A film in two parts that began 30 minutes early shows as 25 minutes short.
- An advertiser isn't shown the slate that cut off their spot. That's the open question in NOTES.md.
- In README.md's quadratic case, with 20,000 spots and reports arriving, a statement got 503 after 30 s.

## 2027-01-08, of a2d3478
A second review of the same code, which looked where the first didn't. It found four more bugs, each seen on the built server. The five above weren't tried again.

Also tried, with nothing wrong found:
- Upgrading data that was written by 26279c1 and by d621f44, first at the wrong frame rate and then at the right one.
- Running out of room, by a limit on file size. The batch got 507, and after a restart just the acknowledged ones were there.
- Misspelled and repeated JSON fields, odd numbers, time zones, a leap second, and an `advertiser` in the query that differs from the path's.
- One idempotency key across advertisers, machines and requests for a token.
- On a year of 576 spots a day: 20 accounts' statements at once, and 12 staff reports at once. A machine's reports waited 0.25 s at most. Also 31 days of `/aired`, and batches of nearly 1 MiB.
- Charging that year to one account with ids of 36 characters, reversing it all, and restarting.
- A spot that's cut off by a backup which has looped a slate for a year. Its page took 0.2 s.

The cases are set up as in the review above.

### Bugs, worst first

**1. After an overrun, two spots that air in planned order are swapped, and the wrong one is billed.**
- Input: match is planned at 18:00 for 180,000 frames, and quiz at 20:00:30 for 45,000. Spot a is planned at 20:00 for 50,000, and b at 20:10, in a break of the quiz, for 30,000. match runs until 20:25. soap starts at 20:25:10 and stops after 10 seconds. quiz runs from 20:25:20 to 20:35:10, then a complete soap, then the rest of quiz.
- Right: a is clipped and b is whole, for 30,000. By NOTES.md, spots with the same hours get their airings in planned order, and neither is within 5 seconds of when it was due.
- Got: b is clipped by the first copy and a is whole by the second, for 50,000. b is listed to book.
- The same happens if quiz is planned for 14,250 frames, to end at b's start, and is dropped. That case gets the right answer if either program is left out of the plan.
- The first review saw that such a spot isn't delayed. What's new is that the order is reversed.

**2. Switching back to a machine that died in a film revives the film, and the wrong spot is billed.**
- Input: film is planned at 20:00 for 90,000 frames, spot a at 21:00 for 50,000, and b at 21:15 for 30,000. Both machines start film at 20:00. main dies, and so never reports its stop. The backup is switched to at 20:30, and stops film at 21:00. a is dropped. main is switched to again at 21:14:58, and plays soap in full at 21:15.
- Right: film ended on time, a is missed and b is whole, for 30,000. The machine on the air played the film's last frame and reported its stop, and b ran on its planned frame. The server does answer so if the switch back is at 21:15.
- Got: a is whole and b is missed, for 50,000. `/plan` has film over by 22,500 frames. acme is told that its spot was preceded by (film, 21:14:58, 50), which is 15 minutes past that copy's last frame. Rule 13 allows only what viewers saw.
- No report says that main died, so mending this takes a new rule. But README.md doesn't list it under what the log can't tell, and a switch back after a failure is routine.

**3. A spot is paired with an airing that's weeks from both its start and its hours.**
- Input, on January 8: an unplanned copy of soap ran on 2026-12-01 at 20:00. A scheduler books a, with hours from 18:00 to 22:00 on 2027-01-20, and mistypes its start as 2026-01-20T20:00. They post it again with 2027.
- Right: a is pending, as it is if it's typed correctly the first time. NOTES.md gives a spot an airing up to 12 hours outside its start and its hours. This one is 50 days from the new start and the hours, and 315 from the mistyped start.
- Got: a is moved, 12 days before its hours begin. It's listed to book, and acme's totals have 750 frames delivered. An admin's posting it again doesn't help, though removing it and adding it again does.
- It needs no typo. a is missed on December 1, and postponed to December 20. An unplanned copy on December 10 at 12:00 turns it from missed to moved, with 750 frames delivered.
- If NOTES.md means any time between a spot's starts and its hours, it doesn't say so.

**4. A machine that keeps saying who's on the air stops all reports and billing, for good.**
- Input: one spot, which runs as planned. For the 300 days before, main reports `switched` to main every 10 seconds. Each batch gets 204.
- Right: the spot is whole. Those reports change nothing that viewers saw, and neither README.md nor NOTES.md warns against them.
- Got: 507 `over_memory` from all five reports, even for one minute of `/aired`, or the totals of an advertiser with no spots. A statement gets 500 `unsure`, and isn't issued. A restart doesn't help, and reports can't be retracted. With 240 days, the totals took 0.3 s.
- This differs from the first review's bug 4, in that the log has just one play.

### For the owner to decide
These follow README.md or NOTES.md, or a limit of the store, but could hurt someone. I saw each of them.

- **One extra copy can rewrite a month's bill, and pay a debt twice.** Twenty daily spots at 50,000 have the same hours, December 1 to 31. s1 is dropped, and the rest run 10 seconds late. s10 is clipped, and its replacement runs whole. After a statement, a make-good for s1 runs on the 27th, unbooked. The next statement has 38 lines, and totals 0 where 50,000 was earned. s10 is now whole as well as replaced, and s9, which ran in full, is listed to book.
- **A spot that's on the air takes another's rerun.** a has a false start, and runs whole 10 seconds later. Half an hour on, b is playing. Until b's stop arrives, a is clipped and listed to book, and a statement charges b for a's airing.
- **An underrun isn't allowed for.** a is planned at 20:00 for 50,000, and b at 20:00:30 for 30,000. The film before them ends 30 seconds early, the first copy is cut short, and the second is complete. a is whole and charged, and b is clipped.
- **A skipped item can erase the spot after it.** A machine reports a promo's start and stop on one frame, and then soap's start on that frame. The last gets 409, and can never be recorded. So a spot that ran in full is missed and unbilled.
- **Rounding can clip a complete copy.** At 29.97, with times in milliseconds and starts that aren't on the server's frames, 4 of 1,000 complete copies of 899 frames were clipped. None of 900 frames was.
- **A statement has a largest size, which README.md doesn't give.** With names and ids of 64 characters, one of 210,240 lines gets 413. Charges can be split by an earlier `until`, but reversals can't. So a late switch that reversed them all left that account unable to get its next statement.
