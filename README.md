# Planned and Aired

A television channel sells time for commercials, and then live events overrun and machines fail. This HTTP service tells the channel which of those commercials really ran. Schedulers post what's planned, and the machines that play the video post what they started and stopped. The service works out what viewers saw, lists the commercials that are still owed, and bills advertisers for those that ran whole. One server is for one channel.

## The words that it uses
- A **content** is a piece of video, by the name that the machines know it by. Its length is counted in **frames**, so 30 seconds at 25 frames a second is 750.
- The **plan** is a list of **items**, each of which is a content and a time to start it.
- A **spot** is an item that an advertiser has bought: one showing of their commercial, at any time within its purchased **hours**. Any other item is a **program**.
- A **machine** plays video, and reports each **start** and **stop** to the **log**. A backup usually plays along with the main machine, but only one is **on the air**. A **switch** changes which.
- A **copy** is one machine's playing of a content, whether or not that machine was on the air.
- An **airing** is what viewers saw of a content without a break. It can pass from one machine's copy to another's at a switch.
- The service **pairs** each item with the airing that was for it. A program that ends late has an **overrun**, and the spots after it are then **due** that much later than planned.
- A spot that didn't run in full within its hours is **owed**. A scheduler makes up for it by booking a **replacement**.
- A **statement** is an advertiser's bill.

## An example
Build the server, and start it with an admin's token and an empty folder for its data. These commands need bash and curl.

    stet build
    ADMIN=$(od -An -N16 -tx1 /dev/urandom | tr -d ' ')
    ADMIN_TOKENS=root:$ADMIN FRAME_RATE=25 DATA=$(mktemp -d) tmp/main > server.log 2>&1 &
    curl -s -o /dev/null --retry 10 --retry-connrefused 127.0.0.1:8080/healthz

Define `call`, which takes a token, a path and any JSON to post. Then get a token for the machine named main.

    call() { curl -s -H "Authorization: Bearer $1" "127.0.0.1:8080$2" ${3:+--json "$3"}; }
    MAIN=$(call $ADMIN /keys '{"role":"machine","name":"main"}' | sed 's/.*"token":"\([^"]*\)".*/\1/')

Book a 30-second spot for the advertiser acme, at 50,000 cents. main plays it on time, but a switch to an idle backup cuts it off after 12 seconds.

    call $ADMIN /plan '{"items":[
      {"id":"s1","content":"soap","start":"2026-12-01T20:00:00Z","frames":750,"booking":
        {"advertiser":"acme","from":"2026-12-01T18:00:00Z","until":"2026-12-01T22:00:00Z","price":50000}}]}'
    call $MAIN /events '{"events":[
      {"type":"switched","at":"2026-12-01T06:00:00Z","to":"main"},
      {"type":"started","at":"2026-12-01T20:00:00Z","content":"soap"},
      {"type":"switched","at":"2026-12-01T20:00:12Z","to":"backup"},
      {"type":"stopped","at":"2026-12-01T20:00:30Z","content":"soap"}]}'

Ask which spots need a replacement. This one is clipped, since viewers saw only 300 of its frames. Each reply is one line, which is wrapped here.

    call $ADMIN '/owed?to_book=true'

```json
{"spots":[{"id":"s1","content":"soap","start":"2026-12-01T20:00:00.000Z","frames":750,
  "booking":{"advertiser":"acme","from":"2026-12-01T18:00:00.000Z","until":"2026-12-01T22:00:00.000Z","price":50000},
  "outcome":"clipped","delivered_frames":300,
  "aired":{"start":"2026-12-01T20:00:00.000Z","frames":300,"late_frames":0,"overrun_frames":-450},
  "purchase":"s1","purchase_state":"owed"}]}
```

Book a replacement for the next evening, and have main play it in full. Then nothing is left to book.

    call $ADMIN /plan '{"items":[
      {"id":"s2","content":"soap","start":"2026-12-02T20:00:00Z","frames":750,"booking":
        {"advertiser":"acme","from":"2026-12-02T18:00:00Z","until":"2026-12-02T22:00:00Z","replaces":"s1"}}]}'
    call $MAIN /events '{"events":[
      {"type":"switched","at":"2026-12-02T06:00:00Z","to":"main"},
      {"type":"started","at":"2026-12-02T20:00:00Z","content":"soap"},
      {"type":"stopped","at":"2026-12-02T20:00:30Z","content":"soap"}]}'
    call $ADMIN '/owed?to_book=true'

```json
{"spots":[]}
```

acme's totals count both spots, but only one purchase.

    call $ADMIN /advertisers/acme/totals

```json
{"advertiser":"acme","booked":2,"whole":1,"clipped":1,"moved":0,"missed":0,"pending":0,
  "booked_frames":1500,"delivered_frames":1050,"purchases":1,"purchases_delivered":1}
```

Issue a statement.

    call $ADMIN /advertisers/acme/statements '{"until":"2026-12-03T00:00:00Z"}'

```json
{"number":1,"until":"2026-12-03T00:00:00.000Z","total":50000}
```

It charges the first spot's price once, for the replacement's airing.

    call $ADMIN /advertisers/acme/statements/1

```json
{"number":1,"until":"2026-12-03T00:00:00.000Z","total":50000,"lines":[
  {"kind":"charge","purchase":"s1","spot":"s2","aired_at":"2026-12-02T20:00:00.000Z","amount":50000}]}
```

When you're done, stop the server with `kill $!`.

## Settings
The server reads these from its environment.

| Setting | Meaning |
|-|-|
| `ADMIN_TOKENS` | Required. The admins, as `name:token` pairs with commas between them |
| `FRAME_RATE` | Required. 23.976, 24, 25, 29.97, 30, 50, 59.94 or 60. It can't change after the first start |
| `HOST`, `PORT`, `DATA` | Where it listens and keeps its data: `127.0.0.1`, `8080` and `data` by default |

## Routes
Each caller has a key, and sends its token as a bearer token. A scheduler can do all that staff can, and an admin all that a scheduler can. An advertiser's key may have eight calls open at once, and any more get 429.

| Route | Who | What it does |
|-|-|-|
| `POST /keys` | admin | Issues a token, shown once, for a `name` and a `role`: `scheduler`, `staff`, `machine` or `advertiser` |
| `GET /keys`, `DELETE /keys/:id` | admin | Lists and revokes keys |
| `POST /plan` | scheduler | Adds `items`, or replaces those with the same ids. One with a `booking` is a spot, and any other is a program |
| `DELETE /plan/:id` | scheduler | Removes an item |
| `POST /events` | machine | Records what the caller started and stopped, and switches to any machine |
| `GET /plan` | staff | Each item, with when it aired, how late and how far over |
| `GET /aired` | staff | What viewers saw, from which machines, and as which planned item |
| `GET /owed` | staff | The spots that were clipped, moved or missed. With `to_book=true`, just those that need a replacement |
| `GET /advertisers/:advertiser/totals` | that advertiser, staff | The count of each outcome, and the frames and purchases booked and delivered |
| `GET /advertisers/:advertiser/spots` | that advertiser, staff | Each spot and its outcome |
| `POST /advertisers/:advertiser/statements` | scheduler | Issues a statement, for the airings that began before `until` |
| `GET /advertisers/:advertiser/statements` | that advertiser, staff | Each statement's `number`, `until` and `total` |
| `GET /advertisers/:advertiser/statements/:number` | that advertiser, staff | The same for one statement, with its `lines` |
| `GET /healthz` | anyone | Whether the service is up |

Times are RFC 3339, and durations are whole frames. Names and ids are 1 to 64 letters, digits, hyphens or underscores. A batch may be 1 MiB, and is saved whole or not at all.

The five reports are `/plan`, `/aired`, `/owed`, and an advertiser's totals and spots. They take `from` and `until`. `/aired` needs both, at most 31 days apart. The other lists, and a statement's lines, come in pages: pass a `limit` of up to 1,000, and the last page's `next` as `cursor`.

## Outcomes
Each spot has one of these outcomes. A copy *froze* if it stayed on the air too long after its last frame, as the limits below explain.

| Outcome | Meaning | Owed |
|-|-|-|
| `whole` | Every frame went out within the purchased hours, however late | no |
| `clipped` | It aired, but lost or skipped a frame, froze, or its stop wasn't reported | yes |
| `moved` | Every frame went out, but not all within the purchased hours | yes |
| `missed` | It never ran, and its hours are over | yes |
| `pending` | It hasn't run, and its hours aren't over | no |

To book a replacement, put `"replaces":"s1"` in the new spot's `booking`. The original stays in `/owed` with a `replaced_by`. A clipped spot can also be postponed, by posting it with a later `start`, and stays owed until a complete copy runs within its hours. NOTES.md has the finer rules.

## What aired on either side
A line of `/owed` or of an advertiser's spots that has `aired` may also have:
- `preceded_by`, the last airing before the spot's own, if it ended at most 125 frames before that began.
- `followed_by`, the first airing after it, if that began at most 125 frames after the spot really left the air.

Each has the airing's `content`, `start` and `frames`, as `/aired` gives them, whatever period or page is asked for. So it may be one part of a program, still playing, or unplanned. A side with nothing to show is left out.

Staff are shown any airing. An advertiser's key is shown only programs and that advertiser's own commercials, so for them a side is also left out if it's a rival's commercial, or content that's nowhere in the plan. NOTES.md says why.

## Purchases and statements
A booking may have a `price`, in whole cents from 0 to 10,000,000,000. With none, it costs 0, and a replacement can't have one. Once the hours begin, only an admin can change it. Changing only a price alters no outcome.

A purchase is a spot that replaces none, with its replacement, that one's replacement and so on. It has its first spot's id and price. It's `delivered` if any of its spots is whole, else `waiting` if any is pending, else `owed`, whatever period or page is asked for. Each line of `/owed` and of an advertiser's spots gives its `purchase` and `purchase_state`, and `/owed?to_book=true` keeps only the last spot of each purchase that's `owed`. The totals' `purchases` and `purchases_delivered` count those whose first spot is planned in the period.

A statement brings the advertiser's whole account up to date, by what's known when it's issued:
- A purchase earns one charge, for its price, if any of its spots is whole by an airing that began before `until`. The charge names the earliest such airing and its spot.
- A charge stands until it's reversed. The statement reverses each standing charge that's no longer earned with the same purchase, spot, airing time and amount, and makes each earned charge that isn't standing.
- A line has a `kind` (`charge` or `reversal`), `purchase`, `spot`, `aired_at` and `amount`, which a reversal negates. Lines are in byte order of `purchase`, with a reversal first. `total` is their sum.

Statements are numbered from 1 for each advertiser, and never change. An `until` in the future gets 400, and one that's no later than the last gets 409, so a retry bills nothing twice. Late reports and corrections are still accepted, and reach the bill on the next statement.

## Limits

### What the log can't tell
**It can't tell a resumption from a rerun.** Each program first gets the airing nearest to its planned start. An airing that's left over is another part of a program if the previous airing of its content is that program's, or one of its parts, and ended at most 20 minutes before it began. `/aired` lists each part. In `/plan`, `frames` runs from the first part's start to the last part's end, breaks included, and the spots after the program are due by that end. Commercials never have parts. The rule has these limits:
- After a break of over 20 minutes, the rest is unplanned, and the program is shown as ending at that break.
- An unplanned rerun that begins within 20 minutes is taken for a part, and so for an overrun.
- A resumption goes to another item with the same content, if that item is due, is planned within 12 hours of it and has no nearer airing. So a dropped repeat can take a program's later parts.
- If a program began so early that a later part is nearest to its planned start, the parts before that one are unplanned.
- During a break, the program is taken to have ended, until its next part is reported.

**It can't tell a late repeat from the next one.** Programs, and spots that aren't whole, are paired by nearness. So in a long run of repeats that are so late that each is nearer to a later item's start than to its own, the airings shift along. The first item can be left with no airing and the last airing unplanned, and those between look less late than they were, or even early.

**It can't tell a late stop from the next copy's.** This is the rule for stops:
- A stop ends one copy at most, and a stop with no start is ignored.
- Each of a machine's copies, in order, takes the first stop after its start that no earlier copy has, if that stop is *in time*. It's in time if it's at most 300 frames after the machine's next start, or if the machine has started nothing since.
- If other copies of the same content began before that stop, it counts only if each of those is left with a later stop, by this same rule. A program that's restarted is another copy too.
- So a stop on the frame of a start ends the copy before it, if that has no stop yet and this one is in time for it. Otherwise it ends the new copy, which then has no frames, but only if that copy gets no later stop.

The rule has these limits:
- If back-to-back copies' stops are late and one is lost, that copy is clipped, and so is each before it, back to the last whose stop was on time. The first of them has no stop, and the others end at the stop of the one before. The same goes while the last copy is still playing, until its stop arrives.
- If a copy's stop is lost, and the next copy is stopped within 300 frames and has an extra stop too, the first is taken to have been stopped late, and may be whole. In a run of copies that short, the extra stop may be any later copy's, or one whose start was lost.
- If a copy's start is lost, the next one that touches it isn't shown until its own stop arrives. If that's lost too, it never ran.
- A copy that was started and stopped on one frame is taken to have played, if a later stop that no earlier copy has is in time for it.

**It can't tell a hang from a held last picture.** A copy of a commercial that stays on the air for over 300 frames after its last booked frame is taken to have frozen. It delivers no frames, like a copy with no stop. A hold off the air doesn't count towards the 300, and programs have no such limit. So a copy that played in full and was then held for longer is clipped. And one that hung still counts, if it was stopped or taken off the air within the 300.

**It can't tell that a machine died.** Switching back to a machine that died in a program revives that program, which then shows an overrun and delays the spots after it. And if a machine died in a commercial and has started nothing since, a stop that's dated days later can still make that spot whole.

### Reports that are taken at their word
- A switch away and back splits a copy into two airings. Its spot is clipped with only one part's frames, and the other part can be paired with another spot, in place of that spot's own moved airing.
- Any machine can report a switch, however far back, to a name that no machine has. The spots after it turn missed, and the next statement reverses their charges. A switch back on the next frame mends that.
- A stop may be dated a minute ahead, so a spot can be whole and charged before it has ended.
- If a machine skips an item, and reports its start and stop on one frame, another start on that frame is refused. A spot that began then can't be recorded, and is missed.
- At 29.97 frames a second, rounding times to frames can clip a complete copy. That happened to 4 in 1,000 copies of 899 frames, and to none of 900.

### Pairings that can change a bill
Pairing takes no account of prices, so each of these can charge the wrong purchase, or list the wrong spot as owed.
- A spot can take any spare airing between its starts and its hours, however far apart they are. That includes a start that it was postponed from, even a mistyped one.
- A moved airing can serve its own replacement, if it's within the replacement's hours. The purchase is then charged with nothing more aired.
- Planned order outranks nearness. So among spots with the same hours, one unbooked copy can shift a month's pairings, and the next statement reverses and remakes their charges.
- A replacement that's no longer needed can take a paid spot's airing.
- A spot that's on the air can take an earlier spot's rerun, until its own stop arrives.
- An overrun is lost behind a dropped program, since a spot is only as late as the program just before it. Nor does a program's late start delay the spots that are planned inside it.
- An underrun isn't allowed for, so a spot is never due before its planned start.
- A spot that ran on its planned frame, in a break of a program that then overran, can lose that airing to an earlier spot that was dropped.

### Size
The data is held in memory, and nothing expires. A year of 576 spots a day on two machines took about 140 MB. One advertiser's totals then took 0.1 s, and a staff report 2 s. A report reads the whole history of each commercial that it touches, so it slows as that grows: with five years of the same commercials, a staff report took 12 to 15 s, even for one day. It also needed about 210 MB. A request times out at 30 s, and gets 507 if it needs over 256 MiB.

A short clip that's looped to fill time, such as the channel's ident, reaches that limit much sooner. After 300 nights of a six-hour loop of a 10-second ident on two machines, `/aired` gets 507 for even a minute of the loop. If the loop is planned as a program, the other reports fail too, and so do statements. With 240 nights, they took 1 to 2 s.

What aired on either side of a spot is read from the log nearby. On the year of 576 spots a day, it added about 0.02 s to a page of 1,000 spots. But if a stop may be a late one, the whole run of copies around it is read. That added 0.4 s where each spot followed a six-hour loop whose stops were all late. Beside a 10-second clip that had looped that way for a year with no break, it added 1 s and about 100 MB. So years of such a loop could give 507 beside a spot.

A report reads only the switches that changed who was on the air. Repeats are still stored: 300 days of one every 10 seconds took about 100 MB, and made the server take 3 s to start.

Pairing is quadratic at worst, when thousands of one commercial's spots have staggered hours and all run at the end of them. That took 2 s for 5,800 spots, and 23 s for 20,000.

A statement of 20,000 lines took 0.2 s, and one of 210,000 took 2.5 s. Its charges take about as long to work out as the advertiser's totals, and other writes go on meanwhile. But if one of those changes the plan or the log, other than by repeating who's on the air, the charges are worked out again while writers wait: 0.2 s in all for 20,000 spots, and 1 s for 210,000. The store lets writers wait 10 s at most. Past that, as in the quadratic case, the statement gets 503 and isn't issued, and can be requested again.

A statement has a largest size. With names and ids of 64 characters, one of 210,240 lines gets 413. Charges can be split over several statements by an earlier `until`, but reversals can't. So a correction that reverses that many charges leaves the account unable to get its next statement.

## What's proved, and what's tested
A proof holds for every input, and a test only for those that it tries. `stet prove --thorough` checks the proofs, and `stet test --thorough --scripts` runs the tests. Here "viewers saw" means that the machines' reports say so, a spot's "verdict" is its outcome and the frames delivered, and "drawn" inputs are made at random. The proofs assume that the store's tables work as their authors say.

Two of the proofs say that nothing which viewers saw is overlooked: one about airings, and one about what's beside a spot. Both cover a copy from its start until its machine next reports a stop of that content. That leaves two cases to the tests:
- **The copy plays on after that stop,** because it was a late stop for an earlier copy. The frames after it are only tested.
- **A stop falls on the copy's first frame,** as when copies run back to back. The proof about airings still covers the copy if it has another stop that's in time, and no later than the next copy's start. The proof about what's beside a spot doesn't cover it at all.

These are proved of every request that writes, and also checked at each write:
- No machine's report is changed or removed.
- All the spots for a commercial have one advertiser and one length, and no program has that content.
- A spot has at most one replacement, which starts later, is at least as long and is for the same advertiser.
- No statement is changed or removed, and none of its lines is changed, removed or added later.
- Over all accounts together, the statements' totals, their lines and the standing charges change by the same amount.

These are proved from the stored log up to the airings and verdicts from which a reply is written:
- Recording a report adds just that report to the log, and a repeat adds nothing. The log refuses only a contradiction. Passing a request's reports on to the log is only tested.
- At every frame of an airing, the machine on the air had started that content, and hadn't since started another. Nor had it stopped it, unless that stop was in time for an earlier copy and this one has a later stop. So off-air play counts for nothing.
- Skipping repeated switches never changes who is taken to be on the air.
- A stop counts for a copy only if it's in time: at most 300 frames after that machine's next start. Each copy of the same content that began before it then has a later stop.
- Given a machine's copies of a content and its stops, a stop ends one copy at most, and a copy runs past a stop only if that ends an earlier one. A copy has a stop and some frames if one came in time, after its first frame and no later than the next copy's start.
- A content's airings leave out no past frame of it that viewers saw.
- Two airings never share a frame, and within one request no frame is given to two items, whatever their contents. No spot has more than one airing.
- A spot is whole only if its own airing showed each of its frames within its hours.
- Given the airing that a spot was paired with, or none, its outcome is exactly the one in the table above, and `delivered_frames` is exactly how many of its frames that airing showed. A copy that has no stop, or that froze, shows none. Any gap ends an airing, so frames of the same copy that viewers saw after a gap aren't counted for that spot.
- Given a commercial's length, a copy is taken to have frozen just if it was on the air for over 300 frames after that.
- An airing that's carried from start to finish within the hours makes its spot whole, across any switches, if each machine reported its stop in time, none froze and none was ahead of the one before. A machine that's over half the commercial behind begins another airing.
- Clipped, moved and missed are the outcomes that count as owed. Given the spots that were found for the totals, the five counts add up to their number, and those three to the number that are owed.

This is proved of pairing a commercial's spots with its airings:
- No spot is left without an airing, and so missed or pending, while a complete one within its hours goes to nobody. That rests on no spot holding two airings at once, which is checked on every call. Looking up the spots and their length, and passing the pairs on to a report, are only tested.

These are proved of finding what aired on either side of a spot:
- What's found is within 125 frames of the spot, and at each of its frames was the last thing that the machine on the air had started. That the machine hadn't already stopped it, perhaps before coming on the air, is only tested.
- If viewers saw anything within the 125 frames, something is found, and they saw nothing between it and the spot. That rests on a copy's stop having been reported, and no earlier than its start, which is partly checked on every call.
- Given that a reply is for an advertiser, it never shows a commercial that a rival has booked.

These are proved of billing:
- Given the verdicts on a purchase's spots, it's `delivered` just if one is whole, and `owed` just if all are owed. It earns a charge just if one is whole by an airing that began before `until`, and that charge is for its price and names the earliest such airing and its spot.
- Given the charges that an account has earned, a statement leaves exactly those standing, and alters no other account's. Its total is how much the standing charges went up, and is the sum of the lines that it adds.
- A change of price alone leaves the rest of a spot as it was, including the starts that it was postponed from. Saving the result is only tested.

These are checked at every write, but not proved: who may change keys, the plan and the log or issue a statement, that no airing has two standing charges on an account (they're stored by purchase, so a purchase can't), that a replacement has no price, that only an admin lets a postponed spot wait again, and that the frame rate stays the same.

These are only tested:
- That a report uses the booked length to tell two copies apart at a switch, and to find those that froze.
- That a stop which comes after the next copy's start does count when it may, and that one lost or extra report changes no other back-to-back copy's frames. Both are tried on drawn runs of copies.
- Which spot gets which airing, including when an overrun makes it due, and that as many as possible are whole. That's compared with trying every pairing, and with a viewer who watches frame by frame, on logs with lost and late reports and machines that hang.
- That spots keep their planned order, and which program delays a spot. Both are tried on drawn plans whose programs overlap.
- That repeated switches take none of a report's memory, and don't make a statement work its charges out again.
- Which airings are a program's parts, and when it's taken to have ended.
- That what's found beside a spot has just the start and frames that `/aired` gives, and reaches the reply, and that an advertiser's key isn't taken for staff's there. Replies are compared with `/aired` on drawn logs.
- That a clipped spot stays owed when it's postponed. It's proved which changes mark a spot as due and which clear the mark, but saving and using it are only tested.
- Finding an advertiser's purchases and their spots, and passing their prices and charges on to a statement. Also a statement's number, which lines it has and their order, `to_book` and the counts of purchases. They're compared with a model, through drawn corrections.
- That a statement takes in what was saved while it was being worked out, and that races, retries and crashes bill nothing twice.
- That pairing takes no account of a price.
- That separate requests pair alike, so that two periods or pages don't both count one airing.
- Picking the rows for a period or a page, and writing the replies. So it's only tested that `/owed` lists each owed spot, and that the totals take in each of an advertiser's. All five reports are compared with each other, across drawn pages and periods.
- That advertisers are kept apart. One's replies are compared byte for byte with and without a rival's spots, though not how long they take.
- That reports survive crashes, that tokens stay out of the log, the limit on an advertiser's calls, and rounding to frames.
