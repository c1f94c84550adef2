# Planned and Aired

An HTTP service that lines up a television channel's actual playout against its schedule, and totals the commercials that ran whole, clipped, moved or never.

## Running it

    stet build
    export ADMIN=$(od -An -N16 -tx1 /dev/urandom | tr -d ' ')
    ADMIN_TOKENS=root:$ADMIN FRAME_RATE=25 tmp/main &

| Setting | Meaning |
|-|-|
| `ADMIN_TOKENS` | Required. The admins, as `name:token` pairs with commas between them |
| `FRAME_RATE` | Required. 23.976, 24, 25, 29.97, 30, 50, 59.94 or 60. It can't change after the first start |
| `HOST`, `PORT`, `DATA` | Where it listens and keeps its data: `127.0.0.1`, `8080` and `data` by default |

Once it's listening, book a 30-second spot, and have a switch to the backup cut it off after 12:

    call() { curl -s -H "Authorization: Bearer $1" "127.0.0.1:8080$2" ${3:+--json "$3"}; }
    MAIN=$(call $ADMIN /keys '{"role":"machine","name":"main"}' | sed 's/.*"token":"\([^"]*\)".*/\1/')

    call $ADMIN /plan '{"items":[
      {"id":"s1","content":"soap-30","start":"2026-12-01T20:00:00Z","frames":750,"booking":
        {"advertiser":"acme","from":"2026-12-01T18:00:00Z","until":"2026-12-01T22:00:00Z"}}]}'
    call $MAIN /events '{"events":[
      {"type":"switched","at":"2026-12-01T06:00:00Z","to":"main"},
      {"type":"started","at":"2026-12-01T20:25:00Z","content":"soap-30"},
      {"type":"switched","at":"2026-12-01T20:25:12Z","to":"backup"},
      {"type":"stopped","at":"2026-12-01T20:25:30Z","content":"soap-30"}]}'

    call $ADMIN /owed                       # s1 is clipped, with 300 frames delivered
    call $ADMIN /advertisers/acme/totals    # 1 booked and 1 clipped

## Routes
Callers send a bearer token. A scheduler can do all that staff can, and an admin all that a scheduler can.

| Route | Who | What it does |
|-|-|-|
| `POST /keys` | admin | Issues a token, shown once, for a `name` and a `role`: `scheduler`, `staff`, `machine` or `advertiser` |
| `GET /keys`, `DELETE /keys/:id` | admin | Lists and revokes keys |
| `POST /plan` | scheduler | Adds `items`, or replaces those with the same ids. One with a `booking` is a spot, and any other is a program |
| `DELETE /plan/:id` | scheduler | Removes an item |
| `POST /events` | machine | Records what the caller started and stopped, and switches to any machine |
| `GET /plan` | staff | Each item, with when it aired, how late and how far over |
| `GET /aired` | staff | What viewers saw, from which machines, and as which planned item |
| `GET /owed` | staff | The spots for which a replacement airing is owed |
| `GET /advertisers/:advertiser/totals` | that advertiser, staff | The count of each outcome, and the frames booked and delivered |
| `GET /advertisers/:advertiser/spots` | that advertiser, staff | Each spot and its outcome |
| `GET /healthz` | anyone | Whether the service is up |

Times are RFC 3339, and durations are whole frames. Names and ids are 1 to 64 letters, digits, hyphens or underscores. A batch may be 1 MiB, and is saved whole or not at all.

The five reports take `from` and `until`. `/aired` needs both, at most 31 days apart. The other lists come in pages: pass a `limit` of up to 1,000, and the last page's `next` as `cursor`.

| Outcome | Meaning | Owed |
|-|-|-|
| `whole` | Every frame went out within the purchased hours, however late | no |
| `clipped` | It aired, but lost or skipped a frame, or its stop wasn't reported | yes |
| `moved` | Every frame went out, but not all within the purchased hours | yes |
| `missed` | It never ran, and its hours are over | yes |
| `pending` | It hasn't run, and its hours aren't over | no |

To book a replacement, put `"replaces":"s1"` in the new spot's `booking`. The original stays in `/owed` with a `replaced_by`, so the entries without one are those left to book. NOTES.md has the finer rules.

## What's proved, and what's tested
Proved, of the functions that reconstruct, pair, judge and add up:
- Pairing never gives one airing to two items.
- Given the switches in order, every piece of an airing was played by a machine that was on the air throughout it.
- A spot that isn't pending is judged as owed, unless its airing showed each of its frames within its hours. It's pending just while it has no airing and its hours aren't over.
- A spot is judged whole if one machine showed its airing from start to finish within its hours, and reported the stop.
- The five counts add up to the spots given, and clipped, moved and missed add up to those that are owed.

It's also proved that no request changes or removes a machine's report.

Checked at every write: who may change keys, the plan and the log, and that the frame rate stays the same.

Only tested:
- Reading plays and switches from the log, and carrying the results to the replies. The verdicts are compared with a viewer who watches frame by frame.
- That pairing makes as many spots whole as possible, which is compared with trying every pairing. Also which spot gets which airing, and whether an owed one is clipped, moved or missed.
- That advertisers are kept apart, that reports survive crashes and may come in any order, rounding to frames, and replacements.

## Size
The data is held in memory, and nothing expires. A year of 576 spots a day on two machines took about 140 MB. One advertiser's totals then took 0.1 s, and a staff report 2 s. A report reads the whole history of each commercial that it touches, so it slows as that grows.
