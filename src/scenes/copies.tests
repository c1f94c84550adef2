// When a copy of a commercial is taken to have ended: after a hold or a switch, at a frame rate
// that isn't whole, and by a stop that's lost, extra or late.
import json
import server/scenarios { move_clock }
import /src/main { admin, client, with_server, with_server_at }
import ./helpers/evenings { air_an_evening }
import ./helpers/replies {
  aired_since, all_airings, items_aired, owed, sides_in, total_billed, verdicts,
}
import ./helpers/requests { at, bill, Event, Item, played, report, spot, started, stopped, switch }

with scenarios

test "a commercial may stay on the air for 300 frames past its end, and no longer" {
  (stop, frames, verdict, debts) = each(
    ("20:00:42", 1050, "a whole 750", 0),
    ("20:00:42.040", 1051, "a clipped 0", 1),
    ("20:01:00", 1500, "a clipped 0", 1),
    ("20:10:00", 15_000, "a clipped 0", 1),
  )
  with_server(() => {
    air_an_evening([spot("a", "20:00:00")], played("20:00:00", stop))
    expect verdicts() == [verdict] and owed().size == debts
    expect copies_aired() == ["acme-ad 20:00:00.000 {frames}"]

    piece = json.object()
      .put("machine", "main")
      .put("offset", 0)
      .put("frames", frames)
      .put("has_stop", true)
    expect aired_since("20:00:00").json_at("airings.0.pieces") == "[{piece.finish()}]"
  })
}

test "a commercial that hangs off the air does no harm" {
  with_server(() => {
    air_an_evening([spot("a", "20:00:00")], played("20:00:00", "20:10:00"))
    rest = played("20:00:00", "20:00:30") + [switch("20:00:12", "backup")]
    expect report(client("machine", "backup"), rest).status() == 204
    expect verdicts() == ["a whole 750"]
  })
}

test "a switch away and back splits a copy, and its spot has only the first part" {
  with_server(() => {
    away_and_back = [switch("20:00:01", "backup"), switch("20:00:02", "main")]
    air_an_evening([spot("a", "20:00:00")], played("20:00:00", "20:00:30") + away_and_back)
    expect verdicts() == ["a clipped 25"] and items_aired() == ["a", "unplanned"]
    expect copies_aired() == ["acme-ad 20:00:00.000 25", "acme-ad 20:00:02.000 700"]
  })
}

test "at 29.97 frames a second, 900 frames take 30.03 seconds" {
  (stop, verdict) = each(("20:00:30.030", "a whole 900"), ("20:00:30.000", "a clipped 899"))
  with_server_at("29.97", () => {
    air_an_evening([Item { ..spot("a", "20:00:00"), frames: 900 }], played("20:00:00", stop))
    expect verdicts() == [verdict]
  })
}

// Plans a, b and c back to back from 20:00, each `frames` long. main reports starts and stops of
// their commercial at so many frames after 20:00, and a film at their end.
fn air_three_spots(starts: [Int], stops: [Int], frames: Int = 750) {
  spots = [("a", 0, 50_000), ("b", frames, 30_000), ("c", 2 * frames, 20_000)]
  air_an_evening(
    spots.map(((id, offset, price)) => {
      Item { ..spot(id, "20:00:00").priced(price), start: after_eight(offset), frames }
    }),
    starts.map(offset => Event { kind: "started", at: after_eight(offset), content: "acme-ad" })
      + stops.map(offset => Event { kind: "stopped", at: after_eight(offset), content: "acme-ad" })
      + [
        Event { kind: "started", at: after_eight(3 * frames), content: "film" },
        stopped("21:00:00", "film"),
      ],
  )
}

fn after_eight(frames: Int) -> Moment { at("20:00:00") + 40ms * frames }

fn copies_aired() -> List<Text> {
  all_airings().filter(airing => airing.content == "acme-ad").map(airing => airing.summary())
}

test "a lost start doesn't erase the back-to-back copies after it" {
  with_server(() => {
    air_three_spots(starts: [750, 1500], stops: [750, 1500, 2250])
    expect verdicts() == ["a missed 0", "b whole 750", "c whole 750"] and total_billed() == 50_000

    (b, c) = ("acme-ad 20:00:30.000 750", "acme-ad 20:01:00.000 750")
    expect copies_aired() == [b, c]
    expect sides_in(admin()) == ["-, a, -", "-, b, {c}", "{b}, c, film 20:01:30.000 87750"]
  })
}

test "an extra stop doesn't erase the back-to-back copies after it" {
  with_server(() => {
    air_three_spots(starts: [0, 750, 1500], stops: [749, 750, 1500, 2250])
    expect verdicts() == ["a clipped 749", "b whole 750", "c whole 750"]
    expect total_billed() == 50_000
  })
}

test "a lost stop clips just its own copy, however short the copies are" {
  frames = each(750, 125)
  (stopped, expected) = each(
    ([2, 3], ["a clipped 0", "b whole {frames}", "c whole {frames}"]),
    ([1, 2], ["a whole {frames}", "b whole {frames}", "c clipped 0"]),
  )
  with_server(() => {
    air_three_spots([0, frames, 2 * frames], stopped.map(count => count * frames), frames)
    expect verdicts() == expected
  })
}

test "a copy whose only stop is on the frame of its start never ran" {
  with_server(() => {
    air_three_spots(starts: [0], stops: [0])
    expect verdicts() == ["a missed 0", "b missed 0", "c missed 0"]
  })
}

test "back-to-back copies are whole if each stop is up to 300 frames late" {
  lag = each(1, 300)
  with_server(() => {
    air_three_spots(starts: [0, 750, 1500], stops: [750 + lag, 1500 + lag, 2250 + lag])
    expect verdicts() == ["a whole 750", "b whole 750", "c whole 750"]
    expect total_billed() == 100_000 and owed() == []

    (a, b, c) = ("acme-ad 20:00:00.000 750", "acme-ad 20:00:30.000 750", "acme-ad 20:01:00.000 750")
    expect copies_aired() == [a, b, c]
    expect sides_in(admin()) == ["-, a, {b}", "{a}, b, {c}", "{b}, c, film 20:01:30.000 87750"]
  })
}

test "back-to-back copies are clipped if each stop is 301 frames late" {
  with_server(() => {
    air_three_spots(starts: [0, 750, 1500], stops: [1051, 1801, 2551])
    expect verdicts() == ["a clipped 0", "b clipped 301", "c clipped 301"]
  })
}

test "copies with late stops are clipped until the last stop arrives" {
  with_server(() => {
    air_an_evening(
      [spot("a", "20:00:00").priced(50_000), spot("b", "20:00:30").priced(30_000)],
      played("20:00:00", "20:00:30.040")
        + [started("20:00:30")]
        + played("20:01:00", "21:00:00", "film"),
    )
    move_clock(48h)
    expect verdicts() == ["a clipped 0", "b clipped 1"]
    expect bill(admin(), at("00:00:00", day: 2)).int_at("total") == 0

    expect report(client("machine", "main"), [stopped("20:01:00.040")]).status() == 204
    expect verdicts() == ["a whole 750", "b whole 750"]
    expect bill(admin(), at("00:00:00", day: 3)).int_at("total") == 80_000
  })
}
