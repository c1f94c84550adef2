// What the five reports say, and that they agree with each other.
import server/scenarios { move_clock, Reply }
import /src/main { admin, client, with_server }
import ./helpers/evenings { air_a_wrecked_evening }
import ./helpers/mornings { air_a_drawn_morning, clock_at, DrawnPlay, DrawnSpot, SmallPage, Step }
import ./helpers/replies {
  aired_between, aired_since, airings_in, all_pages, column, items_aired, Line,
}
import ./helpers/requests { at, played, report, schedule, spot, started, switch }

with scenarios

test "staff see what viewers saw, across a switch to the backup" {
  with_server(() => {
    (primary, backup) = (client("machine", "main"), client("machine", "backup"))
    ad = played("08:00:00", "08:00:30")
    expect report(backup, ad + [switch("08:00:10", "backup"), switch("08:30:00", "main")]).status()
      == 204
    expect aired_since("08:00:00").int_at("airings.0.frames") == 500

    news = played("08:01:00", "08:40:00", "news")
    expect report(primary, ad + news + [switch("07:00:00", "main")]).status() == 204
    aired = aired_since("08:00:00")
    expect aired.int_at("airings.size") == 2 and aired.int_at("airings.0.frames") == 750
    expect aired.json_at("airings.0.pieces.1")
      == `{"machine":"backup","offset":250,"frames":500,"has_stop":true}`

    // The news was started before this period, but came on the air during it.
    expect aired_since("08:15:00").text_at("airings.0.start") == "2027-03-01T08:30:00.000Z"
    expect admin().get("/aired").status() == 400
  })
}

test "a period can't run backward, and one for /aired is at most 31 days" {
  with_server(() => {
    backward = "from={at("08:00:01")}&until={at("08:00:00")}"
    for path in [
      "/plan", "/aired", "/owed", "/advertisers/acme/totals", "/advertisers/acme/spots",
    ] {
      expect admin().get("{path}?{backward}").status() == 400
    }

    march = "/aired?from={at("00:00:00")}&until=2027-04-01T00:00"
    expect ["00", "01"].map(second => admin().get("{march}:{second}Z").status()) == [200, 400]
  })
}

test "the plan shows how each item aired, and each airing shows its item" {
  with_server(() => {
    _ = air_a_wrecked_evening()
    planned = client("staff", "sue").get("/plan")
    expect planned.int_at("items.0.aired.overrun_frames") == 60_000
    expect planned.int_at("items.1.aired.late_frames") == 60_000
    expect items_aired() == ["final", "a", "r", "b", "d", "unplanned"]
  })
}

test "an advertiser reads their own totals and spots, and nobody else's" {
  with_server(() => {
    _ = air_a_wrecked_evening()
    acme = client("advertiser", "acme")
    expected = `{"advertiser":"acme","booked":4,"whole":1,"clipped":1,"moved":1,"missed":1,`
      + `"pending":0,"booked_frames":3000,"delivered_frames":1800,`
      + `"purchases":4,"purchases_delivered":1}`
    for reader in [acme, client("staff", "sue")] {
      expect reader.get("/advertisers/acme/totals").body == expected
    }

    spots = acme.get("/advertisers/acme/spots")
    expect column(spots, "outcome") == ["whole", "clipped", "missed", "moved"]
    expect spots.int_at("spots.1.delivered_frames") == 300

    for path in [
      "/advertisers/rival/totals", "/advertisers/rival/spots", "/advertisers/ACME/spots",
    ] {
      expect acme.get(path).status() == 403
    }

    expect client("machine", "acme").get("/advertisers/acme/totals").status() == 403
  })
}

test "reports on two periods don't both count one airing" {
  with_server(() => {
    expect schedule(admin(), [spot("a", "19:50:00"), spot("b", "20:10:00")]).status() == 204
    expect admin().get("/advertisers/acme/totals").int_at("pending") == 2
    move_clock(14h)
    events = played("20:00:00", "20:00:30") + [switch("16:00:00", "main")]
    expect report(client("machine", "main"), events).status() == 204

    halves =
      ["until", "from"].map(end => admin().get("/advertisers/acme/totals?{end}={at("20:00:00")}"))
    expect halves.map(half => (half.int_at("booked"), half.int_at("whole"))) == [(1, 1), (1, 0)]
  })
}

test "clipped, moved and missed spots are owed, until a late report shows otherwise" {
  with_server(() => {
    backup = air_a_wrecked_evening()
    sue = client("staff", "sue")
    first = sue.get("/owed?limit=2")
    expect column(first, "id") == ["b", "c"]
    expect column(sue.get("/owed?cursor={first.text_at("next")}"), "id") == ["d"]

    // It turns out that the backup was playing along when it took over.
    expect report(backup, played("20:20:00", "20:20:30")).status() == 204
    expect column(sue.get("/owed"), "id") == ["c", "d"]
  })
}

test "a spot is listed as it was booked, with all that's known of it" {
  with_server(() => {
    backup = air_a_wrecked_evening()
    expect schedule(admin(), [spot("b2", "19:00:00", day: 2).in_place_of("b")]).status() == 204
    move_clock(24h)
    cut_off = [started("19:00:02", day: 2), switch("19:00:10", "main", day: 2)]
    expect report(backup, cut_off).status() == 204

    expect admin().get("/owed").json_at("spots.3")
      == `{"id":"b2","content":"acme-ad","start":"2027-03-02T19:00:00.000Z","frames":750,`
        + `"booking":{"advertiser":"acme","from":"2027-03-02T18:00:00.000Z",`
        + `"until":"2027-03-02T22:00:00.000Z","replaces":"b"},`
        + `"outcome":"clipped","delivered_frames":0,"aired":{"start":"2027-03-02T19:00:02.000Z",`
        + `"frames":200,"late_frames":50,"overrun_frames":-550},`
        + `"purchase":"b","purchase_state":"owed"}`
    aired = admin().get("/aired?from=2027-03-02T00:00:00Z&until=2027-03-03T00:00:00Z")
    expect aired.json_at("airings.0.pieces")
      == `[{"machine":"backup","offset":0,"frames":200,"has_stop":false}]`
  })
}

fn expect_totals_of(lines: [Line], totals: Reply) {
  expect totals.int_at("booked") == lines.size
  for outcome in ["whole", "clipped", "moved", "missed", "pending"] {
    expect totals.int_at(outcome) == lines.count(line => line.outcome == outcome)
  }

  expect totals.int_at("booked_frames") == lines.sum(line => line.frames)
  expect totals.int_at("delivered_frames") == lines.sum(line => line.delivered_frames)
}

test "every report tells the same story, whatever its period and its pages" (
  spots: [DrawnSpot; 7],
  plays: [DrawnPlay; 8],
  failover: Step,
  cuts: (Step, Step),
  limit: SmallPage,
) {
  set_time_limit(2m)
  with_server(() => {
    air_a_drawn_morning(spots, plays, failover)
    (early, late) = (at(clock_at(min(cuts.0, cuts.1))), at(clock_at(max(cuts.0, cuts.1))))
    periods = ["until={early}", "from={early}&until={late}", "from={late}"]

    var all = List<Line>()
    for advertiser in ["acme", "rival"] {
      (reader, account) = (client("advertiser", advertiser), "/advertisers/{advertiser}")
      lines = all_pages(reader, "{account}/spots?limit=1000")
      booked = List
        .filled_by(spots.size, index => index)
        .filter(index => spots[index].commercial.advertiser() == advertiser)
      expect lines.map(line => line.id)
        == booked.sorted_by(index => spots[index].start).map(index => "s{index}")
      expect_totals_of(lines, reader.get("{account}/totals"))

      var in_periods = List<Line>()
      for period in periods {
        in_period = all_pages(reader, "{account}/spots?{period}&limit={limit}")
        expect_totals_of(in_period, reader.get("{account}/totals?{period}"))
        in_periods += in_period
      }

      expect in_periods == lines
      all += lines
    }

    all.sort_by(line => (line.start, line.id[..]))
    expect periods.flat_map(period => all_pages(admin(), "/owed?{period}&limit={limit}"))
      == all.filter(line => line.outcome != "whole" and line.outcome != "pending")

    planned =
      periods.flat_map(period => all_pages(admin(), "/plan?{period}&limit={limit}", "items"))
    expect planned.filter(line => line.id != "p").map(line => (line.id, line.aired))
      == all.map(line => (line.id, line.aired))

    // An item aired from the first to the last of the airings that name it, and a spot has just
    // one.
    airings = [(at("00:00:00"), early), (early, late), (late, at("23:00:00"))].flat_map(
      ((from, until)) => airings_in(aired_between(from, until))
    )
    for line in planned {
      own = airings.filter(airing => airing.item == line.id)
      expect own.size <= 1 or line.id == "p"
      expect own.first()?.start == line.aired?.start
      expect own.last().map(last => last.end())
        == line.aired.map(aired => aired.start + 40ms * aired.frames)
    }

    for index in 1..airings.size { expect airings[index - 1].end() <= airings[index].start }
  })
}
