// What's shown on either side of a spot, and to whom.
import server/scenarios { move_clock }
import /src/main { admin, client, with_server }
import ./helpers/evenings { air_an_evening }
import ./helpers/mornings { air_a_drawn_morning, DrawnPlay, DrawnSpot, SmallPage, Step }
import ./helpers/replies { Airing, all_airings, column, items_aired, read_pages, Sides, sides_in }
import ./helpers/requests { at, Item, played, program, report, schedule, spot, started, switch }

with scenarios

fn news_spot_and_film() -> List<Item> {
  [program("news", "19:30:00", 45_000), spot("a", "20:00:00"), program("film", "20:00:30", 90_000)]
}

test "a spot shows what aired on either side of it, whatever the period" {
  with_server(() => {
    programs = played("19:30:00", "20:00:00", "news") + played("20:00:30", "21:00:30", "film")
    air_an_evening(news_spot_and_film(), programs + played("20:00:00", "20:00:30"))
    for reader in [client("advertiser", "acme"), client("staff", "sue")] {
      for query in ["limit=9", "from={at("20:00:00")}&until={at("20:00:01")}"] {
        expect sides_in(reader, "/advertisers/acme/spots?{query}")
          == ["news 19:30:00.000 45000, a, film 20:00:30.000 90000"]
      }
    }

    expect admin().get("/advertisers/acme/spots").json_at("spots.0.preceded_by")
      == `{"content":"news","start":"2027-03-01T19:30:00.000Z","frames":45000}`
  })
}

test "a neighbor may be 125 frames from a spot, and no more" {
  (news_end, film_start, expected) = each(
    ("19:59:55", "20:00:35.040", "news 19:30:00.000 44875, a, -"),
    ("19:59:54.960", "20:00:35", "-, a, film 20:00:35.000 89125"),
  )
  with_server(() => {
    programs = played("19:30:00", news_end, "news") + played(film_start, "21:00:00", "film")
    air_an_evening(news_spot_and_film(), programs + played("20:00:00", "20:00:30"))
    expect sides_in(client("advertiser", "acme")) == [expected]
  })
}

test "spots that touch show each other across pages, and a missed one shows nothing" {
  with_server(() => {
    items = news_spot_and_film() + [spot("b", "20:00:30"), spot("c", "21:00:00")]
    air_an_evening(items, played("20:00:00", "20:00:30") + played("20:00:30", "20:01:00"))
    expect sides_in(client("advertiser", "acme"))
      == ["-, a, acme-ad 20:00:30.000 750", "acme-ad 20:00:00.000 750, b, -", "-, c, -"]

    missed = admin().get("/owed")
    expect column(missed, "outcome") == ["missed"]
    expect not missed.contains("preceded_by") and not missed.contains("followed_by")
  })
}

test "a clipped spot is followed by what cut it off" {
  with_server(() => {
    air_an_evening(
      news_spot_and_film(),
      played("19:30:00", "20:00:00", "news") + played("20:00:00", "20:00:30"),
    )
    takeover = played("20:00:00", "21:00:00", "film") + [switch("20:00:12", "backup")]
    expect report(client("machine", "backup"), takeover).status() == 204
    for (reader, path) in [
      (client("staff", "sue"), "/owed?limit=1"),
      (client("advertiser", "acme"), "/advertisers/acme/spots?limit=1"),
    ] {
      page = reader.get(path)
      expect column(page, "outcome") == ["clipped"] and page.int_at("spots.0.aired.frames") == 300
      expect sides_in(reader, path) == ["news 19:30:00.000 45000, a, film 20:00:12.000 89700"]
    }
  })
}

test "what's played off the air is no neighbor, until a late switch puts it on" {
  with_server(() => {
    air_an_evening(news_spot_and_film(), played("20:00:00", "20:00:30"))
    (acme, backup) = (client("advertiser", "acme"), client("machine", "backup"))
    programs = played("19:30:00", "20:00:00", "news") + played("20:00:30", "21:00:30", "film")
    expect report(backup, programs).status() == 204
    expect sides_in(acme) == ["-, a, -"]

    expect report(backup, [switch("20:00:31", "backup")]).status() == 204
    expect sides_in(acme) == ["-, a, film 20:00:31.000 89975"]
    expect column(acme.get("/advertisers/acme/spots"), "outcome") == ["whole"]
  })
}

test "a neighbor may be one part of a program, or unplanned" {
  with_server(() => {
    news = played("19:30:00", "19:45:00", "news") + played("19:48:00", "20:00:00", "news")
    cut_off = played("20:00:00", "20:00:12") + played("20:00:12", "20:00:22", "slate")
    air_an_evening(news_spot_and_film(), news + cut_off)
    expect sides_in(client("staff", "sue"), "/owed?limit=1")
      == ["news 19:48:00.000 18000, a, slate 20:00:12.000 250"]
  })
}

test "a neighbor that's still playing has its frames so far" {
  with_server(() => {
    film = started("20:00:30", "film")
    air_an_evening(news_spot_and_film(), played("20:00:00", "20:00:30") + [film])
    for (clock, frames) in [("23:30:30", 315_000), ("23:31:30", 316_500)] {
      move_clock(at(clock) - Clock.now())
      expect sides_in(admin(), "/advertisers/acme/spots?limit=9")
        == ["-, a, film 20:00:30.000 {frames}"]
    }
  })
}

test "only staff see a rival's commercial beside a spot, whether or not it's booked" {
  with_server(() => {
    // The programs are within 125 frames of the spot, but the rival's commercial comes between.
    events = played("19:30:00", "19:59:58", "news")
      + played("19:59:58", "20:00:00", "rival-ad")
      + played("20:00:00", "20:00:30")
      + played("20:00:30", "20:00:32", "rival-ad")
      + played("20:00:32", "21:00:00", "film")
    air_an_evening(news_spot_and_film(), events)
    (acme, staff) = (client("advertiser", "acme"), client("staff", "sue"))
    for is_booked in [false, true] {
      if is_booked {
        expect schedule(admin(), [spot("r", "20:00:30", "rival")]).status() == 204
      }

      expect sides_in(acme) == ["-, a, -"]
      expect sides_in(staff) == ["rival-ad 19:59:58.000 50, a, rival-ad 20:00:30.000 50"]
    }
  })
}

test "an advertiser sees an unplanned airing of a program, or of their own commercial" {
  with_server(() => {
    news = played("19:30:00", "19:35:00", "news") + played("19:59:00", "20:00:00", "news")
    copies = played("20:00:00", "20:00:30") + played("20:00:30", "20:01:00")
    air_an_evening(news_spot_and_film(), news + copies)
    expect items_aired() == ["news", "unplanned", "a", "unplanned"]
    expect sides_in(client("advertiser", "acme"))
      == ["news 19:59:00.000 1500, a, acme-ad 20:00:30.000 750"]
  })
}

test "a spot's neighbors are next to it in /aired, less those that its reader may not see" (
  spots: [DrawnSpot; 7],
  plays: [DrawnPlay; 8],
  failover: Step,
  limit: SmallPage,
) {
  set_time_limit(2m)
  with_server(() => {
    air_a_drawn_morning(spots, plays, failover)
    aired = all_airings().map(airing => Airing { ..airing, item: none })
    owners = items_aired()
    for (role, name, path) in [
      ("staff", "sue", "/owed"),
      ("staff", "sue", "/advertisers/acme/spots"),
      ("advertiser", "acme", "/advertisers/acme/spots"),
      ("advertiser", "rival", "/advertisers/rival/spots"),
    ] {
      booked = spots.map(drawn => drawn.commercial).filter(one => one.advertiser() == name)
      visible = aired.filter(airing => {
        role == "staff" or airing.content == "news" or booked.any(one => one.name == airing.content)
      })

      // A step is longer than 125 frames, so neighbors touch.
      for line in read_pages<Sides>(client(role, name), "{path}?limit={limit}", "spots") {
        own = owners.find(line.id).map(index => copy aired[index])
        expect line.preceded_by == visible.first_where(airing => own?.start == airing.end())
        expect line.followed_by == visible.first_where(airing => own?.end() == airing.start)
      }
    }
  })
}
