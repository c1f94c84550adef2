// That advertisers learn nothing about each other, and that none can crowd the others out.
import tasks
import server/access_test { Customer }
import server/request_search
import server/scenarios { anonymous, as_user }
import server/two_worlds
import /src/main { admin, client, key_for, with_server }
import ./helpers/evenings { air_a_wrecked_evening }
import ./helpers/mornings { air_a_drawn_morning, DrawnPlay, DrawnSpot, SmallPage, Step }
import ./helpers/replies { aired_since, column }
import ./helpers/requests { at, bill, Item, open_spot, played, report, schedule, spot, switch }

with scenarios

test "an advertiser can't tell that a rival has booked anything" {
  set_time_limit(5m)
  two_worlds.run(with_server, worlds => {
    backup = air_a_wrecked_evening()
    (acme, rival) = (client("advertiser", "acme"), client("advertiser", "rival"))

    // They're planned among acme's, and are whole, missed and pending.
    expect report(backup, played("21:00:00", "21:00:30", "rival-ad")).status() == 204
    secret = [
      spot("r1", "18:59:30", "rival"),
      spot("r2", "20:00:00", "rival"),
      spot("r3", "21:00:00", "rival"),
      spot("r4", "19:00:00", "rival", day: 2).in_place_of("r2"),
    ]

    _ = worlds.secretly(owner: rival, outsiders: [acme, backup, anonymous()], () => {
      _ = schedule(admin(), secret)
      bill(admin(), at("23:00:00"), "rival")
    })

    _ = bill(admin(), at("22:00:00"))
    worlds.also_get([
      "/advertisers/acme/statements",
      "/advertisers/acme/statements/1",
      "/advertisers/rival/statements",
      "/advertisers/rival/statements/1",
      "/advertisers/acme/totals",
      "/advertisers/acme/spots",
      "/advertisers/acme/spots?limit=1",
      "/advertisers/rival/totals",
      "/advertisers/rival/spots",
    ])
  })
}

test "a rival's spots make no difference to an advertiser's replies" (
  spots: [DrawnSpot; 7],
  plays: [DrawnPlay; 8],
  failover: Step,
  limit: SmallPage,
) {
  set_time_limit(2m)
  with_server(() => {
    air_a_drawn_morning(spots, plays, failover)
    acme = client("advertiser", "acme")
    paths = ["totals", "spots", "spots?limit={limit}"].map(end => "/advertisers/acme/{end}")
    before = paths.map(path => acme.get(path).body)
    for index, drawn in spots {
      if drawn.commercial is :rival_long { expect admin().delete("/plan/s{index}").status() == 204 }
    }

    expect paths.map(path => acme.get(path).body) == before
  })
}

test "a cursor from another list doesn't lead to a rival's spots" {
  with_server(() => {
    items = ["abc", "acme", "acme-2"].flat_map(name => {
      [spot("{name}-a", "19:00:00", name), spot("{name}-b", "20:00:00", name)]
    })

    expect schedule(admin(), items).status() == 204

    acme = client("advertiser", "acme")
    for list in ["/advertisers/abc/spots", "/advertisers/acme-2/spots", "/plan"] {
      cursor = admin().get("{list}?limit=1").text_at("next")
      expect column(acme.get("/advertisers/acme/spots?cursor={cursor}"), "id")
        == ["acme-a", "acme-b"]
    }
  })
}

test "an advertiser may have eight calls open, and the channel's own callers many more" {
  with_server(() => {
    for (role, method, path, served) in [
      ("advertiser", "GET", "/advertisers/acme/totals", 8),
      ("advertiser", "GET", "/advertisers/acme/spots", 8),
      ("staff", "GET", "/advertisers/acme/totals", 40),
      ("machine", "POST", "/events", 40),
    ] {
      // A report takes no time in a scene, so a slow body keeps each call open.
      slow = client(role, "acme").with_slow_body(10s)
      statuses = tasks.map_index(40, _ => slow.call(method, path, `{"events":[]}`).status())
      expect statuses.count(status => status < 300) == served
      expect statuses.count(status => status == 429) == 40 - served
    }
  })
}

// A customer is an advertiser. The next two tests find each route by themselves.
fn set_up_customer(name: Str) -> Customer {
  (scheduler, machine) = (client("scheduler", "sam"), client("machine", "main"))

  // The totals have no text of the customer's, so a leak of them is known by this spot's length.
  length = 12_345_678 + name.bytes.sum(byte => Int(byte))
  for_a_month =
    spot("{name}-3", "08:00:00", name).with_hours(at("18:00:00"), at("22:00:00") + 24h * 31)
  telltale = Item { ..for_a_month, content: "{name}-long", frames: length }
  _ = schedule(scheduler, [
    spot("{name}-1", "08:00:00", name),
    spot("{name}-2", "19:00:00", name, day: 2).in_place_of("{name}-1"),
    telltale,
  ])
  minute = (name.bytes.sum(byte => Int(byte)) % 60).zero_pad(2)  // so that their starts differ
  ad = played("08:{minute}:00", "08:{minute}:20", "{name}-ad")
  _ = report(machine, ad + [switch("07:00:00", "main")])
  _ = aired_since("00:00:00")

  // This one is whole, so the statement has a line.
  paid = Item {
    ..open_spot("{name}-4", at("08:00:00"), name).priced(length),
    content: "{name}-paid",
  }

  _ = schedule(scheduler, [paid])
  _ = report(machine, played("08:{minute}:25", "08:{minute}:55", "{name}-paid"))
  expect bill(scheduler, at("09:00:00"), name).int_at("total") == length

  spare = admin().post("/keys", key_for("advertiser", name))
  revoke_spare = admin().new_request("DELETE", "/keys/{spare.text_at("id")}", "")
  Customer {
    people: [client("advertiser", name)],
    staff: [admin(), scheduler, machine],
    staff_only: [
      "/keys/*",
      "/plan/*",
      "/events",
      "/aired",
      "/owed",
      "POST /advertisers/:advertiser/statements",
    ],
    refused: [(scheduler, "/keys/*"), (machine, "/* except /events /healthz")],
    leavers: [(as_user("{name}-spare").with_login(spare), revoke_spare)],
  }
}

test "each route keeps advertisers apart" {
  set_time_limit(5m)
  access_test.run(with_server, set_up_customer)
}

test "no sequence of requests breaks a rule" (seed: request_search.Seed) {
  request_search.run(with_server, seed, set_up_customer)
}
