// These tests run the real server on a simulated network, disk and clock. Each begins on
// 2027-03-01, just after 09:00 UTC.
import json { Json }
import tasks
import server/access_test { Customer }
import server/request_search
import server/scenarios { Reply, TestClient, anonymous, as_user, kill, move_clock, start }
import server/two_worlds

const admin_token = "a-long-token-for-tests"

pub fn with_server(scene: fn()) {
  scenarios.run(main, settings: ["ADMIN_TOKENS=root:{admin_token}", "FRAME_RATE=25"], scene)
}

pub fn admin() -> TestClient {
  as_user("root").with_header("authorization", "Bearer {admin_token}")
}

pub fn key_for(role: Str, name: Str) -> Text {
  json.object().put("role", role).put("name", name).finish()
}

pub fn client(role: Str, name: Str) -> TestClient {
  as_user(name).with_login(admin().post("/keys", key_for(role, name)))
}

// A time of day, such as "20:00:00", on the day that the tests begin.
fn at(clock: Str) -> Text { "2027-03-01T{clock}Z" }

// A spot of 30 seconds, for the commercial "NAME-ad", that was bought for 18:00 to 22:00.
fn spot(id: Str, clock: Str, advertiser: Str = "acme") -> Text {
  booking = json.object()
    .put("advertiser", advertiser)
    .put("from", at("18:00:00"))
    .put("until", at("22:00:00"))
  json.object()
    .put("id", id)
    .put("content", "{advertiser}-ad")
    .put("start", at(clock))
    .put("frames", 750)
    .object("booking", booking)
    .finish()
}

fn schedule(scheduler: TestClient, items: [Text]) -> Reply {
  scheduler.post("/plan", `{"items":[` + items.join(",") + "]}")
}

fn event(kind: Str, clock: Str, content: Str = "acme-ad") -> Text {
  json.object().put("type", kind).put("at", at(clock)).put("content", content).finish()
}

fn switch(clock: Str, to: Str) -> Text {
  json.object().put("type", "switched").put("at", at(clock)).put("to", to).finish()
}

fn report(machine: TestClient, events: [Text]) -> Reply {
  machine.post("/events", `{"events":[` + events.join(",") + "]}")
}

fn played(from: Str, until: Str, content: Str = "acme-ad") -> List<Text> {
  [event("started", from, content), event("stopped", until, content)]
}

fn aired_since(clock: Str) -> Reply {
  admin().get("/aired?from={at(clock)}&until={at("23:59:59")}")
}

// A match overruns by 40 minutes. Of acme's spots, that leaves one whole, one clipped by a switch,
// one played off the air and one pushed past its hours. A rival's runs whole, and so does a promo
// that nobody planned. It ends at 23:00, and returns the machine that's on the air.
fn air_a_wrecked_evening() -> TestClient {
  match_item = `{"id":"final","content":"match","start":"2027-03-01T17:00:00Z","frames":180000}`
  spots = [
    spot("a", "19:00:00"),
    spot("r", "19:00:30", "rival"),
    spot("b", "20:00:00"),
    spot("c", "21:00:00"),
    spot("d", "21:50:00"),
  ]

  expect schedule(client("scheduler", "sam"), spots + [match_item]).status() == 204
  move_clock(14h)

  (primary, backup) = (client("machine", "main"), client("machine", "backup"))
  for events in [
    [switch("16:00:00", "main")],
    played("17:00:00", "19:40:00", "match"),
    played("19:40:00", "19:40:30"),
    played("19:40:30", "19:41:00", "rival-ad"),
    played("20:20:00", "20:20:30"),
    played("21:20:00", "21:20:30"),
  ] {
    expect report(primary, events).status() == 204
  }

  late = played("22:10:00", "22:10:30") + played("22:10:30", "22:11:00", "promo")
  expect report(backup, late + [switch("20:20:12", "backup")]).status() == 204
  backup
}

// One field of each spot in a reply.
fn column(reply: Reply, field: Str) -> List<Text> {
  List.filled_by(reply.int_at("spots.size"), index => reply.text_at("spots.{index}.{field}"))
}

// A spot on the next evening, in place of `original`.
fn replacement(id: Str, original: Str, advertiser: Str = "acme") -> Text {
  spot(id, "19:00:00", advertiser)
    .replace("03-01", "03-02")
    .replace(`"from"`, `"replaces":` + json.quote(original) + `,"from"`)
}

// A spot whose hours began an hour before the tests do, and last a week.
fn open_spot(id: Str, planned: Str) -> Text {
  spot(id, "00:00:00")
    .replace(at("18:00:00"), at("08:00:00"))
    .replace("03-01T22", "03-08T22")
    .replace(at("00:00:00"), planned)
}

data NeighborLine is Json { content: Text, start: Moment, frames: Int }
data Sides is Json { id: Text, preceded_by: NeighborLine?, followed_by: NeighborLine? }

// Such as "news 19:30:00.000 45000".
fn NeighborLine.summary(self) -> Text {
  clock = "{@start}".trim_prefix("2027-03-01T").trim_suffix("Z")
  "{@content} {clock} {@frames}"
}

fn priced(item: Str, price: Str) -> Text { item.replace(`"from"`, `"price":` + price + `,"from"`) }

fn bill(caller: TestClient, until: Str, advertiser: Str = "acme") -> Reply {
  caller.post("/advertisers/{advertiser}/statements", json.object().put("until", until).finish())
}

data BillLine is Json { kind: Text, purchase: Text, spot: Text, aired_at: Moment, amount: Int }

// Its time is written as a day and a minute, as in "charge a a2 1 19:00 50000".
fn BillLine.summary(self) -> Text {
  time = "{@aired_at}".trim_prefix("2027-03-0").trim_suffix(":00.000Z").replace("T", " ")
  "{@kind} {@purchase} {@spot} {time} {@amount}"
}

// Drawn times are in steps of 15 seconds from 08:00, so that many of them tie.
type Step = Int where 0 <= it <= 15
type Commercial = acme_long | acme_short | rival_long
type SmallPage = Int where 1 <= it <= 3

// If a spot's hours don't close, they last until the evening.
data DrawnSpot { commercial: Commercial, start: Step, opens: Step, closes: Step? }
data DrawnPlay { commercial: Commercial?, is_cut_short: Bool, is_stop_lost: Bool }

fn clock_at(step: Int) -> Text { "08:{(step / 4).zero_pad(2)}:{(step % 4 * 15).zero_pad(2)}" }

fn Commercial.advertiser(self) -> Str {
  if self is :rival_long { "rival" } else { "acme" }
}

fn Commercial.steps(self) -> Int {
  if self is :acme_short { 1 } else { 2 }
}

fn DrawnSpot.json(self, id: Str) -> Text {
  until = @closes.map(width => clock_at(@opens + width + 2)) else "22:00:00"
  booking = json.object()
    .put("advertiser", @commercial.advertiser())
    .put("from", at(clock_at(@opens)))
    .put("until", at(until))
  json.object()
    .put("id", id)
    .put("content", @commercial.name)
    .put("start", at(clock_at(@start)))
    .put("frames", 375 * @commercial.steps())
    .object("booking", booking)
    .finish()
}

// Plans the spots as s0, s1 and so on, after a bulletin that overruns whenever it's played.
fn air_a_drawn_morning(spots: [DrawnSpot], plays: [DrawnPlay], failover: Step) {
  bulletin = `{"id":"p","content":"news","start":"2027-03-01T08:00:00Z","frames":375}`
  items = List.filled_by(spots.size, index => spots[index].json("s{index}"))
  expect schedule(admin(), items + [bulletin]).status() == 204

  // The backup has nothing to show, and is left on the air so that no play is still going.
  var events: List<Text> = [
    switch("07:00:00", "main"),
    switch(clock_at(failover), "backup"),
    switch(clock_at(failover + 1), "main"),
    switch("08:20:00", "backup"),
  ]
  var step = 0
  for play in plays {
    content = play.commercial?.name else "news"
    events.push(event("started", clock_at(step), content))
    step += if play.is_cut_short { 1 } else { play.commercial?.steps() else 3 }
    if not play.is_stop_lost { events.push(event("stopped", clock_at(step), content)) }
  }

  expect report(client("machine", "main"), events).status() == 204
}

test "an advertiser can't tell that a rival has booked anything" with scenarios {
  set_time_limit(5m)
  two_worlds.run(with_server, worlds => {
    backup = air_a_wrecked_evening()
    (acme, rival) = (client("advertiser", "acme"), client("advertiser", "rival"))

    // They're planned among acme's, and are whole, missed and pending.
    expect report(backup, played("21:00:00", "21:00:30", "rival-ad")).status() == 204
    secret = [
      spot("r1", "18:59:30", "rival"),
      spot("r2", "20:00:00", "rival"),
      spot("r3", "21:00:00", "rival"),
      replacement("r4", "r2", "rival"),
    ]

    _ = worlds.secretly(owner: rival, outsiders: [acme, backup, anonymous()], () => {
      _ = schedule(admin(), secret)
      bill(admin(), at("23:00:00"), "rival")
    })

    _ = bill(admin(), at("22:00:00"))
    worlds.also_get([
      "/advertisers/acme/statements",
      "/advertisers/acme/statements/1",
      "/advertisers/rival/statements",
      "/advertisers/rival/statements/1",
      "/advertisers/acme/totals",
      "/advertisers/acme/spots",
      "/advertisers/acme/spots?limit=1",
      "/advertisers/rival/totals",
      "/advertisers/rival/spots",
    ])
  })
}

test "a rival's spots make no difference to an advertiser's replies" (
  spots: [DrawnSpot; 7],
  plays: [DrawnPlay; 8],
  failover: Step,
  limit: SmallPage,
) with scenarios {
  set_time_limit(2m)
  with_server(() => {
    air_a_drawn_morning(spots, plays, failover)
    acme = client("advertiser", "acme")
    paths = ["totals", "spots", "spots?limit={limit}"].map(end => "/advertisers/acme/{end}")
    before = paths.map(path => acme.get(path).body)
    for index, drawn in spots {
      if drawn.commercial is :rival_long { expect admin().delete("/plan/s{index}").status() == 204 }
    }

    expect paths.map(path => acme.get(path).body) == before
  })
}

test "a cursor from another list doesn't lead to a rival's spots" with scenarios {
  with_server(() => {
    items = ["abc", "acme", "acme-2"].flat_map(name => {
      [spot("{name}-a", "19:00:00", name), spot("{name}-b", "20:00:00", name)]
    })

    expect schedule(admin(), items).status() == 204

    acme = client("advertiser", "acme")
    for list in ["/advertisers/abc/spots", "/advertisers/acme-2/spots", "/plan"] {
      cursor = admin().get("{list}?limit=1").text_at("next")
      expect column(acme.get("/advertisers/acme/spots?cursor={cursor}"), "id")
        == ["acme-a", "acme-b"]
    }
  })
}

test "an advertiser may have eight calls open, and the channel's own callers many more"
    with scenarios {
  with_server(() => {
    for (role, method, path, served) in [
      ("advertiser", "GET", "/advertisers/acme/totals", 8),
      ("advertiser", "GET", "/advertisers/acme/spots", 8),
      ("staff", "GET", "/advertisers/acme/totals", 40),
      ("machine", "POST", "/events", 40),
    ] {
      // A report takes no time in a scene, so a slow body keeps each call open.
      slow = client(role, "acme").with_slow_body(10s)
      statuses = tasks.map_index(40, _ => slow.call(method, path, `{"events":[]}`).status())
      expect statuses.count(status => status < 300) == served
      expect statuses.count(status => status == 429) == 40 - served
    }
  })
}

// A customer is an advertiser. The next two tests find each route by themselves.
fn set_up_customer(name: Str) -> Customer {
  (scheduler, machine) = (client("scheduler", "sam"), client("machine", "main"))

  // The totals have no text of the customer's, so a leak of them is known by this spot's length.
  length = 12_345_678 + name.bytes.sum(byte => Int(byte))
  telltale = spot("{name}-3", "08:00:00", name)
    .replace("-ad", "-long")
    .replace("750", "{length}")
    .replace("03-01T22", "04-01T22")
  _ = schedule(scheduler, [
    spot("{name}-1", "08:00:00", name),
    replacement("{name}-2", "{name}-1", name),
    telltale,
  ])
  minute = (name.bytes.sum(byte => Int(byte)) % 60).zero_pad(2)  // so that their starts differ
  ad = played("08:{minute}:00", "08:{minute}:20", "{name}-ad")
  _ = report(machine, ad + [switch("07:00:00", "main")])
  _ = aired_since("00:00:00")

  // This one is whole, so the statement has a line.
  paid = priced(open_spot("{name}-4", at("08:00:00")), "{length}")
    .replace("acme-ad", "{name}-paid")
    .replace("acme", name)
  _ = schedule(scheduler, [paid])
  _ = report(machine, played("08:{minute}:25", "08:{minute}:55", "{name}-paid"))
  expect bill(scheduler, at("09:00:00"), name).int_at("total") == length

  spare = admin().post("/keys", key_for("advertiser", name))
  revoke_spare = admin().new_request("DELETE", "/keys/{spare.text_at("id")}", "")
  Customer {
    people: [client("advertiser", name)],
    staff: [admin(), scheduler, machine],
    staff_only: [
      "/keys/*",
      "/plan/*",
      "/events",
      "/aired",
      "/owed",
      "POST /advertisers/:advertiser/statements",
    ],
    refused: [(scheduler, "/keys/*"), (machine, "/* except /events /healthz")],
    leavers: [(as_user("{name}-spare").with_login(spare), revoke_spare)],
  }
}

test "each route keeps advertisers apart" with scenarios {
  set_time_limit(5m)
  access_test.run(with_server, set_up_customer)
}

test "no sequence of requests breaks a rule" (seed: request_search.Seed) with scenarios {
  request_search.run(with_server, seed, set_up_customer)
}
