// These tests run the real server on a simulated network, disk and clock. Each begins on
// 2027-03-01, just after 09:00 UTC.
import json { Json }
import tasks
import server/access_test { Customer }
import server/request_search
import server/scenarios { Reply, TestClient, anonymous, as_user, kill, move_clock, start }
import server/two_worlds

const admin_token = "a-long-token-for-tests"

pub fn with_server(scene: fn()) {
  scenarios.run(main, settings: ["ADMIN_TOKENS=root:{admin_token}", "FRAME_RATE=25"], scene)
}

pub fn admin() -> TestClient {
  as_user("root").with_header("authorization", "Bearer {admin_token}")
}

pub fn key_for(role: Str, name: Str) -> Text {
  json.object().put("role", role).put("name", name).finish()
}

pub fn client(role: Str, name: Str) -> TestClient {
  as_user(name).with_login(admin().post("/keys", key_for(role, name)))
}

// A time of day, such as "20:00:00", on the day that the tests begin.
fn at(clock: Str) -> Text { "2027-03-01T{clock}Z" }

// A spot of 30 seconds, for the commercial "NAME-ad", that was bought for 18:00 to 22:00.
fn spot(id: Str, clock: Str, advertiser: Str = "acme") -> Text {
  booking = json.object()
    .put("advertiser", advertiser)
    .put("from", at("18:00:00"))
    .put("until", at("22:00:00"))
  json.object()
    .put("id", id)
    .put("content", "{advertiser}-ad")
    .put("start", at(clock))
    .put("frames", 750)
    .object("booking", booking)
    .finish()
}

fn schedule(scheduler: TestClient, items: [Text]) -> Reply {
  scheduler.post("/plan", `{"items":[` + items.join(",") + "]}")
}

fn event(kind: Str, clock: Str, content: Str = "acme-ad") -> Text {
  json.object().put("type", kind).put("at", at(clock)).put("content", content).finish()
}

fn switch(clock: Str, to: Str) -> Text {
  json.object().put("type", "switched").put("at", at(clock)).put("to", to).finish()
}

fn report(machine: TestClient, events: [Text]) -> Reply {
  machine.post("/events", `{"events":[` + events.join(",") + "]}")
}

fn played(from: Str, until: Str, content: Str = "acme-ad") -> List<Text> {
  [event("started", from, content), event("stopped", until, content)]
}

fn aired_since(clock: Str) -> Reply {
  admin().get("/aired?from={at(clock)}&until={at("23:59:59")}")
}

// A match overruns by 40 minutes. Of acme's spots, that leaves one whole, one clipped by a switch,
// one played off the air and one pushed past its hours. A rival's runs whole, and so does a promo
// that nobody planned. It ends at 23:00, and returns the machine that's on the air.
fn air_a_wrecked_evening() -> TestClient {
  match_item = `{"id":"final","content":"match","start":"2027-03-01T17:00:00Z","frames":180000}`
  spots = [
    spot("a", "19:00:00"),
    spot("r", "19:00:30", "rival"),
    spot("b", "20:00:00"),
    spot("c", "21:00:00"),
    spot("d", "21:50:00"),
  ]

  expect schedule(client("scheduler", "sam"), spots + [match_item]).status() == 204
  move_clock(14h)

  (primary, backup) = (client("machine", "main"), client("machine", "backup"))
  for events in [
    [switch("16:00:00", "main")],
    played("17:00:00", "19:40:00", "match"),
    played("19:40:00", "19:40:30"),
    played("19:40:30", "19:41:00", "rival-ad"),
    played("20:20:00", "20:20:30"),
    played("21:20:00", "21:20:30"),
  ] {
    expect report(primary, events).status() == 204
  }

  late = played("22:10:00", "22:10:30") + played("22:10:30", "22:11:00", "promo")
  expect report(backup, late + [switch("20:20:12", "backup")]).status() == 204
  backup
}

// One field of each spot in a reply.
fn column(reply: Reply, field: Str) -> List<Text> {
  List.filled_by(reply.int_at("spots.size"), index => reply.text_at("spots.{index}.{field}"))
}

// A spot on the next evening, in place of `original`.
fn replacement(id: Str, original: Str, advertiser: Str = "acme") -> Text {
  spot(id, "19:00:00", advertiser)
    .replace("03-01", "03-02")
    .replace(`"from"`, `"replaces":` + json.quote(original) + `,"from"`)
}

test "an owed spot names its replacement, which is owed in turn if it fails" with scenarios {
  with_server(() => {
    _ = air_a_wrecked_evening()
    expect schedule(admin(), [replacement("b2", "b")]).status() == 204
    expect admin().get("/owed").text_at("spots.0.replaced_by") == "b2"
    move_clock(24h)
    expect column(admin().get("/owed"), "id") == ["b", "c", "d", "b2"]
  })
}

// Plans the items, and at 23:00 has main report the events. It's on the air from 16:00.
fn air_an_evening(items: [Text], take events: List<Text>) {
  expect schedule(admin(), items).status() == 204
  move_clock(14h)
  expect report(client("machine", "main"), events + [switch("16:00:00", "main")]).status() == 204
}

// A spot whose hours began an hour before the tests do, and last a week.
fn open_spot(id: Str, planned: Str) -> Text {
  spot(id, "00:00:00")
    .replace(at("18:00:00"), at("08:00:00"))
    .replace("03-01T22", "03-08T22")
    .replace(at("00:00:00"), planned)
}

fn owed() -> List<Text> { column(admin().get("/owed"), "id") }

data NeighborLine is Json { content: Text, start: Moment, frames: Int }
data Sides is Json { id: Text, preceded_by: NeighborLine?, followed_by: NeighborLine? }

// Such as "news 19:30:00.000 45000".
fn NeighborLine.summary(self) -> Text {
  clock = "{@start}".trim_prefix("2027-03-01T").trim_suffix("Z")
  "{@content} {clock} {@frames}"
}

fn priced(item: Str, price: Str) -> Text { item.replace(`"from"`, `"price":` + price + `,"from"`) }

// Moves an item or an event from the first day to another in March.
fn on_day(day: Int, text: Str) -> Text { text.replace("03-01", "03-{day.zero_pad(2)}") }

fn in_place_of(original: Str, item: Str) -> Text {
  item.replace(`"from"`, `"replaces":` + json.quote(original) + `,"from"`)
}

// Has main report a complete copy of acme's commercial, which began on a minute such as "20:00".
fn run_copy(day: Int, minute: Str) {
  events = played("{minute}:00", "{minute}:30").map(text => on_day(day, text))
  expect report(client("machine", "main"), events).status() == 204
}

fn to_book() -> List<Text> { column(admin().get("/owed?to_book=true"), "id") }

// Each spot in a list, with its purchase and the state of that.
fn purchases_in(path: Str) -> List<Text> {
  all_pages(admin(), path).map(line => "{line.id} {line.purchase} {line.purchase_state}")
}

// Three spots run on time, but b for only 300 frames. It ends at 23:00 on the next day.
fn air_a_priced_evening() {
  air_an_evening(
    [
      priced(spot("a", "19:00:00"), "50000"),
      priced(spot("b", "20:00:00"), "30000"),
      spot("c", "21:00:00"),
    ],
    played("19:00:00", "19:00:30")
      + played("20:00:00", "20:00:12")
      + played("21:00:00", "21:00:30"),
  )
  move_clock(24h)
}

test "a purchase is left to book until one of its spots is pending or whole" with scenarios {
  with_server(() => {
    air_a_priced_evening()
    expect purchases_in("/owed?limit=1") == ["b b owed"] and to_book() == ["b"]
    expect schedule(admin(), [on_day(2, in_place_of("b", spot("b2", "20:00:00")))]).status() == 204
    expect to_book() == ["b2"]
    expect schedule(admin(), [on_day(3, in_place_of("b2", spot("b3", "20:00:00")))]).status() == 204
    expect purchases_in("/owed?limit=1") == ["b b waiting", "b2 b waiting"] and to_book() == []

    move_clock(24h)
    run_copy(3, "20:00")
    expect to_book() == []
    expect purchases_in("/owed?to_book=false") == ["b b delivered", "b2 b delivered"]
    first_day = "from={at("00:00:00")}&until={on_day(2, at("00:00:00"))}"
    expect purchases_in("/owed?{first_day}") == ["b b delivered"]
    expect purchases_in("/advertisers/acme/spots?limit=1")
      == ["a a delivered", "b b delivered", "c c delivered", "b2 b delivered", "b3 b delivered"]

    for (period, counts) in [
      ("", [5, 3, 3]),
      (first_day[..], [3, 3, 3]),
      ("from=2027-03-02T00:00:00Z", [2, 0, 0]),
    ] {
      totals = admin().get("/advertisers/acme/totals?{period}")
      expect ["booked", "purchases", "purchases_delivered"].map(name => totals.int_at(name))
        == counts
    }

    expect admin().get("/owed?to_book=maybe").status() == 400
  })
}

test "a missed replacement isn't left to book if its original was whole" with scenarios {
  with_server(() => {
    air_an_evening(
      [spot("a", "20:00:00"), on_day(2, in_place_of("a", spot("a2", "20:00:00")))],
      played("20:00:00", "20:00:30"),
    )
    move_clock(24h)
    expect purchases_in("/owed?limit=1") == ["a2 a delivered"] and to_book() == []
  })
}

const statements = "/advertisers/acme/statements"

fn midnight(day: Int) -> Text { on_day(day, at("00:00:00")) }

fn bill(caller: TestClient, until: Str, advertiser: Str = "acme") -> Reply {
  caller.post("/advertisers/{advertiser}/statements", json.object().put("until", until).finish())
}

data BillLine is Json { kind: Text, purchase: Text, spot: Text, aired_at: Moment, amount: Int }

// Its time is written as a day and a minute, as in "charge a a2 1 19:00 50000".
fn BillLine.summary(self) -> Text {
  time = "{@aired_at}".trim_prefix("2027-03-0").trim_suffix(":00.000Z").replace("T", " ")
  "{@kind} {@purchase} {@spot} {time} {@amount}"
}

// Reads one of acme's statements, two lines at a time.
fn lines_on(number: Int) -> List<BillLine> {
  read_pages<BillLine>(admin(), "{statements}/{number}?limit=2", "lines")
}

// Issues acme's next statement, and checks all of it.
fn expect_statement(number: Int, until: Str, total: Int, lines: [Str]) {
  issued = bill(admin(), until)
  expect issued.status() == 201
  expect issued.int_at("number") == number and issued.int_at("total") == total
  expect admin().get(statements).json_at("statements.{number - 1}") == issued.body
  written = lines_on(number).map(line => line.summary())
  expect written.join(", ") == lines.join(", ")
}

test "a statement charges for whole spots, once, and is for its advertiser and staff"
    with scenarios {
  with_server(() => {
    air_a_priced_evening()
    (acme, sue, sam) =
      (client("advertiser", "acme"), client("staff", "sue"), client("scheduler", "sam"))
    expect bill(sam, midnight(3)).status() == 400
    for reader in [acme, sue] { expect bill(reader, midnight(2)).status() == 403 }
    expect bill(sam, midnight(2)).body
      == `{"number":1,"until":"2027-03-02T00:00:00.000Z","total":50000}`
    for until in [midnight(2), midnight(1), "2027-03-02T00:00:00.010Z"] {
      expect bill(sam, until).status() == 409
    }

    for reader in [acme, sue] {
      expect reader.get("{statements}/1").body
        == `{"number":1,"until":"2027-03-02T00:00:00.000Z","total":50000,"lines":[`
          + `{"kind":"charge","purchase":"a","spot":"a","aired_at":"2027-03-01T19:00:00.000Z","amount":50000},`
          + `{"kind":"charge","purchase":"c","spot":"c","aired_at":"2027-03-01T21:00:00.000Z","amount":0}]}`
      expect reader.get(statements).int_at("statements.size") == 1
      for number in ["0", "2", "first"] {
        expect reader.get("{statements}/{number}").status() == 404
      }
    }

    rival = client("advertiser", "rival")
    for end in ["", "/1", "/2"] { expect rival.get("{statements}{end}").status() == 403 }
    expect bill(sam, midnight(2), "rival").int_at("number") == 1
    expect bill(sam, "2027-03-02T01:00:00Z").int_at("number") == 2
    first = acme.get("{statements}?limit=1")
    expect acme.get("{statements}?cursor={first.text_at("next")}").int_at("statements.0.number")
      == 2
  })
}

test "a replacement earns its purchase's price, once until is past its first frame" with scenarios {
  with_server(() => {
    air_a_priced_evening()
    expect_statement(1, midnight(2), 50_000, ["charge a a 1 19:00 50000", "charge c c 1 21:00 0"])
    expect schedule(admin(), [
      on_day(2, in_place_of("b", spot("b2", "20:00:00"))),
      on_day(3, in_place_of("b2", spot("b3", "20:00:00"))),
    ]).status() == 204
    move_clock(24h)
    run_copy(3, "20:00")
    expect_statement(2, "2027-03-03T20:00:00Z", 0, [])
    expect_statement(3, "2027-03-03T20:00:00.040Z", 30_000, ["charge b b3 3 20:00 30000"])
  })
}

// Plans the items, has main run a copy on each of the minutes, and ends at 23:00 on March 4.
fn air_copies(items: [Text], minutes: [Str]) {
  air_an_evening(items, minutes.flat_map(minute => played("{minute}:00", "{minute}:30")))
  move_clock(72h)
}

fn two_priced_spots() -> List<Text> {
  [priced(spot("a", "19:00:00"), "50000"), priced(spot("b", "20:00:00"), "30000")]
}

test "a late switch reverses a charge once, and leaves its statement as it was" with scenarios {
  with_server(() => {
    air_copies([priced(spot("a", "20:00:00"), "50000")], ["20:00"])
    expect_statement(1, midnight(2), 50_000, ["charge a a 1 20:00 50000"])
    first = admin().get("{statements}/1").body

    expect report(client("machine", "backup"), [switch("20:00:12", "backup")]).status() == 204
    expect owed() == ["a"]
    expect_statement(2, midnight(3), -50_000, ["reversal a a 1 20:00 -50000"])
    kill()
    start([])
    expect_statement(3, midnight(4), 0, [])
    expect admin().get("{statements}/1").body == first
  })
}

test "a late report passes an airing's charge to another purchase" with scenarios {
  with_server(() => {
    air_copies(two_priced_spots(), ["19:10"])
    expect_statement(1, midnight(2), 50_000, ["charge a a 1 19:10 50000"])
    run_copy(1, "19:00")
    expect_statement(2, midnight(3), 30_000, [
      "reversal a a 1 19:10 -50000",
      "charge a a 1 19:00 50000",
      "charge b b 1 19:10 30000",
    ])
  })
}

test "a purchase with two whole spots is charged once, for the earlier airing" with scenarios {
  with_server(() => {
    air_copies(
      [priced(spot("a", "20:00:00"), "50000"), in_place_of("a", spot("a2", "21:00:00"))],
      ["21:00"],
    )
    primary = client("machine", "main")
    expect report(primary, [event("started", "20:00:00")]).status() == 204
    expect_statement(1, midnight(2), 50_000, ["charge a a2 1 21:00 50000"])
    expect report(primary, [event("stopped", "20:00:30")]).status() == 204
    expect_statement(2, midnight(3), 0, [
      "reversal a a2 1 21:00 -50000",
      "charge a a 1 20:00 50000",
    ])
  })
}

test "an admin's corrections reach the next statement" with scenarios {
  with_server(() => {
    air_copies(two_priced_spots(), ["19:00", "20:00"])
    expect bill(admin(), midnight(2)).int_at("total") == 80_000
    cheaper = priced(spot("a", "19:00:00"), "45000")
    expect schedule(client("scheduler", "sam"), [cheaper]).status() == 409
    expect schedule(admin(), [cheaper]).status() == 204
      and admin().delete("/plan/b").status() == 204
    expect_statement(2, midnight(3), -35_000, [
      "reversal a a 1 19:00 -50000",
      "charge a a 1 19:00 45000",
      "reversal b b 1 20:00 -30000",
    ])

    expect schedule(admin(), [cheaper.replace(`"acme"`, `"rival"`)]).status() == 204
    expect bill(admin(), midnight(4), "rival").int_at("total") == 45_000
    expect_statement(3, midnight(4), -45_000, ["reversal a a 1 19:00 -45000"])
  })
}

data BillHead is Json { number: Int, until: Moment, total: Int }

// Goes through acme's statements as an accountant would, and returns the charges that stand.
fn audit() -> Map<Text, BillLine> {
  var standing = Map<Text, BillLine>()
  heads = read_pages<BillHead>(admin(), "{statements}?limit=2", "statements")
  for index, head in heads {
    expect head.number == index + 1 and (index == 0 or heads[index - 1].until < head.until)
    lines = lines_on(head.number)
    expect head.total == lines.sum(line => line.amount)
    expect lines == lines.sorted_by(line => (line.purchase[..], line.kind == "charge"))
    before = copy standing
    for line in lines {
      if line.kind == "charge" {
        expect not standing.has(line.purchase) and before.get(line.purchase) != line
        standing[line.purchase] = line
      } else {
        expect standing.swap_remove(line.purchase)
          == BillLine { ..line, kind: "charge", amount: -line.amount }
      }
    }

    expect Set.of(standing.map((_, line) => line.aired_at)).size == standing.size
  }

  standing
}

fn standing_charges() -> List<Text> { audit().map((_, line) => line.summary()).sorted() }

test "statements that are requested at once, during a late report, bill nothing twice"
    with scenarios {
  with_server(() => {
    air_copies(two_priced_spots(), ["19:10"])
    (sam, primary) = (client("scheduler", "sam"), client("machine", "main"))
    statuses = simulate(only: [], () => tasks.map_index(4, i => {
      if i == 0 {
        return report(primary, played("19:00:00", "19:00:30")).status()
      }

      bill(sam, midnight(max(i, 2))).status()
    }))

    // The two for March 2 are both refused if the one for March 3 comes first.
    expect statuses is [204, 201, 409, 201] | [204, 409, 201, 201] | [204, 409, 409, 201]
    expect bill(sam, midnight(4)).int_at("number") == statuses.count(status => status == 201) + 1
    expect standing_charges() == ["charge a a 1 19:00 50000", "charge b b 1 19:10 30000"]
  })
}

test "a statement takes in a correction that was saved while it was being worked out"
    with scenarios {
  (is_report, total) = each((true, 80_000), (false, 45_000))
  with_server(() => {
    air_copies(two_priced_spots(), ["19:10"])
    primary = client("machine", "main")
    seen = simulate(only: [], () => tasks.map_index(2, i => {
      if i == 0 { return bill(admin(), midnight(2)) }
      correction = if is_report {
        report(primary, played("19:00:00", "19:00:30"))
      } else {
        schedule(admin(), [priced(spot("a", "19:00:00"), "45000")])
      }

      expect correction.status() == 204
      admin().get(statements)
    }))

    if seen[1].int_at("statements.size") == 0 { expect seen[0].int_at("total") == total }
  })
}

test "whatever fails, an acknowledged statement is kept and a retry bills nothing twice"
    with scenarios {
  with_server(() => {
    air_copies(two_priced_spots(), ["19:00", "20:00"])
    untils = [at("19:30:00"), at("20:30:00")]
    replies = simulate(() => tasks.map_index(2, i => bill(admin(), untils[i])))
    for reply in replies {
      if reply.end is :status(201) { expect admin().get(statements).body.contains(reply.body) }
    }

    for until in untils { _ = bill(admin(), until) }
    expect standing_charges() == ["charge a a 1 19:00 50000", "charge b b 1 20:00 30000"]
  })
}

test "a statement that's retried with its idempotency key gets the first reply" with scenarios {
  with_server(() => {
    air_copies(two_priced_spots(), ["19:00"])
    caller = admin().with_header("idempotency-key", "march")
    first = bill(caller, midnight(2))
    expect first.status() == 201 and bill(caller, midnight(2)).body == first.body
  })
}

// Drawn times are in steps of 15 seconds from 08:00, so that many of them tie.
type Step = Int where 0 <= it <= 15
type Commercial = acme_long | acme_short | rival_long
type SmallPage = Int where 1 <= it <= 3

// If a spot's hours don't close, they last until the evening.
data DrawnSpot { commercial: Commercial, start: Step, opens: Step, closes: Step? }
data DrawnPlay { commercial: Commercial?, is_cut_short: Bool, is_stop_lost: Bool }

fn clock_at(step: Int) -> Text { "08:{(step / 4).zero_pad(2)}:{(step % 4 * 15).zero_pad(2)}" }

fn Commercial.advertiser(self) -> Str {
  if self is :rival_long { "rival" } else { "acme" }
}

fn Commercial.steps(self) -> Int {
  if self is :acme_short { 1 } else { 2 }
}

fn DrawnSpot.json(self, id: Str) -> Text {
  until = @closes.map(width => clock_at(@opens + width + 2)) else "22:00:00"
  booking = json.object()
    .put("advertiser", @commercial.advertiser())
    .put("from", at(clock_at(@opens)))
    .put("until", at(until))
  json.object()
    .put("id", id)
    .put("content", @commercial.name)
    .put("start", at(clock_at(@start)))
    .put("frames", 375 * @commercial.steps())
    .object("booking", booking)
    .finish()
}

// Plans the spots as s0, s1 and so on, after a bulletin that overruns whenever it's played.
fn air_a_drawn_morning(spots: [DrawnSpot], plays: [DrawnPlay], failover: Step) {
  bulletin = `{"id":"p","content":"news","start":"2027-03-01T08:00:00Z","frames":375}`
  items = List.filled_by(spots.size, index => spots[index].json("s{index}"))
  expect schedule(admin(), items + [bulletin]).status() == 204

  // The backup has nothing to show, and is left on the air so that no play is still going.
  var events: List<Text> = [
    switch("07:00:00", "main"),
    switch(clock_at(failover), "backup"),
    switch(clock_at(failover + 1), "main"),
    switch("08:20:00", "backup"),
  ]
  var step = 0
  for play in plays {
    content = play.commercial?.name else "news"
    events.push(event("started", clock_at(step), content))
    step += if play.is_cut_short { 1 } else { play.commercial?.steps() else 3 }
    if not play.is_stop_lost { events.push(event("stopped", clock_at(step), content)) }
  }

  expect report(client("machine", "main"), events).status() == 204
}

data BookingLine { replaces: Text?, price: Int = 0 }
data AiredLine { start: Moment, frames: Int, late_frames: Int }

// A spot in any of the lists, or an item of the plan.
data Line is Json {
  id: Text,
  start: Moment,
  frames: Int,
  outcome: Text = "",
  delivered_frames: Int = 0,
  booking: BookingLine?,
  aired: AiredLine?,
  purchase: Text = "",
  purchase_state: Text = "",
}

fn all_pages(reader: TestClient, path: Str, field: Str = "spots") -> List<Line> {
  read_pages<Line>(reader, path, field)
}

// Reads a list to its end. `path` has a query string.
fn read_pages<T: Json + Copy + Owned>(reader: TestClient, path: Str, field: Str) -> List<T> {
  var lines = List<T>(), cursor = ""
  loop {
    page = json.parse(reader.get("{path}&cursor={cursor}").body)
    lines += page.at(field).decode<List<T>>()
    cursor = page.at("next").opt_text() else return lines
  }
}

type SpotNumber = Int where 0 <= it < 7
type LaterDay = Int where 2 <= it <= 9

type Correction =
  | reprice(SpotNumber, u8)
  | remove(SpotNumber)
  | late_switch(Step, Bool)
  | late_stop(Step, Commercial)

// Some are refused, as when the spot has a replacement or the frame has another switch.
fn Correction.send(self, spots: [DrawnSpot], primary: TestClient) {
  reply = match self {
    :reprice(number, price) =>
      schedule(admin(), [priced(spots[number].json("s{number}"), "{price}")])
    :remove(number) => admin().delete("/plan/s{number}")
    :late_switch(step, is_to_main) =>
      report(primary, [switch(clock_at(step), if is_to_main { "main" } else { "backup" })])
    :late_stop(step, commercial) =>
      report(primary, [event("stopped", clock_at(step), commercial.name)])
  }

  expect reply.status() is 204 | 404 | 409
}

fn first_of_purchase(line: Line, lines: [Line]) -> Line {
  original = line.booking?.replaces else return line
  first_of_purchase(
    lines.first_where(other => other.id == original) else panic("it's listed"),
    lines,
  )
}

// Works out acme's purchases from its spots' outcomes, and compares the reports and the bills.
fn expect_account_follows_outcomes(until: Moment) {
  lines = all_pages(admin(), "/advertisers/acme/spots?limit=3")
  var earned = List<Text>(), left_to_book = List<Text>(), delivered = 0
  firsts = lines.filter(line => line.booking?.replaces is none)
  for first in firsts {
    own = lines.filter(line => first_of_purchase(line, lines).id == first.id)
    whole = own.filter(line => line.outcome == "whole")
    state = if not whole.is_empty() {
      "delivered"
    } else if own.any(line => line.outcome == "pending") {
      "waiting"
    } else {
      "owed"
    }

    expect own.all(line => line.purchase == first.id and line.purchase_state == state)
    if state == "delivered" { delivered += 1 }
    if state == "owed" { left_to_book.push(own[own.size - 1].id) }

    (aired_at, id) =
      whole.filter_map(line => ((try line.aired).start, line.id)).sorted().first() else continue
    amount = first.booking?.price else panic("it's a spot")
    if aired_at < until {
      earned.push(
        BillLine { kind: "charge", purchase: first.id, spot: id, aired_at, amount }.summary()
      )
    }
  }

  expect standing_charges() == earned.sorted()
  expect to_book().filter(id => lines.any(line => line.id == id)).sorted() == left_to_book.sorted()
  totals = admin().get("/advertisers/acme/totals")
  expect totals.int_at("purchases") == firsts.size
    and totals.int_at("purchases_delivered") == delivered
}

test "purchases and statements follow from the spots' outcomes, through any corrections" (
  spots: [DrawnSpot; 7],
  plays: [DrawnPlay; 8],
  failover: Step,
  prices: [u8; 7],
  is_replacement: [Bool; 7],
  rounds: [[Correction; 2]; 3],
) with scenarios {
  set_time_limit(2m)
  with_server(() => {
    air_a_drawn_morning(spots, plays, failover)

    // A replacement takes the place of acme's spot before it, where the plan allows that.
    var previous = "none"
    for number in List.filled_by(spots.size, n => n).sorted_by(n => spots[n].start) {
      item = spots[number].json("s{number}")
      expect schedule(admin(), [priced(item, "{prices[number]}")]).status() == 204
      if is_replacement[number] {
        expect schedule(admin(), [in_place_of(previous, item)]).status() is 204 | 409
      }

      if spots[number].commercial is not :rival_long { previous = "s{number}" }
    }

    primary = client("machine", "main")
    var issued = List<Text>()
    for round, corrections in rounds {
      until = at(clock_at(6 + 6 * round))
      expect bill(admin(), until).status() == 201
      expect_account_follows_outcomes(json.decode<Moment>(json.quote(until)))
      issued.push(admin().get("{statements}/{round + 1}").body)
      for correction in corrections { correction.send(spots, primary) }
    }

    for index, body in issued { expect admin().get("{statements}/{index + 1}").body == body }
  })
}

test "an advertiser can't tell that a rival has booked anything" with scenarios {
  set_time_limit(5m)
  two_worlds.run(with_server, worlds => {
    backup = air_a_wrecked_evening()
    (acme, rival) = (client("advertiser", "acme"), client("advertiser", "rival"))

    // They're planned among acme's, and are whole, missed and pending.
    expect report(backup, played("21:00:00", "21:00:30", "rival-ad")).status() == 204
    secret = [
      spot("r1", "18:59:30", "rival"),
      spot("r2", "20:00:00", "rival"),
      spot("r3", "21:00:00", "rival"),
      replacement("r4", "r2", "rival"),
    ]

    _ = worlds.secretly(owner: rival, outsiders: [acme, backup, anonymous()], () => {
      _ = schedule(admin(), secret)
      bill(admin(), at("23:00:00"), "rival")
    })

    _ = bill(admin(), at("22:00:00"))
    worlds.also_get([
      "/advertisers/acme/statements",
      "/advertisers/acme/statements/1",
      "/advertisers/rival/statements",
      "/advertisers/rival/statements/1",
      "/advertisers/acme/totals",
      "/advertisers/acme/spots",
      "/advertisers/acme/spots?limit=1",
      "/advertisers/rival/totals",
      "/advertisers/rival/spots",
    ])
  })
}

test "a rival's spots make no difference to an advertiser's replies" (
  spots: [DrawnSpot; 7],
  plays: [DrawnPlay; 8],
  failover: Step,
  limit: SmallPage,
) with scenarios {
  set_time_limit(2m)
  with_server(() => {
    air_a_drawn_morning(spots, plays, failover)
    acme = client("advertiser", "acme")
    paths = ["totals", "spots", "spots?limit={limit}"].map(end => "/advertisers/acme/{end}")
    before = paths.map(path => acme.get(path).body)
    for index, drawn in spots {
      if drawn.commercial is :rival_long { expect admin().delete("/plan/s{index}").status() == 204 }
    }

    expect paths.map(path => acme.get(path).body) == before
  })
}

test "a cursor from another list doesn't lead to a rival's spots" with scenarios {
  with_server(() => {
    items = ["abc", "acme", "acme-2"].flat_map(name => {
      [spot("{name}-a", "19:00:00", name), spot("{name}-b", "20:00:00", name)]
    })

    expect schedule(admin(), items).status() == 204

    acme = client("advertiser", "acme")
    for list in ["/advertisers/abc/spots", "/advertisers/acme-2/spots", "/plan"] {
      cursor = admin().get("{list}?limit=1").text_at("next")
      expect column(acme.get("/advertisers/acme/spots?cursor={cursor}"), "id")
        == ["acme-a", "acme-b"]
    }
  })
}

test "an advertiser may have eight calls open, and the channel's own callers many more"
    with scenarios {
  with_server(() => {
    for (role, method, path, served) in [
      ("advertiser", "GET", "/advertisers/acme/totals", 8),
      ("advertiser", "GET", "/advertisers/acme/spots", 8),
      ("staff", "GET", "/advertisers/acme/totals", 40),
      ("machine", "POST", "/events", 40),
    ] {
      // A report takes no time in a scene, so a slow body keeps each call open.
      slow = client(role, "acme").with_slow_body(10s)
      statuses = tasks.map_index(40, _ => slow.call(method, path, `{"events":[]}`).status())
      expect statuses.count(status => status < 300) == served
      expect statuses.count(status => status == 429) == 40 - served
    }
  })
}

// A customer is an advertiser. The next two tests find each route by themselves.
fn set_up_customer(name: Str) -> Customer {
  (scheduler, machine) = (client("scheduler", "sam"), client("machine", "main"))

  // The totals have no text of the customer's, so a leak of them is known by this spot's length.
  length = 12_345_678 + name.bytes.sum(byte => Int(byte))
  telltale = spot("{name}-3", "08:00:00", name)
    .replace("-ad", "-long")
    .replace("750", "{length}")
    .replace("03-01T22", "04-01T22")
  _ = schedule(scheduler, [
    spot("{name}-1", "08:00:00", name),
    replacement("{name}-2", "{name}-1", name),
    telltale,
  ])
  minute = (name.bytes.sum(byte => Int(byte)) % 60).zero_pad(2)  // so that their starts differ
  ad = played("08:{minute}:00", "08:{minute}:20", "{name}-ad")
  _ = report(machine, ad + [switch("07:00:00", "main")])
  _ = aired_since("00:00:00")

  // This one is whole, so the statement has a line.
  paid = priced(open_spot("{name}-4", at("08:00:00")), "{length}")
    .replace("acme-ad", "{name}-paid")
    .replace("acme", name)
  _ = schedule(scheduler, [paid])
  _ = report(machine, played("08:{minute}:25", "08:{minute}:55", "{name}-paid"))
  expect bill(scheduler, at("09:00:00"), name).int_at("total") == length

  spare = admin().post("/keys", key_for("advertiser", name))
  revoke_spare = admin().new_request("DELETE", "/keys/{spare.text_at("id")}", "")
  Customer {
    people: [client("advertiser", name)],
    staff: [admin(), scheduler, machine],
    staff_only: [
      "/keys/*",
      "/plan/*",
      "/events",
      "/aired",
      "/owed",
      "POST /advertisers/:advertiser/statements",
    ],
    refused: [(scheduler, "/keys/*"), (machine, "/* except /events /healthz")],
    leavers: [(as_user("{name}-spare").with_login(spare), revoke_spare)],
  }
}

test "each route keeps advertisers apart" with scenarios {
  set_time_limit(5m)
  access_test.run(with_server, set_up_customer)
}

test "no sequence of requests breaks a rule" (seed: request_search.Seed) with scenarios {
  request_search.run(with_server, seed, set_up_customer)
}
