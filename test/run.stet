// Tries the built server on real sockets and files, with batches near the largest that it takes.
// The program's path is in PROGRAM, a free port in PORT, and that port's address in URL.
import exec
import json { Json }
import settings
import web

data Issued is Json { token: Text }
data Booking { advertiser: Text, from: Moment, until: Moment, price: Int? = none }
data Spot { id: Text, content: Text, start: Moment, frames: Int, booking: Booking }
data Plan is Json { items: List<Spot> }
data Event { kind: Text, at: Moment, content: Text? = none, to: Text? = none }
Event is Json { kind as "type" }
data Events is Json { events: List<Event> }
data Totals is Json { booked: Int, whole: Int, clipped: Int, moved: Int, missed: Int }
data NewStatement is Json { until: Moment }
data Line { purchase: Text, amount: Int }
data Statement is Json { total: Int, lines: List<Line> = [], next: Text? }
data Neighbor { content: Text, start: Moment, frames: Int }
data SpotLine { start: Moment, preceded_by: Neighbor?, followed_by: Neighbor? }
data Delivery is Json { outcome: Text, delivered_frames: Int }
data SpotPage is Json { spots: List<SpotLine>, next: Text? }

const admin_token = "a-long-token-for-tests"
const spot_count = 5800  // Their plan is just under 1 MiB.
const billed_count = 20_000
const touching_count = 5000
const top_price = 10_000_000_000
const first_start = Moment.from_seconds(1_700_000_000)

// Starts the server and waits until it's ready, or returns none if it exits instead.
fn start(frame_rate: Str) -> exec.Child? {
  program = settings.program("PROGRAM") else panic("PROGRAM isn't set")
  options = exec.Start {
    output: :pipe,
    error: :inherit,
    env: [
      exec.Variable { name: "ADMIN_TOKENS", value: "root:{admin_token}" },
      exec.Variable { name: "FRAME_RATE", value: frame_rate },
    ],
    overrides: exec.any_environment(),
  }

  :started(server) = exec.start(program, options) else panic("the program didn't run")
  if Exec.stream(server, :output)?.next() is none { return none }
  server
}

fn client(token: Str) -> web.Client {
  url = settings.url("URL") else panic("URL isn't set")
  web.Client { site: web.site(url), auth: web.bearer_from_secret(copy token, url) }
}

fn post(api: web.Client, path: Url, body: Str) {
  _ = api.request(path, web.Request {
    method: "POST",
    body: :bytes("application/json", body.bytes),
  })
}

// One commercial every minute, all bought for the same hours.
fn plan() -> Plan {
  booking = Booking { advertiser: "acme", from: first_start, until: first_start + 1m * spot_count }
  items = List.filled_by(spot_count, n => Spot {
    id: "s{n}",
    content: "ad",
    start: first_start + 1m * n,
    frames: 750,
    booking,
  })

  Plan { items }
}

// The spots run 100 minutes late. In each ten, one is a frame short and one is dropped.
fn playout() -> Events {
  var events: List<Event> = [Event { kind: "switched", at: first_start, to: "main" }]
  for n in 0..spot_count {
    if n % 10 == 0 { continue }
    at = first_start + 1m * (n + 100)
    duration = if n % 10 == 1 { 30s - 40ms } else { 30s }
    events.push(Event { kind: "started", at, content: "ad" })
    events.push(Event { kind: "stopped", at: at + duration, content: "ad" })
  }

  Events { events }
}

// Books and airs another advertiser's spots at this price, with the longest ids. They begin once
// acme's are over.
fn air_billed_spots(admin: web.Client, machine: web.Client, price: Int) {
  for batch in List.filled_by(billed_count, n => n).chunks(2500) {
    var items = List<Spot>(), events = List<Event>()
    for n in batch {
      at = first_start + 200h + 1m * n
      booking = Booking { advertiser: "big", from: at, until: at + 1h, price }
      items.push(Spot { id: n.zero_pad(64), content: "long-run", start: at, frames: 750, booking })
      events.push(Event { kind: "started", at, content: "long-run" })
      events.push(Event { kind: "stopped", at: at + 30s, content: "long-run" })
    }

    post(admin, "/plan", json.encode(Plan { items }))
    post(machine, "/events", json.encode(Events { events }))
  }
}

fn check_statement(admin: web.Client, number: Int, line_count: Int, total: Int) {
  var lines = List<Line>(), cursor = ""
  loop {
    page =
      admin.get_json<Statement>("/advertisers/big/statements/{number}?limit=1000&cursor={cursor}")
    if page.total != total { panic("statement {number} has a total of {page.total}") }
    lines += page.lines
    cursor = page.next else break
  }

  if lines.size != line_count { panic("statement {number} has {lines.size} lines") }
  if lines.sum(line => line.amount) != total { panic("statement {number} doesn't add up") }
  if not lines.map(line => line.purchase).is_sorted() {
    panic("statement {number} is out of order")
  }
}

// Airs one commercial over and over with no gap, and then a slate. Each copy's stop is `lag` frames
// after the next start.
fn check_touching_spots(admin: web.Client, machine: web.Client, lag: Int) {
  name = "loop{lag}"
  starts = List.filled_by(touching_count, n => first_start + 600h + 100h * lag + 30s * n)
  var items = List<Spot>(), events = List<Event>()
  for n, at in starts {
    booking = Booking { advertiser: name, from: at, until: at + 1h }
    items.push(Spot { id: "{name}-{n}", content: name, start: at, frames: 750, booking })
    events.push(Event { kind: "started", at, content: name })
    events.push(Event { kind: "stopped", at: at + 30s + 40ms * lag, content: name })
  }

  slate = Neighbor { content: "slate", start: starts[touching_count - 1] + 30s, frames: 25 }
  events.push(Event { kind: "started", at: slate.start, content: "slate" })
  events.push(Event { kind: "stopped", at: slate.start + 1s, content: "slate" })

  post(admin, "/plan", json.encode(Plan { items }))
  post(machine, "/events", json.encode(Events { events }))

  var lines = List<SpotLine>(), cursor = ""
  loop {
    page = admin.get_json<SpotPage>("/advertisers/{name}/spots?limit=1000&cursor={cursor}")
    lines += page.spots
    cursor = page.next else break
  }

  copies = starts.map(at => Neighbor { content: name, start: at, frames: 750 })
  expected = List.filled_by(touching_count, n => SpotLine {
    start: starts[n],
    preceded_by: copies.get(n - 1),
    followed_by: copies.get(n + 1) else slate,
  })

  if lines != expected { panic("spots that touch don't show each other") }
}

const day_end = Moment.from_seconds(1_796_169_600)  // 2026-12-02
const spot_time = day_end - 4h

fn switch_to(name: Str, at: Moment) -> Event { Event { kind: "switched", at, to: name } }

// Says that main is on the air every 10 seconds for 300 days, and airs one spot on the last.
fn air_a_spot_among_repeats(admin: web.Client, machine: web.Client) {
  for day in 0..300 {
    events = List.filled_by(8640, n => switch_to("main", day_end - 24h * (300 - day) + 10s * n))
    post(machine, "/events", json.encode(Events { events }))
  }

  booking = Booking { advertiser: "soapco", from: day_end - 6h, until: day_end - 2h, price: 50_000 }
  spot = Spot { id: "a", content: "soap", start: spot_time, frames: 750, booking }
  post(admin, "/plan", json.encode(Plan { items: [spot] }))
  post(machine, "/events", json.encode(Events {
    events: [
      Event { kind: "started", at: spot_time, content: "soap" },
      Event { kind: "stopped", at: spot_time + 30s, content: "soap" },
    ],
  }))
}

fn check_soap(admin: web.Client, outcome: Str, delivered_frames: Int) {
  found =
    admin.get_json<json.Tree>("/advertisers/soapco/spots").at("spots").decode<List<Delivery>>()
  if found != [Delivery { outcome, delivered_frames }] { panic("the spot is {found}") }
}

fn check_spot_among_repeats(admin: web.Client, machine: web.Client) {
  reports: List<Url> = ["/plan", "/aired", "/owed", "/advertisers/soapco/totals"]
  for report in reports {
    _ = admin.get_json<json.Tree>("{report}?from={day_end - 24h * 31}&until={day_end}")
  }

  check_soap(admin, "whole", 750)
  request = json.encode(NewStatement { until: day_end })
  total = admin.post_json<Statement>("/advertisers/soapco/statements", request).total
  if total != 50_000 { panic("the statement has a total of {total}") }

  // After each of these, it's a repeat that puts main back on the air.
  for (at, outcome, frames) in [(spot_time - 8s, "whole", 750), (spot_time + 22s, "clipped", 550)] {
    post(machine, "/events", json.encode(Events { events: [switch_to("backup", at)] }))
    check_soap(admin, outcome, frames)
  }
}

fn main() {
  var server = start("25") else panic("the server didn't start")
  admin = client(admin_token)
  machine = client(admin.post_json<Issued>("/keys", `{"role":"machine","name":"main"}`).token)
  post(admin, "/plan", json.encode(plan()))
  post(machine, "/events", json.encode(playout()))

  // The second statement reverses every charge of the first, and makes it again.
  for round, price in [top_price, 1] {
    air_billed_spots(admin, machine, price)
    until = first_start + 1000h + 1h * round
    post(admin, "/advertisers/big/statements", json.encode(NewStatement { until }))
  }

  air_a_spot_among_repeats(admin, machine)
  check_soap(admin, "whole", 750)

  _ = exec.stop(server, :kill, 0s)
  if start("30") is some(unwanted) {
    _ = exec.stop(unwanted, :kill, 0s)
    panic("the server started at another frame rate")
  }

  server = start("25") else panic("the server didn't start again")
  totals = admin.get_json<Totals>("/advertisers/acme/totals")
  expected = Totals { booked: spot_count, whole: 4560, clipped: 580, moved: 80, missed: 580 }
  if totals != expected { panic("the totals are {totals}") }
  check_statement(admin, 1, billed_count, billed_count * top_price)
  check_statement(admin, 2, 2 * billed_count, billed_count * (1 - top_price))
  for lag in [0, 1] { check_touching_spots(admin, machine, lag) }
  check_spot_among_repeats(admin, machine)

  if exec.stop(server, :term, 10s) is not :exited(0) { panic("the server didn't stop cleanly") }
}
