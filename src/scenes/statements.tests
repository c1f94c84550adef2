// What a statement charges and reverses, and that nothing is billed twice.
import json { Json }
import tasks
import server/scenarios { kill, move_clock, start, TestClient }
import /src/main { admin, client, with_server }
import ./helpers/evenings { air_a_priced_evening, air_an_evening, run_copy }
import ./helpers/mornings {
  air_a_drawn_morning, clock_at, Commercial, DrawnPlay, DrawnSpot, SpotNumber, Step,
}
import ./helpers/replies { all_pages, Line, owed, read_pages, to_book }
import ./helpers/requests {
  at, bill, Item, played, report, schedule, spot, started, stopped, switch,
}

with scenarios

const statements = "/advertisers/acme/statements"

fn midnight(day: Int) -> Moment { at("00:00:00", day) }

data BillLine is Json { kind: Text, purchase: Text, spot: Text, aired_at: Moment, amount: Int }

// Its time is written as a day and a minute, as in "charge a a2 1 19:00 50000".
fn BillLine.summary(self) -> Text {
  time = "{@aired_at}".trim_prefix("2027-03-0").trim_suffix(":00.000Z").replace("T", " ")
  "{@kind} {@purchase} {@spot} {time} {@amount}"
}

// Reads one of acme's statements, two lines at a time.
fn lines_on(number: Int) -> List<BillLine> {
  read_pages<BillLine>(admin(), "{statements}/{number}?limit=2", "lines")
}

// Issues acme's next statement, and checks all of it.
fn expect_statement(number: Int, until: Moment, total: Int, lines: [Str]) {
  issued = bill(admin(), until)
  expect issued.status() == 201
  expect issued.int_at("number") == number and issued.int_at("total") == total
  expect admin().get(statements).json_at("statements.{number - 1}") == issued.body
  written = lines_on(number).map(line => line.summary())
  expect written.join(", ") == lines.join(", ")
}

test "a statement charges for whole spots, once, and is for its advertiser and staff" {
  with_server(() => {
    air_a_priced_evening()
    (acme, sue, sam) =
      (client("advertiser", "acme"), client("staff", "sue"), client("scheduler", "sam"))
    expect bill(sam, midnight(3)).status() == 400
    for reader in [acme, sue] { expect bill(reader, midnight(2)).status() == 403 }
    expect bill(sam, midnight(2)).body
      == `{"number":1,"until":"2027-03-02T00:00:00.000Z","total":50000}`
    for until in [midnight(2), midnight(1), at("00:00:00.010", day: 2)] {
      expect bill(sam, until).status() == 409
    }

    for reader in [acme, sue] {
      expect reader.get("{statements}/1").body
        == `{"number":1,"until":"2027-03-02T00:00:00.000Z","total":50000,"lines":[`
          + `{"kind":"charge","purchase":"a","spot":"a","aired_at":"2027-03-01T19:00:00.000Z","amount":50000},`
          + `{"kind":"charge","purchase":"c","spot":"c","aired_at":"2027-03-01T21:00:00.000Z","amount":0}]}`
      expect reader.get(statements).int_at("statements.size") == 1
      for number in ["0", "2", "first"] {
        expect reader.get("{statements}/{number}").status() == 404
      }
    }

    rival = client("advertiser", "rival")
    for end in ["", "/1", "/2"] { expect rival.get("{statements}{end}").status() == 403 }
    expect bill(sam, midnight(2), "rival").int_at("number") == 1
    expect bill(sam, at("01:00:00", day: 2)).int_at("number") == 2
    first = acme.get("{statements}?limit=1")
    expect acme.get("{statements}?cursor={first.text_at("next")}").int_at("statements.0.number")
      == 2
  })
}

test "a replacement earns its purchase's price, once until is past its first frame" {
  with_server(() => {
    air_a_priced_evening()
    expect_statement(1, midnight(2), 50_000, ["charge a a 1 19:00 50000", "charge c c 1 21:00 0"])
    expect schedule(admin(), [
      spot("b2", "20:00:00", day: 2).in_place_of("b"),
      spot("b3", "20:00:00", day: 3).in_place_of("b2"),
    ]).status() == 204
    move_clock(24h)
    run_copy(3, "20:00")
    expect_statement(2, at("20:00:00", day: 3), 0, [])
    expect_statement(3, at("20:00:00.040", day: 3), 30_000, ["charge b b3 3 20:00 30000"])
  })
}

// Plans the items, has main run a copy on each of the minutes, and ends at 23:00 on March 4.
fn air_copies(items: [Item], minutes: [Str]) {
  air_an_evening(items, minutes.flat_map(minute => played("{minute}:00", "{minute}:30")))
  move_clock(72h)
}

fn two_priced_spots() -> List<Item> {
  [spot("a", "19:00:00").priced(50_000), spot("b", "20:00:00").priced(30_000)]
}

test "a late switch reverses a charge once, and leaves its statement as it was" {
  with_server(() => {
    air_copies([spot("a", "20:00:00").priced(50_000)], ["20:00"])
    expect_statement(1, midnight(2), 50_000, ["charge a a 1 20:00 50000"])
    first = admin().get("{statements}/1").body

    expect report(client("machine", "backup"), [switch("20:00:12", "backup")]).status() == 204
    expect owed() == ["a"]
    expect_statement(2, midnight(3), -50_000, ["reversal a a 1 20:00 -50000"])
    kill()
    start([])
    expect_statement(3, midnight(4), 0, [])
    expect admin().get("{statements}/1").body == first
  })
}

test "a late report passes an airing's charge to another purchase" {
  with_server(() => {
    air_copies(two_priced_spots(), ["19:10"])
    expect_statement(1, midnight(2), 50_000, ["charge a a 1 19:10 50000"])
    run_copy(1, "19:00")
    expect_statement(2, midnight(3), 30_000, [
      "reversal a a 1 19:10 -50000",
      "charge a a 1 19:00 50000",
      "charge b b 1 19:10 30000",
    ])
  })
}

test "a purchase with two whole spots is charged once, for the earlier airing" {
  with_server(() => {
    air_copies(
      [spot("a", "20:00:00").priced(50_000), spot("a2", "21:00:00").in_place_of("a")],
      ["21:00"],
    )
    primary = client("machine", "main")
    expect report(primary, [started("20:00:00")]).status() == 204
    expect_statement(1, midnight(2), 50_000, ["charge a a2 1 21:00 50000"])
    expect report(primary, [stopped("20:00:30")]).status() == 204
    expect_statement(2, midnight(3), 0, [
      "reversal a a2 1 21:00 -50000",
      "charge a a 1 20:00 50000",
    ])
  })
}

test "an admin's corrections reach the next statement" {
  with_server(() => {
    air_copies(two_priced_spots(), ["19:00", "20:00"])
    expect bill(admin(), midnight(2)).int_at("total") == 80_000
    cheaper = spot("a", "19:00:00").priced(45_000)
    expect schedule(client("scheduler", "sam"), [cheaper]).status() == 409
    expect schedule(admin(), [cheaper]).status() == 204
      and admin().delete("/plan/b").status() == 204
    expect_statement(2, midnight(3), -35_000, [
      "reversal a a 1 19:00 -50000",
      "charge a a 1 19:00 45000",
      "reversal b b 1 20:00 -30000",
    ])

    expect schedule(admin(), [cheaper.sold_to("rival")]).status() == 204
    expect bill(admin(), midnight(4), "rival").int_at("total") == 45_000
    expect_statement(3, midnight(4), -45_000, ["reversal a a 1 19:00 -45000"])
  })
}

data BillHead is Json { number: Int, until: Moment, total: Int }

// Goes through acme's statements as an accountant would, and returns the charges that stand.
fn audit() -> Map<Text, BillLine> {
  var standing = Map<Text, BillLine>()
  heads = read_pages<BillHead>(admin(), "{statements}?limit=2", "statements")
  for index, head in heads {
    expect head.number == index + 1 and (index == 0 or heads[index - 1].until < head.until)
    lines = lines_on(head.number)
    expect head.total == lines.sum(line => line.amount)
    expect lines == lines.sorted_by(line => (line.purchase[..], line.kind == "charge"))
    before = copy standing
    for line in lines {
      if line.kind == "charge" {
        expect not standing.has(line.purchase) and before.get(line.purchase) != line
        standing[line.purchase] = line
      } else {
        expect standing.swap_remove(line.purchase)
          == BillLine { ..line, kind: "charge", amount: -line.amount }
      }
    }

    expect Set.of(standing.map((_, line) => line.aired_at)).size == standing.size
  }

  standing
}

fn standing_charges() -> List<Text> { audit().map((_, line) => line.summary()).sorted() }

test "statements that are requested at once, during a late report, bill nothing twice" {
  with_server(() => {
    air_copies(two_priced_spots(), ["19:10"])
    (sam, primary) = (client("scheduler", "sam"), client("machine", "main"))
    statuses = simulate(only: [], () => tasks.map_index(4, i => {
      if i == 0 {
        return report(primary, played("19:00:00", "19:00:30")).status()
      }

      bill(sam, midnight(max(i, 2))).status()
    }))

    // The two for March 2 are both refused if the one for March 3 comes first.
    expect statuses is [204, 201, 409, 201] | [204, 409, 201, 201] | [204, 409, 409, 201]
    expect bill(sam, midnight(4)).int_at("number") == statuses.count(status => status == 201) + 1
    expect standing_charges() == ["charge a a 1 19:00 50000", "charge b b 1 19:10 30000"]
  })
}

test "a statement takes in a correction that was saved while it was being worked out" {
  (is_report, total) = each((true, 80_000), (false, 45_000))
  with_server(() => {
    air_copies(two_priced_spots(), ["19:10"])
    primary = client("machine", "main")
    seen = simulate(only: [], () => tasks.map_index(2, i => {
      if i == 0 { return bill(admin(), midnight(2)) }
      correction = if is_report {
        report(primary, played("19:00:00", "19:00:30"))
      } else {
        schedule(admin(), [spot("a", "19:00:00").priced(45_000)])
      }

      expect correction.status() == 204
      admin().get(statements)
    }))

    if seen[1].int_at("statements.size") == 0 { expect seen[0].int_at("total") == total }
  })
}

test "whatever fails, an acknowledged statement is kept and a retry bills nothing twice" {
  with_server(() => {
    air_copies(two_priced_spots(), ["19:00", "20:00"])
    untils = [at("19:30:00"), at("20:30:00")]
    replies = simulate(() => tasks.map_index(2, i => bill(admin(), untils[i])))
    for reply in replies {
      if reply.end is :status(201) { expect admin().get(statements).body.contains(reply.body) }
    }

    for until in untils { _ = bill(admin(), until) }
    expect standing_charges() == ["charge a a 1 19:00 50000", "charge b b 1 20:00 30000"]
  })
}

test "a statement that's retried with its idempotency key gets the first reply" {
  with_server(() => {
    air_copies(two_priced_spots(), ["19:00"])
    caller = admin().with_header("idempotency-key", "march")
    first = bill(caller, midnight(2))
    expect first.status() == 201 and bill(caller, midnight(2)).body == first.body
  })
}

type Correction =
  | reprice(SpotNumber, u8)
  | remove(SpotNumber)
  | late_switch(Step, Bool)
  | late_stop(Step, Commercial)

// Some are refused, as when the spot has a replacement or the frame has another switch.
fn Correction.send(self, spots: [DrawnSpot], primary: TestClient) {
  reply = match self {
    :reprice(number, price) => schedule(admin(), [spots[number].item("s{number}").priced(price)])
    :remove(number) => admin().delete("/plan/s{number}")
    :late_switch(step, is_to_main) =>
      report(primary, [switch(clock_at(step), if is_to_main { "main" } else { "backup" })])
    :late_stop(step, commercial) => report(primary, [stopped(clock_at(step), commercial.name)])
  }

  expect reply.status() is 204 | 404 | 409
}

fn first_of_purchase(line: Line, lines: [Line]) -> Line {
  original = line.booking?.replaces else return line
  first_of_purchase(
    lines.first_where(other => other.id == original) else panic("it's listed"),
    lines,
  )
}

// Works out acme's purchases from its spots' outcomes, and compares the reports and the bills.
fn expect_account_follows_outcomes(until: Moment) {
  lines = all_pages(admin(), "/advertisers/acme/spots?limit=3")
  var earned = List<Text>(), left_to_book = List<Text>(), delivered = 0
  firsts = lines.filter(line => line.booking?.replaces is none)
  for first in firsts {
    own = lines.filter(line => first_of_purchase(line, lines).id == first.id)
    whole = own.filter(line => line.outcome == "whole")
    state = if not whole.is_empty() {
      "delivered"
    } else if own.any(line => line.outcome == "pending") {
      "waiting"
    } else {
      "owed"
    }

    expect own.all(line => line.purchase == first.id and line.purchase_state == state)
    if state == "delivered" { delivered += 1 }
    if state == "owed" { left_to_book.push(own[own.size - 1].id) }

    (aired_at, id) =
      whole.filter_map(line => ((try line.aired).start, line.id)).sorted().first() else continue
    amount = first.booking?.price else panic("it's a spot")
    if aired_at < until {
      earned.push(
        BillLine { kind: "charge", purchase: first.id, spot: id, aired_at, amount }.summary()
      )
    }
  }

  expect standing_charges() == earned.sorted()
  expect to_book().filter(id => lines.any(line => line.id == id)).sorted() == left_to_book.sorted()
  totals = admin().get("/advertisers/acme/totals")
  expect totals.int_at("purchases") == firsts.size
    and totals.int_at("purchases_delivered") == delivered
}

test "purchases and statements follow from the spots' outcomes, through any corrections" (
  spots: [DrawnSpot; 7],
  plays: [DrawnPlay; 8],
  failover: Step,
  prices: [u8; 7],
  is_replacement: [Bool; 7],
  rounds: [[Correction; 2]; 3],
) {
  set_time_limit(2m)
  with_server(() => {
    air_a_drawn_morning(spots, plays, failover)

    // A replacement takes the place of acme's spot before it, where the plan allows that.
    var previous = "none"
    for number in List.filled_by(spots.size, n => n).sorted_by(n => spots[n].start) {
      item = spots[number].item("s{number}")
      expect schedule(admin(), [item.priced(prices[number])]).status() == 204
      if is_replacement[number] {
        expect schedule(admin(), [item.in_place_of(previous)]).status() is 204 | 409
      }

      if spots[number].commercial is not :rival_long { previous = "s{number}" }
    }

    primary = client("machine", "main")
    var issued = List<Text>()
    for round, corrections in rounds {
      until = at(clock_at(6 + 6 * round))
      expect bill(admin(), until).status() == 201
      expect_account_follows_outcomes(until)
      issued.push(admin().get("{statements}/{round + 1}").body)
      for correction in corrections { correction.send(spots, primary) }
    }

    for index, body in issued { expect admin().get("{statements}/{index + 1}").body == body }
  })
}
