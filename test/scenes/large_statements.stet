// Bills many spots at the highest price, reverses it all, and reads both statements after a kill.
import json { Json }
import ./server { Booking, Event, Item, played, Server, switch_to }

const spot_count = 20_000
const top_price = 10_000_000_000

data Line { purchase: Text, amount: Int }
data Statement is Json { total: Int, lines: List<Line>, next: Text? }

pub fn run(edit server: Server, from: Moment) {
  server.report([switch_to("main", from)])

  // The second statement reverses every charge of the first, and makes it again.
  for round, price in [top_price, 1] {
    air_spots(server, from, price)
    _ = server.bill("big", until: from + 1m * spot_count + 1h * round)
  }

  server.kill()
  server.start_again()
  check_statement(server, 1, spot_count, spot_count * top_price)
  check_statement(server, 2, 2 * spot_count, spot_count * (1 - top_price))
}

// Books and airs a spot every minute at this price, with the longest ids.
fn air_spots(server: Server, from: Moment, price: Int) {
  for batch in List.filled_by(spot_count, n => n).chunks(2500) {
    var items = List<Item>(), events = List<Event>()
    for n in batch {
      at = from + 1m * n
      booking = Booking { advertiser: "big", from: at, until: at + 1h, price }
      items.push(Item { id: n.zero_pad(64), content: "long-run", start: at, frames: 750, booking })
      events += played("long-run", at, 30s)
    }

    server.schedule(items)
    server.report(events)
  }
}

fn check_statement(server: Server, number: Int, line_count: Int, total: Int) {
  var lines = List<Line>(), cursor = ""
  loop {
    page = server.admin.get_json<Statement>(
      "/advertisers/big/statements/{number}?limit=1000&cursor={cursor}"
    )
    if page.total != total { panic("statement {number} has a total of {page.total}") }
    lines += page.lines
    cursor = page.next else break
  }

  if lines.size != line_count { panic("statement {number} has {lines.size} lines") }
  if lines.sum(line => line.amount) != total { panic("statement {number} doesn't add up") }
  if not lines.map(line => line.purchase).is_sorted() {
    panic("statement {number} is out of order")
  }
}
