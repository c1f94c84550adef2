// Says that main is on the air every 10 seconds for 300 days, and reports on one spot on the last.
import json { Json }
import ./server { Booking, Item, played, Server, switch_to }

const day_count = 300

data Delivery is Json { outcome: Text, delivered_frames: Int }

pub fn run(edit server: Server, from: Moment) {
  for day in 0..day_count {
    server.report(List.filled_by(8640, n => switch_to("main", from + 24h * day + 10s * n)))
  }

  end = from + 24h * day_count
  start = end - 4h
  booking = Booking { advertiser: "soapco", from: start - 2h, until: start + 2h, price: 50_000 }
  server.schedule([Item { id: "a", content: "soap", start, frames: 750, booking }])
  server.report(played("soap", start, 30s))
  check_spot(server, "whole", 750)
  server.kill()
  server.start_again()

  reports: List<Url> = ["/plan", "/aired", "/owed", "/advertisers/soapco/totals"]
  for report in reports {
    _ = server.admin.get_json<json.Tree>("{report}?from={end - 24h * 31}&until={end}")
  }

  check_spot(server, "whole", 750)
  total = server.bill("soapco", until: end)
  if total != 50_000 { panic("the statement has a total of {total}") }

  // After each of these, it's a repeat that puts main back on the air.
  for (at, outcome, frames) in [(start - 8s, "whole", 750), (start + 22s, "clipped", 550)] {
    server.report([switch_to("backup", at)])
    check_spot(server, outcome, frames)
  }
}

fn check_spot(server: Server, outcome: Str, delivered_frames: Int) {
  page = server.admin.get_json<json.Tree>("/advertisers/soapco/spots")
  found = page.at("spots").decode<List<Delivery>>()
  if found != [Delivery { outcome, delivered_frames }] { panic("the spot is {found}") }
}
