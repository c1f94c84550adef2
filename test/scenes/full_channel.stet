// Airs 60 days of programs and spots just as planned, on two machines, and reads all five reports.
import json { Json }
import ./server { Booking, Item, played, Server, switch_to }

const day_count = 60

data Totals is Json { booked: Int, whole: Int, delivered_frames: Int }
data SpotLine { id: Text, outcome: Text }
data SpotPage is Json { spots: List<SpotLine> }
data Aired { late_frames: Int }
data PlanLine { id: Text, aired: Aired? }
data PlanPage is Json { items: List<PlanLine> }
data Airing { item: Text? }
data AiringList is Json { airings: List<Airing> }

// `from` is a midnight.
pub fn run(server: Server, from: Moment) {
  server.report([switch_to("main", from)])
  for day in 0..day_count {
    items = plan(from, day)
    events = items.flat_map(item => played(item.content, item.start, 40ms * item.frames))
    server.schedule(items)
    server.report(events)
    server.report_as_backup(events)
  }

  check_advertiser(server)
  check_last_day(server, from)
}

// Each half hour has a program with a content of its own, and then 12 spots. They're bought for the
// four hours that they're in, and go round 60 commercials and 20 advertisers.
fn plan(from: Moment, day: Int) -> List<Item> {
  var items = List<Item>()
  for slot in 48 * day..48 * (day + 1) {
    start = from + 30m * slot
    items.push(Item { id: "p{slot}", content: "show{slot}", start, frames: 36_000, booking: none })

    block = from + 4h * (slot / 8)
    for place in 0..12 {
      n = 12 * slot + place
      items.push(Item {
        id: "s{n}",
        content: "ad{n % 60}",
        start: start + 24m + 30s * place,
        frames: 750,
        booking: Booking { advertiser: "adv{n % 20}", from: block, until: block + 4h },
      })
    }
  }

  items
}

fn check_advertiser(server: Server) {
  totals = server.admin.get_json<Totals>("/advertisers/adv1/totals")
  if totals != Totals { booked: 1728, whole: 1728, delivered_frames: 1_296_000 } {
    panic("the totals are {totals}")
  }

  spots = server.admin.get_json<SpotPage>("/advertisers/adv1/spots?limit=1000").spots
  if spots != List.filled_by(1000, n => SpotLine { id: "s{20 * n + 1}", outcome: "whole" }) {
    panic("the advertiser's first 1,000 spots aren't all listed as whole")
  }
}

fn check_last_day(server: Server, from: Moment) {
  until = from + 24h * day_count
  ids = plan(from, day_count - 1).map(item => item.id)

  owed = server.admin.get_json<SpotPage>("/owed?from={until - 24h}&until={until}").spots
  if not owed.is_empty() { panic("{owed.size} spots are owed") }

  items = server.admin.get_json<PlanPage>("/plan?from={until - 24h}&until={until}&limit=1000").items
  if items.size != 624 or items != ids.map(id => PlanLine { id, aired: Aired { late_frames: 0 } }) {
    panic("the plan doesn't show each item on time")
  }

  airings = server.admin.get_json<AiringList>("/aired?from={until - 24h}&until={until}").airings
  if airings != ids.map(id => Airing { item: id }) { panic("the items didn't each air once") }
}
