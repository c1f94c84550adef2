// The largest plan that fits in a batch runs late. Its totals outlast a kill, and a start at the
// wrong frame rate.
import json { Json }
import ./server {
  Booking, check_other_frame_rate_is_refused, Event, Item, played, Server, switch_to,
}

const spot_count = 5800  // Their plan is just under 1 MiB.

data Totals is Json { booked: Int, whole: Int, clipped: Int, moved: Int, missed: Int }

pub fn run(edit server: Server, from: Moment) {
  server.schedule(plan(from))
  server.report(playout(from))
  server.kill()
  check_other_frame_rate_is_refused()
  server.start_again()

  totals = server.admin.get_json<Totals>("/advertisers/acme/totals")
  expected = Totals { booked: spot_count, whole: 4560, clipped: 580, moved: 80, missed: 580 }
  if totals != expected { panic("the totals are {totals}") }
}

// One commercial every minute, all bought for the same hours.
fn plan(from: Moment) -> List<Item> {
  booking = Booking { advertiser: "acme", from, until: from + 1m * spot_count }
  List.filled_by(spot_count, n => Item {
    id: "s{n}",
    content: "ad",
    start: from + 1m * n,
    frames: 750,
    booking,
  })
}

// The spots run 100 minutes late. In each ten, one is a frame short and one is dropped.
fn playout(from: Moment) -> List<Event> {
  var events: List<Event> = [switch_to("main", from)]
  for n in 0..spot_count {
    if n % 10 == 0 { continue }
    duration = if n % 10 == 1 { 30s - 40ms } else { 30s }
    events += played("ad", from + 1m * (n + 100), duration)
  }

  events
}
