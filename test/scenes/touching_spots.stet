// Airs one commercial over and over with no gap, and then a slate, and reads each spot's neighbors.
import json { Json }
import ./server { Booking, Event, Item, played, Server, switch_to }

const spot_count = 5000

data Neighbor { content: Text, start: Moment, frames: Int }
data SpotLine { start: Moment, preceded_by: Neighbor?, followed_by: Neighbor? }
data SpotPage is Json { spots: List<SpotLine>, next: Text? }

// Each copy's stop is `lag` frames after the next start.
pub fn run(server: Server, from: Moment, lag: Int) {
  name = "loop{lag}"
  starts = List.filled_by(spot_count, n => from + 30s * n)
  var items = List<Item>(), events: List<Event> = [switch_to("main", from)]
  for n, at in starts {
    booking = Booking { advertiser: name, from: at, until: at + 1h }
    items.push(Item { id: "{name}-{n}", content: name, start: at, frames: 750, booking })
    events += played(name, at, 30s + 40ms * lag)
  }

  slate = Neighbor { content: "slate", start: starts[spot_count - 1] + 30s, frames: 25 }
  server.schedule(items)
  server.report(events + played("slate", slate.start, 1s))

  copies = starts.map(at => Neighbor { content: name, start: at, frames: 750 })
  expected = List.filled_by(spot_count, n => SpotLine {
    start: starts[n],
    preceded_by: copies.get(n - 1),
    followed_by: copies.get(n + 1) else slate,
  })

  if spots_of(server, name) != expected { panic("spots that touch don't show each other") }
}

fn spots_of(server: Server, advertiser: Str) -> List<SpotLine> {
  var lines = List<SpotLine>(), cursor = ""
  loop {
    page =
      server.admin.get_json<SpotPage>("/advertisers/{advertiser}/spots?limit=1000&cursor={cursor}")
    lines += page.spots
    cursor = page.next else return lines
  }
}
