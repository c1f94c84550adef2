// Drawn mornings, with a few spots and plays that are close together.
import /src/main { admin, client }
import ./requests { at, Booking, Event, Item, program, report, schedule, started, stopped, switch }

// Drawn times are in steps of 15 seconds from 08:00, so that many of them tie.
pub type Step = Int where 0 <= it <= 15
pub type Commercial = acme_long | acme_short | rival_long
pub type SpotNumber = Int where 0 <= it < 7
pub type SmallPage = Int where 1 <= it <= 3

// If a spot's hours don't close, they last until the evening.
pub data DrawnSpot { commercial: Commercial, start: Step, opens: Step, closes: Step? }
pub data DrawnPlay { commercial: Commercial?, is_cut_short: Bool, is_stop_lost: Bool }

pub fn clock_at(step: Int) -> Text { "08:{(step / 4).zero_pad(2)}:{(step % 4 * 15).zero_pad(2)}" }

pub fn Commercial.advertiser(self) -> Str {
  if self is :rival_long { "rival" } else { "acme" }
}

fn Commercial.steps(self) -> Int {
  if self is :acme_short { 1 } else { 2 }
}

pub fn DrawnSpot.item(self, id: Str) -> Item {
  until = @closes.map(width => clock_at(@opens + width + 2)) else "22:00:00"
  booking = Booking {
    advertiser: @commercial.advertiser(),
    from: at(clock_at(@opens)),
    until: at(until),
  }

  Item {
    id,
    content: @commercial.name,
    start: at(clock_at(@start)),
    frames: 375 * @commercial.steps(),
    booking,
  }
}

// Plans the spots as s0, s1 and so on, after a bulletin that overruns whenever it's played.
pub fn air_a_drawn_morning(spots: [DrawnSpot], plays: [DrawnPlay], failover: Step) {
  bulletin = program("p", "08:00:00", 375, "news")
  items = List.filled_by(spots.size, index => spots[index].item("s{index}"))
  expect schedule(admin(), items + [bulletin]).status() == 204

  // The backup has nothing to show, and is left on the air so that no play is still going.
  var events: List<Event> = [
    switch("07:00:00", "main"),
    switch(clock_at(failover), "backup"),
    switch(clock_at(failover + 1), "main"),
    switch("08:20:00", "backup"),
  ]
  var step = 0
  for play in plays {
    content = play.commercial?.name else "news"
    events.push(started(clock_at(step), content))
    step += if play.is_cut_short { 1 } else { play.commercial?.steps() else 3 }
    if not play.is_stop_lost { events.push(stopped(clock_at(step), content)) }
  }

  expect report(client("machine", "main"), events).status() == 204
}
