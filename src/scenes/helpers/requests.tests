// Builds what schedulers and machines send, and sends it.
import json { Json }
import time
import server/scenarios { Reply, TestClient }

// A time of day, such as "20:00:00", in March 2027. Each scene begins on the 1st.
pub fn at(clock: Str, day: Int = 1) -> Moment {
  time.parse("2027-03-{day.zero_pad(2)}T{clock}Z") else panic("that's no time of day")
}

pub data Booking {
  advertiser: Text,
  from: Moment,
  until: Moment,
  replaces: Text? = none,
  price: Int? = none,
}

pub data Item is Json { id: Text, content: Text, start: Moment, frames: Int, booking: Booking? }

// A spot of 30 seconds, for the commercial "NAME-ad", that was bought for 18:00 to 22:00 that day.
pub fn spot(id: Str, clock: Str, advertiser: Str = "acme", day: Int = 1) -> Item {
  booking = Booking { advertiser, from: at("18:00:00", day), until: at("22:00:00", day) }
  Item { id, content: "{advertiser}-ad", start: at(clock, day), frames: 750, booking }
}

// A spot whose hours began an hour before the scenes do, and last a week.
pub fn open_spot(id: Str, start: Moment, advertiser: Str = "acme") -> Item {
  booked = spot(id, "00:00:00", advertiser).with_hours(at("08:00:00"), at("22:00:00", day: 8))
  Item { ..booked, start }
}

// Unless it's given a content, that's the same as its id.
pub fn program(id: Str, clock: Str, frames: Int, content: Str? = none) -> Item {
  Item { id, content: content else id, start: at(clock), frames, booking: none }
}

fn Item.bought(self) -> Booking { @booking else panic("only a spot has a booking") }

pub fn Item.priced(self, price: Int) -> Item {
  Item { ..self, booking: Booking { ..@bought(), price } }
}

pub fn Item.in_place_of(self, original: Str) -> Item {
  Item { ..self, booking: Booking { ..@bought(), replaces: original } }
}

pub fn Item.with_hours(self, from: Moment, until: Moment) -> Item {
  Item { ..self, booking: Booking { ..@bought(), from, until } }
}

// The spot keeps its content.
pub fn Item.sold_to(self, advertiser: Str) -> Item {
  Item { ..self, booking: Booking { ..@bought(), advertiser } }
}

pub fn schedule(scheduler: TestClient, items: [Item]) -> Reply {
  scheduler.post("/plan", json.object().put("items", items).finish())
}

pub data Event { kind: Text, at: Moment, content: Text? = none, to: Text? = none }
pub Event is Json { kind as "type" }

pub fn started(clock: Str, content: Str = "acme-ad", day: Int = 1) -> Event {
  Event { kind: "started", at: at(clock, day), content }
}

pub fn stopped(clock: Str, content: Str = "acme-ad", day: Int = 1) -> Event {
  Event { kind: "stopped", at: at(clock, day), content }
}

pub fn played(from: Str, until: Str, content: Str = "acme-ad", day: Int = 1) -> List<Event> {
  [started(from, content, day), stopped(until, content, day)]
}

pub fn switch(clock: Str, to: Str, day: Int = 1) -> Event {
  Event { kind: "switched", at: at(clock, day), to }
}

pub fn report(machine: TestClient, events: [Event]) -> Reply {
  machine.post("/events", json.object().put("events", events).finish())
}

pub fn bill(caller: TestClient, until: Moment, advertiser: Str = "acme") -> Reply {
  caller.post("/advertisers/{advertiser}/statements", json.object().put("until", until).finish())
}
