import ./plays { plays_of }
import ./switches { all_switches }

pub const start = Event.started("ad")
pub const stop = Event.stopped("ad")

// A log in which main reported these events, at these frames.
pub fn log_of(events: [(Int, Event)]) -> PlayoutLog {
  var log = PlayoutLog()
  for (at, event) in events { expect log.record("main", at, event) }
  log
}

type Tick = Int where 0 <= it < 12

test "the order and the repeats of reports make no difference" (
  starts: List<Tick>,
  stops: List<Tick>,
  cuts: List<Tick>,
) {
  events = starts.map(at => (Int(at), start))
    + stops.map(at => (Int(at), stop))
    + cuts.map(at => (Int(at), Event.switched("machine-{at % 2}")))
  (in_order, jumbled) =
    (log_of(events.sorted_by(event => event.0)), log_of(events.reversed() + events))
  expect plays_of(jumbled, "ad", 99) == plays_of(in_order, "ad", 99)
  expect all_switches(jumbled) == all_switches(in_order)
}
