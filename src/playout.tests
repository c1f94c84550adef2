fn log_of(events: [(Int, Event)]) -> PlayoutLog {
  var log = PlayoutLog()
  for (at, event) in events { expect log.record("main", at, event) }
  log
}

fn plays_after(events: [(Int, Event)]) -> List<(Int, Int, Bool)> {
  log_of(events)
    .plays_of("ad", now: 99)
    .map(play => (Int(play.span.from), Int(play.span.until), play.has_stop))
}

const start = Event.started("ad")
const stop = Event.stopped("ad")

test "copies that run back to back each get their own stop" {
  expect plays_after([(0, start), (30, stop), (30, start), (60, stop)])
    == [(0, 30, true), (30, 60, true)]
}

test "a play with no stop lasts until the next start, or until now" {
  expect plays_after([(0, start), (40, start), (70, stop)]) == [(0, 40, false), (40, 70, true)]
  expect plays_after([(0, start), (20, :stopped("news"))]) == [(0, 99, false)]
}

test "a machine plays one thing at a time" {
  expect plays_after([(0, start), (20, :started("news")), (30, stop)]) == [(0, 20, true)]
}

test "a stop may come 300 frames after the next start, and no later" {
  moved_on: List<(Int, Event)> = [(0, start), (20, :started("news"))]
  expect plays_after(moved_on + [(320, stop)]) == [(0, 20, true)]
  expect plays_after(moved_on + [(321, stop)]) == [(0, 20, false)]
  expect plays_after(moved_on + [(321, start), (321, stop)]) == [(0, 20, false), (321, 321, true)]
}

test "a stray stop adds nothing, and a play that stops at once has no frames" {
  expect plays_after([(5, stop), (10, start), (10, stop), (50, stop)]) == [(10, 10, true)]
}

type Tick = Int where 0 <= it < 12

test "the order and the repeats of reports make no difference" (
  starts: List<Tick>,
  stops: List<Tick>,
  cuts: List<Tick>,
) {
  events = starts.map(at => (Int(at), start))
    + stops.map(at => (Int(at), stop))
    + cuts.map(at => (Int(at), Event.switched("machine-{at % 2}")))
  (in_order, jumbled) =
    (log_of(events.sorted_by(event => event.0)), log_of(events.reversed() + events))
  expect jumbled.plays_of("ad", 99) == in_order.plays_of("ad", 99)
  expect jumbled.all_switches() == in_order.all_switches()
}
