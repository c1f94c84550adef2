// Checks which stop ends which copy.
import ./playout { Event, log_of, start, stop }

// Each of the commercial's plays, as when it began and ended, and whether it had a stop.
pub fn plays_after(events: [(Int, Event)]) -> List<(Int, Int, Bool)> {
  plays_of(log_of(events), "ad", now: 99)
    .map(play => (Int(play.span.from), Int(play.span.until), play.has_stop))
}

test "copies that run back to back each get their own stop" {
  expect plays_after([(0, start), (30, stop), (30, start), (60, stop)])
    == [(0, 30, true), (30, 60, true)]
}

test "a play with no stop lasts until the next start, or until now" {
  expect plays_after([(0, start), (40, start), (70, stop)]) == [(0, 40, false), (40, 70, true)]
  expect plays_after([(0, start), (20, :stopped("news"))]) == [(0, 99, false)]
}

test "a machine plays one thing at a time" {
  expect plays_after([(0, start), (20, :started("news")), (30, stop)]) == [(0, 20, true)]
}

test "a stop may come 300 frames after the next start, and no later" {
  moved_on: List<(Int, Event)> = [(0, start), (20, :started("news"))]
  expect plays_after(moved_on + [(320, stop)]) == [(0, 20, true)]
  expect plays_after(moved_on + [(321, stop)]) == [(0, 20, false)]
  expect plays_after(moved_on + [(321, start), (321, stop)]) == [(0, 20, false), (321, 321, true)]
}

test "a stop may come 300 frames after the next copy's start, if that copy has a later one" {
  touching: List<(Int, Event)> = [(0, start), (20, start), (500, :started("news"))]
  expect plays_after(touching + [(320, stop), (800, stop)]) == [(0, 20, true), (20, 500, true)]
  expect plays_after(touching + [(321, stop), (800, stop)]) == [(0, 20, false), (20, 321, true)]
  expect plays_after(touching + [(320, stop), (801, stop)]) == [(0, 20, false), (20, 320, true)]
}

test "a lost stop among late ones clips the late copies before it, and none after" {
  starts = [0, 750, 1500, 2250, 3000].map(at => (at, start)) + [(3750, Event.started("news"))]
  expect plays_after(starts + [751, 1501, 3001, 3751].map(at => (at, stop))) == [
    (0, 750, false),
    (750, 751, true),
    (1500, 1501, true),
    (2250, 3000, true),
    (3000, 3750, true),
  ]
}

test "a stray stop adds nothing, and a play that only stops at once has no frames" {
  expect plays_after([(5, stop), (10, start), (10, stop)]) == [(10, 10, true)]
  expect plays_after([(5, stop), (10, start), (10, stop), (50, stop)]) == [(10, 50, true)]
}
