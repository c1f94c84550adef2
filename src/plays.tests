// Checks which stop ends which copy, and that src/nearby.stet reads the same plays.
import ./nearby { KnownRuns, plays_during }
import ./playout { Event, log_of, start, stop }

fn plays_after(events: [(Int, Event)]) -> List<(Int, Int, Bool)> {
  plays_of(log_of(events), "ad", now: 99)
    .map(play => (Int(play.span.from), Int(play.span.until), play.has_stop))
}

test "copies that run back to back each get their own stop" {
  expect plays_after([(0, start), (30, stop), (30, start), (60, stop)])
    == [(0, 30, true), (30, 60, true)]
}

test "a play with no stop lasts until the next start, or until now" {
  expect plays_after([(0, start), (40, start), (70, stop)]) == [(0, 40, false), (40, 70, true)]
  expect plays_after([(0, start), (20, :stopped("news"))]) == [(0, 99, false)]
}

test "a machine plays one thing at a time" {
  expect plays_after([(0, start), (20, :started("news")), (30, stop)]) == [(0, 20, true)]
}

test "a stop may come 300 frames after the next start, and no later" {
  moved_on: List<(Int, Event)> = [(0, start), (20, :started("news"))]
  expect plays_after(moved_on + [(320, stop)]) == [(0, 20, true)]
  expect plays_after(moved_on + [(321, stop)]) == [(0, 20, false)]
  expect plays_after(moved_on + [(321, start), (321, stop)]) == [(0, 20, false), (321, 321, true)]
}

test "a stop may come 300 frames after the next copy's start, if that copy has a later one" {
  touching: List<(Int, Event)> = [(0, start), (20, start), (500, :started("news"))]
  expect plays_after(touching + [(320, stop), (800, stop)]) == [(0, 20, true), (20, 500, true)]
  expect plays_after(touching + [(321, stop), (800, stop)]) == [(0, 20, false), (20, 321, true)]
  expect plays_after(touching + [(320, stop), (801, stop)]) == [(0, 20, false), (20, 320, true)]
}

test "a lost stop among late ones clips the late copies before it, and none after" {
  starts = [0, 750, 1500, 2250, 3000].map(at => (at, start)) + [(3750, Event.started("news"))]
  expect plays_after(starts + [751, 1501, 3001, 3751].map(at => (at, stop))) == [
    (0, 750, false),
    (750, 751, true),
    (1500, 1501, true),
    (2250, 3000, true),
    (3000, 3750, true),
  ]
}

test "a stray stop adds nothing, and a play that only stops at once has no frames" {
  expect plays_after([(5, stop), (10, start), (10, stop)]) == [(10, 10, true)]
  expect plays_after([(5, stop), (10, start), (10, stop), (50, stop)]) == [(10, 50, true)]
}

type Tick = Int where 0 <= it < 12

type Content = ad | news
data Reports { started: Content?, stops_ad: Bool, stops_news: Bool }

// A step is a frame, or so long that a stop three steps late is just in time, or just too late.
test "looking up a span finds the same plays as reading the whole log" (
  steps: [Reports; 12],
  spans: [(Tick, Tick); 4],
  now: Tick,
) {
  step = each(1, 100, 101)
  var log = PlayoutLog()
  for tick, reports in steps {
    // The machines on either side of main in the log's order are a step behind it.
    for (machine, at) in [("a", tick + 1), ("main", tick), ("z", tick + 1)] {
      if reports.started is some(content) {
        expect log.record(machine, at * step, :started(content.name))
      }

      if reports.stops_ad { expect log.record(machine, at * step, :stopped("ad")) }
      if reports.stops_news { expect log.record(machine, at * step, :stopped("news")) }
    }
  }

  var all = List<(Text, Play)>()
  for content in ["ad", "news"] {
    for play in plays_of(log, content, now * step) {
      if play.machine == "main" { all.push((content, play)) }
    }
  }

  all.sort_by(((_, play)) => play.span.from)
  var known = KnownRuns()
  for (from, width) in spans {
    span = Span { from: from * step, until: (from + width) * step + 1 }
    first = all.last_where(((_, play)) => play.span.from <= span.from)?.1.span.from else 0
    expect plays_during(log, "main", span, now * step, edit known)
      == all.filter(((_, play)) => first <= play.span.from < span.until)
  }
}

test "a stop on the frame of a run's first start doesn't reach the last copy" {
  run = [10, 20, 30].flat_map(at => [(at, start), (at + 10, stop)])
  for events in [run, run + [(10, stop)]] {
    var known = KnownRuns()
    found = plays_during(log_of(events), "main", Span { from: 35, until: 36 }, 99, edit known)
    expect found.map(((_, play)) => play.span) == [Span { from: 30, until: 40 }]
    expect plays_after(events).last() == (30, 40, true)
  }
}

type CopyLength = one_frame | two_frames | short | longest_lag | over_longest_lag | long

fn CopyLength.frames(self) -> Int { [1, 2, 125, 300, 301, 750][Int(self)] }

// Copies that run back to back, from frame 1000.
fn run_of(lengths: [CopyLength]) -> List<Span> {
  var at = 1000
  lengths.map(length => {
    at += length.frames()
    Span { from: at - length.frames(), until: at }
  })
}

// Expects both ways of reading the log to give just these frames to the copy, and a stop.
fn expect_played(log: PlayoutLog, span: Span) {
  play = Play { machine: "main", span, has_stop: true }
  expect plays_of(log, "ad", now: 9999).has(play)
  var known = KnownRuns()
  expect plays_during(log, "main", span, 9999, edit known) == [("ad", play)]
}

type Slip = lost_start | lost_stop | extra_stop | extra_start | extra_start_of_news

test "among back-to-back copies, one lost or extra report changes no other copy" (
  lengths: [CopyLength; 4],
  is_followed: Bool,
  offset: u16,
) {
  run = run_of(lengths)
  for slip in Slip.all {
    for own in run {
      var events = run.flat_map(span => [(Int(span.from), start), (Int(span.until), stop)])
      if is_followed { events.push((run[3].until, :started("news"))) }

      at = own.from + offset % own.size()
      match slip {
        :lost_start => events.retain(event => event != (own.from, start))
        :lost_stop => events.retain(event => event != (own.until, stop))
        :extra_stop => events.push((at, stop))
        :extra_start => events.push((at, start))
        :extra_start_of_news => if at > own.from { events.push((at, :started("news"))) }
      }

      log = log_of(events)
      for other in run.filter(span => span != own) { expect_played(log, other) }
    }
  }
}

type Lag = none_at_all | one_frame | short_copy | almost_longest | longest

// A stop may come after several short copies have begun, or after their stops.
test "back-to-back copies keep all their frames, whichever stops are up to 300 frames late" (
  copies: [(CopyLength, Lag); 5],
) {
  run = run_of(copies.map(one => one.0))
  var events: List<(Int, Event)> = [(run[4].until, :started("news"))]
  for index, span in run {
    var at = span.until + [0, 1, 125, 299, 300][Int(copies[index].1)]

    // Two stops on one frame would be one report.
    while events.has((at, stop)) {
      at += if at > span.until + 150 { -1 } else { 1 }
    }

    events += [(Int(span.from), start), (at, stop)]
  }

  log = log_of(events)
  for span in run { expect_played(log, span) }
}
