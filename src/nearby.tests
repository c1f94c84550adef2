// Checks both ways of reading plays together. These tests also exercise the tested claim on
// `next_stop`, which only this module's tests do.
import ./playout { Event, log_of, start, stop }
import ./plays { plays_after, plays_of }

type Tick = Int where 0 <= it < 12

type Content = ad | news
data Reports { started: Content?, stops_ad: Bool, stops_news: Bool }

// A step is a frame, or so long that a stop three steps late is just in time, or just too late.
test "looking up a span finds the same plays as reading the whole log" (
  steps: [Reports; 12],
  spans: [(Tick, Tick); 4],
  now: Tick,
) {
  step = each(1, 100, 101)
  var log = PlayoutLog()
  for tick, reports in steps {
    // The machines on either side of main in the log's order are a step behind it.
    for (machine, at) in [("a", tick + 1), ("main", tick), ("z", tick + 1)] {
      if reports.started is some(content) {
        expect log.record(machine, at * step, :started(content.name))
      }

      if reports.stops_ad { expect log.record(machine, at * step, :stopped("ad")) }
      if reports.stops_news { expect log.record(machine, at * step, :stopped("news")) }
    }
  }

  var all = List<(Text, Play)>()
  for content in ["ad", "news"] {
    for play in plays_of(log, content, now * step) {
      if play.machine == "main" { all.push((content, play)) }
    }
  }

  all.sort_by(((_, play)) => play.span.from)
  var known = KnownRuns()
  for (from, width) in spans {
    span = Span { from: from * step, until: (from + width) * step + 1 }
    first = all.last_where(((_, play)) => play.span.from <= span.from)?.1.span.from else 0
    expect plays_during(log, "main", span, now * step, edit known)
      == all.filter(((_, play)) => first <= play.span.from < span.until)
  }
}

test "a stop on the frame of a run's first start doesn't reach the last copy" {
  run = [10, 20, 30].flat_map(at => [(at, start), (at + 10, stop)])
  for events in [run, run + [(10, stop)]] {
    var known = KnownRuns()
    found = plays_during(log_of(events), "main", Span { from: 35, until: 36 }, 99, edit known)
    expect found.map(((_, play)) => play.span) == [Span { from: 30, until: 40 }]
    expect plays_after(events).last() == (30, 40, true)
  }
}

type CopyLength = one_frame | two_frames | short | longest_lag | over_longest_lag | long

fn CopyLength.frames(self) -> Int { [1, 2, 125, 300, 301, 750][Int(self)] }

// Copies that run back to back, from frame 1000.
fn run_of(lengths: [CopyLength]) -> List<Span> {
  var at = 1000
  lengths.map(length => {
    at += length.frames()
    Span { from: at - length.frames(), until: at }
  })
}

// Expects both ways of reading the log to give just these frames to the copy, and a stop.
fn expect_played(log: PlayoutLog, span: Span) {
  play = Play { machine: "main", span, has_stop: true }
  expect plays_of(log, "ad", now: 9999).has(play)
  var known = KnownRuns()
  expect plays_during(log, "main", span, 9999, edit known) == [("ad", play)]
}

type Slip = lost_start | lost_stop | extra_stop | extra_start | extra_start_of_news

test "among back-to-back copies, one lost or extra report changes no other copy" (
  lengths: [CopyLength; 4],
  is_followed: Bool,
  offset: u16,
) {
  run = run_of(lengths)
  for slip in Slip.all {
    for own in run {
      var events = run.flat_map(span => [(Int(span.from), start), (Int(span.until), stop)])
      if is_followed { events.push((run[3].until, :started("news"))) }

      at = own.from + offset % own.size()
      match slip {
        :lost_start => events.retain(event => event != (own.from, start))
        :lost_stop => events.retain(event => event != (own.until, stop))
        :extra_stop => events.push((at, stop))
        :extra_start => events.push((at, start))
        :extra_start_of_news => if at > own.from { events.push((at, :started("news"))) }
      }

      log = log_of(events)
      for other in run.filter(span => span != own) { expect_played(log, other) }
    }
  }
}

type Lag = none_at_all | one_frame | short_copy | almost_longest | longest

// A stop may come after several short copies have begun, or after their stops.
test "back-to-back copies keep all their frames, whichever stops are up to 300 frames late" (
  copies: [(CopyLength, Lag); 5],
) {
  run = run_of(copies.map(one => one.0))
  var events: List<(Int, Event)> = [(run[4].until, :started("news"))]
  for index, span in run {
    var at = span.until + [0, 1, 125, 299, 300][Int(copies[index].1)]

    // Two stops on one frame would be one report.
    while events.has((at, stop)) {
      at += if at > span.until + 150 { -1 } else { 1 }
    }

    events += [(Int(span.from), start), (at, stop)]
  }

  log = log_of(events)
  for span in run { expect_played(log, span) }
}
