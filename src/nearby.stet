// Reads the plays around one moment from the log, without going through any content's whole
// history. That's how a report finds what aired beside a spot. It has to agree with
// src/plays.stet.
import ./airings { Play }
import ./frames { Frame, Span }
import ./playout { PlayoutLog }
import ./plays { new_play, plays_before_any_stop }
import ./stops { max_lag, share_out, Started }

// One machine's copies of a content that are near enough to take each other's stops, and the stop
// that each has.
pub type Run { copies: List<Started>, ends: List<Int?> }

// The last run that a report read, by machine and content. Without it, a long run would be read
// again for each of its copies.
pub type KnownRuns = Map<(Text, Text), Run>

// Whether `content` is the last thing that `machine` had started by `frame`.
pub spec fn last_started(log: PlayoutLog, machine: Str, content: Str, frame: Int) -> Bool {
  any start: Int {
    log.starts.row((machine, start)) == content and start <= frame and every at: Int {
      if start < at <= frame { log.starts.row((machine, at)) is none }
    }
  }
}

// Whether `machine` was in a copy at `frame` that no stop could have ended, even one on the frame
// that it began.
pub spec fn is_surely_playing_something(log: PlayoutLog, machine: Str, frame: Int) -> Bool {
  any content: Text {
    any start: Int {
      plays_before_any_stop(log, machine, content, start, frame)
        and log.stops.row((machine, content, start)) is none
    }
  }
}

// Returns each play that `machine` could have been in during `span`, with its content. They're the
// plays that `plays_of` gives, but finding them doesn't take a content's whole history.
pub fn plays_during(
  log: PlayoutLog,
  machine: Str,
  span: Span,
  now: Frame,
  edit known: KnownRuns,
) -> List<(Text, Play)> {
  claim every (content, play) in result {
    every frame in play.span.from..play.span.until { last_started(log, machine, content, frame) }
  }

  claim every frame in span.from..span.until {
    if frame < now and is_surely_playing_something(log, machine, frame) {
      any (_, play) in result { play.span.has(frame) }
    }
  }

  starts = starts_for(log, machine, span)
  var plays = List<(Text, Play)>()
  for done, ((_, from), content) in starts {
    invariant plays.size == done
    invariant every i in 0..done {
      every frame in 0..now {
        if plays_before_any_stop(log, machine, starts[i].1, starts[i].0.1, frame)
            and log.stops.row((machine, starts[i].1, starts[i].0.1)) is none {
          plays[i].1.span.has(frame)
        }
      }
    }

    started = Started { at: from, next_start: log.next_start(machine, from) }
    stop = stop_without_run(log, machine, content, started)
      else stop_in_run(log, machine, content, from, edit known)
    plays.push((content, new_play(machine, started, stop, now)))
  }

  plays
}

// Returns the machine's starts up to the end of `span`, from the last one at or before it begins.
fn starts_for(log: PlayoutLog, machine: Str, span: Span) -> List<((Text, Int), Text)> {
  claim every (key, content) in result { key.0 == machine and log.starts.row(key) == content }
  claim every start: Int {
    is_replaced = any at: Int {
      start < at <= span.from and log.starts.row((machine, at)) is not none
    }

    if start < span.until and log.starts.row((machine, start)) is not none and not is_replaced {
      any (key, _) in result { key.1 == start }
    }
  }

  from = latest_start(log, machine, span.from) else span.from
  log.starts.all().under(machine).from((machine, from)).before((machine, span.until)).to_list()
}

fn latest_start(log: PlayoutLog, machine: Str, through: Int) -> Int? {
  claim if result is some(latest) {
    latest <= through and log.starts.row((machine, latest)) is not none
  }

  claim every at: Int {
    if at <= through and log.starts.row((machine, at)) is not none {
      result is some(latest) and at <= latest
    }
  }

  log.starts.all().under(machine).through((machine, through)).reversed().limit(1).keys().first()?.1
}

// Returns the copy's stop, or none if it takes the run around the copy to tell.
fn stop_without_run(log: PlayoutLog, machine: Str, content: Str, started: Started) -> Int? {
  claim if result is some(stop) {
    stop > started.at and log.stops.row((machine, content, stop)) is not none
  }

  first = try next_stop(log, machine, content, started.at)
  is_settled = started.is_settled_by(first, () => next_stop(log, machine, content, first))
  if is_settled { first } else { none }
}

fn next_stop(log: PlayoutLog, machine: Str, content: Str, after: Int) -> Int? {
  claim if result is some(next) {
    next > after and log.stops.row((machine, content, next)) is not none
  }

  // The prover can't follow a bound on a key of three parts, so this is tested, and the bound is
  // checked below.
  tested claim result == log.stops_of(machine, content).first_where(at => at > after)

  stops = log.stops.all().under((machine, content)).after((machine, content, after))
  next = try stops.limit(1).keys().first()?.2
  if next <= after { panic("the walk began after that frame") }
  next
}

fn stop_in_run(
  log: PlayoutLog,
  machine: Str,
  content: Str,
  start: Int,
  edit known: KnownRuns,
) -> Int? {
  claim if result is some(stop) {
    stop >= start and log.stops.row((machine, content, stop)) is not none
  }

  if known.get((machine, content))?.position_of(start) is none {
    known[(machine, content)] = run_around(log, machine, content, start)
  }

  run = known[(machine, content)]
  stop = try run.ends[run.position_of(start) else panic("a copy is in the run around it")]
  if stop < start or not log.stops.has((machine, content, stop)) {
    panic("a run has only stops that were reported after their copies began")
  }

  stop
}

fn Run.position_of(self, start: Int) -> Size? {
  position = @copies.partition_point(started => started.at < start)
  if @copies.get(position)?.at == start { position } else { none }
}

// Reads the run that has the copy which began at `start`. It ends where no stop could be in time
// for copies on both sides.
fn run_around(log: PlayoutLog, machine: Str, content: Str, start: Int) -> Run {
  var first = start
  for row in log.starts.all().under(machine).before((machine, start)).reversed() {
    at = row.key().1
    if row.value() == content { first = at } else if first - at > max_lag { break }
  }

  var copies = List<Started>()
  for row in log.starts.all().under(machine).from((machine, first)) {
    at = row.key().1
    if edit copies.last() is some(latest) {
      if latest.next_start is none { latest.next_start = at }
      if at > latest.latest_stop() { break }
    }

    if row.value() == content { copies.push(Started { at, next_start: none }) }
  }

  stops = log.stops.all()
    .from((machine, content, first))
    .through((machine, content, copies[copies.size - 1].latest_stop()))
    .map(row => row.key().2)
  ends = share_out(copies, stops)
  Run { copies, ends }
}
