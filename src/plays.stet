// Reads every play of one content from the log. A play is one machine's copy, from its start until
// it was stopped or replaced, whether or not it was on the air.
import ./airings { are_one_at_a_time, Play }
import ./frames { Frame, Span }
import ./playout { PlayoutLog }
import ./stops { are_in_turn, share_out, Started }

// In the claims' terms below, "the copy" is the one of `content` that `machine` started at `start`.

// Whether the copy's start and a stop at `stop` were both reported, and the machine hadn't started
// anything again over 300 frames before that stop.
spec fn is_stop_in_time(
  log: PlayoutLog,
  machine: Str,
  content: Str,
  start: Int,
  stop: Int,
) -> Bool {
  log.starts.row((machine, start)) == content
    and log.stops.row((machine, content, stop)) is not none
    and start <= stop
    and every at: Int {
      if start < at and log.starts.row((machine, at)) is not none { stop - at <= 300 }
    }
}

// Whether some stop after `frame` is in time for the copy.
spec fn has_stop_in_time_after(
  log: PlayoutLog,
  machine: Str,
  content: Str,
  start: Int,
  frame: Int,
) -> Bool {
  any stop: Int {
    stop > frame and is_stop_in_time(log, machine, content, start, stop)
  }
}

// Whether a stop is in time for the copy, after its first frame and no later than the next copy's.
pub spec fn stops_ahead_of_next_copy(
  log: PlayoutLog,
  machine: Str,
  content: Str,
  start: Int,
) -> Bool {
  any stop: Frame {
    stop > start and is_stop_in_time(log, machine, content, start, stop) and every at: Int {
      if start < at < stop { log.starts.row((machine, at)) != content }
    }
  }
}

// Whether any stop at `frame` is in time for an earlier copy, and this one has a later stop.
spec fn may_run_past(log: PlayoutLog, machine: Str, content: Str, start: Int, frame: Int) -> Bool {
  log.stops.row((machine, content, frame)) is none
    or (has_stop_in_time_after(log, machine, content, start, frame) and any earlier: Int {
      earlier < start and is_stop_in_time(log, machine, content, earlier, frame)
    })
}

// Whether `stop` is in time for the copy, and each copy that began in between has a later one.
spec fn stop_robs_no_later_copy(
  log: PlayoutLog,
  machine: Str,
  content: Str,
  start: Int,
  stop: Int,
) -> Bool {
  is_stop_in_time(log, machine, content, start, stop) and every at: Int {
    if start < at < stop and log.starts.row((machine, at)) == content {
      has_stop_in_time_after(log, machine, content, at, stop)
    }
  }
}

// Whether the copy had begun by `frame`, and its machine had since reported no other start, and no
// stop of that content.
pub spec fn plays_before_any_stop(
  log: PlayoutLog,
  machine: Str,
  content: Str,
  start: Int,
  frame: Int,
) -> Bool {
  log.starts.row((machine, start)) == content and start <= frame and every at: Int {
    if start < at <= frame {
      log.starts.row((machine, at)) is none and log.stops.row((machine, content, at)) is none
    }
  }
}

// The same, but its machine may have reported an earlier copy's stop late.
pub spec fn plays_before_own_stop(
  log: PlayoutLog,
  machine: Str,
  content: Str,
  start: Int,
  frame: Int,
) -> Bool {
  log.starts.row((machine, start)) == content and start <= frame and every at: Int {
    if start < at <= frame {
      log.starts.row((machine, at)) is none and may_run_past(log, machine, content, start, at)
    }
  }
}

// Whether the machine reported that it started `content` then, and before the play's end reported
// no other start, and no stop of it but an earlier copy's. If the play has a stop, that was
// reported too.
pub spec fn bears_out(log: PlayoutLog, play: Play, content: Str) -> Bool {
  Play { machine, span, has_stop, .. } = play
  log.starts.row((machine, span.from)) == content
    and every at: Int {
      if span.from < at < span.until {
        log.starts.row((machine, at)) is none and may_run_past(log, machine, content, span.from, at)
      }
    }
    and if has_stop {
      any stop: Int {
        stop >= span.until and stop_robs_no_later_copy(log, machine, content, span.from, stop)
      }
    }
}

// Whether the play lasts until a stop, another start or `now`. If a later stop is its own, it has
// a stop and some frames.
spec fn gives_in_full(log: PlayoutLog, play: Play, content: Str, now: Int) -> Bool {
  Play { machine, span, has_stop, .. } = play
  is_stopped = span.until >= span.from and log.stops.row((machine, content, span.until)) is not none
  is_replaced = span.until > span.from and log.starts.row((machine, span.until)) is not none
  (if has_stop {
    is_stopped or is_replaced
  } else {
    is_replaced or span.until == max(span.from, now)
  })
    and if stops_ahead_of_next_copy(log, machine, content, span.from) {
      has_stop and span.size() > 0
    }
}

// A play ends at its stop, or when its machine starts anything else. With neither, it lasts to
// `now`.
pub fn plays_of(log: PlayoutLog, content: Str, now: Frame) -> List<Play> {
  claim every play in result {
    bears_out(log, play, content) and gives_in_full(log, play, content, now) and not play.is_frozen
  }

  claim are_one_at_a_time(result)

  // Every start has a play.
  claim every machine: Text {
    every at: Int {
      if log.starts.row((machine, at)) == content {
        any play in result { play.machine == machine and play.span.from == at }
      }
    }
  }

  starts = log.starts_of(content)
  machines = machines_in(starts)
  var plays = List<Play>()
  for done, machine in machines {
    invariant every play in plays {
      any i in 0..done { machines[i] == play.machine }
    }

    invariant every i in 0..done { has_every_play(log, plays, machines[i], content) }

    plays += plays_by(log, machine, content, starts, now)
  }

  plays
}

fn machines_in(starts: [(Text, Int)]) -> List<Text> {
  claim every j in 0..result.size {
    every i in 0..j { result[i] != result[j] }
  }

  claim every key in starts { result.has(key.0) }

  var machines = Set<Text>()
  for (machine, _) in starts { machines.add(machine) }
  machines.keys()
}

spec fn has_every_play(log: PlayoutLog, plays: [Play], machine: Str, content: Str) -> Bool {
  every at: Int {
    if log.starts.row((machine, at)) == content {
      any play in plays { play.machine == machine and play.span.from == at }
    }
  }
}

fn plays_by(
  log: PlayoutLog,
  machine: Str,
  content: Str,
  starts: [(Text, Int)],
  now: Frame,
) -> List<Play> {
  proved require log.lists_starts(starts, content)
  claim every play in result {
    play.machine == machine
      and bears_out(log, play, content)
      and gives_in_full(log, play, content, now)
      and not play.is_frozen
  }

  claim are_one_at_a_time(result) and has_every_play(log, result, machine, content)

  copies = copies_of(log, machine, content, starts)
  stops = log.stops_of(machine, content)
  ends = share_out(copies, stops)
  var plays = List<Play>()
  for index, started in copies {
    invariant plays.size == index
    invariant every i in 0..index {
      plays[i].machine == machine
        and plays[i].span.from == copies[i].at
        and not plays[i].is_frozen
        and bears_out(log, plays[i], content)
        and gives_in_full(log, plays[i], content, now)
    }

    play = new_play(machine, started, ends[index], now)
    prove every i in 0..copies.size {
      if ends[i] is some(stop) { is_stop_in_time(log, machine, content, copies[i].at, stop) }
    }

    prove if ends[index] is some(stop) {
      stop_robs_no_later_copy(log, machine, content, started.at, stop)
    }

    prove every at in play.span.from + 1..play.span.until {
      may_run_past(log, machine, content, started.at, at)
    }

    prove bears_out(log, play, content)
    prove gives_in_full(log, play, content, now)
    plays.push(play)
  }

  plays
}

// Whether the machine started `content` then, and next started anything just when it says.
spec fn has_copy(log: PlayoutLog, started: Started, machine: Str, content: Str) -> Bool {
  log.starts.row((machine, started.at)) == content
    and (if started.next_start is some(next) {
      next > started.at and log.starts.row((machine, next)) is not none
    })
    and every at: Int {
      if at > started.at and log.starts.row((machine, at)) is not none {
        started.next_start is some(next) and next <= at
      }
    }
}

fn copies_of(log: PlayoutLog, machine: Str, content: Str, starts: [(Text, Int)]) -> List<Started> {
  proved require log.lists_starts(starts, content)
  claim are_in_turn(result) and every started in result { has_copy(log, started, machine, content) }
  claim every at: Int {
    if log.starts.row((machine, at)) == content {
      any started in result { started.at == at }
    }
  }

  var copies = List<Started>()
  for done, (by, at) in starts {
    invariant every started in copies {
      any i in 0..done { starts[i].0 == machine and starts[i].1 == started.at }
    }

    invariant every i in 0..done {
      starts[i].0 != machine or any started in copies { started.at == starts[i].1 }
    }

    if by == machine {
      copies.push(Started { at, next_start: log.next_start(machine, at) })
    }
  }

  copies
}

pub fn new_play(machine: Str, started: Started, stop: Int?, now: Frame) -> Play {
  until = match (stop, started.next_start) {
    (some(stopped), some(replaced)) => min(stopped, replaced)
    (some(stopped), none) => stopped
    (none, some(replaced)) => replaced
    (none, none) => max(started.at, now)
  }

  Play { machine, span: Span { from: started.at, until }, has_stop: stop is not none }
}
