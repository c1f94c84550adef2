// Works out which machine was on the air when, from the switches in the log.
import sorted { SortedMap }
import ./frames { Frame, last_frame, Span }
import ./playout { PlayoutLog }

// `machine` is on the air from `at` until the next switch. Before the first switch, none is.
pub data Switch { at: Frame, machine: Text }

pub spec fn are_in_order(switches: [Switch]) -> Bool {
  every j in 0..switches.size {
    every i in 0..j { switches[i].at < switches[j].at }
  }
}

// Whether the last switch at or before `frame` was to `machine`.
pub spec fn is_on_air(switches: [Switch], machine: Str, frame: Int) -> Bool {
  any i in 0..switches.size {
    switches[i].machine == machine
      and switches[i].at <= frame
      and every later in i + 1..switches.size { frame < switches[later].at }
  }
}

// The frames from a switch to `machine` until the next switch.
pub data Turn { machine: Str, span: Span }

// The turn that begins with the switch at `index`.
pub fn turn_at(switches: [Switch], index: Size) -> Turn {
  proved require index < switches.size
  claim if are_in_order(switches) {
    every frame in result.span.from..result.span.until {
      is_on_air(switches, result.machine, frame)
    }
  }

  until = switches.get(index + 1)?.at else last_frame
  Turn { machine: switches[index].machine, span: Span { from: switches[index].at, until } }
}

// Returns the positions `first..end` of the turns that have some of `span`. A report asks this of
// every play, so it makes no list.
pub fn turns_during(switches: [Switch], span: Span) -> (Size, Size) {
  claim result.0 <= result.1 <= switches.size
  claim if are_in_order(switches) {
    every machine: Text {
      every frame in span.from..span.until {
        if is_on_air(switches, machine, frame) {
          any index in result.0..result.1 {
            turn_at(switches, index).machine == machine and turn_at(switches, index).span.has(frame)
          }
        }
      }
    }
  }

  first = max(switches.partition_point(switch => switch.at <= span.from) - 1, 0)
  count = switches[first..].find_where(switch => switch.at >= span.until) else switches.size - first
  (first, first + count)
}

// Whether the last switch that was reported at or before `frame` was to `machine`.
pub spec fn has_on_air(log: PlayoutLog, machine: Str, frame: Int) -> Bool {
  any at: Int {
    log.switches.row(at) == machine and at <= frame and every later: Int {
      if at < later <= frame { log.switches.row(later) is none }
    }
  }
}

pub spec fn lists_switches(log: PlayoutLog, switches: [Switch]) -> Bool {
  are_in_order(switches) and every machine: Text {
    every frame: Frame {
      is_on_air(switches, machine, frame) == has_on_air(log, machine, frame)
    }
  }
}

// Returns the switches in order of time, without those to a machine that was already on the air.
pub fn all_switches(log: PlayoutLog) -> List<Switch> {
  claim lists_switches(log, result)

  var upcoming = first_switches(log), switches = List<Switch>()
  loop {
    invariant are_in_order(switches) and awaits(log, upcoming, switches.last())
    invariant every machine: Text {
      every frame: Frame {
        if switches.last() is some(latest) and frame < latest.at {
          is_on_air(switches, machine, frame) == has_on_air(log, machine, frame)
        }
      }
    }

    next = next_change(log, edit upcoming, switches.last()) else return switches
    switches.push(next)
  }
}

// The frame of the next switch to each machine that's off the air. The earliest is the next change,
// so no repeat is ever read. A SortedSet has no claims for a proof to use.
type Upcoming = SortedMap<Int, ()>

spec fn is_after(at: Int, latest: Switch?) -> Bool {
  not (latest is some(switch) and at <= switch.at)
}

spec fn is_foreseen(log: PlayoutLog, upcoming: Upcoming, at: Int) -> Bool {
  any first: Int {
    upcoming.has(first) and first <= at and log.switches.row(first) == log.switches.row(at)
  }
}

// Whether `upcoming` is right for the time after the switch `latest`.
spec fn awaits(log: PlayoutLog, upcoming: Upcoming, latest: Switch?) -> Bool {
  upcoming.is_valid()
    and (if latest is some(switch) { log.switches.row(switch.at) == switch.machine })
    and every at: Int {
      if upcoming.has(at) { is_after(at, latest) and log.switches.row(at) is not none }
    }
    and every at: Int {
      if is_after(at, latest)
          and log.switches.row(at) is some(machine)
          and latest?.machine != machine {
        is_foreseen(log, upcoming, at)
      }
    }
}

fn first_switches(log: PlayoutLog) -> Upcoming {
  claim awaits(log, result, none)

  var upcoming = Upcoming.new(), next = log.next_machine(none)
  while next is some(machine) {
    invariant upcoming.is_valid() and every at: Int {
      if upcoming.has(at) { log.switches.row(at) is not none }
    }

    invariant every at: Int {
      if log.switches.row(at) is some(other) and not (next is some(name) and name <= other) {
        is_foreseen(log, upcoming, at)
      }
    }

    if log.next_switch_to(machine, after: none) is some(at) { _ = upcoming.put(at, ()) }
    next = log.next_machine(machine)
  }

  upcoming
}

// Returns the first switch after `latest` that's to another machine.
fn next_change(log: PlayoutLog, edit upcoming: Upcoming, latest: Switch?) -> Switch? {
  proved require awaits(log, upcoming, latest)
  claim if result is some(next) { is_after(next.at, latest) and awaits(log, upcoming, next) }
  claim every machine: Text {
    every frame: Frame {
      if is_after(frame + 1, latest) and not (result is some(next) and next.at <= frame) {
        has_on_air(log, machine, frame) == (latest?.machine == machine)
      }
    }
  }

  first = upcoming.iter().first()?.key
  prove every at: Int {
    if is_after(at, latest)
        and not (first is some(next) and next <= at)
        and log.switches.row(at) is some(machine) {
      latest?.machine == machine
    }
  }

  prove every frame: Frame {
    if latest is some(switch)
        and switch.at <= frame
        and not (first is some(next) and next <= frame) {
      every machine: Text {
        has_on_air(log, machine, frame) == (switch.machine == machine)
      }
    }
  } by {
    if latest is some(switch) { repeats_change_nothing(log, switch, frame) }
  }

  at = try first
  _ = upcoming.remove(at)
  if latest is some(switch) and log.next_switch_to(switch.machine, after: at) is some(back) {
    _ = upcoming.put(back, ())
  }

  Switch { at, machine: log.switches.get(at) else panic("the index has just found it") }
}

proof fn repeats_change_nothing(log: PlayoutLog, switch: Switch, frame: Int) {
  decreases max(frame - switch.at, 0)
  claim if log.switches.row(switch.at) == switch.machine and switch.at <= frame and every at: Int {
    if switch.at < at <= frame and log.switches.row(at) is some(machine) {
      machine == switch.machine
    }
  } {
    every machine: Text {
      has_on_air(log, machine, frame) == (switch.machine == machine)
    }
  }

  if frame > switch.at { repeats_change_nothing(log, switch, frame - 1) }
}
