// What the playout machines reported. Each report is stored under its frame and not its arrival,
// so sending one late, twice or out of order leaves the same log.
import server/store
import ./airings { are_one_at_a_time, Play }
import ./frames { Frame, Span }
import ./names { Name }
import ./stops { are_in_turn, is_ascending, share_out, Started }

// `started` and `stopped` name a content, and `switched` the machine that went on the air.
pub type Event = started(Name) | stopped(Name) | switched(Name)

data StartIndexes { content: store.Index<Text>, at: store.Index<Int> }

StartIndexes is store.Indexes<(Text, Int), Text> {
  fn add_keys(edit self, key: (Text, Int), content: Text) {
    @content.add(content)
    @at.add(key.1)
  }
}

data SwitchIndexes { machine: store.Index<Text> }

SwitchIndexes is store.Indexes<Int, Text> {
  fn add_keys(edit self, _at: Int, machine: Text) { @machine.add(machine) }
}

pub type PlayoutLog {
  // The content that each machine started at each frame.
  pub readonly starts: store.Table<(Text, Int), Text, store.InMemory, StartIndexes> = store.Table(),

  // By machine, content and frame.
  pub readonly stops: store.Table<(Text, Text, Int), ()> = store.Table(),

  // The machine that went on the air at each frame. Millions of these may name the one that was
  // already on it, so a report never walks this table.
  pub readonly switches: store.Table<Int, Text, store.InMemory, SwitchIndexes> = store.Table(),
}

pub PlayoutLog is store.Tables

pub fn PlayoutLog.new() -> PlayoutLog { PlayoutLog {} }

spec fn PlayoutLog.has(self, machine: Str, at: Int, event: Event) -> Bool {
  match event {
    :started(content) => @starts.row((machine, at)) == content
    :stopped(content) => @stops.row((machine, content, at)) is not none
    :switched(to) => @switches.row(at) == to
  }
}

// Returns false, and records nothing, if an earlier report says otherwise about the same frame.
pub fn PlayoutLog.record(edit self, machine: Str, at: Frame, event: Event) -> Bool {
  // The log gains just this report, so a repeat or another order leaves the same reports in it.
  claim every who: Text {
    every when: Int {
      every what: Event {
        is_this_one = when == at and what == event and (who == machine or event is :switched(_))
        @has(who, when, what) == ((old self).has(who, when, what) or (result and is_this_one))
      }
    }
  }

  // It's refused just if it contradicts one that's there.
  claim result == match event {
    :started(content) =>
      (old @starts).row((machine, at)) is none or (old @starts).row((machine, at)) == content
    :stopped(_) => true
    :switched(to) => (old @switches).row(at) is none or (old @switches).row(at) == to
  }

  // A report that's accepted is in the log, and sending it again changes nothing.
  claim result == @has(machine, at, event)
  claim if not result or (old self).has(machine, at, event) {
    @starts.contents() == (old @starts).contents()
      and @stops.contents() == (old @stops).contents()
      and @switches.contents() == (old @switches).contents()
  }

  match event {
    :started(content) => {
      if @starts.get((machine, at)) is some(earlier) { return earlier == content }
      @starts.insert((machine, at), content)
    }
    :stopped(content) => @stops.put((machine, content, at), ())
    :switched(to) => {
      if @switches.get(at) is some(earlier) { return earlier == to }
      @switches.insert(at, to)
    }
  }

  true
}

pub fn PlayoutLog.only_adds_to(self, before: PlayoutLog) -> Bool {
  @starts.all_old_rows(before.starts, _ => false)
    and @stops.all_old_rows(before.stops, _ => false)
    and @switches.all_old_rows(before.switches, _ => false)
}

// Whether the only news is of switches to the machine that was already on the air.
pub fn PlayoutLog.only_repeats(self, before: PlayoutLog) -> Bool {
  @starts.all_changes(before.starts, (_, _, _) => false)
    and @stops.all_changes(before.stops, (_, _, _) => false)
    and @switches.all_changes(before.switches, (at, _, machine) => machine == before.on_air_at(at))
}

fn PlayoutLog.on_air_at(self, frame: Int) -> Text? {
  @switches.all().through(frame).reversed().limit(1).values().first()
}

// Whether `reporter`, which is none if the caller isn't a machine, may have made every change.
pub fn PlayoutLog.is_changed_only_by(self, before: PlayoutLog, reporter: Text?) -> Bool {
  @starts.all_changes(before.starts, ((machine, _), _, _) => reporter == machine)
    and @stops.all_changes(before.stops, ((machine, _, _), _, _) => reporter == machine)
    and @switches.all_changes(before.switches, (_, _, _) => reporter is not none)
}

// Goes through the machines that have been switched to, in order of name.
pub fn PlayoutLog.next_machine(self, after: Text?) -> Text? {
  claim every at: Int {
    if @switches.row(at) is some(machine) and not (after is some(name) and machine <= name) {
      result is some(next) and next <= machine
    }
  }

  machines = @switches.all_by(it => it.machine)
  match after {
    some(name) => machines.after(name).limit(1).values().first()
    none => machines.limit(1).values().first()
  }
}

pub fn PlayoutLog.next_switch_to(self, machine: Str, after: Int?) -> Int? {
  claim if result is some(next) {
    @switches.row(next) == machine and not (after is some(frame) and next <= frame)
  }

  claim every at: Int {
    if @switches.row(at) == machine and not (after is some(frame) and at <= frame) {
      result is some(next) and next <= at
    }
  }

  @switches.all_with_key(it => it.machine, machine).after(after).limit(1).keys().first()
}

// Whether `machine` started `content` at `start`, and reported a stop of it at `stop`, before it
// had long since started anything again.
spec fn PlayoutLog.has_stop_for(self, machine: Str, content: Str, start: Int, stop: Int) -> Bool {
  @starts.row((machine, start)) == content
    and @stops.row((machine, content, stop)) is not none
    and start <= stop
    and every at: Int {
      if start < at and @starts.row((machine, at)) is not none { stop - at <= 300 }
    }
}

// Whether the copy has a stop after `frame`.
spec fn PlayoutLog.has_stop_after(
  self,
  machine: Str,
  content: Str,
  start: Int,
  frame: Int,
) -> Bool {
  any stop: Int {
    stop > frame and @has_stop_for(machine, content, start, stop)
  }
}

// Whether the copy has a stop after its first frame, and before any other copy began.
pub spec fn PlayoutLog.has_plain_stop(self, machine: Str, content: Str, start: Int) -> Bool {
  any stop: Frame {
    stop > start and @has_stop_for(machine, content, start, stop) and every at: Int {
      if start < at < stop { @starts.row((machine, at)) != content }
    }
  }
}

// Whether any stop at `frame` is in time for an earlier copy, and this one has a later stop.
spec fn PlayoutLog.runs_past(self, machine: Str, content: Str, start: Int, frame: Int) -> Bool {
  @stops.row((machine, content, frame)) is none
    or (@has_stop_after(machine, content, start, frame) and any earlier: Int {
      earlier < start and @has_stop_for(machine, content, earlier, frame)
    })
}

// Whether `stop` is in time for the copy, and each copy that began in between has a later one.
spec fn PlayoutLog.can_end(self, machine: Str, content: Str, start: Int, stop: Int) -> Bool {
  @has_stop_for(machine, content, start, stop) and every at: Int {
    if start < at < stop and @starts.row((machine, at)) == content {
      @has_stop_after(machine, content, at, stop)
    }
  }
}

// Whether the machine reported that it started `content` then, and before the play's end reported
// no other start, and no stop of it but an earlier copy's. If the play has a stop, that was
// reported too.
pub spec fn PlayoutLog.bears_out(self, play: Play, content: Str) -> Bool {
  Play { machine, span, has_stop, .. } = play
  @starts.row((machine, span.from)) == content
    and every at: Int {
      if span.from < at < span.until {
        @starts.row((machine, at)) is none and @runs_past(machine, content, span.from, at)
      }
    }
    and if has_stop {
      any stop: Int {
        stop >= span.until and @can_end(machine, content, span.from, stop)
      }
    }
}

// Whether the play lasts until a stop, another start or `now`. If a later stop is its own, it has
// a stop and some frames.
spec fn PlayoutLog.gives_in_full(self, play: Play, content: Str, now: Int) -> Bool {
  Play { machine, span, has_stop, .. } = play
  is_stopped = span.until >= span.from and @stops.row((machine, content, span.until)) is not none
  is_replaced = span.until > span.from and @starts.row((machine, span.until)) is not none
  (if has_stop {
    is_stopped or is_replaced
  } else {
    is_replaced or span.until == max(span.from, now)
  }) and if @has_plain_stop(machine, content, span.from) { has_stop and span.size() > 0 }
}

// A play ends at its stop, or when its machine starts anything else. With neither, it lasts to
// `now`.
pub fn PlayoutLog.plays_of(self, content: Str, now: Frame) -> List<Play> {
  claim every play in result {
    @bears_out(play, content) and @gives_in_full(play, content, now) and not play.is_frozen
  }

  claim are_one_at_a_time(result)

  // Every start has a play.
  claim every machine: Text {
    every at: Int {
      if @starts.row((machine, at)) == content {
        any play in result { play.machine == machine and play.span.from == at }
      }
    }
  }

  starts = @starts.all_with_key(it => it.content, content).keys()
  prove @lists_starts(starts, content)
  machines = machines_in(starts)
  var plays = List<Play>()
  for done, machine in machines {
    invariant every play in plays {
      any i in 0..done { machines[i] == play.machine }
    }

    invariant every i in 0..done { @has_every_play(plays, machines[i], content) }

    plays += @plays_by(machine, content, starts, now)
  }

  plays
}

// Whether these are the machine and frame of each start of `content`, with each machine's in order.
spec fn PlayoutLog.lists_starts(self, starts: [(Text, Int)], content: Str) -> Bool {
  every key in starts { @starts.row(key) == content }
    and every j in 0..starts.size {
      every i in 0..j { starts[i].0 != starts[j].0 or starts[i].1 < starts[j].1 }
    }
    and every machine: Text {
      every at: Int {
        if @starts.row((machine, at)) == content {
          any key in starts { key.0 == machine and key.1 == at }
        }
      }
    }
}

fn machines_in(starts: [(Text, Int)]) -> List<Text> {
  claim every j in 0..result.size {
    every i in 0..j { result[i] != result[j] }
  }

  claim every key in starts { result.has(key.0) }

  var machines = Set<Text>()
  for (machine, _) in starts { machines.add(machine) }
  machines.keys()
}

spec fn PlayoutLog.has_every_play(self, plays: [Play], machine: Str, content: Str) -> Bool {
  every at: Int {
    if @starts.row((machine, at)) == content {
      any play in plays { play.machine == machine and play.span.from == at }
    }
  }
}

fn PlayoutLog.plays_by(
  self,
  machine: Str,
  content: Str,
  starts: [(Text, Int)],
  now: Frame,
) -> List<Play> {
  proved require @lists_starts(starts, content)
  claim every play in result {
    play.machine == machine
      and @bears_out(play, content)
      and @gives_in_full(play, content, now)
      and not play.is_frozen
  }

  claim are_one_at_a_time(result) and @has_every_play(result, machine, content)

  copies = @copies_of(machine, content, starts)
  stops = @stops_of(machine, content)
  ends = share_out(copies, stops)
  var plays = List<Play>()
  for index, started in copies {
    invariant plays.size == index
    invariant every i in 0..index {
      plays[i].machine == machine
        and plays[i].span.from == copies[i].at
        and not plays[i].is_frozen
        and @bears_out(plays[i], content)
        and @gives_in_full(plays[i], content, now)
    }

    play = new_play(machine, started, ends[index], now)
    prove every i in 0..copies.size {
      if ends[i] is some(stop) { @has_stop_for(machine, content, copies[i].at, stop) }
    }

    prove if ends[index] is some(stop) { @can_end(machine, content, started.at, stop) }
    prove every at in play.span.from + 1..play.span.until {
      @runs_past(machine, content, started.at, at)
    }

    prove @bears_out(play, content)
    prove @gives_in_full(play, content, now)
    plays.push(play)
  }

  plays
}

// Whether the machine started `content` then, and next started anything just when it says.
spec fn PlayoutLog.has_copy(self, started: Started, machine: Str, content: Str) -> Bool {
  @starts.row((machine, started.at)) == content
    and (if started.next_start is some(next) {
      next > started.at and @starts.row((machine, next)) is not none
    })
    and every at: Int {
      if at > started.at and @starts.row((machine, at)) is not none {
        started.next_start is some(next) and next <= at
      }
    }
}

fn PlayoutLog.copies_of(self, machine: Str, content: Str, starts: [(Text, Int)]) -> List<Started> {
  proved require @lists_starts(starts, content)
  claim are_in_turn(result) and every started in result { @has_copy(started, machine, content) }
  claim every at: Int {
    if @starts.row((machine, at)) == content {
      any started in result { started.at == at }
    }
  }

  var copies = List<Started>()
  for done, (by, at) in starts {
    invariant every started in copies {
      any i in 0..done { starts[i].0 == machine and starts[i].1 == started.at }
    }

    invariant every i in 0..done {
      starts[i].0 != machine or any started in copies { started.at == starts[i].1 }
    }

    if by == machine {
      copies.push(Started { at, next_start: @next_start(machine, at) })
    }
  }

  copies
}

pub fn new_play(machine: Str, started: Started, stop: Int?, now: Frame) -> Play {
  until = match (stop, started.next_start) {
    (some(stopped), some(replaced)) => min(stopped, replaced)
    (some(stopped), none) => stopped
    (none, some(replaced)) => replaced
    (none, none) => max(started.at, now)
  }

  Play { machine, span: Span { from: started.at, until }, has_stop: stop is not none }
}

spec fn PlayoutLog.lists_stops(self, stops: [Int], machine: Str, content: Str) -> Bool {
  is_ascending(stops) and every at: Int {
    stops.has(at) == (@stops.row((machine, content, at)) is not none)
  }
}

fn PlayoutLog.stops_of(self, machine: Str, content: Str) -> List<Int> {
  claim @lists_stops(result, machine, content)

  @stops.keys_in(:under((machine, content))).map(key => key.2)
}

pub fn PlayoutLog.next_start(self, machine: Str, after: Int) -> Int? {
  claim if result is some(next) { next > after and @starts.row((machine, next)) is not none }
  claim every at: Int {
    if at > after and @starts.row((machine, at)) is not none { result is some(next) and next <= at }
  }

  @starts.all().under(machine).after((machine, after)).limit(1).keys().first()?.1
}

pub fn PlayoutLog.next_stop(self, machine: Str, content: Str, after: Int) -> Int? {
  claim if result is some(next) {
    next > after and @stops.row((machine, content, next)) is not none
  }

  // The prover can't follow a bound on a key of three parts, so this is tested, and the bound is
  // checked below.
  tested claim result == @stops_of(machine, content).first_where(at => at > after)

  stops = @stops.all().under((machine, content)).after((machine, content, after))
  next = try stops.limit(1).keys().first()?.2
  if next <= after { panic("the walk began after that frame") }
  next
}

// Returns the content of each start during `span`, on any machine.
pub fn PlayoutLog.contents_started_in(self, span: Span) -> List<Text> {
  @starts.all_by(it => it.at).from(span.from).before(span.until).values()
}

pub fn PlayoutLog.latest_start(self, machine: Str, through: Int) -> Int? {
  claim if result is some(latest) {
    latest <= through and @starts.row((machine, latest)) is not none
  }

  claim every at: Int {
    if at <= through and @starts.row((machine, at)) is not none {
      result is some(latest) and at <= latest
    }
  }

  @starts.all().under(machine).through((machine, through)).reversed().limit(1).keys().first()?.1
}

// Whether `machine` started `content` at `start`, and had neither stopped it nor started anything
// else by `frame`.
pub spec fn PlayoutLog.is_playing(
  self,
  machine: Str,
  content: Str,
  start: Int,
  frame: Int,
) -> Bool {
  @starts.row((machine, start)) == content and start <= frame and every at: Int {
    if start < at <= frame {
      @starts.row((machine, at)) is none and @stops.row((machine, content, at)) is none
    }
  }
}

// The same, but it may have stopped an earlier copy late.
pub spec fn PlayoutLog.is_still_playing(
  self,
  machine: Str,
  content: Str,
  start: Int,
  frame: Int,
) -> Bool {
  @starts.row((machine, start)) == content and start <= frame and every at: Int {
    if start < at <= frame {
      @starts.row((machine, at)) is none and @runs_past(machine, content, start, at)
    }
  }
}
