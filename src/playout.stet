// Stores what the playout machines reported, and looks those reports up. Each is stored under its
// frame and not its arrival, so sending one late, twice or out of order leaves the same log.
import server/store
import ./frames { Frame, Span }
import ./names { Name }
import ./stops { is_ascending }

// `started` and `stopped` name a content, and `switched` the machine that went on the air.
pub type Event = started(Name) | stopped(Name) | switched(Name)

data StartIndexes { content: store.Index<Text>, at: store.Index<Int> }

StartIndexes is store.Indexes<(Text, Int), Text> {
  fn add_keys(edit self, key: (Text, Int), content: Text) {
    @content.add(content)
    @at.add(key.1)
  }
}

data SwitchIndexes { machine: store.Index<Text> }

SwitchIndexes is store.Indexes<Int, Text> {
  fn add_keys(edit self, _at: Int, machine: Text) { @machine.add(machine) }
}

pub type PlayoutLog {
  // The content that each machine started at each frame.
  pub readonly starts: store.Table<(Text, Int), Text, store.InMemory, StartIndexes> = store.Table(),

  // By machine, content and frame.
  pub readonly stops: store.Table<(Text, Text, Int), ()> = store.Table(),

  // The machine that went on the air at each frame. Millions of these may name the one that was
  // already on it, so a report never walks this table.
  pub readonly switches: store.Table<Int, Text, store.InMemory, SwitchIndexes> = store.Table(),
}

pub PlayoutLog is store.Tables

pub fn PlayoutLog.new() -> PlayoutLog { PlayoutLog {} }

spec fn PlayoutLog.has(self, machine: Str, at: Int, event: Event) -> Bool {
  match event {
    :started(content) => @starts.row((machine, at)) == content
    :stopped(content) => @stops.row((machine, content, at)) is not none
    :switched(to) => @switches.row(at) == to
  }
}

// Returns false, and records nothing, if an earlier report says otherwise about the same frame.
pub fn PlayoutLog.record(edit self, machine: Str, at: Frame, event: Event) -> Bool {
  // The log gains just this report, so a repeat or another order leaves the same reports in it.
  claim every who: Text {
    every when: Int {
      every what: Event {
        is_this_one = when == at and what == event and (who == machine or event is :switched(_))
        @has(who, when, what) == ((old self).has(who, when, what) or (result and is_this_one))
      }
    }
  }

  // It's refused just if it contradicts one that's there.
  claim result == match event {
    :started(content) =>
      (old @starts).row((machine, at)) is none or (old @starts).row((machine, at)) == content
    :stopped(_) => true
    :switched(to) => (old @switches).row(at) is none or (old @switches).row(at) == to
  }

  // A report that's accepted is in the log, and sending it again changes nothing.
  claim result == @has(machine, at, event)
  claim if not result or (old self).has(machine, at, event) {
    @starts.contents() == (old @starts).contents()
      and @stops.contents() == (old @stops).contents()
      and @switches.contents() == (old @switches).contents()
  }

  match event {
    :started(content) => {
      if @starts.get((machine, at)) is some(earlier) { return earlier == content }
      @starts.insert((machine, at), content)
    }
    :stopped(content) => @stops.put((machine, content, at), ())
    :switched(to) => {
      if @switches.get(at) is some(earlier) { return earlier == to }
      @switches.insert(at, to)
    }
  }

  true
}

pub fn PlayoutLog.only_adds_to(self, before: PlayoutLog) -> Bool {
  @starts.all_old_rows(before.starts, _ => false)
    and @stops.all_old_rows(before.stops, _ => false)
    and @switches.all_old_rows(before.switches, _ => false)
}

// Whether the only news is of switches to the machine that was already on the air.
pub fn PlayoutLog.only_repeats(self, before: PlayoutLog) -> Bool {
  @starts.all_changes(before.starts, (_, _, _) => false)
    and @stops.all_changes(before.stops, (_, _, _) => false)
    and @switches.all_changes(before.switches, (at, _, machine) => machine == before.on_air_at(at))
}

fn PlayoutLog.on_air_at(self, frame: Int) -> Text? {
  @switches.all().through(frame).reversed().limit(1).values().first()
}

// Whether `reporter`, which is none if the caller isn't a machine, may have made every change.
pub fn PlayoutLog.is_changed_only_by(self, before: PlayoutLog, reporter: Text?) -> Bool {
  @starts.all_changes(before.starts, ((machine, _), _, _) => reporter == machine)
    and @stops.all_changes(before.stops, ((machine, _, _), _, _) => reporter == machine)
    and @switches.all_changes(before.switches, (_, _, _) => reporter is not none)
}

// Returns the machine that's next in order of name, of those that have been switched to.
pub fn PlayoutLog.next_machine(self, after: Text?) -> Text? {
  claim every at: Int {
    if @switches.row(at) is some(machine) and not (after is some(name) and machine <= name) {
      result is some(next) and next <= machine
    }
  }

  machines = @switches.all_by(it => it.machine)
  match after {
    some(name) => machines.after(name).limit(1).values().first()
    none => machines.limit(1).values().first()
  }
}

pub fn PlayoutLog.next_switch_to(self, machine: Str, after: Int?) -> Int? {
  claim if result is some(next) {
    @switches.row(next) == machine and not (after is some(frame) and next <= frame)
  }

  claim every at: Int {
    if @switches.row(at) == machine and not (after is some(frame) and at <= frame) {
      result is some(next) and next <= at
    }
  }

  @switches.all_with_key(it => it.machine, machine).after(after).limit(1).keys().first()
}

// Whether these are the machine and frame of each start of `content`, with each machine's in order.
pub spec fn PlayoutLog.lists_starts(self, starts: [(Text, Int)], content: Str) -> Bool {
  every key in starts { @starts.row(key) == content }
    and every j in 0..starts.size {
      every i in 0..j { starts[i].0 != starts[j].0 or starts[i].1 < starts[j].1 }
    }
    and every machine: Text {
      every at: Int {
        if @starts.row((machine, at)) == content {
          any key in starts { key.0 == machine and key.1 == at }
        }
      }
    }
}

pub fn PlayoutLog.starts_of(self, content: Str) -> List<(Text, Int)> {
  claim @lists_starts(result, content)

  @starts.all_with_key(it => it.content, content).keys()
}

pub spec fn PlayoutLog.lists_stops(self, stops: [Int], machine: Str, content: Str) -> Bool {
  is_ascending(stops) and every at: Int {
    stops.has(at) == (@stops.row((machine, content, at)) is not none)
  }
}

pub fn PlayoutLog.stops_of(self, machine: Str, content: Str) -> List<Int> {
  claim @lists_stops(result, machine, content)

  @stops.keys_in(:under((machine, content))).map(key => key.2)
}

pub fn PlayoutLog.next_start(self, machine: Str, after: Int) -> Int? {
  claim if result is some(next) { next > after and @starts.row((machine, next)) is not none }
  claim every at: Int {
    if at > after and @starts.row((machine, at)) is not none { result is some(next) and next <= at }
  }

  @starts.all().under(machine).after((machine, after)).limit(1).keys().first()?.1
}

// Returns the content of each start during `span`, on any machine.
pub fn PlayoutLog.contents_started_in(self, span: Span) -> List<Text> {
  @starts.all_by(it => it.at).from(span.from).before(span.until).values()
}
