// What the playout machines reported. Each report is stored under its frame and not its arrival,
// so sending one late, twice or out of order leaves the same log.
import server/store
import ./airings { Play, Switch }
import ./frames { Frame, last_frame, Span }
import ./names { Name }

// `started` and `stopped` name a content, and `switched` the machine that went on the air.
pub type Event = started(Name) | stopped(Name) | switched(Name)

data StartIndexes { content: store.Index<Text>, at: store.Index<Int> }

StartIndexes is store.Indexes<(Text, Int), Text> {
  fn add_keys(edit self, key: (Text, Int), content: Text) {
    @content.add(content)
    @at.add(key.1)
  }
}

pub type PlayoutLog {
  // The content that each machine started at each frame.
  starts: store.Table<(Text, Int), Text, store.InMemory, StartIndexes> = store.Table(),

  // By machine, content and frame.
  stops: store.Table<(Text, Text, Int), ()> = store.Table(),

  // The machine that went on the air at each frame.
  switches: store.Table<Int, Text> = store.Table(),
}

pub PlayoutLog is store.Tables

pub fn PlayoutLog.new() -> PlayoutLog { PlayoutLog {} }

// Returns false, and records nothing, if an earlier report says otherwise about the same frame.
pub fn PlayoutLog.record(edit self, machine: Str, at: Frame, event: Event) -> Bool {
  match event {
    :started(content) => {
      if @starts.get((machine, at)) is some(earlier) { return earlier == content }
      @starts.insert((machine, at), content)
    }
    :stopped(content) => @stops.put((machine, content, at), ())
    :switched(to) => {
      if @switches.get(at) is some(earlier) { return earlier == to }
      @switches.insert(at, to)
    }
  }

  true
}

pub fn PlayoutLog.only_adds_to(self, before: PlayoutLog) -> Bool {
  @starts.all_old_rows(before.starts, _ => false)
    and @stops.all_old_rows(before.stops, _ => false)
    and @switches.all_old_rows(before.switches, _ => false)
}

// Whether `reporter`, which is none if the caller isn't a machine, may have made every change.
pub fn PlayoutLog.is_changed_only_by(self, before: PlayoutLog, reporter: Text?) -> Bool {
  @starts.all_changes(before.starts, ((machine, _), _, _) => reporter == machine)
    and @stops.all_changes(before.stops, ((machine, _, _), _, _) => reporter == machine)
    and @switches.all_changes(before.switches, (_, _, _) => reporter is not none)
}

// Returns the switches in order of time, without those to a machine that was already on the air.
pub fn PlayoutLog.all_switches(self) -> List<Switch> {
  var switches = @switches.all().to_list().map(((at, machine)) => Switch { at, machine })
  switches.dedup_by(switch => switch.machine)
  switches
}

// A play ends at its stop, or when its machine starts anything else. With neither, it lasts to
// `now`.
pub fn PlayoutLog.plays_of(self, content: Str, now: Frame) -> List<Play> {
  var plays = List<Play>()
  for starts in @starts.all_with_key(it => it.content, content).keys().chunks_by(key => key.0) {
    // Each stop ends one play. So between two copies that touch, it belongs to the first.
    var unused_from = 0
    for index, (machine, from) in starts {
      next_copy = starts.get(index + 1)?.1 else last_frame
      stop = @first_stop(machine, content, from: max(from, unused_from), through: next_copy)
      if stop is some(at) { unused_from = at + 1 }

      ends = [stop, @next_start(machine, from)].filter_map(end => end)
      until = ends.min() else max(from, now)
      plays.push(Play { machine, span: Span { from, until }, has_stop: stop is not none })
    }
  }

  plays
}

fn PlayoutLog.first_stop(self, machine: Str, content: Str, from: Int, through: Int) -> Int? {
  stops = @stops.all().from((machine, content, from)).through((machine, content, through))
  stops.limit(1).keys().first()?.2
}

fn PlayoutLog.next_start(self, machine: Str, after: Int) -> Int? {
  @starts.all().under(machine).after((machine, after)).limit(1).keys().first()?.1
}

// Returns every content that could have come on the air during `span`, by a start or by a switch
// to a machine that was already playing it.
pub fn PlayoutLog.contents_begun_in(self, span: Span) -> Set<Text> {
  var contents = Set.of(@starts.all_by(it => it.at).from(span.from).before(span.until).values())
  for (at, machine) in @switches.all().from(span.from).before(span.until).to_list() {
    contents.extend(@starts.all().under(machine).before((machine, at)).reversed().limit(1).values())
  }

  contents
}
