// What the playout machines reported. Each report is stored under its frame and not its arrival,
// so sending one late, twice or out of order leaves the same log.
import server/store
import ./frames { Frame }
import ./names { Name }

// `started` and `stopped` name a content, and `switched` the machine that went on the air.
pub type Event = started(Name) | stopped(Name) | switched(Name)

data StartIndexes { content: store.Index<Text> }

StartIndexes is store.Indexes<(Text, Int), Text> {
  fn add_keys(edit self, _key: (Text, Int), content: Text) { @content.add(content) }
}

pub type PlayoutLog {
  // The content that each machine started at each frame.
  starts: store.Table<(Text, Int), Text, store.InMemory, StartIndexes> = store.Table(),

  // By machine, content and frame.
  stops: store.Table<(Text, Text, Int), ()> = store.Table(),

  // The machine that went on the air at each frame.
  switches: store.Table<Int, Text> = store.Table(),
}

pub PlayoutLog is store.Tables

pub fn PlayoutLog.new() -> PlayoutLog { PlayoutLog {} }

// Returns false, and records nothing, if an earlier report says otherwise about the same frame.
pub fn PlayoutLog.record(edit self, machine: Str, at: Frame, event: Event) -> Bool {
  match event {
    :started(content) => {
      if @starts.get((machine, at)) is some(earlier) { return earlier == content }
      @starts.insert((machine, at), content)
    }
    :stopped(content) => @stops.put((machine, content, at), ())
    :switched(to) => {
      if @switches.get(at) is some(earlier) { return earlier == to }
      @switches.insert(at, to)
    }
  }

  true
}

pub fn PlayoutLog.only_adds_to(self, before: PlayoutLog) -> Bool {
  @starts.all_old_rows(before.starts, _ => false)
    and @stops.all_old_rows(before.stops, _ => false)
    and @switches.all_old_rows(before.switches, _ => false)
}

// Whether `reporter`, which is none if the caller isn't a machine, may have made every change.
pub fn PlayoutLog.is_changed_only_by(self, before: PlayoutLog, reporter: Text?) -> Bool {
  @starts.all_changes(before.starts, ((machine, _), _, _) => reporter == machine)
    and @stops.all_changes(before.stops, ((machine, _, _), _, _) => reporter == machine)
    and @switches.all_changes(before.switches, (_, _, _) => reporter is not none)
}
