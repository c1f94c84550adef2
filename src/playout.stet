// What the playout machines reported. Each report is stored under its frame and not its arrival,
// so sending one late, twice or out of order leaves the same log.
import sorted { SortedMap }
import server/store
import ./airings {
  Airing, are_in_order, are_one_at_a_time, follow_each_other, is_on_air, is_unbroken, Play, Switch,
}
import ./frames { Frame, last_frame, Length, Span }
import ./names { Name }

// `started` and `stopped` name a content, and `switched` the machine that went on the air.
pub type Event = started(Name) | stopped(Name) | switched(Name)

data StartIndexes { content: store.Index<Text>, at: store.Index<Int> }

StartIndexes is store.Indexes<(Text, Int), Text> {
  fn add_keys(edit self, key: (Text, Int), content: Text) {
    @content.add(content)
    @at.add(key.1)
  }
}

data SwitchIndexes { machine: store.Index<Text> }

SwitchIndexes is store.Indexes<Int, Text> {
  fn add_keys(edit self, _at: Int, machine: Text) { @machine.add(machine) }
}

pub type PlayoutLog {
  // The content that each machine started at each frame.
  starts: store.Table<(Text, Int), Text, store.InMemory, StartIndexes> = store.Table(),

  // By machine, content and frame.
  stops: store.Table<(Text, Text, Int), ()> = store.Table(),

  // The machine that went on the air at each frame. Millions of these may name the one that was
  // already on it, so a report never walks this table.
  switches: store.Table<Int, Text, store.InMemory, SwitchIndexes> = store.Table(),
}

pub PlayoutLog is store.Tables

pub fn PlayoutLog.new() -> PlayoutLog { PlayoutLog {} }

spec fn PlayoutLog.has(self, machine: Str, at: Int, event: Event) -> Bool {
  match event {
    :started(content) => @starts.row((machine, at)) == content
    :stopped(content) => @stops.row((machine, content, at)) is not none
    :switched(to) => @switches.row(at) == to
  }
}

// Returns false, and records nothing, if an earlier report says otherwise about the same frame.
pub fn PlayoutLog.record(edit self, machine: Str, at: Frame, event: Event) -> Bool {
  // The log gains just this report, so a repeat or another order leaves the same reports in it.
  claim every who: Text {
    every when: Int {
      every what: Event {
        is_this_one = when == at and what == event and (who == machine or event is :switched(_))
        @has(who, when, what) == ((old self).has(who, when, what) or (result and is_this_one))
      }
    }
  }

  // It's refused just if it contradicts one that's there.
  claim result == match event {
    :started(content) =>
      (old @starts).row((machine, at)) is none or (old @starts).row((machine, at)) == content
    :stopped(_) => true
    :switched(to) => (old @switches).row(at) is none or (old @switches).row(at) == to
  }

  // A report that's accepted is in the log, and sending it again changes nothing.
  claim result == @has(machine, at, event)
  claim if not result or (old self).has(machine, at, event) {
    @starts.contents() == (old @starts).contents()
      and @stops.contents() == (old @stops).contents()
      and @switches.contents() == (old @switches).contents()
  }

  match event {
    :started(content) => {
      if @starts.get((machine, at)) is some(earlier) { return earlier == content }
      @starts.insert((machine, at), content)
    }
    :stopped(content) => @stops.put((machine, content, at), ())
    :switched(to) => {
      if @switches.get(at) is some(earlier) { return earlier == to }
      @switches.insert(at, to)
    }
  }

  true
}

pub fn PlayoutLog.only_adds_to(self, before: PlayoutLog) -> Bool {
  @starts.all_old_rows(before.starts, _ => false)
    and @stops.all_old_rows(before.stops, _ => false)
    and @switches.all_old_rows(before.switches, _ => false)
}

// Whether the only news is of switches to the machine that was already on the air.
pub fn PlayoutLog.only_repeats(self, before: PlayoutLog) -> Bool {
  @starts.all_changes(before.starts, (_, _, _) => false)
    and @stops.all_changes(before.stops, (_, _, _) => false)
    and @switches.all_changes(before.switches, (at, _, machine) => machine == before.on_air_at(at))
}

fn PlayoutLog.on_air_at(self, frame: Int) -> Text? {
  @switches.all().through(frame).reversed().limit(1).values().first()
}

// Whether `reporter`, which is none if the caller isn't a machine, may have made every change.
pub fn PlayoutLog.is_changed_only_by(self, before: PlayoutLog, reporter: Text?) -> Bool {
  @starts.all_changes(before.starts, ((machine, _), _, _) => reporter == machine)
    and @stops.all_changes(before.stops, ((machine, _, _), _, _) => reporter == machine)
    and @switches.all_changes(before.switches, (_, _, _) => reporter is not none)
}

// Whether the last switch that was reported at or before `frame` was to `machine`.
pub spec fn PlayoutLog.has_on_air(self, machine: Str, frame: Int) -> Bool {
  any at: Int {
    @switches.row(at) == machine and at <= frame and every later: Int {
      if at < later <= frame { @switches.row(later) is none }
    }
  }
}

pub spec fn PlayoutLog.lists_switches(self, switches: [Switch]) -> Bool {
  are_in_order(switches) and every machine: Text {
    every frame: Frame {
      is_on_air(switches, machine, frame) == @has_on_air(machine, frame)
    }
  }
}

// Returns the switches in order of time, without those to a machine that was already on the air.
pub fn PlayoutLog.all_switches(self) -> List<Switch> {
  claim @lists_switches(result)

  // This has the next switch to each machine that's off the air, so no repeat is ever read.
  var upcoming = SortedMap<Int, Text>.new()
  for machine in @machines_switched_to() {
    if @next_switch_to(machine, after: -1) is some(at) { _ = upcoming.put(at, machine) }
  }

  var switches = List<Switch>()
  while upcoming.pop_first() is some(next) {
    if switches.last() is some(previous)
        and @next_switch_to(previous.machine, next.key) is some(at) {
      _ = upcoming.put(at, previous.machine)
    }

    switches.push(Switch { at: next.key, machine: next.value })
  }

  switches
}

fn PlayoutLog.machines_switched_to(self) -> List<Text> {
  var machines = List<Text>(), next = @switches.all_by(it => it.machine).limit(1).values().first()
  while next is some(machine) {
    machines.push(machine)
    next = @switches.all_by(it => it.machine).after(machine).limit(1).values().first()
  }

  machines
}

fn PlayoutLog.next_switch_to(self, machine: Str, after: Int) -> Int? {
  @switches.all_with_key(it => it.machine, machine).after(after).limit(1).keys().first()
}

// How many frames a copy's stop may come after its machine has started something else. That's 5
// seconds at the highest rate. A later stop belongs to some other copy.
const max_stop_lag = 300

// Whether the play's machine reported a stop of `content` at `stop`, and had started no other copy,
// nor long since gone on to something else.
spec fn PlayoutLog.has_stop_for(self, play: Play, content: Str, stop: Int) -> Bool {
  @stops.row((play.machine, content, stop)) is not none and every at: Int {
    if play.span.from < at < stop and @starts.row((play.machine, at)) is some(started) {
      started != content and stop - at <= max_stop_lag
    }
  }
}

// Whether the machine reported that it started `content` then, and reported no stop of it and no
// other start before the play's end. If the play has a stop, that was reported too.
pub spec fn PlayoutLog.bears_out(self, play: Play, content: Str) -> Bool {
  Play { machine, span, has_stop, .. } = play
  @starts.row((machine, span.from)) == content
    and every at: Int {
      if span.from < at < span.until {
        @starts.row((machine, at)) is none and @stops.row((machine, content, at)) is none
      }
    }
    and if has_stop {
      any stop: Int { stop >= span.until and @has_stop_for(play, content, stop) }
    }
}

// Whether the play lasts until a stop, another start or `now`. If a later stop is its own, it has
// a stop and some frames.
spec fn PlayoutLog.gives_in_full(self, play: Play, content: Str, now: Int) -> Bool {
  Play { machine, span, has_stop, .. } = play
  is_stopped = span.until >= span.from and @stops.row((machine, content, span.until)) is not none
  is_replaced = span.until > span.from and @starts.row((machine, span.until)) is not none
  (if has_stop {
    is_stopped or is_replaced
  } else {
    is_replaced or span.until == max(span.from, now)
  })
    and every stop: Frame {
      if stop > span.from and @has_stop_for(play, content, stop) { has_stop and span.size() > 0 }
    }
}

// A play ends at its stop, or when its machine starts anything else. With neither, it lasts to
// `now`.
pub fn PlayoutLog.plays_of(self, content: Str, now: Frame) -> List<Play> {
  claim every play in result {
    @bears_out(play, content) and @gives_in_full(play, content, now) and not play.is_frozen
  }

  claim are_one_at_a_time(result)

  // Every start has a play.
  claim every machine: Text {
    every at: Int {
      if @starts.row((machine, at)) == content {
        any play in result { play.machine == machine and play.span.from == at }
      }
    }
  }

  starts = @starts.all_with_key(it => it.content, content).keys()
  var plays = List<Play>(), stops = List<Int>(), unused_from = 0
  for index, (machine, from) in starts {
    invariant plays.size == index
    invariant every i in 0..index {
      plays[i].machine == starts[i].0
        and plays[i].span.from == starts[i].1
        and @bears_out(plays[i], content)
        and @gives_in_full(plays[i], content, now)
    }

    invariant if index > 0 { @lists_stops(stops, starts[index - 1].0, content) }

    if starts.get(index - 1)?.0 != machine {
      stops = @stops_of(machine, content)
      unused_from = 0
    }

    // Each stop ends one play. So between two copies that touch, it belongs to the first.
    next_copy = if starts.get(index + 1) is some((next, at)) and next == machine {
      at
    } else {
      last_frame
    }

    prove every at: Int {
      if from < at < next_copy { @starts.row((machine, at)) != content }
    }

    prove next_copy == last_frame
      or (next_copy > from and @starts.row((machine, next_copy)) == content)
    next_start = @next_start(machine, from)
    latest_stop = min(next_copy, (next_start else last_frame) + max_stop_lag)
    stop = first_between(stops, from + 1, latest_stop)
      else first_between(stops, max(from, unused_from), from)
    if stop is some(at) { unused_from = at + 1 }

    play = new_play(machine, from, stop, next_start, now)
    prove if stop is some(at) { @has_stop_for(play, content, at) }
    prove @bears_out(play, content)
    prove @gives_in_full(play, content, now)
    plays.push(play)
  }

  plays
}

fn new_play(machine: Str, from: Int, stop: Int?, next_start: Int?, now: Frame) -> Play {
  until = match (stop, next_start) {
    (some(stopped), some(started)) => min(stopped, started)
    (some(end), none) | (none, some(end)) => end
    (none, none) => max(from, now)
  }

  Play { machine, span: Span { from, until }, has_stop: stop is not none }
}

spec fn PlayoutLog.lists_stops(self, stops: [Int], machine: Str, content: Str) -> Bool {
  is_ascending(stops) and every at: Int {
    stops.has(at) == (@stops.row((machine, content, at)) is not none)
  }
}

spec fn is_ascending(frames: [Int]) -> Bool {
  every j in 0..frames.size {
    every i in 0..j { frames[i] <= frames[j] }
  }
}

fn PlayoutLog.stops_of(self, machine: Str, content: Str) -> List<Int> {
  claim @lists_stops(result, machine, content)

  @stops.keys_in(:under((machine, content))).map(key => key.2)
}

fn first_between(frames: [Int], from: Int, through: Int) -> Int? {
  proved require is_ascending(frames)
  claim if result is some(first) { frames.has(first) and from <= first <= through }
  claim every at in frames {
    if from <= at <= through { result is some(first) and first <= at }
  }

  first = try frames.get(frames.partition_point(at => at < from))
  if first <= through { first } else { none }
}

fn PlayoutLog.next_start(self, machine: Str, after: Int) -> Int? {
  claim if result is some(next) { next > after and @starts.row((machine, next)) is not none }
  claim every at: Int {
    if at > after and @starts.row((machine, at)) is not none { result is some(next) and next <= at }
  }

  @starts.all().under(machine).after((machine, after)).limit(1).keys().first()?.1
}

fn PlayoutLog.next_stop(self, machine: Str, content: Str, after: Int) -> Int? {
  claim if result is some(next) {
    next > after and @stops.row((machine, content, next)) is not none
  }

  // The prover can't follow a bound on a key of three parts, so this is tested, and the bound is
  // checked below.
  tested claim result == @stops_of(machine, content).first_where(at => at > after)

  stops = @stops.all().under((machine, content)).after((machine, content, after))
  next = try stops.limit(1).keys().first()?.2
  if next <= after { panic("the walk began after that frame") }
  next
}

fn PlayoutLog.latest_start(self, machine: Str, through: Int) -> Int? {
  claim if result is some(latest) {
    latest <= through and @starts.row((machine, latest)) is not none
  }

  claim every at: Int {
    if at <= through and @starts.row((machine, at)) is not none {
      result is some(latest) and at <= latest
    }
  }

  @starts.all().under(machine).through((machine, through)).reversed().limit(1).keys().first()?.1
}

// Returns each play that `machine` could have been in during `span`, with its content. They're the
// plays that `plays_of` gives, but finding them doesn't take a content's whole history.
pub fn PlayoutLog.plays_during(self, machine: Str, span: Span, now: Frame) -> List<(Text, Play)> {
  claim every (content, play) in result {
    every frame in play.span.from..play.span.until { @last_started(machine, content, frame) }
  }

  claim every frame in span.from..span.until {
    if frame < now and @is_busy(machine, frame) {
      any (_, play) in result { play.span.has(frame) }
    }
  }

  starts = @starts_for(machine, span)
  var plays = List<(Text, Play)>()
  for done, ((_, from), content) in starts {
    invariant plays.size == done
    invariant every i in 0..done {
      every frame in 0..now {
        if @is_playing(machine, starts[i].1, starts[i].0.1, frame)
            and @stops.row((machine, starts[i].1, starts[i].0.1)) is none {
          plays[i].1.span.has(frame)
        }
      }
    }

    stop = @later_stop(machine, content, from) else @stop_at_once(machine, content, from)
    plays.push((content, new_play(machine, from, stop, @next_start(machine, from), now)))
  }

  plays
}

// Returns the machine's starts up to the end of `span`, from the last one at or before it begins.
fn PlayoutLog.starts_for(self, machine: Str, span: Span) -> List<((Text, Int), Text)> {
  claim every (key, content) in result { key.0 == machine and @starts.row(key) == content }
  claim every start: Int {
    is_replaced = any at: Int {
      start < at <= span.from and @starts.row((machine, at)) is not none
    }

    if start < span.until and @starts.row((machine, start)) is not none and not is_replaced {
      any (key, _) in result { key.1 == start }
    }
  }

  from = @latest_start(machine, span.from) else span.from
  @starts.all().under(machine).from((machine, from)).before((machine, span.until)).to_list()
}

// Returns the stop of the copy that was started at `from`, if it has one after that frame.
fn PlayoutLog.later_stop(self, machine: Str, content: Str, from: Int) -> Int? {
  claim if result is some(stop) {
    stop > from and @stops.row((machine, content, stop)) is not none
  }

  stop = try @next_stop(machine, content, from)
  next_start = @next_start(machine, from) else return stop
  if stop <= next_start { return stop }

  copies = @starts.all_with_key(it => it.content, content).under(machine)
  next_copy = copies.after((machine, from)).limit(1).keys().first()?.1 else last_frame
  if stop <= min(next_copy, next_start + max_stop_lag) { stop } else { none }
}

// Returns any stop on the frame of `start`, unless it ends the copy before.
fn PlayoutLog.stop_at_once(self, machine: Str, content: Str, start: Int) -> Int? {
  if not @stops.has((machine, content, start)) { return none }

  copies = @starts.all_with_key(it => it.content, content).under(machine)
  previous = copies.before((machine, start)).reversed().limit(1).keys().first()?.1 else return start
  if @later_stop(machine, content, previous) == start { none } else { start }
}

// Whether the reports say that viewers saw `content` at each of the airing's frames.
pub spec fn PlayoutLog.shows(self, airing: Airing, content: Str) -> Bool {
  is_unbroken(airing) and every piece in airing.pieces {
    @bears_out(piece.play, content) and every frame in piece.span.from..piece.span.until {
      @has_on_air(piece.play.machine, frame)
    }
  }
}

// Whether `machine` started `content` at `start`, and had neither stopped it nor started anything
// else by `frame`.
pub spec fn PlayoutLog.is_playing(
  self,
  machine: Str,
  content: Str,
  start: Int,
  frame: Int,
) -> Bool {
  @starts.row((machine, start)) == content and start <= frame and every at: Int {
    if start < at <= frame {
      @starts.row((machine, at)) is none and @stops.row((machine, content, at)) is none
    }
  }
}

// Whether `content` is the last thing that `machine` had started by `frame`.
pub spec fn PlayoutLog.last_started(self, machine: Str, content: Str, frame: Int) -> Bool {
  any start: Int {
    @starts.row((machine, start)) == content and start <= frame and every at: Int {
      if start < at <= frame { @starts.row((machine, at)) is none }
    }
  }
}

// Whether `machine` was playing something at `frame`, with no stop on the frame that it began.
pub spec fn PlayoutLog.is_busy(self, machine: Str, frame: Int) -> Bool {
  any content: Text {
    any start: Int {
      @is_playing(machine, content, start, frame) and @stops.row((machine, content, start)) is none
    }
  }
}

// Returns what viewers saw of `content`, which has a `length` if it's a commercial. The caller
// passes `all_switches`, to read them only once.
pub fn PlayoutLog.airings_of(
  self,
  content: Str,
  length: Length?,
  switches: [Switch],
  now: Frame,
) -> List<Airing> {
  proved require @lists_switches(switches)
  claim every airing in result { @shows(airing, content) }
  claim follow_each_other(result)

  // A copy froze just if it was on the air for over 300 frames after a commercial's last one.
  claim every airing in result {
    every piece in airing.pieces {
      Play { machine, span, is_frozen, .. } = piece.play
      is_frozen
        == (length is some(frames)
          and airings.frames_on_air(switches, machine, span.from + frames, span.until) > 300)
    }
  }

  // No frame that viewers saw is left out, unless its play was stopped on the frame that it began.
  claim every machine: Text {
    every start: Frame {
      every frame in start..now {
        if @is_playing(machine, content, start, frame)
            and @has_on_air(machine, frame)
            and @stops.row((machine, content, start)) is none {
          any airing in result {
            any piece in airing.pieces { piece.span.has(frame) }
          }
        }
      }
    }
  }

  var plays = @plays_of(content, now)
  if length is some(frames) { airings.mark_frozen(edit plays, switches, frames) }
  airings.reconstruct(plays, switches, length)
}

// Viewers see one thing at a time.
pub proof fn contents_share_no_frame(
  log: PlayoutLog,
  one: Airing,
  one_content: Str,
  other: Airing,
  other_content: Str,
) {
  require log.shows(one, one_content), log.shows(other, other_content)
  claim one_content == other_content or airings.share_no_frame(one, other)

  frame = max(one.span().from, other.span().from)
  airings.pieces_fill_span(one, frame)
  airings.pieces_fill_span(other, frame)
}

// Returns every content that could have come on the air during `span`, by a start or by a switch
// to a machine that was already playing it. The caller passes `all_switches`.
pub fn PlayoutLog.contents_begun_in(self, span: Span, switches: [Switch]) -> Set<Text> {
  var contents = Set.of(@starts.all_by(it => it.at).from(span.from).before(span.until).values())
  for switch in switches.filter(one => span.has(one.at)) {
    Switch { at, machine } = switch
    contents.extend(@starts.all().under(machine).before((machine, at)).reversed().limit(1).values())
  }

  contents
}
