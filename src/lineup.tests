// Checks the whole path from reports to verdicts against a viewer who watches frame by frame, and
// then how an overrun delays a spot.
import random
import tasks
import ./due { Start }
import ./frames { FrameRate }
import ./plan { Booking }

const ad_length = 3
const horizon = 64

type Pause = Int where 0 <= it <= 2
type RunLength = Int where 1 <= it <= 5
type Tick = Int where 0 <= it <= 30
data Cue { pause: Pause, frames: RunLength, is_ad: Bool }

// Reports the cues, and returns which frame of the commercial the machine was playing at each tick.
fn play_cues(edit state: State, machine: Str, cues: [Cue]) -> List<Int?> {
  var output: List<Int?> = []
  for cue in cues {
    content = if cue.is_ad { "ad" } else { "news" }
    output.grow_by(cue.pause, none)
    expect state.log.record(machine, output.size, :started(content))
    for number in 0..cue.frames {
      output.push(if cue.is_ad { number } else { none })
    }

    expect state.log.record(machine, output.size, :stopped(content))
  }

  output.grow_to(horizon, none)
  output
}

// How often the commercial ran from its first frame to its last, with no break, none skipped and
// no step back of over half of it.
fn complete_viewings(screen: [Int?]) -> Int {
  var count = 0, awaited: Int? = none
  for at, shown in screen {
    awaited = match (shown, awaited) {
      (some(0), _) => 1
      (some(number), some(_))
        if screen[at - 1] is some(before) and before + 1 - number > ad_length / 2 => none
      (some(number), some(next)) if number == next => next + 1
      (some(number), some(next)) if number < next or number >= ad_length => next
      else => none
    }

    if awaited == ad_length {
      count += 1
      awaited = none
    }
  }

  count
}

test "as many spots are whole as a viewer saw in full during their hours" (
  first: [Cue; 7],
  second: [Cue; 7],
  cuts: List<Tick>,
  from: Tick,
  width: Tick,
  starts: List<Tick>,
) {
  var state = State { frame_rate: :fps_25 }
  outputs = [play_cues(edit state, "m0", first), play_cues(edit state, "m1", second)]
  for at in cuts { expect state.log.record("m0", at, :switched("m{at % 2}")) }
  screen = List.filled_by(horizon, tick => {
    latest = try cuts.filter(at => at <= tick).max()
    outputs[latest % 2][tick]
  })

  hours = Span { from, until: from + width + ad_length }
  booking = Booking { advertiser: "acme", hours }
  for id, start in starts {
    state.plan.put("{id}", Item { content: "ad", start, length: ad_length, booking })
  }

  // Each spot gets a report of its own.
  whole = state.plan.all().to_list().count(((id, spot)) => {
    var lineup = Lineup(state, Moment.epoch() + 1h)
    lineup.verdict_on(id, spot).outcome is :whole
  })

  expect whole == min(starts.size, complete_viewings(screen[hours.from..hours.until]))
}

// In the tests of overruns, a match is planned for the second hour, and a commercial lasts a
// minute.
const minute = 1500
const hour = 60 * minute

fn with_match(rate: FrameRate = :fps_25) -> State {
  var state = State { frame_rate: rate }
  state.plan.put("match", Item { content: "match", start: hour, length: hour })
  expect state.log.record("main", 0, :switched("main"))
  state
}

fn air(edit state: State, content: Str, from: Int, until: Int?) {
  expect state.log.record("main", from, :started(content))
  if until is some(end) { expect state.log.record("main", end, :stopped(content)) }
}

fn spot_at(start: Int) -> Item {
  booking = Booking { advertiser: "acme", hours: Span { from: 0, until: 24 * hour } }
  Item { content: "ad", start, length: minute, booking }
}

fn lineup_at(state: State, now: Frame) -> Lineup { Lineup(state, state.rate().time_of(now)) }

fn delay_at(state: State, start: Int) -> Int {
  lineup_at(state, 99 * hour).when_due(spot_at(start)).start.due - start
}

test "an overrun delays the spots from the program's planned end until 12 hours later" {
  (rate, twelve_hours) = each(
    (FrameRate.fps_25, 1_080_000),
    (FrameRate.fps_29_97, 1_294_705),
    (FrameRate.fps_60, 2_592_000),
  )
  var state = with_match(rate)
  air(edit state, "match", hour, 2 * hour + 700)

  gaps = [-hour, -1, 0, 1, twelve_hours, twelve_hours + 1]
  expect gaps.map(gap => delay_at(state, 2 * hour + gap)) == [0, 0, 700, 700, 700, 0]
}

test "only how late a program ended counts, and an early or a dropped one moves nothing" {
  expect delay_at(with_match(), 2 * hour) == 0

  (late_start, late_end, delay) = each((700, 700, 700), (700, 0, 0), (-700, 1, 1), (0, -700, 0))
  var state = with_match()
  air(edit state, "match", hour + late_start, 2 * hour + late_end)
  expect delay_at(state, 2 * hour) == delay
}

test "a later program that ends on time puts the spots after it back on time" {
  var state = with_match()
  state.plan.put("news", Item { content: "news", start: 3 * hour, length: hour })
  air(edit state, "match", hour, 3 * hour + 700)
  air(edit state, "news", 3 * hour + 700, 4 * hour)
  expect [3 * hour, 4 * hour].map(start => delay_at(state, start)) == [hour + 700, 0]
}

test "an overrun doesn't delay when a program is due" {
  var state = with_match()
  air(edit state, "match", hour, 3 * hour)
  news = Item { content: "news", start: 2 * hour, length: 1 }
  expect lineup_at(state, 99 * hour).when_due(news)
    == Due { start: Start { planned: 2 * hour, due: 2 * hour }, postponed_from: [] }
}

test "an overrun that was off the air delays nothing" {
  var state = with_match()
  air(edit state, "match", hour, 3 * hour)
  expect state.log.record("main", 2 * hour + 5, :switched("backup"))
  expect delay_at(state, 2 * hour) == 5
}

type Break = restart | dead_air | commercial | switched_away
type Thirds = Int where 0 <= it <= 3

// Its break lasts so many thirds of the longest one, or else a frame.
data Resumption { after: Break, thirds: Thirds, frames: u16 }

test "however a program is broken up, each part is its own, and it ends when the last does" (
  resumptions: List<Resumption>,
) {
  (rate, twenty_minutes) =
    each((FrameRate.fps_25, 30_000), (FrameRate.fps_29_97, 35_964), (FrameRate.fps_60, 72_000))
  var state = with_match(rate), started = hour, end = 2 * hour
  for part in resumptions {
    resumed = end
      + if part.after is :restart { 0 } else { max(twenty_minutes * part.thirds / 3, 1) }
    if part.after is :switched_away {
      expect state.log.record("main", end, :switched("backup"))
      expect state.log.record("main", resumed, :switched("main"))
    } else {
      air(edit state, "match", started, end)
      if part.after is :commercial { air(edit state, "ad", end, resumed) }
      started = resumed
    }

    end = resumed + part.frames + 1
  }

  air(edit state, "match", started, end)

  // A rerun begins a frame too late to be a part, and has a break of its own.
  rerun = end + twenty_minutes + 1
  for from in [rerun, rerun + 2 * minute] { air(edit state, "match", from, from + minute) }

  var report = lineup_at(state, rerun + hour)
  aired =
    report.airings_in(Span { from: 0, until: rerun + hour }).filter(one => one.content == "match")
  expect aired.map(one => one.item == "match")
    == List.filled(resumptions.size + 1, true) + [false, false]
  expect report.delay_at(2 * hour) == end - 2 * hour
}

fn outcome_at(state: State, id: Str, now: Frame) -> delivery.Outcome {
  lineup_at(state, now).verdict_on(id, state.plan.get(id) else panic("not planned")).outcome
}

test "an airing goes to the spot that an overrun delayed, and not the one planned for then" {
  var state = with_match()
  state.plan.put("first", spot_at(2 * hour))
  state.plan.put("second", spot_at(3 * hour))
  air(edit state, "match", hour, 3 * hour)
  air(edit state, "ad", 3 * hour, 3 * hour + minute)
  expect ["first", "second"].map(id => outcome_at(state, id, 99 * hour)) == [:whole, :missed]
}

test "a spot that was clipped after an overrun keeps that airing when it's postponed" {
  var state = with_match()
  state.plan.put("first", Item { ..spot_at(20 * hour), passed_starts: [2 * hour] })
  state.plan.put("second", spot_at(2 * hour + 10 * minute))
  air(edit state, "match", hour, 3 * hour)
  air(edit state, "ad", 3 * hour, 3 * hour + 9)
  expect ["first", "second"].map(id => outcome_at(state, id, 4 * hour)) == [:clipped, :pending]
}

test "a spot isn't charged with an earlier clipped airing until it's due" {
  var state = with_match()
  gap = each(0, minute)
  state.plan.put("spot", spot_at(2 * hour + gap))
  air(edit state, "ad", minute, minute + 9)

  // The match is still on, an hour after it should have ended.
  air(edit state, "match", hour, none)
  expect outcome_at(state, "spot", 3 * hour) == :pending

  air(edit state, "match", hour, 4 * hour)
  expect outcome_at(state, "spot", 4 * hour + gap - 1) == :pending
  expect outcome_at(state, "spot", 4 * hour + gap) == :clipped
}

test "a commercial that played to its end off the air didn't run, though its machine then came on" {
  var state = with_match()
  state.plan.put("spot", spot_at(2 * hour))

  // The backup holds the last picture for a second, and is put on the air during it.
  expect state.log.record("backup", 2 * hour, :started("ad"))
  expect state.log.record("backup", 2 * hour + minute, :switched("backup"))
  expect state.log.record("backup", 2 * hour + minute + 25, :stopped("ad"))
  expect [3 * hour, 99 * hour].map(now => outcome_at(state, "spot", now)) == [:pending, :missed]
}

test "a commercial whose machine died isn't made whole by another copy's stop" {
  var state = with_match()
  state.plan.put("spot", spot_at(2 * hour))
  air(edit state, "ad", 2 * hour, none)
  air(edit state, "news", 3 * hour, 4 * hour)

  // Two days later, a copy's start is lost, or else it's cued and dropped at once.
  expect state.log.record("main", 50 * hour, :stopped("ad"))
  if each(false, true) { expect state.log.record("main", 50 * hour, :started("ad")) }
  expect outcome_at(state, "spot", 99 * hour) == :clipped
}

test "only the part of a hold that's on the air counts, however it's split" {
  (first, away, total) = (each(0, 1, 150, 300), each(1, 300, hour), each(300, 301))
  end = 2 * hour + minute
  var state = with_match()
  state.plan.put("spot", spot_at(2 * hour))
  air(edit state, "ad", 2 * hour, end + away + total)
  expect state.log.record("main", end + first, :switched("backup"))
  expect state.log.record("main", end + first + away, :switched("main"))
  expect outcome_at(state, "spot", 99 * hour) == if total == 300 { :whole } else { :clipped }
}

test "a switch between two copies doesn't make one airing of them" {
  var state = with_match()
  for id, start in [2 * hour, 2 * hour + minute] {
    state.plan.put("{id}", spot_at(start))
    air(edit state, "ad", start, start + minute)

    // The backup is three frames ahead.
    expect state.log.record("backup", start - 3, :started("ad"))
    expect state.log.record("backup", start - 3 + minute, :stopped("ad"))
  }

  (early, first) = each((0, delivery.Outcome.whole), (1, delivery.Outcome.clipped))
  expect state.log.record("main", 2 * hour + minute - early, :switched("backup"))
  expect ["0", "1"].map(id => outcome_at(state, id, 99 * hour)) == [first, :clipped]
}

test "each copy in a break has its own airing, wherever a switch falls" {
  set_time_limit(2m)
  skew = each(-4..5)
  holds = [each(0..3), each(0..3), each(0..3)]
  var state = with_match(), start = hour
  for id, hold in holds {
    state.plan.put("{id}", Item { ..spot_at(start), length: 10 })
    for (machine, from) in [("main", start), ("backup", start + skew)] {
      expect state.log.record(machine, from, :started("ad"))
      expect state.log.record(machine, from + 10 + hold, :stopped("ad"))
    }

    start += 10 + hold
  }

  expect state.log.record("main", hour + each(0..36), :switched("backup"))
  var report = lineup_at(state, 99 * hour)
  verdicts = ["0", "1", "2"].map(id => {
    report.verdict_on(id, state.plan.get(id) else panic("not planned"))
  })

  // The switch costs no more frames than the backup was ahead by.
  expect verdicts.all(verdict => verdict.outcome is :whole | :clipped)
  expect verdicts.sum(verdict => verdict.delivered_frames) >= 30 + min(skew, 0)
}

test "a spot that ran isn't called missed because an overrun made it due after its hours" {
  var state = with_match()
  booking = Booking { advertiser: "acme", hours: Span { from: 0, until: 4 * hour } }
  state.plan.put("spot", Item { ..spot_at(4 * hour - 10 * minute), booking })

  // The match ends an hour late, but the schedule has caught up by the time of the spot.
  air(edit state, "match", hour, 3 * hour)
  air(edit state, "ad", 4 * hour - 10 * minute, 4 * hour - 10 * minute + 9)
  expect outcome_at(state, "spot", 4 * hour) == :clipped
}

// Plans programs that may overlap, and spots with the same hours, all on whole minutes. What airs
// takes no notice of the plan.
fn draw_an_hour(edit rng: random.Rng) -> State {
  var state = State { frame_rate: :fps_25 }
  expect state.log.record("main", 0, :switched("main"))
  for n in 0..4 {
    (start, length) = (rng.below(12) * minute, (1 + rng.below(8)) * minute)
    state.plan.put("p{n}", Item { content: "p{n}", start, length })
    state.plan.put("s{n}", spot_at(rng.below(20) * minute))
  }

  var at = 0
  for _ in 0..10 {
    content = if rng.below(2) == 0 { "ad" } else { "p{rng.below(4)}" }
    (start, minutes) = (at + [0, 125, 126][rng.below(3)], 2 + rng.below(4))
    frames = if content == "ad" { minute - rng.below(2) } else { at + minutes * minute - start }
    air(edit state, content, start, start + frames)
    at += minutes * minute
  }

  state
}

test "whatever programs are planned, only a spot that aired when it was due is out of order" (
  seed: u64,
) {
  var rng = random.new(seed)
  for _ in 0..10 {
    state = draw_an_hour(edit rng)
    var report = lineup_at(state, 99 * hour), displaced = List<(Int, Int)>()
    for (id, spot) in state.plan.all().with_prefix("s").to_list() {
      aired_at = report.verdict_on(id, spot).aired_at else continue
      due = spot.start + report.delay_at(spot.start)
      if (aired_at - due).abs() > 125 { displaced.push((aired_at, spot.start)) }
    }

    expect displaced.sorted().map(((_, planned)) => planned).is_sorted()
  }
}

// A program as it was planned, and how late it really ended, which is 0 if it was dropped.
data Ending { planned: Span, late_by: Int }

// The delay of a spot that's planned at `start`, by NOTES.md. The programs are in order of id.
fn delay_by_the_notes(programs: [Ending], start: Int) -> Int {
  if programs.any(one => one.planned.from < start < one.planned.until) {
    begun = programs.filter(one => one.planned.from < start).sorted_by(one => one.planned.from)
    latest = begun[begun.size - 1]
    return if latest.planned.until <= start { latest.late_by } else { 0 }
  }

  ended = programs.filter(one => one.planned.until <= start)
  ended.max_by(one => (one.planned.until, one.late_by))?.late_by else 0
}

test "however programs overlap, a spot is as late as the one that's planned to end last before it" (
  seed: u64,
) {
  var rng = random.new(seed)
  state = draw_an_hour(edit rng)
  var report = lineup_at(state, 99 * hour), programs = List<Ending>()
  for (id, program) in state.plan.all().with_prefix("p").to_list() {
    planned = Span { from: program.start, until: program.start + program.length }
    ended = report.airings_of(id, program).last()?.span().until else 0
    programs.push(Ending { planned, late_by: max(ended - planned.until, 0) })
  }

  for minutes in 0..21 {
    for start in [minutes * minute, minutes * minute + 1, (minutes + 1) * minute - 1] {
      expect report.delay_at(start) == delay_by_the_notes(programs, start)
    }
  }
}

// All that aired, and the verdict on each spot.
fn full_report(state: State) -> (List<PairedAiring>, List<Verdict>) {
  var report = lineup_at(state, 99 * hour)
  spots = state.plan.all().with_prefix("s").to_list()
  (
    report.airings_in(Span { from: 0, until: 99 * hour }),
    spots.map(((id, spot)) => report.verdict_on(id, spot)),
  )
}

test "repeating who's on the air changes no report, and takes none of its memory" {
  var rng = random.new(each(u64(0), u64(1), u64(2)))
  var plain = draw_an_hour(edit rng)
  var repeated = copy plain, on_air = "main"
  for at in 1..hour / 2 {
    if rng.below(2 * minute) == 0 {
      on_air = ["main", "main", "backup", "spare"][rng.below(4)]
      expect plain.log.record("main", at, :switched(on_air))
    }

    expect repeated.log.record("main", at, :switched(on_air))
  }

  // That's under 3 bytes for each repeat.
  limits = tasks.Limits { memory: 128 << 10 }
  expect tasks.isolated(limits: limits, () => full_report(repeated)) == full_report(plain)
}
