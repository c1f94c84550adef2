// Checks every airing and verdict against a viewer who watches frame by frame, on logs in which
// starts and stops are lost or late, and machines hang. The viewer shares no code with the service.
import ./delivery { Outcome }
import ./frames { Span }
import ./lineup { Lineup }
import ./plan { Booking, Item }
import ./state { State }

const ad_length = 4

// Every report is before this tick, which is when the verdicts are asked for.
const last_tick = 70

type Pause = Int where 0 <= it <= 2
type RunLength = Int where 0 <= it <= 6
type Tick = Int where 0 <= it <= 40
type MachineNumber = Int where 0 <= it <= 2

// Each tick lasts a frame, unless every machine hangs at it for about as long as a hold may last.
type HangLength = Int where 299 <= it <= 304
data Hang { tick: Tick, frames: HangLength }

fn frame_at(tick: Int, hang: Hang?) -> Int {
  if hang is some(long) and long.tick < tick { tick + long.frames } else { tick }
}

// A third of the cues are for the news, and half have both their reports right.
type Die = Int where 1 <= it <= 6
data Cue { pause: Pause, frames: RunLength, content_roll: Die, report_roll: Die }

// What one machine reported about one frame.
data Reported { started: Text? = none, stopped: List<Text> = [] }

fn reports_of(cues: [Cue], hang: Hang?) -> List<Reported> {
  var reports = List.filled(frame_at(last_tick, hang), Reported {}), at = 0
  for cue in cues {
    content = if cue.content_roll <= 4 { "ad" } else { "news" }
    (is_start_lost, is_stop_lost, is_stop_late) =
      (cue.report_roll == 4, cue.report_roll == 5, cue.report_roll == 6)
    at += cue.pause
    if not is_start_lost { reports[frame_at(at, hang)].started = content }
    at += (cue.frames + ad_length) % 7  // Small draws are the commonest, so 0 is the right length.
    if not is_stop_lost {
      reports[frame_at(if is_stop_late { at + 2 } else { at }, hang)].stopped.push(content)
    }
  }

  reports
}

// One frame of the commercial, and whether the copy that it's from had a stop, or froze.
data Shown { number: Int, has_stop: Bool, is_frozen: Bool = false }

// The stop of each of the commercial's copies from frame `from` on, by the frame that it began.
fn stops_by_copy(reports: [Reported], from: Int, spare: [Int]) -> Map<Int, Int> {
  starts = List
    .filled_by(reports.size, at => at)
    .filter(at => at >= from and reports[at].started is not none)
  start = starts.first_where(at => reports[at].started == "ad") else return Map()
  if spare.first_where(at => at > start) is some(stop) {
    var stops = stops_by_copy(reports, start + 1, spare.filter(at => at > stop))
    is_allowed = starts.filter(at => start < at < stop).all(at => {
      stop - at <= 300 and (reports[at].started != "ad" or stops.has(at))
    })

    if is_allowed {
      stops[start] = stop
      return stops
    }
  }

  var stops = stops_by_copy(reports, start + 1, spare)
  if spare.has(start) { stops[start] = start }
  stops
}

// What a machine put out at each frame, or none if it wasn't the commercial.
fn output_of(reports: [Reported]) -> List<Shown?> {
  reported_stops =
    List.filled_by(reports.size, at => at).filter(at => reports[at].stopped.has("ad"))
  stops = stops_by_copy(reports, 0, reported_stops)

  // A copy goes by the frame at which it was started.
  var playing: Int? = none, output = List<Shown?>()
  for at, report in reports {
    if report.started is some(content) {
      playing = if content == "ad" { at } else { none }
    }

    if playing is some(start) and stops.get(start) == at { playing = none }
    output.push(playing.map(start => Shown { number: at - start, has_stop: stops.has(start) }))
  }

  output
}

// The commercial as it was on the screen, until it went off or began again.
data Viewing { from: Int, frames: List<Shown> }

fn Viewing.span(self) -> Span { Span { from: @from, until: @from + @frames.size } }

// The viewer only knows how long the commercial is if it's booked.
fn viewings_on(screen: [Shown?], is_booked: Bool) -> List<Viewing> {
  var viewings = List<Viewing>()
  for at, picture in screen {
    shown = picture else continue
    carries_on = shown.number > 0
      and screen[at - 1] is some(before)
      and (not is_booked or before.number + 1 - shown.number <= ad_length / 2)
    if not carries_on { viewings.push(Viewing { from: at, frames: [] }) }

    viewings[viewings.size - 1].frames.push(shown)
  }

  viewings
}

// The outcome of a spot that got this viewing, and how many frames it delivered.
fn Viewing.verdict(self, hours: Span) -> (Outcome, Int) {
  var seen = List<Int>(), is_within_hours = true
  for index, shown in @frames {
    counts = shown.has_stop and not shown.is_frozen
    if counts and shown.number < ad_length and not seen.has(shown.number) {
      seen.push(shown.number)
      if not (hours.from <= @from + index < hours.until) { is_within_hours = false }
    }
  }

  is_complete = seen == List.filled_by(ad_length, number => number)
  (if not is_complete { :clipped } else if is_within_hours { :whole } else { :moved }, seen.size)
}

// The most of these hours that can each have a whole viewing of their own, by trying every way.
fn most_whole(bought: [Span], viewings: [Viewing]) -> Int {
  hours = bought.first() else return 0
  var most = most_whole(bought[1..], viewings)
  for viewing in viewings.filter(one => one.verdict(hours).0 is :whole) {
    most = max(most, 1 + most_whole(bought[1..], viewings.filter(other => other != viewing)))
  }

  most
}

// Records the reports and the switches, and returns what was on the screen.
fn broadcast(
  edit state: State,
  machines: [[Cue; 6]],
  cuts: [(Tick, MachineNumber)],
  hang: Hang?,
) -> List<Shown?> {
  reports = machines.map(cues => reports_of(cues, hang))
  for machine, by_frame in reports {
    for at, report in by_frame {
      for content in report.stopped { expect state.log.record("m{machine}", at, :stopped(content)) }
      if report.started is some(content) {
        expect state.log.record("m{machine}", at, :started(content))
      }
    }
  }

  switches = Map.of(cuts, ((tick, machine)) => (frame_at(tick, hang), machine))
  for at, machine in switches { expect state.log.record("m0", at, :switched("m{machine}")) }

  outputs = reports.map(by_frame => output_of(by_frame))
  var screen = List<Shown?>(), copies = List<(Int, Int)?>(), held = Map<(Int, Int), Int>()
  var on_air: Int? = none
  for at in 0..frame_at(last_tick, hang) {
    if switches.get(at) is some(machine) { on_air = machine }
    if on_air is some(machine) and outputs[machine][at] is some(shown) {
      screen.push(shown)
      copies.push((machine, at - shown.number))
      if shown.number >= ad_length { held.increment((machine, at - shown.number)) }
    } else {
      screen.push(none)
      copies.push(none)
    }
  }

  List.filled_by(screen.size, at => {
    Shown { ..try screen[at], is_frozen: held.get(try copies[at]) is some(count) and count > 300 }
  })
}

fn new_report(state: State, now: Int) -> Lineup { Lineup(state, Moment.epoch() + 40ms * now) }

test "a period has just the airings that the viewer saw begin in it" (
  machines: [[Cue; 6]; 3],
  cuts: List<(Tick, MachineNumber)>,
  drawn_hang: Hang,
  from: Tick,
  width: Tick,
) {
  var state = State { frame_rate: :fps_25 }
  hang = each(none, some(drawn_hang))
  now = frame_at(last_tick, hang)
  viewings = viewings_on(broadcast(edit state, machines, cuts, hang), is_booked: false)
  for period in [
    Span { from: 0, until: now },
    Span { from: frame_at(from, hang), until: frame_at(from + width, hang) },
  ] {
    aired = new_report(state, now).airings_in(period).filter(paired => paired.content == "ad")
    expect aired.map(paired => paired.airing.span())
      == viewings.filter(seen => period.from <= seen.from < period.until).map(seen => seen.span())
  }
}

test "each spot has the verdict of a viewing of its own, and as many as possible are whole" (
  machines: [[Cue; 6]; 3],
  cuts: List<(Tick, MachineNumber)>,
  drawn_hang: Hang,
  booked: [(Tick, Tick, Tick); 4],
) {
  var state = State { frame_rate: :fps_25 }
  hang = each(none, some(drawn_hang))
  now = frame_at(last_tick, hang)
  viewings = viewings_on(broadcast(edit state, machines, cuts, hang), is_booked: true)
  bought = booked.map(((_, from, width)) => Span {
    from: frame_at(from, hang),
    until: frame_at(from + width + ad_length, hang),
  })

  for id, (start, _, _) in booked {
    booking = Booking { advertiser: "acme", hours: bought[id] }
    state.plan.put("{id}", Item { content: "ad", start, length: ad_length, booking })
  }

  // What a machine puts out after the commercial's last frame is no part of it.
  glimpsed = viewings.filter(seen => seen.frames.any(shown => shown.number < ad_length))
  var unclaimed = copy glimpsed, whole = 0
  for index, (id, spot) in state.plan.all().to_list() {
    // Each spot gets a report of its own, so this would find two that counted one airing.
    var report = new_report(state, now)
    verdict = report.verdict_on(id, spot)
    if verdict.outcome is :whole { whole += 1 }

    expected: (Outcome, Int) = match report.airings_of(id, spot) {
      [airing] => {
        position = unclaimed.find_where(seen => seen.span() == airing.span())
          else panic("nobody saw that airing, or another spot has it")
        unclaimed.remove(position).verdict(bought[index])
      }
      [] => (if bought[index].until <= now { :missed } else { :pending }, 0)
      else => panic("a spot has several airings")
    }

    expect (verdict.outcome, verdict.delivered_frames) == expected
  }

  expect whole == most_whole(bought, viewings)
  expect unclaimed.size == max(glimpsed.size - booked.size, 0)
}
