// Checks every airing and verdict against a viewer who watches frame by frame, on logs in which
// starts and stops are lost or late. The viewer shares no code with the service.
import ./delivery { Outcome }
import ./frames { Span }
import ./lineup { Lineup }
import ./plan { Booking, Item }
import ./state { State }

const ad_length = 4

// Every report is before this frame, which is when the verdicts are asked for.
const now = 70

type Pause = Int where 0 <= it <= 2
type RunLength = Int where 0 <= it <= 6
type Tick = Int where 0 <= it <= 40
type MachineNumber = Int where 0 <= it <= 2

// A third of the cues are for the news, and half have both their reports right.
type Die = Int where 1 <= it <= 6
data Cue { pause: Pause, frames: RunLength, content_roll: Die, report_roll: Die }

// What one machine reported about one frame.
data Reported { started: Text? = none, stopped: List<Text> = [] }

fn reports_of(cues: [Cue]) -> List<Reported> {
  var reports = List.filled(now, Reported {}), at = 0
  for cue in cues {
    content = if cue.content_roll <= 4 { "ad" } else { "news" }
    (is_start_lost, is_stop_lost, is_stop_late) =
      (cue.report_roll == 4, cue.report_roll == 5, cue.report_roll == 6)
    at += cue.pause
    if not is_start_lost { reports[at].started = content }
    at += (cue.frames + ad_length) % 7  // Small draws are the commonest, so 0 is the right length.
    if not is_stop_lost {
      reports[if is_stop_late { at + 2 } else { at }].stopped.push(content)
    }
  }

  reports
}

// One frame of the commercial, and whether the copy that it's from had a stop.
data Shown { number: Int, has_stop: Bool }

// What a machine put out at each frame, or none if it wasn't the commercial.
fn output_of(reports: [Reported]) -> List<Shown?> {
  // A copy goes by the frame at which it was started.
  var playing: Int? = none, awaiting_stop: Int? = none
  var copies = List<Int?>(), stopped_copies = Set<Int>()
  for at, report in reports {
    var has_stop = report.stopped.has("ad")
    if has_stop and awaiting_stop is some(earlier) {
      stopped_copies.add(earlier)
      (playing, awaiting_stop, has_stop) = (none, none, false)
    }

    if report.started is some(content) {
      playing = if content == "ad" and not has_stop { at } else { none }
      if content == "ad" { awaiting_stop = playing }
    }

    copies.push(playing)
  }

  List.filled_by(now, at => {
    start = try copies[at]
    Shown { number: at - start, has_stop: stopped_copies.has(start) }
  })
}

// The commercial as it was on the screen, until it went off or began again.
data Viewing { from: Int, frames: List<Shown> }

fn Viewing.span(self) -> Span { Span { from: @from, until: @from + @frames.size } }

// The viewer only knows how long the commercial is if it's booked.
fn viewings_on(screen: [Shown?], is_booked: Bool) -> List<Viewing> {
  var viewings = List<Viewing>()
  for at, picture in screen {
    shown = picture else continue
    carries_on = shown.number > 0
      and screen[at - 1] is some(before)
      and (not is_booked or before.number + 1 - shown.number <= ad_length / 2)
    if not carries_on { viewings.push(Viewing { from: at, frames: [] }) }

    viewings[viewings.size - 1].frames.push(shown)
  }

  viewings
}

// The outcome of a spot that got this viewing, and how many frames it delivered.
fn Viewing.verdict(self, hours: Span) -> (Outcome, Int) {
  var seen = List<Int>(), is_within_hours = true
  for index, shown in @frames {
    if shown.has_stop and shown.number < ad_length and not seen.has(shown.number) {
      seen.push(shown.number)
      if not (hours.from <= @from + index < hours.until) { is_within_hours = false }
    }
  }

  is_complete = seen == List.filled_by(ad_length, number => number)
  (if not is_complete { :clipped } else if is_within_hours { :whole } else { :moved }, seen.size)
}

// The most of these hours that can each have a whole viewing of their own, by trying every way.
fn most_whole(bought: [Span], viewings: [Viewing]) -> Int {
  hours = bought.first() else return 0
  var most = most_whole(bought[1..], viewings)
  for viewing in viewings.filter(one => one.verdict(hours).0 is :whole) {
    most = max(most, 1 + most_whole(bought[1..], viewings.filter(other => other != viewing)))
  }

  most
}

// Records the reports and the switches, and returns what was on the screen.
fn broadcast(
  edit state: State,
  machines: [[Cue; 6]],
  cuts: [(Tick, MachineNumber)],
) -> List<Shown?> {
  reports = machines.map(cues => reports_of(cues))
  for machine, by_frame in reports {
    for at, report in by_frame {
      for content in report.stopped { expect state.log.record("m{machine}", at, :stopped(content)) }
      if report.started is some(content) {
        expect state.log.record("m{machine}", at, :started(content))
      }
    }
  }

  switches = Map.of_pairs(cuts)
  for at, machine in switches { expect state.log.record("m0", at, :switched("m{machine}")) }

  outputs = reports.map(by_frame => output_of(by_frame))
  List.filled_by(now, at => {
    latest = try switches.keys().filter(cut => cut <= at).max()
    outputs[switches[latest]][at]
  })
}

fn new_report(state: State) -> Lineup { Lineup(state, Moment.epoch() + 40ms * now) }

test "a period has just the airings that the viewer saw begin in it" (
  machines: [[Cue; 6]; 3],
  cuts: List<(Tick, MachineNumber)>,
  from: Tick,
  width: Tick,
) {
  var state = State { frame_rate: :fps_25 }
  viewings = viewings_on(broadcast(edit state, machines, cuts), is_booked: false)
  for period in [Span { from: 0, until: now }, Span { from, until: from + width }] {
    aired = new_report(state).airings_in(period).filter(paired => paired.content == "ad")
    expect aired.map(paired => paired.airing.span())
      == viewings.filter(seen => period.from <= seen.from < period.until).map(seen => seen.span())
  }
}

test "each spot has the verdict of a viewing of its own, and as many as possible are whole" (
  machines: [[Cue; 6]; 3],
  cuts: List<(Tick, MachineNumber)>,
  booked: [(Tick, Tick, Tick); 4],
) {
  var state = State { frame_rate: :fps_25 }
  viewings = viewings_on(broadcast(edit state, machines, cuts), is_booked: true)
  bought = booked.map(((_, from, width)) => Span { from, until: from + width + ad_length })
  for id, (start, _, _) in booked {
    booking = Booking { advertiser: "acme", hours: bought[id] }
    state.plan.put("{id}", Item { content: "ad", start, length: ad_length, booking })
  }

  // What a machine puts out after the commercial's last frame is no part of it.
  glimpsed = viewings.filter(seen => seen.frames.any(shown => shown.number < ad_length))
  var unclaimed = copy glimpsed, whole = 0
  for index, (id, spot) in state.plan.all().to_list() {
    // Each spot gets a report of its own, so this would find two that counted one airing.
    var report = new_report(state)
    verdict = report.verdict_on(id, spot)
    if verdict.outcome is :whole { whole += 1 }

    expected: (Outcome, Int) = match report.airings_of(id, spot) {
      [airing] => {
        position = unclaimed.find_where(seen => seen.span() == airing.span())
          else panic("nobody saw that airing, or another spot has it")
        unclaimed.remove(position).verdict(bought[index])
      }
      [] => (if bought[index].until <= now { :missed } else { :pending }, 0)
      else => panic("a spot has several airings")
    }

    expect (verdict.outcome, verdict.delivered_frames) == expected
  }

  expect whole == most_whole(bought, viewings)
  expect unclaimed.size == max(glimpsed.size - booked.size, 0)
}
