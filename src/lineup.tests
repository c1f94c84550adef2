// Checks how a program's overrun delays the spots after it, and which airings they then get.
import random
import ./channel { air, draw_an_hour, hour, lineup_at, main_on_air, minute, outcome_at, spot_at }
import ./due { Start }
import ./frames { FrameRate }
import ./plan { Booking }

// A match is planned for the second hour.
fn with_match(rate: FrameRate = :fps_25) -> State {
  var state = main_on_air(rate)
  state.plan.put("match", Item { content: "match", start: hour, length: hour })
  state
}

fn delay_at(state: State, start: Int) -> Int {
  lineup_at(state, 99 * hour).when_due(spot_at(start)).start.due - start
}

test "an overrun delays the spots from the program's planned end until 12 hours later" {
  (rate, twelve_hours) = each(
    (FrameRate.fps_25, 1_080_000),
    (FrameRate.fps_29_97, 1_294_705),
    (FrameRate.fps_60, 2_592_000),
  )
  var state = with_match(rate)
  air(edit state, "match", hour, 2 * hour + 700)

  gaps = [-hour, -1, 0, 1, twelve_hours, twelve_hours + 1]
  expect gaps.map(gap => delay_at(state, 2 * hour + gap)) == [0, 0, 700, 700, 700, 0]
}

test "only how late a program ended counts, and an early or a dropped one moves nothing" {
  expect delay_at(with_match(), 2 * hour) == 0

  (late_start, late_end, delay) = each((700, 700, 700), (700, 0, 0), (-700, 1, 1), (0, -700, 0))
  var state = with_match()
  air(edit state, "match", hour + late_start, 2 * hour + late_end)
  expect delay_at(state, 2 * hour) == delay
}

test "a later program that ends on time puts the spots after it back on time" {
  var state = with_match()
  state.plan.put("news", Item { content: "news", start: 3 * hour, length: hour })
  air(edit state, "match", hour, 3 * hour + 700)
  air(edit state, "news", 3 * hour + 700, 4 * hour)
  expect [3 * hour, 4 * hour].map(start => delay_at(state, start)) == [hour + 700, 0]
}

test "an overrun doesn't delay when a program is due" {
  var state = with_match()
  air(edit state, "match", hour, 3 * hour)
  news = Item { content: "news", start: 2 * hour, length: 1 }
  expect lineup_at(state, 99 * hour).when_due(news)
    == Due { start: Start { planned: 2 * hour, due: 2 * hour }, postponed_from: [] }
}

test "an overrun that was off the air delays nothing" {
  var state = with_match()
  air(edit state, "match", hour, 3 * hour)
  expect state.log.record("main", 2 * hour + 5, :switched("backup"))
  expect delay_at(state, 2 * hour) == 5
}

type Break = restart | dead_air | commercial | switched_away
type Thirds = Int where 0 <= it <= 3

// Its break lasts so many thirds of the longest one, or else a frame.
data Resumption { after: Break, thirds: Thirds, frames: u16 }

test "however a program is broken up, each part is its own, and it ends when the last does" (
  resumptions: List<Resumption>,
) {
  (rate, twenty_minutes) =
    each((FrameRate.fps_25, 30_000), (FrameRate.fps_29_97, 35_964), (FrameRate.fps_60, 72_000))
  var state = with_match(rate), started = hour, end = 2 * hour
  for part in resumptions {
    resumed = end
      + if part.after is :restart { 0 } else { max(twenty_minutes * part.thirds / 3, 1) }
    if part.after is :switched_away {
      expect state.log.record("main", end, :switched("backup"))
      expect state.log.record("main", resumed, :switched("main"))
    } else {
      air(edit state, "match", started, end)
      if part.after is :commercial { air(edit state, "ad", end, resumed) }
      started = resumed
    }

    end = resumed + part.frames + 1
  }

  air(edit state, "match", started, end)

  // A rerun begins a frame too late to be a part, and has a break of its own.
  rerun = end + twenty_minutes + 1
  for from in [rerun, rerun + 2 * minute] { air(edit state, "match", from, from + minute) }

  var report = lineup_at(state, rerun + hour)
  aired =
    report.airings_in(Span { from: 0, until: rerun + hour }).filter(one => one.content == "match")
  expect aired.map(one => one.item == "match")
    == List.filled(resumptions.size + 1, true) + [false, false]
  expect report.delay_at(2 * hour) == end - 2 * hour
}

test "an airing goes to the spot that an overrun delayed, and not the one planned for then" {
  var state = with_match()
  state.plan.put("first", spot_at(2 * hour))
  state.plan.put("second", spot_at(3 * hour))
  air(edit state, "match", hour, 3 * hour)
  air(edit state, "ad", 3 * hour, 3 * hour + minute)
  expect ["first", "second"].map(id => outcome_at(state, id, 99 * hour)) == [:whole, :missed]
}

test "a spot that was clipped after an overrun keeps that airing when it's postponed" {
  var state = with_match()
  state.plan.put("first", Item { ..spot_at(20 * hour), passed_starts: [2 * hour] })
  state.plan.put("second", spot_at(2 * hour + 10 * minute))
  air(edit state, "match", hour, 3 * hour)
  air(edit state, "ad", 3 * hour, 3 * hour + 9)
  expect ["first", "second"].map(id => outcome_at(state, id, 4 * hour)) == [:clipped, :pending]
}

test "a spot isn't charged with an earlier clipped airing until it's due" {
  var state = with_match()
  gap = each(0, minute)
  state.plan.put("spot", spot_at(2 * hour + gap))
  air(edit state, "ad", minute, minute + 9)

  // The match is still on, an hour after it should have ended.
  air(edit state, "match", hour, none)
  expect outcome_at(state, "spot", 3 * hour) == :pending

  air(edit state, "match", hour, 4 * hour)
  expect outcome_at(state, "spot", 4 * hour + gap - 1) == :pending
  expect outcome_at(state, "spot", 4 * hour + gap) == :clipped
}

test "a spot that ran isn't called missed because an overrun made it due after its hours" {
  var state = with_match()
  booking = Booking { advertiser: "acme", hours: Span { from: 0, until: 4 * hour } }
  state.plan.put("spot", Item { ..spot_at(4 * hour - 10 * minute), booking })

  // The match ends an hour late, but the schedule has caught up by the time of the spot.
  air(edit state, "match", hour, 3 * hour)
  air(edit state, "ad", 4 * hour - 10 * minute, 4 * hour - 10 * minute + 9)
  expect outcome_at(state, "spot", 4 * hour) == :clipped
}

test "whatever programs are planned, only a spot that aired when it was due is out of order" (
  seed: u64,
) {
  var rng = random.new(seed)
  for _ in 0..10 {
    state = draw_an_hour(edit rng)
    var report = lineup_at(state, 99 * hour), displaced = List<(Int, Int)>()
    for (id, spot) in state.plan.all().with_prefix("s").to_list() {
      aired_at = report.verdict_on(id, spot).aired_at else continue
      due = spot.start + report.delay_at(spot.start)
      if (aired_at - due).abs() > 125 { displaced.push((aired_at, spot.start)) }
    }

    expect displaced.sorted().map(((_, planned)) => planned).is_sorted()
  }
}

// A program as it was planned, and how late it really ended, which is 0 if it was dropped.
data Ending { planned: Span, late_by: Int }

// The delay of a spot that's planned at `start`, by NOTES.md. The programs are in order of id.
fn delay_by_the_notes(programs: [Ending], start: Int) -> Int {
  if programs.any(one => one.planned.from < start < one.planned.until) {
    begun = programs.filter(one => one.planned.from < start).sorted_by(one => one.planned.from)
    latest = begun[begun.size - 1]
    return if latest.planned.until <= start { latest.late_by } else { 0 }
  }

  ended = programs.filter(one => one.planned.until <= start)
  ended.max_by(one => (one.planned.until, one.late_by))?.late_by else 0
}

test "however programs overlap, a spot is as late as the one that's planned to end last before it" (
  seed: u64,
) {
  var rng = random.new(seed)
  state = draw_an_hour(edit rng)
  var report = lineup_at(state, 99 * hour), programs = List<Ending>()
  for (id, program) in state.plan.all().with_prefix("p").to_list() {
    planned = Span { from: program.start, until: program.start + program.length }
    ended = report.airings_of(id, program).last()?.span().until else 0
    programs.push(Ending { planned, late_by: max(ended - planned.until, 0) })
  }

  for minutes in 0..21 {
    for start in [minutes * minute, minutes * minute + 1, (minutes + 1) * minute - 1] {
      expect report.delay_at(start) == delay_by_the_notes(programs, start)
    }
  }
}
