// Counts the whole spots against a viewer who watches frame by frame, on logs that lack no report.
// src/viewer.tests has a fuller model, for logs that do.
import ./frames { Span }
import ./lineup { Lineup }
import ./plan { Booking, Item }
import ./state { State }

const ad_length = 3
const horizon = 64

type Pause = Int where 0 <= it <= 2
type RunLength = Int where 1 <= it <= 5
type Tick = Int where 0 <= it <= 30
data Cue { pause: Pause, frames: RunLength, is_ad: Bool }

// Reports the cues, and returns which frame of the commercial the machine was playing at each tick.
fn play_cues(edit state: State, machine: Str, cues: [Cue]) -> List<Int?> {
  var output: List<Int?> = []
  for cue in cues {
    content = if cue.is_ad { "ad" } else { "news" }
    output.grow_by(cue.pause, none)
    expect state.log.record(machine, output.size, :started(content))
    for number in 0..cue.frames {
      output.push(if cue.is_ad { number } else { none })
    }

    expect state.log.record(machine, output.size, :stopped(content))
  }

  output.grow_to(horizon, none)
  output
}

// How often the commercial ran from its first frame to its last, with no break, none skipped and
// no step back of over half of it.
fn complete_viewings(screen: [Int?]) -> Int {
  var count = 0, awaited: Int? = none
  for at, shown in screen {
    awaited = match (shown, awaited) {
      (some(0), _) => 1
      (some(number), some(_))
        if screen[at - 1] is some(before) and before + 1 - number > ad_length / 2 => none
      (some(number), some(next)) if number == next => next + 1
      (some(number), some(next)) if number < next or number >= ad_length => next
      else => none
    }

    if awaited == ad_length {
      count += 1
      awaited = none
    }
  }

  count
}

test "as many spots are whole as a viewer saw in full during their hours" (
  first: [Cue; 7],
  second: [Cue; 7],
  cuts: List<Tick>,
  from: Tick,
  width: Tick,
  starts: List<Tick>,
) {
  var state = State { frame_rate: :fps_25 }
  outputs = [play_cues(edit state, "m0", first), play_cues(edit state, "m1", second)]
  for at in cuts { expect state.log.record("m0", at, :switched("m{at % 2}")) }
  screen = List.filled_by(horizon, tick => {
    latest = try cuts.filter(at => at <= tick).max()
    outputs[latest % 2][tick]
  })

  hours = Span { from, until: from + width + ad_length }
  booking = Booking { advertiser: "acme", hours }
  for id, start in starts {
    state.plan.put("{id}", Item { content: "ad", start, length: ad_length, booking })
  }

  // Each spot gets a report of its own.
  whole = state.plan.all().to_list().count(((id, spot)) => {
    var lineup = Lineup(state, Moment.epoch() + 1h)
    lineup.verdict_on(id, spot).outcome is :whole
  })

  expect whole == min(starts.size, complete_viewings(screen[hours.from..hours.until]))
}
