// Compares each airing's neighbors with the lines above and below it in the list that /aired gives.
import random
import ./frames { last_frame }
import ./plan { Booking, Item }
import ./state { State }

const step_count = 40

// At each step, each of three machines may stop and start something, and there may be a switch.
fn record_steps(edit state: State, edit rng: random.Rng, step_frames: Int) {
  for step in 0..step_count {
    at = step * step_frames
    if rng.below(2) == 0 {
      expect state.log.record("m0", at, :switched("m{rng.below(3)}"))
    }

    for machine in ["m0", "m1", "m2"] {
      for content in ["ad", "news"] {
        if rng.below(6) == 0 { expect state.log.record(machine, at, :stopped(content)) }
      }

      if rng.below(3) == 0 {
        content = if rng.below(3) == 0 { "news" } else { "ad" }
        expect state.log.record(machine, at, :started(content))
      }
    }
  }
}

test "an airing's neighbors are the ones next to it in /aired, if within 125 frames" (seed: u64) {
  var state = State { frame_rate: :fps_25 }, rng = random.new(seed)
  step_frames = each(1, 63, 125, 126)
  record_steps(edit state, edit rng, step_frames)
  if each(false, true) {
    booking = Booking { advertiser: "acme", hours: Span { from: 0, until: 9999 } }
    state.plan.put("s", Item { content: "ad", start: 0, length: 3 * step_frames, booking })
  }

  // The machines' clocks may be ahead, so the last few steps can be in the future.
  var lineup = Lineup(state, Moment.epoch() + 40ms * step_frames * (step_count - rng.below(6)))
  aired = lineup.airings_in(Span { from: 0, until: last_frame })
    .map(paired => Neighbor { content: paired.content, span: paired.airing.span() })

  var neighbors = Neighbors()
  for index, own in aired {
    before = aired[..index].last_where(other => own.span.from - other.span.until <= 125)
    after = aired[index + 1..].first_where(other => other.span.from - own.span.until <= 125)
    expect neighbors.preceding(lineup, own.span) == before
    expect neighbors.following(lineup, own.span) == after
  }
}
