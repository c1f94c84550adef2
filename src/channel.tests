// Helpers for the tests that line up a plan against a log, with no server. Their times are frames.
import random
import ./delivery { Outcome }
import ./frames { Frame, FrameRate, Span }
import ./lineup { Lineup }
import ./plan { Booking, Item }
import ./state { State }

pub const minute = 1500
pub const hour = 60 * minute

pub fn main_on_air(rate: FrameRate = :fps_25) -> State {
  var state = State { frame_rate: rate }
  expect state.log.record("main", 0, :switched("main"))
  state
}

// Has main play `content`. With no `until`, it reports no stop.
pub fn air(edit state: State, content: Str, from: Int, until: Int?) {
  expect state.log.record("main", from, :started(content))
  if until is some(end) { expect state.log.record("main", end, :stopped(content)) }
}

// Its commercial lasts a minute, and its hours are the whole first day.
pub fn spot_at(start: Int) -> Item {
  booking = Booking { advertiser: "acme", hours: Span { from: 0, until: 24 * hour } }
  Item { content: "ad", start, length: minute, booking }
}

pub fn lineup_at(state: State, now: Frame) -> Lineup { Lineup(state, state.rate().time_of(now)) }

pub fn outcome_at(state: State, id: Str, now: Frame) -> Outcome {
  lineup_at(state, now).verdict_on(id, state.plan.get(id) else panic("not planned")).outcome
}

// Plans programs that may overlap, and spots with the same hours, all on whole minutes. What airs
// takes no notice of the plan.
pub fn draw_an_hour(edit rng: random.Rng) -> State {
  var state = main_on_air()
  for n in 0..4 {
    (start, length) = (rng.below(12) * minute, (1 + rng.below(8)) * minute)
    state.plan.put("p{n}", Item { content: "p{n}", start, length })
    state.plan.put("s{n}", spot_at(rng.below(20) * minute))
  }

  var at = 0
  for _ in 0..10 {
    content = if rng.below(2) == 0 { "ad" } else { "p{rng.below(4)}" }
    (start, minutes) = (at + [0, 125, 126][rng.below(3)], 2 + rng.below(4))
    frames = if content == "ad" { minute - rng.below(2) } else { at + minutes * minute - start }
    air(edit state, content, start, start + frames)
    at += minutes * minute
  }

  state
}
