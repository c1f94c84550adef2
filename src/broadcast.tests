// Checks what a commercial's copies count for when machines hold, die or are switched between.
import ./channel { air, hour, lineup_at, main_on_air, minute, outcome_at, spot_at }
import ./delivery { Outcome }
import ./plan { Item }

test "a commercial that played to its end off the air didn't run, though its machine then came on" {
  var state = main_on_air()
  state.plan.put("spot", spot_at(2 * hour))

  // The backup holds the last picture for a second, and is put on the air during it.
  expect state.log.record("backup", 2 * hour, :started("ad"))
  expect state.log.record("backup", 2 * hour + minute, :switched("backup"))
  expect state.log.record("backup", 2 * hour + minute + 25, :stopped("ad"))
  expect [3 * hour, 99 * hour].map(now => outcome_at(state, "spot", now)) == [:pending, :missed]
}

test "a commercial whose machine died isn't made whole by another copy's stop" {
  var state = main_on_air()
  state.plan.put("spot", spot_at(2 * hour))
  air(edit state, "ad", 2 * hour, none)
  air(edit state, "news", 3 * hour, 4 * hour)

  // Two days later, a copy's start is lost, or else it's cued and dropped at once.
  expect state.log.record("main", 50 * hour, :stopped("ad"))
  if each(false, true) { expect state.log.record("main", 50 * hour, :started("ad")) }
  expect outcome_at(state, "spot", 99 * hour) == :clipped
}

test "only the part of a hold that's on the air counts, however it's split" {
  (first, away, total) = (each(0, 1, 150, 300), each(1, 300, hour), each(300, 301))
  end = 2 * hour + minute
  var state = main_on_air()
  state.plan.put("spot", spot_at(2 * hour))
  air(edit state, "ad", 2 * hour, end + away + total)
  expect state.log.record("main", end + first, :switched("backup"))
  expect state.log.record("main", end + first + away, :switched("main"))
  expect outcome_at(state, "spot", 99 * hour) == if total == 300 { :whole } else { :clipped }
}

test "a switch between two copies doesn't make one airing of them" {
  var state = main_on_air()
  for id, start in [2 * hour, 2 * hour + minute] {
    state.plan.put("{id}", spot_at(start))
    air(edit state, "ad", start, start + minute)

    // The backup is three frames ahead.
    expect state.log.record("backup", start - 3, :started("ad"))
    expect state.log.record("backup", start - 3 + minute, :stopped("ad"))
  }

  (early, first) = each((0, Outcome.whole), (1, Outcome.clipped))
  expect state.log.record("main", 2 * hour + minute - early, :switched("backup"))
  expect ["0", "1"].map(id => outcome_at(state, id, 99 * hour)) == [first, :clipped]
}

test "each copy in a break has its own airing, wherever a switch falls" {
  set_time_limit(2m)
  skew = each(-4..5)
  holds = [each(0..3), each(0..3), each(0..3)]
  var state = main_on_air(), start = hour
  for id, hold in holds {
    state.plan.put("{id}", Item { ..spot_at(start), length: 10 })
    for (machine, from) in [("main", start), ("backup", start + skew)] {
      expect state.log.record(machine, from, :started("ad"))
      expect state.log.record(machine, from + 10 + hold, :stopped("ad"))
    }

    start += 10 + hold
  }

  expect state.log.record("main", hour + each(0..36), :switched("backup"))
  var report = lineup_at(state, 99 * hour)
  verdicts = ["0", "1", "2"].map(id => {
    report.verdict_on(id, state.plan.get(id) else panic("not planned"))
  })

  // The switch costs no more frames than the backup was ahead by.
  expect verdicts.all(verdict => verdict.outcome is :whole | :clipped)
  expect verdicts.sum(verdict => verdict.delivered_frames) >= 30 + min(skew, 0)
}
