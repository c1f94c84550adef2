// Checks that switches to the machine that's already on the air cost a report nothing.
import random
import tasks
import ./channel { draw_an_hour, hour, lineup_at, minute }
import ./delivery { Verdict }
import ./lineup { PairedAiring }
import ./state { State }

// All that aired, and the verdict on each spot.
fn full_report(state: State) -> (List<PairedAiring>, List<Verdict>) {
  var report = lineup_at(state, 99 * hour)
  spots = state.plan.all().with_prefix("s").to_list()
  (
    report.airings_in(Span { from: 0, until: 99 * hour }),
    spots.map(((id, spot)) => report.verdict_on(id, spot)),
  )
}

test "repeating who's on the air changes no report, and takes none of its memory" {
  var rng = random.new(each(u64(0), u64(1), u64(2)))
  var plain = draw_an_hour(edit rng)
  var repeated = copy plain, on_air = "main"
  for at in 1..hour / 2 {
    if rng.below(2 * minute) == 0 {
      on_air = ["main", "main", "backup", "spare"][rng.below(4)]
      expect plain.log.record("main", at, :switched(on_air))
    }

    expect repeated.log.record("main", at, :switched(on_air))
  }

  // That's under 3 bytes for each repeat.
  limits = tasks.Limits { memory: 128 << 10 }
  expect tasks.isolated(limits: limits, () => full_report(repeated)) == full_report(plain)
}
