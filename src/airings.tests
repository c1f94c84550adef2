fn play(machine: Str, from: Int, until: Int) -> Play {
  Play { machine, span: Span { from, until }, has_stop: true }
}

const failover = [Switch { at: 10, machine: "main" }, Switch { at: 100, machine: "backup" }]

fn aired(plays: [Play], length: Length? = 30) -> List<(Int, Int)> {
  reconstruct(plays, failover, length)
    .map(airing => (Int(airing.span().from), Int(airing.span().until)))
}

test "only the machine that's on the air is seen" {
  expect aired([play("main", 0, 10), play("backup", 20, 100), play("main", 100, 130)]) == []
  expect aired([play("main", 20, 50), play("backup", 20, 50)]) == [(20, 50)]
  expect aired([play("main", 90, 120)]) == [(90, 100)]
  expect aired([play("backup", 90, 120)]) == [(100, 120)]
}

test "a backup that was playing along carries the airing on" {
  expect aired([play("backup", 90, 120), play("main", 90, 120)]) == [(90, 120)]
}

test "a restart, a gap or a second copy is another airing" {
  expect aired([play("main", 90, 120), play("backup", 100, 130)]) == [(90, 100), (100, 130)]
  expect aired([play("main", 90, 99), play("backup", 90, 120)]) == [(90, 99), (100, 120)]
  expect aired([play("main", 20, 50), play("main", 50, 80)]) == [(20, 50), (50, 80)]
}

test "a backup that's over half a commercial behind is on another copy" {
  expect aired([play("main", 80, 110), play("backup", 95, 125)]) == [(80, 125)]
  further_behind = [play("main", 80, 110), play("backup", 96, 126)]
  expect aired(further_behind) == [(80, 100), (100, 126)]
  expect aired(further_behind, length: none) == [(80, 126)]
}

type Tick = Int where 0 <= it < 30

test "the airings cover just the frames at which the machine on the air was playing" (
  cuts: List<(Tick, Bool)>,
  first: (Tick, Tick),
  second: (Tick, Tick),
) {
  var switches = cuts.sorted().map(((at, machine)) => Switch { at, machine: "{machine}" })
  switches.dedup_by(switch => switch.at)
  plays = [play("true", first.0, first.0 + first.1), play("false", second.0, second.0 + second.1)]

  airings = reconstruct(plays, switches, each(none, some(10)))
  for frame in 0..60 {
    on_air = switches.last_where(switch => switch.at <= frame)?.machine else "nobody"
    playing = plays.count(one => one.machine == on_air and one.span.from <= frame < one.span.until)
    expect airings.count(airing => airing.span().has(frame)) == playing
  }
}
