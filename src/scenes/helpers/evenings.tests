// Evenings that scenes on several subjects begin with.
import server/scenarios { move_clock, TestClient }
import /src/main { admin, client }
import ./requests { Event, Item, played, program, report, schedule, spot, switch }

// Plans the items, and at 23:00 has main report the events. It's on the air from 16:00.
pub fn air_an_evening(items: [Item], take events: List<Event>) {
  expect schedule(admin(), items).status() == 204
  move_clock(14h)
  expect report(client("machine", "main"), events + [switch("16:00:00", "main")]).status() == 204
}

// A match overruns by 40 minutes. Of acme's spots, that leaves one whole, one clipped by a switch,
// one played off the air and one pushed past its hours. A rival's runs whole, and so does a promo
// that nobody planned. It ends at 23:00, and returns the machine that's on the air.
pub fn air_a_wrecked_evening() -> TestClient {
  final = program("final", "17:00:00", 180_000, "match")
  spots = [
    spot("a", "19:00:00"),
    spot("r", "19:00:30", "rival"),
    spot("b", "20:00:00"),
    spot("c", "21:00:00"),
    spot("d", "21:50:00"),
  ]

  expect schedule(client("scheduler", "sam"), spots + [final]).status() == 204
  move_clock(14h)

  (primary, backup) = (client("machine", "main"), client("machine", "backup"))
  for events in [
    [switch("16:00:00", "main")],
    played("17:00:00", "19:40:00", "match"),
    played("19:40:00", "19:40:30"),
    played("19:40:30", "19:41:00", "rival-ad"),
    played("20:20:00", "20:20:30"),
    played("21:20:00", "21:20:30"),
  ] {
    expect report(primary, events).status() == 204
  }

  late = played("22:10:00", "22:10:30") + played("22:10:30", "22:11:00", "promo")
  expect report(backup, late + [switch("20:20:12", "backup")]).status() == 204
  backup
}

// Three spots run on time, but b for only 300 frames. It ends at 23:00 on the next day.
pub fn air_a_priced_evening() {
  air_an_evening(
    [
      spot("a", "19:00:00").priced(50_000),
      spot("b", "20:00:00").priced(30_000),
      spot("c", "21:00:00"),
    ],
    played("19:00:00", "19:00:30")
      + played("20:00:00", "20:00:12")
      + played("21:00:00", "21:00:30"),
  )
  move_clock(24h)
}

// Has main report a complete copy of acme's commercial, which began on a minute such as "20:00".
pub fn run_copy(day: Int, minute: Str) {
  events = played("{minute}:00", "{minute}:30", day: day)
  expect report(client("machine", "main"), events).status() == 204
}
