// Programs that overrun or air in parts, and the spots that they delay.
import server/scenarios { move_clock }
import /src/main { admin, client, with_server }
import ./helpers/evenings { air_an_evening }
import ./helpers/replies {
  aired_since, all_airings, column, items_aired, owed, to_book, total_billed, verdicts,
}
import ./helpers/requests {
  at, Event, Item, played, program, report, schedule, spot, started, switch,
}

with scenarios

fn match_parts(parts: [(Str, Str)]) -> List<Event> {
  parts.flat_map(((from, until)) => played(from, until, "match"))
}

// How long the plan's item at `index` ran, how late it began and how far over it went.
fn timing_of(index: Int) -> List<Int> {
  planned = admin().get("/plan")
  ["frames", "late_frames", "overrun_frames"].map(
    field => planned.int_at("items.{index}.aired.{field}")
  )
}

test "a match that resumes after a break overruns, and delays the spots after it" {
  with_server(() => {
    air_an_evening(
      [
        program("final", "18:00:00", 180_000, "match"),
        spot("a", "20:00:00"),
        spot("b", "20:30:00"),
      ],
      match_parts([("18:00:00", "19:00:00"), ("19:03:00", "20:25:00")])
        + played("20:25:00", "20:25:30"),
    )

    expect timing_of(0) == [217_500, 0, 37_500]
    expect admin().get("/plan").text_at("items.0.aired.start") == "2027-03-01T18:00:00.000Z"
    expect items_aired() == ["final", "final", "a"]
    expect aired_since("19:01:00").text_at("airings.0.item") == "final"
    expect column(admin().get("/advertisers/acme/spots"), "outcome") == ["whole", "missed"]
    expect owed() == ["b"]
  })
}

test "dead air at a failover doesn't end a match" {
  with_server(() => {
    air_an_evening(
      [program("final", "18:00:00", 180_000, "match")],
      played("18:00:00", "19:00:00", "match"),
    )
    rest = played("18:00:00", "20:13:20", "match") + [switch("19:00:02", "backup")]
    expect report(client("machine", "backup"), rest).status() == 204
    expect timing_of(0) == [200_000, 0, 20_000]
  })
}

test "a break may last 20 minutes, and no longer" {
  (resumed, frames, third) =
    each(("19:20:00", 195_000, "final"), ("19:20:00.040", 90_000, "unplanned"))
  with_server(() => {
    air_an_evening([program("final", "18:00:00", 180_000, "match")], match_parts([
      ("18:00:00", "18:30:00"),
      ("18:33:00", "19:00:00"),
      (resumed, "20:10:00"),
    ]))

    expect timing_of(0)[0] == frames and items_aired() == ["final", "final", third]
  })
}

test "halves that are planned as two items each keep their own parts" {
  with_server(() => {
    air_an_evening(
      [program("h1", "18:00:00", 90_000, "match"), program("h2", "19:03:00", 90_000, "match")],
      match_parts([("18:00:00", "19:00:00"), ("19:05:00", "19:30:00"), ("19:33:00", "20:10:00")]),
    )

    expect timing_of(0) == [90_000, 0, 0] and timing_of(1) == [97_500, 3000, 7500]
  })
}

test "a program that's restarted, and whose first stop is late, keeps both parts" {
  with_server(() => {
    air_an_evening(
      [program("film", "20:00:00", 90_000)],
      played("20:00:00", "20:10:00.040", "film") + played("20:10:00", "21:10:00", "film"),
    )

    expect all_airings().map(airing => airing.summary())
      == ["film 20:00:00.000 15000", "film 20:10:00.000 90000"]
    expect timing_of(0) == [105_000, 0, 15_000]
  })
}

test "spots keep their order after an overrun, though the second is planned in the next program" {
  quiz_parts = played("20:25:20", "20:35:10", "quiz") + played("20:35:40", "20:55:50", "quiz")
  (quiz_frames, quiz_events) = each((45_000, quiz_parts), (14_250, List<Event>()))
  with_server(() => {
    air_an_evening(
      [
        program("match", "18:00:00", 180_000),
        spot("a", "20:00:00").priced(50_000),
        program("quiz", "20:00:30", quiz_frames),
        spot("b", "20:10:00").priced(30_000),
      ],
      played("18:00:00", "20:25:00", "match")
        + played("20:25:10", "20:25:20")
        + played("20:35:10", "20:35:40")
        + quiz_events,
    )

    expect verdicts() == ["a clipped 250", "b whole 750"] and to_book() == ["a"]
    expect total_billed() == 30_000
  })
}

test "two spots that each aired when they were due keep their airings, though out of order" {
  with_server(() => {
    air_an_evening(
      [
        program("match", "18:00:00", 180_000),
        spot("a", "20:00:00").priced(50_000),
        program("quiz", "20:00:30", 45_000),
        spot("b", "20:10:00").priced(30_000),
      ],
      played("18:00:00", "20:25:00", "match") + played("20:25:00", "20:25:30"),
    )
    cut_in = [switch("20:10:00", "backup"), switch("20:10:10", "main")]
    expect report(client("machine", "backup"), cut_in + played("20:10:00", "20:10:10")).status()
      == 204

    expect verdicts() == ["a whole 750", "b clipped 250"] and to_book() == ["b"]
    expect items_aired() == ["match", "b", "match", "a"]
    expect total_billed() == 50_000
  })
}

fn match_with_bulletin() -> List<Item> {
  [
    program("match", "18:00:00", 180_000),
    program("news", "19:00:00", 4500),
    spot("a", "20:00:00").priced(50_000),
  ]
}

fn first_half_and_bulletin() -> List<Event> {
  played("18:00:00", "19:00:00", "match") + played("19:00:00", "19:03:00", "news")
}

test "a match's overrun delays the spot after it, though a bulletin is planned at halftime" {
  with_server(() => {
    air_an_evening(
      match_with_bulletin() + [spot("b", "20:30:00").priced(30_000)],
      first_half_and_bulletin()
        + played("19:03:00", "20:25:00", "match")
        + played("20:25:00", "20:25:30"),
    )

    expect verdicts() == ["a whole 750", "b missed 0"] and total_billed() == 50_000
  })
}

test "a spot isn't due while a match with a halftime bulletin is still playing" {
  with_server(() => {
    expect schedule(admin(), match_with_bulletin()).status() == 204
    move_clock(at("20:05:00") - Clock.now())
    events = played("17:59:50", "18:00:00")
      + first_half_and_bulletin()
      + [started("19:03:00", "match"), switch("16:00:00", "main")]
    expect report(client("machine", "main"), events).status() == 204
    expect verdicts() == ["a pending 0"] and to_book() == []
  })
}
