// Replacements, the purchases that they belong to, and which are left to book.
import server/scenarios { move_clock }
import /src/main { admin, with_server }
import ./helpers/evenings { air_a_priced_evening, air_a_wrecked_evening, air_an_evening, run_copy }
import ./helpers/replies { column, purchases_in, to_book }
import ./helpers/requests { at, played, schedule, spot }

with scenarios

test "an owed spot names its replacement, which is owed in turn if it fails" {
  with_server(() => {
    _ = air_a_wrecked_evening()
    expect schedule(admin(), [spot("b2", "19:00:00", day: 2).in_place_of("b")]).status() == 204
    expect admin().get("/owed").text_at("spots.0.replaced_by") == "b2"
    move_clock(24h)
    expect column(admin().get("/owed"), "id") == ["b", "c", "d", "b2"]
  })
}

test "a purchase is left to book until one of its spots is pending or whole" {
  with_server(() => {
    air_a_priced_evening()
    expect purchases_in("/owed?limit=1") == ["b b owed"] and to_book() == ["b"]
    expect schedule(admin(), [spot("b2", "20:00:00", day: 2).in_place_of("b")]).status() == 204
    expect to_book() == ["b2"]
    expect schedule(admin(), [spot("b3", "20:00:00", day: 3).in_place_of("b2")]).status() == 204
    expect purchases_in("/owed?limit=1") == ["b b waiting", "b2 b waiting"] and to_book() == []

    move_clock(24h)
    run_copy(3, "20:00")
    expect to_book() == []
    expect purchases_in("/owed?to_book=false") == ["b b delivered", "b2 b delivered"]
    first_day = "from={at("00:00:00")}&until={at("00:00:00", day: 2)}"
    expect purchases_in("/owed?{first_day}") == ["b b delivered"]
    expect purchases_in("/advertisers/acme/spots?limit=1")
      == ["a a delivered", "b b delivered", "c c delivered", "b2 b delivered", "b3 b delivered"]

    for (period, counts) in [
      ("", [5, 3, 3]),
      (first_day[..], [3, 3, 3]),
      ("from=2027-03-02T00:00:00Z", [2, 0, 0]),
    ] {
      totals = admin().get("/advertisers/acme/totals?{period}")
      expect ["booked", "purchases", "purchases_delivered"].map(name => totals.int_at(name))
        == counts
    }

    expect admin().get("/owed?to_book=maybe").status() == 400
  })
}

test "a missed replacement isn't left to book if its original was whole" {
  with_server(() => {
    air_an_evening(
      [spot("a", "20:00:00"), spot("a2", "20:00:00", day: 2).in_place_of("a")],
      played("20:00:00", "20:00:30"),
    )
    move_clock(24h)
    expect purchases_in("/owed?limit=1") == ["a2 a delivered"] and to_book() == []
  })
}

test "a purchase is left to book in the period of its last spot" {
  with_server(() => {
    air_an_evening([spot("a", "20:00:00"), spot("r", "20:00:00", day: 2).in_place_of("a")], [])
    move_clock(24h)
    for (day, listed, left_to_book) in [(1, "a", ""), (2, "r", "r")] {
      path = "/owed?from={at("00:00:00", day)}&until={at("00:00:00", day + 1)}"
      expect column(admin().get(path), "id") == [listed]
      expect column(admin().get("{path}&to_book=true"), "id").join(" ") == left_to_book
    }
  })
}
