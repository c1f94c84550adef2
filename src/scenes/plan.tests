// Which items a scheduler may put in the plan, and who may change them afterwards.
import json
import tasks
import server/scenarios { move_clock, Reply }
import /src/main { admin, client, with_server }
import ./helpers/evenings { air_a_wrecked_evening, air_an_evening }
import ./helpers/replies { verdicts }
import ./helpers/requests { at, Item, played, schedule, spot }

with scenarios

test "the plan is listed in order of time, by period and in pages" {
  with_server(() => {
    sam = client("scheduler", "sam")
    items = [spot("a", "21:00:00"), spot("b", "19:00:00.010"), spot("c", "20:00:00")]
    expect schedule(sam, items).status() == 204

    first = sam.get("/plan?limit=2")
    expect first.text_at("items.0.start") == "2027-03-01T19:00:00.000Z"
      and first.text_at("items.1.id") == "c"
    expect sam.get("/plan?cursor={first.text_at("next")}").text_at("items.0.id") == "a"

    hour = "/plan?from={at("20:00:00")}&until={at("21:00:00")}"
    expect sam.get(hour).int_at("items.size") == 1
    expect sam.delete("/plan/c").status() == 204
    expect sam.get(hour).int_at("items.size") == 0
  })
}

test "two schedulers at once can't give a commercial two advertisers" {
  with_server(() => {
    schedulers = ["sam", "sal"].map(name => client("scheduler", name))
    items = [spot("a", "19:00:00"), spot("b", "20:00:00").sold_to("rival")]
    statuses = simulate(
      only: [],
      () => tasks.map_index(2, i => schedule(schedulers[i], [items[i]]).status()),
    )
    expect statuses.sorted() == [204, 409] and admin().get("/plan").int_at("items.size") == 1
  })
}

test "a batch with a bad item saves nothing" {
  with_server(() => {
    (good, other) = (spot("a", "19:00:00"), spot("b", "20:00:00"))
    new_year = Moment.epoch()
    too_early = Item { ..other, start: new_year - 4h }.with_hours(new_year - 6h, new_year - 2h)
    for (status, bad) in [
      (400, Item { ..other, id: "a" }),
      (400, Item { ..other, frames: 0 }),
      (400, too_early),
      (400, other.with_hours(at("18:00:00"), at("18:00:29"))),
      (409, Item { ..other, frames: 375 }),
      (409, other.sold_to("rival")),
    ] {
      expect schedule(admin(), [good, bad]).status() == status
    }

    refused = schedule_with_numbers(good, frames: "750.5", price: "0")
    expect refused.status() == 400 and refused.text_at("field") == "items[1].frames"
    expect admin().get("/plan").int_at("items.size") == 0
  })
}

// Posts `first`, and a spot whose numbers needn't be whole, as an Item's have to be.
fn schedule_with_numbers(first: Item, frames: Str, price: Str) -> Reply {
  booking = json.object()
    .put("advertiser", "acme")
    .put("from", at("18:00:00"))
    .put("until", at("22:00:00"))
    .raw("price", price)
  second = json.object()
    .put("id", "b")
    .put("content", "acme-ad")
    .put("start", at("20:00:00"))
    .raw("frames", frames)
    .object("booking", booking)
  items = [json.encode(first), second.finish()]
  admin().post("/plan", json.object().raw_list("items", items).finish())
}

test "once its hours begin, a scheduler can move a spot but not change what was bought" {
  with_server(() => {
    sam = client("scheduler", "sam")
    expect schedule(sam, [spot("a", "19:00:00")]).status() == 204
    move_clock(10h)

    expect schedule(sam, [spot("a", "22:30:00")]).status() == 204
    longer_hours = spot("a", "22:30:00").with_hours(at("18:00:00"), at("23:00:00"))
    refused = schedule(sam, [longer_hours])
    expect refused.text_at("error") == "hours_begun" and refused.text_at("field") == "items[0]"
    expect sam.delete("/plan/a").status() == 409
    expect schedule(admin(), [longer_hours]).status() == 204
  })
}

test "a price is whole cents within its limit, is shown back, and isn't for a replacement" {
  with_server(() => {
    a = spot("a", "20:00:00")
    air_an_evening([a], [])
    expect not admin().get("/plan").contains("price")
    for price in [0, 10_000_000_000] {
      expect schedule(admin(), [a.priced(price)]).status() == 204
      for (path, list) in [
        ("/plan", "items"),
        ("/owed", "spots"),
        ("/advertisers/acme/spots", "spots"),
      ] {
        expect admin().get(path).json_at("{list}.0.booking.price") == "{price}"
      }

      expect schedule(admin(), [spot("a2", "19:00:00", day: 2).in_place_of("a").priced(price)])
          .status()
        == 400
    }

    for price in [-1, 10_000_000_001] {
      expect schedule(admin(), [a.priced(price)]).status() == 400
    }

    refused = schedule_with_numbers(a, frames: "750", price: "1.5")
    expect refused.status() == 400 and refused.text_at("field") == "items[1].booking.price"
  })
}

test "once its hours begin, only an admin changes a price" {
  with_server(() => {
    (sam, a) = (client("scheduler", "sam"), spot("a", "19:00:00"))
    for price in [1, 50_000] { expect schedule(sam, [a.priced(price)]).status() == 204 }
    move_clock(10h)

    expect schedule(sam, [spot("a", "21:00:00").priced(50_000)]).status() == 204
    for item in [a.priced(45_000), a] {
      expect schedule(sam, [item]).text_at("error") == "hours_begun"
    }

    expect schedule(admin(), [a.priced(45_000)]).status() == 204
  })
}

test "a scheduler who moves a spot has to send its price, even if that's 0" {
  with_server(() => {
    air_an_evening([spot("a", "20:00:00").priced(0)], [])
    (sam, moved) = (client("scheduler", "sam"), spot("a", "21:00:00"))
    refused = schedule(sam, [moved])
    expect refused.status() == 409 and refused.text_at("error") == "hours_begun"
    expect schedule(sam, [moved.priced(0)]).status() == 204
  })
}

test "a commercial's length is corrected for all its spots in one batch" {
  with_server(() => {
    spots = [spot("a", "20:00:00").priced(50_000), spot("b", "20:00:30").priced(30_000)]
    air_an_evening(spots, played("20:00:00", "20:00:15"))
    expect verdicts() == ["a clipped 375", "b missed 0"]

    corrected = spots.map(item => Item { ..item, frames: 375 })
    refused = schedule(admin(), corrected[..1])
    expect refused.status() == 409 and refused.text_at("error") == "content_differs"
    expect schedule(admin(), corrected).status() == 204
    expect verdicts() == ["a whole 375", "b missed 0"]
  })
}

test "a replacement has to be fair, and stay so" {
  with_server(() => {
    _ = air_a_wrecked_evening()
    expect schedule(admin(), [spot("b2", "19:00:00", day: 2).in_place_of("b")]).status() == 204
    next_evening = spot("x", "19:00:00", day: 2)
    shorter = Item { ..next_evening, content: "acme-short", frames: 375 }.in_place_of("c")
    unfair = ["b", "r", "final", "x", "unknown"].map(original => next_evening.in_place_of(original))
    for item in unfair + [shorter, spot("b", "20:00:00", "rival")] {
      expect schedule(admin(), [item]).text_at("error") == "bad_replacement"
    }

    expect admin().delete("/plan/b").status() == 409
  })
}
