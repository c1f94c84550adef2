// Spots that are posted again with a later start, and which of them stay owed.
import server/scenarios { kill, move_clock, start }
import /src/main { admin, client, with_server }
import ./helpers/mornings { air_a_drawn_morning, clock_at, DrawnPlay, DrawnSpot, SpotNumber, Step }
import ./helpers/replies { owed, purchases_in, to_book, verdicts }
import ./helpers/requests { at, Item, open_spot, played, report, schedule, spot, switch }

with scenarios

fn tomorrow() -> Moment { at("09:00:00", day: 2) }

test "a clipped spot that's postponed stays owed until a complete copy runs" {
  with_server(() => {
    (sam, primary) = (client("scheduler", "sam"), client("machine", "main"))
    expect report(primary, played("08:30:00", "08:30:12") + [switch("07:00:00", "main")]).status()
      == 204
    for planned in [at("08:30:00"), tomorrow(), tomorrow()] {
      expect schedule(sam, [open_spot("a", planned)]).status() == 204
      expect verdicts() == ["a clipped 300"] and owed() == ["a"]
    }

    kill()
    start([])
    expect verdicts() == ["a clipped 300"] and owed() == ["a"]

    expect report(primary, played("08:55:00", "08:55:30")).status() == 204
    expect verdicts() == ["a whole 750"] and owed() == []
  })
}

test "a postponed spot stays due until an admin changes something else about it" {
  with_server(() => {
    sam = client("scheduler", "sam")
    events = played("08:30:00", "08:30:12") + [switch("07:00:00", "main")]
    expect report(client("machine", "main"), events).status() == 204

    // Its hours are over 12 hours after it ran, and haven't begun, so a scheduler may change them.
    for (caller, planned, hours_begin, verdict) in [
      (sam, at("08:30:00"), "08:00:00", "a clipped 300"),
      (sam, tomorrow(), "08:00:00", "a clipped 300"),
      (admin(), at("23:00:00"), "08:00:00", "a clipped 300"),
      (sam, tomorrow(), "07:00:00", "a clipped 300"),
      (admin(), tomorrow(), "08:00:00", "a pending 0"),
      (sam, at("09:00:00", day: 3), "08:00:00", "a pending 0"),
    ] {
      item = open_spot("a", planned).with_hours(at(hours_begin, day: 2), at("22:00:00", day: 8))
      expect schedule(caller, [item]).status() == 204 and verdicts() == [verdict]
    }
  })
}

test "a spot that's postponed before its start waits" {
  with_server(() => {
    events = played("08:30:00", "08:30:02") + [switch("07:00:00", "main")]
    expect report(client("machine", "main"), events).status() == 204
    for planned in [at("10:00:00"), tomorrow()] {
      expect schedule(admin(), [open_spot("a", planned)]).status() == 204
    }

    move_clock(2h)
    expect verdicts() == ["a pending 0"]
  })
}

test "a false start doesn't make tomorrow's spot owed" {
  with_server(() => {
    items = [open_spot("a", at("08:30:00")), open_spot("b", tomorrow())]
    expect schedule(client("scheduler", "sam"), items).status() == 204
    copies = played("08:30:00", "08:30:02") + played("08:31:00", "08:31:30")
    expect report(client("machine", "main"), copies + [switch("07:00:00", "main")]).status() == 204
    expect verdicts() == ["a whole 750", "b pending 0"] and owed() == []
  })
}

test "a postponed spot stays clipped when it's given a price, then or later" {
  postponed = open_spot("a", tomorrow())
  first_change = each(postponed, postponed.priced(100))
  with_server(() => {
    events = played("08:30:00", "08:30:12") + [switch("07:00:00", "main")]
    expect report(client("machine", "main"), events).status() == 204
    for item in [
      open_spot("a", at("08:30:00")),
      first_change,
      postponed.priced(50_000),
      postponed,
    ] {
      expect schedule(admin(), [item]).status() == 204 and verdicts() == ["a clipped 300"]
    }
  })
}

test "a postponed spot that was clipped is left to book until it's replaced" {
  with_server(() => {
    events = played("08:30:00", "08:30:12") + [switch("07:00:00", "main")]
    expect report(client("machine", "main"), events).status() == 204
    postponed = open_spot("a", tomorrow())
    for item in [open_spot("a", at("08:30:00")), postponed, postponed.priced(50_000)] {
      expect schedule(admin(), [item]).status() == 204
    }

    expect verdicts() == ["a clipped 300"] and to_book() == ["a"]
    expect schedule(admin(), [spot("a2", "20:00:00", day: 4).in_place_of("a")]).status() == 204
    expect purchases_in("/owed?limit=1") == ["a a waiting"] and to_book() == []
  })
}

type LaterDay = Int where 2 <= it <= 9

test "postponing spots to another day, once their starts have passed, changes no verdict" (
  spots: [DrawnSpot; 7],
  plays: [DrawnPlay; 8],
  failover: Step,
  moves: [(SpotNumber, LaterDay, Bool); 6],
) {
  set_time_limit(2m)
  with_server(() => {
    air_a_drawn_morning(spots, plays, failover)
    sam = client("scheduler", "sam")
    before = (verdicts(), owed().sorted())
    for (number, day, is_by_admin) in moves {
      start = at(clock_at(spots[number].start), day)
      postponed = Item { ..spots[number].item("s{number}"), start }
      expect schedule(if is_by_admin { admin() } else { sam }, [postponed]).status() == 204
      expect (verdicts(), owed().sorted()) == before
    }
  })
}
