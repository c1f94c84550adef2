// Which of the machines' reports are accepted, and that those are kept.
import tasks
import server/scenarios
import /src/main { admin, client, with_server }
import ./helpers/replies { aired_since }
import ./helpers/requests { Event, played, report, started, switch }

with scenarios

test "a report may be repeated, but not contradicted or made ahead of time" {
  with_server(() => {
    (primary, backup) = (client("machine", "main"), client("machine", "backup"))
    events = [switch("08:00:00", "main"), started("08:00:00")]
    for machine in [primary, primary, backup] { expect report(machine, events).status() == 204 }
    expect report(admin(), events).status() == 403
    expect report(client("advertiser", "main"), events).status() == 403

    expect report(primary, [started("08:00:00", "news")]).status() == 409
    expect report(primary, [started("09:05:00")]).text_at("error") == "in_future"

    // The refused batch's first event isn't kept, so it contradicts nothing.
    refused = report(backup, [switch("08:30:00", "backup"), switch("08:00:00", "backup")])
    expect refused.status() == 409 and refused.text_at("field") == "events[1]"
    expect report(primary, [switch("08:30:00", "main")]).status() == 204
  })
}

test "a machine's clock may be a minute ahead, and no more" {
  with_server(() => {
    primary = client("machine", "main")
    for (lead, status) in [(59s, 204), (61s, 400)] {
      ahead = Event { kind: "switched", at: Clock.now() + lead, to: "main" }
      expect report(primary, [ahead]).status() == status
    }
  })
}

test "of two switches at the same frame, sent at once, only one is kept" {
  with_server(() => {
    names = ["main", "backup"]
    machines = names.map(name => client("machine", name))
    statuses = simulate(
      only: [],
      () => tasks.map_index(2, i => report(machines[i], [switch("08:00:00", names[i])]).status()),
    )
    expect statuses.sorted() == [204, 409]
  })
}

test "whatever fails, an acknowledged report is kept and a retry doesn't count twice" {
  with_server(() => {
    primary = client("machine", "main")
    expect report(primary, [switch("07:00:00", "main")]).status() == 204
    batches = [0, 1, 2].map(minute => played("08:0{minute}:00", "08:0{minute}:30"))
    replies = simulate(() => tasks.map_index(3, i => report(primary, batches[i])))

    saved = aired_since("08:00:00")
    for minute, reply in replies {
      if reply.end is :status(204) { expect saved.contains("08:0{minute}:00") }
    }

    for batch in batches { expect report(primary, batch).status() == 204 }
    expect aired_since("08:00:00").int_at("airings.size") == 3
  })
}
