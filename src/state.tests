// These tests break each rule in `State.rules` on purpose. The routes never do, so nothing else
// would notice if a rule were weakened or removed.
import ./switches { all_switches }

fn is_allowed(before: State, rank: Int, make_edit: fn(edit State)) -> Bool {
  var after = copy before, tx = saved_state.fake_tx("caller", Moment.epoch() + 1h, rank)
  make_edit(edit after)
  saved_state.run_rules(before, after, edit tx)
  tx.broken_rule is none
}

test "only an admin issues a key" {
  key = AccessKey { role: :staff, name: "eve", hash: "" }
  expect is_allowed(State {}, admin_rank, state => state.keys.put("1", key))
  expect not is_allowed(State {}, scheduler_rank, state => state.keys.put("1", key))
}

test "the frame rate is set once" {
  expect is_allowed(State {}, 0, state => { state.frame_rate = :fps_25 })
  expect not is_allowed(State { frame_rate: :fps_30 }, admin_rank, state => {
    state.frame_rate = :fps_25
  })
}

fn spot(hours_from: Int, price: plan.Price? = none) -> plan.Item {
  hours = frames.Span { from: hours_from, until: 900_000 }
  plan.Item {
    content: "soap",
    start: 0,
    length: 750,
    booking: plan.Booking { advertiser: "acme", hours, price },
  }
}

test "a scheduler changes the plan, but not a purchase whose hours have begun" {
  var before = State { frame_rate: :fps_25 }
  before.plan.put("begun", spot(hours_from: 90_000))
  before.plan.put("later", spot(hours_from: 90_001))

  expect is_allowed(before, scheduler_rank, state => state.plan.remove("later"))
  expect not is_allowed(before, staff_rank, state => state.plan.remove("later"))
  expect not is_allowed(before, scheduler_rank, state => state.plan.remove("begun"))
  expect not is_allowed(before, scheduler_rank, state => state.plan.put("begun", spot(0)))
  expect is_allowed(before, admin_rank, state => state.plan.remove("begun"))
}

test "only an admin changes a price once its hours have begun" {
  (hours_from, may_scheduler) = each((90_000, false), (90_001, true))
  var before = State { frame_rate: :fps_25 }
  before.plan.put("a", spot(hours_from))
  priced = spot(hours_from, price: 1)
  expect is_allowed(before, scheduler_rank, state => state.plan.put("a", priced)) == may_scheduler
  expect is_allowed(before, admin_rank, state => state.plan.put("a", priced))
}

test "only an admin lets a postponed spot wait again" {
  waiting = spot(hours_from: each(90_000, 90_001))
  var before = State { frame_rate: :fps_25 }
  before.plan.put("a", plan.Item { ..waiting, passed_starts: [0] })
  expect not is_allowed(before, scheduler_rank, state => state.plan.put("a", waiting))
  expect is_allowed(before, admin_rank, state => state.plan.put("a", waiting))
}

fn sold(
  content: Str,
  advertiser: Str = "acme",
  length: Int = 750,
  start: Int = 0,
  replaces: Name? = none,
) -> plan.Item {
  hours = frames.Span { from: 0, until: 900_000 }
  plan.Item { content, start, length, booking: plan.Booking { advertiser, hours, replaces } }
}

fn program(content: Str, length: Int = 750) -> plan.Item { plan.Item { content, start: 0, length } }

fn may_put(before: State, id: Str, item: plan.Item) -> Bool {
  is_allowed(before, admin_rank, state => state.plan.put(id, item))
}

test "not even an admin gives a commercial a second advertiser or length" {
  var before = State { frame_rate: :fps_25 }
  for id in ["a", "b"] { before.plan.put(id, sold("soap")) }
  before.plan.put("p", program("news"))

  id = each("a", "new")
  expect may_put(before, id, sold("soap", start: 5)) and may_put(before, id, program("news", 9))
  expect may_put(before, id, sold("soap-2", "rival", 375))
  for item in [
    sold("soap", "abc"),
    sold("soap", "rival"),
    sold("soap", length: 749),
    sold("soap", length: 751),
    program("soap"),
    sold("news"),
  ] {
    expect not may_put(before, id, item)
  }

  expect is_allowed(before, admin_rank, state => {
    for corrected in ["a", "b"] { state.plan.put(corrected, sold("soap", "rival", 375)) }
  })
}

test "not even an admin books an unfair replacement, or makes one unfair" {
  var before = State { frame_rate: :fps_25 }
  before.plan.put("a", sold("soap", start: 10))
  before.plan.put("p", program("news"))

  fair = sold("soap-2", start: 11, replaces: "a")
  expect may_put(before, "b", fair)
  for item in [
    sold("soap-2", start: 10, replaces: "a"),
    sold("soap-2", "rival", start: 11, replaces: "a"),
    sold("soap-2", length: 749, start: 11, replaces: "a"),
    sold("soap-2", start: 11, replaces: "b"),
    sold("soap-2", start: 11, replaces: "p"),
    sold("soap-2", start: 11, replaces: "unknown"),
  ] {
    expect not may_put(before, "b", item)
  }

  before.plan.put("b", fair)
  expect not may_put(before, "c", fair)
  expect not may_put(before, "a", sold("soap", start: 11))
  expect not is_allowed(before, admin_rank, state => state.plan.remove("a"))
  expect is_allowed(before, admin_rank, state => state.plan.remove("b"))
}

test "a machine reports only for itself, and nobody removes a report" {
  var before = State {}
  event: playout.Event = each(:started("soap"), :stopped("soap"), :switched("main"))
  expect not is_allowed(before, admin_rank, state => { _ = state.log.record("main", 5, event) })

  before.keys.put("caller", AccessKey { role: :machine, name: "main", hash: "" })
  expect is_allowed(before, 0, state => { _ = state.log.record("main", 5, event) })
  expect is_allowed(before, 0, state => { _ = state.log.record("backup", 5, event) })
    == (event is :switched(_))

  expect before.log.record("main", 5, event)
  expect not is_allowed(before, 0, state => { state.log = PlayoutLog() })
}

test "only a scheduler issues a statement, and nobody removes one" {
  var before = State {}
  for rank in [0, staff_rank, scheduler_rank, admin_rank] {
    expect is_allowed(before, rank, state => { _ = state.ledger.issue("acme", 5, Map()) })
      == (rank >= scheduler_rank)
  }

  _ = before.ledger.issue("acme", 5, Map())
  expect not is_allowed(before, admin_rank, state => { state.ledger = Ledger() })
}

type Tick = Int where 0 <= it < 8

// A statement whose verdicts are out of date is worked out again while writers wait, and may time
// out.
test "switches put verdicts out of date just if they change who was on the air" (
  saved: [(Tick, Bool); 3],
  sent: [(Tick, Bool); 2],
) {
  var before = State {}
  for (at, machine) in saved { _ = before.log.record("main", at, :switched("{machine}")) }
  var after = copy before
  for (at, machine) in sent { _ = after.log.record("main", at, :switched("{machine}")) }
  expect after.keeps_verdicts_of(before) == (all_switches(after.log) == all_switches(before.log))
}
