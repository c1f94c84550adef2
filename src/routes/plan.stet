// The routes by which schedulers keep the plan, and staff see how it aired.
import error
import format
import json { Json }
import server/http { Request, Response, Staff }
import server/saved_state { Tx }
import server/verbs { Verbs }
import /src/access { Scheduler }
import /src/lineup { Lineup }
import /src/plan { Item }
import /src/state { database, State }
import ./batches
import ./queries { Paging, Period }
import ./views { AiredJson, ItemJson }

pub fn add_routes(edit router: http.Router<Text>) {
  router.with(batches.options, group => group.write("POST /plan", post))
  router.write("DELETE /plan/:id", remove)
  router.read("GET /plan", list)
}

data Batch is Json { items: List<ItemJson> }

// Adds each item, or replaces the one that has its id. If any is refused, none is saved.
fn post(scheduler: Scheduler, request: Request, batch: Batch) -> Response {
  ids = Set.of(batch.items.map(sent => sent.id))
  error.check(ids.size == batch.items.size, "two items have the same id")

  database.write(request, scheduler.caller, (state, tx) => {
    put_all(edit state, tx, batch.items)

    // This waits until they're all in, so that one batch can correct every spot of a commercial.
    check_all_fit(state, batch.items)
    http.empty(204)
  })
}

fn put_all(edit state: State, tx: Tx, items: [ItemJson]) {
  claim every id: Text {
    identical(state.plan.row(id), (old state).plan.row(id)) or any sent in items { sent.id == id }
  }

  batches.for_each("items", items, sent => {
    var item = sent.to_item(state.rate())
    if state.plan.get(sent.id) is some(saved) {
      item = saved.changed_to(item, state.rate().frame_at(tx.now), access.is_admin(tx))
    }

    check_may_change(state, tx, sent.id, item)
    state.plan.put(sent.id, item)
  })
}

fn check_may_change(state: State, tx: Tx, id: Str, changed: Item?) {
  saved = state.plan.get(id) else return
  if saved.is_purchase_rewritten_by(changed, state.rate().frame_at(tx.now))
      and not access.is_admin(tx) {
    fail error.conflict(
      "only an admin can change a purchase once its hours begin",
      code: "hours_begun",
    )
  }
}

spec fn fits(state: State, id: Str) -> Bool {
  state.plan.row(id) is some(item)
    and plan.is_agreed(state.plan, item.content)
    and plan.has_fair_replacement(state.plan, id)
    and if item.booking?.replaces is some(original) {
      plan.has_fair_replacement(state.plan, original)
    }
}

fn check_all_fit(state: State, items: [ItemJson]) {
  claim if succeeds {
    every sent in items { fits(state, sent.id) }
  }

  batches.for_each("items", items, sent => check_fits_plan(state, sent.id))
}

fn check_fits_plan(state: State, id: Str) {
  claim succeeds == fits(state, id)

  item = state.plan.get(id) else panic("the batch has just saved it")
  if not plan.items_agree_on(state.plan, item.content) {
    fail error.conflict("a commercial has one advertiser and one length", code: "content_differs")
  }

  check_replacement_of(state, id)
  if item.booking?.replaces is some(original) { check_replacement_of(state, original) }
}

fn check_replacement_of(state: State, id: Str) {
  if not plan.is_replaced_fairly(state.plan, id) {
    fail error.conflict(
      "a spot is replaced by one later spot, as long and for the same advertiser",
      code: "bad_replacement",
    )
  }
}

fn remove(scheduler: Scheduler, request: Request, id: Str) -> Response {
  database.write(request, scheduler.caller, (state, tx) => {
    if not state.plan.has(id) { fail error.not_found() }
    check_may_change(state, tx, id, none)
    state.plan.remove(id)
    check_replacement_of(state, id)
    tx.log_after_commit("removed the item {id}")
    http.empty(204)
  })
}

data PlanLine { item: format.Flat<ItemJson>, aired: AiredJson? }
data PlanPage is Json { items: List<PlanLine>, next: Text? }

fn list(_: Staff<Text>, request: Request, period: Period, paging: Paging) -> PlanPage {
  now = Clock.now()
  database.read(request, state => {
    rate = state.rate()
    span = period.span(rate)
    var lineup = Lineup(state, now)
    rows = state.plan.all_by(it => it.start).from(span.from).before(span.until)
    page = rows.page(paging.cursor, paging.limit, (id, item) => PlanLine {
      item: format.Flat(ItemJson.of(id, item, rate)),
      aired: AiredJson.of(item, lineup.airings_of(id, item), rate),
    })

    PlanPage { items: page.items, next: page.next }
  })
}
