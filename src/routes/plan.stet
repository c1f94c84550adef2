// The routes by which schedulers keep the plan.
import error
import json { Json }
import server/http { Request, Response, Staff }
import server/saved_state { Tx }
import server/verbs { Verbs }
import /src/access { Scheduler }
import /src/frames { FrameRate, Length, Span, Time }
import /src/names { Name }
import /src/plan { Booking, Item }
import /src/state { database, State }
import ./batches
import ./queries { Paging, Period }

pub fn add_routes(edit router: http.Router<Text>) {
  router.with(batches.options, group => group.write("POST /plan", post))
  router.write("DELETE /plan/:id", remove)
  router.read("GET /plan", list)
}

pub data BookingJson { advertiser: Name, from: Time, until: Time }
pub data ItemJson { id: Name, content: Name, start: Time, frames: Length, booking: BookingJson? }
pub ItemJson is Json

fn ItemJson.to_item(self, rate: FrameRate) -> Item {
  booking = @booking.map(sent => Booking {
    advertiser: sent.advertiser,
    hours: Span { from: rate.frame_at(sent.from), until: rate.frame_at(sent.until) },
  })

  if booking is some(bought) and bought.hours.size() < @frames {
    fail error.bad_request("the purchased hours are too short for the spot")
  }

  Item { content: @content, start: rate.frame_at(@start), length: @frames, booking }
}

pub fn ItemJson.of(id: Str, item: Item, rate: FrameRate) -> ItemJson {
  booking = item.booking.map(bought => BookingJson {
    advertiser: bought.advertiser,
    from: rate.time_of(bought.hours.from),
    until: rate.time_of(bought.hours.until),
  })

  ItemJson {
    id,
    content: item.content,
    start: rate.time_of(item.start),
    frames: item.length,
    booking,
  }
}

data Batch is Json { items: List<ItemJson> }

// Adds each item, or replaces the one that has its id. If any is refused, none is saved.
fn post(scheduler: Scheduler, request: Request, batch: Batch) -> Response {
  ids = Set.of(batch.items.map(sent => sent.id))
  error.check(ids.size == batch.items.size, "two items have the same id")

  database.write(request, scheduler.caller, (state, tx) => {
    batches.for_each("items", batch.items, sent => {
      item = sent.to_item(state.rate())
      check_may_change(state, tx, sent.id, item)
      state.plan.put(sent.id, item)
    })

    // This waits until they're all in, so that one batch can correct every spot of a commercial.
    batches.for_each("items", batch.items, sent => check_fits_plan(state, sent))
    http.empty(204)
  })
}

fn check_may_change(state: State, tx: Tx, id: Str, changed: Item?) {
  saved = state.plan.get(id) else return
  if saved.is_purchase_rewritten_by(changed, state.rate().frame_at(tx.now))
      and not access.is_admin(tx) {
    fail error.conflict(
      "only an admin can change a purchase once its hours begin",
      code: "hours_begun",
    )
  }
}

fn check_fits_plan(state: State, sent: ItemJson) {
  if not plan.items_agree_on(state.plan, sent.content) {
    fail error.conflict("a commercial has one advertiser and one length", code: "content_differs")
  }
}

fn remove(scheduler: Scheduler, request: Request, id: Str) -> Response {
  database.write(request, scheduler.caller, (state, tx) => {
    if not state.plan.has(id) { fail error.not_found() }
    check_may_change(state, tx, id, none)
    state.plan.remove(id)
    http.empty(204)
  })
}

data PlanPage is Json { items: List<ItemJson>, next: Text? }

fn list(_: Staff<Text>, request: Request, period: Period, paging: Paging) -> PlanPage {
  database.read(request, state => {
    span = period.span(state.rate())
    page = state.plan
      .all_by(it => it.start)
      .from(span.from)
      .before(span.until)
      .page(paging.cursor, paging.limit, (id, item) => ItemJson.of(id, item, state.rate()))
    PlanPage { items: page.items, next: page.next }
  })
}
