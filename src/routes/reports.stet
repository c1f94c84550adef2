// The routes that say what was delivered, and what is owed.
import format { Flat }
import json { Json }
import server/http { Request, Staff }
import server/verbs { Verbs }
import /src/access { AccountReader, Audience }
import /src/delivery { Outcome, Verdict }
import /src/frames { FrameRate }
import /src/lineup { Lineup }
import /src/neighbors { Neighbor, Neighbors }
import /src/plan { Item }
import /src/purchases { Membership, Memberships, Purchase, PurchaseState }
import /src/state { database, State }
import /src/totals { Totals }
import ./queries { Paging, Period }
import ./views { AiredJson, ItemJson }

pub fn add_routes(edit router: http.Router<Text>) {
  router.read("GET /advertisers/:advertiser/totals", show_totals)
  router.read("GET /advertisers/:advertiser/spots", list_spots)
  router.read("GET /owed", list_owed)
}

data AccountTotals is Json { advertiser: Text, totals: Flat<Totals> }

fn show_totals(reader: AccountReader, request: Request, period: Period) -> AccountTotals {
  now = Clock.now()
  database.read(request, state => {
    var lineup = Lineup(state, now)
    var verdicts = List<Verdict>(), bought = List<PurchaseState>()
    for row in reader.spots(state, period.span(state.rate())) {
      (id, spot) = (row.key(), row.value())
      if Purchase.begun_by(edit lineup, id, spot) is some(purchase) {
        bought.push(purchase.state())
        verdicts.push(purchase.attempts[0].verdict)
      } else {
        verdicts.push(lineup.verdict_on(id, spot))
      }
    }

    AccountTotals { advertiser: reader.advertiser, totals: Flat(Totals.of(verdicts, bought)) }
  })
}

data NeighborJson { content: Text, start: Moment, frames: Int }

fn NeighborJson.of(neighbor: Neighbor, rate: FrameRate) -> NeighborJson {
  Neighbor { content, span } = neighbor
  NeighborJson { content, start: rate.time_of(span.from), frames: span.size() }
}

data SpotLine {
  item: Flat<ItemJson>,
  outcome: Outcome,
  delivered_frames: Int,
  aired: AiredJson?,
  preceded_by: NeighborJson?,
  followed_by: NeighborJson?,
  replaced_by: Text?,
  membership: Flat<Membership>,
}

data SpotPage is Json { spots: List<SpotLine>, next: Text? }

// One reply's list of spots, with all that it has worked out so far.
type SpotReport {
  audience: Audience,
  lineup: Lineup,
  memberships: Memberships = Memberships(),
  neighbors: Neighbors = Neighbors(),
}

fn SpotReport.new(state: State, now: Moment, audience: Audience) -> SpotReport {
  SpotReport { audience, lineup: Lineup(state, now) }
}

fn SpotReport.line_for(edit self, id: Str, spot: Item) -> SpotLine {
  rate = @lineup.state.rate()
  verdict = @lineup.verdict_on(id, spot)
  own = @lineup.airings_of(id, spot)
  (before, after) = match own.first() {
    some(airing) => @neighbors.shown_to(@audience, @lineup, airing.span())
    none => (none, none)
  }

  SpotLine {
    item: Flat(ItemJson.of(id, spot, rate)),
    outcome: verdict.outcome,
    delivered_frames: verdict.delivered_frames,
    aired: AiredJson.of(spot, own, rate),
    preceded_by: before.map(neighbor => NeighborJson.of(neighbor, rate)),
    followed_by: after.map(neighbor => NeighborJson.of(neighbor, rate)),
    replaced_by: plan.replacement_for(@lineup.state.plan, id),
    membership: Flat(@memberships.of(edit @lineup, id)),
  }
}

fn list_spots(reader: AccountReader, request: Request, period: Period, paging: Paging) -> SpotPage {
  now = Clock.now()
  database.read(request, state => {
    var report = SpotReport(state, now, reader.audience)
    rows = reader.spots(state, period.span(state.rate()))
    page = rows.page(paging.cursor, paging.limit, (id, spot) => report.line_for(id, spot))
    SpotPage { spots: page.items, next: page.next }
  })
}

data OwedFilter is http.Query { to_book: Bool = false }

// The last spot of a purchase that's owed is the one to replace.
fn SpotLine.is_to_book(self) -> Bool {
  @replaced_by is none and @membership.value.purchase_state is :owed
}

fn list_owed(
  _: Staff<Text>,
  request: Request,
  period: Period,
  paging: Paging,
  filter: OwedFilter,
) -> SpotPage {
  now = Clock.now()
  database.read(request, state => {
    span = period.span(state.rate())
    var report = SpotReport(state, now, :staff)
    rows = state.plan.all_by(it => it.start).from(span.from).before(span.until)
    page = rows.page(paging.cursor, paging.limit, (id, item) => {
      is_owed = item.booking is not none and report.lineup.verdict_on(id, item).outcome.is_owed
      if not is_owed { return none }
      line = report.line_for(id, item)
      if filter.to_book and not line.is_to_book() { none } else { line }
    })

    SpotPage { spots: page.items, next: page.next }
  })
}
