// The routes by which schedulers bill advertisers, and both read the bills.
import error
import format { Flat }
import json { Json }
import server/http { Request, Response }
import server/verbs { Verbs }
import /src/access { AccountReader, Scheduler }
import /src/frames { FrameRate, Time }
import /src/ledger { LineKind, Statement }
import /src/names { Name }
import /src/purchases
import /src/state { database }
import ./queries { Paging }

pub fn add_routes(edit router: http.Router<Text>) {
  // A change only gets a second by default. This is as long as a report may take.
  router.with(http.Options { cpu: 30s }, group => {
    group.write("POST /advertisers/:advertiser/statements", issue)
  })

  router.read("GET /advertisers/:advertiser/statements", list)
  router.read("GET /advertisers/:advertiser/statements/:number", show)
}

data StatementView is Json { number: Int, until: Moment, total: Int }

fn StatementView.of(number: Int, statement: Statement, rate: FrameRate) -> StatementView {
  StatementView { number, until: rate.time_of(statement.until), total: statement.total }
}

data NewStatement is Json { until: Time }

fn issue(scheduler: Scheduler, request: Request, advertiser: Name, new: NewStatement) -> Response {
  now = Clock.now()
  error.check(new.until <= now, "until can't be in the future", code: "in_future")

  // Other writers wait for a change, so the slow part is done first. It's only done again inside
  // the change if the plan or the log has moved on, since a steady run of reports would starve a
  // retry.
  until = database.state().rate().frame_at(new.until)
  (revision, draft) = database.read(request, state => {
    (state.revision, Frozen.of(purchases.charges_earned(state, advertiser, until, now)))
  })

  database.write(request, scheduler.caller, (state, tx) => {
    number = state.ledger.next_number(advertiser, until) else fail error.conflict(
      "until has to be later than the last statement's",
      code: "already_billed",
    )
    earned = if state.revision == revision {
      draft
    } else {
      Frozen.of(purchases.charges_earned(state, advertiser, until, tx.now))
    }

    statement = state.ledger.issue(advertiser, until, earned)
    http.json_of(201, StatementView.of(number, statement, state.rate()))
  })
}

data StatementPage is Json { statements: List<StatementView>, next: Text? }

fn list(reader: AccountReader, request: Request, paging: Paging) -> StatementPage {
  database.read(request, state => {
    rows = state.ledger.statements.all().under(reader.advertiser)
    page = rows.page(paging.cursor, paging.limit, ((_, number), statement) => {
      StatementView.of(number, statement, state.rate())
    })

    StatementPage { statements: page.items, next: page.next }
  })
}

data LineView { kind: LineKind, purchase: Text, spot: Text, aired_at: Moment, amount: Int }
data LinePage is Json { statement: Flat<StatementView>, lines: List<LineView>, next: Text? }

fn show(reader: AccountReader, request: Request, number: Int, paging: Paging) -> LinePage {
  database.read(request, state => {
    rate = state.rate()
    statement = error.found(state.ledger.statements.get((reader.advertiser, number)))
    rows = state.ledger.lines.all().under((reader.advertiser, number))
    page = rows.page(paging.cursor, paging.limit, ((_, _, purchase, _), line) => LineView {
      kind: line.kind,
      purchase,
      spot: line.charge.spot,
      aired_at: rate.time_of(line.charge.aired_at),
      amount: line.amount(),
    })

    LinePage {
      statement: Flat(StatementView.of(number, statement, rate)),
      lines: page.items,
      next: page.next,
    }
  })
}
