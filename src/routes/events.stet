// The route by which playout machines report.
import error
import json { Json }
import server/http { Request, Response }
import server/verbs { Verbs }
import /src/access { Machine }
import /src/frames { Time }
import /src/names { Name }
import /src/playout { Event }
import /src/state { database }
import ./batches

pub fn add_routes(edit router: http.Router<Text>) {
  router.with(batches.options, group => group.write("POST /events", post))
}

// A report can't be taken back, so one from a clock that's far ahead is refused.
const max_clock_lead = 1m

data ContentReport { at: Time, content: Name }
data SwitchReport { at: Time, to: Name }
type Report = started(ContentReport) | stopped(ContentReport) | switched(SwitchReport)
Report is Json { tag = :member("type") }

fn Report.to_event(self) -> (Time, Event) {
  match self {
    :started(report) => (report.at, :started(report.content))
    :stopped(report) => (report.at, :stopped(report.content))
    :switched(report) => (report.at, :switched(report.to))
  }
}

data Batch is Json { events: List<Report> }

// If any event is refused, none is saved.
fn post(machine: Machine, request: Request, batch: Batch) -> Response {
  database.write(request, machine.caller, (state, tx) => {
    batches.for_each("events", batch.events, report => {
      (at, event) = report.to_event()
      error.check(at <= tx.now + max_clock_lead, "that hasn't happened yet", code: "in_future")
      if not state.log.record(machine.name, state.rate().frame_at(at), event) {
        fail error.conflict("another report of that frame differs", code: "contradiction")
      }
    })

    http.empty(204)
  })
}
