// Lines up a television channel's playout against its schedule. NOTES.md lists what must always
// hold, and README.md says how each of those is checked.

import cores
import settings
import system
import server/config
import server/http
import server/rules
import server/saved_state
import ./access
import ./frames { FrameRate }
import ./routes/aired as aired_routes
import ./routes/events as event_routes
import ./routes/keys as key_routes
import ./routes/plan as plan_routes
import ./routes/reports as report_routes
import ./routes/statements as statement_routes
import ./state { database, staff_rank }

fn add_routes(edit router: http.Router<Text>) {
  key_routes.add_routes(edit router)
  plan_routes.add_routes(edit router)
  event_routes.add_routes(edit router)
  aired_routes.add_routes(edit router)
  report_routes.add_routes(edit router)
  statement_routes.add_routes(edit router)
  router.health("/healthz", () => true)
}

// Every stored time is a frame's number, so the data only makes sense at the rate it began with.
fn settle_frame_rate(wanted: FrameRate) {
  saved = database.state().frame_rate
    else return database.change(rules.no_caller(), (state, _) => { state.frame_rate = wanted })

  if saved != wanted {
    fail settings.invalid("FRAME_RATE", "must stay {saved.label} for this data")
  }
}

fn main() {
  system.private_file_modes()  // so that this machine's other users can't read what it saves
  host = settings.host("HOST") else "127.0.0.1"
  port = settings.port("PORT") else 8080
  admins = config.tokens_from_env("ADMIN_TOKENS")
  rate = settings.parsed(
    "FRAME_RATE",
    FrameRate.parse,
    "23.976, 24, 25, 29.97, 30, 50, 59.94 or 60",
  ) else fail settings.invalid("FRAME_RATE", "is required")
  http_config = http.Config {
    max_body: 65_536,
    staff_role: staff_rank,
    calls_per_tenant: access.max_advertiser_calls,
  }

  // Check the settings first, since opening the data may upgrade it, and that can't be undone.
  http_config.validate(host)
  with saved_state.Store = database.open() {
    settle_frame_rate(rate)
    cores.each(config.core_count(port), _ => {
      http.serve(
        host,
        port,
        http_config,
        request => access.sign_in(admins, request),
        http.coded_errors,
        add_routes,
        store: database.upkeep(),
      )
    })
  }
}
