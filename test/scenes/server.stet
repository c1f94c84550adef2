// Starts the built server, and calls it as an admin and as the machines main and backup. The
// program's path is in PROGRAM, a free port in PORT, and that port's address in URL.
import exec
import json { Json }
import settings
import web

pub data Booking { advertiser: Text, from: Moment, until: Moment, price: Int? = none }
pub data Item is Json { id: Text, content: Text, start: Moment, frames: Int, booking: Booking? }
pub data Event { kind: Text, at: Moment, content: Text? = none, to: Text? = none }
pub Event is Json { kind as "type" }

pub fn played(content: Str, at: Moment, duration: Duration) -> List<Event> {
  [Event { kind: "started", at, content }, Event { kind: "stopped", at: at + duration, content }]
}

pub fn switch_to(name: Str, at: Moment) -> Event { Event { kind: "switched", at, to: name } }

const admin_token = "a-long-token-for-tests"

pub type Server {
  process: exec.Child,
  pub readonly admin: web.Client,
  machine: web.Client,
  backup: web.Client,
}

data Issued is Json { token: Text }

pub fn Server.new() -> Server {
  process = start("25") else panic("the server didn't start")
  admin = client(admin_token)
  machine = client(admin.post_json<Issued>("/keys", `{"role":"machine","name":"main"}`).token)
  backup = client(admin.post_json<Issued>("/keys", `{"role":"machine","name":"backup"}`).token)
  Server { process, admin, machine, backup }
}

// Starts the server and waits until it's ready, or returns none if it exits instead.
fn start(frame_rate: Str) -> exec.Child? {
  program = settings.program("PROGRAM") else panic("PROGRAM isn't set")
  options = exec.Start {
    output: :pipe,
    error: :inherit,
    env: [
      exec.Variable { name: "ADMIN_TOKENS", value: "root:{admin_token}" },
      exec.Variable { name: "FRAME_RATE", value: frame_rate },
    ],
    overrides: exec.any_environment(),
  }

  :started(process) = exec.start(program, options) else panic("the program didn't run")
  if Exec.stream(process, :output)?.next() is none { return none }
  process
}

fn client(token: Str) -> web.Client {
  url = settings.url("URL") else panic("URL isn't set")
  web.Client { site: web.site(url), auth: web.bearer_from_secret(copy token, url) }
}

pub fn Server.kill(self) { _ = exec.stop(@process, :kill, 0s) }

pub fn Server.start_again(edit self) {
  @process = start("25") else panic("the server didn't start again")
}

// The server mustn't be running.
pub fn check_other_frame_rate_is_refused() {
  if start("30") is some(unwanted) {
    _ = exec.stop(unwanted, :kill, 0s)
    panic("the server started at another frame rate")
  }
}

pub fn Server.stop(self) {
  if exec.stop(@process, :term, 10s) is not :exited(0) { panic("the server didn't stop cleanly") }
}

pub fn Server.schedule(self, items: [Item]) {
  post(@admin, "/plan", json.object().put("items", items).finish())
}

pub fn Server.report(self, events: [Event]) {
  post(@machine, "/events", json.object().put("events", events).finish())
}

pub fn Server.report_as_backup(self, events: [Event]) {
  post(@backup, "/events", json.object().put("events", events).finish())
}

data Billed is Json { total: Int }

// Issues the advertiser's next statement, and returns its total.
pub fn Server.bill(self, advertiser: Str, until: Moment) -> Int {
  request = json.object().put("until", until).finish()
  @admin.post_json<Billed>("/advertisers/{advertiser}/statements", request).total
}

fn post(api: web.Client, path: Url, body: Str) {
  _ = api.request(path, web.Request {
    method: "POST",
    body: :bytes("application/json", body.bytes),
  })
}
