// Reads the server's replies, as an admin unless a reader is given.
import json { Json }
import server/scenarios { Reply, TestClient }
import /src/main { admin }
import ./requests { at, bill }

// Reads a list to its end. `path` has a query string.
pub fn read_pages<T: Json + Copy + Owned>(reader: TestClient, path: Str, field: Str) -> List<T> {
  var lines = List<T>(), cursor = ""
  loop {
    page = json.parse(reader.get("{path}&cursor={cursor}").body)
    lines += page.at(field).decode<List<T>>()
    cursor = page.at("next").opt_text() else return lines
  }
}

pub data BookingLine { replaces: Text?, price: Int = 0 }
pub data AiredLine { start: Moment, frames: Int, late_frames: Int }

// A spot in any of the lists, or an item of the plan.
pub data Line is Json {
  id: Text,
  start: Moment,
  frames: Int,
  outcome: Text = "",
  delivered_frames: Int = 0,
  booking: BookingLine?,
  aired: AiredLine?,
  purchase: Text = "",
  purchase_state: Text = "",
}

pub fn all_pages(reader: TestClient, path: Str, field: Str = "spots") -> List<Line> {
  read_pages<Line>(reader, path, field)
}

// One field of each spot in a reply.
pub fn column(reply: Reply, field: Str) -> List<Text> {
  List.filled_by(reply.int_at("spots.size"), index => reply.text_at("spots.{index}.{field}"))
}

// The outcome of each of acme's spots and the frames delivered, in order of id.
pub fn verdicts() -> List<Text> {
  lines = all_pages(admin(), "/advertisers/acme/spots?limit=1000")
  lines.map(line => "{line.id} {line.outcome} {line.delivered_frames}").sorted()
}

pub fn owed() -> List<Text> { column(admin().get("/owed"), "id") }

pub fn to_book() -> List<Text> { column(admin().get("/owed?to_book=true"), "id") }

// Each spot in a list, with its purchase and the state of that.
pub fn purchases_in(path: Str) -> List<Text> {
  all_pages(admin(), path).map(line => "{line.id} {line.purchase} {line.purchase_state}")
}

// A line of /aired. What's shown beside a spot is the same, without the item.
pub data Airing is Json { content: Text, start: Moment, frames: Int, item: Text? }

pub fn Airing.end(self) -> Moment { @start + 40ms * @frames }

// Such as "news 19:30:00.000 45000".
pub fn Airing.summary(self) -> Text {
  clock = "{@start}".trim_prefix("2027-03-01T").trim_suffix("Z")
  "{@content} {clock} {@frames}"
}

pub fn aired_between(from: Moment, until: Moment) -> Reply {
  admin().get("/aired?from={from}&until={until}")
}

// What aired from this time of the first day on.
pub fn aired_since(clock: Str) -> Reply { aired_between(at(clock), at("23:59:59")) }

pub fn airings_in(aired: Reply) -> List<Airing> {
  json.parse(aired.body).at("airings").decode<List<Airing>>()
}

pub fn all_airings() -> List<Airing> { airings_in(aired_since("00:00:00")) }

pub fn items_aired() -> List<Text> { all_airings().map(airing => airing.item else "unplanned") }

pub data Sides is Json { id: Text, preceded_by: Airing?, followed_by: Airing? }

// Each spot's id between its neighbors, with "-" for one that's left out.
pub fn sides_in(reader: TestClient, path: Str = "/advertisers/acme/spots?limit=1") -> List<Text> {
  read_pages<Sides>(reader, path, "spots").map(line => {
    "{line.preceded_by?.summary() else "-"}, {line.id}, {line.followed_by?.summary() else "-"}"
  })
}

// Issues acme's first statement, for all that has aired, and returns its total.
pub fn total_billed() -> Int { bill(admin(), Clock.now()).int_at("total") }
