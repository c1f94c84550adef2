// The routes by which staff see what went out.
import error
import json { Json }
import server/http { Request, Staff }
import server/verbs { Verbs }
import /src/frames { FrameRate, Time }
import /src/lineup { Lineup, PairedAiring }
import /src/state { database }
import ./queries { Period }

pub fn add_routes(edit router: http.Router<Text>) { router.read("GET /aired", list_airings) }

// This list has no pages, so its period is limited instead.
const longest_period = 24h * 31

data BoundedPeriod is http.Query { from: Time, until: Time }

data PieceView { machine: Text, offset: Int, frames: Int, has_stop: Bool }
data AiringView { content: Text, item: Text?, start: Moment, frames: Int, pieces: List<PieceView> }
data AiringList is Json { airings: List<AiringView> }

fn AiringView.of(paired: PairedAiring, rate: FrameRate) -> AiringView {
  PairedAiring { content, airing, item } = paired
  pieces = airing.pieces.map(piece => PieceView {
    machine: piece.play.machine,
    offset: piece.offset(),
    frames: piece.span.size(),
    has_stop: piece.play.has_stop,
  })

  AiringView {
    content,
    item,
    start: rate.time_of(airing.span().from),
    frames: airing.span().size(),
    pieces,
  }
}

fn list_airings(_: Staff<Text>, request: Request, wanted: BoundedPeriod) -> AiringList {
  error.check(
    wanted.until - wanted.from <= longest_period,
    "give a from and an until, at most 31 days apart",
  )
  period = Period { from: wanted.from, until: wanted.until }
  now = Clock.now()
  database.read(request, state => {
    aired = Lineup(state, now).airings_in(period.span(state.rate()))
    AiringList { airings: aired.map(paired => AiringView.of(paired, state.rate())) }
  })
}
