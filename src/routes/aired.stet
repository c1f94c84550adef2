// The routes by which staff see what went out.
import error
import json { Json }
import server/http { Request, Staff }
import server/verbs { Verbs }
import /src/airings { Airing }
import /src/frames { FrameRate }
import /src/state { database }
import ./queries { Period }

pub fn add_routes(edit router: http.Router<Text>) { router.read("GET /aired", list_airings) }

const longest_period = 24h * 31

data PieceView { machine: Text, offset: Int, frames: Int, has_stop: Bool }
data AiringView { content: Text, start: Moment, frames: Int, pieces: List<PieceView> }
data AiringList is Json { airings: List<AiringView> }

fn AiringView.of(content: Str, airing: Airing, rate: FrameRate) -> AiringView {
  pieces = airing.pieces.map(piece => PieceView {
    machine: piece.play.machine,
    offset: piece.offset(),
    frames: piece.span.size(),
    has_stop: piece.play.has_stop,
  })

  AiringView {
    content,
    start: rate.time_of(airing.span().from),
    frames: airing.span().size(),
    pieces,
  }
}

fn list_airings(_: Staff<Text>, request: Request, period: Period) -> AiringList {
  error.check(period.is_at_most(longest_period), "give a from and an until, at most 31 days apart")
  now = Clock.now()
  database.read(request, state => {
    rate = state.rate()
    span = period.span(rate)

    switches = state.log.all_switches()
    var views = List<AiringView>()
    for content in state.log.contents_begun_in(span) {
      for airing in airings.reconstruct(state.log.plays_of(content, rate.frame_at(now)), switches) {
        if span.has(airing.span().from) { views.push(AiringView.of(content, airing, rate)) }
      }
    }

    views.sort_by(view => view.start)
    AiringList { airings: views }
  })
}
