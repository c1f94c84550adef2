// Finds what aired on either side of an airing, for one report.
//
// It reads only the log nearby. A page's spots may be next to every content that the channel has,
// so going through each one's history, as /aired does, would take the whole log.
import ./access { Audience }
import ./airings { Piece }
import ./frames { Span }
import ./lineup { Lineup }
import ./plan { Plan }
import ./playout { StoppedAtOnce }

// How many frames of black may come between neighbors, at any frame rate.
const max_gap = 125

pub data Neighbor { content: Text, span: Span }

pub type Neighbors { stopped_at_once: StoppedAtOnce = Map() }

pub fn Neighbors.new() -> Neighbors { Neighbors {} }

// Returns what to show before and after the airing that has the span `own`. If the audience may not
// see a neighbor, nothing further off takes its place.
pub fn Neighbors.shown_to(
  edit self,
  audience: Audience,
  lineup: Lineup,
  own: Span,
) -> (Neighbor?, Neighbor?) {
  items = lineup.state.plan
  (
    unless_hidden(@preceding(lineup, own), audience, items),
    unless_hidden(@following(lineup, own), audience, items),
  )
}

fn unless_hidden(found: Neighbor?, audience: Audience, items: Plan) -> Neighbor? {
  neighbor = try found
  if audience.may_see_airings_of(neighbor.content, items) { neighbor } else { none }
}

// Returns the last airing before the one that has the span `own`, unless it's too far off.
fn Neighbors.preceding(edit self, lineup: Lineup, own: Span) -> Neighbor? {
  reach = Span { from: max(own.from - max_gap - 1, 0), until: own.from }
  nearby = @pieces_during(lineup, reach)
  (content, last) = try nearby.max_by(((_, piece)) => piece.span.until)
  length = plan.commercial_length(lineup.state.plan, content)

  var first = last
  while first.offset() > 0
      and @piece_at(lineup, content, first.span.from - 1) is some(earlier)
      and earlier.is_continued_by(first, length) {
    first = earlier
  }

  Neighbor { content, span: Span { from: first.span.from, until: last.span.until } }
}

// Returns the first airing after the one that has the span `own`, unless it's too far off.
fn Neighbors.following(edit self, lineup: Lineup, own: Span) -> Neighbor? {
  reach = Span { from: own.until, until: own.until + max_gap + 1 }
  nearby = @pieces_during(lineup, reach)
  (content, first) = try nearby.min_by(((_, piece)) => piece.span.from)
  length = plan.commercial_length(lineup.state.plan, content)

  var last = first
  while @piece_at(lineup, content, last.span.until) is some(later)
      and last.is_continued_by(later, length) {
    last = later
  }

  Neighbor { content, span: Span { from: first.span.from, until: last.span.until } }
}

// Returns the piece that was on the air at `frame`, if it was of this content.
fn Neighbors.piece_at(edit self, lineup: Lineup, content: Str, frame: Int) -> Piece? {
  pieces = @pieces_during(lineup, Span { from: frame, until: frame + 1 })
  (shown, piece) = try pieces.first()
  if shown == content { piece } else { none }
}

// Returns the whole of each piece that was on the air during some of `span`, with its content.
fn Neighbors.pieces_during(edit self, lineup: Lineup, span: Span) -> List<(Text, Piece)> {
  var pieces = List<(Text, Piece)>()
  for (machine, turn) in airings.turns_during(lineup.switches, span) {
    wanted = turn.shared_with(span)
    plays = lineup.state.log.plays_during(machine, wanted, lineup.now, edit @stopped_at_once)
    for (content, play) in plays {
      piece = Piece { play, span: play.span.shared_with(turn) }
      if piece.span.shared_with(span).size() > 0 { pieces.push((content, piece)) }
    }
  }

  pieces
}
