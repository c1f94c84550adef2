// Finds what aired on either side of an airing, for one report.
//
// It reads only the log nearby. A page's spots may be next to every content that the channel has,
// so going through each one's history, as /aired does, would take the whole log.
import ./access { Audience }
import ./airings { Piece }
import ./frames { Span }
import ./lineup { Lineup }
import ./nearby { is_surely_playing_something, KnownRuns, last_started, plays_during }
import ./plan { Plan }
import ./playout { PlayoutLog }
import ./switches { has_on_air, turn_at, turns_during }

// How many frames of black may come between neighbors, at any frame rate.
const max_gap = 125

pub data Neighbor { content: Text, span: Span }

pub type Neighbors { runs: KnownRuns = Map() }

pub fn Neighbors.new() -> Neighbors { Neighbors {} }

// Whether, at each of the frames, `content` is what the machine on the air had last started.
spec fn was_on_air(log: PlayoutLog, content: Str, from: Int, until: Int) -> Bool {
  from < until and every frame in from..until {
    any machine: Text {
      has_on_air(log, machine, frame) and last_started(log, machine, content, frame)
    }
  }
}

// Whether `frame` is past, and the machine on the air was playing something then.
spec fn had_picture(lineup: Lineup, frame: Int) -> Bool {
  frame < lineup.now and any machine: Text {
    has_on_air(lineup.state.log, machine, frame)
      and is_surely_playing_something(lineup.state.log, machine, frame)
  }
}

spec fn is_booked_by_rival(items: Plan, content: Str, advertiser: Str) -> Bool {
  any id: Text {
    items.row(id) is some(item)
      and item.content == content
      and item.booking is some(booking)
      and booking.advertiser != advertiser
  }
}

// Returns what to show before and after the airing that has the span `own`. If the audience may not
// see a neighbor, nothing further off takes its place.
pub fn Neighbors.shown_to(
  edit self,
  audience: Audience,
  lineup: Lineup,
  own: Span,
) -> (Neighbor?, Neighbor?) {
  // An advertiser is never shown a rival's commercial.
  claim every side in [result.0, result.1] {
    if side is some(shown)
        and audience is :advertiser(name)
        and plan.is_agreed(lineup.state.plan, shown.content) {
      not is_booked_by_rival(lineup.state.plan, shown.content, name)
    }
  }

  items = lineup.state.plan
  (
    unless_hidden(@preceding(lineup, own), audience, items),
    unless_hidden(@following(lineup, own), audience, items),
  )
}

fn unless_hidden(found: Neighbor?, audience: Audience, items: Plan) -> Neighbor? {
  neighbor = try found
  if audience.may_see_airings_of(neighbor.content, items) { neighbor } else { none }
}

// Returns the last airing before the one that has the span `own`, unless it's too far off.
fn Neighbors.preceding(edit self, lineup: Lineup, own: Span) -> Neighbor? {
  claim if result is some(found) {
    was_on_air(lineup.state.log, found.content, found.span.from, found.span.until)
      and found.span.from < own.from
      and own.from - found.span.until <= 125
  }

  // Nothing that viewers saw within reach is passed over.
  claim every frame in 0..own.from {
    if own.from - (frame + 1) <= 125 and had_picture(lineup, frame) {
      result is some(found) and frame < found.span.until
    }
  }

  reach = Span { from: max(own.from - max_gap - 1, 0), until: own.from }
  pieces = @pieces_during(lineup, reach)
  (content, last) = try pieces.max_by(((_, piece)) => piece.span.until)
  length = plan.commercial_length(lineup.state.plan, content)

  var first = last
  while first.offset() > 0
      and @piece_at(lineup, content, first.span.from - 1) is some(earlier)
      and earlier.is_continued_by(first, length) {
    first = earlier
  }

  Neighbor { content, span: Span { from: first.span.from, until: last.span.until } }
}

// Returns the first airing after the one that has the span `own`, unless it's too far off.
fn Neighbors.following(edit self, lineup: Lineup, own: Span) -> Neighbor? {
  claim if result is some(found) {
    was_on_air(lineup.state.log, found.content, found.span.from, found.span.until)
      and own.until < found.span.until
      and found.span.from - own.until <= 125
  }

  // Nothing that viewers saw within reach is passed over.
  claim every frame: Int {
    if 0 <= frame - own.until <= 125 and had_picture(lineup, frame) {
      result is some(found) and found.span.from <= frame
    }
  }

  reach = Span { from: own.until, until: own.until + max_gap + 1 }
  pieces = @pieces_during(lineup, reach)
  (content, first) = try pieces.min_by(((_, piece)) => piece.span.from)
  length = plan.commercial_length(lineup.state.plan, content)

  var last = first
  while @piece_at(lineup, content, last.span.until) is some(later)
      and last.is_continued_by(later, length) {
    last = later
  }

  Neighbor { content, span: Span { from: first.span.from, until: last.span.until } }
}

// Returns the piece that was on the air at `frame`, if it was of this content.
fn Neighbors.piece_at(edit self, lineup: Lineup, content: Str, frame: Int) -> Piece? {
  claim if result is some(piece) {
    was_on_air(lineup.state.log, content, piece.span.from, piece.span.until)
  }

  pieces = @pieces_during(lineup, Span { from: frame, until: frame + 1 })
  (shown, piece) = try pieces.first()
  if shown == content { piece } else { none }
}

// Returns the whole of each piece that was on the air during some of `span`, with its content.
fn Neighbors.pieces_during(edit self, lineup: Lineup, span: Span) -> List<(Text, Piece)> {
  claim every (content, piece) in result {
    was_on_air(lineup.state.log, content, piece.span.from, piece.span.until)
      and piece.span.from < span.until
      and span.from < piece.span.until
  }

  claim every frame in span.from..span.until {
    if had_picture(lineup, frame) {
      any (_, piece) in result { piece.span.has(frame) }
    }
  }

  (first, end) = turns_during(lineup.switches, span)
  var pieces = List<(Text, Piece)>()
  for index in first..end {
    invariant every i in first..index {
      every frame in span.from..span.until {
        if turn_at(lineup.switches, i).span.has(frame)
            and frame < lineup.now
            and is_surely_playing_something(
              lineup.state.log,
              turn_at(lineup.switches, i).machine,
              frame,
            ) {
          any (_, piece) in pieces { piece.span.has(frame) }
        }
      }
    }

    turn = turn_at(lineup.switches, index)
    wanted = turn.span.shared_with(span)
    plays = plays_during(lineup.state.log, turn.machine, wanted, lineup.now, edit @runs)
    pieces += plays.filter_map(((content, play)) => {
      piece = Piece { play, span: play.span.shared_with(turn.span) }
      if piece.span.shared_with(span).size() > 0 { (content, piece) } else { none }
    })
  }

  pieces
}
