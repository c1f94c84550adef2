// Works out what viewers saw of one content, from what each machine played and when it was on air.
import ./frames { Frame, Length, Span }

// `machine` is on the air from `at` until the next switch. Before the first switch, none is.
pub data Switch { at: Frame, machine: Text }

// One machine's run of the content from its first frame, whether on the air or not. Unless the
// machine reported a stop, the span's end is only the latest that it could be.
pub data Play { machine: Text, span: Span, has_stop: Bool }

// A part of a play that went out.
pub data Piece { play: Play, span: Span }

// How many frames into the content the piece begins.
pub fn Piece.offset(self) -> Int { @span.from - @play.span.from }

// The content as viewers saw it without a break. It has a piece for each machine that carried it.
pub data Airing { pieces: List<Piece> } where pieces.size > 0

pub fn Airing.span(self) -> Span {
  Span { from: @pieces[0].span.from, until: @pieces[@pieces.size - 1].span.until }
}

spec fn are_in_order(switches: [Switch]) -> Bool {
  every j in 0..switches.size {
    every i in 0..j { switches[i].at < switches[j].at }
  }
}

// Whether the last switch at or before `frame` was to `machine`.
spec fn is_on_air(switches: [Switch], machine: Str, frame: Int) -> Bool {
  any i in 0..switches.size {
    switches[i].machine == machine
      and switches[i].at <= frame
      and every later in i + 1..switches.size { frame < switches[later].at }
  }
}

// At each of the piece's frames, its machine was both playing and on the air.
spec fn went_out(piece: Piece, switches: [Switch]) -> Bool {
  every frame in piece.span.from..piece.span.until {
    piece.play.span.from <= frame < piece.play.span.until
      and is_on_air(switches, piece.play.machine, frame)
  }
}

fn on_air_pieces(play: Play, switches: [Switch]) -> List<Piece> {
  claim if are_in_order(switches) {
    every piece in result { piece.play == play and went_out(piece, switches) }
  }

  var pieces = List<Piece>()
  switches_so_far = switches.partition_point(switch => switch.at <= play.span.from)
  for index in max(switches_so_far - 1, 0)..switches.size {
    switch = switches[index]
    if switch.at >= play.span.until { break }

    from = max(switch.at, play.span.from)
    until = min(switches.get(index + 1)?.at else play.span.until, play.span.until)
    if switch.machine == play.machine and from < until {
      pieces.push(Piece { play, span: Span { from, until } })
    }
  }

  pieces
}

// A switch to a machine that's partway through the same content carries the airing on. One that
// starts it from the top begins another.
fn Airing.is_continued_by(self, piece: Piece) -> Bool {
  piece.span.from == @span().until and piece.offset() > 0
}

// Returns the airings in order of time. The switches have to be in that order too.
pub fn reconstruct(plays: [Play], switches: [Switch]) -> List<Airing> {
  // Anything played by a machine that was off the air counts for nothing.
  claim if are_in_order(switches) {
    every airing in result {
      every piece in airing.pieces { plays.has(piece.play) and went_out(piece, switches) }
    }
  }

  var pieces = plays.flat_map(play => on_air_pieces(play, switches))
  pieces.sort_by_int(piece => piece.span.from)

  var airings = List<Airing>()
  for piece in take pieces {
    if airings.last() is some(latest) and latest.is_continued_by(piece) {
      airings[airings.size - 1].pieces.push(piece)
    } else {
      airings.push(Airing { pieces: [piece] })
    }
  }

  airings
}
