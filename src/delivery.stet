// Judges one spot by the airing that it was paired with.
import ./airings { Airing, Piece }
import ./frames { Frame, Length, Span }

pub table Outcome | is_owed: Bool {
  whole           | false  // Every frame went out, within the purchased hours.
  clipped         | true   // It aired, but some frame can't be shown to have gone out.
  moved           | true   // Every frame went out, but not all within the purchased hours.
  missed          | true   // It never aired, and its hours are over.
  pending         | false  // It hasn't aired, but still could.
}

// How many of a commercial's frames an airing delivered, and the span in which they went out.
pub data Delivered { frames: Int, span: Span }

// Whether the piece showed the commercial's frame `number`, and did so during `span`.
spec fn shows(piece: Piece, number: Int, span: Span) -> Bool {
  at = piece.play.span.from + number
  piece.play.has_stop and piece.span.from <= at < piece.span.until and span.from <= at < span.until
}

// Whether the airing's first piece alone showed the commercial from start to finish.
spec fn starts_in_full(airing: Airing, length: Int) -> Bool {
  first = airing.pieces[0]
  first.play.has_stop
    and first.span.from == first.play.span.from
    and first.span.until >= first.span.from + length
}

// A frame that a lagging backup repeats counts once, and those past the commercial's end don't
// count. Nor does a play with no stop, since its machine may have died at any point.
pub fn delivered_by(airing: Airing, length: Length) -> Delivered {
  claim 0 <= result.frames <= length
  claim if result.frames == length {
    every number in 0..length {
      any piece in airing.pieces { shows(piece, number, result.span) }
    }
  }

  start = airing.span().from
  var frames = 0, reached = 0, span = Span { from: start, until: start }
  for done, piece in airing.pieces {
    invariant if done == 0 { reached == 0 and span == Span { from: start, until: start } }
    invariant if done > 0 and starts_in_full(airing, length) {
      frames == length and span.from == start and span.until == start + length
    }

    invariant 0 <= frames <= reached <= length
    invariant if frames == reached {
      every number in 0..reached {
        any seen in airing.pieces { shows(seen, number, span) }
      }
    }

    first = max(piece.offset(), reached)
    end = min(piece.offset() + piece.span.size(), length)
    if piece.play.has_stop and first < end {
      frames += end - first
      reached = end
      span = span.joined(Span { from: piece.span.from, until: piece.play.span.from + end })
    }
  }

  Delivered { frames, span }
}

pub fn judge(hours: Span, length: Length, airing: Airing?, now: Frame) -> Outcome {
  // A spot that's no longer pending is owed, unless viewers saw each of its frames within its
  // hours.
  claim if not result.is_owed and result is not :pending {
    airing is some(aired) and every number in 0..length {
      any piece in aired.pieces { shows(piece, number, hours) }
    }
  }

  // It's pending only while it has no airing and its hours aren't over.
  claim (result is :pending) == (airing is none and now < hours.until)

  // A spot that one machine aired from start to finish within its hours is whole.
  claim if airing is some(aired)
      and starts_in_full(aired, length)
      and hours.from <= aired.pieces[0].span.from <= hours.until - length {
    result is :whole and not result.is_owed
  }

  aired = airing else return if now < hours.until { :pending } else { :missed }
  delivered = delivered_by(aired, length)
  if delivered.frames < length { return :clipped }
  if hours.covers(delivered.span) { :whole } else { :moved }
}
