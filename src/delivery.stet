// Judges one spot by the airing that it was paired with.
import ./airings { Airing, is_unbroken, Piece }
import ./frames { Frame, Length, Span }

pub table Outcome | is_owed: Bool {
  whole           | false  // Every frame went out, within the purchased hours.
  clipped         | true   // It aired, but some frame can't be shown to have gone out in its turn.
  moved           | true   // Every frame went out, but not all within the purchased hours.
  missed          | true   // It never aired, and its hours are over.
  pending         | false  // It hasn't aired, but still could.
}

claim every outcome: Outcome { outcome.is_owed == (outcome is :clipped | :moved | :missed) }

// `aired_at` is when the spot's airing began.
pub data Verdict {
  outcome: Outcome,
  booked_frames: Length,
  delivered_frames: Int,
  aired_at: Frame?,
}

// A play that has no stop, or that froze, shows nothing. Its machine may have died or hung at any
// point.
fn can_deliver(piece: Piece) -> Bool { piece.play.has_stop and not piece.play.is_frozen }

// The claims have their own word for that, so that one slip can't change both them and the code.
spec fn is_vouched_for(piece: Piece) -> Bool { piece.play.has_stop and not piece.play.is_frozen }

// Whether the piece showed the commercial's frame `number`.
spec fn has_frame(piece: Piece, number: Int) -> Bool {
  is_vouched_for(piece) and piece.span.from <= piece.play.span.from + number < piece.span.until
}

// How many of the commercial's frames some piece showed.
pub spec fn frames_shown(airing: Airing, length: Int) -> Int {
  range_list(0, length).count(number => any piece in airing.pieces { has_frame(piece, number) })
}

// A frame that a lagging backup repeats counts once, and those past the commercial's end don't
// count.
pub fn delivered_frames(airing: Airing, length: Length) -> Int {
  claim result == frames_shown(airing, length)
  claim 0 <= result <= length

  var runs = airing.pieces
    .filter(piece => can_deliver(piece))
    .map(piece => (piece.offset(), piece.offset() + piece.span.size()))
  runs.sort_by_int(run => run.0)

  var count = 0, reached = 0
  for done, (from, until) in runs {
    invariant count == count_in(runs[..done], length)
    invariant every number in 0..length {
      if is_in_any(runs[..done], number) {
        number < reached
      } else {
        number >= reached or (done > 0 and number < runs[done - 1].0)
      }
    }

    (first, end) = (max(from, reached), min(until, length))
    proof run_adds_to_count(runs[..done], runs[..done + 1], first, end, length)
    if first < end {
      count += end - first
      reached = end
    }
  }

  proof count_same(
    range_list(0, length),
    number => is_in_any(runs, number),
    number => any piece in airing.pieces { has_frame(piece, number) },
  )
  count
}

spec fn is_in_any(runs: [(Int, Int)], number: Int) -> Bool {
  any run in runs { run.0 <= number < run.1 }
}

spec fn count_in(runs: [(Int, Int)], length: Int) -> Int {
  range_list(0, length).count(number => is_in_any(runs, number))
}

// If the numbers in `first..end` are just those that were added, the count goes up by as many.
proof fn run_adds_to_count(
  before: [(Int, Int)],
  after: [(Int, Int)],
  first: Int,
  end: Int,
  length: Int,
) {
  require 0 <= first, 0 <= length
  require every number in 0..length {
    if first <= number < end {
      is_in_any(after, number) and not is_in_any(before, number)
    } else {
      is_in_any(after, number) == is_in_any(before, number)
    }
  }

  decreases length
  claim count_in(after, length) == count_in(before, length) + max(min(end, length) - first, 0)

  if length > 0 { run_adds_to_count(before, after, first, end, length - 1) }
}

// Whether the piece showed the commercial's frame `number`, and did so during `span`.
spec fn shows(piece: Piece, number: Int, span: Span) -> Bool {
  has_frame(piece, number) and span.from <= piece.play.span.from + number < span.until
}

// Whether the airing's first piece alone showed the commercial from start to finish.
spec fn starts_in_full(airing: Airing, length: Int) -> Bool {
  first = airing.pieces[0]
  is_vouched_for(first)
    and first.span.from == first.play.span.from
    and first.span.until >= first.span.from + length
}

// Whether each frame was shown, and none had to wait until after a later one.
spec fn runs_through(airing: Airing, length: Int) -> Bool {
  every number in 0..length {
    any piece in airing.pieces { has_frame(piece, number) }
  } and every index, piece in airing.pieces { not skips(airing.pieces[..index], piece, length) }
}

// Whether the piece joins the commercial beyond a frame that none of the `earlier` ones showed.
spec fn skips(earlier: [Piece], piece: Piece, length: Int) -> Bool {
  is_vouched_for(piece) and piece.offset() < length and any number in 0..piece.offset() {
    every seen in earlier { not has_frame(seen, number) }
  }
}

spec fn is_shown_during(airing: Airing, length: Int, hours: Span) -> Bool {
  every number in 0..length {
    any piece in airing.pieces { shows(piece, number, hours) }
  }
}

// Whether the commercial was played from its start to its end by machines that all reported a stop,
// and none of which was ahead of the one that it took over from.
spec fn is_handed_over_in_time(airing: Airing, length: Int) -> Bool {
  pieces = airing.pieces
  last = airing.last_piece()
  pieces[0].offset() == 0
    and last.offset() + last.span.size() >= length
    and every piece in pieces { is_vouched_for(piece) }
    and every i in 1..pieces.size { pieces[i].play.span.from >= pieces[i - 1].play.span.from }
}

// If the airing showed the commercial from start to finish, returns the span in which it did.
pub fn complete_span(airing: Airing, length: Length) -> Span? {
  claim if result is some(span) {
    every number in 0..length {
      any piece in airing.pieces { shows(piece, number, span) }
    }
  }

  claim if is_unbroken(airing) { (result is not none) == runs_through(airing, length) }
  claim if is_unbroken(airing) and is_handed_over_in_time(airing, length) {
    result is some(span) and airing.span().covers(span)
  }

  claim if is_unbroken(airing) and result is some(span) {
    airing.span().covers(span) and span.size() > 0
  }

  // The span is no longer than it has to be.
  claim if is_unbroken(airing) and result is some(span) {
    every piece in airing.pieces {
      (not has_frame(piece, 0) or piece.play.span.from == span.from)
        and (not has_frame(piece, length - 1) or piece.play.span.from + length >= span.until)
    }
  }

  proof airings.pieces_are_in_sequence(airing)
  start = airing.span().from
  var reached = 0, span = Span { from: start, until: start }
  for done, piece in airing.pieces {
    invariant if done == 0 { reached == 0 and span == Span { from: start, until: start } }
    invariant if done > 0 and starts_in_full(airing, length) {
      reached == length and span.from == start and span.until == start + length
    }

    invariant 0 <= reached <= length
    invariant every number in 0..reached {
      any seen in airing.pieces { shows(seen, number, span) }
    }

    invariant if is_unbroken(airing) {
      every number in 0..length {
        (number < reached) == any seen in airing.pieces[..done] { has_frame(seen, number) }
      }
    }

    invariant if is_unbroken(airing) {
      every i in 0..done { not skips(airing.pieces[..i], airing.pieces[i], length) }
    }

    // The span stays within the pieces so far.
    invariant if is_unbroken(airing) {
      span.from == start
        and span.until <= if done == 0 { start } else { airing.pieces[done - 1].span.until }
    }

    // Once the last frame has been shown, no piece that repeats it lengthens the span.
    invariant if is_unbroken(airing) {
      every seen in airing.pieces {
        if reached == length and has_frame(seen, length - 1) {
          seen.play.span.from + length >= span.until
        }
      }
    }

    invariant if is_unbroken(airing) and is_handed_over_in_time(airing, length) and done > 0 {
      reached
        >= min(airing.pieces[done - 1].span.until - airing.pieces[done - 1].play.span.from, length)
    }

    first = max(piece.offset(), reached)
    end = min(piece.offset() + piece.span.size(), length)
    if can_deliver(piece) and first < end {
      if first > reached { return none }
      reached = end
      span = span.joined(Span { from: piece.span.from, until: piece.play.span.from + end })
    }
  }

  if reached == length { span } else { none }
}

// The outcomes, as README.md defines them.
pub spec fn deserves(
  outcome: Outcome,
  hours: Span,
  length: Int,
  airing: Airing?,
  now: Int,
) -> Bool {
  aired = airing else return outcome == if now < hours.until { Outcome.pending } else { :missed }
  match outcome {
    :whole => runs_through(aired, length) and is_shown_during(aired, length, hours)
    :moved => runs_through(aired, length) and not is_shown_during(aired, length, hours)
    :clipped => not runs_through(aired, length)
    :missed | :pending => false
  }
}

pub fn judge(hours: Span, length: Length, airing: Airing?, now: Frame) -> Outcome {
  claim if airing is some(aired) {
    not is_unbroken(aired) or deserves(result, hours, length, airing, now)
  } else {
    deserves(result, hours, length, airing, now)
  }

  // `deserves` is only claimed of an unbroken airing, and the next three hold for any.

  // A spot that's no longer pending is owed, unless viewers saw each of its frames within its
  // hours.
  claim if not result.is_owed and result is not :pending {
    airing is some(aired) and every number in 0..length {
      any piece in aired.pieces { shows(piece, number, hours) }
    }
  }

  // It's pending only while it has no airing and its hours aren't over.
  claim (result is :pending) == (airing is none and now < hours.until)

  // A spot that one machine aired from start to finish within its hours is whole.
  claim if airing is some(aired)
      and starts_in_full(aired, length)
      and hours.from <= aired.pieces[0].span.from <= hours.until - length {
    result is :whole and not result.is_owed
  }

  aired = airing else return if now < hours.until { :pending } else { :missed }
  span = complete_span(aired, length) else return :clipped
  if hours.covers(span) { :whole } else { :moved }
}
