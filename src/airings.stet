// Works out what viewers saw of one content, from what each machine played and when it was on air.
import ./frames { Frame, Length, Span }
import ./switches { are_in_order, is_on_air, Switch, turn_at, turns_during }

// One machine's run of the content from its first frame, whether on the air or not. Unless the
// machine reported a stop, the span's end is only the latest that it could be. Only `mark_frozen`
// can tell whether it froze.
pub data Play { machine: Text, span: Span, has_stop: Bool, is_frozen: Bool = false }

// A part of a play that went out.
pub data Piece { play: Play, span: Span }

// A copy may hold its last picture for this many frames. Any longer is taken for a hang.
const max_hold = 300

// How many frames into the content the piece begins.
pub fn Piece.offset(self) -> Int { @span.from - @play.span.from }

// The content as viewers saw it without a break. It has a piece for each machine that carried it.
pub data Airing { pieces: List<Piece> } where pieces.size > 0

pub fn Airing.last_piece(self) -> read Piece {
  claim result == @pieces.last()

  @pieces[@pieces.size - 1]
}

pub fn Airing.span(self) -> Span {
  Span { from: @pieces[0].span.from, until: @last_piece().span.until }
}

// An airing that's still going has only been followed up to `now`, so it ends a frame later at
// least.
pub fn Airing.earliest_end(self, now: Frame) -> Int {
  last = @last_piece()
  is_still_going = not last.play.has_stop and last.span.until == now
  if is_still_going { now + 1 } else { last.span.until }
}

// At each of the piece's frames, its machine was both playing and on the air.
spec fn went_out(piece: Piece, switches: [Switch]) -> Bool {
  every frame in piece.span.from..piece.span.until {
    piece.play.span.from <= frame < piece.play.span.until
      and is_on_air(switches, piece.play.machine, frame)
  }
}

// Each machine's plays are in order, and each has ended by the time that the next begins.
pub spec fn are_one_at_a_time(plays: [Play]) -> Bool {
  every j in 0..plays.size {
    every i in 0..j {
      plays[i].machine != plays[j].machine or plays[i].span.until <= plays[j].span.from
    }
  }
}

spec fn are_apart(one: Piece, other: Piece) -> Bool {
  one.span.until <= other.span.from or other.span.until <= one.span.from
}

spec fn are_all_apart(pieces: [Piece]) -> Bool {
  every j in 0..pieces.size {
    every i in 0..j { are_apart(pieces[i], pieces[j]) }
  }
}

spec fn is_part_of_play(piece: Piece) -> Bool {
  piece.play.span.from <= piece.span.from < piece.span.until <= piece.play.span.until
}

// Each piece has some frames, and takes over partway through as soon as the one before it ends.
pub spec fn is_unbroken(airing: Airing) -> Bool {
  pieces = airing.pieces
  every piece in pieces { is_part_of_play(piece) } and every i in 1..pieces.size {
    pieces[i].span.from == pieces[i - 1].span.until and pieces[i].offset() > 0
  }
}

pub proof fn pieces_are_in_sequence(airing: Airing) {
  claim if is_unbroken(airing) { are_in_sequence(airing.pieces) }
}

pub proof fn pieces_fill_span(airing: Airing, frame: Int) {
  require is_unbroken(airing)
  claim airing.span().from < airing.span().until
  claim airing.span().has(frame) == any piece in airing.pieces { piece.span.has(frame) }

  pieces = airing.pieces
  prove every last in 0..pieces.size {
    pieces[0].span.from < pieces[last].span.until
      and (pieces[0].span.from <= frame < pieces[last].span.until)
        == any i in 0..last + 1 { pieces[i].span.has(frame) }
  }
}

pub spec fn share_no_frame(one: Airing, other: Airing) -> Bool {
  one.span().until <= other.span().from or other.span().until <= one.span().from
}

pub spec fn follow_each_other(airings: [Airing]) -> Bool {
  every j in 0..airings.size {
    every i in 0..j { airings[i].span().until <= airings[j].span().from }
  }
}

fn on_air_pieces(play: Play, switches: [Switch]) -> List<Piece> {
  claim every piece in result { piece.play == play and is_part_of_play(piece) }
  claim if are_in_order(switches) {
    are_all_apart(result) and every piece in result { went_out(piece, switches) }
  }

  claim if are_in_order(switches) {
    every frame in play.span.from..play.span.until {
      if is_on_air(switches, play.machine, frame) {
        any piece in result { piece.span.has(frame) }
      }
    }
  }

  var pieces = List<Piece>()
  (first, end) = turns_during(switches, play.span)
  for index in first..end {
    invariant if are_in_order(switches) and index < switches.size {
      every piece in pieces { piece.span.until <= switches[index].at }
    }

    invariant if are_in_order(switches) {
      every frame in play.span.from..play.span.until {
        if is_on_air(switches, play.machine, frame)
            and (index >= switches.size or frame < switches[index].at) {
          any piece in pieces { piece.span.has(frame) }
        }
      }
    }

    turn = turn_at(switches, index)
    span = play.span.shared_with(turn.span)
    if turn.machine == play.machine and span.size() > 0 { pieces.push(Piece { play, span }) }
  }

  pieces
}

// How many of the frames in `from..until` the machine was on the air for.
pub spec fn frames_on_air(switches: [Switch], machine: Str, from: Int, until: Int) -> Int {
  range_list(from, until).count(frame => is_on_air(switches, machine, frame))
}

// Says which plays of a commercial held its last picture on the air for too long.
pub fn mark_frozen(edit plays: List<Play>, switches: [Switch], length: Length) {
  proved require are_in_order(switches)
  claim plays.size == (old plays).size and every index, play in old plays {
    held = frames_on_air(switches, play.machine, play.span.from + length, play.span.until)
    plays[index] == Play { ..play, is_frozen: held > 300 }
  }

  for edit play in plays {
    play.is_frozen = frames_aired_from(play, switches, play.span.from + length) > max_hold
  }
}

fn frames_aired_from(play: Play, switches: [Switch], from: Int) -> Int {
  proved require are_in_order(switches) and from >= play.span.from
  claim result == frames_on_air(switches, play.machine, from, play.span.until)

  if from >= play.span.until { return 0 }

  pieces = on_air_pieces(play, switches)
  proof frames_add_up(pieces, from, play.span.until)
  proof count_same(
    range_list(from, play.span.until),
    frame => is_in_any(pieces, frame),
    frame => is_on_air(switches, play.machine, frame),
  )
  pieces.sum(piece => max(piece.span.until - max(piece.span.from, from), 0))
}

spec fn is_in_any(pieces: [Piece], frame: Int) -> Bool {
  any piece in pieces { piece.span.from <= frame < piece.span.until }
}

spec fn overlap(piece: Piece, from: Int, until: Int) -> Int {
  max(min(piece.span.until, until) - max(piece.span.from, from), 0)
}

spec fn count_in(pieces: [Piece], from: Int, until: Int) -> Int {
  range_list(from, until).count(frame => is_in_any(pieces, frame))
}

proof fn last_piece_adds_its_frames(pieces: [Piece], from: Int, until: Int) {
  require pieces.size > 0, are_all_apart(pieces)
  decreases max(until - from, 0)
  claim count_in(pieces, from, until)
    == count_in(pieces[..pieces.size - 1], from, until)
      + overlap(pieces[pieces.size - 1], from, until)

  if from < until { last_piece_adds_its_frames(pieces, from, until - 1) }
}

proof fn frames_add_up(pieces: [Piece], from: Int, until: Int) {
  require are_all_apart(pieces), every piece in pieces { piece.span.until <= until }
  claim count_in(pieces, from, until)
    == pieces.sum(piece => max(piece.span.until - max(piece.span.from, from), 0))

  if pieces.size > 0 {
    frames_add_up(pieces[..pieces.size - 1], from, until)
    last_piece_adds_its_frames(pieces, from, until)
  }
}

// A switch to a machine that's partway through the same content carries the airing on. One that
// starts it from the top begins another. So does one that goes back over half of a commercial's
// `length`, since that machine is nearer to the next copy than to this one.
pub fn Piece.is_continued_by(self, next: Piece, length: Length?) -> Bool {
  lag = next.play.span.from - @play.span.from
  is_next_copy = length is some(frames) and lag > frames / 2
  next.span.from == @span.until and next.offset() > 0 and not is_next_copy
}

// Whether a switch from `piece` to `next` takes viewers back over half of a commercial.
spec fn goes_far_back(piece: Piece, next: Piece, length: Length?) -> Bool {
  length is some(frames) and 2 * (piece.offset() + piece.span.size() - next.offset()) > frames
}

spec fn is_one_copy(airing: Airing, length: Length?) -> Bool {
  every i in 1..airing.pieces.size {
    not goes_far_back(airing.pieces[i - 1], airing.pieces[i], length)
  }
}

// Whether there's a gap between the two, or the content starts again.
spec fn are_separate(airing: Airing, next: Airing, length: Length?) -> Bool {
  next.span().from != airing.span().until
    or next.pieces[0].offset() == 0
    or goes_far_back(airing.last_piece(), next.pieces[0], length)
}

proof fn one_machine_is_on_air(switches: [Switch], one: Piece, other: Piece) {
  require went_out(one, switches),
    went_out(other, switches),
    is_part_of_play(one),
    is_part_of_play(other)
  claim one.play.machine == other.play.machine or are_apart(one, other)
}

// Returns the parts of the plays that went out, in order of time.
fn all_on_air_pieces(plays: [Play], switches: [Switch]) -> List<Piece> {
  claim every piece in result { plays.has(piece.play) and is_part_of_play(piece) }
  claim if are_in_order(switches) {
    every piece in result { went_out(piece, switches) }
  }

  claim if are_in_order(switches) and are_one_at_a_time(plays) { are_in_sequence(result) }
  claim if are_in_order(switches) {
    every play in plays {
      every frame in play.span.from..play.span.until {
        if is_on_air(switches, play.machine, frame) {
          any piece in result { piece.play == play and piece.span.has(frame) }
        }
      }
    }
  }

  var pieces = List<Piece>()
  for done, play in plays {
    invariant every piece in pieces {
      is_part_of_play(piece) and any i in 0..done { plays[i] == piece.play }
    }

    invariant if are_in_order(switches) and are_one_at_a_time(plays) { are_all_apart(pieces) }

    added = on_air_pieces(play, switches)
    prove every one in pieces {
      every other in added {
        if are_in_order(switches) and are_one_at_a_time(plays) { are_apart(one, other) }
      }
    } by {
      one_machine_is_on_air(switches, one, other)
    }

    pieces.append(added)
  }

  pieces.sort_by_int(piece => piece.span.from)
  pieces
}

pub spec fn are_in_sequence(pieces: [Piece]) -> Bool {
  every j in 0..pieces.size {
    every i in 0..j { pieces[i].span.until <= pieces[j].span.from }
  }
}

// Returns the airings in order of time. The switches have to be in that order too. `length` is none
// unless the content is a commercial.
pub fn reconstruct(plays: [Play], switches: [Switch], length: Length?) -> List<Airing> {
  // Anything played by a machine that was off the air counts for nothing.
  claim if are_in_order(switches) {
    every airing in result {
      every piece in airing.pieces { plays.has(piece.play) and went_out(piece, switches) }
    }
  }

  // Anything played by the machine that was on the air is in an airing.
  claim if are_in_order(switches) {
    every play in plays {
      every frame in play.span.from..play.span.until {
        if is_on_air(switches, play.machine, frame) {
          any airing in result {
            any piece in airing.pieces { piece.play == play and piece.span.has(frame) }
          }
        }
      }
    }
  }

  // No two airings share a frame.
  claim if are_in_order(switches) and are_one_at_a_time(plays) { follow_each_other(result) }

  // An airing ends just where there's a gap, or the content starts again.
  claim every airing in result { is_unbroken(airing) and is_one_copy(airing, length) }
  claim every i in 1..result.size { are_separate(result[i - 1], result[i], length) }

  join(all_on_air_pieces(plays, switches), length)
}

// Gathers pieces that are in order of time into airings.
fn join(take pieces: List<Piece>, length: Length?) -> List<Airing> {
  proved require every piece in pieces { is_part_of_play(piece) }
  claim every airing in result {
    every piece in airing.pieces { (old pieces).has(piece) }
  }

  claim every piece in old pieces {
    any airing in result { airing.pieces.has(piece) }
  }

  claim if are_in_sequence(old pieces) { follow_each_other(result) }
  claim every airing in result { is_unbroken(airing) and is_one_copy(airing, length) }
  claim every i in 1..result.size { are_separate(result[i - 1], result[i], length) }

  var airings = List<Airing>()
  for done, piece in take pieces {
    invariant every k in 0..done {
      any airing in airings { airing.pieces.has((old pieces)[k]) }
    }

    invariant every airing in airings {
      any k in 0..done { airing.span().until == (old pieces)[k].span.until }
    }

    if airings.last() is some(latest) and latest.last_piece().is_continued_by(piece, length) {
      airings[airings.size - 1].pieces.push(piece)
    } else {
      airings.push(Airing { pieces: [piece] })
    }
  }

  airings
}
