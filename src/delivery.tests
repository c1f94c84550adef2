import ./airings { Play }

// A play that began at `start`, and was on the air from `from` until `until`.
fn piece(start: Int, from: Int, until: Int, has_stop: Bool = true) -> Piece {
  Piece {
    play: Play { machine: "main", span: Span { from: start, until }, has_stop },
    span: Span { from, until },
  }
}

const bought = Span { from: 100, until: 200 }

// The outcome of a spot of 30 frames, and how many were delivered.
fn judged(pieces: [Piece]) -> (Outcome, Int) {
  airing = Airing { pieces }
  (judge(bought, 30, airing, now: 999), delivered_frames(airing, 30))
}

test "one frame short is clipped, wherever it aired" {
  expect judged([piece(100, 100, 129)]) == (:clipped, 29)
  expect judged([piece(100, 101, 140)]) == (:clipped, 29)
  expect judged([piece(300, 300, 329)]) == (:clipped, 29)
}

test "one frame outside the hours is moved" {
  expect judged([piece(99, 99, 129)]) == (:moved, 30)
  expect judged([piece(100, 100, 130)]) == (:whole, 30)
  expect judged([piece(170, 170, 200)]) == (:whole, 30)
  expect judged([piece(171, 171, 201)]) == (:moved, 30)
}

test "holding the last frame past the hours does no harm" {
  expect judged([piece(170, 170, 250)]) == (:whole, 30)
}

test "a backup that's in step or behind loses no frame, and one that's ahead does" {
  expect judged([piece(100, 100, 110), piece(100, 110, 130)]) == (:whole, 30)
  expect judged([piece(100, 100, 110), piece(102, 110, 132)]) == (:whole, 30)
  expect judged([piece(100, 100, 110), piece(98, 110, 130)]) == (:clipped, 28)
}

test "repeated frames don't make up for lost or late ones" {
  expect judged([piece(100, 100, 110), piece(102, 110, 130)]) == (:clipped, 28)
  expect judged([piece(170, 170, 180), piece(172, 180, 202)]) == (:moved, 30)
}

test "a frame that viewers saw is delivered, even after a later one" {
  // The backup is 5 frames ahead, and is only on the air for 2.
  there_and_back = [piece(100, 100, 110), piece(95, 110, 112), piece(100, 112, 130)]
  expect judged(there_and_back) == (:clipped, 28)

  // A third machine goes back over what the backup skipped, but the commercial was still broken.
  filled_in = [piece(100, 100, 110), piece(95, 110, 112), piece(103, 112, 133)]
  expect judged(filled_in) == (:clipped, 30)
}

test "a play with no stop delivers nothing" {
  expect judged([piece(100, 100, 160, has_stop: false)]) == (:clipped, 0)
  expect judged([piece(100, 100, 110, has_stop: false), piece(100, 110, 130)]) == (:clipped, 20)
}

test "a spot with no airing is owed once its hours are over" {
  expect judge(bought, 30, none, now: 199) == :pending
  expect judge(bought, 30, none, now: 200) == :missed
}
