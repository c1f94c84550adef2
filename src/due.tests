// src/lineup.tests has the tests of overruns, which need a log.
import ./plan { Booking }

fn postponed(start: Frame, passed_starts: [Frame]) -> Item {
  booking = Booking { advertiser: "acme", hours: Span { from: 0, until: 1000 } }
  Item { content: "ad", start, length: 1, booking, passed_starts }
}

test "an airing is for the nearest start, which keeps its own planned time" {
  due = Due.of(postponed(300, [100, 200]), planned => planned / 10)
  expect [0, 165, 166, 274, 275].map(frame => due.start_nearest(frame).planned)
    == [100, 100, 200, 200, 300]
}

test "of two starts that fall due together, an airing is for the one that had passed" {
  due = Due.of(postponed(300, [100]), planned => 300 - planned)
  expect due.start_nearest(300) == Start { planned: 100, due: 300 }
}
