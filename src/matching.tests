// The want that holds each time, or -1.
fn assigned(times: [Frame], wants: [Want]) -> List<Int> {
  assign(times, wants).map(holder => holder.map(want => Int(want)) else -1)
}

test "the want that nothing came near is the one left out" {
  wants = [100, 102, 200].map(ideal => Want { ideal, first: 0, end: 2 })
  expect assigned([100, 210], wants) == [0, 2]
}

test "holders step aside for a want with less choice" {
  wants = [
    Want { ideal: 10, first: 0, end: 2 },
    Want { ideal: 20, first: 1, end: 3 },
    Want { ideal: 0, first: 0, end: 1 },
  ]

  expect assigned([10, 20, 30], wants) == [2, 0, 1]
}

// The most wants that can be served, found by trying every way.
fn most_served(wants: [Want], taken: [Int]) -> Int {
  want = wants.first() else return 0
  var most = most_served(wants[1..], taken)
  for time in want.first..want.end {
    if not taken.has(time) {
      most = max(most, 1 + most_served(wants[1..], taken + [Int(time)]))
    }
  }

  most
}

type Position = Int where 0 <= it <= 5

test "as many are served as by trying every way, and the urgent ones first" (
  drawn_times: [u8; 5],
  drawn: [(u8, Position, Position, Bool); 7],
) {
  times = drawn_times.map(time => Frame(time)).sorted()
  wants = drawn.map(((ideal, a, b, is_urgent)) => Want {
    ideal,
    first: min(a, b),
    end: max(a, b),
    is_urgent,
  })

  holders = assign(times, wants)
  for time, holder in holders {
    if holder is some(want) { expect wants[want].first <= time < wants[want].end }
  }

  served = holders.filter_map(holder => holder)
  expect Set.of(served).size == served.size
  expect served.size == most_served(wants, [])
  expect served.count(want => wants[want].is_urgent)
    == most_served(wants.filter(want => want.is_urgent), [])
}
