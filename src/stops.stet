// Works out which of one machine's stops of a content ends which of its copies.
import ./frames { Frame, last_frame }

// How many frames a copy's stop may come after its machine's next start. That's 5 seconds at the
// highest rate. A later stop belongs to some other copy.
pub const max_lag = 300

// When a copy was started, and when its machine next started anything.
pub data Started { at: Frame, next_start: Frame? }

pub fn Started.latest_stop(self) -> Int { (@next_start else last_frame) + max_lag }

// A shortcut for `share_out`. Returns whether `first`, the first stop after the copy's start, gives
// it the right play whatever the other copies do. An earlier one can only take that stop by leaving
// this one a later stop, which makes no difference once the machine has gone on to its next start.
pub fn Started.is_settled_by(self, first: Int, find_second: fn() -> Int?) -> Bool {
  if @next_start is some(next) and first >= next { return first == next }
  not (find_second() is some(second) and second <= @latest_stop())
}

pub spec fn is_ascending(frames: [Int]) -> Bool {
  every j in 0..frames.size {
    every i in 0..j { frames[i] < frames[j] }
  }
}

pub spec fn are_in_turn(copies: [Started]) -> Bool {
  every j in 0..copies.size {
    copies[j].at <= deadline(copies[j]) and every i in 0..j { copies[i].at < copies[j].at }
  }
}

spec fn deadline(started: Started) -> Int { (started.next_start else last_frame) + 300 }

spec fn is_in_time(started: Started, stop: Int) -> Bool { started.at <= stop <= deadline(started) }

// Whether another copy began after the one at `index`, and before `stop`.
spec fn is_overtaken(copies: [Started], index: Int, stop: Int) -> Bool {
  copies.get(index + 1) is some(next) and next.at < stop
}

spec fn are_apart(ends: [Int?]) -> Bool {
  every j in 0..ends.size {
    every i in 0..j {
      if ends[i] is some(earlier) and ends[j] is some(later) { earlier < later }
    }
  }
}

spec fn robs_none(ends: [Int?], copies: [Started]) -> Bool {
  ends.size <= copies.size and every j in 0..ends.size {
    every i in 0..j {
      if ends[i] is some(stop) and copies[j].at < stop { ends[j] is not none }
    }
  }
}

// Whether the copy's end was reported in time, and each stop that it ran past ends an earlier copy.
// It has no later end only if another copy began before any stop that's in time.
spec fn has_fair_end(ends: [Int?], copies: [Started], stops: [Int], index: Int) -> Bool {
  started = copies.get(index) else return false
  end = ends.get(index) else return false
  (if end is some(own) { stops.has(own) and is_in_time(started, own) }) and every stop in stops {
    if started.at < stop and is_in_time(started, stop) {
      if end is some(own) and own > started.at {
        own <= stop or any i in 0..index { ends[i] == stop }
      } else {
        is_overtaken(copies, index, stop)
      }
    }
  }
}

// Whether each copy from `first` up to `end` can take the next of the stops from `next` on, and
// then none is left waiting.
spec fn are_served(copies: [Started], first: Int, end: Int, stops: [Int], next: Int) -> Bool {
  0 <= first
    and end <= copies.size
    and 0 <= next
    and next + (end - first) <= stops.size
    and every index in first..end {
      stop = stops[next + (index - first)]
      stop <= deadline(copies[index]) and is_overtaken(copies, index, stop) == (index + 1 < end)
    }
}

// Returns each copy's stop. That's the first one after its start that no earlier copy has, if it's
// in time and each copy that began before it is left with a stop too. Failing that, it's any that's
// left on the frame of its start.
pub fn share_out(copies: [Started], stops: [Int]) -> List<Int?> {
  spec is_sorted = is_ascending(stops) and are_in_turn(copies)
  claim result.size == copies.size
  claim if is_sorted {
    every index in 0..copies.size { has_fair_end(result, copies, stops, index) }
  }

  // A stop that comes after another copy has begun never leaves that copy without one.
  claim if is_sorted { robs_none(result, copies) }

  // A stop ends one copy at most.
  claim if is_sorted { are_apart(result) }

  var ends = List<Int?>()

  // The position of the first stop that's still free. Each before it has ended a copy, or came too
  // early for all those that are left.
  var unused_from = 0

  // The position of the first copy that hasn't been promised a stop. A copy only takes a late stop
  // if the copies that it overlaps are left with one each, so those are promised theirs with it.
  var served_until = 0
  for index, started in copies {
    invariant ends.size == index and 0 <= unused_from <= stops.size
    invariant if is_sorted and index < served_until {
      are_served(copies, index, served_until, stops, unused_from)
        and unused_from > 0
        and stops[unused_from - 1] > copies[index].at
    }

    invariant if is_sorted and served_until <= index < copies.size and unused_from > 0 {
      stops[unused_from - 1] <= copies[index].at
    }

    // Each stop so far that's after this copy's start has ended an earlier one.
    invariant if is_sorted and index < copies.size {
      every k in 0..unused_from {
        stops[k] <= copies[index].at or any i in 0..index { ends[i] == stops[k] }
      }
    }

    invariant every i in 0..index {
      if is_sorted and ends[i] is some(stop) { unused_from > 0 and stop <= stops[unused_from - 1] }
    }

    invariant if is_sorted {
      every i in 0..index { has_fair_end(ends, copies, stops, i) }
    }

    next = max(unused_from, stops.partition_point(stop => stop <= started.at))
    if index >= served_until { served_until = serve_in_turn(copies, index, stops, next) }

    if index < served_until {
      ends.push(stops[next])
      unused_from = next + 1
    } else {
      ends.push(
        if next > unused_from and stops[next - 1] == started.at { started.at } else { none }
      )
      unused_from = next
    }
  }

  ends
}

// Has each copy from `first` on take the next of the stops from `next` on, until none is left
// waiting for one. Returns the position after the last, or `first` if the stops run out or one is
// too late.
fn serve_in_turn(copies: [Started], first: Size, stops: [Int], next: Size) -> Int {
  proved require first < copies.size and next <= stops.size
  claim first <= result and are_served(copies, first, result, stops, next)
  claim if result == first and stops.get(next) is some(stop) {
    stop > deadline(copies[first]) or is_overtaken(copies, first, stop)
  }

  for index in first..copies.size {
    stop = stops.get(next + (index - first)) else break
    if stop > copies[index].latest_stop() { break }
    if not (copies.get(index + 1) is some(following) and following.at < stop) { return index + 1 }
  }

  first
}
