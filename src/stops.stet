// Works out which of one machine's stops of a content ends which of its copies.
import ./frames { last_frame }

// How many frames a copy's stop may come after its machine's next start. That's 5 seconds at the
// highest rate. A later stop belongs to some other copy.
pub const max_lag = 300

// When a copy was started, and when its machine next started anything.
pub data Started { at: Int, next_start: Int? }

pub fn Started.latest_stop(self) -> Int { (@next_start else last_frame) + max_lag }

pub spec fn is_ascending(frames: [Int]) -> Bool {
  every j in 0..frames.size {
    every i in 0..j { frames[i] < frames[j] }
  }
}

pub spec fn are_in_turn(copies: [Started]) -> Bool {
  every j in 0..copies.size {
    every i in 0..j { copies[i].at < copies[j].at }
  }
}

spec fn is_in_time(started: Started, stop: Int) -> Bool {
  started.at <= stop <= (started.next_start else last_frame) + 300
}

// Whether another copy began after the one at `index`, and before `stop`.
spec fn is_overtaken(copies: [Started], index: Int, stop: Int) -> Bool {
  copies.get(index + 1) is some(next) and next.at < stop
}

spec fn are_apart(ends: [Int?]) -> Bool {
  every j in 0..ends.size {
    every i in 0..j {
      if ends[i] is some(earlier) and ends[j] is some(later) { earlier < later }
    }
  }
}

// Whether the copy's end was reported in time, and each stop that it ran past ends an earlier copy.
// It has no later end only if another copy began before any stop that's in time.
spec fn has_fair_end(ends: [Int?], copies: [Started], stops: [Int], index: Int) -> Bool {
  started = copies.get(index) else return false
  end = ends.get(index) else return false
  (if end is some(own) { stops.has(own) and is_in_time(started, own) }) and every stop in stops {
    if started.at < stop and is_in_time(started, stop) {
      if end is some(own) and own > started.at {
        own <= stop or any i in 0..index { ends[i] == stop }
      } else {
        is_overtaken(copies, index, stop)
      }
    }
  }
}

// Returns each copy's stop. That's the first one after its start that no earlier copy has, if it's
// in time and each copy that began before it is left with a stop too. Failing that, it's any that's
// left on the frame of its start.
pub fn share_out(copies: [Started], stops: [Int]) -> List<Int?> {
  claim result.size == copies.size
  claim if is_ascending(stops) and are_in_turn(copies) {
    every index in 0..copies.size { has_fair_end(result, copies, stops, index) }
  }

  // A stop that comes after another copy has begun never leaves that copy without one.
  claim if is_ascending(stops) and are_in_turn(copies) {
    every j in 0..copies.size {
      every i in 0..j {
        if result[i] is some(stop) and copies[j].at < stop { result[j] is not none }
      }
    }
  }

  // A stop ends one copy at most.
  claim if is_ascending(stops) and are_in_turn(copies) { are_apart(result) }

  var ends = List<Int?>(), unused_from = 0, served_until = 0
  for index, started in copies {
    next = max(unused_from, stops.partition_point(stop => stop <= started.at))
    if index >= served_until {
      served_until = index + served_in_turn(copies[index..], stops[next..])
    }

    if index < served_until {
      ends.push(stops[next])
      unused_from = next + 1
    } else {
      ends.push(
        if next > unused_from and stops[next - 1] == started.at { started.at } else { none }
      )
      unused_from = next
    }
  }

  ends
}

// Returns how many copies have to take these stops in turn, before none is left waiting for one.
// It's 0 if the stops run out, or one is too late.
fn served_in_turn(copies: [Started], stops: [Int]) -> Int {
  for index, started in copies {
    stop = stops.get(index) else break
    if stop > started.latest_stop() { break }
    if not (copies.get(index + 1) is some(next) and next.at < stop) { return index + 1 }
  }

  0
}
