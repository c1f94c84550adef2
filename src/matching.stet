// Shares out a row of times among wants, each of which can use one from a range of them.
//
// Nearest pairs are made first, so that the want that's left out is the one that nothing came near.
// That alone could leave one out needlessly, so others then step aside where they can.
import sorted { SortedSet }
import ./frames { Frame, nearest_to }

// `first..end` are the positions of the times that it can use. Urgent wants are served first. A
// time is as near as it is to the nearest of its ideals.
pub data Want {
  ideal: Frame,
  other_ideals: List<Frame> = [],
  first: Size,
  end: Size,
  is_urgent: Bool = true,
}

type Matching {
  times: [Frame],
  wants: [Want],
  holders: List<Size?>,
  free: SortedSet<Size>,

  // The times that a search may still visit. One that fails has shown that those it visited can
  // never be freed, so they stay out.
  unvisited: SortedSet<Size>,
}

fn Matching.new(times: [Frame], wants: [Want]) -> Matching {
  all = SortedSet.of(positions(times.size))
  Matching { times, wants, holders: List.filled(times.size, none), free: all, unvisited: all }
}

// Returns the want that holds each time, with as many served as possible. `times` has to be sorted.
pub fn assign(times: [Frame], wants: [Want]) -> List<Size?> {
  var matching = Matching(times, wants)
  for is_urgent in [true, false] {
    waiting = positions(wants.size).filter(want => wants[want].is_urgent == is_urgent)
    for want in matching.serve_nearest(waiting) { matching.make_room_for(want) }
  }

  matching.holders
}

// Like `assign`, but nobody steps aside or goes first, so fewer may be served.
pub fn assign_nearest(times: [Frame], wants: [Want]) -> List<Size?> {
  var matching = Matching(times, wants)
  _ = matching.serve_nearest(positions(wants.size))
  matching.holders
}

pub fn positions(count: Size) -> List<Size> { List.filled_by(count, index => Size(index)) }

fn Matching.distance(self, want: Size, time: Size) -> Int {
  Want { ideal, other_ideals, .. } = @wants[want]
  (@times[time] - nearest_to(@times[time], ideal, other_ideals)).abs()
}

fn Matching.nearest_free(self, want: Size) -> Size? {
  var nearest = @free_beside(want, @wants[want].ideal)
  for ideal in @wants[want].other_ideals {
    nearest = @nearer(want, @free_beside(want, ideal), nearest)
  }

  nearest
}

fn Matching.free_beside(self, want: Size, ideal: Frame) -> Size? {
  Want { first, end, .. } = @wants[want]
  middle = @times.partition_point(time => time < ideal)
  earlier = @free.iter().at_least(first).less_than(min(middle, end)).descending().first()
  later = @free.iter().at_least(max(middle, first)).less_than(end).first()
  @nearer(want, earlier, later)
}

// A tie goes to the second.
fn Matching.nearer(self, want: Size, first: Size?, second: Size?) -> Size? {
  (some(one), some(other)) = (first, second) else return first else second
  if @distance(want, one) < @distance(want, other) { one } else { other }
}

// Gives out free times, and returns the wants for which none was left. A want whose nearest time
// was just taken has to wait for those that are now much nearer to theirs. Each round at least
// doubles the distance, so there are few.
fn Matching.serve_nearest(edit self, take waiting: List<Size>) -> List<Size> {
  var unserved = List<Size>()
  loop {
    var queue = List<(Int, Size)>()
    for want in replace(edit waiting, []) {
      match @nearest_free(want) {
        some(time) => queue.push((@distance(want, time), want))
        none => unserved.push(want)
      }
    }

    queue.sort()
    (least, _) = queue.first() else return unserved
    for (_, want) in queue {
      if @nearest_free(want) is some(time) and @distance(want, time) <= 2 * least {
        _ = @free.remove(time)
        @holders[time] = want
      } else {
        waiting.push(want)
      }
    }
  }
}

// A want that a search has reached. If it finds another time, it gives its own to an earlier step.
data Step { want: Size, gives: Handover? = none }
data Handover { time: Size, to_step: Size }

// Searches breadth first for a chain of holders who can each move on to another time, the last of
// them to a free one. That's an augmenting path, so if there's none, the want can't be served.
fn Matching.make_room_for(edit self, want: Size) {
  var steps: List<Step> = [Step { want }], current = 0
  while current < steps.size {
    Want { first, end, .. } = @wants[steps[current].want]
    while @visit_one(first, end) is some(time) {
      holder = @holders[time] else panic("a want that could use a free time ends the search")
      steps.push(Step { want: holder, gives: Handover { time, to_step: current } })
      if @nearest_free(holder) is some(spare) { return @shift_along(steps, spare) }
    }

    current += 1
  }
}

fn Matching.visit_one(edit self, first: Size, end: Size) -> Size? {
  time: Size = try @unvisited.iter().at_least(first).less_than(end).first()
  _ = @unvisited.remove(time)
  time
}

// Ends a search whose last step can use the free time `spare`.
fn Matching.shift_along(edit self, steps: [Step], spare: Size) {
  var step = steps[steps.size - 1]
  _ = @free.remove(spare)
  @holders[spare] = step.want
  while step.gives is some(handover) {
    step = steps[handover.to_step]
    @holders[handover.time] = step.want
  }

  for visited in steps.filter_map(reached => reached.gives) { _ = @unvisited.add(visited.time) }
}
