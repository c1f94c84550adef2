// Shares out a row of times among wants, each of which can use one from a range of them.
//
// Nearest pairs are made first, so that the want that's left out is the one that nothing came near.
// That alone could leave one out needlessly, so others then step aside where they can.
import sorted { SortedMap, SortedSet }
import ./frames { Frame, nearest_to }

// `first..end` are the positions of the times that it can use. Urgent wants are served first. A
// time is as near as it is to the nearest of its ideals.
pub data Want {
  ideal: Frame,
  other_ideals: List<Frame> = [],
  first: Size,
  end: Size,
  is_urgent: Bool = true,
}

type Matching {
  times: [Frame],
  wants: [Want],
  holders: List<Size?>,
  free: SortedMap<Size, ()>,  // A SortedSet has no claims for a proof to use.

  // The times that a search may still visit. One that fails has shown that those it visited can
  // never be freed, so they stay out.
  unvisited: SortedSet<Size>,
}
  claim @holders.size == @times.size and @free.is_valid()
  claim every time: Size {
    @free.has(time) == (time < @holders.size and @holders[time] is none)
  }

fn Matching.new(times: [Frame], wants: [Want]) -> Matching {
  var free = SortedMap<Size, ()>.new()
  for time in 0..times.size { _ = free.put(time, ()) }

  unvisited = SortedSet.of(positions(times.size))
  Matching { times, wants, holders: List.filled(times.size, none), free, unvisited }
}

// Whether every time that was held still is, and every holder still has one.
pub spec fn loses_nothing(before: [Size?], after: [Size?]) -> Bool {
  after.size == before.size and every time, holder in before {
    holder is none or (after[time] is not none and after.has(holder))
  }
}

// Whether the want holds a time, or else every time that it could use is taken.
pub spec fn is_settled(holders: [Size?], wants: [Want], want: Size) -> Bool {
  want < wants.size
    and (holders.has(some(want)) or every time, holder in holders {
      if wants[want].first <= time < wants[want].end { holder is not none }
    })
}

// Returns the want that holds each time, with as many served as possible. `times` has to be sorted.
pub fn assign(times: [Frame], wants: [Want]) -> List<Size?> {
  claim result.size == times.size
  claim every want in 0..wants.size { is_settled(result, wants, want) }

  var matching = Matching(times, wants)
  for is_urgent in [true, false] {
    matching.serve(positions(wants.size).filter(want => wants[want].is_urgent == is_urgent))
  }

  matching.holders
}

// Like `assign`, but nobody steps aside or goes first, so fewer may be served.
pub fn assign_nearest(times: [Frame], wants: [Want]) -> List<Size?> {
  var matching = Matching(times, wants)
  _ = matching.serve_nearest(positions(wants.size))
  matching.holders
}

pub fn positions(count: Size) -> List<Size> {
  claim result.size == count and every index in 0..count { result[index] == index }

  List.filled_by(count, index => Size(index))
}

fn Matching.serve(edit self, waiting: [Size]) {
  claim loses_nothing(old @holders, @holders)
  claim every want in waiting { is_settled(@holders, @wants, want) }

  unserved = @serve_nearest(waiting)
  for want in unserved { @make_room_for(want) }
}

fn Matching.distance(self, want: Size, time: Size) -> Int {
  Want { ideal, other_ideals, .. } = @wants[want]
  (@times[time] - nearest_to(@times[time], ideal, other_ideals)).abs()
}

fn Matching.nearest_free(self, want: Size) -> Size? {
  claim want < @wants.size
  claim if result is some(time) {
    time < @holders.size and @holders[time] is none
  } else {
    is_settled(@holders, @wants, want)
  }

  var nearest = @free_beside(want, @wants[want].ideal)
  for ideal in @wants[want].other_ideals {
    nearest = @nearer(want, @free_beside(want, ideal), nearest)
  }

  nearest
}

fn Matching.free_beside(self, want: Size, ideal: Frame) -> Size? {
  claim want < @wants.size
  claim if result is some(time) {
    time < @holders.size and @holders[time] is none
  } else {
    is_settled(@holders, @wants, want)
  }

  Want { first, end, .. } = @wants[want]
  middle = @times.partition_point(time => time < ideal)
  earlier = @free.iter().at_least(first).less_than(min(middle, end)).descending().first()?.key
  later = @free.iter().at_least(max(middle, first)).less_than(end).first()?.key
  @nearer(want, earlier, later)
}

// A tie goes to the second.
fn Matching.nearer(self, want: Size, first: Size?, second: Size?) -> Size? {
  (some(one), some(other)) = (first, second) else return first else second
  if @distance(want, one) < @distance(want, other) { one } else { other }
}

// Gives out free times, and returns the wants for which none was left. A want whose nearest time
// was just taken has to wait for those that are now much nearer to theirs. Each round at least
// doubles the distance, so there are few.
fn Matching.serve_nearest(edit self, take waiting: List<Size>) -> List<Size> {
  claim loses_nothing(old @holders, @holders)
  claim every want in old waiting { is_settled(@holders, @wants, want) }

  var unserved = List<Size>()
  loop {
    invariant every want in old waiting { waiting.has(want) or is_settled(@holders, @wants, want) }

    var queue = List<(Int, Size)>()
    for done, want in waiting {
      invariant every seen in waiting[..done] {
        is_settled(@holders, @wants, seen) or any queued in queue { queued.1 == seen }
      }

      match @nearest_free(want) {
        some(time) => queue.push((@distance(want, time), want))
        none => unserved.push(want)
      }
    }

    queue.sort()
    (least, _) = queue.first() else return unserved
    waiting = @serve_within(2 * least, queue)
  }
}

// Serves each want that still has a free time within `reach`, and returns the others.
fn Matching.serve_within(edit self, reach: Int, queue: [(Int, Size)]) -> List<Size> {
  claim loses_nothing(old @holders, @holders)
  claim every (_, want) in queue { result.has(want) or is_settled(@holders, @wants, want) }

  var waiting = List<Size>()
  for (_, want) in queue {
    if @nearest_free(want) is some(time) and @distance(want, time) <= reach {
      @give(time, want)
    } else {
      waiting.push(want)
    }
  }

  waiting
}

fn Matching.give(edit self, time: Size, want: Size) {
  proved require time < @holders.size and @holders[time] is none
  claim loses_nothing(old @holders, @holders) and @holders[time] == want

  _ = @free.remove(time)
  @holders[time] = want
}

// A want that a search has reached. If it finds another time, it gives its own to an earlier step.
data Step { want: Size, gives: Handover? = none }
data Handover { time: Size, to_step: Size }

spec fn are_held(steps: [Step], holders: [Size?]) -> Bool {
  every step in steps {
    if step.gives is some(handover) {
      handover.time < holders.size and holders[handover.time] is not none
    }
  }
}

// Searches breadth first for a chain of holders who can each move on to another time, the last of
// them to a free one. That's an augmenting path, so if there's none, the want can't be served.
fn Matching.make_room_for(edit self, want: Size) {
  claim loses_nothing(old @holders, @holders)

  var steps: List<Step> = [Step { want }], current = 0
  while current < steps.size {
    Want { first, end, .. } = @wants[steps[current].want]
    while @visit_one(first, end) is some(time) {
      holder = @holders[time] else panic("a want that could use a free time ends the search")
      steps.push(Step { want: holder, gives: Handover { time, to_step: current } })
      if @nearest_free(holder) is some(spare) { return @shift_along(steps, spare) }
    }

    current += 1
  }
}

fn Matching.visit_one(edit self, first: Size, end: Size) -> Size? {
  time: Size = try @unvisited.iter().at_least(first).less_than(end).first()
  _ = @unvisited.remove(time)
  time
}

// Ends a search whose last step can use the free time `spare`. The first step's want takes it, and
// then trades with each holder in the chain, so nobody is ever without a time.
fn Matching.shift_along(edit self, steps: [Step], spare: Size) {
  proved require spare < @holders.size and @holders[spare] is none and are_held(steps, @holders)
  claim loses_nothing(old @holders, @holders)

  @give(spare, steps[0].want)
  var step = steps[steps.size - 1], held = spare
  while step.gives is some(handover) {
    // `held` is the time that the first step's want has for now.
    invariant steps.has(step) and held < @holders.size and @holders[held] is not none

    @trade(held, handover.time)
    held = handover.time
    step = steps[handover.to_step]
  }

  for visited in steps.filter_map(reached => reached.gives) { _ = @unvisited.add(visited.time) }
}

fn Matching.trade(edit self, one: Size, other: Size) {
  proved require one < @holders.size and other < @holders.size
  proved require @holders[one] is not none and @holders[other] is not none
  claim loses_nothing(old @holders, @holders)

  @holders.swap(one, other)
}
