// Works out when an item is due, which is the time that pairing looks for its airing near.
//
// A program is due as planned. A spot is due as late as the program before it ended, and if it was
// postponed, it may also have aired for a start that it was postponed from.
import ./frames { Frame, FrameRate, nearest_to, Span }
import ./plan { Item, Plan }

// How far from its planned start, or outside its hours, an airing can still be taken for an item.
// An overrun delays spots for as long after the program's planned end.
const max_drift = 12h

// An overrun delays some starts and not others, so they needn't fall due in planned order.
pub data Start { planned: Frame, due: Frame }

// An item's start, and those that had passed when it was postponed.
pub data Due { start: Start, postponed_from: List<Start> }

// `delay_at` gives how many frames late a spot is expected, for the start that it was planned at.
pub fn Due.of(item: Item, delay_at: fn(Frame) -> Int) -> Due {
  Due {
    start: Start.of(item, item.start, delay_at),
    postponed_from: item.passed_starts.map(planned => Start.of(item, planned, delay_at)),
  }
}

fn Start.of(item: Item, planned: Frame, delay_at: fn(Frame) -> Int) -> Start {
  Start { planned, due: if item.booking is none { planned } else { planned + delay_at(planned) } }
}

pub fn Due.postponed_times(self) -> List<Frame> { @postponed_from.map(start => start.due) }

// Whether the item is due by `now`. A postponed spot stays due, and one whose hours are over can't
// wait for a later start, or it would be judged never to have run.
pub fn Due.has_come(self, item: Item, now: Frame) -> Bool {
  @start.due <= now
    or item.was_postponed_after_start()
    or (item.booking is some(booking) and booking.hours.until <= now)
}

// Returns the start that an airing which began at `frame` is taken to be for. If several fell due
// on that start's frame, it's the first that the spot was postponed from.
pub fn Due.start_nearest(self, frame: Frame) -> Start {
  nearest = nearest_to(frame, @start.due, @postponed_times())
  @postponed_from.first_where(start => start.due == nearest) else @start
}

// Returns the first and the last frame at which an airing may begin, and still be taken for the
// item.
pub fn Due.reach(self, item: Item, rate: FrameRate) -> (Int, Int) {
  var span = Span { from: @start.due, until: @start.due }
  for start in @postponed_from {
    span = span.joined(Span { from: start.due, until: start.due })
  }

  if item.booking is some(booking) { span = span.joined(booking.hours) }

  drift = rate.frames_in(max_drift)
  (span.from - drift, span.until + drift)
}

// The planned programs, arranged to find the one before a spot.
pub type Programs {
  plan: read Plan,

  // When they're planned to run, in order of time. Those that overlap share a span.
  spans: List<Span>,

  // `max_drift`, in frames.
  drift: Int,
}

pub fn Programs.new(plan: Plan, rate: FrameRate) -> Programs {
  var spans = List<Span>()
  for row in plan.all_by(it => it.program_start) {
    program = row.value()
    span = Span { from: program.start, until: program.end() }
    if spans.last() is some(latest) and span.from < latest.until {
      spans[spans.size - 1] = latest.joined(span)
    } else {
      spans.push(span)
    }
  }

  Programs { plan, spans, drift: rate.frames_in(max_drift) }
}

// Whose overrun delays a spot: whichever really ended last of the programs that are planned to end
// at this frame, or just the program with this id.
pub type ProgramBefore = any_ending_at(Frame) | only(Text, Item)

// Returns none if no overrun can delay a spot that's planned at `start`.
pub fn Programs.before(self, start: Frame) -> ProgramBefore? {
  begun = @spans.partition_point(span => span.from < start)
  planned_end = try @spans.get(begun - 1)?.until
  if planned_end <= start {
    return if @is_soon_after(planned_end, start) { :any_ending_at(planned_end) } else { none }
  }

  // In a program's own break, a spot is only delayed by a later program that should have ended.
  var earlier = @plan.all_by(it => it.program_start).before(start).reversed().limit(1).to_list()
  (id, program) = earlier.pop() else panic("a break is in a program that has begun")
  if @is_soon_after(program.end(), start) { :only(id, program) } else { none }
}

fn Programs.is_soon_after(self, planned_end: Int, start: Frame) -> Bool {
  0 <= start - planned_end <= @drift
}
