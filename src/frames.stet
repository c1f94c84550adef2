// Time as a count of whole video frames.

// A frame's number, counted from the start of 1970 in UTC. The range goes well past the year 9999.
pub type Frame = Int where 0 <= it <= last_frame

pub const last_frame = 1 << 48

// How many frames something lasts. The limit is a week at the highest rate.
pub type Length = Int where 1 <= it <= 7 * 24 * 3600 * 60

// A time that has a frame.
pub type Time = Moment where Moment.epoch() <= it <= last_time, "must be from 1970 to 9999"

// The last time in the year 9999 at which a frame begins at every rate. So a Time is still one when
// it's rounded to a frame.
const last_time = Moment.from_seconds(253_402_300_151)

// The frames from `from` up to, but not including, `until`.
pub data Span { from: Frame, until: Frame }

pub fn Span.has(self, frame: Int) -> Bool { @from <= frame < @until }

pub fn Span.size(self) -> Int { @until - @from }

pub fn Span.covers(self, other: Span) -> Bool { @from <= other.from and other.until <= @until }

// The shortest span that covers both.
pub fn Span.joined(self, other: Span) -> Span {
  Span { from: min(@from, other.from), until: max(@until, other.until) }
}

// The frames that are in both. If there are none, its size is 0 or less.
pub fn Span.shared_with(self, other: Span) -> Span {
  Span { from: max(@from, other.from), until: min(@until, other.until) }
}

// Returns whichever of `first` and `others` is nearest to `frame`.
pub fn nearest_to(frame: Frame, first: Frame, others: [Frame]) -> Frame {
  var nearest = first
  for other in others {
    if (other - frame).abs() < (nearest - frame).abs() { nearest = other }
  }

  nearest
}

// Each rate is exactly `frames` in `millis`.
pub table FrameRate | label: Str | frames: u8 | millis: u16 {
  fps_23_976        | "23.976"   | 24         | 1001
  fps_24            | "24"       | 24         | 1000
  fps_25            | "25"       | 25         | 1000
  fps_29_97         | "29.97"    | 30         | 1001
  fps_30            | "30"       | 30         | 1000
  fps_50            | "50"       | 50         | 1000
  fps_59_94         | "59.94"    | 60         | 1001
  fps_60            | "60"       | 60         | 1000
}

pub fn FrameRate.parse(label: Str) -> FrameRate? {
  FrameRate.all.first_where(rate => rate.label == label)
}

// Returns the frame that begins nearest to `time`. Rounding down would be a frame early whenever a
// machine cut a frame's time short to whole milliseconds.
pub fn FrameRate.frame_at(self, time: Moment) -> Frame { @frames_in(time - Moment.epoch()) }

pub fn FrameRate.frames_in(self, duration: Duration) -> Int {
  duration.micros().mul_div(@frames, Int(@millis) * 1000, :half_up)
    else panic("there are fewer frames than microseconds")
}

// Returns when `frame` begins, to the nearest millisecond.
pub fn FrameRate.time_of(self, frame: Frame) -> Moment {
  Moment.from_ms(frame.mul_div(@millis, @frames, :half_up) else panic("a frame's time fits"))
}
