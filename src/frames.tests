import time

fn at(text: Str) -> Moment { time.parse(text) else panic("not a time") }

test "a frame's time leads back to that frame" (rate: FrameRate, millis: u32) {
  frame = rate.frame_at(at(each("1970-01-01T00:00:00Z", "9998-10-01T00:00:00Z")) + 1ms * millis)
  expect rate.frame_at(rate.time_of(frame)) == frame
}

test "a time goes to the nearest frame, and a tie to the later one" {
  frames = [19ms, 20ms, 59ms, 60ms].map(since => FrameRate.fps_25.frame_at(Moment.epoch() + since))
  expect frames == [0, 1, 1, 2]
}

test "29.97 is exactly 30,000 frames in 1,001 seconds" {
  rate = FrameRate.parse("29.97") else panic("not a rate")
  start = at("2027-03-01T09:00:00Z")
  expect rate.frame_at(start + 30_030ms) - rate.frame_at(start) == 900
  expect rate.frame_at(start + 1001s * 100_000) - rate.frame_at(start) == 3_000_000_000
}

test "the last time is on a frame" {
  rate = each(FrameRate.all)
  expect rate.time_of(rate.frame_at(last_time)) == last_time
}
