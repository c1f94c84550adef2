// Times in these tests are in minutes, and the commercial lasts one.
import ./airings { Piece, Play }
import ./plan { Booking }

const minute = 1500

fn spot(start: Int, from: Int = 0, until: Int = 240) -> Item {
  booking = Booking {
    advertiser: "acme",
    hours: Span { from: from * minute, until: until * minute },
  }

  Item { content: "ad", start: start * minute, length: minute, booking }
}

fn ran(start: Int, frames: Int = minute, has_stop: Bool = true) -> Airing {
  span = Span { from: start * minute, until: start * minute + frames }
  Airing { pieces: [Piece { play: Play { machine: "main", span, has_stop }, span }] }
}

fn pair_with_no_overrun(items: [Item], aired: [Airing], now: Int = 9999) -> List<Size?> {
  length: Length? = if items.any(item => item.booking is not none) { minute } else { none }
  pair(items, items.map(item => Due.of(item, _ => 0)), aired, length, :fps_25, now * minute)
}

// Each spot's outcome, and when it aired.
fn outcomes(spots: [Item], aired: [Airing], now: Int = 9999) -> List<Text> {
  paired = pair_with_no_overrun(spots, aired, now)
  positions(spots.size).map(index => {
    airing = paired[index].map(position => copy aired[position])
    hours = spots[index].booking?.hours else panic("not a spot")
    outcome = delivery.judge(hours, minute, airing, now * minute)
    if airing is some(found) { "{outcome.name} {found.span().from / minute}" } else { outcome.name }
  })
}

test "one airing satisfies one of two spots, and a second copy satisfies nothing more" {
  expect outcomes([spot(60), spot(120)], [ran(121)]) == ["missed", "whole 121"]
  expect outcomes([spot(60)], [ran(30), ran(60), ran(61)]) == ["whole 60"]
}

test "copies that an overrun delayed keep their order" {
  expect outcomes([spot(200), spot(210), spot(220)], [ran(222), ran(232, 9), ran(242)])
    == ["whole 222", "clipped 232", "moved 242"]
}

test "spots that ran on time aren't blamed for one that ran late" {
  expect outcomes([spot(60), spot(120), spot(180)], [ran(120), ran(180), ran(300)])
    == ["moved 300", "whole 120", "whole 180"]
}

test "a complete rerun makes up for a clipped airing, if it's within the hours" {
  expect outcomes([spot(60)], [ran(60, 9), ran(200)]) == ["whole 200"]
  expect outcomes([spot(60)], [ran(60, 9), ran(300)]) == ["clipped 60"]
}

test "a spot with wide hours makes way for one with narrow hours" {
  expect outcomes([spot(50), spot(10, until: 60)], [ran(50), ran(90)]) == ["whole 90", "whole 50"]
}

test "an airing more than twelve hours away isn't taken for the spot" {
  expect outcomes([spot(60)], [ran(960)]) == ["moved 960"]
  expect outcomes([spot(60)], [ran(961)]) == ["missed"]
  expect outcomes([spot(2000)], [ran(2000)]) == ["moved 2000"]
}

test "nor is one more than twelve hours early" {
  later = spot(1060, from: 1000, until: 1240)
  expect outcomes([later], [ran(280)]) == ["moved 280"]
  expect outcomes([later], [ran(279)]) == ["missed"]
}

test "a spot keeps its airing if that's within five seconds of when it was due" {
  aired = [ran(120), ran(180)]
  (on_time, late) =
    (Item { ..spot(0), start: 120 * minute - 125 }, Item { ..spot(0), start: 120 * minute - 126 })
  expect outcomes([spot(60), on_time], aired) == ["whole 180", "whole 120"]
  expect outcomes([spot(60), late], aired) == ["whole 120", "whole 180"]
}

test "a spot that's due after a later one still airs first, unless they air when they're due" {
  first = each(spot(60), Item { ..spot(200), passed_starts: [60 * minute] })
  due = [Due.of(first, _ => 25 * minute), Due.of(spot(70), _ => 0)]
  for (starts, order) in [
    ([86, 95], [0, 1]),
    ([71, 86], [0, 1]),
    ([70, 86], [1, 0]),
    ([70, 85], [1, 0]),
  ] {
    paired =
      pair([first, spot(70)], due, starts.map(start => ran(start)), minute, :fps_25, 9999 * minute)
    expect paired == order.map(airing => Size.of(airing))
  }
}

test "a spot is due from the frame of its start" {
  spots = [spot(10), spot(100, until: 241)]
  expect outcomes(spots, [ran(98)], now: 99) == ["whole 98", "pending"]
  expect outcomes(spots, [ran(98)], now: 100) == ["pending", "whole 98"]
}

test "a spot that isn't due yet takes no airing from one that is, nor its leftovers" {
  expect outcomes([spot(60), spot(120)], [ran(60, 9), ran(115)], now: 118)
    == ["whole 115", "pending"]
}

test "a postponed spot is near to an airing at any of its starts" {
  postponed = Item { ..spot(180), passed_starts: [60 * minute, 120 * minute] }
  start = each(60, 120, 180)
  (frames, outcome) = each((9, "clipped"), (minute, "whole"))
  expect outcomes([spot(start + 10), postponed], [ran(start, frames)])
    == ["missed", "{outcome} {start}"]
}

test "a spot is pending while it plays, and clipped if no stop follows" {
  expect outcomes([spot(60)], [ran(60, minute, has_stop: false)], now: 61) == ["pending"]
  expect outcomes([spot(60)], [ran(60, 2 * minute, has_stop: false)], now: 62) == ["clipped 60"]
}

test "a spot that was switched away from is clipped, though its machine is still playing" {
  cut_off = ran(60, 9, has_stop: false)
  expect outcomes([spot(60)], [cut_off], now: 61) == ["clipped 60"]
}

test "ties, and empty or unsorted plans" {
  expect outcomes([], [ran(60)]) == []
  expect outcomes([spot(60), spot(60)], [ran(60)]) == ["whole 60", "missed"]
  expect outcomes([spot(90), spot(60)], [ran(100), ran(130)]) == ["whole 130", "whole 100"]
}

type Minute = Int where 0 <= it <= 12

// The most of these hours that can each have a minute's airing of their own, by trying every way.
fn most_whole(hours: [(Int, Int)], starts: [Int]) -> Int {
  (from, until) = hours.first() else return 0
  var most = most_whole(hours[1..], starts)
  for start in starts.filter(one => from <= one and one + 1 <= until) {
    most = max(most, 1 + most_whole(hours[1..], starts.filter(other => other != start)))
  }

  most
}

test "no other pairing leaves fewer spots owed" (
  booked: [(Minute, Minute, Minute); 5],
  played: [(Minute, Bool); 6],
  now: Minute,
) {
  var runs = played.sorted()
  runs.dedup_by(run => run.0)
  aired =
    runs.map(((start, is_clipped)) => ran(start, if is_clipped { minute - 1 } else { minute }))
  spots = booked.map(((start, from, width)) => spot(start, from, from + width + 1))

  hours = booked.map(((_, from, width)) => (Int(from), from + width + 1))
  most = most_whole(hours, runs.filter(run => not run.1).map(run => Int(run.0)))
  expect outcomes(spots, aired, each(Int(now), 9999)).count(outcome => outcome.starts_with("whole"))
    == most
}

fn program(start: Int) -> Item { Item { ..spot(start), booking: none } }

test "a dropped bulletin isn't made up for by an extra one days later" {
  hours = List.filled_by(48, hour => hour * 60)
  aired = hours[1..].map(start => ran(start)) + [ran(47 * 60 + 30)]
  paired = pair_with_no_overrun(hours.map(start => program(start)), aired)
  expect paired == List.filled_by(48, hour => Size.of(hour - 1))
}

// Four days, in steps of six hours.
type QuarterDay = Int where 0 <= it < 16

test "a program or a clipped spot that ran on time keeps its airing, whatever else ran" (
  planned: Set<QuarterDay>,
  played: Set<QuarterDay>,
  are_spots: Bool,
) {
  items = planned.keys().map(step => {
    start = step * 360
    if are_spots { spot(start, start, start + 60) } else { program(start) }
  })

  aired = played.keys().sorted().map(step => ran(step * 360, minute - 1))
  for index, airing in pair_with_no_overrun(items, aired) {
    on_time = aired.find_where(one => one.span().from == items[index].start) else continue
    expect airing == on_time
  }
}

test "no spot is missed while an airing near it goes to nobody" (
  booked: [(Minute, Minute, Minute); 4],
  played: [(Minute, Bool); 3],
  now: Minute,
) {
  var runs = played.filter(run => run.0 < now).sorted()
  runs.dedup_by(run => run.0)
  aired = runs.map(((start, is_clipped)) => ran(start, if is_clipped { 9 } else { minute }))
  spots = booked.map(((start, from, width)) => spot(start, from, from + width + 1))

  found = outcomes(spots, aired, now)
  if found.has("missed") {
    expect found.count(outcome => outcome != "missed" and outcome != "pending") == aired.size
  }
}
