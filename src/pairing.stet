// Pairs all the planned items of one content with all of its airings.
import ./airings { Airing }
import ./delivery
import ./frames { Frame, FrameRate, Length, nearest_to, Span }
import ./matching { positions, Want }
import ./plan { Item }

// How far from its planned start, or outside its hours, an airing can still be taken for an item.
pub const max_drift = 12h

// An airing this near to an item's planned start wasn't displaced by an overrun. With a wide
// margin, a delayed copy would often fall on a later item's time by chance.
const on_time_margin = 5s

// A program that comes back after longer than this is taken for a rerun.
const max_break = 20m

// `holders` has the item that each airing is paired with, so an airing has no room for a second.
type Pairing { items: [Item], airings: [Airing], rate: FrameRate, now: Frame, holders: List<Size?> }

// Returns the position of each item's airing. The airings have to be in order of time, and each
// item's starts should already allow for any overrun that's known.
pub fn pair(items: [Item], airings: [Airing], rate: FrameRate, now: Frame) -> List<Size?> {
  claim result.size == items.size

  // One airing satisfies at most one booked spot.
  claim every j in 0..result.size {
    every i in 0..j { result[i] is none or result[i] != result[j] }
  }

  var pairing = Pairing { items, airings, rate, now, holders: List.filled(airings.size, none) }
  var candidates = positions(airings.size)
  if commercial_length(items) is some(length) {
    candidates.retain(airing => has_any_frame(airings[airing], length))
    candidates.retain(airing => not is_under_way(airings[airing], length, now))
    pairing.pair_whole_airings(length)
  }

  pairing.pair_leftovers(candidates)
  pairing.restore_planned_order()
  by_item(pairing.holders, items.size)
}

// The plan refuses items that disagree about a commercial, so the first speaks for all.
pub fn commercial_length(items: [Item]) -> Length? {
  first = try items.first()
  if first.booking is none { none } else { first.length }
}

// A machine may come on the air after its copy has reached the end, but before it has stopped.
fn has_any_frame(airing: Airing, length: Length) -> Bool {
  airing.pieces.any(piece => piece.offset() < length)
}

// A commercial that's still playing isn't clipped.
fn is_under_way(airing: Airing, length: Length, now: Frame) -> Bool {
  last = airing.pieces[airing.pieces.size - 1]
  not last.play.has_stop and now <= last.span.until and now <= last.play.span.from + length
}

// A spot whose hours are over can't wait for a later start, or it would be judged never to have
// run.
fn is_due(item: Item, now: Frame) -> Bool {
  item.start <= now
    or item.is_overdue()
    or (item.booking is some(booking) and booking.hours.until <= now)
}

// Gives as many spots as possible a complete airing within their hours. Those that are due go
// first, since the others will have airings of their own.
fn Pairing.pair_whole_airings(edit self, length: Length) {
  complete = positions(@airings.size).filter_map(airing => {
    (airing, try delivery.complete_span(@airings[airing], length))
  })

  wants = @items.map(item => {
    hours = item.booking?.hours else panic("every item of a commercial is a spot")
    Want {
      ideal: item.start,
      other_ideals: item.passed_starts,
      first: complete.partition_point(((_, span)) => span.from < hours.from),
      end: complete.partition_point(((_, span)) => span.until <= hours.until),
      is_urgent: is_due(item, @now),
    }
  })

  for index, holder in matching.assign(complete.map(((_, span)) => span.from), wants) {
    @holders[complete[index].0] = holder
  }
}

// Pairs what's left: programs, and spots that were clipped or ran outside their hours. An item
// that isn't due waits for its own airing.
fn Pairing.pair_leftovers(edit self, candidates: [Size]) {
  paired = Set.of(@holders.filter_map(holder => holder))
  waiting =
    positions(@items.size).filter(item => not paired.has(item) and is_due(@items[item], @now))
  spare = candidates.filter(airing => @holders[airing] is none)
  starts = spare.map(airing => @airings[airing].span().from)

  drift = @rate.frames_in(max_drift)
  wants = waiting.map(item => {
    expected = expected_span(@items[item])
    Want {
      ideal: @items[item].start,
      other_ideals: @items[item].passed_starts,
      first: starts.partition_point(start => start < expected.from - drift),
      end: starts.partition_point(start => start <= expected.until + drift),
    }
  })

  // Pairing as many as possible would shift items along, from one that was dropped to an unplanned
  // airing any number of days away.
  for index, holder in matching.assign_nearest(starts, wants) {
    @holders[spare[index]] = holder.map(want => waiting[want])
  }
}

fn expected_span(item: Item) -> Span {
  var planned = Span { from: item.start, until: item.start }
  for start in item.passed_starts { planned = planned.joined(Span { from: start, until: start }) }
  planned.joined(item.booking?.hours else planned)
}

// A long overrun leaves each copy nearest to a later item than its own. Items with the same hours
// can trade airings without changing any total, so they're dealt again in their planned order.
// Those that aired on time only trade with each other.
fn Pairing.restore_planned_order(edit self) {
  margin = @rate.frames_in(on_time_margin)
  pairs = positions(@airings.size).filter_map(airing => (try @holders[airing], airing))
  groups = pairs.group_by(((item, airing)) => {
    is_on_time = (@airings[airing].span().from - @start_for(item, airing)).abs() <= margin
    (@items[item].booking?.hours, is_on_time)
  })

  for _, group in groups {
    in_planned_order = group.sorted_by(((item, airing)) => @start_for(item, airing))
    for index, (_, airing) in group { @holders[airing] = in_planned_order[index].0 }
  }
}

// A postponed spot may have aired for one of its earlier starts.
fn Pairing.start_for(self, item: Size, airing: Size) -> Frame {
  nearest_to(@airings[airing].span().from, @items[item].start, @items[item].passed_starts)
}

fn by_item(holders: [Size?], item_count: Size) -> List<Size?> {
  claim result.size == item_count
  claim every item, paired in result {
    if paired is some(airing) { airing < holders.size and holders[airing] == item }
  }

  var airing_of: List<Size?> = List.filled(item_count, none)
  for airing, holder in holders {
    if holder is some(item) { airing_of[item] = airing }
  }

  airing_of
}

// Returns the position of each airing's item, given what `pair` returned. A program also gets the
// unpaired airings in which it resumed.
pub fn owners(
  items: [Item],
  airings: [Airing],
  airing_of: [Size?],
  rate: FrameRate,
) -> List<Size?> {
  claim result.size == airings.size

  // A commercial has no parts.
  claim every airing, owner in result {
    if owner is some(item) {
      airing_of.get(item) == some(airing) or (item < items.size and items[item].booking is none)
    }
  }

  var owner_of: List<Size?> = List.filled(airings.size, none)
  for item, paired in airing_of {
    if paired is some(airing) { owner_of[airing] = item }
  }

  longest_break = rate.frames_in(max_break)
  for next in 1..airings.size {
    item = owner_of[next - 1] else continue
    is_soon = airings[next].span().from - airings[next - 1].span().until <= longest_break
    if items[item].booking is none and owner_of[next] is none and is_soon { owner_of[next] = item }
  }

  owner_of
}
