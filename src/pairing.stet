// Pairs all the planned items of one content with all of its airings.
import ./airings { Airing, follow_each_other, is_unbroken }
import ./delivery
import ./due { Due, Start }
import ./frames { Frame, FrameRate, Length, Span }
import ./matching { loses_nothing, positions, Want }
import ./plan { Item }

// An airing this near to an item's planned start wasn't displaced by an overrun. With a wide
// margin, a delayed copy would often fall on a later item's time by chance.
const on_time_margin = 5s

// A program that comes back after longer than this is taken for a rerun.
const max_break = 20m

type Pairing {
  items: [Item],
  due: [Due],
  airings: [Airing],
  rate: FrameRate,
  now: Frame,

  // The item that each airing is paired with, so an airing has no room for a second.
  holders: List<Size?>,
}

spec fn are_reconstructed(airings: [Airing]) -> Bool {
  follow_each_other(airings) and every airing in airings { is_unbroken(airing) }
}

spec fn would_be_whole(spot: Item, length: Length, airing: Airing) -> Bool {
  spot.booking is some(booking) and delivery.deserves(:whole, booking.hours, length, airing, 0)
}

// Whether each spot holds an airing, or else all those that would make it whole are held.
spec fn wastes_none(holders: [Size?], items: [Item], airings: [Airing], length: Length) -> Bool {
  holders.size == airings.size and every item, spot in items {
    holders.has(some(item)) or every airing in 0..airings.size {
      if would_be_whole(spot, length, airings[airing]) { holders[airing] is not none }
    }
  }
}

// Returns the position of each item's airing. `due` has an entry for each item, and the airings
// have to be in order of time. `length` is none unless the content is a commercial.
pub fn pair(
  items: [Item],
  due: [Due],
  airings: [Airing],
  length: Length?,
  rate: FrameRate,
  now: Frame,
) -> List<Size?> {
  claim result.size == items.size

  // One airing satisfies at most one booked spot.
  claim every j in 0..result.size {
    every i in 0..j { result[i] is none or result[i] != result[j] }
  }

  // No spot is left missed or pending while a complete airing within its hours goes to nobody.
  claim if are_reconstructed(airings) and length is some(frames) {
    every item, spot in items {
      every airing in 0..airings.size {
        if result[item] is none and would_be_whole(spot, frames, airings[airing]) {
          result.has(some(airing))
        }
      }
    }
  }

  var pairing = Pairing { items, due, airings, rate, now, holders: List.filled(airings.size, none) }
  var candidates = positions(airings.size)
  if length is some(frames) {
    candidates.retain(airing => has_any_frame(airings[airing], frames))
    candidates.retain(airing => not is_under_way(airings[airing], frames, now))
    pairing.pair_whole_airings(frames)
  }

  pairing.pair_leftovers(candidates)
  pairing.restore_planned_order()
  by_item(pairing.holders, items.size)
}

// A machine may come on the air after its copy has reached the end, but before it has stopped.
fn has_any_frame(airing: Airing, length: Length) -> Bool {
  airing.pieces.any(piece => piece.offset() < length)
}

// A commercial that's still playing isn't clipped.
fn is_under_way(airing: Airing, length: Length, now: Frame) -> Bool {
  last = airing.last_piece()
  not last.play.has_stop and now <= last.span.until and now <= last.play.span.from + length
}

fn Pairing.is_due(self, item: Size) -> Bool { @due[item].has_come(@items[item], @now) }

// What the item wants of a row of airings, if it can use those at `first..end`.
fn Pairing.want_of(self, item: Size, first: Size, end: Size) -> Want {
  Want {
    ideal: @due[item].start.due,
    other_ideals: @due[item].postponed_times(),
    first,
    end,
    is_urgent: @is_due(item),
  }
}

// Gives as many spots as possible a complete airing within their hours. Those that are due go
// first, since the others will have airings of their own.
fn Pairing.pair_whole_airings(edit self, length: Length) {
  proved require @holders.size == @airings.size
  claim if are_reconstructed(@airings) { wastes_none(@holders, @items, @airings, length) }

  complete = complete_airings(@airings, length)
  wants = positions(@items.size).map(item => {
    hours = @items[item].booking?.hours else panic("every item of a commercial is a spot")
    @want_of(
      item,
      first: complete.partition_point(((_, span)) => span.from < hours.from),
      end: complete.partition_point(((_, span)) => span.until <= hours.until),
    )
  })

  prove if are_reconstructed(@airings) {
    every item, spot in @items {
      every index in 0..complete.size {
        if spot.booking is some(booking) and booking.hours.covers(complete[index].1) {
          wants[item].first <= index < wants[item].end
        }
      }
    }
  }

  assigned = matching.assign(complete.map(((_, span)) => span.from), wants)
  for index, holder in assigned {
    invariant every i in 0..index { @holders[complete[i].0] == assigned[i] }

    @holders[complete[index].0] = holder
  }
}

// Returns the position of each airing that showed the commercial in full, and when it did.
fn complete_airings(airings: [Airing], length: Length) -> List<(Size, Span)> {
  claim every (airing, _) in result { airing < airings.size }
  claim if are_reconstructed(airings) {
    every j in 0..result.size {
      every i in 0..j {
        result[i].0 < result[j].0
          and result[i].1.from <= result[j].1.from
          and result[i].1.until <= result[j].1.until
      }
    }
  }

  claim if are_reconstructed(airings) {
    every spot: Item {
      every airing in 0..airings.size {
        if would_be_whole(spot, length, airings[airing]) {
          spot.booking is some(booking)
            and any found in result { found.0 == airing and booking.hours.covers(found.1) }
        }
      }
    }
  }

  positions(airings.size).filter_map(airing => {
    (airing, try delivery.complete_span(airings[airing], length))
  })
}

// Pairs what's left: programs, and spots that were clipped or ran outside their hours. An item
// that isn't due waits for its own airing.
fn Pairing.pair_leftovers(edit self, candidates: [Size]) {
  claim loses_nothing(old @holders, @holders)

  paired = Set.of(@holders.filter_map(holder => holder))
  waiting = positions(@items.size).filter(item => not paired.has(item) and @is_due(item))
  spare = candidates.filter(airing => @holders[airing] is none)
  starts = spare.map(airing => @airings[airing].span().from)

  wants = waiting.map(item => {
    (earliest, latest) = @due[item].reach(@items[item], @rate)
    @want_of(
      item,
      first: starts.partition_point(start => start < earliest),
      end: starts.partition_point(start => start <= latest),
    )
  })

  // Pairing as many as possible would shift items along, from one that was dropped to an unplanned
  // airing any number of days away.
  for index, holder in matching.assign_nearest(starts, wants) {
    invariant every airing, held in old @holders { held is none or @holders[airing] == held }

    @holders[spare[index]] = holder.map(want => waiting[want])
  }
}

// A long overrun leaves each copy nearest to a later item than its own. Items with the same hours
// can trade airings without changing any total, so they're dealt again in their planned order.
// Those that aired on time only trade with each other, in the order that keeps them on time.
fn Pairing.restore_planned_order(edit self) {
  claim loses_nothing(old @holders, @holders)

  for (_, is_on_time), group in @trading_groups() {
    reordered = group.sorted_by(airing => {
      Start { planned, due } = @start_for(airing)
      (if is_on_time { due } else { planned }, planned)
    })

    deal_again(edit @holders, group, reordered)
  }
}

// Returns the airings that are held, by their items' hours and whether they were on time.
fn Pairing.trading_groups(self) -> Map<(Span?, Bool), List<Size>> {
  claim every _, group in result {
    is_ascending(group)
      and every airing in group { airing < @holders.size and @holders[airing] is not none }
  }

  margin = @rate.frames_in(on_time_margin)
  var groups = Map<(Span?, Bool), List<Size>>()
  for airing, holder in @holders {
    invariant every _, group in groups {
      is_ascending(group) and every seen in group { seen < airing and @holders[seen] is not none }
    }

    item = holder else continue
    is_on_time = (@airings[airing].span().from - @start_for(airing).due).abs() <= margin
    groups.get_or_insert((@items[item].booking?.hours, is_on_time), []).push(airing)
  }

  groups
}

spec fn is_ascending(group: [Size]) -> Bool {
  every j in 0..group.size {
    every i in 0..j { group[i] < group[j] }
  }
}

// Gives each airing in `group` the holder of the one at the same place in `reordered`.
fn deal_again(edit holders: List<Size?>, group: [Size], reordered: [Size]) {
  proved require is_ascending(group) and is_permutation(group, reordered)
  proved require every airing in group { airing < holders.size and holders[airing] is not none }
  claim loses_nothing(old holders, holders)

  dealt = reordered.map(airing => holders[airing])
  for index, airing in group {
    invariant every other in 0..holders.size {
      group.has(other) or holders[other] == (old holders)[other]
    }

    holders[airing] = dealt[index]
  }
}

fn Pairing.start_for(self, airing: Size) -> Start {
  item = @holders[airing] else panic("only airings that are held are dealt again")
  @due[item].start_nearest(@airings[airing].span().from)
}

fn by_item(holders: [Size?], item_count: Size) -> List<Size?> {
  claim result.size == item_count
  claim every item, paired in result {
    if paired is some(airing) { airing < holders.size and holders[airing] == item }
  }

  claim every airing, holder in holders {
    if holder is some(item) { item < item_count and result[item] == airing }
  }

  var airing_of: List<Size?> = List.filled(item_count, none)
  for airing, holder in holders {
    item = holder else continue
    if airing_of[item] is not none { panic("an item holds at most one airing") }
    airing_of[item] = airing
  }

  airing_of
}

// Returns the position of each airing's item, given what `pair` returned. A program also gets the
// unpaired airings in which it resumed.
pub fn owners(
  items: [Item],
  airings: [Airing],
  airing_of: [Size?],
  rate: FrameRate,
) -> List<Size?> {
  claim result.size == airings.size

  // No airing that was paired goes to nobody, or is taken as another item's part.
  claim every paired in airing_of {
    if paired is some(airing) {
      result.get(airing) is some(some(item)) and airing_of.get(item) == some(airing)
    }
  }

  // A commercial has no parts.
  claim every airing, owner in result {
    if owner is some(item) {
      airing_of.get(item) == some(airing) or (item < items.size and items[item].booking is none)
    }
  }

  var owner_of: List<Size?> = List.filled(airings.size, none)
  for item, paired in airing_of {
    if paired is some(airing) { owner_of[airing] = item }
  }

  longest_break = rate.frames_in(max_break)
  for next in 1..airings.size {
    item = owner_of[next - 1] else continue
    is_soon = airings[next].span().from - airings[next - 1].span().until <= longest_break
    if items[item].booking is none and owner_of[next] is none and is_soon { owner_of[next] = item }
  }

  owner_of
}
