// What the schedulers intend to air.
import server/store
import ./frames { Frame, Length, Span }
import ./names { Name }

// In cents.
pub type Price = Int where 0 <= it <= 10_000_000_000

// What an advertiser bought: one airing, anywhere within `hours`. If it's given in place of a spot
// that is owed, `replaces` is that spot's id.
pub data Booking { advertiser: Name, hours: Span, replaces: Name? = none, price: Price? = none }
  where replaces is none or price is none

// An item with a booking is a spot, and any other is called a program. `content` is the name by
// which the machines know its video.
pub data Item {
  content: Name,
  start: Frame,
  length: Length,
  booking: Booking? = none,

  // The planned starts that had already passed when this spot was postponed. src/due.stet says what
  // follows from them.
  passed_starts: List<Frame> = [],
}

pub fn Item.end(self) -> Int { @start + @length }

// None for a program. Any item speaks for all that have its content, by `items_agree_on`.
pub fn Item.commercial_length(self) -> Length? {
  if @booking is none { none } else { @length }
}

pub fn Item.was_postponed_after_start(self) -> Bool { not @passed_starts.is_empty() }

pub data PlanIndexes {
  start: store.Index<Int>,
  program_start: store.Index<Int>,
  program_end: store.Index<Int>,
  advertiser_and_start: store.Index<(Text, Int)>,
  replaces: store.Index<Text>,

  // A content's name, and then the advertiser and the length that a spot gives it.
  content: store.Index<(Text, Text, Int)>,
}

pub PlanIndexes is store.Indexes<Text, Item> {
  fn add_keys(edit self, _id: Text, item: Item) {
    @start.add(item.start)
    @content.add(item.content_key())
    if item.booking?.replaces is some(original) { @replaces.add(original) }
    match item.booking {
      some(booking) => @advertiser_and_start.add((booking.advertiser, item.start))
      none => {
        @program_start.add(item.start)
        @program_end.add(item.end())
      }
    }
  }
}

fn Item.content_key(self) -> (Text, Text, Int) {
  booking = @booking else return (@content, "", 0)
  (@content, booking.advertiser, @length)
}

// The items, by the ids that the schedulers gave them.
pub type Plan = store.Table<Text, Item, store.InMemory, PlanIndexes>

// Both are programs, or else both are spots with the same advertiser and length.
spec fn are_alike(one: Item, other: Item) -> Bool {
  one.booking?.advertiser == other.booking?.advertiser
    and (one.booking is none or one.length == other.length)
}

pub spec fn is_agreed(plan: Plan, content: Str) -> Bool {
  every one_id: Text {
    every other_id: Text {
      if plan.row(one_id) is some(one)
          and one.content == content
          and plan.row(other_id) is some(other)
          and other.content == content {
        are_alike(one, other)
      }
    }
  }
}

// Any copy of a commercial can satisfy any of its spots. So if one item with this content is a
// spot, they all have to be, with the same advertiser and length.
pub fn items_agree_on(plan: Plan, content: Str) -> Bool {
  claim result == is_agreed(plan, content)

  least_with(plan, content).map(item => item.content_key())
    == greatest_with(plan, content).map(item => item.content_key())
}

// Whether `length` is that of each spot for `content`, and none if it's a program's.
pub spec fn is_length_of(plan: Plan, content: Str, length: Length?) -> Bool {
  every id: Text {
    if is_agreed(plan, content) and plan.row(id) is some(item) and item.content == content {
      if item.booking is none { length is none } else { length == item.length }
    }
  }
}

// Returns the length that the spots for `content` agree on, or none if it has no spots. It searches
// an index, so a caller that has one of the content's items should ask that instead.
pub fn commercial_length(plan: Plan, content: Str) -> Length? {
  claim is_length_of(plan, content, result)

  least_with(plan, content)?.commercial_length()
}

spec fn sorts_no_later(one: Item, other: Item) -> Bool {
  (a, b) = (one.content_key(), other.content_key())
  a.1 <= b.1 and (a.1 != b.1 or a.2 <= b.2)
}

// Returns the first item with this content, by advertiser and then length.
pub fn least_with(plan: Plan, content: Str) -> Item? {
  claim if result is some(least) {
    least.content == content and any id: Text { plan.row(id) == least }
  }

  claim every id: Text {
    if plan.row(id) is some(item) and item.content == content {
      result is some(least) and sorts_no_later(least, item)
    }
  }

  plan.all_by(it => it.content).under(content).limit(1).values().first()
}

fn greatest_with(plan: Plan, content: Str) -> Item? {
  claim if result is some(greatest) {
    greatest.content == content and any id: Text { plan.row(id) == greatest }
  }

  claim every id: Text {
    if plan.row(id) is some(item) and item.content == content {
      result is some(greatest) and sorts_no_later(item, greatest)
    }
  }

  plan.all_by(it => it.content).under(content).reversed().limit(1).values().first()
}

fn Item.is_same_but_for_start(self, other: Item) -> Bool {
  Item { ..other, start: @start, passed_starts: @passed_starts } == self
}

fn Item.without_price(self) -> Item {
  Item { ..self, booking: @booking.map(booking => Booking { ..booking, price: none }) }
}

// Returns what to save when `sent` is posted in place of this item. Its price has no bearing on
// whether it counts as postponed, so that changing one alters no outcome.
pub fn Item.changed_to(self, sent: Item, now: Frame, is_by_admin: Bool) -> Item {
  spec is_same = sent.content == @content
    and sent.length == @length
    and sent.booking?.advertiser == @booking?.advertiser
    and sent.booking?.hours == @booking?.hours
    and sent.booking?.replaces == @booking?.replaces
  spec is_postponed = is_same and @start <= now and @start < sent.start
  spec is_corrected = is_by_admin and not is_same
  claim result.was_postponed_after_start()
    == (sent.booking is not none
      and (is_postponed or (@was_postponed_after_start() and not is_corrected)))
  claim Item { ..result, passed_starts: sent.passed_starts } == sent

  // Changing only a spot's price keeps all that it's paired by.
  claim if sent.booking is not none and is_same and sent.start == @start {
    result.passed_starts == @passed_starts
  }

  is_only_moved = @without_price().is_same_but_for_start(sent.without_price())
  if sent.booking is none or (is_by_admin and not is_only_moved) {
    return Item { ..sent, passed_starts: [] }
  }

  var passed_starts = @passed_starts
  if is_only_moved and @start <= now and @start < sent.start { passed_starts.push_unique(@start) }
  Item { ..sent, passed_starts }
}

// Whether a change would alter or remove a purchase whose hours have begun, which could erase a
// debt. Moving its planned start doesn't.
pub fn Item.is_purchase_rewritten_by(self, changed: Item?, now: Frame) -> Bool {
  has_begun = @booking is some(booking) and booking.hours.from <= now
  has_begun and not (changed is some(item) and @is_same_but_for_start(item))
}

pub fn replacement_for(plan: Plan, id: Str) -> Text? {
  plan.all_with_key(it => it.replaces, id).keys().first()
}

spec fn replaces(plan: Plan, id: Str, original: Str) -> Bool {
  plan.row(id) is some(spot)
    and spot.booking is some(booking)
    and booking.replaces is some(named)
    and named == original
}

pub spec fn has_fair_replacement(plan: Plan, original: Str) -> Bool {
  every id: Text {
    if replaces(plan, id, original) {
      plan.row(id) is some(spot)
        and plan.row(original) is some(owed)
        and owed.booking is not none
        and spot.booking?.advertiser == owed.booking?.advertiser
        and spot.length >= owed.length
        and spot.start > owed.start
        and every other: Text { other == id or not replaces(plan, other, original) }
    }
  }
}

// Whether nothing claims to replace `id`, or else just one spot that can.
pub fn is_replaced_fairly(plan: Plan, id: Str) -> Bool {
  claim result == has_fair_replacement(plan, id)

  match plan.all_with_key(it => it.replaces, id).limit(2).values() {
    [] => true
    [replacement] => plan.get(id) is some(original) and replacement.can_replace(original)
    else => false
  }
}

// It has to start later, or spots could replace each other in a circle and hide a debt.
fn Item.can_replace(self, original: Item) -> Bool {
  original.booking is some(owed)
    and @booking?.advertiser == owed.advertiser
    and @length >= original.length
    and @start > original.start
}
