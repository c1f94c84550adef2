// What the schedulers intend to air.
import server/store
import ./frames { Frame, Length, Span }
import ./names { Name }

// What an advertiser bought: one airing, anywhere within `hours`. If it's given in place of a spot
// that is owed, `replaces` is that spot's id.
pub data Booking { advertiser: Name, hours: Span, replaces: Name? = none }

// An item with a booking is a spot, and any other is called a program. `content` is the name by
// which the machines know its video.
pub data Item { content: Name, start: Frame, length: Length, booking: Booking? = none }

pub data PlanIndexes {
  start: store.Index<Int>,
  program_start: store.Index<Int>,
  advertiser_and_start: store.Index<(Text, Int)>,
  replaces: store.Index<Text>,

  // A content's name, and then the advertiser and the length that a spot gives it.
  content: store.Index<(Text, Text, Int)>,
}

pub PlanIndexes is store.Indexes<Text, Item> {
  fn add_keys(edit self, _id: Text, item: Item) {
    @start.add(item.start)
    @content.add(item.content_key())
    if item.booking?.replaces is some(original) { @replaces.add(original) }
    match item.booking {
      some(booking) => @advertiser_and_start.add((booking.advertiser, item.start))
      none => @program_start.add(item.start)
    }
  }
}

fn Item.content_key(self) -> (Text, Text, Int) {
  booking = @booking else return (@content, "", 0)
  (@content, booking.advertiser, @length)
}

// The items, by the ids that the schedulers gave them.
pub type Plan = store.Table<Text, Item, store.InMemory, PlanIndexes>

// Any copy of a commercial can satisfy any of its spots. So if one item with this content is a
// spot, they all have to be, with the same advertiser and length.
pub fn items_agree_on(plan: Plan, content: Str) -> Bool {
  least = plan.all_by(it => it.content).under(content).limit(1).values()
  greatest = plan.all_by(it => it.content).under(content).reversed().limit(1).values()
  least.map(Item.content_key) == greatest.map(Item.content_key)
}

// Whether a change would alter or remove a purchase whose hours have begun, which could erase a
// debt. Moving its planned start doesn't.
pub fn Item.is_purchase_rewritten_by(self, changed: Item?, now: Frame) -> Bool {
  has_begun = @booking is some(booking) and booking.hours.from <= now
  has_begun and not (changed is some(item) and Item { ..item, start: @start } == self)
}

pub fn replacement_for(plan: Plan, id: Str) -> Text? {
  plan.all_with_key(it => it.replaces, id).keys().first()
}

// Whether nothing claims to replace `id`, or else just one spot that can.
pub fn is_replaced_fairly(plan: Plan, id: Str) -> Bool {
  match plan.all_with_key(it => it.replaces, id).limit(2).values() {
    [] => true
    [replacement] => plan.get(id) is some(original) and replacement.can_replace(original)
    else => false
  }
}

// It has to start later, or spots could replace each other in a circle and hide a debt.
fn Item.can_replace(self, original: Item) -> Bool {
  original.booking is some(owed)
    and @booking?.advertiser == owed.advertiser
    and @length >= original.length
    and @start > original.start
}
