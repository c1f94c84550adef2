// The JSON for planned items that several routes share.
import error
import json { Json }
import /src/airings { Airing }
import /src/frames { FrameRate, Length, Span, Time }
import /src/names { Name }
import /src/plan { Booking, Item, Price }

pub data BookingJson { advertiser: Name, from: Time, until: Time, replaces: Name?, price: Price? }
pub data ItemJson { id: Name, content: Name, start: Time, frames: Length, booking: BookingJson? }
pub ItemJson is Json

pub fn ItemJson.to_item(self, rate: FrameRate) -> Item {
  if @booking?.replaces is not none and @booking?.price is not none {
    fail error.bad_request("a replacement can't have a price")
  }

  booking = @booking.map(sent => Booking {
    advertiser: sent.advertiser,
    hours: Span { from: rate.frame_at(sent.from), until: rate.frame_at(sent.until) },
    replaces: sent.replaces,
    price: sent.price,
  })

  if booking is some(bought) and bought.hours.size() < @frames {
    fail error.bad_request("the purchased hours are too short for the spot")
  }

  Item { content: @content, start: rate.frame_at(@start), length: @frames, booking }
}

pub fn ItemJson.of(id: Str, item: Item, rate: FrameRate) -> ItemJson {
  booking = item.booking.map(bought => BookingJson {
    advertiser: bought.advertiser,
    from: rate.time_of(bought.hours.from),
    until: rate.time_of(bought.hours.until),
    replaces: bought.replaces,
    price: bought.price,
  })

  ItemJson {
    id,
    content: item.content,
    start: rate.time_of(item.start),
    frames: item.length,
    booking,
  }
}

// When an item aired, and how far that was from its plan. Early is negative, and so is short.
pub data AiredJson { start: Moment, frames: Int, late_frames: Int, overrun_frames: Int }

// A program's frames include the breaks between its parts.
pub fn AiredJson.of(item: Item, airings: [Airing], rate: FrameRate) -> AiredJson? {
  span = (try airings.first()).span().joined((try airings.last()).span())
  AiredJson {
    start: rate.time_of(span.from),
    frames: span.size(),
    late_frames: span.from - item.start,
    overrun_frames: span.size() - item.length,
  }
}
