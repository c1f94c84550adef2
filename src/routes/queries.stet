// The query strings that several routes share.
import error
import server/http
import /src/frames { FrameRate, last_frame, Span, Time }

// Either end may be left open.
pub data Period is http.Query { from: Time?, until: Time? }

pub fn Period.span(self, rate: FrameRate) -> Span {
  from = @from.map(time => rate.frame_at(time)) else 0
  until = @until.map(time => rate.frame_at(time)) else last_frame
  error.check(from <= until, "from must not be after until")
  Span { from, until }
}

pub type PageSize = Int where 1 <= it <= 1000
pub data Paging is http.Query { cursor: Text = "", limit: PageSize = 200 }
