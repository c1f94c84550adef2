// Lines up the stored plan against the playout log, for one report.
//
// A content is always paired over its whole history, whatever period the report covers. Otherwise
// two reports could give one airing to different spots. Nothing here is saved, so a late report or
// a change of plan shows at once.
import ./airings { Airing, Play, share_no_frame }
import ./broadcast { shows }
import ./delivery { Verdict }
import ./due { Due, Programs }
import ./frames { Frame, Span }
import ./pairing
import ./plan { Item }
import ./plays { plays_before_own_stop }
import ./state { State }
import ./switches { all_switches, has_on_air, lists_switches, Switch }

// An item's airings. A report keeps those of every spot that it touches, and a list for each would
// take it over its memory limit.
type Share = single(Airing) | parts(List<Airing>)

spec fn Share.all(self) -> [Airing] {
  match self {
    :single(airing) => [airing]
    :parts(parts) => parts
  }
}

fn Share.into_list(take self) -> List<Airing> {
  claim result == (old self).all()

  match take self {
    :single(airing) => [airing]
    :parts(parts) => parts
  }
}

fn Share.last(self) -> read Airing {
  match self {
    :single(airing) => airing
    :parts(parts) => parts[parts.size - 1]
  }
}

pub type Lineup {
  pub readonly state: read State,
  pub readonly now: Frame,
  pub readonly switches: List<Switch>,
  programs: Programs,

  // The longest overrun of the programs with each planned end, once a spot has asked.
  overruns: Map<Frame, Int> = Map(),

  // For each content that has been paired so far, the airings of its items, by id.
  by_content: Map<Text, Map<Text, Share>> = Map(),
}
  claim lists_switches(@state.log, @switches)
  claim every content, by_item in @by_content { are_shared_out(by_item, content, @state) }

// Each airing is of `content` and is borne out by the log, no two items have the same frame, and no
// spot has two airings.
spec fn are_shared_out(by_item: Map<Text, Share>, content: Str, state: State) -> Bool {
  every id, own in by_item {
    (own.all().size <= 1 or is_program(state, id)) and every airing in own.all() {
      shows(state.log, airing, content) and every other_id, others in by_item {
        id == other_id or every other in others.all() { share_no_frame(airing, other) }
      }
    }
  }
}

spec fn is_program(state: State, id: Str) -> Bool {
  state.plan.row(id) is some(item) and item.booking is none
}

// The airings that this report has given to an item.
spec fn Lineup.given(self, content: Str, id: Str) -> [Airing] {
  by_item = @by_content.get(content) else return []
  own = by_item.get(id) else return []
  own.all()
}

// Whether this is the same report as `earlier`, and has gone back on none of its pairings.
spec fn Lineup.stands_by(self, earlier: Lineup) -> Bool {
  identical(@state, earlier.state)
    and @now == earlier.now
    and every content, by_item in earlier.by_content {
      @by_content.get(content) is some(kept) and identical(kept, by_item)
    }
}

// One airing satisfies at most one item. No report gives even one frame to two, whatever their
// contents.
pub proof fn no_frame_is_given_twice(lineup: Lineup, one: (Text, Text), other: (Text, Text)) {
  require one != other
  claim every first in lineup.given(one.0, one.1) {
    every second in lineup.given(other.0, other.1) { share_no_frame(first, second) }
  } by {
    broadcast.contents_share_no_frame(lineup.state.log, first, one.0, second, other.0)
  }
}

pub proof fn no_spot_has_two_airings(lineup: Lineup, id: Str) {
  claim if lineup.state.plan.row(id) is some(item) and item.booking is not none {
    lineup.given(item.content, id).size <= 1
  }
}

pub fn Lineup.new(state: State, now: Moment) -> Lineup {
  Lineup {
    state,
    now: state.rate().frame_at(now),
    switches: all_switches(state.log),
    programs: Programs(state.plan, state.rate()),
  }
}

// `item` is none if the airing wasn't planned.
pub data PairedAiring { content: Text, airing: Airing, item: Text? = none }

spec fn are_in_sequence(paired: [PairedAiring]) -> Bool {
  every j in 0..paired.size {
    every i in 0..j {
      paired[i].airing.span().until <= paired[j].airing.span().from
    }
  }
}

spec fn only_programs_recur(paired: [PairedAiring], state: State) -> Bool {
  every j in 0..paired.size {
    every i in 0..j {
      if paired[i].item is some(id) and paired[j].item == id { is_program(state, id) }
    }
  }
}

fn Lineup.pair_content(edit self, content: Str) -> List<PairedAiring> {
  claim @stands_by(old self)
  claim every one in result {
    one.content == content and shows(@state.log, one.airing, content)
  }

  claim are_in_sequence(result) and only_programs_recur(result, @state)

  planned = @state.plan.all_by(it => it.content).under(content).to_map()
  (ids, items) = (planned.keys(), planned.values())
  length = items.first()?.commercial_length()

  // No other proof needs this. It checks that the first item's length does for them all.
  prove plan.is_length_of(@state.plan, content, length) by {
    prove if items.size > 0 {
      @state.plan.row(ids[0]) == items[0] and items[0].content == content
    }
  }

  // allow(may-not-terminate): only spots look back, and only at programs, so it goes one level deep.
  due = items.map(item => @when_due(item))
  aired = broadcast.airings_of(@state.log, content, length, @switches, @now)
  airing_of = pairing.pair(items, due, aired, length, @state.rate(), @now)
  owner_of = pairing.owners(items, aired, airing_of, @state.rate())
  var paired = List<PairedAiring>()
  paired.reserve(aired.size)
  spec all_aired = aired
  for index, airing in take aired {
    invariant paired.size == index and every i in 0..index {
      paired[i].content == content
        and paired[i].airing == all_aired[i]
        and paired[i].item == owner_of[i].map(owner => copy ids[owner])
    }

    paired.push(PairedAiring {
      content,
      airing,
      item: owner_of[index].map(owner => copy ids[owner]),
    })
  }

  paired
}

fn Lineup.when_due(edit self, item: Item) -> Due {
  claim @stands_by(old self)

  Due.of(item, start => @delay_at(start))
}

// How late the program before a spot that's planned at `start` ended.
fn Lineup.delay_at(edit self, start: Frame) -> Int {
  claim @stands_by(old self)

  match take @programs.before(start) {
    some(:any_ending_at(planned_end)) => @longest_overrun(planned_end)
    some(:only(id, program)) => @overrun_of(id, program)
    none => 0
  }
}

fn Lineup.longest_overrun(edit self, planned_end: Frame) -> Int {
  claim @stands_by(old self)

  if @overruns.get(planned_end) is some(known) { return known }

  var overrun = 0
  for (id, program) in @state.plan.all_with_key(it => it.program_end, planned_end).to_list() {
    overrun = max(overrun, @overrun_of(id, program))
  }

  @overruns[planned_end] = overrun
  overrun
}

fn Lineup.overrun_of(edit self, id: Str, program: Item) -> Int {
  claim @stands_by(old self)

  @pair_once(program.content)
  last_part = @by_content[program.content].get(id)?.last() else return 0
  max(last_part.earliest_end(@now) - program.end(), 0)
}

fn Lineup.pair_once(edit self, content: Str) {
  claim @stands_by(old self) and @by_content.has(content)

  if not @by_content.has(content) {
    by_item = airings_by_item(@pair_content(content))
    @by_content[content] = by_item
  }
}

// Returns a spot's airing, or a program's parts in order of time. It's empty if nothing aired.
pub fn Lineup.airings_of(edit self, id: Str, item: Item) -> List<Airing> {
  claim @stands_by(old self)
  claim result == @given(item.content, id)
  claim every airing in result { shows(@state.log, airing, item.content) }

  @pair_once(item.content)
  own = @by_content[item.content].get(id) else return []
  (copy own).into_list()
}

fn airings_by_item(paired: [PairedAiring]) -> Map<Text, Share> {
  claim every id, own in result {
    every airing in own.all() {
      any one in paired { one.item == id and one.airing == airing }
    }
  }

  claim every id, own in result {
    own.all().size <= 1 or any j in 0..paired.size {
      any i in 0..j { paired[i].item == id and paired[j].item == id }
    }
  }

  var by_item = Map<Text, Share>()
  by_item.reserve(paired.count(one => one.item is not none))
  for done, one in paired {
    // An item has parts only once a second airing has named it.
    invariant every id, own in by_item {
      any j in 0..done {
        paired[j].item == id and (own is :single(_) or any i in 0..j { paired[i].item == id })
      }
    }

    id = one.item else continue
    if by_item.swap_remove(id) is some(earlier) {
      var parts = earlier.into_list()
      parts.push(one.airing)
      by_item[id] = :parts(parts)
    } else {
      by_item[id] = :single(one.airing)
    }
  }

  by_item
}

pub fn Lineup.verdict_on(edit self, id: Str, spot: Item) -> Verdict {
  claim @stands_by(old self)

  // A spot is only whole by an airing of its own, in which the log shows that each of its frames
  // was played within its hours, by the machine that was on the air.
  claim if result.outcome is :whole {
    spot.booking is some(booking)
      and @given(spot.content, id).first() is some(own)
      and every number in 0..spot.length {
        any piece in own.pieces {
          Play { machine, span, .. } = piece.play
          frame = span.from + number
          piece.span.has(frame)
            and booking.hours.has(frame)
            and has_on_air(@state.log, machine, frame)
            and plays_before_own_stop(@state.log, machine, spot.content, span.from, frame)
        }
      }
  }

  // The verdict is just what that airing deserves.
  claim spot.booking is some(booking)
    and delivery.deserves(
      result.outcome,
      booking.hours,
      spot.length,
      @given(spot.content, id).first(),
      @now,
    )
  claim result.booked_frames == spot.length
  claim result.aired_at == @given(spot.content, id).first()?.span().from
  claim result.delivered_frames
    == if @given(spot.content, id).first() is some(own) {
      delivery.frames_shown(own, spot.length)
    } else {
      0
    }

  booking = spot.booking else panic("only spots are judged")
  own = @airings_of(id, spot)
  airing: read Airing? = own.first()
  Verdict {
    outcome: delivery.judge(booking.hours, spot.length, airing, @now),
    booked_frames: spot.length,
    delivered_frames: airing.map(aired => delivery.delivered_frames(aired, spot.length)) else 0,
    aired_at: airing?.span().from,
  }
}

spec fn are_all_apart(paired: [PairedAiring]) -> Bool {
  every j in 0..paired.size {
    every i in 0..j { share_no_frame(paired[i].airing, paired[j].airing) }
  }
}

// Returns the airings that began during `span`, in order of time.
pub fn Lineup.airings_in(edit self, span: Span) -> List<PairedAiring> {
  claim every one in result { shows(@state.log, one.airing, one.content) }
  claim are_in_sequence(result)

  var found = List<PairedAiring>()
  contents = broadcast.contents_begun_in(@state.log, span, @switches).keys()
  for done, content in contents {
    invariant every one in found {
      shows(@state.log, one.airing, one.content) and any i in 0..done { contents[i] == one.content }
    }

    invariant are_all_apart(found)

    paired = @pair_content(content)
    prove every one in found {
      every other in paired { share_no_frame(one.airing, other.airing) }
    } by {
      broadcast.contents_share_no_frame(@state.log, one.airing, one.content, other.airing, content)
    }

    found += paired.filter(one => span.has(one.airing.span().from))
  }

  prove every one in found { one.airing.span().size() > 0 } by {
    airings.pieces_fill_span(one.airing, 0)
  }

  found.sort_by_int(paired => paired.airing.span().from)
  found
}
