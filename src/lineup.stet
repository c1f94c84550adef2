// Lines up the stored plan against the playout log, for one report.
//
// A content is always paired over its whole history, whatever period the report covers. Otherwise
// two reports could give one airing to different spots. Nothing here is saved, so a late report or
// a change of plan shows at once.
import ./airings { Airing, Switch }
import ./delivery
import ./frames { Frame, Span }
import ./pairing
import ./plan { Item }
import ./state { State }
import ./totals { Verdict }

pub type Lineup {
  state: read State,
  now: Frame,
  switches: List<Switch>,

  // The contents that have been paired so far, and the airings of their items, by id.
  contents: Set<Text> = Set(),
  airing_by_item: Map<Text, Airing> = Map(),
}

pub fn Lineup.new(state: State, now: Moment) -> Lineup {
  Lineup { state, now: state.rate().frame_at(now), switches: state.log.all_switches() }
}

// `item` is none if the airing wasn't planned.
pub data PairedAiring { content: Text, airing: Airing, item: Text? = none }

fn Lineup.pair_content(edit self, content: Str) -> List<PairedAiring> {
  planned = @state.plan.all_by(it => it.content).under(content).to_list()
  aired = airings.reconstruct(@state.log.plays_of(content, @now), @switches)

  // allow(may-not-terminate): only spots look back, and only at programs, so it goes one level deep.
  expected = planned.map(((_, item)) => Item { ..item, start: item.start + @delay_of(item) })
  airing_of = pairing.pair(expected, aired, @state.rate(), @now)

  var paired = aired.map(airing => PairedAiring { content, airing })
  for index, (id, _) in planned {
    if airing_of[index] is some(airing) { paired[airing].item = id }
  }

  paired
}

// A spot is expected as late as the program before it ended, unless it was planned during that
// program or long after.
fn Lineup.delay_of(edit self, item: Item) -> Int {
  if item.booking is none { return 0 }

  earlier =
    @state.plan.all_by(it => it.program_start).before(item.start).reversed().limit(1).to_list()
  (id, program) = earlier.first() else return 0
  planned_end = program.start + program.length
  if not (0 <= item.start - planned_end <= @state.rate().frames_in(pairing.max_drift)) { return 0 }

  airing = @airing_of(id, program) else return 0
  max(airing.span().until - planned_end, 0)
}

pub fn Lineup.airing_of(edit self, id: Str, item: Item) -> Airing? {
  if @contents.add(item.content) {
    for paired in @pair_content(item.content) {
      if paired.item is some(item_id) { @airing_by_item[item_id] = paired.airing }
    }
  }

  @airing_by_item.get(id)
}

pub fn Lineup.verdict_on(edit self, id: Str, spot: Item) -> Verdict {
  booking = spot.booking else panic("only spots are judged")
  airing = @airing_of(id, spot)
  Verdict {
    outcome: delivery.judge(booking.hours, spot.length, airing, @now),
    booked_frames: spot.length,
    delivered_frames: airing.map(aired => delivery.delivered_by(aired, spot.length).frames) else 0,
  }
}

// Returns the airings that began during `span`, in order of time.
pub fn Lineup.airings_in(edit self, span: Span) -> List<PairedAiring> {
  var found = List<PairedAiring>()
  for content in @state.log.contents_begun_in(span) {
    found += @pair_content(content).filter(paired => span.has(paired.airing.span().from))
  }

  found.sort_by_int(paired => paired.airing.span().from)
  found
}
