// Works out what viewers saw by the log, from the machines' plays and the switches between them.
import ./airings { Airing, follow_each_other, is_unbroken, Play }
import ./frames { Frame, Length, Span }
import ./playout { PlayoutLog }
import ./plays { bears_out, plays_before_any_stop, plays_of, stops_ahead_of_next_copy }
import ./switches { has_on_air, lists_switches, Switch }

// Whether the reports say that viewers saw `content` at each of the airing's frames.
pub spec fn shows(log: PlayoutLog, airing: Airing, content: Str) -> Bool {
  is_unbroken(airing) and every piece in airing.pieces {
    bears_out(log, piece.play, content) and every frame in piece.span.from..piece.span.until {
      has_on_air(log, piece.play.machine, frame)
    }
  }
}

// Returns what viewers saw of `content`, which has a `length` if it's a commercial. The caller
// passes `all_switches`, to read them only once.
pub fn airings_of(
  log: PlayoutLog,
  content: Str,
  length: Length?,
  switches: [Switch],
  now: Frame,
) -> List<Airing> {
  proved require lists_switches(log, switches)
  claim every airing in result { shows(log, airing, content) }
  claim follow_each_other(result)

  // A copy froze just if it was on the air for over 300 frames after a commercial's last one.
  claim every airing in result {
    every piece in airing.pieces {
      Play { machine, span, is_frozen, .. } = piece.play
      is_frozen
        == (length is some(frames)
          and airings.frames_on_air(switches, machine, span.from + frames, span.until) > 300)
    }
  }

  // No frame that viewers saw is left out, unless its play was only stopped on the frame that it
  // began.
  claim every machine: Text {
    every start: Frame {
      every frame in start..now {
        if plays_before_any_stop(log, machine, content, start, frame)
            and has_on_air(log, machine, frame)
            and (log.stops.row((machine, content, start)) is none
              or stops_ahead_of_next_copy(log, machine, content, start)) {
          any airing in result {
            any piece in airing.pieces { piece.span.has(frame) }
          }
        }
      }
    }
  }

  var plays = plays_of(log, content, now)
  if length is some(frames) { airings.mark_frozen(edit plays, switches, frames) }
  airings.reconstruct(plays, switches, length)
}

// Viewers see one thing at a time.
pub proof fn contents_share_no_frame(
  log: PlayoutLog,
  one: Airing,
  one_content: Str,
  other: Airing,
  other_content: Str,
) {
  require shows(log, one, one_content), shows(log, other, other_content)
  claim one_content == other_content or airings.share_no_frame(one, other)

  frame = max(one.span().from, other.span().from)
  airings.pieces_fill_span(one, frame)
  airings.pieces_fill_span(other, frame)
}

// Returns every content that could have come on the air during `span`, by a start or by a switch
// to a machine that was already playing it. The caller passes `all_switches`.
pub fn contents_begun_in(log: PlayoutLog, span: Span, switches: [Switch]) -> Set<Text> {
  var contents = Set.of(log.contents_started_in(span))
  for switch in switches.filter(one => span.has(one.at)) {
    Switch { at, machine } = switch
    contents.extend(
      log.starts.all().under(machine).before((machine, at)).reversed().limit(1).values()
    )
  }

  contents
}
