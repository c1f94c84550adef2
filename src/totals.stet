// Adds up spots' verdicts, and the purchases that they begin.
import json { Json }
import ./delivery { Verdict }
import ./purchases { PurchaseState }

pub data Totals is Json {
  booked: Int,
  whole: Int,
  clipped: Int,
  moved: Int,
  missed: Int,
  pending: Int,
  booked_frames: Int,
  delivered_frames: Int,
  purchases: Int,
  purchases_delivered: Int,
}

pub fn Totals.of(verdicts: [Verdict], bought: [PurchaseState]) -> Totals {
  // Every spot is counted exactly once.
  claim result.booked == verdicts.size
  claim result.whole + result.clipped + result.moved + result.missed + result.pending
    == result.booked

  // The spots that are owed are as many as were clipped, moved or missed.
  claim result.clipped + result.moved + result.missed
    == verdicts.count(verdict => verdict.outcome.is_owed)

  Totals {
    booked: verdicts.size,
    whole: verdicts.count(verdict => verdict.outcome is :whole),
    clipped: verdicts.count(verdict => verdict.outcome is :clipped),
    moved: verdicts.count(verdict => verdict.outcome is :moved),
    missed: verdicts.count(verdict => verdict.outcome is :missed),
    pending: verdicts.count(verdict => verdict.outcome is :pending),
    booked_frames: verdicts.sum(verdict => Int(verdict.booked_frames)),
    delivered_frames: verdicts.sum(verdict => verdict.delivered_frames),
    purchases: bought.size,
    purchases_delivered: bought.count(state => state is :delivered),
  }
}
