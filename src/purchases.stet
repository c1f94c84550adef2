// A purchase is a spot that replaces none, with its replacement, that one's replacement and so on.
import ./delivery { Verdict }
import ./frames { Frame }
import ./ledger { Charge, Charges }
import ./lineup { Lineup }
import ./plan { Item, Price }
import ./state { State }

pub type PurchaseState = delivered | waiting | owed

// What became of one of a purchase's spots.
pub data Attempt { spot: Text, verdict: Verdict }

// It has its first spot's id and price.
pub data Purchase { id: Text, price: Price, attempts: List<Attempt> }

// Returns the purchase that begins with this spot, or none if the spot is a replacement.
pub fn Purchase.begun_by(edit lineup: Lineup, id: Str, first: Item) -> Purchase? {
  if first.booking?.replaces is not none { return none }

  var attempts: List<Attempt> = [Attempt { spot: id, verdict: lineup.verdict_on(id, first) }]
  while plan.replacement_for(lineup.state.plan, attempts[attempts.size - 1].spot) is some(next) {
    spot = lineup.state.plan.get(next) else panic("the index has just found it")
    attempts.push(Attempt { spot: next, verdict: lineup.verdict_on(next, spot) })
  }

  Purchase { id, price: first.booking?.price else 0, attempts }
}

fn Purchase.containing(edit lineup: Lineup, spot_id: Str) -> Purchase {
  var id: Text = spot_id
  loop {
    spot =
      lineup.state.plan.get(id) else panic("a spot can't be removed while it has a replacement")
    if Purchase.begun_by(edit lineup, id, spot) is some(purchase) { return purchase }
    id = spot.booking?.replaces else panic("a spot that begins no purchase is a replacement")
  }
}

pub fn Purchase.state(self) -> PurchaseState {
  claim (result is :delivered) == any attempt in @attempts { attempt.verdict.outcome is :whole }

  // Nobody is told to replace a purchase that ran or still could, and no other is left off the
  // list.
  claim (result is :owed) == every attempt in @attempts { attempt.verdict.outcome.is_owed }

  if @attempts.any(attempt => attempt.verdict.outcome is :whole) { return :delivered }
  if @attempts.any(attempt => attempt.verdict.outcome is :pending) { :waiting } else { :owed }
}

spec fn earns(attempt: Attempt, until: Int) -> Bool {
  attempt.verdict.outcome is :whole and attempt.verdict.aired_at is some(start) and start < until
}

// Returns the charge for the earliest airing that began before `until` and made a spot whole.
fn Purchase.charge(self, until: Frame) -> Charge? {
  claim (result is not none) == any attempt in @attempts { earns(attempt, until) }
  claim if result is some(charge) {
    charge.amount == @price
      and any attempt in @attempts {
        earns(attempt, until)
          and attempt.spot == charge.spot
          and attempt.verdict.aired_at == charge.aired_at
      }
      and every attempt in @attempts {
        if earns(attempt, until) and attempt.verdict.aired_at is some(start) {
          charge.aired_at <= start
        }
      }
  }

  candidates = @attempts.filter_map(attempt => {
    aired_at = try attempt.verdict.aired_at
    if attempt.verdict.outcome is not :whole or aired_at >= until { return none }
    Charge { spot: attempt.spot, aired_at, amount: @price }
  })

  copy try candidates.min_by(charge => charge.aired_at)
}

// Returns what all of an advertiser's purchases have earned by airings that began before `until`.
pub fn charges_earned(state: State, advertiser: Str, until: Frame, now: Moment) -> Charges {
  var lineup = Lineup(state, now), earned = Charges()
  for row in state.plan.all_by(it => it.advertiser_and_start).under(advertiser) {
    purchase = Purchase.begun_by(edit lineup, row.key(), row.value()) else continue
    if purchase.charge(until) is some(charge) { earned[purchase.id] = charge }
  }

  earned
}

pub data Membership { purchase: Text, purchase_state: PurchaseState }

// Finds spots' purchases for one report. It remembers them, or a long run of replacements would be
// walked again for each of its spots.
pub type Memberships { by_spot: Map<Text, Membership> = Map() }

pub fn Memberships.new() -> Memberships { Memberships {} }

pub fn Memberships.of(edit self, edit lineup: Lineup, spot_id: Str) -> Membership {
  if @by_spot.get(spot_id) is some(known) { return known }

  purchase = Purchase.containing(edit lineup, spot_id)
  membership = Membership { purchase: purchase.id, purchase_state: purchase.state() }
  for attempt in purchase.attempts { @by_spot[attempt.spot] = membership }
  membership
}
