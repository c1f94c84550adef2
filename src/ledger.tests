type Small = Int where 0 <= it <= 2
data DrawnCharge { spot: Small, aired_at: Small, amount: Small }

// One id is the start of others, and their byte order isn't the alphabet's.
const purchases: List<Text> = ["a_", "a", "B", "a-1"]

fn charges_of(drawn: [DrawnCharge?; 4]) -> Charges {
  var charges = Charges()
  for index, maybe in drawn {
    DrawnCharge { spot, aired_at, amount } = maybe else continue
    if not charges.any((_, other) => other.aired_at == aired_at) {
      charges[purchases[index]] = Charge { spot: "s{spot}", aired_at, amount }
    }
  }

  charges
}

fn Ledger.lines_of(self, advertiser: Str, number: Int) -> List<(Text, Line)> {
  @lines.all().under((advertiser, number)).map(row => (row.key().2, row.value()))
}

test "each statement has just the lines that take an account from what stood to what's earned" (
  rounds: List<(Bool, [DrawnCharge?; 4])>,
) {
  var ledger = Ledger(), history = Map<Text, List<Charges>>()
  for until, (is_acme, drawn) in rounds {
    advertiser = if is_acme { "acme" } else { "acme-2" }
    edit past = history.get_or_insert(advertiser, [Charges()])
    (stood, earned) = (past[past.size - 1], charges_of(drawn))
    var expected = List<(Text, Line)>()
    for purchase in ["B", "a", "a-1", "a_"] {
      if stood.get(purchase) == earned.get(purchase) { continue }
      if stood.get(purchase) is some(charge) {
        expected.push((purchase, Line { kind: :reversal, charge }))
      }

      if earned.get(purchase) is some(charge) {
        expected.push((purchase, Line { kind: :charge, charge }))
      }
    }

    _ = ledger.issue(advertiser, until, earned)
    expect ledger.lines_of(advertiser, past.size) == expected
    expect ledger.statements.all().under(advertiser).values().sum(statement => statement.total)
      == earned.values().sum(charge => Int(charge.amount))
    past.push(earned)
  }
}

fn one_charge(amount: Price) -> Charges {
  Map.of_pairs([("a", Charge { spot: "a", aired_at: 5, amount })])
}

test "a statement that's no later than the last is refused, and uses up no number" {
  var ledger = Ledger()
  expect ledger.issue("acme", 10, one_charge(7)) == Statement { until: 10, total: 7 }
  expect ledger.next_number("acme", each(9, 10)) is none and ledger.next_number("acme", 11) == 2
  expect ledger.issue("acme", 11, Charges()) == Statement { until: 11, total: -7 }
}

// Only this module can make the edits that these rules are there to refuse.
fn billed_once() -> Ledger {
  var ledger = Ledger()
  _ = ledger.issue("acme", 10, one_charge(7))
  ledger
}

test "an issued statement can't be changed, removed or added to" {
  before = billed_once()
  free = Line { kind: :charge, charge: Charge { spot: "b", aired_at: 6, amount: 0 } }
  var after = copy before
  _ = after.issue("acme", 11, one_charge(8))
  expect after.keeps_statements_of(before)
  match each(0..5) {
    0 => after.statements.remove(("acme", 1))
    1 => after.statements.put(("acme", 1), Statement { until: 9, total: 7 })
    2 => after.lines.remove(("acme", 1, "a", 1))
    3 => after.lines.put(("acme", 1, "a", 1), free)
    else => after.lines.put(("acme", 1, "b", 1), free)
  }

  expect not after.keeps_statements_of(before)
}

test "a total, its lines and the standing charges can't drift apart" {
  before = billed_once()
  var after = copy before
  _ = after.issue("acme", 11, one_charge(8))
  expect after.is_balanced_since(before)
  match each(0..3) {
    0 => after.statements.put(("acme", 2), Statement { until: 11, total: 8 })
    1 => after.lines.remove(("acme", 2, "a", 0))
    else => after.standing.remove(("acme", "a"))
  }

  expect not after.is_balanced_since(before)
}

test "an airing can't have a second standing charge on one account" {
  again = Charge { spot: "b", aired_at: 5, amount: 0 }
  expect billed_once().standing.has_conflict(("acme", "b"), again)
  expect not billed_once().standing.has_conflict(("rival", "b"), again)
}
