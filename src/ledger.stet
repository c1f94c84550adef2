// What each advertiser has been billed: the statements as issued, and the charges that still stand.
import server/store
import ./frames { Frame }
import ./plan { Price }

// What a purchase is charged, and for which of its spots. No two airings begin on the same frame,
// so `aired_at` also tells which airing it's for.
pub data Charge { spot: Text, aired_at: Frame, amount: Price }

// An account's charges, by purchase.
pub type Charges = Map<Text, Charge>

// `place` orders a purchase's lines. It's saved in their keys, so it can't change.
pub table LineKind | place: Int {
  reversal         | 0
  charge           | 1
}

pub data Line { kind: LineKind, charge: Charge }

pub fn Line.amount(self) -> Int {
  if @kind is :charge { @charge.amount } else { -@charge.amount }
}

pub data Statement { until: Frame, total: Int }

data StandingIndexes { airing: store.Index<(Text, Int)> }

StandingIndexes is store.Indexes<(Text, Text), Charge> {
  fn add_keys(edit self, key: (Text, Text), charge: Charge) {
    @airing.add_unique((key.0, charge.aired_at))
  }
}

// An advertiser and a number.
pub type StatementKey = (Text, Int)

// A statement's key, and then a purchase and the place of the line's kind.
pub type LineKey = (Text, Int, Text, Int)

pub type Ledger {
  pub readonly statements: store.Table<StatementKey, Statement> = store.Table(),
  pub readonly lines: store.Table<LineKey, Line> = store.Table(),

  // By advertiser and purchase. So neither a purchase nor, by the index, an airing can have two.
  standing: store.Table<(Text, Text), Charge, store.InMemory, StandingIndexes> = store.Table(),
}

pub Ledger is store.Tables

pub fn Ledger.new() -> Ledger { Ledger {} }

// Returns the number of the account's next statement, or none unless `until` is later than that of
// its last.
pub fn Ledger.next_number(self, advertiser: Str, until: Frame) -> Int? {
  latest = @statements.all().under(advertiser).reversed().limit(1).to_list()
  ((_, number), last) = latest.first() else return 1
  if last.until < until { number + 1 } else { none }
}

// Whether only this account's charges differ from `before`, by `amount` in all, and the lines by as
// much.
spec fn Ledger.has_billed(self, before: Ledger, advertiser: Str, amount: Int) -> Bool {
  amount == @standing.sum_change(before.standing, charge => charge.amount)
    and amount == @lines.sum_change(before.lines, line => line.amount())
    and every key: (Text, Text) {
      key.0 == advertiser or @standing.row(key) == before.standing.row(key)
    }
}

// Issues the statement that leaves just the `earned` charges standing.
pub fn Ledger.issue(edit self, advertiser: Str, until: Frame, earned: Charges) -> Statement {
  claim every purchase: Text {
    @standing.row((advertiser, purchase)) == earned.get(purchase)
  }

  claim @has_billed(old self, advertiser, result.total)

  number = @next_number(advertiser, until) else panic("the route refuses an until that's no later")
  reversed = @reverse_unearned(advertiser, number, earned)
  statement = Statement { until, total: reversed + @charge_unbilled(advertiser, number, earned) }
  @statements.insert((advertiser, number), statement)
  statement
}

// Returns the sum of the lines that it adds.
fn Ledger.reverse_unearned(edit self, advertiser: Str, number: Int, earned: Charges) -> Int {
  claim @has_billed(old self, advertiser, result)
  claim every purchase: Text {
    stood = (old @standing).row((advertiser, purchase))
    @standing.row((advertiser, purchase))
      == if stood == earned.get(purchase) { stood } else { none }
  }

  var total = 0
  keys = @standing.keys_in(:under(advertiser))
  for done, (_, purchase) in keys {
    invariant every id: Text {
      stood = (old @standing).row((advertiser, id))
      is_reversed = stood != earned.get(id) and any i in 0..done { keys[i].1 == id }
      @standing.row((advertiser, id)) == if is_reversed { none } else { stood }
    }

    charge = @standing.get((advertiser, purchase)) else panic("its key was just read")
    if earned.get(purchase) == charge { continue }
    @standing.remove((advertiser, purchase))
    total += @add_line(advertiser, number, purchase, Line { kind: :reversal, charge })
  }

  total
}

// Returns the sum of the lines that it adds.
fn Ledger.charge_unbilled(edit self, advertiser: Str, number: Int, earned: Charges) -> Int {
  claim @has_billed(old self, advertiser, result)
  claim every purchase: Text {
    @standing.row((advertiser, purchase))
      == ((old @standing).row((advertiser, purchase)) else earned.get(purchase))
  }

  var total = 0
  for purchase, charge in earned {
    invariant every id: Text {
      stood = (old @standing).row((advertiser, id))
      @standing.row((advertiser, id))
        == if _rest.has(id) { stood } else { stood else earned.get(id) }
    }

    if @standing.has((advertiser, purchase)) { continue }
    @standing.insert((advertiser, purchase), charge)
    total += @add_line(advertiser, number, purchase, Line { kind: :charge, charge })
  }

  total
}

// Returns the line's amount.
fn Ledger.add_line(edit self, advertiser: Str, number: Int, purchase: Str, line: Line) -> Int {
  @lines.insert((advertiser, number, purchase, line.kind.place), line)
  line.amount()
}

// Whether every statement in `before` is as it was, with no line changed, removed or added.
pub fn Ledger.keeps_statements_of(self, before: Ledger) -> Bool {
  @statements.all_old_rows(before.statements, _ => false)
    and @lines.all_changes(before.lines, ((advertiser, number, _, _), old_line, _) => {
      old_line is none and not before.statements.has((advertiser, number))
    })
}

// Whether the statements' totals, their lines and the standing charges have all moved by as much.
pub fn Ledger.is_balanced_since(self, before: Ledger) -> Bool {
  billed = @statements.total_change(before.statements, statement => statement.total)
  billed == @lines.total_change(before.lines, line => line.amount())
    and billed == @standing.total_change(before.standing, charge => charge.amount)
}

pub fn Ledger.is_same_as(self, before: Ledger) -> Bool {
  @statements.all_changes(before.statements, (_, _, _) => false)
    and @lines.all_changes(before.lines, (_, _, _) => false)
    and @standing.all_changes(before.standing, (_, _, _) => false)
}
