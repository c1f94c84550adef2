// The stored data, and the rules that every change to it has to pass.
import error
import server/saved_state { Tx }
import server/store
import ./frames { FrameRate }
import ./ledger { Ledger }
import ./names { Name }
import ./plan { has_fair_replacement, is_agreed, is_replaced_fairly, items_agree_on, Plan }
import ./playout { PlayoutLog }

pub const staff_rank = 1
pub const scheduler_rank = 2

// Admins come from a setting, so no stored key has this rank.
pub const admin_rank = 3

pub table Role | rank: Int {
  advertiser   | 0
  machine      | 0
  staff        | staff_rank
  scheduler    | scheduler_rank
}

// `name` is the advertiser, machine or person that the key stands for. Several keys may share it.
pub data AccessKey { role: Role, name: Name, hash: Text }

pub data KeyIndexes { hash: store.Index<Text> }

pub KeyIndexes is store.Indexes<Text, AccessKey> {
  fn add_keys(edit self, _id: Text, key: AccessKey) { @hash.add_unique(key.hash) }
}

pub type State {
  pub frame_rate: FrameRate? = none,  // The first start sets this.
  pub keys: store.Table<Text, AccessKey, store.InMemory, KeyIndexes> = store.Table(),
  pub plan: Plan = store.Table(),
  pub log: PlayoutLog = PlayoutLog(),
  pub ledger: Ledger = Ledger(),

  // Counts the changes that could alter a verdict, to tell whether some are out of date.
  pub revision: Int = 0,
}

pub State is store.Tables

pub const database = saved_state.Database<State>.new()

pub fn State.rate(self) -> FrameRate {
  @frame_rate else panic("main saves the rate before it serves")
}

// Returns whom a key stands for, or none unless it has this role.
pub fn State.key_holder(self, key_id: Str, role: Role) -> Text? {
  key = try @keys.get(key_id)
  if key.role == role { key.name } else { none }
}

fn State.keeps_verdicts_of(self, before: State) -> Bool {
  @plan.all_changes(before.plan, (_, _, _) => false) and @log.only_repeats(before.log)
}

// The rules below only look at the items that a change touches. This is what they add up to.
spec fn State.has_consistent_plan(self) -> Bool {
  every name: Text { is_agreed(@plan, name) and has_fair_replacement(@plan, name) }
}

pub proof fn new_plan_is_consistent() { claim State {}.has_consistent_plan() }

pub State is saved_state.Stored {
  // A key may be revoked while its request is under way.
  fn check_caller(self, user: saved_state.AppUser, _now: Moment) {
    if user.key_hash is not none and not @keys.has(user.id) {
      fail error.new(401, code: "key_revoked")
    }
  }

  fn add_to_change(before: State, edit after: State, edit _tx: Tx) {
    if not after.keeps_verdicts_of(before) { after.revision += 1 }
  }

  fn rules(before: State, after: State, edit tx: Tx) {
    // A new table won't compile until it's listed here.
    State { frame_rate, keys, plan, log, ledger, revision: _ } = after
    is_admin = tx.role >= admin_rank

    same_rate = before.frame_rate is none or frame_rate == before.frame_rate
    tx.guard_rule("the frame rate never changes", same_rate)

    keys_by_admin = keys.all_changes(before.keys, (_, _, _) => is_admin)
    tx.guard_rule("only an admin issues or revokes a key", keys_by_admin)

    plan_by_scheduler = plan.all_changes(before.plan, (_, _, _) => tx.role >= scheduler_rank)
    tx.guard_rule("only a scheduler changes the plan", plan_by_scheduler)

    purchases_kept = is_admin or plan.all_changes(before.plan, (_, old_item, new_item) => {
      item = old_item else return true
      not item.is_purchase_rewritten_by(new_item, before.rate().frame_at(tx.now))
    })

    tx.guard_rule("only an admin changes a purchase whose hours have begun", purchases_kept)

    still_due = is_admin or plan.all_changes(before.plan, (_, old_item, new_item) => {
      (some(was), some(item)) = (old_item, new_item) else return true
      item.booking is none
        or item.was_postponed_after_start()
        or not was.was_postponed_after_start()
    })

    tx.guard_rule("only an admin lets a postponed spot wait again", still_due)

    items_agree = plan.all_changes(before.plan, (_, _, new_item) => {
      item = new_item else return true
      items_agree_on(plan, item.content)
    })

    agreement_kept = tx.keeps_rule("a commercial has one advertiser and one length", items_agree)
    proved require agreement_kept

    // A change to either of the two spots could make a replacement unfair.
    replacements_fair = plan.all_changes(before.plan, (id, _, new_item) => {
      if not is_replaced_fairly(plan, id) { return false }
      original = new_item?.booking?.replaces else return true
      is_replaced_fairly(plan, original)
    })

    fairness_kept =
      tx.keeps_rule("a spot has at most one replacement, and a fair one", replacements_fair)
    proved require fairness_kept

    if not tx.skips_proof {
      proved require if before.has_consistent_plan() { after.has_consistent_plan() }
    }

    own_reports = log.is_changed_only_by(before.log, before.key_holder(tx.user_id, :machine))
    tx.guard_rule("only a machine reports, and only what it played itself", own_reports)

    reports_kept =
      tx.keeps_rule("a report is never changed or removed", log.only_adds_to(before.log))
    proved require reports_kept

    billed_by_scheduler = tx.role >= scheduler_rank or ledger.is_same_as(before.ledger)
    tx.guard_rule("only a scheduler issues a statement", billed_by_scheduler)

    statements_kept = tx.keeps_rule(
      "a statement never changes or disappears",
      ledger.keeps_statements_of(before.ledger),
    )
    proved require statements_kept

    balance_kept = tx.keeps_rule(
      "statements add up to the standing charges",
      ledger.is_balanced_since(before.ledger),
    )
    proved require balance_kept
  }
}
