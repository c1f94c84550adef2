// Who is calling, and what they may do.
import codec
import error
import server/auth
import server/config
import server/http
import server/saved_state { Tx }
import server/store
import server/verbs
import ./frames { Span }
import ./names { Name }
import ./plan { Item, Plan }
import ./state { AccessKey, admin_rank, database, scheduler_rank, staff_rank, State }

pub type Admin = verbs.HasRole<Text, admin_rank>
pub type Scheduler = verbs.HasRole<Text, scheduler_rank>

pub fn is_admin(tx: Tx) -> Bool { tx.role >= admin_rank }

// A key may be revoked just after it signs its caller in. That's a 401, as it is a moment later.
fn refusal(state: State, caller_id: Str, rank: Int) -> error.Error {
  is_revoked = rank < admin_rank and not state.keys.has(caller_id)
  if is_revoked { error.new(401, code: "key_revoked") } else { error.forbidden() }
}

test "a key that has just been revoked is told so, and any other caller is forbidden" {
  var saved = State {}
  saved.keys.put("kept", AccessKey { role: :advertiser, name: "acme", hash: "" })
  expect refusal(saved, "revoked", 0).status == 401
  expect refusal(saved, "kept", 0).status == 403
  expect refusal(saved, "admin:root", admin_rank).status == 403
}

// A playout machine. Nobody else may report, not even an admin.
pub check Machine { pub readonly caller: http.SignedIn<Text>, pub readonly name: Text }

pub Machine is verbs.Caller<Text> {
  checks = ["machine"]

  fn admit(take by: http.SignedIn<Text>, _given: (), edit _tx: verbs.NoDatabase) -> Machine {
    state = database.state()
    name = state.key_holder(by.id, :machine) else fail refusal(state, by.id, by.role)
    Machine { caller: by, name }
  }
}

// Whom a report is written for.
pub type Audience = staff | advertiser(Text)

// An airing of a rival's commercial would give away their spot. Content that isn't in the plan is
// kept from an advertiser too, or its disappearing would show that a rival had booked it.
pub fn Audience.may_see_airings_of(self, content: Str, items: Plan) -> Bool {
  claim if self is :staff { result }
  claim if self is :advertiser(name) and plan.is_agreed(items, content) {
    result == any id: Text {
      items.row(id) is some(item)
        and item.content == content
        and (item.booking is none or item.booking?.advertiser == name)
    }
  }

  :advertiser(name) = self else return true
  item = plan.least_with(items, content) else return false
  item.booking is none or item.booking?.advertiser == name
}

// Someone who may read the account of the advertiser in the path: that advertiser, or staff.
pub check AccountReader { pub readonly advertiser: Text, pub readonly audience: Audience }

data InAccount { advertiser: Name }

pub AccountReader is verbs.Caller<Text> {
  checks = ["own account or staff"]

  fn admit(
    take by: http.SignedIn<Text>,
    given: InAccount,
    edit _tx: verbs.NoDatabase,
  ) -> AccountReader {
    state = database.state()
    is_own = state.key_holder(by.id, :advertiser) == given.advertiser
    if not is_own and by.role < staff_rank { fail refusal(state, by.id, by.role) }
    audience: Audience = if by.role >= staff_rank { :staff } else { :advertiser(given.advertiser) }
    AccountReader { advertiser: given.advertiser, audience }
  }
}

pub type AccountSpots = store.Iter<Text, Item, store.InMemory, store.ByIndex<(Text, Int)>>

// Walks the account's spots that were planned to start during `span`.
pub fn AccountReader.spots(self, state: State, span: Span) -> AccountSpots {
  state.plan
    .all_by(it => it.advertiser_and_start)
    .under(@advertiser)  // so that a cursor from another account's list starts from the top
    .from((@advertiser, span.from))
    .before((@advertiser, span.until))
}

// How many calls an advertiser's key may have open. Reports are slow, so without a limit one
// outsider could keep staff from getting theirs.
pub const max_advertiser_calls = 8

pub fn sign_in(admins: config.Tokens, request: http.SignInRequest) -> auth.SignIn<Text> {
  // The size multiplies that limit, which puts it out of reach for the channel's own callers.
  identify(admins, request).with_tenant_size(id => {
    if database.state().key_holder(id, :advertiser) is none { 1_000_000 } else { 1 }
  })
}

// A caller's id is their key's id, or "admin:" and their name.
fn identify(admins: config.Tokens, request: http.SignInRequest) -> auth.SignIn<Text> {
  if auth.verify_token(request.bearer(), admins) is some(admin) {
    return auth.by_proof_lookup(admin, proof => :found("admin:{proof.id}", admin_rank))
  }

  auth.by_hash(request.bearer(), hash => {
    (id, key) = database.state().keys.find(it => it.hash, codec.hex(hash)) else return :unknown
    :found(id, key.role.rank)
  })
}
