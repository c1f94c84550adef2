// Who is calling, and what they may do.
import codec
import error
import server/auth
import server/config
import server/http
import server/saved_state { Tx }
import server/verbs
import ./state { admin_rank, database, scheduler_rank }

pub type Admin = verbs.HasRole<Text, admin_rank>
pub type Scheduler = verbs.HasRole<Text, scheduler_rank>

pub fn is_admin(tx: Tx) -> Bool { tx.role >= admin_rank }

// A playout machine. Nobody else may report, not even an admin.
pub check Machine { pub readonly caller: http.SignedIn<Text>, pub readonly name: Text }

pub Machine is verbs.Caller<Text> {
  checks = ["machine"]

  fn admit(take by: http.SignedIn<Text>, _given: (), edit _tx: verbs.NoDatabase) -> Machine {
    name = database.state().key_holder(by.id, :machine) else fail error.forbidden()
    Machine { caller: by, name }
  }
}

// A caller's id is their key's id, or "admin:" and their name.
pub fn sign_in(admins: config.Tokens, request: http.SignInRequest) -> auth.SignIn<Text> {
  if auth.verify_token(request.bearer(), admins) is some(admin) {
    return auth.by_proof_lookup(admin, proof => :found("admin:{proof.id}", admin_rank))
  }

  auth.by_hash(request.bearer(), hash => {
    (id, key) = database.state().keys.find(it => it.hash, codec.hex(hash)) else return :unknown
    :found(id, key.role.rank)
  })
}
