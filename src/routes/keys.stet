// The routes by which an admin lets people and machines in.
import codec
import error
import json { Json }
import server/auth
import server/http { Request, Response }
import server/verbs { Verbs }
import /src/access { Admin }
import /src/names { Name }
import /src/state { AccessKey, database, Role }

pub fn add_routes(edit router: http.Router<Text>) {
  router.write("POST /keys", issue)
  router.read("GET /keys", list)
  router.write("DELETE /keys/:id", revoke)
}

data NewKey is Json { role: Role, name: Name }
data KeyView is Json { id: Text, role: Role, name: Name }

fn issue(admin: Admin, request: Request, new: NewKey) -> Response {
  database.write(request, admin.caller, (state, tx) => {
    (id, token) = (tx.new_id(), auth.new_token())
    state.keys.insert(id, AccessKey { role: new.role, name: new.name, hash: codec.hex(token.hash) })
    http.json_of(201, KeyView { id, role: new.role, name: new.name }).with_token("token", token)
  })
}

data KeyList is Json { keys: List<KeyView> }

fn list(_: Admin, request: Request) -> KeyList {
  database.read(request, state => {
    keys = state.keys.all().to_list()
    KeyList { keys: keys.map(((id, key)) => KeyView { id, role: key.role, name: key.name }) }
  })
}

fn revoke(admin: Admin, request: Request, id: Str) -> Response {
  database.write(request, admin.caller, (state, tx) => {
    if not state.keys.has(id) { fail error.not_found() }
    state.keys.remove(id)

    // This lets it be redone after a restore. `logged_params` would also log a token that was given
    // by mistake.
    tx.log_after_commit("revoked the key {id}")
    http.empty(204)
  })
}
