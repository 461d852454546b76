// The routes for the keys with which reader apps post a series' events.
import json { Json }
import server/account
import server/api_keys
import server/http { Request, Response, SignedIn }
import server/members
import server/verbs { Verbs }
import ./access
import ./state { database }

pub fn add_routes(edit router: http.Router<Text>) {
  router.with(members.slow, group => group.write("POST /series/:series/keys", create))
  router.read("GET /series/:series/keys", list)
  router.write("DELETE /series/:series/keys/:id", revoke)
}

data NewKey is Json { label: Text, password: account.Password? = none }

// A key outlasts the session, so ten minutes after logging in, this needs the password again.
fn create(caller: SignedIn<Text>, request: Request, series: Str, new: NewKey) -> Response {
  api_keys.create(
    request,
    caller,
    new.password,
    new.label,
    database,
    password_grace: 10m,
    respond: (state, tx, key) => {
      _ = access.admit_member(state, tx.user_id, series, :grant_access)
      http.json_of(201, key)
    },
    rights: :team(series),
  )
}

data KeyList is Json { keys: List<api_keys.Key> }

fn list(caller: SignedIn<Text>, request: Request, series: Str) -> KeyList {
  database.read(request, state => {
    _ = access.admit_member(state, caller.id, series, :grant_access)
  })

  KeyList { keys: api_keys.list(database.members(), :team(series)) }
}

fn revoke(caller: SignedIn<Text>, request: Request, series: Str, id: Str) -> Response {
  database.write(request, caller, (state, tx) => {
    _ = access.admit_member(state, tx.user_id, series, :grant_access)
    api_keys.revoke(edit tx, :team(series), id)
    http.empty(204)
  })
}
