// The routes by which an artist chooses the editors of a series.
import error
import json { Json }
import server/http { Request, Response, SignedIn }
import server/members { Member, Members }
import server/verbs { Verbs }
import ./access
import ./state { database }

pub fn add_routes(edit router: http.Router<Text>) {
  router.write("POST /series/:series/editors", add)
  router.read("GET /series/:series/editors", list)
  router.write("DELETE /series/:series/editors/:editor", remove)
}

data NewEditor { name: Text?, id: Text? }
  where (name is none) != (id is none), "must have a name or an id, and not both"

NewEditor is Json { null_is_none = false }

// Anyone can join under any email address, so `by_name` doesn't find one. That member needs an id.
fn NewEditor.find_in(self, members: Members) -> Member? {
  if @id is some(id) { members.get(id) } else { members.by_name(try @name) }
}

data Editor is Json { id: Text, name: Text }

fn add(caller: SignedIn<Text>, request: Request, series: Str, new: NewEditor) -> Response {
  database.write(request, caller, (state, tx) => {
    _ = access.admit_member(state, tx.user_id, series, :grant_access)
    member = error.found(new.find_in(tx.members))
    if member.id == tx.user_id { fail error.conflict("You're its artist.", code: "is_artist") }
    state.add_editor(series, member.id)
    http.json_of(200, Editor { id: member.id, name: member.name })
  })
}

data EditorList is Json { editors: List<Editor> }

fn list(caller: SignedIn<Text>, request: Request, series: Str) -> EditorList {
  ids = database.read(request, state => {
    _ = access.admit_member(state, caller.id, series, :grant_access)
    state.editors_of(series)
  })

  members = database.members()
  editors = ids.map(id => {
    member = members.get(id) else panic("members are never removed")
    Editor { id, name: member.name }
  })

  EditorList { editors }
}

fn remove(caller: SignedIn<Text>, request: Request, series: Str, editor: Str) -> Response {
  database.write(request, caller, (state, tx) => {
    _ = access.admit_member(state, tx.user_id, series, :grant_access)
    if not state.editors_of(series).has(editor) { fail error.not_found() }
    state.remove_editor(series, editor)
    tx.withhold_stored_responses(editor)
    tx.allow_when_full()
    http.empty(204)
  })
}
