// The routes that say who may ask to join a district.
import server/http { Request, Response, SignedIn }
import server/verbs { Verbs }
import ../access
import ../class_list { ClassList }
import ../privacy
import ../state { database }

pub fn add_routes(edit router: http.Router<Text>) {
  // The longest list takes about 80 KB, when it's indented and every byte is escaped.
  router.with(http.Options { max_body: 100_000 }, group => {
    // allow(mass-assignment): a list holds nothing but the supervisor's own choices.
    group.write("PUT /districts/:id/class-list", replace_list)
  })

  router.read("GET /districts/:id/class-list", show)
  router.write("DELETE /districts/:id/class-list", delete)
}

fn replace_list(caller: SignedIn<Text>, request: Request, id: Str, list: ClassList) -> Response {
  database.write(request, caller, (state, tx) => {
    state.set_class_list(access.supervisor(state, tx.user_id, id), list)
    http.empty(204)
  })
}

fn show(caller: SignedIn<Text>, request: Request, id: Str) -> Response {
  privacy.reply(caller, request, :class_list(id))
}

fn delete(caller: SignedIn<Text>, request: Request, id: Str) -> Response {
  database.write(request, caller, (state, tx) => {
    state.remove_class_list(access.supervisor(state, tx.user_id, id))
    http.empty(204)
  })
}
