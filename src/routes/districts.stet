// The routes for setting up districts.
import server/http { Created, Reply, Request, Response, SignedIn }
import server/verbs { Verbs }
import ../access
import ../district { Setup }
import ../privacy
import ../replies
import ../state { database }

pub fn add_routes(edit router: http.Router<Text>) {
  router.write("POST /districts", create)
  router.read("GET /districts", list)
  router.read("GET /districts/:id", show)
  router.write("POST /districts/:id/start", start)
  router.write("DELETE /districts/:id", delete)
}

fn create(caller: SignedIn<Text>, request: Request, setup: Setup) -> Response {
  by = access.founder(request)
  database.write(request, caller, (state, tx) => {
    id = state.add_district(edit tx, by, setup)
    Created(replies.view(state, tx.user_id, id)).respond()
  })
}

fn list(caller: SignedIn<Text>, request: Request) -> Response {
  privacy.reply(caller, request, :districts)
}

fn show(caller: SignedIn<Text>, request: Request, id: Str) -> Response {
  privacy.reply(caller, request, :view(id))
}

fn start(caller: SignedIn<Text>, request: Request, id: Str) -> Response {
  database.write(request, caller, (state, tx) => {
    seed = Random.below(Int.max_value())
    state.start(access.supervisor(state, tx.user_id, id), seed, tx.now)
    http.json_of(200, replies.view(state, tx.user_id, id))
  })
}

fn delete(caller: SignedIn<Text>, request: Request, id: Str) -> Response {
  database.write(request, caller, (state, tx) => {
    state.remove_district(access.supervisor(state, tx.user_id, id))
    http.empty(204)
  })
}
