// The routes for a district's corners and residents.
import server/http { Request, Response, SignedIn }
import server/verbs { Verbs }
import ../access
import ../privacy
import ../state { database }
import ../town { Layout, Town }

pub fn add_routes(edit router: http.Router<Text>) {
  // The largest town takes about 6 MB, when it's indented and its letters are escaped.
  router.with(http.Options { max_body: 7_000_000, cpu: 1s }, group => {
    group.write("PUT /districts/:id/town", replace_town)
  })

  router.read("GET /districts/:id/town", show)
  router.read("GET /districts/:id/corners", corners)
}

fn replace_town(caller: SignedIn<Text>, request: Request, id: Str, layout: Layout) -> Response {
  checked = Town(layout)
  database.write(request, caller, (state, tx) => {
    state.set_town(access.supervisor(state, tx.user_id, id), checked)
    http.empty(204)
  })
}

fn show(caller: SignedIn<Text>, request: Request, id: Str) -> Response {
  privacy.reply(caller, request, :layout(id))
}

fn corners(caller: SignedIn<Text>, request: Request, id: Str) -> Response {
  privacy.reply(caller, request, :corners(id))
}
