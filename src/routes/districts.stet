// The routes for setting up districts.
import json { Json }
import server/http { Created, Reply, Request, Response, SignedIn }
import server/verbs { Verbs }
import ../access
import ../district { District, Setup, Status }
import ../state { database, State }

pub fn add_routes(edit router: http.Router<Text>) {
  router.write("POST /districts", create)
  router.read("GET /districts", list)
  router.read("GET /districts/:id", show)
  router.write("POST /districts/:id/start", start)
  router.write("DELETE /districts/:id", delete)
}

data DistrictView is Json { id: Text, setup: Setup, status: Status }

fn view(id: Str, row: District) -> DistrictView {
  DistrictView { id, setup: row.setup, status: row.status }
}

fn view_for(state: State, member: Str, id: Str) -> DistrictView {
  view(id, state.district(access.player(state, member, id)))
}

fn create(caller: SignedIn<Text>, request: Request, setup: Setup) -> Response {
  database.write(request, caller, (state, tx) => {
    id = state.add_district(edit tx, setup)
    Created(view_for(state, tx.user_id, id)).respond()
  })
}

data Districts is Json { districts: List<DistrictView> }

fn list(caller: SignedIn<Text>, request: Request) -> Districts {
  database.read(request, state => {
    rows = state.supervised_by(caller)
    Districts { districts: rows.map(((id, row)) => view(id, row)) }
  })
}

fn show(caller: SignedIn<Text>, request: Request, id: Str) -> DistrictView {
  database.read(request, state => view_for(state, caller.id, id))
}

fn start(caller: SignedIn<Text>, request: Request, id: Str) -> Response {
  database.write(request, caller, (state, tx) => {
    http.json_of(200, view(id, state.start(access.supervisor(state, tx.user_id, id))))
  })
}

fn delete(caller: SignedIn<Text>, request: Request, id: Str) -> Response {
  database.write(request, caller, (state, tx) => {
    state.remove_district(access.supervisor(state, tx.user_id, id))
    http.empty(204)
  })
}
