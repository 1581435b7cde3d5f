// The routes for setting up districts.
import json { Json }
import server/http { Created, Reply, Request, Response, SignedIn }
import server/verbs { Verbs }
import ../access
import ../district { Setup }
import ../state { database }

pub fn add_routes(edit router: http.Router<Text>) {
  router.write("POST /districts", create)
  router.read("GET /districts", list)
  router.read("GET /districts/:id", show)
  router.write("DELETE /districts/:id", delete)
}

data DistrictView is Json { id: Text, setup: Setup }

fn create(caller: SignedIn<Text>, request: Request, setup: Setup) -> Response {
  database.write(request, caller, (state, tx) => {
    id = state.add_district(edit tx, setup)
    Created(DistrictView { id, setup }).respond()
  })
}

data Districts is Json { districts: List<DistrictView> }

fn list(caller: SignedIn<Text>, request: Request) -> Districts {
  database.read(request, state => {
    rows = state.supervised_by(caller)
    Districts { districts: rows.map(((id, row)) => DistrictView { id, setup: row.setup }) }
  })
}

fn show(caller: SignedIn<Text>, request: Request, id: Str) -> DistrictView {
  database.read(request, state => {
    DistrictView { id, setup: state.district(access.player(state, caller.id, id)).setup }
  })
}

fn delete(caller: SignedIn<Text>, request: Request, id: Str) -> Response {
  database.write(request, caller, (state, tx) => {
    state.remove_district(access.supervisor(state, tx.user_id, id))
    http.empty(204)
  })
}
