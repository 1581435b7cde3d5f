// The routes for setting up districts.
import json { Json }
import server/http { Created, Reply, Request, Response, SignedIn }
import server/verbs { Verbs }
import ../access
import ../district { District, Setup, Status }
import ../state { database, State }

pub fn add_routes(edit router: http.Router<Text>) {
  router.write("POST /districts", create)
  router.read("GET /districts", list)
  router.read("GET /districts/:id", show)
  router.write("POST /districts/:id/start", start)
  router.write("DELETE /districts/:id", delete)
}

pub data DistrictView is Json {
  id: Text,
  setup: Setup,
  status: Status,
  days_played: Int,
  last_day: Int,
  next_night: Moment?,
}

pub fn view(state: State, member: Str, id: Str) -> DistrictView {
  by = access.player(state, member, id)
  District { setup, status, next_night, .. } = state.district(by)
  DistrictView {
    id,
    setup,
    status,
    days_played: state.days_played(by),
    last_day: setup.last_day(),
    next_night,
  }
}

fn create(caller: SignedIn<Text>, request: Request, setup: Setup) -> Response {
  database.write(request, caller, (state, tx) => {
    id = state.add_district(edit tx, setup)
    Created(view(state, tx.user_id, id)).respond()
  })
}

data Districts is Json { districts: List<DistrictView> }

fn list(caller: SignedIn<Text>, request: Request) -> Districts {
  database.read(request, state => {
    Districts { districts: state.supervised_by(caller).map(id => view(state, caller.id, id)) }
  })
}

fn show(caller: SignedIn<Text>, request: Request, id: Str) -> DistrictView {
  database.read(request, state => view(state, caller.id, id))
}

fn start(caller: SignedIn<Text>, request: Request, id: Str) -> Response {
  database.write(request, caller, (state, tx) => {
    seed = Random.below(Int.max_value())
    state.start(access.supervisor(state, tx.user_id, id), seed, tx.now)
    http.json_of(200, view(state, tx.user_id, id))
  })
}

fn delete(caller: SignedIn<Text>, request: Request, id: Str) -> Response {
  database.write(request, caller, (state, tx) => {
    state.remove_district(access.supervisor(state, tx.user_id, id))
    http.empty(204)
  })
}
