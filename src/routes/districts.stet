// The routes for setting up districts.
import json { Json }
import server/http { Created, Reply, Request, Response, SignedIn }
import server/verbs { Verbs }
import ../district { Setup }
import ../state { database }

pub fn add_routes(edit router: http.Router<Text>) { router.write("POST /districts", create) }

data DistrictView is Json { id: Text, setup: Setup }

fn create(caller: SignedIn<Text>, request: Request, setup: Setup) -> Response {
  database.write(request, caller, (state, tx) => {
    id = state.add_district(edit tx, setup)
    Created(DistrictView { id, setup }).respond()
  })
}
