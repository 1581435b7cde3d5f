// The routes that say who is on which team.
import error
import json { Json }
import server/http { Request, Response, SignedIn }
import server/verbs { Verbs }
import ../access
import ../district { TeamName }
import ../replies { MyTeams, Promoters }
import ../state { database }

pub fn add_routes(edit router: http.Router<Text>) {
  router.read("GET /teams", my_teams)
  router.read("GET /districts/:id/promoters", list)
  router.write("POST /districts/:id/promoters", ask_to_join)
  router.write("PUT /districts/:id/promoters/:name", seat)
  router.write("DELETE /districts/:id/promoters/:name", unseat)
}

data Cursor is http.Query { from: Text = "" }

fn my_teams(caller: SignedIn<Text>, request: Request, cursor: Cursor) -> MyTeams {
  database.read(request, state => replies.my_teams(state, caller, cursor.from))
}

fn list(caller: SignedIn<Text>, request: Request, id: Str) -> Promoters {
  database.read(request, state => replies.promoters(state, caller.id, id))
}

fn ask_to_join(caller: SignedIn<Text>, request: Request, id: Str) -> Response {
  database.write(request, caller, (state, tx) => {
    state.ask_to_join(tx, id)
    http.empty(204)
  })
}

data NewSeat is Json { team: TeamName }

fn seat(caller: SignedIn<Text>, request: Request, id: Str, name: Str, new: NewSeat) -> Response {
  database.write(request, caller, (state, tx) => {
    by = access.supervisor(state, tx.user_id, id)
    member = error.found(tx.members.by_name(name))
    http.json_of(200, state.seat(by, member.id, new.team))
  })
}

fn unseat(caller: SignedIn<Text>, request: Request, id: Str, name: Str) -> Response {
  database.write(request, caller, (state, tx) => {
    member = error.found(tx.members.by_name(name))
    state.unseat(access.dismissal(state, tx.user_id, id, member.id))
    http.empty(204)
  })
}
