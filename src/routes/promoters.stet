// The routes that say who is on which team, and who supervises them.
import error
import json { Json }
import server/http { Request, Response, SignedIn }
import server/rules
import server/verbs { Verbs }
import ../access { member_named }
import ../district { TeamName }
import ../privacy
import ../state { database }

pub fn add_routes(edit router: http.Router<Text>) {
  router.read("GET /teams", my_teams)
  router.read("GET /districts/:id/promoters", list)
  router.write("POST /districts/:id/promoters", ask_to_join)
  router.write("PUT /districts/:id/promoters/:name", seat)
  router.write("DELETE /districts/:id/promoters/:name", unseat)
  router.write("PUT /districts/:id/supervisor", hand_over)
}

data Cursor is http.Query { from: Text = "" }

fn my_teams(caller: SignedIn<Text>, request: Request, cursor: Cursor) -> Response {
  privacy.reply(caller, request, :my_teams(cursor.from))
}

fn list(caller: SignedIn<Text>, request: Request, id: Str) -> Response {
  privacy.reply(caller, request, :promoters(id))
}

// Anyone with a district's id can ask and leave without end, so neither keeps an idempotency key.
fn without_idempotency_key(caller: SignedIn<Text>) -> rules.Actor<Text> {
  rules.caller(caller).ignore_idempotency_key()
}

fn ask_to_join(caller: SignedIn<Text>, request: Request, id: Str) -> Response {
  database.write(request, without_idempotency_key(caller), (state, tx) => {
    state.ask_to_join(tx, id)
    http.empty(204)
  })
}

fn leave(caller: SignedIn<Text>, request: Request, id: Str) -> Response {
  database.write(request, without_idempotency_key(caller), (state, tx) => {
    state.unseat(access.leaving(tx.user_id, id))
    http.empty(204)
  })
}

data NewSeat is Json { team: TeamName }

fn seat(caller: SignedIn<Text>, request: Request, id: Str, name: Str, new: NewSeat) -> Response {
  database.write(request, caller, (state, tx) => {
    by = access.supervisor(state, tx.user_id, id)
    http.json_of(200, state.seat(by, error.found(member_named(tx.members, name)), new.team))
  })
}

fn unseat(caller: SignedIn<Text>, request: Request, id: Str, name: Str) -> Response {
  if access.is_own_name(caller, name) { return leave(caller, request, id) }
  database.write(request, caller, (state, tx) => {
    state.unseat(access.dismissal(state, tx.user_id, id, member_named(tx.members, name)))
    http.empty(204)
  })
}

data Successor is Json { name: Text }

fn hand_over(caller: SignedIn<Text>, request: Request, id: Str, successor: Successor) -> Response {
  database.write(request, caller, (state, tx) => {
    by = access.supervisor(state, tx.user_id, id)
    state.hand_over(by, error.found(member_named(tx.members, successor.name)))
    http.empty(204)
  })
}
