// The routes for a team's plan.
import server/http { Request, Response, SignedIn }
import server/verbs { Verbs }
import ../access
import ../plan { Plan }
import ../privacy
import ../replies
import ../state { database }

pub fn add_routes(edit router: http.Router<Text>) {
  router.read("GET /districts/:id/teams/:team/plan", show)

  // allow(mass-assignment): a plan holds nothing but the team's own choices.
  router.write("PUT /districts/:id/teams/:team/plan", replace_plan)
}

fn show(caller: SignedIn<Text>, request: Request, id: Str, team: Str) -> Response {
  privacy.reply(caller, request, :team_plan(id, team))
}

fn replace_plan(
  caller: SignedIn<Text>,
  request: Request,
  id: Str,
  team: Str,
  plan: Plan,
) -> Response {
  if_match = request.header_bytes("if-match")
  database.write(request, caller, (state, tx) => {
    state.set_plan(access.team(state, tx.user_id, id, team), plan, if_match)
    replies.with_etag(plan)
  })
}
