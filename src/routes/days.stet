// The routes that play a day, and show what came of it.
import server/http { Request, Response, SignedIn }
import server/verbs { Verbs }
import ../access
import ../privacy
import ../replies
import ../state { database, play_nights }

pub fn add_routes(edit router: http.Router<Text>) {
  router.write("POST /districts/:id/days/:day", play)
  router.read("GET /districts/:id/teams/:team/days", history)
  router.read("GET /districts/:id/teams/:team/days/:day", show)
  router.read("GET /districts/:id/teams/:team/debrief", debrief)
  router.read("GET /districts/:id/scores", scores)
  router.background(() => play_nights())
}

fn play(caller: SignedIn<Text>, request: Request, id: Str, day: Int) -> Response {
  database.write(request, caller, (state, tx) => {
    state.play_day(access.supervisor(state, tx.user_id, id), day, tx.now)
    http.json_of(200, replies.view(state, tx.user_id, id))
  })
}

fn history(caller: SignedIn<Text>, request: Request, id: Str, team: Str) -> Response {
  privacy.reply(caller, request, :history(id, team))
}

fn show(caller: SignedIn<Text>, request: Request, id: Str, team: Str, day: Int) -> Response {
  privacy.reply(caller, request, :day_report(id, team, day))
}

fn debrief(
  caller: SignedIn<Text>,
  request: Request,
  id: Str,
  team: Str,
  query: http.Later<replies.DebriefQuery>,
) -> Response {
  privacy.reply(caller, request, :debrief(id, team, query))
}

fn scores(caller: SignedIn<Text>, request: Request, id: Str) -> Response {
  privacy.reply(caller, request, :scores(id))
}
