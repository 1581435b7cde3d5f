// The routes that play a day, and show what came of it.
import server/http { Request, Response, SignedIn }
import server/verbs { Verbs }
import ../access
import ../replies { History, Scores }
import ../report { Report }
import ../state { database, play_nights }

pub fn add_routes(edit router: http.Router<Text>) {
  router.write("POST /districts/:id/days/:day", play)
  router.read("GET /districts/:id/teams/:team/days", history)
  router.read("GET /districts/:id/teams/:team/days/:day", show)
  router.read("GET /districts/:id/scores", scores)
  router.background(() => play_nights())
}

fn play(caller: SignedIn<Text>, request: Request, id: Str, day: Int) -> Response {
  database.write(request, caller, (state, tx) => {
    state.play_day(access.supervisor(state, tx.user_id, id), day, tx.now)
    http.json_of(200, replies.view(state, tx.user_id, id))
  })
}

fn history(caller: SignedIn<Text>, request: Request, id: Str, team: Str) -> History {
  database.read(request, state => replies.history(state, caller.id, id, team))
}

fn show(caller: SignedIn<Text>, request: Request, id: Str, team: Str, day: Int) -> Report {
  database.read(request, state => replies.day_report(state, caller.id, id, team, day))
}

fn scores(caller: SignedIn<Text>, request: Request, id: Str) -> Scores {
  database.read(request, state => replies.scores(state, caller.id, id))
}
