// The routes that play a day, and show what came of it.
import json { Json }
import server/http { Request, Response, SignedIn }
import server/verbs { Verbs }
import ../access
import ../customers { Placing, Tally }
import ../report { Report }
import ../state { database, play_nights }
import ./districts

pub fn add_routes(edit router: http.Router<Text>) {
  router.write("POST /districts/:id/days/:day", play)
  router.read("GET /districts/:id/teams/:team/days", history)
  router.read("GET /districts/:id/teams/:team/days/:day", show)
  router.read("GET /districts/:id/scores", scores)
  router.background(() => play_nights())
}

fn play(caller: SignedIn<Text>, request: Request, id: Str, day: Int) -> Response {
  database.write(request, caller, (state, tx) => {
    state.play_day(access.supervisor(state, tx.user_id, id), day, tx.now)
    http.json_of(200, districts.view(state, tx.user_id, id))
  })
}

data DaySummary { day: Int, sign_ups: Int, cancellations: Int, tally: Tally }
data History is Json { days: List<DaySummary> }

fn history(caller: SignedIn<Text>, request: Request, id: Str, team: Str) -> History {
  database.read(request, state => {
    History { days: state.reports(access.team(state, caller.id, id, team)).map(summary) }
  })
}

fn summary(report: Report) -> DaySummary {
  Report { day, sign_ups, cancellations, tally, .. } = report
  DaySummary { day, sign_ups: sign_ups.size, cancellations: cancellations.size, tally }
}

fn show(caller: SignedIn<Text>, request: Request, id: Str, team: Str, day: Int) -> Report {
  database.read(request, state => state.report(access.team(state, caller.id, id, team), day))
}

data Scores is Json { days_played: Int, is_final: Bool, teams: List<Placing> }

fn scores(caller: SignedIn<Text>, request: Request, id: Str) -> Scores {
  database.read(request, state => {
    by = access.player(state, caller.id, id)
    is_final = state.district(by).status is :finished
    Scores { days_played: state.days_played(by), is_final, teams: state.ranking(by) }
  })
}
