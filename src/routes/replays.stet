// The route that plays a finished game again.
import server/http { Request, SignedIn }
import server/saved_state
import server/verbs { Verbs }
import ../privacy
import ../replay { Replay, Results }

pub fn add_routes(edit router: http.Router<Text>) {
  // The largest replay computes for about a minute, on a helper thread. Past `cpu` it goes on
  // behind other work, and the time limit leaves room for a slow or busy machine.
  router.with(http.Options { time_limit: 10m, cpu: 60s, cancel_on_disconnect: true }, group => {
    // It saves nothing, but another site's page could set off a `read`, and this is costly.
    group.write("POST /districts/:id/replays", play)
  })
}

fn play(caller: SignedIn<Text>, request: Request, id: Str, replay: Replay) -> Results {
  claim never uses saved_state.Store except [saved_state.Store.state]
  claim never uses files

  game = privacy.game_to_replay(caller, request, id)
  replay.check(game)
  request.compute(() => replay.play(game))
}
