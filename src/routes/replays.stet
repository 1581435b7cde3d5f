// The route that plays a finished game again.
import error
import semaphore
import tasks
import server/http { Request, SignedIn }
import server/saved_state
import server/verbs { Verbs }
import ../privacy
import ../replay { Replay, Results }

// The server works on one replay at a time, whichever core it came to.
pub locked port Turn = semaphore.Semaphore

pub fn one_at_a_time() -> semaphore.Semaphore { semaphore.Semaphore.new(1) }

pub fn add_routes(edit router: http.Router<Text>) {
  // The largest replay computes for about a minute, on a helper thread. Past `cpu` it goes on
  // behind other work, and the time limit leaves room for a slow or busy machine.
  router.with(http.Options { time_limit: 10m, cpu: 60s, cancel_on_disconnect: true }, group => {
    // It saves nothing, but another site's page could set off a `read`, and this is costly.
    group.write("POST /districts/:id/replays", play)
  })
}

fn play(caller: SignedIn<Text>, request: Request, id: Str, replay: Replay) -> Results {
  claim never uses saved_state.Store except [saved_state.Store.state]
  claim never uses files

  game = privacy.game_to_replay(caller, request, id)
  replay.check(game)
  in_turn(() => request.compute(() => replay.play(game)))
}

// Fails with 503 at once if another replay has the turn.
fn in_turn(work: fn() -> Results fails error.Error) -> Results {
  semaphore.with_permit(Turn, 0s, work) catch tasks.CancelReason(_) {
    busy = error.unavailable(code: "busy")
    fail error.with_client_message(busy, "the server is working on another replay")
  }
}
