// Answers every GET, and proves that none depends on what its caller may not see. package.stet lets
// no other module read the store outside a change.
import error
import server/http { SignedIn }
import ./access
import ./replay { RealGame }
import ./replies
import ./state { database, State }

// Every GET route that reads the stored data, with its parameters.
pub type Get =
  | districts
  | my_teams(cursor: Text)
  | view(id: Text)
  | promoters(id: Text)
  | class_list(id: Text)
  | layout(id: Text)
  | corners(id: Text)
  | team_plan(id: Text, team: Text)
  | history(id: Text, team: Text)
  | day_report(id: Text, team: Text, day: Int)
  | debrief(id: Text, team: Text, query: http.Later<replies.DebriefQuery>)
  | scores(id: Text)

pub fn reply(caller: SignedIn<Text>, request: http.Request, get: Get) -> http.Response {
  database.read(request, state => reply_to(state, caller, get))
}

fn reply_to(state: State, caller: SignedIn<Text>, get: Get) -> http.Response {
  member = caller.id
  match get {
    :districts => http.json_of(200, replies.districts(state, caller))
    :my_teams(cursor) => http.json_of(200, replies.my_teams(state, caller, cursor))
    :view(id) => http.json_of(200, replies.view(state, member, id))
    :promoters(id) => http.json_of(200, replies.promoters(state, member, id))
    :class_list(id) => http.json_of(200, replies.class_list(state, member, id))
    :layout(id) => http.json_of(200, replies.layout(state, member, id))
    :corners(id) => http.json_of(200, replies.corners(state, member, id))
    :team_plan(id, team) => replies.with_etag(replies.team_plan(state, member, id, team))
    :history(id, team) => http.json_of(200, replies.history(state, member, id, team))
    :day_report(id, team, day) => {
      http.json_of(200, replies.day_report(state, member, id, team, day))
    }
    :debrief(id, team, query) => http.json_of(200, replies.debrief(state, member, id, team, query))
    :scores(id) => http.json_of(200, replies.scores(state, member, id))
  }
}

type Outcome = replied(http.Response) | refused(error.Error)

fn outcome_of(state: State, caller: SignedIn<Text>, get: Get) -> Outcome {
  :replied(reply_to(state, caller, get) catch refusal { return :refused(refusal) })
}

// If two sets of data look alike to the caller, then every reply and refusal is the same for both.
pub fn secrets_change_no_reply(
  one: State,
  other: State,
  caller: SignedIn<Text>,
  get: Get,
) -> ProofOnly<Bool> fails nothing {
  claim result

  // The proof is much quicker with this step.
  if get is :scores(id) {
    proof one.ranks_alike(other, caller.id, id)
  }

  (first, second) = (outcome_of(one, caller, get), outcome_of(other, caller, get))
  proof_only(if one.looks_like(other, caller.id) { identical(first, second) })
}

// A replay is a POST, but it only reads, and this is all that it reads.
pub fn game_to_replay(caller: SignedIn<Text>, request: http.Request, id: Str) -> RealGame {
  database.read(request, state => game_for(state, caller.id, id))
}

fn game_for(state: State, member: Str, id: Str) -> RealGame {
  state.finished_game(access.supervisor(state, member, id))
}

// So the real game's hidden dice, like every other secret, change nothing that a replay is given.
pub fn secrets_change_no_replay(one: State, other: State, member: Str, id: Str) -> ProofOnly<Bool>
    fails nothing {
  claim result

  (first, second) = (game_or_refusal(one, member, id), game_or_refusal(other, member, id))
  proof_only(if one.looks_like(other, member) { identical(first, second) })
}

type Lookup = found(RealGame) | refused(error.Error)

fn game_or_refusal(state: State, member: Str, id: Str) -> Lookup {
  :found(game_for(state, member, id) catch refusal { return :refused(refusal) })
}
