// Plays the largest game that the limits allow on the built server, kills it halfway, and then
// debriefs, replays and hands it over. It's given the program's path in PROGRAM, a free port in
// PORT, and its address in URL.
import exec
import io
import json { Json }
import settings
import tasks
import unix
import web

const key = "corners-and-word-2027"  // the server's SUPERVISOR_KEY

data Login is Json { name: Text, password: Text }
data Joined is Json { token: Text }

data Setup is Json { name: Text, teams: List<Text>, selling_days: Int, stall_hours: Int }
data District is Json { id: Text, status: Text, days_played: Int }

data ClassList is Json { names: List<Text> }
data Seat { promoter: Text }
data Promoters is Json { promoters: List<Seat> }
data Successor is Json { name: Text }

data Stop { corner: Text, at: Text }
data Resident { name: Text, need: Text, route: List<Stop>, curiosity: Int, patience: Int }

data Town is Json {
  corners: List<Text>,
  residents: List<Resident>,
  friendships: List<(Text, Text)>,
}

data Stall { corner: Text, opens: Text, closes: Text, offer: Text, talk_minutes: Int }
data Plan is Json { stalls: List<Stall> }

data Placing { team: Text, score: Int }
data Scores is Json { is_final: Bool, teams: List<Placing> }
data Day { sign_ups: Int, cancellations: Int }
data History is Json { days: List<Day> }
data Row { sign_ups: Int, stayed: Int }
data Debrief is Json { rows: List<Row> }

data Change { team: Text, from_day: Int, stalls: List<Stall> }
data Replay is Json { runs: Int, changes: List<Change> }
data TeamResult { team: Text, actual: Int, scores: List<Int> }
data Results is Json { teams: List<TeamResult> }

fn program() -> exec.Command { settings.program("PROGRAM") else panic("PROGRAM isn't set") }

fn with_key(value: Str) -> exec.Start {
  exec.Start {
    settings: [exec.any_env("SUPERVISOR_KEY", value)],
    overrides: exec.any_environment(),
  }
}

// Only a real process shows whether an empty variable can be told from one that isn't set.
fn check_empty_key() {
  if exec.run(program(), with_key(""), timeout: 20s).code() != 2 {
    panic("an empty key didn't stop the server")
  }

  if not io.list_names(".").is_empty() { panic("the server made files despite its empty key") }
}

// Starts the server, and waits until it says that it's ready.
fn start() -> exec.Child {
  options = exec.Start { ..with_key(key), output: :pipe, error: :inherit }
  :started(server) = exec.start(program(), options) else panic("the server didn't start")
  if Exec.stream(server, :output)?.next() is none { panic("the server didn't start") }
  server
}

fn check_clean_stop(take server: exec.Child) {
  // On Windows, :term is a kill.
  stopped = exec.stop(server, :term, 10s)
  if stopped is not :exited(0) and Process.system() is not :windows {
    panic("the server didn't stop cleanly")
  }
}

// Sends a request, and panics unless it `gets` that status, with that error if it's a refusal, as
// in "503 busy". So a step that fails is the one that's blamed.
fn call(
  api: web.Client,
  method: Str,
  path: Url,
  body: Str = "",
  gets: Str = "200",
  timeout: Duration? = none,
) -> web.Response {
  request = web.Request {
    method,
    body: if body.is_empty() { :empty } else { :json(body) },
    timeout,
  }

  :response(reply) = api.send(path, request) else panic("there was no reply")
  got = if reply.ok() {
    "{reply.status}"
  } else {
    "{reply.status} {reply.json().at("error").text()}"
  }

  if got != gets {
    Log.line("{method} {Str(path)} got {got}, and not {gets}")
    panic("a request got the wrong reply")
  }

  reply
}

fn fetch<T: Json + Owned>(api: web.Client, path: Url) -> T {
  call(api, "GET", path).parse_json<T>()
}

fn sign_up(url: Url, name: Str) -> web.Client {
  var api = web.Client { site: web.site(url) }
  login = Login { name, password: "a long password" }
  token = call(api, "POST", "/join", json.encode(login)).parse_json<Joined>().token
  api.auth = web.bearer_from_secret(copy token, url)
  api
}

fn sign_up_supervisor(url: Url, name: Str) -> web.Client {
  var api = sign_up(url, name)
  api.headers.push(("supervisor-key", key))
  api
}

// Returns the new district's id.
fn add_district(api: web.Client, setup: Setup) -> Text {
  call(api, "POST", "/districts", json.encode(setup), gets: "201").parse_json<District>().id
}

fn play_days(api: web.Client, id: Str, first: Int, last: Int) {
  for day in first..=last { _ = call(api, "POST", "/districts/{id}/days/{day}") }
}

fn longest_name(number: Int) -> Text { "{number}".pad_start(60, 'x') }

// Every route stays on one corner, where all the stalls are, and half of the residents are too shy
// to stop at most of them. That makes the most work for a night.
fn largest_town() -> Town {
  residents = List.filled_by(1_000, who => {
    route = List.filled_by(12, leg => {
      Stop { corner: longest_name(0), at: "{(2 * leg).zero_pad(2)}:{(who % 60).zero_pad(2)}" }
    })

    Resident {
      name: longest_name(who),
      need: "calls",
      route,
      curiosity: who % 2 * 100,
      patience: 60,
    }
  })

  friendships = List.filled_by(5_000, i => {
    (longest_name(i % 1_000), longest_name((i + 1 + i / 1_000) % 1_000))
  })

  Town { corners: List.filled_by(100, i => longest_name(i)), residents, friendships }
}

// The same town with Cyrillic names of as many bytes, as Python's `json.dumps` writes it with an
// indent of 4. No other alphabet grows more than this threefold when it's escaped.
fn bulkiest_json(town: Town) -> Text {
  json.pretty(json.encode(town), "    ").replace("xx", `\u044f`)
}

fn largest_plan() -> Plan {
  offers: List<Text> = ["cheap_calls", "big_data", "family_plan", "free_gift"]
  stalls = offers.map(offer => {
    Stall { corner: longest_name(0), opens: "00:00", closes: "24:00", offer, talk_minutes: 1 }
  })

  Plan { stalls }
}

fn listed_name(number: Int) -> Text { "Я".repeat(30) + number.zero_pad(4) }

// Fills the district from the longest list, and then replaces that with one that has half of them.
// The names aren't ASCII, since those take the longest to compare.
fn fill_class(api: web.Client, url: Url, id: Str) {
  names = List.filled_by(300, i => listed_name(i))
  set_list(api, id, names[..200])
  for name in names[..200] {
    promoter = sign_up(url, name.replace("Я", "я"))
    _ = call(promoter, "POST", "/districts/{id}/promoters", gets: "204")
  }

  set_list(api, id, names[100..])
  waiting = fetch<Promoters>(api, "/districts/{id}/promoters").promoters
  if waiting.size != 100 {
    panic("the list should have kept half of those who were waiting")
  }
}

fn set_list(api: web.Client, id: Str, names: [Text]) {
  list = ClassList { names: copy names }
  _ = call(api, "PUT", "/districts/{id}/class-list", json.encode(list), gets: "204")
  if fetch<ClassList>(api, "/districts/{id}/class-list") != list { panic("the list has changed") }
}

// Returns the id of a game that has started, in which every team has a plan.
fn start_largest_game(api: web.Client, url: Url) -> Text {
  teams = List.filled_by(10, i => "{i}".pad_start(30, 'x'))
  id = add_district(api, Setup { name: longest_name(0), teams, selling_days: 60, stall_hours: 96 })
  fill_class(api, url, id)
  town = largest_town()
  for body in [bulkiest_json(town), json.encode(town)] {
    _ = call(api, "PUT", "/districts/{id}/town", body, gets: "204")
  }

  if fetch<Town>(api, "/districts/{id}/town") != town { panic("the town has changed") }
  _ = call(api, "GET", "/districts/{id}/corners")
  _ = call(api, "POST", "/districts/{id}/start")
  for team in teams {
    _ = call(api, "PUT", "/districts/{id}/teams/{team}/plan", json.encode(largest_plan()))
  }

  id
}

// The final scores have to agree with each team's reports and debrief.
fn check_scores(api: web.Client, id: Str, scores: Scores) {
  total = scores.teams.sum(placing => placing.score)
  if not scores.is_final or not (1 <= total <= 1_000) { panic("the scores are impossible") }
  for Placing { team, score } in scores.teams {
    _ = call(api, "GET", "/districts/{id}/teams/{team}/days/1")
    days = fetch<History>(api, "/districts/{id}/teams/{team}/days").days
    if days.size != 63 or days.sum(day => day.sign_ups - day.cancellations) != score {
      panic("the reports don't add up to the score")
    }

    rows = fetch<Debrief>(api, "/districts/{id}/teams/{team}/debrief").rows
    if rows.sum(row => row.stayed) != score
        or rows.sum(row => row.sign_ups) != days.sum(day => day.sign_ups) {
      panic("the debrief doesn't add up to the reports")
    }
  }
}

// It has the most changes, and every letter of its names is escaped.
fn largest_replay(scores: Scores, runs: Int) -> Text {
  changes = List.filled_by(20, i => {
    Change { team: scores.teams[i % 10].team, from_day: 1 + i, stalls: largest_plan().stalls }
  })

  json.pretty(json.encode(Replay { runs, changes }), "    ").replace("x", `\u0078`)
}

fn check_largest_replay(api: web.Client, id: Str, scores: Scores) {
  runs = Env.get("REPLAY_RUNS")?.to_int() else 10  // slow/largest-replay.sh asks for all 30.
  reply = call(api, "POST", "/districts/{id}/replays", largest_replay(scores, runs), timeout: 10m)
  results = reply.parse_json<Results>().teams
  for Placing { team, score } in scores.teams {
    if not results.any(it => it.team == team and it.actual == score and it.scores.size == runs) {
      panic("the replay has left out a team")
    }
  }
}

// Returns the id of a small game that has one selling day.
fn small_game(api: web.Client, days_played: Int) -> Text {
  id = add_district(api, Setup { name: "Small", teams: ["red"], selling_days: 1, stall_hours: 96 })
  whole = largest_town()
  town = Town { ..whole, residents: copy whole.residents[..10], friendships: [] }
  _ = call(api, "PUT", "/districts/{id}/town", json.encode(town), gets: "204")
  _ = call(api, "POST", "/districts/{id}/start")
  play_days(api, id, 1, days_played)
  id
}

// Tom supervises a game that's over, and one that Ann is playing in.
data Others { tom: web.Client, ann: web.Client, over: Text, playing: Text }

fn others_at(url: Url) -> Others {
  tom = sign_up_supervisor(url, "tom")
  (over, playing, ann) = (small_game(tom, 4), small_game(tom, 0), sign_up(url, "ann"))
  _ = call(ann, "POST", "/districts/{playing}/promoters", gets: "204")
  _ = call(tom, "PUT", "/districts/{playing}/promoters/ann", `{"team":"red"}`)
  Others { tom, ann, over, playing }
}

fn Others.ask_for_replay(self, body: Str = `{}`, gets: Str) {
  _ = call(@tom, "POST", "/districts/{@over}/replays", body, gets)
}

// A scene can't show this, since there a replay takes no time.
fn Others.carry_on_during_replay(self) {
  _ = tasks.sleep(1s)
  began = Clock.monotonic()
  _ = call(@ann, "PUT", "/districts/{@playing}/teams/red/plan", json.encode(largest_plan()))
  _ = call(@tom, "POST", "/districts/{@playing}/days/1")
  _ = call(@ann, "POST", "/districts/{@over}/replays", `{}`, gets: "404 not_found")
  _ = call(@tom, "POST", "/districts/{@playing}/replays", `{}`, gets: "409 not_finished")
  @ask_for_replay(`{"changes":[{"team":"blue","from_day":1,"stalls":[]}]}`, gets: "400 bad_request")
  if Clock.monotonic() - began > 1s { panic("the replay held up other requests") }

  // These are enough to reach every core.
  _ = tasks.map_index(16, _ => @ask_for_replay(gets: "503 busy"))
}

// This name is on the class list, but `fill_class` gives it no account.
const successor_name = listed_name(299)

fn hand_over(sue: web.Client, id: Str, name: Str, gets: Str) {
  _ = call(sue, "PUT", "/districts/{id}/supervisor", json.encode(Successor { name }), gets)
}

fn hand_over_during_replay(sue: web.Client, successor: web.Client, others: Others, id: Str) {
  _ = call(successor, "POST", "/districts/{id}/promoters", gets: "204")
  hand_over(sue, id, "Я".repeat(32_000), gets: "404 not_found")
  hand_over(sue, id, successor_name, gets: "204")
  _ = call(sue, "POST", "/districts/{id}/replays", `{}`, gets: "404 not_found")
  others.ask_for_replay(gets: "503 busy")  // Hers is still running.
}

// A replay whose caller hangs up has to stop, and let the next one start.
fn check_hang_up(api: web.Client, others: Others, id: Str) {
  impatient = web.Request { method: "POST", body: :json(`{"runs":30}`), timeout: 1s }
  if api.send("/districts/{id}/replays", impatient) is :response(_) {
    panic("the caller was answered before they could hang up")
  }

  _ = tasks.sleep(2s)
  others.ask_for_replay(gets: "200")
}

fn main() {
  url = settings.url("URL") else panic("URL isn't set")
  check_empty_key()
  var server = start()
  sue = sign_up_supervisor(url, "sue")
  id = start_largest_game(sue, url)

  play_days(sue, id, 1, 30)
  _ = exec.stop(server, :kill, 0s)
  server = start()
  play_days(sue, id, 31, 63)
  scores = fetch<Scores>(sue, "/districts/{id}/scores")
  check_scores(sue, id, scores)

  // Sue hands the district over while she waits for her replay.
  (successor, others) = (sign_up(url, successor_name), others_at(url))
  _ = tasks.all(
    () => check_largest_replay(sue, id, scores),
    () => {
      others.carry_on_during_replay()
      hand_over_during_replay(sue, successor, others, id)
    },
  )

  others.ask_for_replay(gets: "200")  // The server is free again.
  check_hang_up(successor, others, id)
  if fetch<Scores>(successor, "/districts/{id}/scores") != scores {
    panic("the handover has changed the scores")
  }

  _ = call(successor, "DELETE", "/districts/{id}", gets: "204")
  check_clean_stop(server)
}
