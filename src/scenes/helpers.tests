// What the scenes share. A scene runs the real server on a simulated network, disk and clock.
// A `path` is a district's, as in /districts/ID.
import json
import server/scenarios { Reply, TestClient, anonymous, as_user, main_host }
import ../clock_time { ClockTime }
import ../district { Seat }
import ../fixtures
import ../main
import ../plan
import ../replay { Change, Replay, Results }
import ../street { Stand }
import ../town

pub fn with_server(scenario: fn()) { scenarios.run(main.main, scenario) }

// The status and the error, as in "403 not_listed".
pub fn refusal(reply: Reply) -> Text { "{reply.status()} {reply.text_at("error")}" }

// The field that a 400 names.
pub fn bad_field(reply: Reply) -> Text {
  expect reply.status() == 400
  reply.text_at("field")
}

pub fn disk_files() -> Map<Text, List<u8>> { main_host().edit_disk(disk => copy disk.files) }

pub fn sign_up(name: Str) -> TestClient {
  as_user(name).with_login(anonymous().post("/join", "name={name}&password={name}+password", :form))
}

pub fn log_in(name: Str) -> TestClient {
  as_user(name)
    .with_login(anonymous().post("/login", "name={name}&password={name}+password", :form))
}

pub fn with_repeat_key(client: TestClient, key: Str) -> TestClient {
  client.with_header("Idempotency-Key", key)
}

// Adds these header lines to a request. A client can't send two of one name by itself.
pub fn send_with_lines(request: scenarios.Call, lines: [Text]) -> Reply {
  var text = "{request.method} {request.path} HTTP/1.1\r\nHost: {request.host}\r\n"
  for (name, value) in request.headers { text += "{name}: {value}\r\n" }
  for line in lines { text += "{line}\r\n" }
  text += "Content-Type: application/json\r\nContent-Length: {request.body.size}\r\n\r\n"
  scenarios.write(request.client, text + request.body, 5s)[0]
}

pub const two_teams = `{"name":"Old Market","teams":["red","blue"],"selling_days":2}`

// Returns the new district's path.
pub fn add_district(supervisor: TestClient, setup: Str = two_teams) -> Text {
  "/districts/{supervisor.post("/districts", setup).text_at("id")}"
}

pub fn supervises(member: TestClient, path: Str) -> Bool {
  member.get("/districts").contains(path.trim_prefix("/districts/"))
}

pub fn hand_over(supervisor: TestClient, path: Str, name: Str) -> Reply {
  supervisor.put("{path}/supervisor", json.object().put("name", name).finish())
}

pub fn ask(promoter: TestClient, path: Str) -> Reply { promoter.post("{path}/promoters", "") }

// Signs a promoter up, and leaves them waiting for a team.
pub fn applicant(path: Str, name: Str) -> TestClient {
  promoter = sign_up(name)
  expect ask(promoter, path).status() == 204
  promoter
}

// Sets up that many districts, has the promoter ask to join each, and returns their paths.
pub fn ask_in_many(promoter: TestClient, count: Int) -> List<Text> {
  supervisors = List.filled_by(count.ceil_div(20), i => sign_up("sue{i}"))
  paths = List.filled_by(count, i => add_district(supervisors[i / 20]))
  for path in paths { expect ask(promoter, path).status() == 204 }
  paths
}

pub fn seat(supervisor: TestClient, path: Str, promoter: Str, team: Str) -> Reply {
  supervisor.put("{path}/promoters/{promoter}", json.object().put("team", team).finish())
}

// Signs a promoter up, and puts them on a team.
pub fn recruit(supervisor: TestClient, path: Str, name: Str, team: Str) -> TestClient {
  promoter = applicant(path, name)
  expect seat(supervisor, path, name, team).status() == 200
  promoter
}

// Everyone who has a place, as "ann:red", or as "bo" while they wait.
pub fn places(supervisor: TestClient, path: Str) -> List<Text> {
  seats = json.decode<List<Seat>>(supervisor.get("{path}/promoters").json_at("promoters"))
  seats.map(it => if it.team is some(team) { "{it.promoter}:{team}" } else { it.promoter }).sorted()
}

pub fn list_of(names: [Text]) -> Text { json.object().put("names", names).finish() }

pub fn set_list(supervisor: TestClient, path: Str, names: [Text]) -> Reply {
  supervisor.put("{path}/class-list", list_of(names))
}

// The statuses of a GET, a PUT and a DELETE of the class list.
pub fn try_list(caller: TestClient, path: Str) -> List<Int> {
  list = "{path}/class-list"
  [
    caller.get(list).status(),
    set_list(caller, path, ["zed"]).status(),
    caller.delete(list).status(),
  ]
}

// The residents pass the station, one every ten minutes from 08:00. Each is a friend of the last.
pub fn commuters(family_name: Str, count: Int = 40) -> Text {
  residents = List.filled_by(count, i => {
    route: town.Route = [town.Stop { corner: "Station", at: ClockTime { minutes: 480 + 10 * i } }]
    town.Resident { name: "{family_name} {i}", need: town.Need.all[i % 3], route, curiosity: 90 }
  })

  friendships = List.filled_by(count - 1, i => (residents[i].name, residents[i + 1].name))
  json.encode(town.Layout { corners: ["Station", "{family_name} Park"], residents, friendships })
}

pub const station_plan = `
  {"stalls": [
    {"corner": "Station", "opens": "08:00", "closes": "15:00",
      "offer": "free_gift", "talk_minutes": 5}
  ]}
  `

pub fn plan_of(stands: [Stand]) -> Text {
  json.encode(plan.Plan { stalls: stands.map(it => it.stall) })
}

// These stalls for the sample town differ only in the length of their talks.
pub const steps = fixtures.stand("red", "Campus Steps", 540, 690, 15, :big_data)
pub const stand_a = fixtures.stand("red", "Campus Steps", 540, 690, 10, :big_data)
pub const plan_a = plan_of([stand_a])

pub fn play_days(supervisor: TestClient, path: Str, first: Int, last: Int) {
  for n in first..=last {
    expect supervisor.post("{path}/days/{n}", "").status() == 200
  }
}

pub fn replay_of(supervisor: TestClient, path: Str, body: Str) -> List<replay.TeamResult> {
  json.decode<Results>(supervisor.post("{path}/replays", body).body).teams
}

pub fn what_if(changes: [(Str, Int, List<Stand>)]) -> Text {
  json.encode(Replay {
    changes: changes.map(((team, from_day, stands)) => {
      Change { team, from_day, stalls: stands.map(it => it.stall) }
    }),
  })
}

// What a game is played in, as the bodies of POST /districts and PUT …/town.
pub data Stage { setup: Text, town: Text }

// A game of five days among the commuters, which suits `station_plan`.
pub fn station(residents: Int = 40) -> Stage {
  Stage { setup: two_teams, town: commuters("Lee", residents) }
}

const sample_town: [u8] = embed "../../sample/old-market.json"

// A game of the default 13 days in the sample town, which suits the stalls on Campus Steps.
pub const old_market = Stage {
  setup: `{"name":"Old Market","teams":["red","blue"]}`,
  town: sample_town.utf8_lossy(),
}

// Returns the path of a game that has started, and has no promoters. Each team has its own `stands`
// from day 1, and one that has none hasn't made a plan.
pub fn start_district(
  supervisor: TestClient,
  stage: Stage,
  stands: [Stand] = [],
  days_played: Int = 0,
) -> Text {
  path = add_district(supervisor, stage.setup)
  expect supervisor.put("{path}/town", stage.town).status() == 204
  expect supervisor.post("{path}/start", "").text_at("status") == "playing"
  for team, own in stands.group_by(it => it.team) {
    expect supervisor.put("{path}/teams/{team}/plan", plan_of(own)).status() == 200
  }

  play_days(supervisor, path, 1, days_played)
  path
}

// Sue supervises, Ann is on red and Bo is on blue. A scene adds anyone else that it needs.
pub data Game { path: Text, sue: TestClient, ann: TestClient, bo: TestClient }

pub fn start_game(stage: Stage = station(), stands: [Stand] = [], days_played: Int = 0) -> Game {
  sue = sign_up("sue")
  path = start_district(sue, stage, stands, days_played)
  Game { path, sue, ann: recruit(sue, path, "ann", "red"), bo: recruit(sue, path, "bo", "blue") }
}
