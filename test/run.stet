// Plays the largest game that the limits allow on the built server, and kills it halfway. It's
// given the program's path in PROGRAM, a free port in PORT, and its address in URL.
import exec
import io
import json { Json }
import settings
import unix
import web

data Login is Json { name: Text, password: Text }
data Joined is Json { token: Text }

data Setup is Json { name: Text, teams: List<Text>, selling_days: Int, stall_hours: Int }
data District is Json { id: Text, status: Text, days_played: Int }

data ClassList is Json { names: List<Text> }
data Seat { promoter: Text }
data Promoters is Json { promoters: List<Seat> }

data Stop { corner: Text, at: Text }
data Resident { name: Text, need: Text, route: List<Stop>, curiosity: Int, patience: Int }

data Town is Json {
  corners: List<Text>,
  residents: List<Resident>,
  friendships: List<(Text, Text)>,
}

data Stall { corner: Text, opens: Text, closes: Text, offer: Text, talk_minutes: Int }
data Plan is Json { stalls: List<Stall> }

data Placing { team: Text, score: Int }
data Scores is Json { is_final: Bool, teams: List<Placing> }
data Day { sign_ups: Int, cancellations: Int }
data History is Json { days: List<Day> }

fn longest_name(number: Int) -> Text { "{number}".pad_start(60, 'x') }

// Every route stays on one corner, where all the stalls are, and half of the residents are too shy
// to stop at most of them. That makes the most work for a night.
fn largest_town() -> Town {
  residents = List.filled_by(1_000, who => {
    route = List.filled_by(12, leg => {
      Stop { corner: longest_name(0), at: "{(2 * leg).zero_pad(2)}:{(who % 60).zero_pad(2)}" }
    })

    Resident {
      name: longest_name(who),
      need: "calls",
      route,
      curiosity: who % 2 * 100,
      patience: 60,
    }
  })

  friendships = List.filled_by(5_000, i => {
    (longest_name(i % 1_000), longest_name((i + 1 + i / 1_000) % 1_000))
  })

  Town { corners: List.filled_by(100, i => longest_name(i)), residents, friendships }
}

// The same town with Cyrillic names of as many bytes, as Python's `json.dumps` writes it with an
// indent of 4. No other alphabet grows more than this threefold when it's escaped.
fn bulkiest_json(town: Town) -> Text {
  json.pretty(json.encode(town), "    ").replace("xx", `\u044f`)
}

fn largest_plan() -> Plan {
  offers: List<Text> = ["cheap_calls", "big_data", "family_plan", "free_gift"]
  stalls = offers.map(offer => {
    Stall { corner: longest_name(0), opens: "00:00", closes: "24:00", offer, talk_minutes: 1 }
  })

  Plan { stalls }
}

// Fills the district from the longest list, and then replaces that with one that has half of them.
// The names aren't ASCII, since those take the longest to compare.
fn fill_class(api: web.Client, url: Url, id: Str) {
  names = List.filled_by(300, i => "Я".repeat(30) + i.zero_pad(4))
  set_list(api, id, names[..200])
  for name in names[..200] {
    promoter = sign_up(url, name.replace("Я", "я"))
    _ = promoter.request("/districts/{id}/promoters", web.Request { method: "POST" })
  }

  set_list(api, id, names[100..])
  waiting = api.get_json<Promoters>("/districts/{id}/promoters").promoters
  if waiting.size != 100 {
    panic("the list should have kept half of those who were waiting")
  }
}

fn set_list(api: web.Client, id: Str, names: [Text]) {
  list = ClassList { names: copy names }
  put = web.Request { method: "PUT", body: :json(json.encode(list)) }
  _ = api.request("/districts/{id}/class-list", put)
  if api.get_json<ClassList>("/districts/{id}/class-list") != list { panic("the list has changed") }
}

fn sign_up(url: Url, name: Str) -> web.Client {
  var api = web.Client { site: web.site(url) }
  login = Login { name, password: "a long password" }
  token = api.post_json<Joined>("/join", json.encode(login)).token
  api.auth = web.bearer_from_secret(copy token, url)
  api
}

const key = "corners-and-word-2027"

fn program() -> exec.Command { settings.program("PROGRAM") else panic("PROGRAM isn't set") }

fn with_key(value: Str) -> exec.Start {
  exec.Start {
    settings: [exec.any_env("SUPERVISOR_KEY", value)],
    overrides: exec.any_environment(),
  }
}

// Only a real process shows whether an empty variable can be told from one that isn't set.
fn check_empty_key() {
  if exec.run(program(), with_key(""), timeout: 20s).code() != 2 {
    panic("an empty key didn't stop the server")
  }

  if not io.list_names(".").is_empty() { panic("the server made files despite its empty key") }
}

// Starts the server, and waits until it says that it's ready.
fn start() -> exec.Child {
  options = exec.Start { ..with_key(key), output: :pipe, error: :inherit }
  :started(server) = exec.start(program(), options) else panic("the server didn't start")
  if Exec.stream(server, :output)?.next() is none { panic("the server didn't start") }
  server
}

fn main() {
  url = settings.url("URL") else panic("URL isn't set")
  check_empty_key()
  var server = start(), api = sign_up(url, "sue")
  api.headers.push(("supervisor-key", key))

  teams = List.filled_by(10, i => "{i}".pad_start(30, 'x'))
  setup = Setup { name: longest_name(0), teams, selling_days: 60, stall_hours: 96 }
  id = api.post_json<District>("/districts", json.encode(setup)).id
  fill_class(api, url, id)
  town = largest_town()
  for body in [bulkiest_json(town), json.encode(town)] {
    _ = api.request("/districts/{id}/town", web.Request { method: "PUT", body: :json(body) })
  }

  if api.get_json<Town>("/districts/{id}/town") != town { panic("the town has changed") }
  _ = api.get("/districts/{id}/corners")
  _ = api.request("/districts/{id}/start", web.Request { method: "POST" })
  for team in teams {
    put = web.Request { method: "PUT", body: :json(json.encode(largest_plan())) }
    _ = api.request("/districts/{id}/teams/{team}/plan", put)
  }

  for day in 1..=63 {
    _ = api.request("/districts/{id}/days/{day}", web.Request { method: "POST" })
    if day == 30 {
      _ = exec.stop(server, :kill, 0s)
      server = start()
    }
  }

  scores = api.get_json<Scores>("/districts/{id}/scores")
  total = scores.teams.sum(placing => placing.score)
  if not scores.is_final or not (1 <= total <= 1_000) { panic("the scores are impossible") }
  for Placing { team, score } in scores.teams {
    _ = api.get("/districts/{id}/teams/{team}/days/1")
    days = api.get_json<History>("/districts/{id}/teams/{team}/days").days
    if days.size != 63 or days.sum(day => day.sign_ups - day.cancellations) != score {
      panic("the reports don't add up to the score")
    }
  }

  _ = api.request("/districts/{id}", web.Request { method: "DELETE" })

  // On Windows, :term is a kill.
  stopped = exec.stop(server, :term, 10s)
  if stopped is not :exited(0) and Process.system() is not :windows {
    panic("the server didn't stop cleanly")
  }
}
