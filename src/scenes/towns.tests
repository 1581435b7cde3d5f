// Setting a district's town, and counting its passersby.
import server/scenarios { start }
import ../fixtures
import ../main
import ./helpers {
  add_district, bad_field, commuters, log_in, old_market, plan_of, play_days, recruit, refusal,
  replay_of, sign_up, with_server,
}

test "promoters can count passersby, but only the supervisor sees or sets the town" with scenarios {
  with_server(() => {
    sue = sign_up("sue")
    path = add_district(sue)
    ann = recruit(sue, path, "ann", "red")
    expect refusal(ann.get("{path}/corners")) == "409 no_town"

    layout = commuters("Lee")
    expect bad_field(sue.put("{path}/town", layout.replace(`["Station",`, "[")))
      == "residents[0].route[0].corner"
    expect sue.put("{path}/town", layout).status() == 204
    expect sue.get("{path}/town").body == layout

    expect ann.get("{path}/corners").json_at("corners.0.hours.0") == `{"hour":8,"passersby":6}`
    expect ann.get("{path}/town").status() == 403
    expect ann.put("{path}/town", layout).status() == 403
  })
}

const lone_walker = `
  {"corners": ["Pier", "Park", "Alley"], "residents": [
    {"name": "Ada", "need": "data", "curiosity": 100,
      "route": [{"corner": "Pier", "at": "09:00"}, {"corner": "Park", "at": "09:05"}]}
  ]}
  `

test "a second town replaces the first, and is the one that's played" with scenarios {
  with_server(() => {
    sue = sign_up("sue")
    path = add_district(sue, old_market.setup)
    expect sue.put("{path}/town", old_market.town).status() == 204
    expect sue.put("{path}/town", lone_walker).status() == 204
    shown = sue.get("{path}/town")
    expect shown.int_at("residents.0.patience") == 5 and shown.json_at("friendships") == "[]"

    counts = sue.get("{path}/corners")
    expect counts.int_at("corners.size") == 3
    expect counts.json_at("corners.0") == `{"corner":"Pier","hours":[{"hour":9,"passersby":1}]}`
    expect counts.json_at("corners.1") == `{"corner":"Park","hours":[{"hour":9,"passersby":1}]}`
    expect counts.json_at("corners.2") == `{"corner":"Alley","hours":[]}`

    expect sue.post("{path}/start", "").status() == 200
    stands = ["Park", "Pier"].map(corner => fixtures.stand("red", corner, 540, 600, 10, :big_data))
    expect sue.put("{path}/teams/red/plan", plan_of(stands)).status() == 200
    play_days(sue, path, 1, 1)

    // Ada is still talking on the pier as she passes the park.
    report = sue.get("{path}/teams/red/days/1")
    expect ["passed", "missed", "talks"].map(it => report.int_at("stalls.0.{it}")) == [1, 0, 0]
    expect ["passed", "missed", "talks"].map(it => report.int_at("stalls.1.{it}")) == [1, 0, 1]
  })
}

// The only resident passes the station at 23:00, and again at this time.
fn late_walk(last: Str) -> Text {
  route =
    `[{"corner":"Station","at":"23:00"},{"corner":"Station","at":"LAST"}]`.replace("LAST", last)
  `{"corners":["Station"],"residents":[{"name":"Ada","need":"calls","route":ROUTE}]}`.replace(
    "ROUTE",
    route,
  )
}

test "a route may end at 23:59 but not at 24:00, when a stall may still close" with scenarios {
  with_server(() => {
    sue = sign_up("sue")
    path = add_district(sue)
    expect bad_field(sue.put("{path}/town", late_walk("24:00"))) == "residents[0].route[1].at"
    expect refusal(sue.get("{path}/corners")) == "409 no_town"

    expect sue.put("{path}/town", late_walk("23:59")).status() == 204
    _ = sue.post("{path}/start", "")
    last_stall = plan_of([fixtures.stand("red", "Station", 1410, 1440, 10)])
    expect sue.put("{path}/teams/red/plan", last_stall).status() == 200
    play_days(sue, path, 1, 1)
    expect sue.get("{path}/teams/red/days/1").int_at("stalls.0.passed") == 1
  })
}

// A release that accepted stops at 24:00 saved this game of Sue's in a scene, after its first day.
// Each line of the replies has a path, and what that release sent for it once the game was over.
const midnight_game = embed "../../golden/midnight/data/"
const midnight_replies: [u8] = embed "../../golden/midnight/replies.txt"

test "a saved game with stops at 24:00 opens, and plays on to the same results" with scenarios {
  scenarios.run(main.main, autostart: false, () => {
    for (name, bytes) in midnight_game { scenarios.write_file("data/{name}", bytes) }
    start([])
    sue = log_in("sue")
    path = "/districts/{sue.get("/districts").text_at("districts.0.id")}"
    play_days(sue, path, 2, 5)
    for line in midnight_replies.utf8_lossy().lines() {
      (part, body) = line.cut(' ')
      expect sue.get("{path}/{part}").body == body
    }

    expect replay_of(sue, path, `{"runs":1}`)[1].scores == [0]
  })
}
