// Setting up, starting and deleting a district.
import tasks
import server/scenarios { anonymous, kill, start }
import ./helpers { add_district, commuters, refusal, sign_up, station_plan, two_teams, with_server }

test "a district is set up with defaults, and a bad setup is refused" with scenarios {
  with_server(() => {
    sue = sign_up("sue")
    made = sue.post("/districts", `{"name":"Old Market","teams":["red"]}`)
    expect made.status() == 201
    expect made.int_at("setup.selling_days") == 10 and made.int_at("setup.stall_hours") == 8

    for bad in [
      `{"name":" ","teams":["red"]}`,
      `{"name":"a","teams":[]}`,
      `{"name":"a","teams":["red","red"]}`,
      `{"name":"a","teams":["Red/Blue"]}`,
      `{"name":"a","teams":["red"],"selling_days":0}`,
    ] {
      expect sue.post("/districts", bad).status() == 400
    }

    expect anonymous().post("/districts", two_teams).status() == 401
  })
}

test "a district outlasts a crash, and only its supervisor sees or deletes it" with scenarios {
  with_server(() => {
    (sue, bo) = (sign_up("sue"), sign_up("bo"))
    path = add_district(sue)
    kill()
    start([])
    expect sue.get(path).text_at("setup.name") == "Old Market"
    expect sue.get("/districts").int_at("districts.size") == 1
    expect bo.get("/districts").int_at("districts.size") == 0
    expect bo.get(path).status() == 404 and bo.delete(path).status() == 404
    expect sue.delete(path).status() == 204
    expect sue.get(path).status() == 404
  })
}

test "a member supervises at most 20 districts, even if they set up more at once" with scenarios {
  with_server(() => {
    // The limit is each supervisor's own, however many districts the others have.
    for i in 0..6 {
      sue = sign_up("sue{i}")
      made = tasks.map_index(21, _ => sue.post("/districts", two_teams))
      expect made.map(reply => reply.status()).sorted() == List.filled(20, 201) + [409]

      refused = sue.post("/districts", two_teams)
      expect refusal(refused) == "409 conflict"
      expect refused.text_at("message") == "You already supervise 20 districts. Delete one first."
    }
  })
}

test "a game needs a town to start, and then the town is fixed and teams can plan" with scenarios {
  with_server(() => {
    sue = sign_up("sue")
    path = add_district(sue)
    expect refusal(sue.post("{path}/start", "")) == "409 no_town"
    _ = sue.put("{path}/town", commuters("Lee"))
    expect refusal(sue.put("{path}/teams/red/plan", station_plan)) == "409 not_started"

    expect sue.post("{path}/start", "").status() == 200
    expect refusal(sue.post("{path}/start", "")) == "409 started"
    expect refusal(sue.put("{path}/town", commuters("Ito"))) == "409 started"
    expect sue.put("{path}/teams/red/plan", station_plan).status() == 200
    expect sue.put("{path}/teams/green/plan", station_plan).status() == 404
  })
}
