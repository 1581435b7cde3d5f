// A class list, and whom it lets ask to join.
import tasks
import server/scenarios { TestClient, anonymous, power_loss, start }
import ./helpers {
  Game, add_district, ask, bad_field, list_of, places, play_days, recruit, refusal, seat, set_list,
  sign_up, start_game, try_list, with_server,
}

test "only the supervisor sees, replaces or deletes a class list" with scenarios {
  with_server(() => {
    (sue, bo) = (sign_up("sue"), sign_up("bo"))
    path = add_district(sue)
    ann = recruit(sue, path, "ann", "red")
    _ = ask(bo, path)
    expect try_list(sue, path) == [404, 204, 204]

    for names in [list_of(["ann", "bo"]), list_of(["cy ", "BO"])] {
      expect sue.put("{path}/class-list", names).status() == 204
      expect try_list(ann, path) == [403, 403, 403]
      expect try_list(bo, path) == [404, 404, 404]
      expect try_list(anonymous(), path) == [401, 401, 401]
      expect sue.get("{path}/class-list").body == names
    }

    expect sue.get("{add_district(sue)}/class-list").status() == 404
    expect sue.delete(path).status() == 204
    expect try_list(sue, path) == [404, 404, 404]
  })
}

test "a class list has up to 200 different names, of 1 to 64 bytes" with scenarios {
  with_server(() => {
    sue = sign_up("sue")
    path = add_district(sue)
    longest = List.filled_by(200, i => "{i}".pad_start(64, '<'))
    expect sue.put("{path}/class-list", list_of(longest).replace("<", `\u003c`)).status() == 204

    for bad in ["", " ", "\u{3000}", "é".repeat(32) + "e", "DEE"] {
      expect bad_field(set_list(sue, path, ["dee", bad])) == "names[1]"
    }

    expect bad_field(set_list(sue, path, longest + ["dee"])) == "names"
    expect bad_field(sue.put("{path}/class-list", `{}`)) == "names"
    expect sue.get("{path}/class-list").body == list_of(longest)
  })
}

test "a class list can be set during a game, and after it" with scenarios {
  with_server(() => {
    Game { path, sue, .. } = start_game()
    cy = sign_up("cy")
    expect set_list(sue, path, ["cy"]).status() == 204 and ask(cy, path).status() == 204
    play_days(sue, path, 1, 5)
    expect sue.get(path).text_at("status") == "finished"
    expect set_list(sue, path, []).status() == 204 and places(sue, path) == ["ann:red", "bo:blue"]
  })
}

test "a class list clears out strangers, and keeps them out until it's deleted" with scenarios {
  set_time_limit(120s)
  with_server(() => {
    (sue, bo) = (sign_up("sue"), sign_up("bo"))
    path = add_district(sue)
    list = "{path}/class-list"
    ann = recruit(sue, path, "ann", "red")
    strangers = List.filled_by(199, i => sign_up("stranger{i}"))
    for stranger in strangers { expect ask(stranger, path).status() == 204 }
    expect ask(bo, path).status() == 409

    // In a full district, being listed gives no place, and not being listed is what's reported.
    everyone = List.filled_by(199, i => "stranger{i}") + ["bo"]
    expect set_list(sue, path, everyone).status() == 204 and places(sue, path).size == 200
    expect ask(bo, path).status() == 409 and refusal(ask(sign_up("zed"), path)) == "403 not_listed"

    expect set_list(sue, path, ["BO", "cy"]).status() == 204
    expect places(sue, path) == ["ann:red"]
    expect refusal(ask(strangers[0], path)) == "403 not_listed"
    expect ask(bo, path).status() == 204
    cy = sign_up("cy")
    expect ask(cy, path).status() == 204
    expect refusal(ask(sue, path)) == "409 is_supervisor"

    // Ann isn't listed, so she has her place only until she leaves.
    expect ask(ann, path).status() == 204 and places(sue, path) == ["ann:red", "bo", "cy"]
    expect try_list(ann, path) == [403, 403, 403] and try_list(bo, path) == [404, 404, 404]
    expect ann.delete("{path}/promoters/ann").status() == 204
    expect refusal(ask(ann, path)) == "403 not_listed"

    expect bad_field(set_list(sue, path, ["dee", "eli", "Dee"])) == "names[2]"
    expect set_list(sue, path, everyone + ["dee"]).status() == 400
    power_loss()
    start([])
    expect sue.get(list).body == `{"names":["BO","cy"]}` and places(sue, path) == ["bo", "cy"]

    expect seat(sue, path, "bo", "blue").status() == 200
    expect set_list(sue, path, []).status() == 204 and places(sue, path) == ["bo:blue"]
    expect sue.get(list).body == `{"names":[]}` and refusal(ask(cy, path)) == "403 not_listed"
    for _ in 0..2 { expect sue.delete(list).status() == 204 }
    expect sue.get(list).status() == 404 and ask(cy, path).status() == 204
  })
}

test "someone who asks just as a list without them is set is left out" with scenarios {
  with_server(() => {
    (sue, cy, dee) = (sign_up("sue"), sign_up("cy"), sign_up("dee"))
    path = add_district(sue)
    _ = recruit(sue, path, "bo", "blue")
    _ = ask(cy, path)
    setter = each(0, 1)
    replies = simulate(only: [], () => tasks.map_index(2, i => {
      if i == setter { set_list(sue, path, ["cy"]) } else { ask(dee, path) }
    }))

    expect replies[setter].status() == 204
    expect replies[1 - setter].status() == 204 or refusal(replies[1 - setter]) == "403 not_listed"
    expect places(sue, path) == ["bo:blue", "cy"]
  })
}

test "a listed name lets in the account that it logs in to, and only in its district"
    with scenarios {
  with_server(() => {
    sue = sign_up("sue")
    (path, other) = (add_district(sue), add_district(sue))
    accounts = ["Zoë", "ann@example.com", "strasse", "Straße", "kim", "\u{212A}im"].map(name => {
      sign_up(name.percent_encode())
    })

    for account in accounts { _ = (ask(account, path), ask(account, other)) }
    _ = set_list(sue, path, ["ZOE\u{308}", "Ann@Example.com ", "STRASSE", "KIM"])
    expect places(sue, path) == ["Zoë", "ann@example.com", "kim", "strasse"]
    expect accounts.map(account => ask(account, path).status()) == [204, 204, 204, 403, 204, 403]
    expect places(sue, other).size == 6
  })
}

fn replies_about_cy(supervisor: TestClient, path: Str) -> List<(Int, Text)> {
  [
    set_list(supervisor, path, ["cy", "CY"]),
    set_list(supervisor, path, ["CY"]),
    supervisor.get("{path}/class-list"),
    supervisor.get("{path}/promoters"),
    supervisor.delete("{path}/class-list"),
  ].map(reply => (reply.status(), reply.body))
}

test "no reply about a class list tells whether a name has an account" with scenarios {
  with_server(() => {
    sue = sign_up("sue")
    path = add_district(sue)
    without_account = replies_about_cy(sue, path)
    _ = sign_up("cy")
    expect replies_about_cy(sue, path) == without_account
  })
}
