// SUPERVISOR_KEY: what needs it, where it mustn't appear, and which keys the server starts with.
import shlex
import server/scenarios {
  TestClient, anonymous, checkpoint, count_writes_containing, kill, run_command, start,
}
import ../main
import ./helpers {
  Game, add_district, applicant, bad_field, commuters, disk_files, hand_over, old_market, play_days,
  recruit, refusal, send_with_lines, sign_up, start_game, steps, supervises, try_list, two_teams,
  with_repeat_key, with_server,
}

const right_key = "corners-and-word-2027"

fn with_key(client: TestClient, key: Str) -> TestClient {
  client.with_header("Supervisor-Key", key)
}

test "on a server with a key, only setting up a district needs it" with scenarios {
  with_server(() => {
    sue = sign_up("sue")
    path = add_district(sue)
    start(["SUPERVISOR_KEY={right_key}"])
    refused = sue.post("/districts", two_teams)
    expect refusal(refused) == "403 supervisor_key"
    for wrong in ["corners-and-word-202", "CORNERS-AND-WORD-2027", "{right_key}7", ""] {
      reply = with_key(sue, wrong).post("/districts", two_teams)
      expect reply.status() == 403 and reply.body == refused.body
    }

    expect sue.get("/districts").int_at("districts.size") == 1
    expect with_key(sue, right_key).post("/districts", two_teams).status() == 201
    expect with_key(anonymous(), right_key).post("/districts", two_teams).status() == 401
    expect anonymous().post("/districts", two_teams).status() == 401

    expect sue.put("{path}/town", commuters("Lee")).status() == 204
    expect sue.post("{path}/start", "").status() == 200
    play_days(sue, path, 1, 1)
    _ = recruit(sue, path, "ann", "red")

    shortest = "sixteen bytes..."
    start(["SUPERVISOR_KEY={shortest}"])
    expect with_key(sue, right_key).post("/districts", two_teams).status() == 403
    expect with_key(sue, shortest).post("/districts", two_teams).status() == 201
    play_days(sue, path, 2, 2)
    expect try_list(sue, path) == [404, 204, 204]
    expect sue.delete(path).status() == 204
  })
}

test "a handover needs no key, and doesn't let its successor set up a district" with scenarios {
  with_server(() => {
    Game { path, sue, .. } = start_game(old_market, [steps], days_played: 3)
    sam = applicant(path, "sam")
    start(["SUPERVISOR_KEY={right_key}"])
    expect hand_over(sue, path, "sam").status() == 204 and supervises(sam, path)
    expect refusal(sam.post("/districts", two_teams)) == "403 supervisor_key"
  })
}

test "a server without a key ignores the header" with scenarios {
  with_server(() => {
    sue = sign_up("sue")
    expect with_key(sue, "one").post("/districts", two_teams).status() == 201
    twice: List<Text> = ["Supervisor-Key: one", "Supervisor-Key: another"]
    expect send_with_lines(sue.new_request("POST", "/districts", two_teams), twice).status() == 201
  })
}

test "two keys get 400 even if both are right, and so does a bad setup without one" with scenarios {
  scenarios.run(main.main, settings: ["SUPERVISOR_KEY={right_key}"], () => {
    sue = sign_up("sue")
    (set_up, line) =
      (sue.new_request("POST", "/districts", two_teams), "Supervisor-Key: {right_key}")
    expect bad_field(send_with_lines(set_up, [line, line])) == "supervisor-key"
    expect sue.get("/districts").int_at("districts.size") == 0
    expect sue.post("/districts", `{"name":"Old Market","teams":[]}`).status() == 400
  })
}

test "the key is in no reply, log or saved data" with scenarios {
  with_server(() => {
    since = checkpoint()
    start(["SUPERVISOR_KEY={right_key}"])
    sue = with_repeat_key(sign_up("sue"), "first-district")
    keyed = with_key(sue, right_key)
    replies = [
      keyed.post("/districts", `{}`),
      keyed.post("/districts", two_teams),
      keyed.post("/districts", two_teams),
      keyed.get("/districts"),
      sue.post("/districts", two_teams),  // Even a repeat needs the key.
      with_key(sue, "{right_key}7").post("/districts", two_teams),
      with_key(anonymous(), right_key).post("/districts", two_teams),
    ]

    start([])
    expect replies.map(reply => reply.status()) == [400, 201, 201, 200, 403, 403, 401]
    expect not replies.any(reply => reply.contains(right_key))
    expect since.places_reached(right_key) == [] and not since.output().contains(right_key)
    expect count_writes_containing(right_key) == 0 and count_writes_containing("Old Market") > 0
  })
}

test "a key under 16 bytes stops the server before it opens its data" with scenarios {
  scenarios.run(main.main, autostart: false, () => {
    key = each("", "short", "fifteen-bytes..")
    ran = run_command("SUPERVISOR_KEY={key}")
    said = ran.stdout + ran.stderr
    expect ran.exit_code == 2 and said.contains("SUPERVISOR_KEY")
    expect key.is_empty() or not said.contains(key)
    expect disk_files().is_empty()
  })
}

fn start_with_key(key: Str) -> scenarios.HostProcess {
  scenarios.start_command("PORT=8090 SUPERVISOR_KEY={shlex.join([key])}")
}

test "a key that no header can hold stops the server, which says why" with scenarios {
  scenarios.run(main.main, autostart: false, () => {
    (key, reason) = each(
      (" 0123456789abcdef", "space or a tab"),
      ("0123456789abcdef ", "space or a tab"),
      ("\t0123456789abcdef", "space or a tab"),
      ("0123456789abcdef\t", "space or a tab"),
      ("0123456789abcdef\n", "control character"),
      ("0123456789abcdef\r", "control character"),
      ("01234567\n89abcdef", "control character"),
    )

    server = start_with_key(key)
    expect server.wait_for_exit(5s) == 2
    said = server.stdout() + server.stderr()
    expect said.contains("SUPERVISOR_KEY") and said.contains(reason)
    expect not said.contains("01234567") and not said.contains("89abcdef")
    expect disk_files().is_empty()
  })
}

test "a key may have a space or a tab inside it" with scenarios {
  key = each("01234567 89abcdef", "01234567\t89abcdef")
  scenarios.run(main.main, settings: ["SUPERVISOR_KEY={key}"], () => {
    expect with_key(sign_up("sue"), key).post("/districts", two_teams).status() == 201
  })
}

// No variable can hold a NUL. Past ASCII, these reach Unicode's own controls and spaces.
test "the server starts with just those keys that a supervisor can send" with scenarios {
  set_time_limit(120s)
  with_server(() => {
    (sue, at) = (sign_up("sue"), each(0, 8, 16))
    kill()
    for byte in u8(1)..=0xa1 {
      var key = "0123456789abcdef"
      key.insert(at, "{Char(byte)}")
      server = start_with_key(key)
      exit_code = server.wait_for_exit(100ms)
      if exit_code is none {
        made = with_key(sue, key).post("/districts", two_teams)
        expect made.status() == 201
        expect sue.delete("/districts/{made.text_at("id")}").status() == 204
        server.signal(:kill)
      }

      // This is HTTP's grammar for a header's value.
      fits = byte is '!'..='~' | 0x80..=0xff or (byte is ' ' | '\t' and at == 8)
      expect exit_code == if fits { none } else { some(2) }
    }
  })
}
