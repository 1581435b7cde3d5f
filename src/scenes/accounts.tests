// Logging out, and deleting an account. state.tests has the clean-up that follows a deletion.
import tasks
import server/scenarios { becomes_true, day, kill, start, stored_rows, wait }
import ./helpers {
  Game, add_district, applicant, ask, ask_in_many, hand_over, log_in, old_market, places, play_days,
  recruit, refusal, sign_up, start_game, steps, supervises, two_teams, with_server,
}

test "logging out ends just that session, even after a restart" with scenarios {
  with_server(() => {
    Game { path, sue, .. } = start_game(old_market)
    second = log_in("sue")
    expect sue.post("/logout", "").status() == 204
    start([])
    expect sue.get(path).status() == 401 and second.get(path).status() == 200
  })
}

test "an old session needs the password to delete the account" with scenarios {
  with_server(() => {
    ann = sign_up("ann")
    wait(day)
    expect ann.delete("/me").status() == 403
    expect ann.call("DELETE", "/me", `{"password":"ann password"}`).status() == 204
  })
}

test "a promoter's places go with their account, in every district" with scenarios {
  with_server(() => {
    Game { path, sue, bo, .. } = start_game()
    other = add_district(sue)
    _ = ask(bo, other)
    play_days(sue, path, 1, 1)
    expect bo.delete("/me").status() == 204
    expect places(sue, path) == ["ann:red"] and places(sue, other) == []
  })
}

test "a member who has more places than go with their account soon loses the rest" with scenarios {
  with_server(() => {
    ann = sign_up("ann")
    _ = ask_in_many(ann, 120)
    expect ann.delete("/me").status() == 204
    expect becomes_true(5s, () => stored_rows("seats").is_empty())
  })
}

test "an account can't be deleted while it supervises a district, at any status" with scenarios {
  with_server(() => {
    Game { path, sue, ann, .. } = start_game(old_market, days_played: 3)
    _ = recruit(sue, path, "cy", "red")
    sam = applicant(path, "sam")
    saved = stored_rows()
    expect refusal(sue.delete("/me")) == "409 still_supervising"
    wait(5s)
    expect stored_rows() == saved
    expect supervises(sue, path) and ann.get("{path}/teams/red/days/3").status() == 200

    bare = add_district(sue)
    expect hand_over(sue, path, "sam").status() == 204
    expect refusal(sue.delete("/me")) == "409 still_supervising"
    expect sue.delete(bare).status() == 204 and sue.delete("/me").status() == 204
    expect sue.get("/districts").status() == 401

    expect refusal(sam.delete("/me")) == "409 still_supervising"
    play_days(sam, path, 4, 13)
    expect refusal(sam.delete("/me")) == "409 still_supervising"
    expect ann.delete("/me").status() == 204 and places(sam, path) == ["bo:blue", "cy:red"]
  })
}

test "a supervisor is asked for their password before they're refused" with scenarios {
  with_server(() => {
    sue = sign_up("sue")
    _ = add_district(sue)
    wait(9m)
    expect refusal(sue.delete("/me")) == "409 still_supervising"
    wait(2m)
    for refused in [sue.delete("/me"), sue.call("DELETE", "/me", `{"password":"a wrong one"}`)] {
      expect refusal(refused) == "403 bad_password"
    }

    expect refusal(sue.call("DELETE", "/me", `{"password":"sue password"}`))
      == "409 still_supervising"
  })
}

test "after a handover, the former supervisor's account can go without the game" with scenarios {
  with_server(() => {
    Game { path, sue, ann, .. } = start_game(old_market, [steps], days_played: 3)
    sam = applicant(path, "sam")
    expect hand_over(sue, path, "sam").status() == 204
    play_days(sam, path, 4, 4)
    expect sue.delete("/me").status() == 204
    wait(1m)
    expect ann.get("{path}/teams/red/days/4").status() == 200
    expect refusal(sam.delete("/me")) == "409 still_supervising"
  })
}

test "a district can't be handed to a deleted account, or to the next owner of its name"
    with scenarios {
  with_server(() => {
    sue = sign_up("sue")
    path = add_district(sue)
    expect applicant(path, "sam").delete("/me").status() == 204
    expect hand_over(sue, path, "sam").status() == 404
    _ = sign_up("sam")
    expect hand_over(sue, path, "sam").status() == 404 and supervises(sue, path)
  })
}

test "a handover as its successor deletes their account leaves no district unsupervised"
    with scenarios {
  with_server(() => {
    Game { path, sue, ann, .. } = start_game(old_market, days_played: 3)
    _ = recruit(sue, path, "cy", "red")
    sam = applicant(path, "sam")
    giver = each(0, 1)
    replies = simulate(only: [], () => tasks.map_index(2, i => {
      if i == giver { hand_over(sue, path, "sam") } else { sam.delete("/me") }
    }))

    (handed, deleted) = (replies[giver], replies[1 - giver])
    wait(1m)
    supervisor = if handed.status() == 204 {
      expect refusal(deleted) == "409 still_supervising"
      sam
    } else {
      expect handed.status() == 404 and deleted.status() == 204
      sue
    }

    expect supervises(supervisor, path)
    expect places(supervisor, path) == ["ann:red", "bo:blue", "cy:red"]
    expect ann.get("{path}/teams/red/days/3").status() == 200
  })
}

test "someone who sets up a district as they delete their account does just one of those"
    with scenarios {
  with_server(() => {
    (sam, founder) = (sign_up("sam"), each(0, 1))
    replies = simulate(only: [], () => tasks.map_index(2, i => {
      if i == founder { sam.post("/districts", two_teams) } else { sam.delete("/me") }
    }))

    (made, deleted) = (replies[founder], replies[1 - founder])
    wait(5s)
    if made.status() == 201 {
      expect refusal(deleted) == "409 still_supervising" and supervises(sam, made.text_at("id"))
    } else {
      expect made.status() == 401 and deleted.status() == 204 and stored_rows("districts") == []
    }
  })
}

type Trainer = sue | sam | tom

// A trainer hands over or deletes the first district that they supervise, if they have one.
type Duty = set_up(Trainer) | hand_over(Trainer, Trainer) | close(Trainer) | quit(Trainer) | crash
type Duties = List<Duty> where it.size <= 16

test "a district has a supervisor until they delete it, whoever quits" (duties: Duties)
    with scenarios {
  with_server(() => {
    var clients = Trainer.all.map(trainer => sign_up(trainer.name))
    var model = List<(Text, Trainer)>()  // Each district's path, and who supervises it.
    (first, last) = ([Duty.set_up(:sue), :set_up(:sam)], Trainer.all.map(who => Duty.quit(who)))
    for duty in first[..] + duties + last {
      match duty {
        :set_up(who) => model.push((add_district(clients[Int(who)]), who))
        :hand_over(who, to) => if who != to and model.find_where(it => it.1 == who) is some(i) {
          expect ask(clients[Int(to)], model[i].0).status() == 204
          expect hand_over(clients[Int(who)], model[i].0, to.name).status() == 204
          model[i].1 = to
        }
        :close(who) => if model.find_where(it => it.1 == who) is some(i) {
          expect clients[Int(who)].delete(model.remove(i).0).status() == 204
        }
        :quit(who) => if clients[Int(who)].delete("/me").status() == 204 {
          clients[Int(who)] = sign_up(who.name)
          wait(2s)  // The library cleans up after them in the background.
        } else {
          expect model.any(it => it.1 == who)
        }
        :crash => {
          kill()
          start([])
        }
      }

      expect stored_rows("districts").size == model.size
      expect model.all(((path, who)) => supervises(clients[Int(who)], path))
    }
  })
}
