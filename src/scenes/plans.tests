// Saving a team's plan, and sharing it by its ETag.
import tasks
import server/scenarios { Reply, TestClient, anonymous, start }
import ../fixtures
import ./helpers {
  Game, add_district, old_market, plan_a, plan_of, play_days, recruit, refusal, send_with_lines,
  sign_up, stand_a, start_game, station_plan, with_repeat_key, with_server,
}

const stand_b = fixtures.stand("red", "Campus Steps", 540, 690, 12, :big_data)
const plan_b = plan_of([stand_b])

test "a team sees and changes only its own plan, within its hours" with scenarios {
  with_server(() => {
    Game { path, ann, bo, .. } = start_game()
    red_plan = "{path}/teams/red/plan"
    expect ann.get(red_plan).int_at("stalls.size") == 0
    expect ann.put(red_plan, station_plan).status() == 200
    expect ann.put(red_plan, station_plan.replace("15:00", "16:01")).status() == 400
    expect bo.get(red_plan).status() == 403 and bo.put(red_plan, `{"stalls":[]}`).status() == 403
    expect ann.get(red_plan).text_at("stalls.0.closes") == "15:00"
  })
}

// The client would leave out an empty header, so this adds a space, which HTTP drops.
fn save_if(promoter: TestClient, if_match: Str, plan_path: Str, body: Str) -> Reply {
  promoter.with_header("If-Match", "{if_match} ").put(plan_path, body)
}

test "a save with If-Match is refused once a teammate has changed the plan" with scenarios {
  with_server(() => {
    Game { path, sue, ann, bo } = start_game(old_market, days_played: 3)
    cy = recruit(sue, path, "cy", "red")
    red = "{path}/teams/red/plan"
    empty = ann.get(red).header("etag")
    expect cy.get(red).header("etag") == empty

    saved = save_if(ann, empty, red, plan_a)
    hers = saved.header("etag")
    expect saved.status() == 200 and hers != empty and cy.get(red).header("etag") == hers
    expect refusal(save_if(cy, empty, red, plan_b)) == "412 plan_changed"
      and cy.get(red).body == plan_a

    play_days(sue, path, 4, 4)
    expect bo.put("{path}/teams/blue/plan", plan_b).status() == 200
    start([])
    expect save_if(cy, hers, red, plan_b).status() == 200
    for reply in [save_if(cy, "*", red, plan_a), cy.put(red, plan_a)] {
      expect reply.status() == 200 and reply.header("etag") == hers
    }
  })
}

test "every other refusal of a plan comes before plan_changed, and none has an ETag"
    with scenarios {
  with_server(() => {
    Game { path, sue, ann, bo } = start_game(old_market, days_played: 3)
    eve = sign_up("eve")
    (red, made_up) = ("{path}/teams/red/plan", `"made-up"`)
    expect refusal(save_if(sue, made_up, red, plan_a)) == "412 plan_changed"
    for tag in [ann.get(red).header("etag"), made_up] {
      for (outsider, status) in [(bo, 403), (eve, 404), (anonymous(), 401)] {
        caller = outsider.with_header("If-Match", tag)
        for refused in [caller.get(red), caller.put(red, plan_a)] {
          expect refused.status() == status and not refused.contains("etag")
        }
      }
    }

    for (body, problem) in [
      (plan_a.replace("Campus Steps", "Nowhere"), "bad_request"),
      (plan_a.replace("11:30", "17:01"), "too_many_hours"),
    ] {
      expect refusal(save_if(ann, made_up, red, body)) == "400 {problem}"
    }

    expect refusal(save_if(sue, made_up, "{add_district(sue)}/teams/red/plan", plan_a))
      == "409 not_started"
    play_days(sue, path, 4, 10)
    expect refusal(save_if(ann, made_up, red, plan_a)) == "409 selling_over"
  })
}

test "If-Match is a save's only condition, and an empty one names no plan" with scenarios {
  with_server(() => {
    Game { path, ann, .. } = start_game(old_market, days_played: 3)
    red = "{path}/teams/red/plan"
    other = ann.with_header("If-None-Match", "*").with_header("If-Unmodified-Since", "never")
    etag = other.put(red, plan_a).header("etag")
    expect refusal(save_if(ann, "", red, plan_b)) == "412 plan_changed"
    expect save_if(other, etag, red, plan_b).status() == 200 and other.get(red).body == plan_b
  })
}

test "the empty plan's ETag is always the same, and If-Match may take two lines" with scenarios {
  with_server(() => {
    Game { path, sue, .. } = start_game(old_market)
    red = "{path}/teams/red/plan"
    empty = `"a5eab4f75582f05df7fcd727bc9199b29a292c1792d46a2e03c18dee450807c0"`
    expect sue.get(red).header("etag") == empty

    save = sue.new_request("PUT", red, plan_a)
    lines: List<Text> = [`If-Match: "made-up"`, "If-Match: {empty}"]
    expect send_with_lines(save, lines).status() == 200
    expect refusal(send_with_lines(save, lines)) == "412 plan_changed"
  })
}

test "a save that's repeated with its idempotency key gets its first reply" with scenarios {
  with_server(() => {
    Game { path, sue, ann, .. } = start_game(old_market, days_played: 3)
    cy = recruit(sue, path, "cy", "red")
    (red, keyed) = ("{path}/teams/red/plan", with_repeat_key(ann, "a"))
    empty = ann.get(red).header("etag")
    first = save_if(keyed, empty, red, plan_a)
    expect cy.put(red, plan_b).status() == 200
    again = save_if(keyed, empty, red, plan_a)
    expect again.status() == 200 and again.header("etag") == first.header("etag")
    expect ann.get(red).body == plan_b
  })
}

type Draft = empty | a | b | a_then_b | b_then_a

fn Draft.body(self) -> Text {
  match self {
    :empty => plan_of([])
    :a => plan_a
    :b => plan_b
    :a_then_b => plan_of([stand_a, stand_b])
    :b_then_a => plan_of([stand_b, stand_a])
  }
}

// What a save's If-Match lists, unless it has none or it's `*`.
type Tag = strong(Draft) | weak(Draft) | made_up
type Tags = List<Tag> where it.size <= 4
type Condition = absent | star | listed(Tags)
type Saves = List<(Draft, Condition)> where it.size <= 16

test "a save replaces just the plans that its If-Match names" (saves: Saves) with scenarios {
  with_server(() => {
    Game { path, sue, ann, bo } = start_game(old_market, days_played: 3)
    cy = recruit(sue, path, "cy", "red")
    red = "{path}/teams/red/plan"
    etags = Draft.all.map(draft => bo.put("{path}/teams/blue/plan", draft.body()).header("etag"))
    expect Set.of(etags).size == etags.size

    var current = Draft.empty
    for i, (draft, condition) in saves {
      teammate = [ann, cy][i % 2]
      reply = match condition {
        :absent => teammate.put(red, draft.body())
        :star => save_if(teammate, "*", red, draft.body())
        :listed(tags) => {
          listed = tags.map(tag => match tag {
            :strong(it) => etags[Int(it)]
            :weak(it) => "W/{etags[Int(it)]}"
            :made_up => `"made,*,up"`
          })

          save_if(teammate, listed.join(", "), red, draft.body())
        }
      }

      if condition is :listed(tags) and not tags.has(:strong(current)) {
        expect refusal(reply) == "412 plan_changed"
      } else {
        expect reply.status() == 200 and reply.header("etag") == etags[Int(draft)]
        current = draft
      }

      shown = ann.get(red)
      expect shown.body == current.body() and shown.header("etag") == etags[Int(current)]
    }
  })
}

test "when two saves name the same plan at once, only one replaces it" with scenarios {
  with_server(() => {
    Game { path, sue, ann, .. } = start_game(old_market, days_played: 3)
    cy = recruit(sue, path, "cy", "red")
    red = "{path}/teams/red/plan"
    (empty, teammates, plans) = (ann.get(red).header("etag"), [ann, cy], [plan_a, plan_b])
    statuses = simulate(only: [], () => {
      tasks.map_index(2, i => save_if(teammates[i], empty, red, plans[i]).status())
    })

    expect statuses.sorted() == [200, 412]
    expect ann.get(red).body == if statuses[0] == 200 { plan_a } else { plan_b }
  })
}
