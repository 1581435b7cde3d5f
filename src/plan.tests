fn plan_of(stalls: [(Text, Text, Text)]) -> Plan {
  items = stalls.map(((corner, opens, closes)) => {
    times = json.object().put("corner", corner).put("opens", opens).put("closes", closes)
    times.put("offer", "big_data").put("talk_minutes", 10).finish()
  })

  json.decode<Plan>("\{\"stalls\":[{items.join(",")}]\}")
}

fn check_with_two_hours(stalls: [(Text, Text, Text)]) {
  ada = town.Resident { name: "Ada", need: :calls, route: [] }
  plan_of(stalls).check(Town(town.Layout { corners: ["Pier", "Park"], residents: [ada] }), 2)
}

test "a team's hours are shared among its stalls" {
  check_with_two_hours([])
  check_with_two_hours([("Pier", "08:00", "09:00"), ("Park", "23:00", "24:00")])
  expect check_with_two_hours([
    ("Pier", "08:00", "09:00"),
    ("Park", "08:00", "09:01"),
  ]) fails error.Error { code: "too_many_hours", .. }
}

test "a stall stands on one of the town's corners" {
  expect check_with_two_hours([("Moon", "08:00", "09:00")]) fails error.Error { status: 400, .. }
}

test "a stall is open for at least one talk" {
  expect plan_of([("Pier", "08:00", "08:10")]).stalls.size == 1
  expect plan_of([("Pier", "08:00", each("07:00", "08:00", "08:09"))]) fails json.Error { .. }
}

test "two plans share an ETag just when they have the same stalls" (one: Plan, other: Plan) {
  expect (one.etag() == other.etag()) == (one == other)
  expect json.decode<Plan>(json.pretty(json.encode(one), "  ")).etag() == one.etag()
}

test "a change to any part of a stall changes the ETag" {
  plan = plan_of([("Pier", "08:00", "09:00")])
  (was, now) = each(
    ("Pier", "pier"),
    ("08:00", "08:01"),
    ("09:00", "09:01"),
    ("big_data", "free_gift"),
    ("10", "11"),
  )

  expect json.decode<Plan>(json.encode(plan).replace(was, now)).etag() != plan.etag()
}

test "If-Match names a plan by a star alone, or by its whole tag in a list" {
  plan = Plan { stalls: [] }
  (tag, many) = (plan.etag(), `"other",`.repeat(1_000))
  for named in ["*", tag, ",\t{tag} ,", "W/{tag}, \"a,b\",{tag}", many + tag] {
    expect plan.satisfies_if_match(named)
  }

  for other in ["", ",", `"*"`, `"a,*,b"`, "W/{tag}", tag.replace(`"`, ""), tag.upper_ascii()] {
    expect not plan.satisfies_if_match(other)
  }
}
