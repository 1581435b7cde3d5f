// These tests break each rule in `State.rules` on purpose. The routes never do, so nothing else
// would notice if a rule were weakened or removed.

fn new_district(supervisor: Str) -> District {
  District { supervisor, setup: Setup { name: "Old Market", teams: ["red", "blue"] } }
}

fn add_seat(edit state: State, member: Str, take team: TeamName) {
  state.seats.put(("d", member), Seat { promoter: member, team })
}

// Sue supervises the district "d", where Ann is on the red team.
fn in_setup() -> State {
  var state = State {}
  state.districts.insert("d", new_district("sue"))
  add_seat(edit state, "ann", "red")
  state
}

// Returns whether the rules let `user_id` make this edit.
fn State.allows(
  self,
  user_id: Str,
  make_edit: fn(edit State),
  now: Moment = Moment.epoch(),
) -> Bool {
  var after = copy self, tx = saved_state.fake_tx(user_id, now)
  make_edit(edit after)
  saved_state.run_rules(self, after, edit tx)
  tx.broken_rule is none
}

test "only its supervisor adds or removes a district, whose setup is fixed" {
  before = in_setup()
  expect before.allows("sue", state => state.districts.remove("d"))
  expect not before.allows("bo", state => state.districts.remove("d"))
  expect not before.allows("bo", state => state.districts.insert("e", new_district("sue")))
  expect not before.allows("bo", state => state.districts.put("d", new_district("bo")))
  expect not before.allows("sue", state => {
    _ = state.districts.update("d", row => { row.setup.stall_hours = 9 })
  })
}

fn add_districts(edit state: State, count: Int) {
  for i in 0..count { state.districts.insert("{i}", new_district("sue")) }
}

test "a member supervises at most 20 districts" {
  expect in_setup().allows("sue", state => add_districts(edit state, 19))
  expect not in_setup().allows("sue", state => add_districts(edit state, 20))
}

test "a promoter may ask or leave, but only the supervisor gives them a team" {
  before = in_setup()
  expect before.allows("sue", state => add_seat(edit state, "ann", "blue"))
  expect not before.allows("ann", state => add_seat(edit state, "ann", "blue"))
  expect before.allows("bo", state => state.seats.put(("d", "bo"), Seat { promoter: "bo" }))
  expect before.allows("ann", state => state.seats.remove(("d", "ann")))
  expect not before.allows("bo", state => state.seats.remove(("d", "ann")))
}

test "a district has at most 200 promoters" {
  expect in_setup().allows("sue", state => for i in 0..199 { add_seat(edit state, "{i}", "red") })
  expect not in_setup()
    .allows("sue", state => for i in 0..200 { add_seat(edit state, "{i}", "red") })
}

fn town_with(corner: district.Name) -> Town {
  ada = town.Resident { name: "Ada", need: :calls, route: [] }
  Town(Layout { corners: [corner], residents: [ada] }) catch _ { panic("the layout is valid") }
}

fn started() -> State {
  var state = in_setup()
  state.towns.put("d", town_with("Park"))
  state.start(access.supervisor(state, "sue", "d"), 1, Moment.epoch())
  state
}

test "only a team or its supervisor changes its plan" {
  (before, plan) = (started(), Plan { stalls: [] })
  expect before.allows(each("ann", "sue"), state => state.plans.put(("d", "red"), plan))
  expect not before.allows(each("ann", "bo", ""), state => state.plans.put(("d", "blue"), plan))
}

test "only the supervisor changes the town, and only before the game" {
  expect not started().allows("sue", state => state.towns.put("d", town_with("Pier")))
  expect in_setup().allows("sue", state => state.towns.put("d", town_with("Pier")))
  expect not in_setup().allows("ann", state => state.towns.put("d", town_with("Pier")))
}

fn play(edit state: State) {
  state.play_next_day("d", Moment.epoch()) catch _ { panic("the game has a town") }
}

fn after_one_day() -> State {
  var state = started()
  play(edit state)
  state
}

test "a game moves on one day at a time, and never back" {
  before = after_one_day()
  first = started().market_of("d")
  expect before.allows("sue", play)
  expect not before.allows("sue", state => state.markets.put("d", first))
  expect not before.allows("sue", state => state.markets.remove("d"))
  expect not before.allows("sue", state => {
    play(edit state)
    play(edit state)
  })

  expect not in_setup().allows("sue", state => state.markets.put("d", before.market_of("d")))
}

test "only the supervisor plays a day before its night" {
  night = Moment.epoch() + 2h
  expect started().allows("", play, now: night)
  expect not started().allows(each("", "ann"), play, now: night - 1s)
}

test "a report is saved as its day is played, and never changes" {
  before = after_one_day()
  saved = error.found(before.reports.get(("d", "red", 1)))
  expect not before.allows("sue", state => state.reports.put(("d", "red", 1), Report {
    ..saved,
    warnings: 1,
  }))

  expect not before.allows("sue", state => state.reports.remove(("d", "red", 1)))
  expect not before.allows("sue", state => state.reports.insert(("d", "red", 2), saved))
}

test "deleting a district leaves none of its rows" {
  var before = after_one_day()
  before.plans.put(("d", "red"), Plan { stalls: [] })
  var after = copy before, tx = saved_state.fake_tx("sue", Moment.epoch())
  after.remove_district(access.supervisor(after, "sue", "d"))
  saved_state.run_rules(before, after, edit tx)
  State { districts, seats, towns, plans, markets, reports } = after
  expect tx.broken_rule is none
  expect districts.size()
      + seats.size()
      + towns.size()
      + plans.size()
      + markets.size()
      + reports.size()
    == 0
}

test "a removed promoter's seats are deleted, and nobody else's are" {
  var state = in_setup(), tx = saved_state.fake_tx("ann", Moment.epoch())
  add_seat(edit state, "bo", "red")
  state.remove_member(edit tx, "ann")
  expect state.seats.all().keys() == [("d", "bo")] and state.districts.has("d")
}

test "a removed member's districts are deleted, and nobody else's are" {
  var state = in_setup(), tx = saved_state.fake_tx("sue", Moment.epoch())
  state.districts.insert("e", new_district("bo"))
  state.remove_member(edit tx, "sue")
  expect state.districts.all().keys() == ["e"] and state.seats.size() == 0
}
