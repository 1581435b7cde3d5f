// These tests break each rule in `State.rules` on purpose. Requests can break only the limits on
// districts and promoters, so nothing else would notice if another rule were weakened or removed.
import ./district { Status }
import ./fixtures { stand, town_of, walker }
import ./plan { Stalls }

fn new_district(supervisor: Str) -> District {
  District { supervisor, setup: Setup { name: "Old Market", teams: ["red", "blue"] } }
}

fn add_seat(edit state: State, member: Str, take team: TeamName) {
  state.seats.put(("d", member), Seat { promoter: member, team })
}

// Sue supervises the district "d", where Ann is on the red team.
fn in_setup() -> State {
  var state = State {}
  state.districts.insert("d", new_district("sue"))
  add_seat(edit state, "ann", "red")
  state
}

// Returns the first rule that `user_id` would break by making this edit.
fn State.rule_against(
  self,
  user_id: Str,
  make_edit: fn(edit State),
  now: Moment = Moment.epoch(),
) -> Text? {
  var after = copy self, tx = saved_state.fake_tx(user_id, now)
  make_edit(edit after)
  saved_state.run_rules(self, after, edit tx)
  (tx.broken_rule?.text()).map(line => copy Str(line))
}

fn State.allows(
  self,
  user_id: Str,
  make_edit: fn(edit State),
  now: Moment = Moment.epoch(),
) -> Bool {
  @rule_against(user_id, make_edit, now) is none
}

test "only its supervisor adds or removes a district, whose setup is fixed" {
  before = in_setup()
  expect before.allows("sue", state => state.districts.remove("d"))
  expect not before.allows("bo", state => state.districts.remove("d"))
  expect not before.allows("bo", state => state.districts.insert("e", new_district("sue")))
  expect not before.allows("bo", state => state.districts.put("d", new_district("bo")))
  expect not before.allows("sue", state => {
    _ = state.districts.update("d", row => { row.setup.stall_hours = 9 })
  })
}

fn add_districts(edit state: State, count: Int) {
  for i in 0..count { state.districts.insert("{i}", new_district("sue")) }
}

test "a member supervises at most 20 districts" {
  expect in_setup().allows("sue", state => add_districts(edit state, 19))
  expect not in_setup().allows("sue", state => add_districts(edit state, 20))
}

test "a promoter may ask or leave, but only the supervisor gives them a team" {
  before = in_setup()
  expect before.allows("sue", state => add_seat(edit state, "ann", "blue"))
  expect not before.allows("ann", state => add_seat(edit state, "ann", "blue"))
  expect before.allows("bo", state => state.seats.put(("d", "bo"), Seat { promoter: "bo" }))
  expect before.allows("ann", state => state.seats.remove(("d", "ann")))
  expect not before.allows("bo", state => state.seats.remove(("d", "ann")))
}

test "a district has at most 200 promoters" {
  expect in_setup().allows("sue", state => for i in 0..199 { add_seat(edit state, "{i}", "red") })
  expect not in_setup()
    .allows("sue", state => for i in 0..200 { add_seat(edit state, "{i}", "red") })
}

fn set_list(edit state: State, take names: class_list.ListedNames) {
  state.class_lists.put("d", ClassList { names })
}

test "only the supervisor changes the class list" {
  (rule, user_id) = ("only the supervisor changes the class list", each("sue", "ann", "bo", ""))
  expected = if user_id == "sue" { none } else { some(rule) }
  var before = in_setup()
  expect before.rule_against(user_id, state => set_list(edit state, ["bo"])) == expected

  set_list(edit before, ["cy"])
  expect before.rule_against(user_id, state => set_list(edit state, ["bo"])) == expected
  expect before.rule_against(user_id, state => state.class_lists.remove("d")) == expected
}

fn add_waiting(edit state: State, name: Str) {
  state.seats.put(("d", name), Seat { promoter: name })
}

test "everyone who is waiting is on the class list, if there is one" {
  rule = "everyone who is waiting is on the class list, if there is one"
  var before = in_setup()
  add_waiting(edit before, "Bo")
  expect before.allows("sue", state => set_list(edit state, ["cy", "BO"]))
  expect before.rule_against("sue", state => set_list(edit state, ["cy"])) == rule
  expect before.rule_against("sue", state => set_list(edit state, [])) == rule

  set_list(edit before, ["cy", "BO"])
  expect before.allows("cy", state => add_waiting(edit state, "cy"))
  expect before.rule_against("dee", state => add_waiting(edit state, "dee")) == rule
  expect before.rule_against("ann", state => add_waiting(edit state, "ann")) == rule
}

// Bo is waiting there too.
fn with_successor(take state: State) -> State {
  add_waiting(edit state, "bo")
  state
}

fn give_to(edit state: State, member: Str) {
  state.seats.remove(("d", member))
  state.districts.put("d", District { ..state.district_of("d"), supervisor: member })
}

test "only its supervisor hands a district over, and only to someone who is waiting in it" {
  rule = "only its supervisor hands a district over, and only to someone who is waiting in it"
  var before = with_successor(in_setup())
  before.seats.put(("e", "cy"), Seat { promoter: "cy" })
  expect before.allows("sue", state => give_to(edit state, "bo"))
  for user_id in ["bo", "ann", ""] {
    expect before.rule_against(user_id, state => give_to(edit state, "bo")) == rule
  }

  for member in ["ann", "cy", ""] {
    expect before.rule_against("sue", state => give_to(edit state, member)) == rule
  }
}

test "nobody becomes both supervisor and promoter of a district" {
  rule = "nobody becomes both supervisor and promoter of a district"
  before = with_successor(in_setup())
  expect before.rule_against("sue", state => add_waiting(edit state, "sue")) == rule
  expect before.rule_against("sue", state => add_seat(edit state, "sue", "red")) == rule
  expect before.rule_against("sue", state => state.districts.put("d", new_district("bo"))) == rule
  expect before.rule_against("sue", state => {
    give_to(edit state, "bo")
    add_seat(edit state, "bo", "red")
  }) == rule
}

fn town_with(corner: district.Name) -> Town {
  ada = town.Resident { name: "Ada", need: :calls, route: [] }
  Town(Layout { corners: [corner], residents: [ada] }) catch _ { panic("the layout is valid") }
}

const first_night = Moment.epoch() + 2h

fn started() -> State {
  var state = in_setup()
  state.towns.put("d", town_with("Park"))
  state.start(access.supervisor(state, "sue", "d"), 1, Moment.epoch())
  state
}

test "only a team or its supervisor changes its plan" {
  (before, plan) = (started(), Plan { stalls: [] })
  expect before.allows(each("ann", "sue"), state => state.plans.put(("d", "red"), plan))
  expect not before.allows(each("ann", "bo", ""), state => state.plans.put(("d", "blue"), plan))
}

test "only the supervisor changes the town, and only before the game" {
  expect not started().allows("sue", state => state.towns.put("d", town_with("Pier")))
  expect in_setup().allows("sue", state => state.towns.put("d", town_with("Pier")))
  expect not in_setup().allows("ann", state => state.towns.put("d", town_with("Pier")))
}

fn play_at(edit state: State, now: Moment) {
  state.play_next_day("d", now) catch _ { panic("the game has a town") }
}

fn play(edit state: State) { play_at(edit state, Moment.epoch()) }

fn after_days(count: Int) -> State {
  var state = started()
  for _ in 0..count { play(edit state) }
  state
}

test "a game moves on one day at a time, and never back" {
  rule = "a game moves on one day at a time, and never back"
  before = after_days(1)
  first = started().market_of("d")
  expect before.allows("sue", play)
  expect before.rule_against("sue", state => state.markets.put("d", first)) == rule
  expect before.rule_against("sue", state => state.markets.remove("d")) == rule
  expect before.rule_against("sue", state => for _ in 0..2 { play(edit state) }) == rule
  expect in_setup().rule_against("sue", state => state.markets.put("d", before.market_of("d")))
    == rule
}

fn set_status(edit state: State, status: Status) {
  next_night = if status is :playing { some(first_night) } else { none }
  state.districts.put("d", District { ..state.district_of("d"), status, next_night })
}

test "a district's status follows the days that it has played" {
  rule = "a district's status follows the days that it has played"
  for (before, right) in [
    (in_setup(), Status.setting_up),
    (after_days(0), Status.playing),
    (after_days(12), Status.playing),
    (after_days(13), Status.finished),
  ] {
    for status in Status.all {
      broken = before.rule_against("sue", state => set_status(edit state, status))
      expect broken == if status == right { none } else { some(rule) }
    }
  }

  expect after_days(12).allows("sue", play)
  expect after_days(12).rule_against("sue", state => {
    play(edit state)
    set_status(edit state, :playing)
  }) == rule

  expect started().rule_against("sue", state => state.districts.remove("d")) == rule
}

fn State.rule_against_plan(self, team: Str, stands: [Stand]) -> Text? {
  stalls = Stalls.of(stands.map(it => it.stall)) else panic("too many stalls")
  @rule_against("sue", state => state.plans.put(("d", team), Plan { stalls }))
}

test "a plan fits its town and hours, and is made for a selling day" {
  rule = "a plan fits its town and hours, and is made for a selling day"
  half = stand("red", "Park", 0, 240, 5)
  expect after_days(9).rule_against_plan("red", [half, half]) is none
  expect after_days(10).rule_against_plan("red", [half]) == rule
  expect started().rule_against_plan("red", [half, stand("red", "Park", 0, 241, 5)]) == rule
  expect started().rule_against_plan("red", [stand("red", "Pier", 0, 240, 5)]) == rule
  expect started().rule_against_plan("green", [half]) == rule
  expect in_setup().rule_against_plan("red", []) == rule

  var planned = started()
  planned.plans.put(("d", "red"), Plan { stalls: [] })
  expect planned.rule_against("sue", state => state.plans.remove(("d", "red"))) == rule
}

test "a game starts with its town's residents, and no customers" {
  var before = in_setup()
  before.towns.put("d", town_with("Park"))
  for size in 1..=2 {
    broken = before.rule_against("sue", state => {
      state.markets.put("d", Market(town_of(List.filled(size, walker([]))), 1))
      set_status(edit state, :playing)
    })

    expect broken
      == if size == 1 {
        none
      } else {
        some("a game starts with its town's residents, and no customers")
      }
  }
}

fn town_passing(corner: Str, minute: Int) -> Town {
  town_of(List.filled(20, Resident { ..walker([(corner, minute)]), patience: 60 }))
}

const planned_stand = stand("red", "Park", 100, 200, 10, :free_gift)

// The district has the town `saved`, and its only plan is red's `planned_stand`. This tries to save
// a day that was played with the stand `played`, and in a town whose residents all pass it in time.
fn rule_against_sales(saved: Town, played: Stand, days_played: Int = 0) -> Text? {
  var before = in_setup()
  before.towns.put("d", copy saved)
  before.start(access.supervisor(before, "sue", "d"), 1, Moment.epoch())
  for _ in 0..days_played { play(edit before) }
  before.plans.put(("d", "red"), Plan { stalls: [planned_stand.stall] })

  var market = before.market_of("d")
  _ = market.play_day(town_passing(played.stall.corner, 150), [played])
  expect market.tally(played.team).customers > 0
  before.rule_against("sue", state => state.markets.put("d", copy market))
}

test "a team signs up only those who pass one of its planned stalls" {
  rule = "a team signs up only those who pass one of its planned stalls"
  expect rule_against_sales(town_passing("Park", each(100, 190)), planned_stand, each(0, 9)) is none
  expect rule_against_sales(town_passing("Park", each(99, 191)), planned_stand) == rule
  expect rule_against_sales(town_passing("Pier", 150), planned_stand) == rule
  expect rule_against_sales(town_passing("Park", 150), planned_stand, days_played: 10) == rule

  for unplanned in [
    stand("blue", "Park", 100, 200, 10, :free_gift),
    stand("red", "Park", 100, 200, 10, :cheap_calls),
    stand("red", "Park", 100, 200, 5, :free_gift),
  ] {
    expect rule_against_sales(town_passing("Park", 150), unplanned) == rule
  }
}

test "only the supervisor plays a day before its night" {
  rule = "only the supervisor plays a day before its night"
  expect started().allows("", state => play_at(edit state, first_night), now: first_night)
  early = first_night - 1s
  expect started().rule_against(each("", "ann"), state => play_at(edit state, early), now: early)
    == rule
}

fn set_night(edit state: State, night: Moment) {
  state.districts.put("d", District { ..state.district_of("d"), next_night: night })
}

test "the next night is set only as a game moves on, and is 1 to 25 hours away" {
  rule = "the next night is set only as a game moves on, and is 1 to 25 hours away"
  for night in [first_night - 1h, first_night + 1h] {
    expect started().rule_against("ann", state => set_night(edit state, night)) == rule
  }

  for (away, is_allowed) in [(59m, false), (1h, true), (25h, true), (25h + 1m, false)] {
    broken = started().rule_against("sue", state => {
      play(edit state)
      set_night(edit state, Moment.epoch() + away)
    })

    expect broken == if is_allowed { none } else { some(rule) }
  }
}

test "a report is saved as its day is played, and never changes" {
  before = after_days(1)
  saved = error.found(before.reports.get(("d", "red", 1)))
  expect not before.allows("sue", state => state.reports.put(("d", "red", 1), Report {
    ..saved,
    warnings: 1,
  }))

  expect not before.allows("sue", state => state.reports.remove(("d", "red", 1)))
  expect not before.allows("sue", state => state.reports.insert(("d", "red", 2), saved))
}

test "deleting a district leaves none of its rows" {
  var before = after_days(1)
  before.plans.put(("d", "red"), Plan { stalls: [] })
  set_list(edit before, ["bo"])
  var after = copy before, tx = saved_state.fake_tx("sue", Moment.epoch())
  after.remove_district(access.supervisor(after, "sue", "d"))
  saved_state.run_rules(before, after, edit tx)
  State { districts, seats, class_lists, towns, plans, markets, reports } = after
  expect tx.broken_rule is none
  expect districts.size()
      + seats.size()
      + class_lists.size()
      + towns.size()
      + plans.size()
      + markets.size()
      + reports.size()
    == 0
}

test "a removed promoter's seats are deleted, and nobody else's are" {
  var state = in_setup(), tx = saved_state.fake_tx("ann", Moment.epoch())
  add_seat(edit state, "bo", "red")
  state.clean_up_after_account(edit tx, "ann")
  expect state.seats.all().keys() == [("d", "bo")] and state.districts.has("d")
}

test "a supervisor whom an earlier release removed loses their districts, and nobody else does" {
  var state = in_setup(), tx = saved_state.fake_tx("sue", Moment.epoch())
  state.districts.insert("e", new_district("bo"))
  state.clean_up_after_account(edit tx, "sue")
  expect state.districts.all().keys() == ["e"] and state.seats.size() == 0
}
