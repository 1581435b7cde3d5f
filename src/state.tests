// These tests break each rule in `State.rules` on purpose. The routes never do, so nothing else
// would notice if a rule were weakened or removed.

fn new_district(supervisor: Str) -> District {
  District { supervisor, setup: Setup { name: "Old Market", teams: ["red", "blue"] } }
}

// Sue supervises the district "d".
fn in_setup() -> State {
  var state = State {}
  state.districts.insert("d", new_district("sue"))
  state
}

// Returns whether the rules let `user_id` make this edit.
fn State.allows(self, user_id: Str, make_edit: fn(edit State)) -> Bool {
  var after = copy self, tx = saved_state.fake_tx(user_id, Moment.epoch())
  make_edit(edit after)
  saved_state.run_rules(self, after, edit tx)
  tx.broken_rule is none
}

test "only its supervisor adds or removes a district, whose setup is fixed" {
  before = in_setup()
  expect before.allows("sue", state => state.districts.remove("d"))
  expect not before.allows("bo", state => state.districts.remove("d"))
  expect not before.allows("bo", state => state.districts.insert("e", new_district("sue")))
  expect not before.allows("bo", state => state.districts.put("d", new_district("bo")))
  expect not before.allows("sue", state => {
    _ = state.districts.update("d", row => { row.setup.stall_hours = 9 })
  })
}

fn add_districts(edit state: State, count: Int) {
  for i in 0..count { state.districts.insert("{i}", new_district("sue")) }
}

test "a member supervises at most 20 districts" {
  expect in_setup().allows("sue", state => add_districts(edit state, 19))
  expect not in_setup().allows("sue", state => add_districts(edit state, 20))
}

test "a removed member's districts are deleted, and nobody else's are" {
  var state = in_setup(), tx = saved_state.fake_tx("sue", Moment.epoch())
  state.districts.insert("e", new_district("bo"))
  state.remove_member(edit tx, "sue")
  expect state.districts.all().keys() == ["e"]
}
