// The stored data, and the rules that it follows. Rows are kept in memory, and each change is
// synced to a log on disk before its response is sent.
import server/http
import server/saved_state { Tx }
import server/store
import ./access { Supervisor }
import ./district { District, Setup }

data DistrictIndexes { supervisor: store.Index<Text> }

DistrictIndexes is store.Indexes<Text, District> {
  fn add_keys(edit self, _id: Text, row: District) { @supervisor.add(row.supervisor) }
}

pub type State {
  districts: store.Table<Text, District, store.InMemory, DistrictIndexes> = store.Table(),
}

pub State is store.Tables

pub const database = saved_state.Database<State>.new()

// Adds a district that's supervised by whoever makes this change, and returns its id.
pub fn State.add_district(edit self, edit tx: Tx, setup: Setup) -> Text {
  id = tx.new_id()
  @districts.insert(id, District { supervisor: tx.user_id, setup })
  id
}

pub fn State.is_supervisor(self, member: Str, district: Str) -> Bool {
  @districts.get(district) is some(row) and row.supervisor == member
}

pub fn State.supervised_by(self, caller: http.SignedIn<Text>) -> List<(Text, District)> {
  @districts.all_with_key(it => it.supervisor, caller.id).to_list()
}

pub fn State.district(self, by: Supervisor) -> District {
  @districts.get(by.district) else panic("a permission is for a district that exists")
}

pub fn State.remove_district(edit self, by: Supervisor) {
  State { districts: _ } = self  // A new table won't compile until it's listed here.
  @districts.remove(by.district)
}

// Deletes the districts that a removed member supervised. The library calls it as that member.
pub fn State.remove_member(edit self, edit tx: Tx, _member_id: Str) {
  for id in @districts.all_with_key(it => it.supervisor, tx.user_id).keys() {
    @remove_district(access.supervisor(self, tx.user_id, id))
  }
}

pub State is saved_state.Stored {
  keeps_members = true

  // This runs after every change, whichever route or job made it. If a rule is broken, nothing is
  // saved. A rule with a message is one that a request may break, and gets 409 with that text.
  fn rules(before: State, after: State, edit tx: Tx) {
    State { districts } = after  // A new table won't compile until it's listed here.

    own_districts = districts.all_changes(before.districts, (_, was, now) => match (was, now) {
      (some(a), some(b)) => a.supervisor == b.supervisor and a.setup == b.setup
      _ => (was else now)?.supervisor == some(tx.user_id)
    })

    tx.guard_rule(
      "only its supervisor adds or removes a district, whose setup is fixed",
      own_districts,
    )

    few_districts = districts.all_new_values(
      before.districts,
      row => row.supervisor,
      id => districts.count_by(it => it.supervisor, id) <= 20,
    )
    tx.guard_rule(
      "a member supervises at most 20 districts",
      few_districts,
      message: "You already supervise 20 districts. Delete one first.",
    )
  }
}
