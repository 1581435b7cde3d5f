// The stored data, and every way to read or change it. Rows are kept in memory, and each change is
// synced to a log on disk before its response is sent.
part state_days, state_rules, state_secrets

import error
import system
import server/http
import server/jobs
import server/members
import server/saved_state { Tx }
import server/store
import ./access { Founder, Player, Removal, Supervisor, Team }
import ./class_list { ClassList, login_key }
import ./customers { Contract, Placing }
import ./district { District, Seat, Setup, TeamName }
import ./market { Market }
import ./plan { Plan, Stall }
import ./replay { RealGame, RealTeam }
import ./report { Played, Report }
import ./street { Stand }
import ./town { Footfall, Layout, Resident, Town }

data DistrictIndexes { supervisor: store.Index<Text>, nights: store.Due }

DistrictIndexes is store.Indexes<Text, District> {
  fn add_keys(edit self, _id: Text, row: District) {
    @supervisor.add(row.supervisor)
    @nights.add(row.next_night)
  }
}

data SeatIndexes { member: store.Index<Text> }

SeatIndexes is store.Indexes<(Text, Text), Seat> {
  fn add_keys(edit self, key: (Text, Text), _seat: Seat) { @member.add(key.1) }
}

pub type State {
  districts: store.Table<Text, District, store.InMemory, DistrictIndexes> = store.Table(),

  // By district and member, so that a promoter can't be on two of a district's teams.
  seats: store.Table<(Text, Text), Seat, store.InMemory, SeatIndexes> = store.Table(),
  class_lists: store.Table<Text, ClassList> = store.Table(),
  towns: store.Table<Text, Town> = store.Table(),
  plans: store.Table<(Text, Text), Plan> = store.Table(),  // by district and team
  markets: store.Table<Text, Market> = store.Table(),
  reports: store.Table<(Text, Text, Int), Report> = store.Table(),  // by district, team and day
}

pub State is store.Tables

pub const database = saved_state.Database<State>.new()

// Adds a district that's supervised by whoever makes this change, and returns its id.
pub fn State.add_district(edit self, edit tx: Tx, _by: Founder, setup: Setup) -> Text {
  id = tx.new_id()
  @districts.insert(id, District { supervisor: tx.user_id, setup })
  id
}

pub fn State.is_supervisor(self, member: Str, district: Str) -> Bool {
  @districts.get(district) is some(row) and row.supervisor == member
}

pub spec fn State.has_team(self, district: Str, team: Str) -> Bool {
  @districts.row(district) is some(row) and row.setup.teams.any(each => each == team)
}

pub fn State.supervised_by(self, caller: http.SignedIn<Text>) -> List<Text> {
  @districts.all_with_key(it => it.supervisor, caller.id).keys()
}

pub fn State.district(self, by: Player) -> District { @district_of(by.district) }

fn State.district_of(self, id: Str) -> District {
  @districts.get(id) else panic("a permission or a due night is for a district that exists")
}

pub fn State.remove_district(edit self, by: Supervisor) {
  // A new table won't compile until it's listed here.
  State { districts: _, seats: _, class_lists: _, towns: _, plans: _, markets: _, reports: _ } =
    self
  @districts.remove(by.district)
  _ = @seats.remove_range(:under(by.district))
  @class_lists.remove(by.district)
  @towns.remove(by.district)
  _ = @plans.remove_range(:under(by.district))
  @markets.remove(by.district)
  _ = @reports.remove_range(:under(by.district))
}

pub fn State.team_of(self, member: Str, district: Str) -> TeamName? {
  @seats.get((district, member))?.team
}

pub fn State.promoters(self, by: Player) -> List<Seat> { @seats.all().under(by.district).values() }

// A district that a member has asked to join, and their team there once they have one.
pub data Membership { district: Text, team: Text? }

pub fn State.teams_of(self, caller: http.SignedIn<Text>, cursor: Str) -> store.Page<Membership> {
  seats = @seats.all_with_key(it => it.member, caller.id)
  seats.page(cursor, 100, ((id, _), seat) => Membership { district: id, team: seat.team })
}

// Anyone who has been told a district's id may ask to join, unless it has a class list that leaves
// them out. Asking again changes nothing.
pub fn State.ask_to_join(edit self, tx: Tx, id: Str) {
  if error.found(@districts.get(id)).supervisor == tx.user_id {
    fail error.conflict("the supervisor can't be on a team", code: "is_supervisor")
  }

  if @seats.has((id, tx.user_id)) { return }
  promoter = error.found(tx.members.get(tx.user_id)).name
  if @class_lists.get(id) is some(list) and not list.login_keys().has(login_key(promoter)) {
    fail error.forbidden("you aren't on this district's class list", code: "not_listed")
  }

  @seats.insert((id, tx.user_id), Seat { promoter })
}

// Puts a promoter on a team, which takes them off any other in this district.
pub fn State.seat(edit self, by: Supervisor, member: Str, team: TeamName) -> Seat {
  @district_of(by.district).setup.check_team(team)
  var seat = error.found(@seats.get((by.district, member)))
  seat.team = team
  @seats.put((by.district, member), seat)
  seat
}

pub fn State.unseat(edit self, by: Removal) {
  if not @seats.has((by.district, by.promoter)) { fail error.not_found() }
  @seats.remove((by.district, by.promoter))
}

// The successor gives up their place among the promoters. Someone who has a team is refused, since
// a supervisor sees every team's plan.
pub fn State.hand_over(edit self, by: Supervisor, successor: Str) {
  claim succeeds
    == (old @is_waiting(successor, by.district)
      and old @districts.count_by(it => it.supervisor, successor) < 20)
  claim if succeeds { @is_supervisor(successor, by.district) } else { identical(self, old self) }

  if not error.found(@seats.get((by.district, successor))).is_waiting() {
    fail error.conflict("they have to leave their team, and ask again", code: "successor_on_team")
  }

  if @districts.count_by(it => it.supervisor, successor) >= max_districts {
    fail error.conflict("they already supervise {max_districts} districts", code: "successor_full")
  }

  @seats.remove((by.district, successor))
  @districts.put(by.district, District { ..@district_of(by.district), supervisor: successor })
}

pub fn State.class_list(self, by: Supervisor) -> ClassList {
  error.found(@class_lists.get(by.district))
}

pub fn State.set_class_list(edit self, by: Supervisor, list: ClassList) {
  list.check()
  @class_lists.put(by.district, list)
  @remove_unlisted(by.district, list.login_keys())
}

// Removes those who are waiting for a team in this district, and whose login key isn't listed.
fn State.remove_unlisted(edit self, id: Str, listed: [Text]) {
  // Nobody else loses their place, and nobody gains one.
  claim every key: (Text, Text) {
    was = (old @seats).row(key)
    @seats.row(key) == if key.0 == id and is_unlisted(was, listed) { none } else { was }
  }

  keys = @seats.all().under(id).keys()
  for done, key in keys {
    invariant every each: (Text, Text) {
      was = (old @seats).row(each)
      @seats.row(each)
        == if keys[..done].has(each) and is_unlisted(was, listed) { none } else { was }
    }

    if @seats.get(key) is some(seat)
        and seat.is_waiting()
        and not listed.has(login_key(seat.promoter)) {
      @seats.remove(key)
    }
  }
}

spec fn is_unlisted(row: Seat?, listed: [Text]) -> Bool {
  row is some(seat) and seat.team is none and not listed.has(login_key(seat.promoter))
}

pub fn State.remove_class_list(edit self, by: Supervisor) { @class_lists.remove(by.district) }

pub fn State.set_town(edit self, by: Supervisor, take new_town: Town) {
  @district_of(by.district).check_setting_up()
  @towns.put(by.district, new_town)
}

pub fn State.layout(self, by: Supervisor) -> Layout { @town_of(by.district).layout() }

pub fn State.footfall(self, by: Player) -> List<Footfall> { @town_of(by.district).footfall() }

fn State.town_of(self, id: Str) -> Town {
  @towns.get(id) else fail error.conflict("the district has no town yet", code: "no_town")
}

// From here on the town is fixed, and teams can plan.
pub fn State.start(edit self, by: Supervisor, seed: Int, now: Moment) {
  row = @district_of(by.district)
  row.check_setting_up()
  @markets.insert(by.district, Market(@town_of(by.district), seed))
  @districts.put(by.district, row.after_days(0, now))
}

// A team has no stalls until it makes a plan.
pub fn State.plan(self, by: Team) -> Plan {
  @plans.get((by.district, by.name)) else Plan { stalls: [] }
}

// `if_match` is the request's If-Match header, if it has one.
pub fn State.set_plan(edit self, by: Team, plan: Plan, if_match: List<u8>?) {
  claim if succeeds and if_match is some(header) { (old self).plan(by).satisfies_if_match(header) }
  claim if succeeds { @plan(by) == plan } else { identical(self, old self) }

  row = @district_of(by.district)
  row.check_playing()
  if not row.setup.sells_after(@market_of(by.district).days_played) {
    fail error.conflict("the selling days are over", code: "selling_over")
  }

  plan.check(@town_of(by.district), row.setup.stall_hours)
  if if_match is some(header) and not @plan(by).satisfies_if_match(header) {
    fail error.new(412, "the plan has changed, so read it again", code: "plan_changed")
  }

  @plans.put((by.district, by.name), plan)
}

// A large change fails when memory is short, so only this many places go with an account itself.
const max_places_with_account = 100

// Deletes the account of whoever makes this change, and their first places in districts. Any more
// are left to `clean_up_after_account`.
pub fn State.delete_account(edit self, edit tx: Tx) {
  claim identical(self, State { ..old self, seats: @seats })
  claim if succeeds {
    every id: Text { @districts.row(id)?.supervisor != old tx.user_id }
  }

  if @districts.count_by(it => it.supervisor, tx.user_id) > 0 {
    fail error.conflict("first hand over or delete your districts", code: "still_supervising")
  }

  @remove_places(tx.user_id, max_places_with_account)
  members.remove_account(edit tx, copy tx.user_id, members.as_self(), database)
}

// Removes what's left of a deleted account's rows. The library calls it in the background.
pub fn State.clean_up_after_account(edit self, edit tx: Tx, member: Str) {
  // The rules go by `tx.user_id`, and their proof can't see what the library sets that to.
  if member != tx.user_id { panic("`on_removed` acts as the member who was removed") }
  @remove_places(member, system.no_limit)

  // They have districts only if an earlier release deleted them, and stopped before its clean-up.
  for id in @districts.all_with_key(it => it.supervisor, member).keys() {
    @remove_district(access.supervisor(self, member, id))
  }
}

fn State.remove_places(edit self, member: Str, limit: Size) {
  for key in @seats.all_with_key(it => it.member, member).limit(limit).keys() { @seats.remove(key) }
}
