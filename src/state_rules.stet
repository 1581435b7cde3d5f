// The rules that every change to the stored data has to pass, in a group for each table. A group is
// followed by its helpers. Where one repeats the routes' code, that's so a slip can't change both.
part of state

const max_districts = 20   // for each supervisor
const max_promoters = 200  // in each district, counting those who are waiting

pub State is saved_state.Stored {
  keeps_members = true

  // This runs after every change, whichever route or job made it. If a rule is broken, nothing is
  // saved. A rule with a message is one that a request may break, and gets 409 with that text.
  // It's proved that no route or job breaks the others.
  fn rules(before: State, after: State, edit tx: Tx) {
    // A new table won't compile until it's listed here.
    State { districts: _, seats: _, class_lists: _, towns: _, plans: _, markets: _, reports: _ } =
      after

    district_rules(before, after, edit tx)
    seat_rules(before, after, edit tx)
    class_list_rules(before, after, edit tx)
    town_rules(before, after, edit tx)
    plan_rules(before, after, edit tx)
    market_rules(before, after, edit tx)
    calendar_rules(before, after, edit tx)
    report_rules(before, after, edit tx)

    // These three are only proved, and never run. Keep at least one here: without it the groups'
    // proofs would be asked of this function alone, and not of the routes that lead to it.
    if not tx.skips_proof {
      // Each day follows from the last. To check that would be to play it twice.
      proved require every id: Text {
        if before.markets.row(id) is some(earlier) and after.markets.row(id) is some(later) {
          identical(earlier, later) or after.has_next_day(before, id, earlier)
        }
      }

      // A change that gives a district another supervisor does nothing else, in any district.
      proved require every id: Text {
        if before.districts.row(id) is some(was) and after.districts.row(id) is some(now) {
          was.supervisor == now.supervisor or after.is_only_handed_over(before, id, was, now)
        }
      }

      // Everyone who is waiting stays listed, and not just those in the rows that changed.
      proved require if before.has_no_strangers() { after.has_no_strangers() }
    }
  }
}

// This is for rules and claims. They don't call `Seat.is_waiting`, which the code that they check
// relies on, and that code mustn't call this.
fn State.is_waiting(self, member: Str, id: Str) -> Bool {
  @seats.get((id, member)) is some(seat) and seat.team is none
}

// Who supervises a district, and its setup. `calendar_rules` guards its status and its next night.
fn district_rules(before: State, after: State, edit tx: Tx) {
  own_districts = after.districts.all_changes(before.districts, (_, was, now) => match (was, now) {
    (some(a), some(b)) => a.setup == b.setup
    _ => (was else now)?.supervisor == some(tx.user_id)
  })

  kept_own_districts = tx.keeps_rule(
    "only its supervisor adds or removes a district, whose setup is fixed",
    own_districts,
  )
  proved require kept_own_districts

  own_handovers = after.districts.all_changes(before.districts, (id, was, now) => {
    (some(a), some(b)) = (was, now) else return true
    a.supervisor == b.supervisor
      or (a.supervisor == tx.user_id and before.is_waiting(b.supervisor, id))
  })

  kept_own_handovers = tx.keeps_rule(
    "only its supervisor hands a district over, and only to someone who is waiting in it",
    own_handovers,
  )
  proved require kept_own_handovers

  few_districts = after.districts.all_new_values(
    before.districts,
    row => row.supervisor,
    id => after.districts.count_by(it => it.supervisor, id) <= max_districts,
  )
  tx.guard_rule(
    "a member supervises at most 20 districts",
    few_districts,
    message: "You already supervise 20 districts. Delete one first.",
  )
}

// Nothing differs but this district's supervisor, and the place that they had while they waited.
spec fn State.is_only_handed_over(
  self,
  before: State,
  id: Str,
  was: District,
  now: District,
) -> Bool {
  // A new table won't compile until it's listed here.
  State { districts, seats, class_lists, towns, plans, markets, reports } = self

  now == District { ..was, supervisor: now.supervisor }
    and districts.differs_only_at(before.districts, id)
    and seats.differs_only_at(before.seats, (id, now.supervisor))
    and identical(class_lists, before.class_lists)
    and identical(towns, before.towns)
    and identical(plans, before.plans)
    and identical(markets, before.markets)
    and identical(reports, before.reports)
}

// Who has a place in a district. `class_list_rules` also limits who may wait there.
fn seat_rules(before: State, after: State, edit tx: Tx) {
  no_dual_roles = after.districts.all_changes(before.districts, (id, was, now) => {
    (some(a), some(b)) = (was, now) else return true
    a.supervisor == b.supervisor or not after.seats.has((id, b.supervisor))
  })
    and after.seats.all_changes(before.seats, ((id, member), was, now) => {
      was is not none or now is none or not after.is_supervisor(member, id)
    })

  kept_no_dual_roles =
    tx.keeps_rule("nobody becomes both supervisor and promoter of a district", no_dual_roles)
  proved require kept_no_dual_roles

  own_seats = after.seats.all_changes(before.seats, ((id, member), _, now) => {
    before.is_supervisor(tx.user_id, id) or (member == tx.user_id and now?.team is none)
  })

  kept_own_seats = tx.keeps_rule(
    "a promoter may ask or leave, but only the supervisor gives them a team",
    own_seats,
  )
  proved require kept_own_seats

  few_seats = after.seats.all_changes(
    before.seats,
    ((id, _), _, _) => after.seats.count_under(id) <= max_promoters,
  )
  tx.guard_rule(
    "a district has at most 200 promoters",
    few_seats,
    message: "This district already has 200 promoters.",
  )
}

fn class_list_rules(before: State, after: State, edit tx: Tx) {
  own_lists = after.class_lists.all_changes(
    before.class_lists,
    (id, _, _) => before.is_supervisor(tx.user_id, id),
  )
  kept_own_lists = tx.keeps_rule("only the supervisor changes the class list", own_lists)
  proved require kept_own_lists

  only_listed = after.class_lists.all_changes(before.class_lists, (id, _, _) => {
    after.lists_all_waiting(id, after.seats.all().under(id).values())
  })
    and after.seats.all_changes(before.seats, ((id, _), _, now) => match now {
      some(seat) => after.lists_all_waiting(id, [seat])
      none => true
    })

  kept_only_listed =
    tx.keeps_rule("everyone who is waiting is on the class list, if there is one", only_listed)
  proved require kept_only_listed
}

fn State.lists_all_waiting(self, id: Str, seats: [Seat]) -> Bool {
  listed = (@class_lists.get(id) else return true).login_keys()
  seats.all(seat => seat.team is not none or listed.has(login_key(seat.promoter)))
}

spec fn State.has_no_strangers(self) -> Bool {
  every id: Text {
    every member: Text {
      if @class_lists.row(id) is some(list)
          and @seats.row((id, member)) is some(seat)
          and seat.team is none {
        if list.login_keys() returns listed {
          if login_key(seat.promoter) returns key { listed.has(key) }
        }
      }
    }
  }
}

// That covers a new server, and one whose data is older than class lists.
pub proof fn State.starts_with_no_strangers(self) {
  claim if every id: Text { @class_lists.row(id) is none } { @has_no_strangers() }
}

fn town_rules(before: State, after: State, edit tx: Tx) {
  own_towns = after.towns.all_changes(before.towns, (id, _, _) => {
    before.is_supervisor(tx.user_id, id)
      and (not after.districts.has(id) or before.districts.get(id)?.status is some(:setting_up))
  })

  kept_own_towns =
    tx.keeps_rule("only the supervisor changes the town, and only before the game", own_towns)
  proved require kept_own_towns
}

fn plan_rules(before: State, after: State, edit tx: Tx) {
  own_plans = after.plans.all_changes(before.plans, ((id, team), _, _) => {
    before.is_supervisor(tx.user_id, id) or before.team_of(tx.user_id, id) == team
  })

  kept_own_plans = tx.keeps_rule("only a team or its supervisor changes its plan", own_plans)
  proved require kept_own_plans

  fair_plans = after.plans.all_changes(before.plans, ((id, team), _, now) => match now {
    some(plan) => before.may_plan(id, team, plan)
    none => not after.districts.has(id)
  })

  kept_fair_plans =
    tx.keeps_rule("a plan fits its town and hours, and is made for a selling day", fair_plans)
  proved require kept_fair_plans
}

fn State.may_plan(self, id: Str, team: Str, plan: Plan) -> Bool {
  (some(row), some(place)) = (@districts.get(id), @towns.get(id)) else return false
  row.setup.teams.any(each => each == team)
    and @markets.read(id, it => it.days_played < row.setup.selling_days) == true
    and plan.stalls.all(stall => place.corners.has(stall.corner))
    and plan.stalls.sum(stall => stall.closes.minutes - stall.opens.minutes)
      <= row.setup.stall_hours * 60
}

// How a game starts, and how each day follows from the last.
fn market_rules(before: State, after: State, edit tx: Tx) {
  one_day = after.markets.all_changes(before.markets, (id, was, now) => match (was, now) {
    (none, some(first)) => first.days_played == 0
    (some(earlier), some(later)) => later.days_played == earlier.days_played + 1
    (_, none) => not after.districts.has(id)
  })

  kept_one_day = tx.keeps_rule("a game moves on one day at a time, and never back", one_day)
  proved require kept_one_day

  on_time = after.markets.all_changes(before.markets, (id, _, _) => {
    before.is_supervisor(tx.user_id, id)
      or (before.districts.get(id)?.next_night is some(night) and night <= tx.now)
  })

  kept_on_time = tx.keeps_rule("only the supervisor plays a day before its night", on_time)
  proved require kept_on_time

  fair_start = after.markets.all_changes(before.markets, (id, was, now) => match (was, now) {
    (none, some(first)) => after.towns.get(id)?.residents.size == first.records.size
      and first.records.all(record => record.contract is none and record.joined.is_empty())
    _ => true
  })

  kept_fair_start =
    tx.keeps_rule("a game starts with its town's residents, and no customers", fair_start)
  proved require kept_fair_start

  real_sales = after.markets.all_changes(before.markets, (id, was, now) => match (was, now) {
    (some(earlier), some(later)) => before.could_have_sold(id, earlier, later)
    _ => true
  })

  kept_real_sales =
    tx.keeps_rule("a team signs up only those who pass one of its planned stalls", real_sales)
  proved require kept_real_sales
}

fn State.could_have_sold(self, id: Str, earlier: Market, later: Market) -> Bool {
  (some(row), some(place)) = (@districts.get(id), @towns.get(id)) else return false
  every who, record in later.records {
    record.contract is none
      or record.contract == earlier.records.get(who)?.contract
      or (earlier.days_played < row.setup.selling_days
        and record.contract is some(contract)
        and @plans.get((id, contract.team)) is some(plan)
        and place.residents.get(who) is some(resident)
        and plan.stalls.any(stall => could_sell(stall, contract, resident)))
  }
}

// The stall sells these terms, and the resident passes it while it's open and has time for a talk.
fn could_sell(stall: Stall, contract: Contract, resident: Resident) -> Bool {
  stall.offer == contract.offer
    and stall.talk_minutes == contract.talk_minutes
    and resident.route.any(stop => {
      stop.corner == stall.corner
        and stall.opens.minutes <= stop.at.minutes <= stall.closes.minutes - stall.talk_minutes
    })
}

// The district has been moved on by playing its own market in its own town, with just the stalls
// in its teams' plans, or with none once the selling days are over.
spec fn State.has_next_day(self, before: State, id: Str, earlier: Market) -> Bool {
  (some(row), some(place)) = (before.districts.row(id), before.towns.row(id)) else return false
  if earlier.days_played >= row.setup.selling_days {
    return @has_results(id, row.setup, earlier, place, [])
  }

  if before.stands(id) returns stands { @has_results(id, row.setup, earlier, place, stands) }
}

// What's saved is the market that this day leads to, and each team's own report of it.
spec fn State.has_results(
  self,
  id: Str,
  setup: Setup,
  earlier: Market,
  place: Town,
  stands: [Stand],
) -> Bool {
  if earlier.after_day(place, stands) returns (later, day) {
    played = Played { town: place, stands, before: earlier, after: later, day }
    identical(@markets.row(id), some(later)) and every team in setup.teams {
      if played.report_for(team) returns report {
        @reports.row((id, team, later.days_played)) == report
      }
    }
  }
}

// A district's status and next night keep step with its market, whichever of the two changes.
fn calendar_rules(before: State, after: State, edit tx: Tx) {
  in_step = after.districts.all_changes(
    before.districts,
    (id, _, _) => after.stays_in_step(before, id),
  ) and after.markets.all_changes(before.markets, (id, _, _) => after.stays_in_step(before, id))
  kept_in_step = tx.keeps_rule("a district's status follows the days that it has played", in_step)
  proved require kept_in_step

  fair_nights = after.districts.all_changes(before.districts, (id, was, now) => {
    was?.next_night == now?.next_night
      or now is none
      or before.markets.read(id, row => row.days_played)
        != after.markets.read(id, row => row.days_played)
  })
    and after.markets.all_changes(before.markets, (id, _, _) => {
      night = after.districts.get(id)?.next_night else return true
      1h <= night - tx.now <= 25h
    })

  kept_fair_nights = tx.keeps_rule(
    "the next night is set only as a game moves on, and is 1 to 25 hours away",
    fair_nights,
  )
  proved require kept_fair_nights
}

// A proof starts from any rows at all, so this can only ask that no change puts them out of step.
fn State.stays_in_step(self, before: State, id: Str) -> Bool {
  @is_in_step(id) or not before.is_in_step(id)
}

fn State.is_in_step(self, id: Str) -> Bool {
  match (@districts.get(id), @markets.read(id, row => row.days_played)) {
    (none, days) => days is none
    (some(row), none) => row.status is :setting_up
    (some(row), some(days)) => {
      row.status == if days < row.setup.selling_days + 3 { :playing } else { :finished }
    }
  }
}

fn report_rules(before: State, after: State, edit tx: Tx) {
  final_reports = after.reports.all_changes(before.reports, ((id, _, day), was, _) => {
    if was is not none { return not after.districts.has(id) }
    before.markets.read(id, row => row.days_played + 1) == day
      and after.markets.read(id, row => row.days_played) == day
  })

  kept_final_reports =
    tx.keeps_rule("a report is saved as its day is played, and never changes", final_reports)
  proved require kept_final_reports
}
