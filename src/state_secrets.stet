// What a member may know of the stored data. privacy.stet proves that no GET tells them more.
part of state

// The two differ only in what's kept from this member. This reads the rows for itself, so that a
// mistake in `is_supervisor` or `team_of` doesn't change it too.
pub spec fn State.looks_like(self, other: State, member: Str) -> Bool {
  // A new table won't compile until it's listed here.
  State { districts, seats, class_lists, towns, plans, markets, reports } = self

  identical(districts, other.districts) and identical(seats, other.seats) and every id: Text {
    supervises = districts.row(id)?.supervisor == member
    towns_look_alike(towns.row(id), other.towns.row(id), supervises)
      and (not supervises or identical(class_lists.row(id), other.class_lists.row(id)))
      and markets_look_alike(markets.row(id), other.markets.row(id))
      and every team: Text {
        if supervises or seats.row((id, member))?.team == team {
          identical(plans.row((id, team)), other.plans.row((id, team))) and every day: Int {
            identical(reports.row((id, team, day)), other.reports.row((id, team, day)))
          }
        }
      }
  }
}

// Anyone but the supervisor may only know how many pass each corner in each hour.
spec fn towns_look_alike(one: Town?, other: Town?, supervises: Bool) -> Bool {
  if supervises { return identical(one, other) }
  (some(a), some(b)) = (one, other) else return one is none and other is none
  if a.footfall() returns counts {
    if b.footfall() returns other_counts { identical(counts, other_counts) }
  }
}

// Only the day and the scores may be known: not the seed, the opinions or who is whose customer.
spec fn markets_look_alike(one: Market?, other: Market?) -> Bool {
  (some(a), some(b)) = (one, other) else return one is none and other is none
  a.days_played == b.days_played and every team: Text { a.tally(team).score == b.tally(team).score }
}

pub proof fn State.ranks_alike(self, other: State, member: Str, id: Str) {
  claim if @looks_like(other, member)
      and @districts.row(id) is some(row)
      and @markets.row(id) is some(a)
      and other.markets.row(id) is some(b) {
    customers.ranking(a.records, row.setup.teams, a.days_played)
      == customers.ranking(b.records, row.setup.teams, b.days_played)
  }
}
