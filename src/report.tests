import random
import ./fixtures { stand, town_of, walker }

const teams: [Str; 3] = ["red", "blue", "green"]

// Plays a day, and returns each team's report.
fn play(edit market: Market, town: Town, stands: [Stand]) -> List<Report> {
  before = copy market
  day = market.play_day(town, stands)
  played = Played { town, stands, before, after: market, day }
  teams.map(team => played.report_for(team))
}

test "a report has the team's own stalls, and what was needed at each" {
  needs: List<Need> = [:calls, :data, :data, :family, :family, :family]
  people = List.filled_by(6, i => town.Resident { ..walker([("Pier", 20 * i)]), need: needs[i] })
  place = town_of(people + [walker([("Pier", 101)])])
  (blue, red) = (stand("blue", "Park", 0, 200, 5), stand("red", "Pier", 0, 200, 12))
  var market = Market(place, 1)
  report = play(edit market, place, [blue, red])[0]
  counted = Needs { calls: 1, data: 2, family: 3 }
  expect report.day == 1
  expect report.stalls
    == [StallReport { stall: red.stall, passed: 7, missed: 1, talks: 6, needs: counted }]
}

test "a cancellation says why" {
  (suits, talk_minutes, has_switched, reason) = each(
    (false, 5, true, Reason.switched),
    (false, 5, false, Reason.wrong_offer),
    (true, 9, false, Reason.rushed),
    (true, 10, false, Reason.drifted_away),
  )

  ended = Contract { team: "red", day: 1, offer: :big_data, talk_minutes, suits }
  expect reason_for(ended, has_switched) == reason
}

const corners: [Str; 2] = ["Pier", "Park"]

// Thirty residents crowd into two hours, so there are ties, lines and changes of team.
fn busy_town(edit rng: random.Rng) -> Town {
  people = List.filled_by(30, _ => {
    stops = List.filled_by(rng.below(4), i => (corners[rng.below(2)], 40 * i + rng.below(40)))
    town.Resident { ..walker(stops), need: Need.all[rng.below(3)], patience: rng.below(15) }
  })

  town_of(people, List.filled_by(29, i => (i + 1, rng.below(i + 1))))
}

fn any_stand(edit rng: random.Rng) -> Stand {
  (opens, talk_minutes) = (rng.below(100), 1 + rng.below(12))
  closes = opens + talk_minutes + rng.below(60)
  stand(
    teams[rng.below(3)],
    corners[rng.below(2)],
    opens,
    closes,
    talk_minutes,
    Offer.all[rng.below(4)],
  )
}

// An auditor's books, kept from nothing but the reports and the residents' routes.
type Books { customers: Map<Text, (Text, Int)> = Map(), seen: Set<(Text, Text)> = Set() }

fn Books.enter_cancellations(edit self, team: Str, report: Report) {
  for gone in report.cancellations {
    expect @customers.swap_remove(gone.resident) is some((held_by, since))
      and held_by == team
      and since == gone.signed_up_on
  }
}

fn Books.enter_sign_ups(edit self, team: Str, report: Report, place: Town) {
  var busy = Set<(Int, Int)>()  // Each stall's minutes of talk.
  for sign_up in report.sign_ups {
    stall = report.stalls[sign_up.stall].stall
    resident = place.residents.first_where(it => it.name == sign_up.resident) else panic("nobody")
    expect resident.route.any(stop => stop.corner == stall.corner and stop.at == sign_up.arrived)
    expect stall.opens.minutes <= sign_up.arrived.minutes <= sign_up.began.minutes
    for minute in sign_up.began.minutes..sign_up.began.minutes + stall.talk_minutes {
      expect minute < stall.closes.minutes and busy.add((sign_up.stall, minute))
    }

    expect not @customers.has(sign_up.resident)
    @customers[sign_up.resident] = (team, report.day)
    expect sign_up.is_returning == not @seen.add((sign_up.resident, team))
  }
}

fn Books.tally(self, team: Str, day: Int) -> Tally {
  Tally {
    score: @customers.count((_, held) => held.0 == team and day - held.1 >= 3),
    customers: @customers.count((_, held) => held.0 == team),
    ever_signed_up: @seen.count(pair => pair.1 == team),
  }
}

// Plays a random game, checks its reports, and returns them.
fn audit(seed: Int) -> List<Report> {
  var rng = random.new(seed), books = Books {}, all = List<Report>()
  place = busy_town(edit rng)
  var market = Market(place, seed)
  for day in 1..=12 {
    stands = List.filled_by(rng.below(7), _ => any_stand(edit rng))
    reports = play(edit market, place, stands)
    for i, team in teams { books.enter_cancellations(team, reports[i]) }
    for i, team in teams { books.enter_sign_ups(team, reports[i], place) }
    for i, team in teams { expect reports[i].tally == books.tally(team, day) }
    all += reports
  }

  all
}

test "every sign-up could have happened, and the reports add up to the scores" (seed: Int) {
  _ = audit(seed)
}

test "the audited games have rejoining, switching, waiting and word of mouth in them" {
  reports = audit(1) + audit(2) + audit(3)
  sign_ups = reports.flat_map(report => report.sign_ups)
  expect sign_ups.any(it => it.is_returning) and sign_ups.any(it => it.began != it.arrived)
  expect sign_ups.any(it => it.was_recommended) and sign_ups.any(it => not it.was_recommended)
  expect reports.any(report => report.cancellations.any(gone => gone.reason is :switched))
  expect reports.any(it => it.recommendations > 0) and reports.any(it => it.warnings > 0)
}
