import random
import ./fixtures {
  any_stand, blue_plan, busy_town, mirrored_plan, mirrored_town, red_plan, stand, teams, town_of,
  walker,
}
import ./street { Talk }
import ./town { Resident }
import ./word_of_mouth { Remark }

// Plays a day, and returns each team's report, and what really happened.
fn play(edit market: Market, town: Town, stands: [Stand]) -> (List<Report>, Day) {
  before = copy market
  day = market.play_day(town, stands)
  played = Played { town, stands, before, after: market, day }
  (teams.map(team => played.report_for(team)), played.day)
}

test "a report has the team's own stalls, and what was needed at each" {
  needs: List<Need> = [:calls, :data, :data, :family, :family, :family]
  people = List.filled_by(6, i => Resident { ..walker([("Pier", 20 * i)]), need: needs[i] })
  place = town_of(people + [walker([("Pier", 101)])])
  (blue, red) = (stand("blue", "Park", 0, 200, 5), stand("red", "Pier", 0, 200, 12))
  var market = Market(place, 1)
  report = play(edit market, place, [blue, red]).0[0]
  counted = Needs { calls: 1, data: 2, family: 3 }
  expect report.day == 1
  expect report.stalls
    == [StallReport { stall: red.stall, passed: 7, missed: 1, talks: 6, needs: counted }]
}

test "a cancellation says why" {
  (suits, talk_minutes, has_switched, reason) = each(
    (false, 5, true, Reason.switched),
    (false, 5, false, Reason.wrong_offer),
    (true, 9, false, Reason.rushed),
    (true, 10, false, Reason.drifted_away),
  )

  ended = Contract { team: "red", day: 1, offer: :big_data, talk_minutes, suits }
  expect reason_for(ended, has_switched) == reason
}

data Sale { team: Text, day: Int, stall: Stall }

// An auditor's books, kept from nothing but the reports, the town and what friends were overheard
// to say. `word` is what each resident has heard of each team, on balance.
type Books {
  customers: Map<Text, Sale> = Map(),
  seen: Set<(Text, Text)> = Set(),
  word: Map<(Text, Text), Int> = Map(),
}

fn resident_named(place: Town, name: Str) -> Resident {
  place.residents.first_where(it => it.name == name) else panic("nobody has that name")
}

// `today` is every team's report.
fn Books.enter_cancellations(edit self, team: Str, report: Report, place: Town, today: [Report]) {
  for gone in report.cancellations {
    sale = @customers.swap_remove(gone.resident) else panic("they weren't a customer")
    expect sale.team == team and sale.day == gone.signed_up_on and sale.stall.offer == gone.offer

    has_switched = today.any(each => each.sign_ups.any(it => it.resident == gone.resident))
    suits = sale.stall.offer.suits == resident_named(place, gone.resident).need
    expect gone.reason == match (has_switched, suits, sale.stall.talk_minutes >= 10) {
      (true, _, _) => :switched
      (false, false, _) => :wrong_offer
      (false, true, false) => :rushed
      (false, true, true) => :drifted_away
    }
  }
}

fn Books.enter_sign_ups(edit self, team: Str, report: Report, place: Town) {
  var busy = Set<(Int, Int)>()  // Each stall's minutes of talk.
  for sign_up in report.sign_ups {
    stall = report.stalls[sign_up.stall].stall
    resident = resident_named(place, sign_up.resident)
    expect resident.route.any(stop => stop.corner == stall.corner and stop.at == sign_up.arrived)
    expect stall.opens.minutes <= sign_up.arrived.minutes <= sign_up.began.minutes
    for minute in sign_up.began.minutes..sign_up.began.minutes + stall.talk_minutes {
      expect minute < stall.closes.minutes and busy.add((sign_up.stall, minute))
    }

    expect not @customers.has(sign_up.resident)
    @customers[sign_up.resident] = Sale { team, day: report.day, stall }
    expect sign_up.is_returning == not @seen.add((sign_up.resident, team))
    expect sign_up.was_recommended == ((@word.get((sign_up.resident, team)) else 0) > 0)
  }

  expect report.sign_ups.map(it => it.began.minutes).is_sorted()
}

// Friends talk overnight, so this comes after the day's sign-ups.
fn Books.enter_remarks(edit self, team: Str, report: Report, place: Town, remarks: [Remark]) {
  var praise = 0, blame = 0
  for remark in remarks.filter(it => it.team == team) {
    edit word = @word.get_or_insert((place.residents[remark.listener].name, team), 0)
    speaker = place.residents[remark.speaker].name
    match remark.tone {
      :recommends => {
        expect @customers.get(speaker)?.team == team
        praise += 1
        if word < 3 { word += 1 }
      }
      :warns => {
        expect report.cancellations.any(gone => gone.resident == speaker)
        blame += 1
        if word > -3 { word -= 1 }
      }
    }
  }

  expect report.recommendations == praise and report.warnings == blame
}

fn check_stalls(team: Str, report: Report, place: Town, stands: [Stand], talks: [Talk?]) {
  own = List.filled_by(stands.size, at => at).filter(at => stands[at].team == team)
  expect report.stalls.map(it => it.stall) == own.map(at => stands[at].stall)
  stops = place.residents.flat_map(resident => resident.route)
  for i, StallReport { stall, passed, missed, talks: talk_count, needs } in report.stalls {
    expect passed == stops.count(stop => {
      stop.corner == stall.corner and stall.opens.minutes <= stop.at.minutes < stall.closes.minutes
    })

    expect talk_count == talks.count(talk => talk?.stand == own[i])
    expect talk_count == needs.calls + needs.data + needs.family and talk_count + missed <= passed
  }
}

fn Books.tally(self, team: Str, day: Int) -> Tally {
  Tally {
    score: @customers.count((_, held) => held.team == team and day - held.day >= 3),
    customers: @customers.count((_, held) => held.team == team),
    ever_signed_up: @seen.count(pair => pair.1 == team),
  }
}

// Plays a random game, checks its reports, and returns them.
fn audit(seed: Int) -> List<Report> {
  var rng = random.new(seed), books = Books {}, all = List<Report>()
  place = busy_town(edit rng)
  var market = Market(place, seed)
  for day in 1..=12 {
    stands = List.filled_by(rng.below(7), _ => any_stand(edit rng))
    (reports, happened) = play(edit market, place, stands)
    for i, team in teams {
      check_stalls(team, reports[i], place, stands, happened.street.talks)
    }

    for i, team in teams { books.enter_cancellations(team, reports[i], place, reports) }
    for i, team in teams { books.enter_sign_ups(team, reports[i], place) }
    for i, team in teams {
      books.enter_remarks(team, reports[i], place, happened.remarks)
    }

    for i, team in teams { expect reports[i].tally == books.tally(team, day) }
    all += reports
  }

  all
}

test "every sign-up could have happened, and the reports add up to the scores" (seed: Int) {
  _ = audit(seed)
}

test "the audited games have rejoining, switching, waiting and word of mouth in them" {
  reports = List.filled_by(20, audit).flatten()
  sign_ups = reports.flat_map(report => report.sign_ups)
  expect sign_ups.any(it => it.is_returning) and sign_ups.any(it => it.began != it.arrived)
  expect sign_ups.any(it => it.was_recommended) and sign_ups.any(it => not it.was_recommended)
  reasons = reports.flat_map(report => report.cancellations.map(gone => gone.reason))
  expect Reason.all.all(reason => reasons.has(reason))
  expect reports.any(it => it.recommendations > 0) and reports.any(it => it.warnings > 0)
}

// Returns red's and blue's reports of a game with ten selling days.
fn mirrored_game(red: [Stand], seed: Int) -> (List<Report>, List<Report>) {
  place = Town(mirrored_town(12))
  var market = Market(place, seed)
  days = List.filled_by(13, day => {
    play(edit market, place, if day < 10 { blue_plan + red } else { [] }).0
  })

  (days.map(reports => reports[0]), days.map(reports => reports[1]))
}

test "a team's reports don't tell which of two plans a rival did as well with" (seed: Int) {
  ((red, blue), (other_red, other_blue)) =
    (mirrored_game(red_plan, seed), mirrored_game(mirrored_plan, seed))
  expect red.map(it => it.tally.score) == other_red.map(it => it.tally.score)
  expect blue == other_blue
}

test "in those games, the rival wins different residents, and takes customers away" {
  ((red, blue), (other_red, _)) = (mirrored_game(red_plan, 1), mirrored_game(mirrored_plan, 1))
  expect red[0].sign_ups.map(it => it.resident) != other_red[0].sign_ups.map(it => it.resident)
  expect red[12].tally.score > 0 and red.any(it => it.recommendations > 0)
  expect blue.any(report => report.cancellations.any(gone => gone.reason is :switched))
}
