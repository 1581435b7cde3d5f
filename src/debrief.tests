import random
import ./clock_time { ClockTime }
import ./customers { Tally }
import ./fixtures { any_stand, busy_town, stand }
import ./market { Market }
import ./report { Cancellation, Needs, Played }

const a = stand("red", "Park", 540, 660, 3, :free_gift).stall
const b = stand("red", "Station", 480, 540, 12, :big_data).stall
const c = stand("red", "Park", 840, 900, 12, :big_data).stall

fn signed(resident: Str, stall: Size) -> SignUp {
  at = ClockTime { minutes: 0 }
  SignUp { resident, stall, arrived: at, began: at, is_returning: false, was_recommended: false }
}

fn gone(resident: Str, signed_up_on: Size, reason: Reason) -> Cancellation {
  Cancellation { resident, signed_up_on, offer: :big_data, reason }
}

// Each stall has 5 passed, 1 missed and 2 talks.
fn report_of(
  day: Size,
  score: Int,
  stalls: [Stall] = [],
  take sign_ups: List<SignUp> = [],
  take cancellations: List<Cancellation> = [],
) -> Report {
  needs = Needs { calls: 0, data: 2, family: 0 }
  Report {
    day,
    tally: Tally { score, customers: 0, ever_signed_up: 0 },
    stalls: stalls.map(stall => StallReport { stall, passed: 5, missed: 1, talks: 2, needs }),
    sign_ups,
    cancellations,
    recommendations: 0,
    warnings: 0,
  }
}

// Red's plan changes after day 2. Ida leaves A, and comes back at C.
fn red_debrief(through: Size, by: Grouping) -> Debrief {
  lou = SignUp { ..signed("Lou", 1), was_recommended: true }
  ida_again = SignUp { ..signed("Ida", 0), is_returning: true }
  reports = [
    report_of(1, 0, [a, b], [signed("Ida", 0), signed("Jo", 0), signed("Kim", 1)]),
    report_of(2, 0, [a, b], [lou], [gone("Ida", 1, :wrong_offer)]),
    report_of(3, 0, [c, b], [ida_again], [gone("Jo", 1, :wrong_offer)]),
    report_of(4, 0, [c, b], [signed("Mo", 0)], [gone("Kim", 1, :switched)]),
    report_of(5, 1),
    report_of(6, 1, cancellations: [gone("Lou", 2, :drifted_away)]),
    report_of(7, 2),
  ]

  Debrief(reports[..through], by)
}

// A row's minutes, its sign-ups, and their fates in the order of its JSON.
fn Row.summary(self) -> (Int, Int, [Int; 6]) {
  Left { switched, wrong_offer, rushed, drifted_away } = @left
  (@minutes_open, @sign_ups, [@stayed, @too_new, switched, wrong_offer, rushed, drifted_away])
}

test "a cancellation belongs to the stall that made that sign-up" {
  debrief = red_debrief(7, :stall)
  expect debrief.through == 7 and debrief.rows.map(row => row.group.value.stall) == [c, a, b]
  expect json.encode(debrief).starts_with(
    `{"through":7,"rows":[{"stall":{"corner":"Park","opens":"14:00","closes":"15:00",`
      + `"offer":"big_data","talk_minutes":12},"minutes_open":120,"passed":10,"missed":2,`
      + `"talks":4,"sign_ups":2,"returning":1,"recommended":0,"stayed":2,"too_new":0,`
      + `"left":{"switched":0,"wrong_offer":0,"rushed":0,"drifted_away":0}},`
  )

  expect debrief.rows[1].summary() == (240, 2, [0, 0, 0, 2, 0, 0])
  expect debrief.rows[2].summary() == (240, 2, [0, 0, 1, 0, 0, 1])
  expect debrief.rows.map(row => row.recommended) == [0, 0, 1]
}

test "an earlier day's debrief is as things stood then" {
  expect red_debrief(5, :stall).rows.map(row => (row.group.value.stall, row.summary())) == [
    (b, (240, 2, [1, 0, 1, 0, 0, 0])),
    (a, (240, 2, [0, 0, 0, 2, 0, 0])),
    (c, (120, 2, [0, 2, 0, 0, 0, 0])),
  ]

  expect red_debrief(2, :stall).rows.map(row => (row.group.value.stall, row.summary()))
    == [(a, (240, 2, [0, 1, 0, 1, 0, 0])), (b, (120, 2, [0, 2, 0, 0, 0, 0]))]
  expect json.encode(red_debrief(0, :stall)) == `{"through":0,"rows":[]}`
}

test "stalls that agree in one field share a row, which names just that field" {
  corners = red_debrief(7, :corner)
  expect json.encode(corners).contains(`[{"corner":"Park","minutes_open":360,`)
  expect corners.rows.map(row => row.group.value.corner) == ["Park", "Station"]
  expect corners.rows[0].summary() == (360, 4, [2, 0, 0, 2, 0, 0])

  offers = red_debrief(7, :offer)
  expect json.encode(offers).contains(`[{"offer":"big_data","minutes_open":360,`)
  expect offers.rows.map(row => row.group.value.offer) == [:big_data, :free_gift]
  expect offers.rows[0].summary() == (360, 4, [2, 0, 1, 0, 0, 1])

  talks = red_debrief(2, :talk_minutes)
  expect json.encode(talks).contains(`[{"talk_minutes":3,"minutes_open":240,`)
  expect talks.rows.map(row => row.group.value.talk_minutes) == [3, 12]
}

test "a stall that's in a plan twice has one row" {
  rows = Debrief([report_of(1, 0, [a, a], [signed("Ida", 1), signed("Jo", 0)])], :stall).rows
  expect rows.map(row => row.summary()) == [(240, 2, [0, 2, 0, 0, 0, 0])]
}

// A sign-up, as followed in the market itself, where a debrief goes by the reports.
data Followed { who: Size, day: Size, stall: Stall, has_left: Bool = false }

fn shares_row(row: Row, stall: Stall) -> Bool {
  Group { stall: whole, corner, offer, talk_minutes } = row.group.value
  whole == stall
    or corner == stall.corner
    or offer == stall.offer
    or talk_minutes == stall.talk_minutes
}

fn check_rows(rows: [Row], followed: [Followed], put_out: [Stall], market: Market, team: Str) {
  expect put_out.all(stall => rows.count(row => shares_row(row, stall)) == 1)
  expect rows.sum(row => row.stayed) == market.tally(team).score

  var order = List<(Int, Int)>()
  for row in rows {
    first = put_out.find_where(it => shares_row(row, it)) else panic("its stall was never out")
    order.push((-row.stayed, first))

    own = followed.filter(it => shares_row(row, it.stall))
    kept = own.filter(it => not it.has_left).map(it => market.records[it.who])
    (_, sign_ups, fates) = row.summary()
    expect sign_ups == own.size and fates.sum() == own.size
    expect row.stayed == kept.count(record => record.has_stayed_with(team, market.days_played))
    expect row.stayed + row.too_new == kept.size
  }

  expect order.is_sorted()
}

test "in any game, each sign-up has one fate in its stall's row" (seed: Int, by: Grouping) {
  var rng = random.new(seed)
  (place, pool) = (busy_town(edit rng), List.filled_by(8, _ => any_stand(edit rng)))
  team = pool[0].team
  var market = Market(place, seed), reports = List<Report>()
  var followed = List<Followed>(), put_out = List<Stall>()
  for day in 1..=12 {
    stands = List.filled_by(rng.below(7), _ => pool[rng.below(8)])
    put_out += stands.filter(it => it.team == team).map(it => it.stall)
    before = copy market
    played = Played {
      town: place,
      stands,
      before,
      day: market.play_day(place, stands),
      after: market,
    }

    reports.push(played.report_for(team))

    for edit it in followed {
      if market.records[it.who].contract?.day != it.day { it.has_left = true }
    }

    for who, record in market.records {
      if record.is_with(team) and not before.records[who].is_with(team) {
        talk = played.day.street.talks[who] else panic("they signed after a talk")
        followed.push(Followed { who, day, stall: stands[talk.stand].stall })
      }
    }

    check_rows(Debrief(reports, by).rows, followed, put_out, market, team)
  }
}
