import json
import ./clock_time { ClockTime }
import ./fixtures { stand, town_of, walker }
import ./plan { Offer }
import ./town { Layout, Stop }
import ./word_of_mouth { Tone }

// They pass the pier a quarter of an hour apart, so there's no line unless a talk takes longer.
fn strollers() -> List<Resident> { List.filled_by(90, i => walker([("Pier", 15 * i)])) }

// Returns red's tally after one day of selling, and again three nights later.
fn sell_once(red: Stand, seed: Int) -> (Tally, Tally) {
  town = town_of(strollers())
  var market = Market(town, seed)
  _ = market.play_day(town, [red])
  first = market.tally("red")
  for _ in 0..3 { _ = market.play_day(town, []) }
  (first, market.tally("red"))
}

test "a hurried gift signs up many, but the right offer, well explained, keeps them" {
  seed = each(0..10)
  (gift, gift_later) = sell_once(stand("red", "Pier", 0, 1440, 2, :free_gift), seed)
  (careful, careful_later) = sell_once(stand("red", "Pier", 0, 1440, 15), seed)
  expect gift.customers >= 50 and careful.customers >= 65
  expect gift.score == 0 and careful.score == 0
  expect gift_later.score <= 35 and careful_later.score >= 60
  expect gift_later.ever_signed_up == gift.customers
}

test "a rival can win over unhappy customers" {
  town = town_of(strollers())
  var market = Market(town, each(0..10))
  _ = market.play_day(town, [stand("red", "Pier", 0, 1440, 1, :free_gift)])
  before = copy market.records
  _ = market.play_day(town, [stand("blue", "Pier", 0, 1440, 15)])
  expect any who in 0..90 {
    before[who].is_with("red") and market.records[who].is_with("blue")
  }
}

test "the same seed and plans give the same game, and another seed doesn't" {
  red = stand("red", "Pier", 0, 1440, 2, :free_gift)
  expect sell_once(red, 1) == sell_once(red, 1) and sell_once(red, 1) != sell_once(red, 2)
}

test "a resident who never stops by themselves signs up on a friend's word" {
  shy = Resident { ..walker([("Pier", 600)]), curiosity: 0 }
  are_friends = each(true, false)
  town = town_of([walker([("Pier", 300)]), shy], if are_friends { [(0, 1)] } else { [] })
  var market = Market(town, each(0..5))
  for _ in 0..60 {
    _ = market.play_day(town, [stand("red", "Pier", 0, 1440, 20)])
  }

  expect market.records[1].has_joined("red") == are_friends
}

// The next tests measure the odds on days that are really played, and expect README.md's numbers.
// Their town has 50 pairs. The first of a pair is a companion, and the second is the one who's
// watched, so it shows if one resident is given another's odds.
fn pairs(companion: Resident, watched: Resident, are_friends: Bool) -> Town {
  people = List.filled_by(100, who => {
    resident = if who % 2 == 0 { companion } else { watched }
    route = resident.route.map(stop => Stop { ..stop, at: ClockTime { minutes: 14 * who } })
    Resident { ..resident, route }
  })

  town_of(people, List.filled_by(if are_friends { 50 } else { 0 }, i => (2 * i, 2 * i + 1)))
}

// What became of one watched resident in a day.
data Outcome { has_talked: Bool, record: Record, companions_opinion_of_red: Int }

// Plays one day with 80 different seeds. `prepare` sets the morning up for each watched resident.
fn outcomes(town: Town, stands: [Stand], prepare: fn(edit Market, Size)) -> List<Outcome> {
  var all = List<Outcome>()
  for seed in 0..80 {
    var market = Market(town, seed)
    for who in 1..100 by 2 { prepare(edit market, who) }
    day = market.play_day(town, stands)
    for who in 1..100 by 2 {
      all.push(Outcome {
        has_talked: day.street.talks[who] is not none,
        record: market.records[who],
        companions_opinion_of_red: market.opinions.held(who - 1, "red"),
      })
    }
  }

  all
}

// Over a thousand outcomes or more, chance moves a share by a point or so. A wrong input moves it
// by at least ten.
fn expect_percent(all: [Outcome], expected: Int, counts: fn(Outcome) -> Bool) {
  percent = 100 * all.count(counts) / all.size
  expect all.size >= 1_000 and expected - 4 <= percent <= expected + 4
  if expected == 0 { expect not all.any(counts) }
}

fn Market.set_opinion(edit self, who: Size, team: Str, opinion: Int) {
  tone: Tone = if opinion > 0 { :recommends } else { :warns }
  for _ in 0..opinion.abs() {
    @opinions.hear(Remark { speaker: 0, listener: who, team, tone })
  }
}

// Their satisfaction is 24 after a hurried gift, and 80 after ten minutes on the right offer.
fn Market.add_customer(edit self, who: Size, team: Str, is_happy: Bool = false) {
  (offer, talk_minutes) = if is_happy { (Offer.cheap_calls, 10) } else { (Offer.free_gift, 2) }
  @records[who].sign(Contract { team, day: 0, offer, talk_minutes, suits: is_happy })
}

fn passerby(curiosity: Int = 100) -> Resident { Resident { ..walker([("Pier", 0)]), curiosity } }
fn homebody() -> Resident { Resident { ..walker([]), need: :family, curiosity: 0 } }

// Blue's stall is listed first, on a corner that nobody passes.
fn red_at_pier(talk_minutes: Int, offer: Offer = :cheap_calls) -> List<Stand> {
  [stand("blue", "Park", 0, 1440, 1, :big_data), stand("red", "Pier", 0, 1440, talk_minutes, offer)]
}

test "what a passerby has heard of a stall's team moves their chance of stopping" {
  (team, opinion, percent) =
    each(("red", 0, 40), ("red", 1, 55), ("red", 3, 85), ("red", -1, 25), ("blue", 3, 40))
  town = pairs(homebody(), passerby(40), false)
  all = outcomes(town, red_at_pier(5), (market, who) => market.set_opinion(who, team, opinion))
  expect_percent(all, percent, it => it.has_talked)
}

test "a team's customers walk past it, and a rival's stop less the happier they are" {
  (team, is_happy, percent) = each(("red", false, 0), ("blue", false, 76), ("blue", true, 20))
  town = pairs(homebody(), passerby(), false)
  all = outcomes(town, red_at_pier(5), (market, who) => market.add_customer(who, team, is_happy))
  expect_percent(all, percent, it => it.has_talked)
}

test "a friend's recommendation helps a sale, and a warning hurts it" {
  (team, opinion, percent) =
    each(("red", 0, 50), ("red", 1, 60), ("red", 3, 80), ("red", -1, 40), ("blue", 3, 50))
  town = pairs(homebody(), passerby(), false)
  all = outcomes(town, red_at_pier(5), (market, who) => market.set_opinion(who, team, opinion))
  expect_percent(all.filter(it => it.has_talked), percent, it => it.record.is_with("red"))
}

test "a sale depends on the offer and the talk at the stall where they stopped" {
  (offer, talk_minutes, percent) =
    each((Offer.cheap_calls, 12, 85), (Offer.family_plan, 12, 25), (Offer.free_gift, 1, 70))
  town = pairs(homebody(), passerby(), false)
  all = outcomes(town, red_at_pier(talk_minutes, offer), (_, _) => {})
  expect_percent(all, percent, it => it.record.is_with("red"))
}

test "a customer is half as likely to leave if a friend is with the same team" {
  (are_friends, team, percent) = each((true, "red", 15), (true, "blue", 29), (false, "red", 29))
  all = outcomes(pairs(homebody(), homebody(), are_friends), [], (market, who) => {
    market.add_customer(who - 1, team, is_happy: true)
    market.add_customer(who, "red")
  })

  expect_percent(all, percent, it => it.record.contract is none)
}

test "a friend who only signed up today doesn't yet keep a customer" {
  town = pairs(passerby(), homebody(), true)
  all = outcomes(town, red_at_pier(12), (market, who) => market.add_customer(who, "red"))
  expect_percent(all, 29, it => it.record.contract is none)
}

test "a customer who hears a rival out may switch, and otherwise may still leave that night" {
  town = pairs(homebody(), passerby(), false)
  all = outcomes(town, red_at_pier(5), (market, who) => market.add_customer(who, "blue"))
  talked = all.filter(it => it.has_talked)
  expect_percent(talked, 50, it => it.record.is_with("red"))
  expect_percent(talked.filter(it => not it.record.is_with("red")), 29, it => {
    it.record.contract is none
  })
}

test "a friend hears of a happy customer on the night that they sign up" {
  (are_friends, percent) = each((true, 17), (false, 0))
  all = outcomes(pairs(homebody(), passerby(), are_friends), red_at_pier(12), (_, _) => {})
  signed = all.filter(it => it.record.is_with("red"))
  expect_percent(signed, percent, it => it.companions_opinion_of_red == 1)
}

test "a friend is warned only on the night that an unhappy customer leaves" {
  town = pairs(homebody(), homebody(), true)
  all = outcomes(town, [], (market, who) => market.add_customer(who, "red"))
  (has_left, percent) = each((true, 50), (false, 0))
  some_of_them = all.filter(it => (it.record.contract is none) == has_left)
  expect_percent(some_of_them, percent, it => it.companions_opinion_of_red == -1)
}

const old_market: [u8] = embed "../sample/old-market.json"

// Plays ten selling days and three more in the sample town, and returns red's tally.
fn play_sample(stands: [Stand], seed: Int) -> Tally {
  town = Town(json.decode<Layout>(old_market))
  var market = Market(town, seed)
  for day in 1..=13 {
    _ = market.play_day(town, if day <= 10 { stands } else { stands[..0] })
  }

  market.tally("red")
}

fn around_town(talk_minutes: Int, offers: [Offer]) -> List<Stand> {
  [
    stand("red", "Campus Steps", 550, 670, talk_minutes, offers[0]),
    stand("red", "Fish Market", 530, 680, talk_minutes, offers[1]),
    stand("red", "School Gate", 890, 950, talk_minutes, offers[2]),
  ]
}

test "in the sample town, it pays to match the offer to the corner and to take some time" {
  seed = each(0..5)
  matched: [Offer; 3] = [:big_data, :cheap_calls, :family_plan]
  careful = play_sample(around_town(10, matched), seed)
  gifts = play_sample(around_town(2, [Offer.free_gift; 3]), seed)
  expect gifts.ever_signed_up > careful.ever_signed_up and gifts.score < careful.score
  expect play_sample(around_town(60, matched), seed).score < careful.score
}
