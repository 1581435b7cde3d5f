import json
import ./fixtures { stand, town_of, walker }
import ./plan { Offer }
import ./town { Layout }

// They pass the pier a quarter of an hour apart, so there's no line unless a talk takes longer.
fn strollers() -> List<Resident> { List.filled_by(90, i => walker([("Pier", 15 * i)])) }

// Returns red's tally after one day of selling, and again three nights later.
fn sell_once(red: Stand, seed: Int) -> (Tally, Tally) {
  town = town_of(strollers())
  var market = Market(town, seed)
  _ = market.play_day(town, [red])
  first = market.tally("red")
  for _ in 0..3 { _ = market.play_day(town, []) }
  (first, market.tally("red"))
}

test "a hurried gift signs up many, but the right offer, well explained, keeps them" {
  seed = each(0..10)
  (gift, gift_later) = sell_once(stand("red", "Pier", 0, 1440, 2, :free_gift), seed)
  (careful, careful_later) = sell_once(stand("red", "Pier", 0, 1440, 15), seed)
  expect gift.customers >= 50 and careful.customers >= 65
  expect gift.score == 0 and careful.score == 0
  expect gift_later.score <= 35 and careful_later.score >= 60
  expect gift_later.ever_signed_up == gift.customers
}

test "a rival can win over unhappy customers" {
  town = town_of(strollers())
  var market = Market(town, each(0..10))
  _ = market.play_day(town, [stand("red", "Pier", 0, 1440, 1, :free_gift)])
  before = copy market.records
  _ = market.play_day(town, [stand("blue", "Pier", 0, 1440, 15)])
  expect any who in 0..90 {
    before[who].is_with("red") and market.records[who].is_with("blue")
  }
}

test "the same seed and plans give the same game, and another seed doesn't" {
  red = stand("red", "Pier", 0, 1440, 2, :free_gift)
  expect sell_once(red, 1) == sell_once(red, 1) and sell_once(red, 1) != sell_once(red, 2)
}

test "a resident who never stops by themselves signs up on a friend's word" {
  shy = Resident { ..walker([("Pier", 600)]), curiosity: 0 }
  are_friends = each(true, false)
  town = town_of([walker([("Pier", 300)]), shy], if are_friends { [(0, 1)] } else { [] })
  var market = Market(town, each(0..5))
  for _ in 0..60 {
    _ = market.play_day(town, [stand("red", "Pier", 0, 1440, 20)])
  }

  expect market.records[1].has_joined("red") == are_friends
}

const old_market: [u8] = embed "../sample/old-market.json"

// Plays ten selling days and three more in the sample town, and returns red's tally.
fn play_sample(stands: [Stand], seed: Int) -> Tally {
  town = Town(json.decode<Layout>(old_market))
  var market = Market(town, seed)
  for day in 1..=13 {
    _ = market.play_day(town, if day <= 10 { stands } else { stands[..0] })
  }

  market.tally("red")
}

fn around_town(talk_minutes: Int, offers: [Offer]) -> List<Stand> {
  [
    stand("red", "Campus Steps", 550, 670, talk_minutes, offers[0]),
    stand("red", "Fish Market", 530, 680, talk_minutes, offers[1]),
    stand("red", "School Gate", 890, 950, talk_minutes, offers[2]),
  ]
}

test "in the sample town, it pays to match the offer to the corner and to take some time" {
  seed = each(0..5)
  matched: [Offer; 3] = [:big_data, :cheap_calls, :family_plan]
  careful = play_sample(around_town(10, matched), seed)
  gifts = play_sample(around_town(2, [Offer.free_gift; 3]), seed)
  expect gifts.ever_signed_up > careful.ever_signed_up and gifts.score < careful.score
  expect play_sample(around_town(60, matched), seed).score < careful.score
}
