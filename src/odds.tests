import ./fixtures { stand, walker }
import ./plan { Offer, TalkMinutes }

fn contract(suits: Bool, talk_minutes: TalkMinutes) -> Contract {
  Contract { team: "red", day: 1, offer: :cheap_calls, talk_minutes, suits }
}

test "a gift draws more people, and a rival's happy customer is hard to stop" {
  ada = Resident { ..walker([]), curiosity: 30 }
  (blue, gift) = (stand("blue", "Pier", 0, 60, 5), stand("blue", "Pier", 0, 60, 5, :free_gift))
  var record = Record()
  expect of_stopping(ada, record, blue, 0) == 30 and of_stopping(ada, record, gift, 0) == 50

  record.sign(contract(true, 10))
  expect of_stopping(ada, record, blue, 0) == 6
  expect of_stopping(ada, record, stand("red", "Pier", 0, 60, 5), 3) == 0
}

test "only the right offer sells better in a longer talk" {
  (offer, minutes, chance) = each(
    (Offer.cheap_calls, 1, 30),
    (Offer.cheap_calls, 12, 85),
    (Offer.cheap_calls, 60, 85),
    (Offer.big_data, 12, 25),
    (Offer.family_plan, 1, 25),
    (Offer.free_gift, 1, 70),
  )

  expect of_signing_up(walker([]), stand("red", "Pier", 0, 60, minutes, offer).stall, 0) == chance
}

expect of_leaving(contract(false, 2), false) == 29
expect of_leaving(contract(false, 20), false) == 9
expect of_leaving(contract(true, 10), false) == 3
expect of_leaving(contract(true, 60), false) == 1
expect of_leaving(contract(false, 2), true) == 15

test "what friends have said moves the odds either way" {
  (ada, red) = (Resident { ..walker([]), curiosity: 30 }, stand("red", "Pier", 0, 60, 10))
  (opinion, stopping, signing) = each((-3, 0, 45), (-1, 15, 65), (1, 45, 85), (3, 75, 100))
  expect of_stopping(ada, Record(), red, opinion) == stopping
  expect of_signing_up(ada, red.stall, opinion) == signing
}
