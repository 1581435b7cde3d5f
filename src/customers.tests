fn contract_with(team: Str, day: Size) -> Contract {
  Contract { team, day, offer: :big_data, talk_minutes: 10, suits: true }
}

test "a customer scores after three more nights, and only while they remain" {
  var ada = Record {}
  ada.sign(contract_with("red", 2))
  expect tally([ada], "red", 4) == Tally { score: 0, customers: 1, ever_signed_up: 1 }
  expect tally([ada], "red", 5) == Tally { score: 1, customers: 1, ever_signed_up: 1 }
  expect tally([ada], "blue", 5) == Tally { score: 0, customers: 0, ever_signed_up: 0 }

  ada.cancel()
  expect tally([ada], "red", 6) == Tally { score: 0, customers: 0, ever_signed_up: 1 }
}

test "a customer who rejoins counts once, and has to stay all over again" {
  var ada = Record {}
  ada.sign(contract_with("red", 1))
  ada.cancel()
  ada.sign(contract_with("red", 9))
  expect tally([ada], "red", 11) == Tally { score: 0, customers: 1, ever_signed_up: 1 }
  expect tally([ada], "red", 12) == Tally { score: 1, customers: 1, ever_signed_up: 1 }
}

test "a customer who switches leaves their old team" {
  var ada = Record {}
  ada.sign(contract_with("red", 1))
  ada.sign(contract_with("blue", 5))
  expect tally([ada], "red", 8) == Tally { score: 0, customers: 0, ever_signed_up: 1 }
  expect tally([ada], "blue", 8) == Tally { score: 1, customers: 1, ever_signed_up: 1 }
}

test "teams are ranked by the customers who stayed, and a tie shares its rank" {
  records = [
    ("blue", 1),
    ("blue", 2),
    ("gold", 1),
    ("green", 1),
    ("red", 3),
    ("red", 3),
    ("red", 3),
  ].map(((team, day)) => Record { contract: contract_with(team, day), joined: [team] })

  expect ranking(records, ["red", "green", "blue", "gold"], 5) == [
    Placing { rank: 1, team: "blue", score: 2 },
    Placing { rank: 2, team: "green", score: 1 },
    Placing { rank: 2, team: "gold", score: 1 },
    Placing { rank: 4, team: "red", score: 0 },
  ]
}
