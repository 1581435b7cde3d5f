import ./fixtures { stand, town_of, walker }

fn play_eagerly(people: [Resident], stands: [Stand], seed: Int = 0) -> Street {
  var rng = random.new(seed)
  play(town_of(people), stands, edit rng, (_, _) => 100)
}

fn Street.beginnings(self) -> List<Int?> { @talks.map(talk => talk?.began.minutes) }

test "a stall meets only those who pass its corner while it's open" {
  stops = [("Pier", 99), ("Pier", 100), ("Park", 150), ("Pier", 190), ("Pier", 200)]
  street = play_eagerly(stops.map(stop => walker([stop])), [stand("red", "Pier", 100, 200, 10)])
  expect street.beginnings() == [none, some(100), none, some(190), none]
  expect street.crowds == [Crowd { passed: 2, missed: 0 }]
}

test "a line forms, and those who would wait too long walk on" {
  people = [100, 104, 105, 114, 115].map(at => walker([("Pier", at)]))
  street = play_eagerly(people, [stand("red", "Pier", 100, 200, 10)])
  expect street.beginnings() == [some(100), none, some(110), none, some(120)]
  expect street.crowds == [Crowd { passed: 5, missed: 2 }]
}

test "a stall doesn't begin a talk that it can't finish" {
  street = play_eagerly([walker([("Pier", 1431)])], [stand("red", "Pier", 1400, 1440, 10)])
  expect street.beginnings() == [none] and street.crowds == [Crowd { passed: 1, missed: 1 }]
}

test "a resident hears one pitch a day, but may try again after missing one" {
  stands = [stand("red", "Pier", 100, 110, 10), stand("blue", "Park", 100, 200, 10)]
  people = [100, 101].map(at => walker([("Pier", at), ("Park", at + 50)]))
  expect play_eagerly(people, stands).talks.map(talk => talk?.stand) == [some(0), some(1)]
}

test "nobody stops at a stall that doesn't interest them" {
  var rng = random.new(each(0..200))
  town = town_of([walker([("Pier", 100)])])
  street = play(town, [stand("red", "Pier", 100, 200, 10)], edit rng, (_, _) => 0)
  expect street.talks == [none] and street.crowds == [Crowd { passed: 1, missed: 0 }]
}

test "being listed first helps neither a team nor a resident" {
  (red, blue) = (stand("red", "Pier", 100, 200, 10), stand("blue", "Pier", 100, 200, 10))
  ada = walker([("Pier", 100)])
  var first_team = 0, first_resident = 0
  for seed in 0..1_000 {
    if play_eagerly([ada], [red, blue], seed).talks[0]?.stand == some(0) { first_team += 1 }
    if play_eagerly([ada, ada], [red], seed).talks[0] is not none { first_resident += 1 }
  }

  expect 440 <= first_team <= 560 and 440 <= first_resident <= 560
}

type Small = Int where 0 <= it <= 12

// The model goes minute by minute, and books each minute that the promoter spends talking.
test "a line agrees with a diary" (passersby: List<(Small, Small)>, opens: Small, length: Small) {
  (talk_minutes, closes) = (length + 1, opens + 40)
  var people: List<Resident> = [walker([])], expected: List<Int?> = [none]
  var booked = Set<Int>(), now = 0
  for (gap, patience) in passersby.first_items(100) {
    now += gap + 1
    people.push(Resident { ..walker([("Pier", now)]), patience })

    var begins = now
    while booked.has(begins) { begins += 1 }
    is_served = now >= opens and begins <= now + patience and begins + talk_minutes <= closes
    if is_served {
      for minute in 0..talk_minutes { booked.add(begins + minute) }
    }

    expected.push(if is_served { begins } else { none })
  }

  street = play_eagerly(people, [stand("red", "Pier", opens, closes, talk_minutes)])
  expect street.beginnings() == expected
}

test "a stall can meet everyone whom a town counts as passing, at any time of day" {
  var accepted = 0
  for minute in 0..=1440 {
    place = town_of([walker([("Pier", minute)])]) catch _ { continue }
    var rng = random.new(0)
    street = play(place, [stand("red", "Pier", 0, 1440, 1)], edit rng, (_, _) => 100)
    expect street.crowds[0].passed == place.footfall()[0].hours.sum(hour => hour.passersby)
    expect street.beginnings() == [some(minute)]
    accepted += 1
  }

  expect accepted == 24 * 60
}
