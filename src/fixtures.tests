// Short ways to write towns and stalls in tests. Times are minutes from midnight.
import random
import ./clock_time { ClockTime }
import ./district { Name }
import ./plan { Offer, Stall }
import ./street { Stand }
import ./town { Layout, Need, Resident, Stop, Town }

// Someone who needs calls, stops at every stall and waits up to five minutes.
pub fn walker(stops: [(Str, Int)]) -> Resident {
  route = stops.map(((corner, minutes)) => Stop { corner, at: ClockTime { minutes } })
  Resident { name: "?", need: :calls, route, curiosity: 100 }
}

// The residents are named by their positions.
pub fn town_of(people: [Resident], friends: [(Int, Int)] = []) -> Town {
  residents = List.filled_by(people.size, i => Resident { ..people[i], name: "{i}" })
  friendships = friends.map(((a, b)) => (residents[a].name, residents[b].name))
  Town(Layout { corners: ["Pier", "Park"], residents, friendships })
}

pub fn stand(
  team: Str,
  corner: Name,
  opens: Int,
  closes: Int,
  talk_minutes: Int,
  offer: Offer = :cheap_calls,
) -> Stand {
  (from, to) = (ClockTime { minutes: opens }, ClockTime { minutes: closes })
  Stand { team, stall: Stall { corner, opens: from, closes: to, offer, talk_minutes } }
}

pub const teams: [Str; 3] = ["red", "blue", "green"]
const corners: [Str; 2] = ["Pier", "Park"]

// Thirty residents crowd into two hours, so there are ties, lines and changes of team.
pub fn busy_town(edit rng: random.Rng) -> Town {
  people = List.filled_by(30, _ => {
    stops = List.filled_by(rng.below(4), i => (corners[rng.below(2)], 40 * i + rng.below(40)))
    Resident { ..walker(stops), need: Need.all[rng.below(3)], patience: rng.below(15) }
  })

  town_of(people, List.filled_by(29, i => (i + 1, rng.below(i + 1))))
}

pub fn any_stand(edit rng: random.Rng) -> Stand {
  (opens, talk_minutes) = (rng.below(100), 1 + rng.below(12))
  closes = opens + talk_minutes + rng.below(60)
  stand(
    teams[rng.below(3)],
    corners[rng.below(2)],
    opens,
    closes,
    talk_minutes,
    Offer.all[rng.below(4)],
  )
}

// Each hour, twins with different needs pass the Park and the Pier. Then a shopper passes the
// Station, and both of those. Each is a friend of the one who came an hour before.
pub fn mirrored_town(hours: Int) -> Layout {
  var people = List<Resident>()
  for hour in 0..hours {
    at = 60 * hour
    errands = [("Station", at + 1), ("Park", at + 30), ("Pier", at + 31)]
    people.push(walker([("Park", at)]))
    people.push(Resident { ..walker([("Pier", at)]), need: :data })
    people.push(Resident { ..walker(errands), need: :family })
  }

  residents = List.filled_by(people.size, i => Resident { ..people[i], name: "{i}" })
  friendships = List.filled_by(people.size - 3, i => (residents[i].name, residents[i + 3].name))
  Layout { corners: ["Station", "Park", "Pier", "Alley"], residents, friendships }
}

// In that town, blue signs up the shoppers, and red may win them over.
pub const blue_plan: List<Stand> = [stand("blue", "Station", 0, 720, 5, :free_gift)]

// A rival can rightly tell a team's score, and whom they've lost to it. So red's two plans differ
// in every way, but do just as well: they meet the same shoppers and opposite twins in the same
// order, and so get the same rolls of the dice.
pub const red_plan: List<Stand> = [stand("red", "Park", 0, 720, 20, :cheap_calls)]

pub const mirrored_plan: List<Stand> = [
  stand("red", "Alley", 30, 60, 1, :free_gift),
  stand("red", "Pier", 0, 750, 25, :big_data),
]
