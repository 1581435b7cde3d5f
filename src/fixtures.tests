// Short ways to write towns and stalls in tests. Times are minutes from midnight.
import ./clock_time { ClockTime }
import ./district { Name }
import ./plan { Offer, Stall }
import ./street { Stand }
import ./town { Layout, Resident, Stop, Town }

// Someone who needs calls, stops at every stall and waits up to five minutes.
pub fn walker(stops: [(Str, Int)]) -> Resident {
  route = stops.map(((corner, minutes)) => Stop { corner, at: ClockTime { minutes } })
  Resident { name: "?", need: :calls, route, curiosity: 100 }
}

// The residents are named by their positions.
pub fn town_of(people: [Resident], friends: [(Int, Int)] = []) -> Town {
  residents = List.filled_by(people.size, i => Resident { ..people[i], name: "{i}" })
  friendships = friends.map(((a, b)) => (residents[a].name, residents[b].name))
  Town(Layout { corners: ["Pier", "Park"], residents, friendships })
}

pub fn stand(
  team: Str,
  corner: Name,
  opens: Int,
  closes: Int,
  talk_minutes: Int,
  offer: Offer = :cheap_calls,
) -> Stand {
  (from, to) = (ClockTime { minutes: opens }, ClockTime { minutes: closes })
  Stand { team, stall: Stall { corner, opens: from, closes: to, offer, talk_minutes } }
}
