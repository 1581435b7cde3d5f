// A district's corners, and its made-up residents with their walks and friendships.
import json { Json }
import server/store
import ./clock_time { ClockTime }
import ./district { Name }
import ./invalid

// What a resident wants from a mobile network.
pub type Need = calls | data | family

pub data Stop { corner: Name, at: ClockTime }

pub type Route = List<Stop>
  where it.size <= 12 and is_in_order(it), "must have up to 12 stops, each later than the last"

fn is_in_order(stops: [Stop]) -> Bool {
  every i in 1..stops.size { stops[i - 1].at.minutes < stops[i].at.minutes }
}

pub type Percent = Int where 0 <= it <= 100
pub type Patience = Int where 0 <= it <= 60

pub data Resident {
  name: Name,
  need: Need,
  route: Route,
  curiosity: Percent = 30,  // The chance that they stop at a stall they've heard nothing about.
  patience: Patience = 5,   // How many minutes they'll wait in a line.
}

pub type Corners = List<Name> where 1 <= it.size <= 100
pub type Residents = List<Resident> where 1 <= it.size <= 1_000
pub type Friendships = List<(Name, Name)> where it.size <= 5_000

// A town as the supervisor writes it. Nothing has checked that its names fit together.
pub data Layout is Json { corners: Corners, residents: Residents, friendships: Friendships = [] }

// Other modules know a resident by their position in `residents`.
pub type Town {
  pub readonly corners: Corners,
  pub readonly residents: Residents,
  friendships: List<(Size, Size)>,
}

pub Town is store.Row

// Fails with a 400 that names the first field that doesn't fit.
pub fn Town.new(layout: Layout) -> Town {
  var corners = Set<Text>()
  for i, corner in layout.corners {
    if not corners.add(corner) { fail invalid.field("corners[{i}]", "is listed twice") }
  }

  var names = Set<Text>()
  for i, resident in layout.residents {
    if not names.add(resident.name) { fail invalid.field("residents[{i}].name", "is listed twice") }
    if resident.route.find_where(stop => not corners.has(stop.corner)) is some(j) {
      fail invalid.field("residents[{i}].route[{j}].corner", "isn't one of the corners")
    }

    // No stall is open at 24:00. `Route` can't refuse it, since older saved towns have such stops.
    if resident.route.find_where(stop => stop.at.hour() == 24) is some(j) {
      fail invalid.field("residents[{i}].route[{j}].at", "must be before 24:00")
    }
  }

  var friendships = Set<(Size, Size)>()
  for i, (one, other) in layout.friendships {
    (some(a), some(b)) = (names.position(one), names.position(other))
      else fail invalid.field("friendships[{i}]", "must name two of the residents")

    if a == b {
      fail invalid.field("friendships[{i}]", "must name two different residents")
    }

    if friendships.has((b, a)) or not friendships.add((a, b)) {
      fail invalid.field("friendships[{i}]", "is listed twice")
    }
  }

  Town {
    corners: layout.corners,
    residents: layout.residents,
    friendships: friendships.into_list(),
  }
}

pub fn Town.layout(self) -> Layout {
  friendships = @friendships.map(((a, b)) => (@residents[a].name, @residents[b].name))
  Layout { corners: @corners, residents: @residents, friendships }
}

// Each resident's friends.
pub fn Town.friends(self) -> List<List<Size>> {
  var friends = List.filled(@residents.size, List<Size>())
  for (a, b) in @friendships {
    friends[a].push(b)
    friends[b].push(a)
  }

  friends
}

pub data HourCount { hour: Int, passersby: Int }
pub data Footfall { corner: Text, hours: List<HourCount> }

// What anyone could learn by standing on each corner and counting. It leaves out the empty hours.
pub fn Town.footfall(self) -> List<Footfall> {
  var counts = Map<(Text, Int), Int>()
  for resident in @residents {
    for stop in resident.route { counts.increment((stop.corner, stop.at.hour())) }
  }

  @corners.map(corner => {
    var hours = List<HourCount>()

    // Hour 24 is for the stops at 24:00 in towns that were saved before those were refused.
    for hour in 0..=24 {
      if counts.get((corner, hour)) is some(passersby) { hours.push(HourCount { hour, passersby }) }
    }

    Footfall { corner, hours }
  })
}
