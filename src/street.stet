// One day on the street: who passes each stall, who stops, and who gets to talk.
import random { Rng }
import ./clock_time { ClockTime }
import ./plan { Stall }
import ./town { Percent, Resident, Stop, Town }

// A team's stall, out on its corner.
pub data Stand { team: Text, stall: Stall }

pub spec fn stalls_of(stands: [Stand], team: Str) -> [Stall] {
  stands.filter(it => it.team == team).map(it => it.stall)
}

// `stand` is a position in the day's stands. `began` is after `arrived` if there was a line.
pub data Talk { stand: Size, arrived: ClockTime, began: ClockTime }

// `missed` counts those who stopped, but found the line too long or the stall about to close.
pub data Crowd { passed: Int = 0, missed: Int = 0 }

pub data Street {
  talks: List<Talk?>,   // By resident, since nobody hears more than one pitch a day.
  crowds: List<Crowd>,  // By stand.
}

// The resident passed the stall while it was open, waited no longer than they're willing to, and
// heard the whole pitch before it closed.
pub spec fn could_happen(talk: Talk, resident: Resident, stands: [Stand]) -> Bool {
  stands.get(talk.stand) is some(Stand { stall, .. })
    and resident.route.has(Stop { corner: stall.corner, at: talk.arrived })
    and stall.opens.minutes <= talk.arrived.minutes <= talk.began.minutes
    and talk.began.minutes - talk.arrived.minutes <= resident.patience
    and talk.began.minutes + stall.talk_minutes <= stall.closes.minutes
}

pub spec fn talks_could_happen(talks: [Talk?], town: Town, stands: [Stand]) -> Bool {
  talks.size == town.residents.size and every who in 0..talks.size {
    if talks[who] is some(talk) { could_happen(talk, town.residents[who], stands) }
  }
}

// No stall talks to two residents at once.
pub spec fn one_at_a_time(talks: [Talk?], stands: [Stand]) -> Bool {
  every a in 0..talks.size {
    every b in 0..talks.size {
      if a != b and talks[a] is some(one) and talks[b] is some(other) and one.stand == other.stand {
        stands.get(one.stand) is some(stand)
          and (one.began.minutes - other.began.minutes).abs() >= stand.stall.talk_minutes
      }
    }
  }
}

spec fn all_end_by(free_at: [Int], talks: [Talk?], stands: [Stand]) -> Bool {
  free_at.size == stands.size and every who in 0..talks.size {
    if talks[who] is some(talk) {
      stands.get(talk.stand) is some(stand)
        and talk.began.minutes + stand.stall.talk_minutes <= free_at[talk.stand]
    }
  }
}

// Plays out the day in order of time. `interest` is the chance that a resident stops at a stand.
pub fn play(
  town: Town,
  stands: [Stand],
  edit rng: Rng,
  interest: pure fn(Size, Stand) -> Percent,
) -> Street {
  claim talks_could_happen(result.talks, town, stands)
  claim one_at_a_time(result.talks, stands)
  claim every who, talk in result.talks {
    if talk is some(it) { interest(who, stands[it.stand]) > 0 }
  }

  var talks = List<Talk?>.filled(town.residents.size, none)
  var crowds = List.filled(stands.size, Crowd {})
  var free_at = List.filled(stands.size, 0)  // The minute when each stand's line will be gone.

  for (who, leg) in arrivals(town, edit rng) {
    invariant all_end_by(free_at, talks, stands) and one_at_a_time(talks, stands)

    resident = town.residents[who]
    stop = resident.route[leg]
    for at in open_stands(stands, stop, edit rng) {
      crowds[at].passed += 1
      if talks[who] is not none or rng.below(100) >= interest(who, stands[at]) { continue }

      stall = stands[at].stall
      begins = max(stop.at.minutes, free_at[at])
      ends = begins + stall.talk_minutes
      if begins - stop.at.minutes > resident.patience or ends > stall.closes.minutes {
        crowds[at].missed += 1
        continue
      }

      talks[who] = Talk { stand: at, arrived: stop.at, began: ClockTime { minutes: begins } }
      free_at[at] = ends
    }
  }

  Street { talks, crowds }
}

// Every stop of every route, as a resident and a position in their route, in order of time. Chance
// decides between those in the same minute, so that being listed first is no advantage.
fn arrivals(town: Town, edit rng: Rng) -> List<(Size, Size)> {
  var all = List<(Size, Size)>()
  for who, resident in town.residents {
    for leg in 0..resident.route.size { all.push((who, leg)) }
  }

  rng.shuffle(edit all)
  all.sort_by_int(((who, leg)) => town.residents[who].route[leg].at.minutes)
  all
}

// The positions of the stands that are open at this stop, in the order that they catch the eye.
// That's left to chance, so that teams who share a corner share it evenly.
fn open_stands(stands: [Stand], stop: Stop, edit rng: Rng) -> List<Size> {
  claim every at in result {
    stands.get(at) is some(Stand { stall, .. })
      and stall.corner == stop.corner
      and stall.opens.minutes <= stop.at.minutes
  }

  var open = List<Size>()
  for at, Stand { stall, .. } in stands {
    if stall.opens.minutes <= stop.at.minutes < stall.closes.minutes
        and stall.corner == stop.corner {
      open.push(at)
    }
  }

  rng.shuffle(edit open)
  open
}
