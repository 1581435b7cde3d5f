// How residents make up their minds. All of the game's tuning is here, and README.md explains it.
import random { Rng }
import ./customers { Contract, Record }
import ./plan { Stall }
import ./street { Stand }
import ./town { Percent, Resident }

// What a resident thinks of a team, from what their friends have said.
pub type Opinion = Int where -3 <= it <= 3

pub fn happens(edit rng: Rng, chance: Percent) -> Bool { rng.below(100) < chance }

// A team's own customers walk past it. A rival's are harder to stop the happier they are.
pub fn of_stopping(resident: Resident, record: Record, stand: Stand, opinion: Opinion) -> Percent {
  claim if record.is_with(stand.team) { result == 0 }

  lure = if stand.stall.offer is :free_gift { 20 } else { 0 }
  chance = (resident.curiosity + lure + 15 * opinion).clamp(0, 100)
  match record.contract {
    none => chance
    some(contract) if contract.team == stand.team => 0
    some(contract) => chance * (100 - satisfaction(contract)) / 100
  }
}

// A longer talk sells the right offer, but does nothing for the wrong one. A gift sells itself.
pub fn of_signing_up(resident: Resident, stall: Stall, opinion: Opinion) -> Percent {
  appeal = match stall.offer.suits {
    none => 70
    some(need) if need == resident.need => 25 + 5 * min(stall.talk_minutes, 12)
    some(_) => 25
  }

  (appeal + 10 * opinion).clamp(0, 100)
}

pub fn satisfaction(contract: Contract) -> Percent {
  20 + (if contract.suits { 40 } else { 0 }) + 2 * min(contract.talk_minutes, 20)
}

// The chance that a customer cancels on any one night.
pub fn of_leaving(contract: Contract, has_friend_on_team: Bool) -> Percent {
  unhappiness = 100 - satisfaction(contract)
  1 + unhappiness * unhappiness / (if has_friend_on_team { 400 } else { 200 })
}

// The chance that a customer recommends their team to any one friend on any one night.
pub fn of_recommending(contract: Contract) -> Percent { max(satisfaction(contract) - 50, 0) / 2 }

// The chance that someone warns any one friend, on the night that they end this contract.
pub fn of_warning(contract: Contract) -> Percent {
  if contract.suits { 0 } else { 50 }
}
