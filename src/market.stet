// Where a game stands, and how one day and its night move it on.
import random { Rng }
import server/store
import ./customers { Contract, Record, Tally }
import ./odds
import ./street { Stand, Street, Talk }
import ./town { Percent, Resident, Town }
import ./plan { Stall }

pub type Market {
  // Whoever knew this could try a plan in advance, so it's never shown.
  seed: Int,
  pub readonly days_played: Size = 0,
  pub readonly records: List<Record>,  // By resident.
}

pub Market is store.Row

pub fn Market.new(town: Town, seed: Int) -> Market {
  Market { seed, records: List.filled(town.residents.size, Record()) }
}

pub fn Market.tally(self, team: Str) -> Tally { customers.tally(@records, team, @days_played) }

// A day leaves a resident as they were, or ends their contract, or gives them one with the team
// that they talked to. Only that team is added to those they've joined.
spec fn follows(after: Record, before: Record, talk: Talk?, stands: [Stand], day: Int) -> Bool {
  if after.contract is some(contract) and after.contract != before.contract {
    contract.day == day
      and talk is some(it)
      and stands.get(it.stand) is some(stand)
      and stand.team == contract.team
      and every team: Text {
        after.has_joined(team) == (before.has_joined(team) or team == contract.team)
      }
  } else {
    after.joined == before.joined
  }
}

// Plays the next day, and returns what happened on the street.
pub fn Market.play_day(edit self, town: Town, stands: [Stand]) -> Street {
  require @records.size == town.residents.size
  claim @days_played == old @days_played + 1 and @records.size == old @records.size
  claim street.talks_could_happen(result.talks, town, stands)
  claim street.one_at_a_time(result.talks, stands)
  claim every who in 0..@records.size {
    follows(@records[who], (old @records)[who], result.talks[who], stands, @days_played)
  }

  day = @days_played + 1
  var rng = random.stream(@seed, day)
  before = copy @records
  today = street.play(town, stands, edit rng, (who, stand) => {
    odds.of_stopping(town.residents[who], before[who], stand)
  })

  for who, resident in town.residents {
    if today.talks[who] is some(talk)
        and happens(edit rng, odds.of_signing_up(resident, stands[talk.stand].stall)) {
      @records[who].sign(contract_for(resident, stands[talk.stand], day))
    } else if before[who].contract is some(contract)
        and happens(edit rng, odds.of_leaving(contract)) {
      @records[who].cancel()
    }
  }

  @days_played = day
  today
}

fn contract_for(resident: Resident, stand: Stand, day: Size) -> Contract {
  Stall { offer, talk_minutes, .. } = stand.stall
  Contract { team: stand.team, day, offer, talk_minutes, suits: offer.suits == resident.need }
}

fn happens(edit rng: Rng, chance: Percent) -> Bool { rng.below(100) < chance }
