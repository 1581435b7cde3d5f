// Where a game stands, and how one day and its night move it on.
import random
import server/store
import ./customers { Contract, Record, Tally }
import ./odds { happens }
import ./street { Stand, Street, Talk }
import ./town { Resident, Town }
import ./word_of_mouth { Opinions, Remark }
import ./plan { Stall }

pub type Market {
  // Whoever knew this could try a plan in advance, so it's never shown.
  seed: Int,
  pub readonly days_played: Size = 0,
  pub readonly records: List<Record>,  // By resident.
  pub readonly opinions: Opinions,
}

pub Market is store.Row

pub fn Market.new(town: Town, seed: Int) -> Market {
  count = town.residents.size
  Market { seed, records: List.filled(count, Record()), opinions: Opinions(count) }
}

pub fn Market.tally(self, team: Str) -> Tally {
  claim result.score == @records.count(record => record.has_stayed_with(team, @days_played))

  customers.tally(@records, team, @days_played)
}

// The contract is with the stand's team, for what it offers, after a talk as long as it gives.
spec fn was_sold_at(contract: Contract, stand: Stand, resident: Resident) -> Bool {
  contract.team == stand.team
    and contract.offer == stand.stall.offer
    and contract.talk_minutes == stand.stall.talk_minutes
    and contract.suits == (stand.stall.offer.suits == resident.need)
}

// A day leaves a resident as they were, or ends their contract, or gives them one from the stand
// that they talked to. Only that team is added to those they've joined. It isn't the team that they
// were already with, or they'd lose the nights that they had stayed.
spec fn follows(
  after: Record,
  before: Record,
  resident: Resident,
  talk: Talk?,
  stands: [Stand],
  day: Int,
) -> Bool {
  if after.contract is some(contract) and after.contract != before.contract {
    contract.day == day
      and talk is some(it)
      and stands.get(it.stand) is some(stand)
      and was_sold_at(contract, stand, resident)
      and not before.is_with(contract.team)
      and every team: Text {
        after.has_joined(team) == (before.has_joined(team) or team == contract.team)
      }
  } else {
    after.joined == before.joined
  }
}

pub data Day { street: Street, remarks: List<Remark> }

// Plays the next day and its night. Everyone decides by how things stood that morning, so the order
// of the residents doesn't matter.
pub fn Market.play_day(edit self, town: Town, stands: [Stand]) -> Day {
  require @records.size == town.residents.size
  claim @days_played == old @days_played + 1 and @records.size == old @records.size
  claim street.talks_could_happen(result.street.talks, town, stands)
  claim street.one_at_a_time(result.street.talks, stands)
  claim every who in 0..@records.size {
    follows(
      @records[who],
      (old @records)[who],
      town.residents[who],
      result.street.talks[who],
      stands,
      @days_played,
    )
  }

  day = @days_played + 1
  var rng = random.stream(@seed, day)
  before = copy @records
  friends = town.friends()
  today = street.play(town, stands, edit rng, (who, stand) => {
    odds.of_stopping(town.residents[who], before[who], stand, @opinions.held(who, stand.team))
  })

  for who, resident in town.residents {
    if today.talks[who] is some(talk) {
      stand = stands[talk.stand]
      opinion = @opinions.held(who, stand.team)
      if happens(edit rng, odds.of_signing_up(resident, stand.stall, opinion)) {
        @records[who].sign(contract_for(resident, stand, day))
        continue
      }
    }

    contract = before[who].contract else continue
    has_friend_on_team = friends[who].any(friend => before[friend].is_with(contract.team))
    if happens(edit rng, odds.of_leaving(contract, has_friend_on_team)) { @records[who].cancel() }
  }

  remarks = word_of_mouth.remarks(friends, before, @records, edit rng)
  for remark in remarks { @opinions.hear(remark) }

  @days_played = day
  Day { street: today, remarks }
}

// This is `play_day` in a form that a claim can call. Only claims use it.
pub fn Market.after_day(self, town: Town, stands: [Stand]) -> (Market, Day) {
  var next = copy self
  day = next.play_day(town, stands)
  (next, day)
}

fn contract_for(resident: Resident, stand: Stand, day: Size) -> Contract {
  Stall { offer, talk_minutes, .. } = stand.stall
  Contract { team: stand.team, day, offer, talk_minutes, suits: offer.suits == resident.need }
}
