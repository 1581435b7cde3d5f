// Who is whose customer, and what that scores.
import server/store
import ./plan { Offer, TalkMinutes }

// A customer has stayed once they've been with their team for this many nights after the first.
pub const nights_to_stay = 3

pub data Contract {
  team: Text,
  day: Size,  // When it was signed.
  offer: Offer,
  talk_minutes: TalkMinutes,
  suits: Bool,  // Whether the offer is what the customer needs.
}

// One resident's dealings with the teams. It has room for just one contract, and each count below
// is of these records, so nobody can belong to two teams or be counted twice.
pub type Record { pub readonly contract: Contract? = none, pub readonly joined: List<Text> = [] }
  claim if @contract is some(contract) { @joined.has(contract.team) }

pub Record is store.Row

pub fn Record.new() -> Record {
  claim every team: Text { not result.is_with(team) and not result.has_joined(team) }

  Record {}
}

pub fn Record.is_with(self, team: Str) -> Bool {
  @contract is some(contract) and contract.team == team
}

pub fn Record.has_joined(self, team: Str) -> Bool { @joined.any(each => each == team) }

pub fn Record.has_stayed_with(self, team: Str, today: Size) -> Bool {
  claim result == (@contract is some(it) and it.team == team and it.day + 3 <= today)

  @is_with(team) and @contract is some(contract) and today - contract.day >= nights_to_stay
}

// Returns the contract that they had in `earlier`, if they've left its team since.
pub fn Record.ended_since(self, earlier: Record) -> Contract? {
  contract = try earlier.contract
  if @is_with(contract.team) { none } else { contract }
}

// This ends any contract that they had with another team.
pub fn Record.sign(edit self, contract: Contract) {
  claim @contract == contract
  claim every team: Text {
    @has_joined(team) == ((old self).has_joined(team) or team == contract.team)
  }

  if not @joined.has(contract.team) { @joined.push(contract.team) }
  @contract = contract
}

pub fn Record.cancel(edit self) {
  claim @contract is none and @joined == old @joined

  @contract = none
}

pub data Tally {
  score: Int,           // The customers who have stayed.
  customers: Int,       // Those, and the ones who are too new to tell.
  ever_signed_up: Int,  // Different residents, however often each has come and gone.
}

// `today` is the last day that was played.
pub fn tally(records: [Record], team: Str, today: Size) -> Tally {
  claim result.score == records.count(record => record.has_stayed_with(team, today))
  claim result.customers == records.count(record => record.is_with(team))
  claim result.ever_signed_up == records.count(record => record.has_joined(team))
  claim result.score <= result.customers <= result.ever_signed_up <= records.size

  Tally {
    score: records.count(record => record.has_stayed_with(team, today)),
    customers: records.count(record => record.is_with(team)),
    ever_signed_up: records.count(record => record.has_joined(team)),
  }
}

// Two teams never share a customer, so between them they have no more than there are residents.
pub proof fn teams_share_nobody(records: [Record], one: Text, other: Text, today: Size) {
  require one != other
  claim every record in records { not (record.is_with(one) and record.is_with(other)) }
  claim tally(records, one, today).customers + tally(records, other, today).customers
    <= records.size
}

// If no newcomer has joined a team, its count of everyone who has signed up stays the same, however
// many of its customers have left and come back.
pub proof fn rejoining_adds_nobody(before: [Record], after: [Record], team: Text, today: Size) {
  require before.size == after.size
  require every who in 0..after.size { after[who].has_joined(team) == before[who].has_joined(team) }
  claim tally(after, team, today).ever_signed_up == tally(before, team, today).ever_signed_up
}

pub data Placing { rank: Int, team: Text, score: Int }

// The teams from first to last. Those with the same score share a rank.
pub fn ranking(records: [Record], teams: [Text], today: Size) -> List<Placing> {
  claim is_permutation(result.map(placing => placing.team), teams)
  claim every placing in result {
    placing.score == tally(records, placing.team, today).score
      and placing.rank == 1 + result.count(other => other.score > placing.score)
  }

  // Nobody is listed below a team that did worse, or ranked level with one.
  claim every i in 0..result.size {
    every j in i..result.size {
      result[i].score >= result[j].score
        and result[i].rank <= result[j].rank
        and (result[i].rank == result[j].rank) == (result[i].score == result[j].score)
    }
  }

  scores = teams.map(team => tally(records, team, today).score)
  placings = List.filled_by(teams.size, i => {
    Placing { rank: 1 + scores.count(other => other > scores[i]), team: teams[i], score: scores[i] }
  })

  placings.sorted_by(placing => placing.rank)
}
