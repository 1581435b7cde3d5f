// What one team is told about one day. It says nothing of a rival's stalls, or of who knows whom.
import json { Json }
import ./clock_time { ClockTime }
import ./customers { Contract, Tally }
import ./market { Day, Market }
import ./plan { Offer, Stall }
import ./street { Stand }
import ./town { Need, Town }

// What the residents who talked to a stall turned out to need.
pub data Needs { calls: Int, data: Int, family: Int }

pub data StallReport { stall: Stall, passed: Int, missed: Int, talks: Int, needs: Needs }

pub data SignUp {
  resident: Text,
  stall: Size,  // A position in the report's stalls.
  arrived: ClockTime,
  began: ClockTime,
  is_returning: Bool,
  was_recommended: Bool,
}

pub type Reason = switched | wrong_offer | rushed | drifted_away
pub data Cancellation { resident: Text, signed_up_on: Size, offer: Offer, reason: Reason }

pub data Report is Json {
  day: Size,
  tally: Tally,
  stalls: List<StallReport>,
  sign_ups: List<SignUp>,
  cancellations: List<Cancellation>,
  recommendations: Int,
  warnings: Int,
}

// All that's known about a day that has been played.
pub data Played {
  town: read Town,
  stands: [Stand],
  before: read Market,
  after: read Market,
  day: Day,
}

// The resident signed today, after a talk at one of this team's stalls.
spec fn Played.has_signed(self, who: Int, team: Str) -> Bool {
  @day.street.talks.get(who) is some(some(talk))
    and @stands.get(talk.stand) is some(stand)
    and stand.team == team
    and @after.records.get(who) is some(record)
    and record.contract?.day == @after.days_played
}

// The sign-up is this resident's, and says how they stood with the team that morning.
spec fn Played.describes(self, sign_up: SignUp, who: Int, team: Str) -> Bool {
  @town.residents.get(who) is some(resident)
    and sign_up.resident == resident.name
    and @before.records.get(who) is some(earlier)
    and sign_up.is_returning == earlier.has_joined(team)
    and sign_up.was_recommended == (@before.opinions.held(who, team) > 0)
}

spec fn Played.has_left(self, who: Int, team: Str) -> Bool {
  @before.records.get(who)?.contract?.team == team
    and @after.records.get(who)?.contract?.team != team
}

pub fn Played.report_for(self, team: Str) -> Report {
  claim result.day == @after.days_played and result.tally == @after.tally(team)
  claim result.stalls.map(it => it.stall) == street.stalls_of(@stands, team)

  // It lists nobody but the team's own sign-ups, and leaves none of them out.
  claim every sign_up in result.sign_ups {
    any who in 0..@town.residents.size { @has_signed(who, team) and @describes(sign_up, who, team) }
  }

  claim every who in 0..@town.residents.size {
    if @has_signed(who, team) {
      any sign_up in result.sign_ups { @describes(sign_up, who, team) }
    }
  }

  // Its cancellations are the team's own, and there's one for each customer that it lost.
  claim every gone in result.cancellations {
    any who in 0..@town.residents.size {
      gone.resident == @town.residents[who].name and @has_left(who, team)
    }
  }

  claim every who in 0..@town.residents.size {
    if @has_left(who, team) {
      any gone in result.cancellations { gone.resident == @town.residents[who].name }
    }
  }

  claim result.cancellations.size
    == range_list(0, @town.residents.size).count(who => @has_left(who, team))

  var stalls = List<StallReport>(), sign_ups = List<SignUp>()
  for at, stand in @stands {
    invariant every who in 0..@town.residents.size {
      if @has_signed(who, team) and @day.street.talks[who] is some(talk) and talk.stand < at {
        any sign_up in sign_ups { @describes(sign_up, who, team) }
      }
    }

    if stand.team != team { continue }
    sign_ups += @sign_ups_at(at, stalls.size)
    stalls.push(@stall_report(at))
  }

  sign_ups.sort_by(sign_up => sign_up.began.minutes)
  Report {
    day: @after.days_played,
    tally: @after.tally(team),
    stalls,
    sign_ups,
    cancellations: @cancellations(team),
    recommendations: @day.remarks.count(
      remark => remark.team == team and remark.tone is :recommends
    ),
    warnings: @day.remarks.count(remark => remark.team == team and remark.tone is :warns),
  }
}

fn Played.stall_report(self, at: Size) -> StallReport {
  var heard = List<Need>()
  for who, talk in @day.street.talks {
    if talk?.stand == at { heard.push(@town.residents[who].need) }
  }

  needs = Needs {
    calls: heard.count(need => need is :calls),
    data: heard.count(need => need is :data),
    family: heard.count(need => need is :family),
  }

  crowd = @day.street.crowds[at]
  StallReport {
    stall: @stands[at].stall,
    passed: crowd.passed,
    missed: crowd.missed,
    talks: heard.size,
    needs,
  }
}

// `at` is the stall's position among every team's, and `stall` is its position in the report.
fn Played.sign_ups_at(self, at: Size, stall: Size) -> List<SignUp> {
  claim every who in 0..@town.residents.size {
    if @has_signed(who, @stands[at].team) and @day.street.talks[who]?.stand == at {
      any sign_up in result { @describes(sign_up, who, @stands[at].team) }
    }
  }

  team = @stands[at].team
  var found = List<SignUp>()
  for who, resident in @town.residents {
    talk = @day.street.talks[who] else continue
    if talk.stand != at or @after.records[who].contract?.day != @after.days_played { continue }
    found.push(SignUp {
      resident: resident.name,
      stall,
      arrived: talk.arrived,
      began: talk.began,
      is_returning: @before.records[who].has_joined(team),
      was_recommended: @before.opinions.held(who, team) > 0,
    })
  }

  found
}

fn Played.cancellations(self, team: Str) -> List<Cancellation> {
  var found = List<Cancellation>()
  for who, resident in @town.residents {
    record = @after.records[who]
    ended = record.ended_since(@before.records[who]) else continue
    if ended.team != team { continue }
    reason = reason_for(ended, record.contract is not none)
    found.push(Cancellation {
      resident: resident.name,
      signed_up_on: ended.day,
      offer: ended.offer,
      reason,
    })
  }

  found
}

fn reason_for(ended: Contract, has_switched: Bool) -> Reason {
  if has_switched { return :switched }
  if not ended.suits { return :wrong_offer }
  if ended.talk_minutes < 10 { :rushed } else { :drifted_away }
}
