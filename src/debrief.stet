// What each of a team's stalls came to, worked out from nothing but that team's reports.
import format { Flat }
import json { Json }
import ./customers { nights_to_stay }
import ./plan { Offer, Stall }
import ./report { Reason, Report, SignUp, StallReport }

// What stalls have to agree in to share a row.
pub type Grouping = stall | corner | offer | talk_minutes

// What a row's stalls have in common. It has just the field that they're grouped by.
pub data Group {
  stall: Stall? = none,
  corner: Text? = none,
  offer: Offer? = none,
  talk_minutes: Int? = none,
}

fn Grouping.group_of(self, stall: Stall) -> Group {
  match self {
    :stall => Group { stall }
    :corner => Group { corner: stall.corner }
    :offer => Group { offer: stall.offer }
    :talk_minutes => Group { talk_minutes: stall.talk_minutes }
  }
}

pub data Left { switched: Int, wrong_offer: Int, rushed: Int, drifted_away: Int }

pub data Row {
  group: Flat<Group>,
  minutes_open: Int,
  passed: Int,
  missed: Int,
  talks: Int,
  sign_ups: Int,
  returning: Int,
  recommended: Int,
  stayed: Int,
  too_new: Int,
  left: Left,
}

pub data Debrief is Json { through: Int, rows: List<Row> }

// `reports` are one team's, from day 1 to the day that's debriefed.
pub fn Debrief.new(reports: [Report], by: Grouping) -> Debrief {
  all = outings(reports)
  var groups = List<Group>()
  for outing in all { groups.push_unique(by.group_of(outing.report.stall)) }

  // The sort is stable, so rows that tie stay in the order that they were first put out.
  var rows = groups.map(group => {
    row_for(group, all.filter(outing => by.group_of(outing.report.stall) == group))
  })

  rows.sort_by(row => -row.stayed)

  if rows.sum(row => row.stayed) != (reports.last()?.tally.score else 0) {
    panic("a team's reports add up to its score")
  }

  Debrief { through: reports.size, rows }
}

type Fate = stayed | too_new | left(Reason)
data Sale { is_returning: Bool, was_recommended: Bool, fate: Fate }

// One stall on one day, and what has become of its sign-ups.
data Outing { report: StallReport, sales: List<Sale> }

// By day, and then by place in the plan.
fn outings(reports: [Report]) -> List<Outing> {
  ended = endings(reports)
  reports.flat_map(report => {
    List.filled_by(report.stalls.size, at => {
      sales = report.sign_ups.filter(it => it.stall == at).map(sign_up => {
        SignUp { resident, is_returning, was_recommended, .. } = sign_up
        fate = fate_of(ended.get((resident, report.day)), report.day, reports.size)
        Sale { is_returning, was_recommended, fate }
      })

      Outing { report: report.stalls[at], sales }
    })
  })
}

// Why each contract ended, by its resident and the day it was signed. Nobody signs twice in a day,
// so that tells their sign-ups apart.
fn endings(reports: [Report]) -> Map<(Text, Size), Reason> {
  var ended = Map<(Text, Size), Reason>()
  for report in reports {
    for gone in report.cancellations { ended[(gone.resident, gone.signed_up_on)] = gone.reason }
  }

  ended
}

fn fate_of(ending: Reason?, signed_up_on: Size, today: Size) -> Fate {
  if ending is some(reason) { return :left(reason) }
  if today - signed_up_on >= nights_to_stay { :stayed } else { :too_new }
}

fn row_for(group: Group, own: [Outing]) -> Row {
  sales = own.flat_map(outing => outing.sales)
  Row {
    group: Flat(group),
    minutes_open: own.sum(it => it.report.stall.closes.minutes - it.report.stall.opens.minutes),
    passed: own.sum(it => it.report.passed),
    missed: own.sum(it => it.report.missed),
    talks: own.sum(it => it.report.talks),
    sign_ups: sales.size,
    returning: sales.count(sale => sale.is_returning),
    recommended: sales.count(sale => sale.was_recommended),
    stayed: sales.count(sale => sale.fate is :stayed),
    too_new: sales.count(sale => sale.fate is :too_new),
    left: Left {
      switched: sales.count(sale => sale.fate is :left(:switched)),
      wrong_offer: sales.count(sale => sale.fate is :left(:wrong_offer)),
      rushed: sales.count(sale => sale.fate is :left(:rushed)),
      drifted_away: sales.count(sale => sale.fate is :left(:drifted_away)),
    },
  }
}
