// What each of a team's stalls came to, worked out from nothing but that team's reports.
import format { Flat }
import json { Json }
import ./customers { nights_to_stay }
import ./plan { Offer, Stall }
import ./report { Reason, Report, SignUp, StallReport }

// What stalls have to agree in to share a row.
pub type Grouping = stall | corner | offer | talk_minutes

// What a row's stalls have in common. It has just the field that they're grouped by.
pub data Group {
  stall: Stall? = none,
  corner: Text? = none,
  offer: Offer? = none,
  talk_minutes: Int? = none,
}

fn Grouping.group_of(self, stall: Stall) -> Group {
  match self {
    :stall => Group { stall }
    :corner => Group { corner: stall.corner }
    :offer => Group { offer: stall.offer }
    :talk_minutes => Group { talk_minutes: stall.talk_minutes }
  }
}

pub proof fn Grouping.joins_just_what_agrees(self, one: Stall, other: Stall) {
  claim (@group_of(one) == @group_of(other)) == match self {
    :stall => one == other
    :corner => one.corner == other.corner
    :offer => one.offer == other.offer
    :talk_minutes => one.talk_minutes == other.talk_minutes
  }
}

pub data Left { switched: Int, wrong_offer: Int, rushed: Int, drifted_away: Int }

spec fn Left.total(self) -> Int { @switched + @wrong_offer + @rushed + @drifted_away }

pub data Row {
  group: Flat<Group>,
  minutes_open: Int,
  passed: Int,
  missed: Int,
  talks: Int,
  sign_ups: Int,
  returning: Int,
  recommended: Int,
  stayed: Int,
  too_new: Int,
  left: Left,
}

pub data Debrief is Json { through: Int, rows: List<Row> }

spec fn is_canceled(reports: [Report], resident: Str, signed_up_on: Int) -> Bool {
  any report in reports {
    any gone in report.cancellations {
      gone.resident == resident and gone.signed_up_on == signed_up_on
    }
  }
}

spec fn Group.has_made(self, sign_up: SignUp, report: Report, by: Grouping) -> Bool {
  report.stalls.get(sign_up.stall) is some(it) and by.group_of(it.stall) == self
}

// How many sign-ups the group's stalls made on this day.
spec fn Group.made(self, report: Report, by: Grouping) -> Int {
  report.sign_ups.count(it => @has_made(it, report, by))
}

// How many of those are three days old, and aren't canceled in any of the reports.
spec fn Group.kept(self, report: Report, by: Grouping, reports: [Report]) -> Int {
  report.sign_ups.count(it => {
    @has_made(it, report, by)
      and not is_canceled(reports, it.resident, report.day)
      and report.day + 3 <= reports.size
  })
}

spec fn Group.lost(self, report: Report, by: Grouping, reports: [Report]) -> Int {
  report.sign_ups.count(it => {
    @has_made(it, report, by) and is_canceled(reports, it.resident, report.day)
  })
}

// The row has its own stalls' sign-ups, and each of them has one fate.
spec fn Row.adds_up(self, reports: [Report], by: Grouping) -> Bool {
  @sign_ups == reports.sum(report => @group.value.made(report, by))
    and @stayed == reports.sum(report => @group.value.kept(report, by, reports))
    and @left.total() == reports.sum(report => @group.value.lost(report, by, reports))
    and @sign_ups == @stayed + @too_new + @left.total()
}

// `reports` are one team's, from day 1 to the day that's debriefed.
pub fn Debrief.new(reports: [Report], by: Grouping) -> Debrief {
  claim every row in result.rows { row.adds_up(reports, by) }
  claim every i in 1..result.rows.size { result.rows[i - 1].stayed >= result.rows[i].stayed }

  // Each stall that was out has just one row.
  claim every report in reports {
    every out in report.stalls {
      result.rows.count(row => row.group.value == by.group_of(out.stall)) == 1
    }
  }

  (outings, sales) = (reports.flat_map(report => report.stalls), sales_in(reports, by))
  groups = groups_in(reports, by)
  var rows = groups.map(group => {
    row_for(group, outings.filter(outing => by.group_of(outing.stall) == group), sales)
  })

  prove rows.map(row => row.group.value) == groups

  // The sort is stable, so rows that tie stay in the order that they were first put out.
  rows.sort_by(row => -row.stayed)

  if rows.sum(row => row.stayed) != (reports.last()?.tally.score else 0) {
    panic("a team's reports add up to its score")
  }

  Debrief { through: reports.size, rows }
}

// In the order that they were first put out.
fn groups_in(reports: [Report], by: Grouping) -> List<Group> {
  claim every report in reports {
    every out in report.stalls { result.count(group => group == by.group_of(out.stall)) == 1 }
  }

  var groups = List<Group>()
  for report in reports {
    invariant every group: Group { groups.count(it => it == group) <= 1 }

    for out in report.stalls { groups.push_unique(by.group_of(out.stall)) }
  }

  groups
}

type Fate = stayed | too_new | left(Reason)

// A sign-up, with the group of the stall that made it, and what has become of it.
data Sale { group: Group, is_returning: Bool, was_recommended: Bool, fate: Fate }

spec fn are_sales_of(sales: [Sale], days: [Report], by: Grouping, reports: [Report]) -> Bool {
  every group: Group {
    sales.count(it => it.group == group) == days.sum(report => group.made(report, by))
      and sales.count(it => it.group == group and it.fate is :stayed)
        == days.sum(report => group.kept(report, by, reports))
      and sales.count(it => it.group == group and it.fate is :left(_))
        == days.sum(report => group.lost(report, by, reports))
  }
}

fn sales_in(reports: [Report], by: Grouping) -> List<Sale> {
  claim are_sales_of(result, reports, by, reports)

  ended = endings(reports)
  var sales = List<Sale>()
  for done, report in reports {
    invariant are_sales_of(sales, reports[..done], by, reports)

    sales += report.sign_ups.map(sign_up => {
      SignUp { resident, stall, is_returning, was_recommended, .. } = sign_up
      fate = fate_of(ended.get((resident, report.day)), report.day, reports.size)
      Sale { group: by.group_of(report.stalls[stall].stall), is_returning, was_recommended, fate }
    })
  }

  sales
}

// Why each contract ended, by its resident and the day it was signed. Nobody signs twice in a day,
// so that tells their sign-ups apart.
fn endings(reports: [Report]) -> Map<(Text, Size), Reason> {
  claim every key: (Text, Size) { result.has(key) == is_canceled(reports, key.0, key.1) }

  var ended = Map<(Text, Size), Reason>()
  for report in reports {
    for gone in report.cancellations { ended[(gone.resident, gone.signed_up_on)] = gone.reason }
  }

  ended
}

fn fate_of(ending: Reason?, signed_up_on: Size, today: Size) -> Fate {
  if ending is some(reason) { return :left(reason) }
  if today - signed_up_on >= nights_to_stay { :stayed } else { :too_new }
}

fn row_for(group: Group, own: [StallReport], all: [Sale]) -> Row {
  claim result.group.value == group
  claim result.sign_ups == all.count(it => it.group == group)
  claim result.stayed == all.count(it => it.group == group and it.fate is :stayed)
  claim result.left.total() == all.count(it => it.group == group and it.fate is :left(_))
  claim result.sign_ups == result.stayed + result.too_new + result.left.total()

  sales = all.filter(sale => sale.group == group)
  Row {
    group: Flat(group),
    minutes_open: own.sum(it => it.stall.minutes_open()),
    passed: own.sum(it => it.passed),
    missed: own.sum(it => it.missed),
    talks: own.sum(it => it.talks),
    sign_ups: sales.size,
    returning: sales.count(sale => sale.is_returning),
    recommended: sales.count(sale => sale.was_recommended),
    stayed: sales.count(sale => sale.fate is :stayed),
    too_new: sales.count(sale => sale.fate is :too_new),
    left: Left {
      switched: sales.count(sale => sale.fate is :left(:switched)),
      wrong_offer: sales.count(sale => sale.fate is :left(:wrong_offer)),
      rushed: sales.count(sale => sale.fate is :left(:rushed)),
      drifted_away: sales.count(sale => sale.fate is :left(:drifted_away)),
    },
  }
}
