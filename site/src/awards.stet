// A closed round's result, as the chart, the table and the download all show it.
import csv
import fields
import ../../share/money { Money }
import ../../src/plan { Plan }
import ../../src/proposals { OwnProposal }
import ../../src/round { Outcome }

// The amounts are in cents. `own` is what this member proposed, if they did.
pub data AwardRow {
  key cause: Text,
  about: Text,
  listed: Int,  // Its place in the board's list, which settles a tie.
  limit: Int?,
  median: Int,
  award: Int,
  unrounded: Int,  // The award to the cent, which may be something even if it rounds to nothing.
  average: Int,
  difference: Int,
  own: Int?,
}

pub AwardRow is fields.Fields

// The largest award comes first.
pub fn rows(plan: Plan, outcome: Outcome, sent: OwnProposal?) -> List<AwardRow> {
  medians = outcome.medians else outcome.awards
  unrounded = outcome.unrounded else outcome.awards
  listed = List.filled_by(plan.causes.size, at => AwardRow {
    cause: plan.causes[at].name,
    about: plan.causes[at].description,
    listed: at + 1,
    limit: plan.causes[at].limit?.units,
    median: medians[at],
    award: outcome.awards[at],
    unrounded: unrounded[at],
    average: outcome.averages[at],
    difference: outcome.awards[at] - outcome.averages[at],
    own: sent.map(proposal => Int(proposal.division[at])),
  })

  listed.sorted_by(row => -row.award)
}

pub fn AwardRow.was_dropped(self) -> Bool { @median > 0 and @unrounded == 0 }

// A note follows from the plan and the amounts that are shown, so it can't tell how many backed a
// cause.
pub fn AwardRow.note(self, plan: Plan) -> Text? {
  if @was_dropped() { return "Dropped as too small" }
  if @limit == @award { return "Awarded its limit" }
  if plan.smallest_grant is some(smallest) and 0 < @award < smallest.units {
    return "Kept under the smallest grant, because the others couldn't take the fund"
  }

  if @median == 0 and @average > 0 { return "Too little backing, so its median was nothing" }
  none
}

// This leaves out the member's own proposal, since a file gets passed around.
pub fn spreadsheet(plan: Plan, awarded: [AwardRow]) -> Text {
  var sheet =
    csv.Writer.for_people(',', [:words, :general, :general, :words, :general, :general, :words])
  sheet.write_row(["Cause", "Award", "Plain average", "Currency", "Limit", "Median", "Note"])
  for row in awarded {
    sheet.write_row([
      row.cause,
      "{Money.units(row.award)}",
      "{Money.units(row.average)}",
      plan.currency.code,
      row.limit.map(cents => "{Money.units(cents)}") else "",
      "{Money.units(row.median)}",
      row.note(plan) else "",
    ])
  }

  "\u{feff}{sheet.take_text()}"  // Excel needs that mark to read the rest as UTF-8.
}
