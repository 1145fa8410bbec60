// A closed round's result, as the chart, the table and the download all show it.
import csv
import fields
import ../../share/money { Money }
import ../../src/plan { Plan }
import ../../src/proposals { OwnProposal }
import ../../src/round { Outcome }

// The amounts are in cents. `own` is what this member proposed, if they did.
pub data AwardRow {
  key cause: Text,
  about: Text,
  award: Int,
  average: Int,
  difference: Int,
  own: Int?,
}

pub AwardRow is fields.Fields

// The largest award comes first.
pub fn rows(plan: Plan, outcome: Outcome, sent: OwnProposal?) -> List<AwardRow> {
  listed = List.filled_by(plan.causes.size, at => AwardRow {
    cause: plan.causes[at].name,
    about: plan.causes[at].description,
    award: outcome.awards[at],
    average: outcome.averages[at],
    difference: outcome.awards[at] - outcome.averages[at],
    own: sent.map(proposal => Int(proposal.division[at])),
  })

  listed.sorted_by(row => -row.award)
}

// This leaves out the member's own proposal, since a file gets passed around.
pub fn spreadsheet(plan: Plan, awarded: [AwardRow]) -> Text {
  var sheet = csv.Writer.for_people(',', [:words, :general, :general, :words])
  sheet.write_row(["Cause", "Award", "Plain average", "Currency"])
  for row in awarded {
    sheet.write_row([
      row.cause,
      "{Money.units(row.award)}",
      "{Money.units(row.average)}",
      plan.currency.code,
    ])
  }

  "\u{feff}{sheet.take_text()}"  // Excel needs that mark to read the rest as UTF-8.
}
