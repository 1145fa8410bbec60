// How sums are written on every screen.
import locale
import ../../src/plan { Plan }

pub fn money(cents: Int, plan: Plan) -> Text { locale.money_minor(cents, plan.currency.code) }

// How many characters to leave room for, since no proposed amount or award is longer than the fund.
pub fn fund_length(plan: Plan) -> Int { money(plan.fund.units, plan).char_count() }

pub fn share(cents: Int, plan: Plan) -> Text {
  locale.percent(F64(cents) / F64(plan.fund.units), max_decimals: 1)
}

// This is for the length of a bar.
pub fn percent_of(part: Int, whole: Int) -> F64 { F64(part) * 100.0 / F64(whole) }
