// How sums are written on every screen.
import locale
import ../../src/plan { Plan }

pub fn money(cents: Int, plan: Plan) -> Text { locale.money_minor(cents, plan.currency.code) }

pub fn fund(plan: Plan) -> Text { money(plan.fund.units, plan) }
