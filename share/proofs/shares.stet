// Why a cause's share never falls when another stops or is dropped.
part of shares

proof fn stopping_raises_rate(before: Rate, weight: Int, limit: Int) {
  require before.cents >= 0 and limit >= 0 and 0 <= weight <= before.weight
  require before.cents * weight > before.weight * limit
  claim Rate { cents: before.cents - limit, weight: before.weight - weight }.is_at_least(before)
}

proof fn one_gains(before: Rate, after: Rate, weight: Int, cents: Int) {
  require after.is_at_least(before) and weight >= 0 and cents >= 0
  claim if before.gives(weight, cents) { after.gives(weight, cents) }
}

pub proof fn all_gain(before: Rate, after: Rate) {
  require after.is_at_least(before)
  claim every weight: Int {
    every cents: Int {
      if weight >= 0 and cents >= 0 and before.gives(weight, cents) { after.gives(weight, cents) }
    }
  }

  prove every weight: Int {
    every cents: Int {
      if weight >= 0 and cents >= 0 and before.gives(weight, cents) { after.gives(weight, cents) }
    }
  } by {
    if weight >= 0 and cents >= 0 { one_gains(before, after, weight, cents) }
  }
}
