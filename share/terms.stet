// What a round allows its causes to be given, in cents. With whole amounts that's only whole
// dollars, where a dollar is one unit of the round's currency.
import ./money { Cents, Fund, Grant }

pub type GrantCents = Int where 1 <= it <= 100_000_000_000

// No amount is more than a billion, or between nothing and a cent. So those stand in for a limit
// and a smallest grant that were left blank.
pub data Terms {
  fund: Cents,
  smallest_grant: GrantCents,
  limits: List<GrantCents>,
  whole_amounts: Bool = false,
}

pub fn Terms.new(
  fund: Fund,
  smallest_grant: Grant?,
  limits: [Grant?],
  whole_amounts: Bool = false,
) -> Terms {
  Terms {
    fund: fund.units,
    smallest_grant: smallest_grant?.units else 1,
    limits: limits.map(limit => GrantCents(limit?.units else 1_000_000_000_00)),
    whole_amounts,
  }
}

pub fn has_cents(amount: Cents) -> Bool { amount % 100 != 0 }

pub type Misfit = has_cents | over_limit | under_smallest_grant

// What's wrong with proposing this amount for a cause, if anything.
pub fn Terms.misfit(self, cause: Size, cents: Cents) -> Misfit? {
  if @whole_amounts and has_cents(cents) { return :has_cents }
  if cents > @limits[cause] { return :over_limit }
  if 0 < cents < @smallest_grant { return :under_smallest_grant }
  none
}

pub fn Terms.is_within_limits(self, amounts: [Cents]) -> Bool {
  require amounts.size == @limits.size
  claim result == every cause in 0..amounts.size { amounts[cause] <= @limits[cause] }

  for cause, cents in amounts {
    if cents > @limits[cause] { return false }
  }

  true
}

// Whether whole awards are sure to keep to these terms. None is above the fund, or between nothing
// and a dollar, so cents don't matter in a limit or a smallest grant that's out there.
pub fn Terms.can_round(self) -> Bool {
  @fund % 100 == 0
    and (@smallest_grant <= 100 or @smallest_grant % 100 == 0)
    and @limits.all(limit => limit >= @fund or limit % 100 == 0)
}

fn Terms.why_not_whole(self, names: [Text]) -> Text? {
  claim (result is none) == @can_round()

  if has_cents(@fund) { return "With Whole amounts, the fund can't have cents." }
  if @smallest_grant > 100 and has_cents(@smallest_grant) {
    return "With Whole amounts, the smallest grant can't have cents."
  }

  cause = try @limits.find_where(limit => limit < @fund and has_cents(limit))
  "With Whole amounts, the limit for {names[cause]} can't have cents."
}

// Says why a round can't be opened on these terms, or is none if it can.
pub fn Terms.why_not_open(self, names: [Text]) -> Text? {
  if @whole_amounts and @why_not_whole(names) is some(why) { return why }
  if @limits.find_where(limit => limit < @smallest_grant) is some(cause) {
    return "The limit for {names[cause]} is under the smallest grant."
  }

  if @smallest_grant > @fund { return "The smallest grant is more than the fund." }
  if @limits.sum() < @fund { return "The limits add up to less than the fund." }

  // A proposal does best to back as many causes as it can afford, and those that can take the most.
  affordable = min(@fund / @smallest_grant, @limits.size)
  if @limits.sorted().reversed()[..affordable].sum() < @fund {
    causes = affordable.with_noun("cause", "causes")
    return "With this smallest grant, a proposal can back only {causes}, and the limits then leave part of the fund over."
  }

  none
}
