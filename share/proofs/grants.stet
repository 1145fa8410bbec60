// Why one look at each cause is enough: a later drop only raises the others' shares, and only
// lessens what they could take between them.
part of grants

// Those that are in can take the fund, and get at least their medians.
spec fn is_under_way(shares: Shares, terms: Terms, medians: [Cents]) -> Bool {
  shares.terms == terms
    and shares.weights.size == medians.size
    and shares.is_within_limits()
    and room_of(terms, shares.weights) >= terms.fund
    and shares.rate().cents >= shares.rate().weight
    and every cause in 0..medians.size {
      medians[cause] <= terms.limits[cause]
        and (shares.weights[cause] == medians[cause]
          or (shares.weights[cause] == 0 and medians[cause] < terms.smallest_grant))
    }
}

// Another look at this cause would change nothing.
spec fn stays(shares: Shares, cause: Int) -> Bool {
  (terms, weight) = (shares.terms, given(shares.weights, cause))
  limit = room_in(terms, shares.weights, cause)
  weight == 0
    or (limit >= terms.smallest_grant and shares.rate().gives(weight, terms.smallest_grant))
    or room_of(terms, shares.weights) - limit < terms.fund
}

proof fn medians_fit(terms: Terms, medians: [Cents]) {
  require medians.size == terms.limits.size
  require every cause in 0..medians.size { medians[cause] <= terms.limits[cause] }
  claim room_of(terms, medians) >= medians.sum()

  sum_by_position(medians)
  sum_le(range_list(0, medians.size), at => given(medians, at), at => room_in(terms, medians, at))
}

proof fn drop_keeps_the_rest(
  before: Shares,
  after: Shares,
  terms: Terms,
  medians: [Cents],
  dropped: Int,
) {
  require is_under_way(before, terms, medians) and 0 <= dropped < medians.size
  require not stays(before, dropped)
  require after.terms == terms and after.weights == before.weights.with_item_at(dropped, 0)
  require after.is_within_limits() and after.rate().is_at_least(before.rate())
  claim is_under_way(after, terms, medians) and stays(after, dropped)
  claim every cause in 0..medians.size {
    if stays(before, cause) { stays(after, cause) }
  }

  all_gain(before.rate(), after.rate())
  prove before.rate().gives(1, 1)
  sum_differs_at(
    range_list(0, medians.size),
    dropped,
    at => room_in(terms, before.weights, at),
    at => room_in(terms, after.weights, at),
  )
}

proof fn rounding_keeps_whole_cents(rate: Rate, weight: Int, limit: Int, amount: Int, cents: Int) {
  require rate.is_share(weight, limit, amount)
  claim if cents <= limit and rate.gives(weight, cents) { cents <= amount }
}

proof fn rounding_keeps_promises(shares: Shares, terms: Terms, medians: [Cents], awarded: [Cents]) {
  require is_under_way(shares, terms, medians) and awarded.size == medians.size
  require awarded.sum() == medians.sum()
  require every cause in 0..awarded.size {
    stays(shares, cause)
      and if shares.weights[cause] == 0 {
        awarded[cause] == 0
      } else {
        shares.rate().is_share(medians[cause], terms.limits[cause], awarded[cause])
      }
  }

  claim room_of(terms, awarded) == room_of(terms, shares.weights)
  claim every cause in 0..awarded.size {
    shares.weights[cause] <= awarded[cause]
      and if 0 < awarded[cause] < terms.smallest_grant {
        room_of(terms, shares.weights) - terms.limits[cause] < terms.fund
      }
  }

  claim if every cause in 0..awarded.size { awarded[cause] > 0 or medians[cause] == 0 } {
    awarded == medians
  }

  prove every cause in 0..awarded.size {
    shares.weights[cause] <= awarded[cause]
      and if 0 < awarded[cause] < terms.smallest_grant {
        room_of(terms, shares.weights) - terms.limits[cause] < terms.fund
      }
  } by {
    if shares.weights[cause] > 0 {
      (median, limit) = (medians[cause], terms.limits[cause])
      rounding_keeps_whole_cents(shares.rate(), median, limit, awarded[cause], median)
      rounding_keeps_whole_cents(shares.rate(), median, limit, awarded[cause], terms.smallest_grant)
    }
  }

  sum_same(
    range_list(0, medians.size),
    at => room_in(terms, awarded, at),
    at => room_in(terms, shares.weights, at),
  )
  if every cause in 0..awarded.size { awarded[cause] > 0 or medians[cause] == 0 } {
    phantoms.same_if_never_more(medians, awarded)
  }
}
