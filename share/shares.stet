// The fund, divided in proportion to some weights. A cause that would pass its limit stops there,
// and the others share the excess in the same way.
part proofs/shares

import decimal
import ./money { Cents }
import ./poll { Division, given, sum_by_position }
import ./terms { Terms }

// A cause that has stopped has its limit in `stopped`. Any other has its weight in `filling`, and
// those share what's left.
pub type Shares {
  pub readonly terms: Terms,
  pub readonly weights: Division,
  stopped: Division,
  filling: Division,
}
  claim @terms.limits.size == @weights.size == @stopped.size == @filling.size
  claim @stopped.sum() <= @terms.fund
  claim every cause in 0..@weights.size {
    if @stopped[cause] == 0 {
      @filling[cause] == @weights[cause]
    } else {
      @filling[cause] == 0
        and @stopped[cause] == @terms.limits[cause]
        and @weights[cause] > 0
        and Rate { cents: @terms.fund - @stopped.sum(), weight: @filling.sum() }.gives(
          @weights[cause],
          @terms.limits[cause],
        )
    }
  }

// ## What the shares mean
// Only claims use these.

// So many cents for so much weight.
pub spec data Rate { cents: Int, weight: Int }

// Whether this weight gets at least these cents.
pub spec fn Rate.gives(self, weight: Int, cents: Int) -> Bool { @cents * weight >= @weight * cents }

pub spec fn Rate.is_at_least(self, other: Rate) -> Bool {
  @cents >= 0 and 0 <= @weight <= other.weight and @gives(other.weight, other.cents)
}

// The amount is less than a cent from what this weight gets, or else is the limit that it reaches.
pub spec fn Rate.is_share(self, weight: Int, limit: Int, amount: Int) -> Bool {
  (amount * @weight - @cents * weight).abs() < @weight
    or (amount == limit and @gives(weight, limit))
}

pub spec fn Shares.rate(self) -> Rate {
  Rate { cents: @terms.fund - @stopped.sum(), weight: @filling.sum() }
}

pub spec fn Shares.is_within_limits(self) -> Bool {
  every cause in 0..@filling.size {
    @rate().cents * @filling[cause] <= @rate().weight * @terms.limits[cause]
  }
}

// The most that the causes which have any of these amounts could take between them.
pub spec fn room_of(terms: Terms, amounts: [Cents]) -> Int {
  range_list(0, amounts.size).sum(cause => room_in(terms, amounts, cause))
}

pub spec fn room_in(terms: Terms, amounts: [Cents], cause: Int) -> Int {
  if given(amounts, cause) > 0 { terms.limits.get(cause) else 0 } else { 0 }
}

// ## Working them out

pub fn Shares.new(terms: Terms, weights: Division) -> Shares {
  require weights.size == terms.limits.size
  claim result.terms == terms and result.weights == weights and result.is_within_limits()
  claim result.rate().is_at_least(Rate { cents: terms.fund, weight: weights.sum() })

  var shares = Shares { terms, weights, stopped: List.filled(weights.size, 0), filling: weights }
  shares.stop_at_limits()
  shares
}

fn Shares.left(self) -> Int { @terms.fund - @stopped.sum() }

fn Shares.first_over_limit(self) -> Size? {
  claim match result {
    none => @is_within_limits()
    some(cause) => cause < @filling.size
      and @rate().cents * @filling[cause] > @rate().weight * @terms.limits[cause]
  }

  (left, whole) = (i128(@left()), i128(@filling.sum()))
  for cause, weight in @filling {
    if left * weight > whole * @terms.limits[cause] { return cause }
  }

  none
}

// Stopping one cause gives the rest more, which may take another past its limit.
fn Shares.stop_at_limits(edit self) {
  claim @terms == old @terms and @weights == old @weights and @is_within_limits()
  claim @rate().is_at_least((old self).rate())

  while @first_over_limit() is some(cause) {
    invariant @terms == old @terms and @weights == old @weights
    invariant @rate().is_at_least((old self).rate())

    spec before = @rate()
    spec after = Rate {
      cents: before.cents - @terms.limits[cause],
      weight: before.weight - @filling[cause],
    }

    proof stopping_raises_rate(before, @filling[cause], @terms.limits[cause])
    proof all_gain(before, after)
    @stopped[cause] = @terms.limits[cause]
    @filling[cause] = 0
  }
}

// Whether the cause has a share, and that's less than this before it's rounded.
pub fn Shares.is_under(self, cause: Size, cents: Cents) -> Bool {
  claim result
    == (@weights[cause] > 0
      and (@terms.limits[cause] < cents or not @rate().gives(@weights[cause], cents)))

  @weights[cause] > 0
    and (@terms.limits[cause] < cents
      or i128(@left()) * @weights[cause] < i128(@filling.sum()) * cents)
}

// The most that the causes which have a share could take between them.
pub fn Shares.room(self) -> Int {
  claim result == room_of(@terms, @weights)

  List
    .filled_by(@weights.size, at => if @weights[at] > 0 { Int(@terms.limits[at]) } else { 0 })
    .sum()
}

// The rest only gain by this, so those that have stopped would stop again if all were done afresh.
pub fn Shares.drop(edit self, cause: Size) {
  require cause < @weights.size
  claim @terms == old @terms
    and @weights == (old @weights).with_item_at(cause, 0)
    and @is_within_limits()
  claim @rate().is_at_least((old self).rate())

  spec before = @rate()
  spec after = Rate {
    cents: before.cents + @stopped[cause],
    weight: before.weight - @filling[cause],
  }

  proof all_gain(before, after)
  @weights[cause] = 0
  @stopped[cause] = 0
  @filling[cause] = 0
  @stop_at_limits()
  proof all_gain(after, @rate())
}

// The odd cents go to the causes that came nearest to them. This is less than the fund if every
// cause that has any weight has stopped.
pub fn Shares.to_the_cent(self) -> Division {
  proved require @is_within_limits()
  claim result.size == @weights.size
  claim if room_of(@terms, @weights) >= @terms.fund { result.sum() == @terms.fund }
  claim every cause in 0..result.size {
    if @weights[cause] == 0 {
      result[cause] == 0
    } else {
      result[cause] <= @terms.limits[cause]
        and @rate().is_share(@weights[cause], @terms.limits[cause], result[cause])
    }
  }

  weights = @filling.map(weight => Int(weight))
  filled = decimal.split_by_weights(@left(), weights) else return @stopped
  List.filled_by(filled.size, cause => Cents(@stopped[cause] + filled[cause]))
}
