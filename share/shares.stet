// The fund, divided in proportion to some weights. A cause that would pass its limit stops there,
// and the others share the excess in the same way.
import decimal
import ./money { Cents }
import ./poll { Division }
import ./terms { Terms }

// A cause that has stopped has its limit in `stopped`. Any other has its weight in `filling`, and
// those share what's left.
pub type Shares { terms: Terms, stopped: Division, filling: Division }

pub fn Shares.new(terms: Terms, weights: Division) -> Shares {
  require weights.size == terms.limits.size

  var shares = Shares { terms, stopped: List.filled(weights.size, 0), filling: weights }
  shares.stop_at_limits()
  shares
}

fn Shares.left(self) -> Int { @terms.fund - @stopped.sum() }

fn Shares.first_over_limit(self) -> Size? {
  (left, whole) = (i128(@left()), i128(@filling.sum()))
  for cause, weight in @filling {
    if left * weight > whole * @terms.limits[cause] { return cause }
  }

  none
}

// Stopping one cause gives the rest more, which may take another past its limit.
fn Shares.stop_at_limits(edit self) {
  while @first_over_limit() is some(cause) {
    @stopped[cause] = @terms.limits[cause]
    @filling[cause] = 0
  }
}

// Whether the cause has a share, and that's less than this before it's rounded.
pub fn Shares.is_under(self, cause: Size, cents: Cents) -> Bool {
  if @filling[cause] == 0 { return 0 < @stopped[cause] < cents }
  i128(@left()) * @filling[cause] < i128(@filling.sum()) * cents
}

// The most that the other causes that have a share could take between them.
pub fn Shares.room_without(self, cause: Size) -> Int {
  room = List.filled_by(@filling.size, other => {
    has_share = @filling[other] > 0 or @stopped[other] > 0
    if has_share and other != cause { Int(@terms.limits[other]) } else { 0 }
  })

  room.sum()
}

// The rest only gain by this, so those that have stopped would stop again if all were done afresh.
pub fn Shares.drop(edit self, cause: Size) {
  @stopped[cause] = 0
  @filling[cause] = 0
  @stop_at_limits()
}

// The odd cents go to the causes that came nearest to them. This is less than the fund if every
// cause that has any weight has stopped.
pub fn Shares.to_the_cent(self) -> Division {
  weights = @filling.map(weight => Int(weight))
  filled = decimal.split_by_weights(@left(), weights) else return @stopped
  List.filled_by(filled.size, cause => Cents(@stopped[cause] + filled[cause]))
}
