// A proposal as its form holds it, with an amount or a blank for each cause.
import ./money { Amount, Cents, Money }
import ./poll { Division }

pub type Entries = List<Amount?>

pub fn amount(cents: Cents) -> Amount { Money.units(cents) }

// The entries are all blank until there's a proposal.
pub fn of(division: read Division?, cause_count: Size) -> Entries {
  sent = division else return List.filled_by(cause_count, _ => none)
  sent.map(cents => some(amount(cents)))
}

// A blank counts as nothing.
pub fn to_division(entries: Entries) -> Division {
  entries.map(entry => Cents(entry?.units else 0))
}
