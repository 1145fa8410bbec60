// The proposals for one fund, with nothing to say whose they are.
import ./money { Cents }

// A round isn't counted with fewer than this, since one member could too often work out the others'
// proposals from the result. No minimum rules that out.
pub const fewest_proposals = 5

// An amount for each cause, in the order that the causes are listed.
pub type Division = List<Cents>

pub fn divides(division: [Cents], fund: Int, cause_count: Int) -> Bool {
  claim result == (division.size == cause_count and division.sum() == fund)

  division.size == cause_count and division.sum(cents => i128(cents)) == fund
}

pub data Poll { fund: Cents, cause_count: Size, proposals: List<Division> }
  where fund > 0
    and proposals.size > 0
    and proposals.all(proposal => divides(proposal, fund, cause_count))

// ## For claims and proofs

pub spec fn given(division: [Cents], cause: Int) -> Int { division.get(cause) else 0 }

pub proof fn sum_by_position(amounts: [Cents]) {
  claim amounts.sum() == range_list(0, amounts.size).sum(i => given(amounts, i))
}
