// A round is one fund's way from the board's draft to the awards.
import server/private_rows { Private }
import server/store
import ../share/poll { Division }
import ./plan { Plan }

pub data Outcome {
  closed_at: Moment,
  awards: Division,
  averages: Division,
  medians: Division? = none,    // An earlier release saved none, and its awards are the medians.
  unrounded: Division? = none,  // In a round with whole amounts, the awards before they're rounded.
}

// A round is stalled if its time ran out with too few proposals to count.
pub type Stage = draft | open(closes_at: Moment) | stalled | closed(Outcome) | canceled

pub data Round { plan: Plan, stage: Stage = :draft }

pub data RoundIndexes { closing: store.Due }

pub RoundIndexes is store.Indexes<Text, Round> {
  fn add_keys(edit self, _id: Text, round: Round) {
    if round.stage is :open(closes_at) { @closing.add(closes_at) }
  }
}

pub data Proposal { division: Division, sent_at: Moment }

// Only claims can call this, so it's no way for code to read a proposal.
pub spec fn division_in(stored: Private<Proposal>) -> Division {
  stored.read(private_rows.read_as(stored.owner))?.division else []
}
