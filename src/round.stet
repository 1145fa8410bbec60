// A round is one fund's way from the board's draft to the awards.
import ../share/poll { Division }
import ./plan { Plan }

pub type Stage = draft | open(closes_at: Moment) | canceled

pub data Round { plan: Plan, stage: Stage = :draft }

pub data Proposal { division: Division, sent_at: Moment }
