// A member's own proposal. Nothing here takes a member's id, so nobody can ask for another's.
import calls { Edit, Seen }
import server/backend { Tx, User }
import server/private_rows { Private }
import ../share/entries { Entries }
import ../share/poll { Division }
import ./access
import ./round { Proposal, Round }
import ./state { State }

pub data OwnProposal { division: Division, sent_at: Moment }

fn shown(saved: Proposal) -> OwnProposal {
  OwnProposal { division: saved.division, sent_at: saved.sent_at }
}

export query mine(user: User, db: State, id: Text) -> OwnProposal? {
  _ = access.round(db, user, id)
  access.own_proposal(db, user, id).map(shown)
}

// This replaces the member's proposal. It takes an Edit so that a request which was held up can't
// replace one that they've sent since.
export mutation send(
  user: User,
  edit db: State,
  edit tx: Tx,
  id: Text,
  change: Edit<Entries>,
) -> Entries {
  Round { plan, .. } = access.round_taking_proposals(db, tx, id)
  saved = access.own_proposal(db, user, id)
  division = entries.to_division(change.over(entries.of(saved?.division, plan.causes.size)))
  if not poll.divides(division, plan.fund.units, plan.causes.size) {
    fail calls.invalid("Your amounts have to add up to the whole fund, no more and no less.")
  }

  db.proposals.put((id, tx.user_id), Private(tx.user_id, Proposal { division, sent_at: tx.now }))
  entries.of(division, plan.causes.size)
}

export mutation withdraw(
  user: User,
  edit db: State,
  edit tx: Tx,
  id: Text,
  seen: Seen<OwnProposal>,
) {
  _ = access.round_taking_proposals(db, tx, id)
  saved = access.own_proposal(db, user, id) else return
  seen.check_unchanged(shown(saved))
  db.proposals.remove((id, tx.user_id))
}
