// A member's own proposal. Nothing here takes a member's id, so nobody can ask for another's.
import calls { Edit, Seen }
import server/backend { Tx, User }
import server/private_rows { Private }
import ../share/entries { Entries }
import ../share/money { Cents }
import ../share/poll { Division }
import ./access
import ./plan { Plan }
import ./roles { Role }
import ./round { Proposal, Round, division_in }
import ./rounds
import ./state { State }

pub data OwnProposal { division: Division, sent_at: Moment }

fn shown(saved: Proposal) -> OwnProposal {
  OwnProposal { division: saved.division, sent_at: saved.sent_at }
}

export query mine(user: User, db: State, id: Text) -> OwnProposal? {
  claim succeeds == rounds.is_visible(db, user, id)
  claim if succeeds {
    match db.proposals.row((id, user.id)) {
      some(stored) if stored.owner == user.id => result?.division == division_in(stored)
      else => result is none
    }
  }

  _ = access.round(db, user, id)
  access.own_proposal(db, user, id).map(shown)
}

// How many proposals the member has sent in this round, which the page passes back to `send`.
export query times_sent(user: User, db: State, id: Text) -> Int {
  claim succeeds == rounds.is_visible(db, user, id)
  claim if succeeds { result == count_in(db, id, user.id) }

  _ = access.round(db, user, id)
  access.own_times_sent(db, user, id)
}

spec fn count_in(db: State, id: Text, user_id: Text) -> Int {
  db.times_sent.row((id, user_id)) else 0
}

// Keep this apart from `entries.to_division`, which it checks.
spec fn cents_in(typed: Entries) -> Division { typed.map(entry => Cents(entry?.units else 0)) }

// Keep this apart from `Plan.check_amounts`, which it checks.
spec fn keeps_to(plan: Plan, division: [Cents]) -> Bool {
  every at in 0..plan.causes.size {
    cents = poll.given(division, at)
    is_in_range =
      (plan.smallest_grant?.units else 0) <= cents <= (plan.causes[at].limit?.units else cents)
    (cents == 0 or is_in_range) and if plan.whole_amounts { cents % 100 == 0 }
  }
}

spec fn current_entries(db: State, user: User, id: Text) -> Entries {
  entries.of(
    access.own_proposal(db, user, id)?.division,
    db.rounds.row(id)?.plan.causes.size else 0,
  )
}

spec fn may_propose(db: State, tx: Tx, id: Text) -> Bool {
  tx.role >= Role.member.rank()
    and db.rounds.row(id)?.stage is some(:open(closes_at))
    and tx.now < closes_at
}

// This replaces the member's proposal. A request that was held up mustn't undo what they've done
// since. The Edit can't tell that if the amounts are back as they were, so the count is checked
// too.
export mutation send(
  user: User,
  edit db: State,
  edit tx: Tx,
  id: Text,
  seen_count: Seen<Int>,
  change: Edit<Entries>,
) -> Entries {
  spec key = (id, (old tx).user_id)
  spec current = current_entries(old db, user, id)

  // It's accepted just if a member divides the whole fund into amounts that the plan allows, in
  // time, on a screen that's up to date.
  claim succeeds
    == (may_propose(old db, old tx, id)
      and seen_count.value == count_in(old db, id, user.id)
      and change.over(current) returns typed
      and (old db).rounds.row(id) is some(Round { plan, .. })
      and typed.size == plan.causes.size
      and cents_in(typed).sum() == plan.fund.units
      and keeps_to(plan, cents_in(typed)))

  // What's saved and sent back is what they typed, and no other proposal changes.
  claim if succeeds {
    db.proposals.row(key) is some(stored)
      and division_in(stored) == cents_in(change.over(current))
      and cents_in(result) == division_in(stored)
      and db.proposals.differs_only_at(old db.proposals, key)
  } else {
    identical(db, old db)
  }

  Round { plan, .. } = access.round_taking_proposals(db, tx, id)
  saved = access.own_proposal(db, user, id)
  division = entries.to_division(change.over(entries.of(saved?.division, plan.causes.size)))
  count = access.own_times_sent(db, user, id)
  seen_count.check_unchanged(count, message: "You've sent another proposal from somewhere else.")
  if not poll.divides(division, plan.fund.units, plan.causes.size) {
    fail calls.invalid("Your amounts have to add up to the whole fund, no more and no less.")
  }

  plan.check_amounts(division)
  db.proposals.put((id, tx.user_id), Private(tx.user_id, Proposal { division, sent_at: tx.now }))
  db.times_sent.put((id, tx.user_id), count + 1)
  entries.of(division, plan.causes.size)
}

export mutation withdraw(
  user: User,
  edit db: State,
  edit tx: Tx,
  id: Text,
  seen: Seen<OwnProposal>,
) {
  spec key = (id, (old tx).user_id)

  // The proposal is gone, and no other changes.
  claim if succeeds { db.proposals.row(key) is none }
  claim identical(db, old db) or (succeeds and db.proposals.differs_only_at(old db.proposals, key))

  // It removes only the proposal that they saw.
  claim if succeeds and access.own_proposal(old db, user, id) is some(was) {
    (was.division, was.sent_at) == (seen.value.division, seen.value.sent_at)
  }

  // A member isn't refused if they're in time, on a screen that's up to date.
  claim if may_propose(old db, old tx, id)
      and access.own_proposal(old db, user, id).map(shown) == seen.value {
    succeeds
  }

  _ = access.round_taking_proposals(db, tx, id)
  if access.own_proposal(db, user, id) is some(saved) { seen.check_unchanged(shown(saved)) }
  db.proposals.remove((id, tx.user_id))
}
