// The tests behind `State.rules`. Each compares the saved data before a change with the data after.
import server/private_rows
import server/saved_state { Tx }
import ../share/poll
import ./roles { Role }
import ./state { State }

pub fn names_are_own(before: State, after: State, tx: Tx) -> Bool {
  tx.role >= Role.board.rank()
    or after.names.all_changes(before.names, (id, _, _) => id == tx.user_id)
}

pub fn board_runs_rounds(before: State, after: State, tx: Tx) -> Bool {
  after.rounds.all_changes(before.rounds, (_, _, _) => tx.role >= Role.board.rank())
}

pub fn opened_plans_stay(before: State, after: State) -> Bool {
  after.rounds.all_changes(before.rounds, (_, old_round, new_round) => {
    was = old_round else return true
    was.stage is :draft
      or (new_round is some(now) and now.plan == was.plan and now.stage is not :draft)
  })
}

pub fn endings_are_final(before: State, after: State) -> Bool {
  after.rounds.all_old_rows(before.rounds, round => round.stage is not :canceled)
}

pub fn proposals_are_own(before: State, after: State, tx: Tx) -> Bool {
  after.proposals.all_changes(before.proposals, ((_, user_id), _, stored) => {
    tx.role >= Role.member.rank()
      and user_id == tx.user_id
      and (stored is none or stored?.owner == user_id)
  })
}

pub fn proposals_are_in_time(before: State, after: State, tx: Tx) -> Bool {
  after.proposals.all_changes(before.proposals, ((id, _), _, _) => {
    after.rounds.get(id)?.stage is some(:open(closes_at)) and tx.now < closes_at
  })
}

pub fn proposals_are_whole(before: State, after: State) -> Bool {
  after.proposals.all_changes(before.proposals, ((id, _), _, changed) => {
    stored = changed else return true
    after.rounds.get(id) is some(round)
      and stored.read(private_rows.read_as(stored.owner)) is some(proposal)
      and poll.divides(proposal.division, round.plan.fund.units, round.plan.causes.size)
  })
}
