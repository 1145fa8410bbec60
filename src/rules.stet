// The tests behind `State.rules`. Each compares the saved data before a change with the data after.
import server/saved_state { Tx }
import ./roles { Role }
import ./state { State }

pub fn names_are_own(before: State, after: State, tx: Tx) -> Bool {
  tx.role >= Role.board.rank()
    or after.names.all_changes(before.names, (id, _, _) => id == tx.user_id)
}

pub fn board_runs_rounds(before: State, after: State, tx: Tx) -> Bool {
  after.rounds.all_changes(before.rounds, (_, _, _) => tx.role >= Role.board.rank())
}

pub fn opened_plans_stay(before: State, after: State) -> Bool {
  after.rounds.all_changes(before.rounds, (_, old_round, new_round) => {
    was = old_round else return true
    was.stage is :draft
      or (new_round is some(now) and now.plan == was.plan and now.stage is not :draft)
  })
}

pub fn endings_are_final(before: State, after: State) -> Bool {
  after.rounds.all_old_rows(before.rounds, round => round.stage is not :canceled)
}
