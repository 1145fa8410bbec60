// Who may see and do what. Queries and mutations get their rows from these functions, and don't
// test the user themselves.
import calls
import server/backend { Staff, Tx, User }
import server/private_rows
import ./roles
import ./round { Proposal, Round }
import ./state { State }

pub fn is_on_board(user: User) -> Bool { roles.is_at_least(user.role, :board) }

// ## Rounds

fn may_see(rank: Int, round: Round) -> Bool {
  roles.is_at_least(rank, if round.stage is :draft { :board } else { :member })
}

// The rounds that the user may see, with their ids, newest first.
pub fn rounds(db: State, user: User) -> List<(Text, Round)> {
  db.rounds.all().reversed().to_list().filter(((_, round)) => may_see(user.role, round))
}

const no_such_round = "There's no such round."

pub fn round(db: State, user: User, id: Str) -> Round {
  if db.rounds.get(id) is some(saved) and may_see(user.role, saved) { return saved }
  fail calls.not_found(no_such_round)
}

// Anyone on the board may manage any round, and only they can be `Staff`.
pub fn managed_round(db: State, _: Staff, id: Str) -> Round {
  db.rounds.get(id) else fail calls.not_found(no_such_round)
}

pub fn draft(db: State, staff: Staff, id: Str) -> Round {
  saved = managed_round(db, staff, id)
  if saved.stage is not :draft { fail calls.invalid("This round has already been opened.") }
  saved
}

pub fn round_under_way(db: State, staff: Staff, id: Str) -> Round {
  saved = managed_round(db, staff, id)
  match saved.stage {
    :draft => fail calls.invalid("This round hasn't been opened yet.")
    :closed(_) | :canceled => fail calls.invalid("This round has already ended.")
    :open(_) | :stalled => saved
  }
}

// ## Proposals

// The closing time is tested here, since the job that closes a round may run late.
pub fn round_taking_proposals(db: State, tx: Tx, id: Str) -> Round {
  saved = db.rounds.get(id) else fail calls.not_found(no_such_round)
  if not may_see(tx.role, saved) { fail calls.not_found(no_such_round) }
  if saved.stage is :open(closes_at) and tx.now < closes_at { return saved }
  fail calls.invalid("This round isn't taking proposals now.")
}

pub fn own_proposal(db: State, user: User, id: Str) -> Proposal? {
  claim if result is not none { db.proposals.row((id, user.id))?.owner == user.id }

  stored = try db.proposals.get((id, user.id))
  copy try stored.read(private_rows.read_as(user.id))
}

pub fn own_times_sent(db: State, user: User, id: Str) -> Int {
  db.times_sent.get((id, user.id)) else 0
}
