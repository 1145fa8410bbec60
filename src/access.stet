// Who may see and do what. Queries and mutations get their rows from these functions, and don't
// test the user themselves.
import server/backend { User }
import ./roles
import ./round { Round }
import ./state { State }

pub fn is_on_board(user: User) -> Bool { roles.is_at_least(user.role, :board) }

fn may_see(user: User, round: Round) -> Bool {
  roles.is_at_least(user.role, if round.stage is :draft { :board } else { :member })
}

// The rounds that the user may see, with their ids, newest first.
pub fn rounds(db: State, user: User) -> List<(Text, Round)> {
  db.rounds.all().reversed().to_list().filter(((_, round)) => may_see(user, round))
}
