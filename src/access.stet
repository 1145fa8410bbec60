// Who may see and do what. Queries and mutations get their rows from these functions, and don't
// test the user themselves.
import server/backend { User }
import ./roles { Role }
import ./round { Round }
import ./state { State }

fn may_see(user: User, round: Round) -> Bool {
  round.stage is not :draft or user.role >= Role.staff.rank()
}

// The rounds that the user may see, with their ids, newest first.
pub fn rounds(db: State, user: User) -> List<(Text, Round)> {
  db.rounds.all().reversed().to_list().filter(((_, round)) => may_see(user, round))
}
