// What members read about rounds.
import server/backend { User }
import ./access
import ./plan { Plan }
import ./round { Stage }
import ./state { State }

pub data ShownRound { key id: Text, plan: Plan, stage: Stage }

export query list(user: User, db: State) -> List<ShownRound> {
  access.rounds(db, user)
    .map(((id, round)) => ShownRound { id, plan: round.plan, stage: round.stage })
}
