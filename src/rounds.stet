// What members read about rounds.
import server/backend { User }
import ./access
import ./plan { Plan }
import ./round { Round, Stage }
import ./state { State }

pub data ShownRound { key id: Text, plan: Plan, stage: Stage }

fn shown(id: Str, round: Round) -> ShownRound {
  ShownRound { id, plan: round.plan, stage: round.stage }
}

export query list(user: User, db: State) -> List<ShownRound> {
  access.rounds(db, user).map(((id, round)) => shown(id, round))
}

export query one(user: User, db: State, id: Text) -> ShownRound {
  shown(id, access.round(db, user, id))
}
