// What members read about rounds.
import server/backend { User }
import ./access
import ./plan { Plan }
import ./round { Round, Stage }
import ./state { State }

pub data ShownRound {
  key id: Text,
  plan: Plan,
  stage: Stage,
  proposal_count: Int,
  has_proposed: Bool,
}

fn shown(db: State, user: User, id: Str, round: Round) -> ShownRound {
  ShownRound {
    id,
    plan: round.plan,
    stage: round.stage,
    proposal_count: db.proposals.count_under(id),
    has_proposed: access.own_proposal(db, user, id) is not none,
  }
}

export query list(user: User, db: State) -> List<ShownRound> {
  access.rounds(db, user).map(((id, round)) => shown(db, user, id, round))
}

export query one(user: User, db: State, id: Text) -> ShownRound {
  shown(db, user, id, access.round(db, user, id))
}
