// What members read about rounds.
import server/backend { User }
import ./access
import ./plan { Plan }
import ./roles { Role }
import ./round { Round, Stage }
import ./state { State }

pub data ShownRound {
  key id: Text,
  plan: Plan,
  stage: Stage,
  proposal_count: Int,
  has_proposed: Bool,
}

fn shown(db: State, user: User, id: Str, round: Round) -> ShownRound {
  ShownRound {
    id,
    plan: round.plan,
    stage: round.stage,
    proposal_count: db.proposals.count_under(id),
    has_proposed: access.own_proposal(db, user, id) is not none,
  }
}

// Keep this apart from `access.may_see`, which it checks.
pub spec fn is_visible(db: State, user: User, id: Text) -> Bool {
  round = db.rounds.row(id) else return false
  user.role >= Role.board.rank() or (user.role >= Role.member.rank() and round.stage is not :draft)
}

spec fn is_as_saved(db: State, user: User, sent: ShownRound) -> Bool {
  db.rounds.row(sent.id) == Round { plan: sent.plan, stage: sent.stage }
    and sent.proposal_count == db.proposals.count_in(:under(sent.id))
    and sent.has_proposed == (db.proposals.row((sent.id, user.id))?.owner == user.id)
}

export query list(user: User, db: State) -> List<ShownRound> {
  claim succeeds and every sent in result {
    is_visible(db, user, sent.id) and is_as_saved(db, user, sent)
  }

  claim succeeds and every id: Text {
    if is_visible(db, user, id) {
      any sent in result { sent.id == id }
    }
  }

  access.rounds(db, user).map(((id, round)) => shown(db, user, id, round))
}

export query one(user: User, db: State, id: Text) -> ShownRound {
  claim succeeds == is_visible(db, user, id)
  claim if succeeds { result.id == id and is_as_saved(db, user, result) }

  shown(db, user, id, access.round(db, user, id))
}
