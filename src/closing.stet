// Counting a round's proposals, which is the only time that they're read together.
import server/backend { Tx }
import server/private_rows
import ../share/averages
import ../share/phantoms
import ../share/poll { Poll, fewest_proposals }
import ./news
import ./plan { Plan }
import ./round { Outcome, Round }
import ./state { Proposals, State }

// Only `close` and the rules can call this, because of the claim in main.stet.
pub fn outcome_of(saved: Proposals, id: Str, plan: Plan, now: Moment) -> Outcome {
  proposals = saved.all().under(id).values().map(stored => {
    proposal = stored.read(private_rows.read_as(stored.owner)) else panic("its owner may read it")
    copy proposal.division
  })

  counted = Poll { fund: plan.fund.units, cause_count: plan.causes.size, proposals }
  Outcome { closed_at: now, awards: phantoms.awards(counted), averages: averages.averages(counted) }
}

pub fn has_enough_proposals(db: State, id: Str) -> Bool {
  db.proposals.count_under(id) >= fewest_proposals
}

pub fn close(edit db: State, edit tx: Tx, id: Str, round: Round) {
  outcome = outcome_of(db.proposals, id, round.plan, tx.now)
  db.rounds.put(id, Round { ..round, stage: :closed(outcome) })
  news.announce(edit tx, id, :closed)
}

// The server runs this when a round's closing time has come.
pub fn close_on_time(edit db: State, edit tx: Tx, id: Str) {
  due = db.rounds.get(id) else panic("a round that's due is there")

  // The clock may have been set back since the round was found to be due.
  if not (due.stage is :open(closes_at) and closes_at <= tx.now) { return }

  if has_enough_proposals(db, id) {
    close(edit db, edit tx, id, due)
  } else {
    db.rounds.put(id, Round { ..due, stage: :stalled })
    news.announce(edit tx, id, :stalled)
  }
}
