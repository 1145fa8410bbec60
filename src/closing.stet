// Counting a round's proposals, which is the only time that they're read together.
import server/backend { Tx }
import server/private_rows { Private }
import ../share/averages
import ../share/grants
import ../share/phantoms
import ../share/poll { Poll, fewest_proposals }
import ../share/rounding
import ./news
import ./plan { Plan }
import ./round { Outcome, Proposal, Round, division_in }
import ./state { Proposals, State }

type Row = ((Text, Text), Private<Proposal>)

spec fn rows_of(saved: Proposals, id: Str) -> List<Row> {
  saved.entries().filter(((key, _)) => key.0 == id)
}

// The poll has the round's fund and causes, and each of its proposals once, and no others.
spec fn is_poll_of(counted: Poll, saved: Proposals, id: Str, plan: Plan) -> Bool {
  counted.fund == plan.fund.units
    and counted.cause_count == plan.causes.size
    and counted.proposals == rows_of(saved, id).map(((_, stored)) => division_in(stored))
}

fn poll_of(saved: Proposals, id: Str, plan: Plan) -> Poll {
  claim is_poll_of(result, saved, id, plan)

  rows = saved.all().under(id).to_list()
  spec wanted = rows_of(saved, id)
  prove every (key, stored) in rows { key.0 == id and identical(saved.row(key), some(stored)) }
  prove every row in rows { wanted.has(row) }
  prove every (key, _) in wanted { rows.map(row => row.0).has(key) }
  prove every row in wanted { rows.has(row) }
  proof same_members_sorted(rows, wanted, (a, b) => a.0 < b.0)
  proposals = rows.map(((_, stored)) => {
    proposal = stored.read(private_rows.read_as(stored.owner)) else panic("its owner may read it")
    copy proposal.division
  })

  Poll { fund: plan.fund.units, cause_count: plan.causes.size, proposals }
}

// Only `close` and the rules can call this, because of the claim in main.stet.
pub fn outcome_of(saved: Proposals, id: Str, plan: Plan, now: Moment) -> Outcome {
  claim any counted: Poll {
    is_poll_of(counted, saved, id, plan)
      and result.medians == phantoms.final_medians(counted)
      and result.averages == averages.averages(counted)
      and (result.unrounded else result.awards)
        == grants.awards(plan.terms(), phantoms.final_medians(counted))
      and if result.unrounded is some(to_the_cent) {
        result.awards == rounding.whole_awards(counted, plan.terms(), to_the_cent)
      }
  }

  claim (result.unrounded is not none) == plan.whole_amounts

  // Members who were promised whole awards get them, unless every proposal had cents.
  claim if plan.whole_amounts and any (_, stored) in rows_of(saved, id) {
    every cents in division_in(stored) { cents % 100 == 0 }
  } {
    every award in result.awards { award % 100 == 0 }
  }

  (counted, terms) = (poll_of(saved, id, plan), plan.terms())
  medians = phantoms.final_medians(counted)
  awards = grants.awards(terms, medians)
  outcome = Outcome { closed_at: now, awards, averages: averages.averages(counted), medians }
  if not terms.whole_amounts { return outcome }
  Outcome { ..outcome, awards: rounding.whole_awards(counted, terms, awards), unrounded: awards }
}

pub fn close(edit db: State, edit tx: Tx, id: Str, round: Round) {
  outcome = outcome_of(db.proposals, id, round.plan, tx.now)
  db.rounds.put(id, Round { ..round, stage: :closed(outcome) })
  news.announce(edit tx, id, :closed)
}

// The server runs this when a round's closing time has come.
pub fn close_on_time(edit db: State, edit tx: Tx, id: Str) {
  claim state.changes_only_round(old db, db, id)
  claim if (old db).rounds.row(id)?.stage is some(:open(closes_at)) and closes_at <= (old tx).now {
    if db.proposals.count_in(:under(id)) >= 5 {
      db.rounds.row(id)?.stage is some(:closed(_))
    } else {
      db.rounds.row(id)?.stage is some(:stalled)
    }
  }

  due = db.rounds.get(id) else panic("a round that's due is there")

  // The clock may have been set back since the round was found to be due.
  if not (due.stage is :open(closes_at) and closes_at <= tx.now) { return }

  if db.proposals.count_under(id) >= fewest_proposals {
    close(edit db, edit tx, id, due)
  } else {
    db.rounds.put(id, Round { ..due, stage: :stalled })
    news.announce(edit tx, id, :stalled)
  }
}
