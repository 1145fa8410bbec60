// How the board opens a round, and decides when it ends.
import calls { Seen }
import server/backend { Staff, Tx }
import ../share/poll { fewest_proposals }
import ./access
import ./closing
import ./news
import ./plan { Plan }
import ./round { Round, Stage }
import ./state { State }

// This catches a mistyped year.
const longest_wait = 24h * 366

fn check_closing_time(closes_at: Moment, now: Moment) {
  if closes_at <= now {
    fail calls.invalid("That time has already passed.", field: "closes_at")
  }

  if closes_at > now + longest_wait {
    fail calls.invalid("Choose a time within a year.", field: "closes_at")
  }
}

export mutation open(
  staff: Staff,
  edit db: State,
  edit tx: Tx,
  id: Text,
  seen: Seen<Plan>,
  closes_at: Moment,
) {
  saved = access.draft(db, staff, id)
  seen.check_unchanged(saved.plan)
  check_closing_time(closes_at, tx.now)
  db.rounds.put(id, Round { ..saved, stage: :open(closes_at) })
  news.announce(edit tx, id, :opened)
}

export mutation reschedule(
  staff: Staff,
  edit db: State,
  edit tx: Tx,
  id: Text,
  seen: Seen<Stage>,
  closes_at: Moment,
) {
  saved = access.round_under_way(db, staff, id)
  seen.check_unchanged(saved.stage)
  check_closing_time(closes_at, tx.now)
  db.rounds.put(id, Round { ..saved, stage: :open(closes_at) })
}

// Closes a round ahead of its time.
export mutation close(staff: Staff, edit db: State, edit tx: Tx, id: Text, seen: Seen<Stage>) {
  claim succeeds
    == ((old db).rounds.row(id)?.stage == seen.value
      and seen.value is :open(_) | :stalled
      and (old db).proposals.count_under(id) >= 3)
  claim if succeeds { db.rounds.row(id)?.stage is some(:closed(_)) }

  saved = access.round_under_way(db, staff, id)
  seen.check_unchanged(saved.stage)
  if not closing.has_enough_proposals(db, id) {
    fail calls.invalid("It takes at least {fewest_proposals} proposals to keep each one private.")
  }

  closing.close(edit db, edit tx, id, saved)
}

// Ends a round with no result. Its proposals are never counted.
export mutation cancel(staff: Staff, edit db: State, id: Text, seen: Seen<Stage>) {
  saved = access.round_under_way(db, staff, id)
  seen.check_unchanged(saved.stage)
  db.rounds.put(id, Round { ..saved, stage: :canceled })
}
