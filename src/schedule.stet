// How the board opens a round, and decides when it ends.
import calls { Seen }
import server/backend { Staff, Tx }
import server/members { Members }
import ../share/deadline { shortest_notice }
import ./access
import ./closing
import ./news
import ./plan { Plan }
import ./roles { Role }
import ./round { Round, Stage }
import ./state { database, State }

// This catches a mistyped year.
const longest_wait = 24h * 366

fn check_closing_time(closes_at: Moment, stage: Stage, now: Moment) {
  // A round that's past its time has run out of it, even if the job that says so is late.
  (earliest, rule) = match stage {
    :open(current) if now < current => (min(current, now + shortest_notice), deadline.moving_rule)
    else => (now + shortest_notice, deadline.first_time_rule)
  }

  if closes_at <= now {
    fail calls.invalid("That time has already passed. {rule}", field: "closes_at")
  }

  if closes_at < earliest { fail calls.invalid(rule, field: "closes_at") }

  if closes_at > now + longest_wait {
    fail calls.invalid("Choose a time within a year.", field: "closes_at")
  }
}

spec fn stage_in(db: State, id: Text) -> Stage? { db.rounds.row(id)?.stage }

spec fn is_under_way_as_seen(db: State, id: Text, seen: Seen<Stage>) -> Bool {
  stage_in(db, id) == seen.value and seen.value is :open(_) | :stalled
}

spec fn is_fair_time(closes_at: Moment, stage: Stage, now: Moment) -> Bool {
  is_put_off = stage is :open(current) and now < current <= closes_at
  (is_put_off or closes_at >= now + 48h) and now < closes_at <= now + 24h * 366
}

export mutation open(
  staff: Staff,
  edit db: State,
  edit tx: Tx,
  id: Text,
  seen: Seen<Plan>,
  closes_at: Moment,
) {
  claim succeeds
    == ((old db).rounds.row(id) == Round { plan: seen.value, stage: :draft }
      and seen.value.why_not_open() is none
      and is_fair_time(closes_at, :draft, (old tx).now))
  claim if succeeds {
    db.rounds.row(id) == Round { plan: seen.value, stage: :open(closes_at) }
  }

  claim state.changes_only_round(old db, db, id)

  saved = access.draft(db, staff, id)
  seen.check_unchanged(saved.plan)
  if saved.plan.why_not_open() is some(why) { fail calls.invalid(why) }
  check_closing_time(closes_at, saved.stage, tx.now)
  db.rounds.put(id, Round { ..saved, stage: :open(closes_at) })
  news.announce(edit tx, id, :opened)
}

export mutation reschedule(
  staff: Staff,
  edit db: State,
  edit tx: Tx,
  id: Text,
  seen: Seen<Stage>,
  closes_at: Moment,
) {
  claim succeeds
    == (is_under_way_as_seen(old db, id, seen)
      and is_fair_time(closes_at, seen.value, (old tx).now))
  claim if succeeds { stage_in(db, id) == Stage.open(closes_at) }
  claim state.changes_only_round(old db, db, id)

  saved = access.round_under_way(db, staff, id)
  seen.check_unchanged(saved.stage)
  check_closing_time(closes_at, saved.stage, tx.now)
  db.rounds.put(id, Round { ..saved, stage: :open(closes_at) })
  if saved.stage != :open(closes_at) { news.announce(edit tx, id, :rescheduled) }
}

// Someone who has been invited counts, since they may yet want a say.
fn count_members(everyone: Members) -> Int {
  everyone.list().items.count(it => roles.is_at_least(it.role, :member) and not it.disabled)
}

export query member_count(_: Staff) -> Int { count_members(database.members()) }

// Closes a round ahead of its time. It compares two numbers, and doesn't look at who has proposed.
export mutation close(staff: Staff, edit db: State, edit tx: Tx, id: Text, seen: Seen<Stage>) {
  spec turnout = (old db).proposals.count_in(:under(id))
  claim succeeds
    == (is_under_way_as_seen(old db, id, seen)
      and turnout >= 5
      and turnout >= count_members((old tx).members))
  claim if succeeds { stage_in(db, id) is some(:closed(_)) }
  claim state.changes_only_round(old db, db, id)

  saved = access.round_under_way(db, staff, id)
  seen.check_unchanged(saved.stage)
  if deadline.why_not_close(db.proposals.count_under(id), count_members(tx.members)) is some(why) {
    fail calls.invalid(why)
  }

  closing.close(edit db, edit tx, id, saved)
}

// Ends a round with no result. Its proposals are never counted.
export mutation cancel(staff: Staff, edit db: State, id: Text, seen: Seen<Stage>) {
  claim succeeds == is_under_way_as_seen(old db, id, seen)
  claim if succeeds { stage_in(db, id) is some(:canceled) }
  claim state.changes_only_round(old db, db, id)

  saved = access.round_under_way(db, staff, id)
  seen.check_unchanged(saved.stage)
  db.rounds.put(id, Round { ..saved, stage: :canceled })
}
