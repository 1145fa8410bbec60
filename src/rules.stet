// The tests behind `State.rules`. Each compares the saved data before a change with the data after.
import server/private_rows
import server/saved_state { Tx }
import ../share/money { Cents }
import ../share/poll
import ./closing
import ./plan { Plan }
import ./roles { Role }
import ./round { Round }
import ./state { State }

pub fn names_are_own(before: State, after: State, tx: Tx) -> Bool {
  tx.role >= Role.board.rank()
    or after.names.all_changes(before.names, (id, _, _) => id == tx.user_id)
}

pub fn invitations_are_own(before: State, after: State, tx: Tx) -> Bool {
  after.invited_by.all_changes(before.invited_by, (_, _, sender) => {
    tx.role >= Role.board.rank() and (sender is none or sender == tx.user_id)
  })
}

pub fn board_runs_rounds(before: State, after: State, tx: Tx) -> Bool {
  after.rounds.all_changes(before.rounds, (_, old_round, new_round) => {
    is_due = old_round?.stage is some(:open(closes_at)) and closes_at <= tx.now
    tx.role >= Role.board.rank() or (is_due and new_round?.stage is some(:closed(_) | :stalled))
  })
}

pub fn opened_plans_stay(before: State, after: State) -> Bool {
  after.rounds.all_changes(before.rounds, (_, old_round, new_round) => {
    was = old_round else return true
    was.stage is :draft
      or (new_round is some(now) and now.plan == was.plan and now.stage is not :draft)
  })
}

// A plan is sound if its causes' names differ and its terms can be met.
pub fn only_sound_plans_open(before: State, after: State) -> Bool {
  after.rounds.all_changes(before.rounds, (_, old_round, new_round) => {
    now = new_round else return true
    was_opened = old_round is some(was) and was.stage is not :draft
    was_opened or now.stage is :draft or now.plan.why_not_open() is none
  })
}

pub fn endings_are_final(before: State, after: State) -> Bool {
  after.rounds.all_old_rows(before.rounds, round => round.stage is not :closed(_) | :canceled)
}

pub fn proposals_are_own(before: State, after: State, tx: Tx) -> Bool {
  after.proposals.all_changes(before.proposals, ((_, user_id), _, stored) => {
    tx.role >= Role.member.rank()
      and user_id == tx.user_id
      and (stored is none or stored?.owner == user_id)
  })
}

// A count that never goes back tells a request that was held up from a new one.
pub fn sending_is_counted(before: State, after: State, tx: Tx) -> Bool {
  after.proposals.all_changes(before.proposals, (key, _, stored) => {
    stored is none or after.times_sent.get(key) != before.times_sent.get(key)
  })
    and after.times_sent.all_changes(before.times_sent, ((_, user_id), was, now) => {
      user_id == tx.user_id and now == (was else 0) + 1
    })
}

pub fn proposals_are_in_time(before: State, after: State, tx: Tx) -> Bool {
  after.proposals.all_changes(before.proposals, ((id, _), _, _) => {
    after.rounds.get(id)?.stage is some(:open(closes_at)) and tx.now < closes_at
  })
}

// Tests each proposal that this change has added or replaced, with its round's plan. One that an
// earlier release took isn't a change, so it stands.
fn all_new_proposals(before: State, after: State, is_allowed: fn(Plan, [Cents]) -> Bool) -> Bool {
  after.proposals.all_changes(before.proposals, ((id, _), _, changed) => {
    stored = changed else return true
    after.rounds.get(id) is some(round)
      and stored.read(private_rows.read_as(stored.owner)) is some(proposal)
      and is_allowed(round.plan, proposal.division)
  })
}

pub fn proposals_divide_the_fund(before: State, after: State) -> Bool {
  all_new_proposals(before, after, (plan, division) => {
    poll.divides(division, plan.fund.units, plan.causes.size)
  })
}

// These two rules and their helpers read the plan for themselves. Keep them apart from
// share/terms.stet, which they check.
pub fn proposed_amounts_are_in_range(before: State, after: State) -> Bool {
  all_new_proposals(before, after, (plan, division) => {
    is_within_limits(plan, division) and not division.any(cents => is_too_small(plan, cents))
  })
}

pub fn proposals_keep_to_whole_amounts(before: State, after: State) -> Bool {
  all_new_proposals(before, after, (plan, division) => {
    not (plan.whole_amounts and division.any(cents => cents % 100 != 0))
  })
}

fn is_within_limits(plan: Plan, amounts: [Cents]) -> Bool {
  for at, cause in plan.causes {
    cents = amounts.get(at) else return false
    if cause.limit is some(limit) and cents > limit.units { return false }
  }

  true
}

fn is_too_small(plan: Plan, cents: Cents) -> Bool {
  plan.smallest_grant is some(smallest) and 0 < cents < smallest.units
}

pub fn results_have_enough_proposals(before: State, after: State) -> Bool {
  after.rounds.all_changes(before.rounds, (id, _, round) => {
    round?.stage is not some(:closed(_)) or after.proposals.count_under(id) >= 5
  })
}

// Members have 48 hours, or else at least the time that they were still counting on.
pub fn closing_times_give_notice(before: State, after: State, tx: Tx) -> Bool {
  after.rounds.all_changes(before.rounds, (_, old_round, new_round) => {
    some(:open(closes_at)) = new_round?.stage else return true
    closes_at >= tx.now + 48h
      or (old_round?.stage is some(:open(was)) and tx.now < was <= closes_at)
  })
}

// Keep this count of the members apart from `schedule.count_members`, which it checks.
pub fn early_closings_have_turnout(before: State, after: State, tx: Tx) -> Bool {
  after.rounds.all_changes(before.rounds, (id, old_round, new_round) => {
    if new_round?.stage is not some(:closed(_)) { return true }
    if old_round?.stage is some(:open(closes_at)) and closes_at <= tx.now { return true }
    after.proposals.count_under(id)
      >= tx.members.list().items.count(it => it.role >= Role.member.rank() and not it.disabled)
  })
}

pub fn results_total_the_fund(before: State, after: State) -> Bool {
  after.rounds.all_changes(before.rounds, (_, _, changed) => {
    some(Round { plan, stage: :closed(outcome) }) = changed else return true
    poll.divides(outcome.awards, plan.fund.units, plan.causes.size)
      and poll.divides(outcome.averages, plan.fund.units, plan.causes.size)
  })
}

pub fn awards_are_within_limits(before: State, after: State) -> Bool {
  after.rounds.all_changes(before.rounds, (_, _, changed) => {
    some(Round { plan, stage: :closed(outcome) }) = changed else return true
    is_within_limits(plan, outcome.awards)
  })
}

pub fn results_are_counted(before: State, after: State, tx: Tx) -> Bool {
  after.rounds.all_changes(before.rounds, (id, _, changed) => {
    some(Round { plan, stage: :closed(outcome) }) = changed else return true
    outcome == closing.outcome_of(after.proposals, id, plan, tx.now)
  })
}
