// Which proposals a result counts, and what the server saves of it. The arithmetic has its own
// tests in share/.
import test_tabs
import server/private_rows { Private }
import server/scenarios { wait }
import server/store
import ../share/money { Amount }
import ../share/poll { Division }
import ./account { signed_in }
import ./closing { outcome_of }
import ./main { play }
import ./people { disabling, invited }
import ./plan { Plan, in_whole_amounts, plan_with, spring_plan }
import ./proposals { all_for, propose }
import ./round { Outcome, Proposal }
import ./rounds
import ./samples { Sample, closed_with, no_limits, one_backs_d, sample_awards, split_over_c_and_d }
import ./schedule { awards_in, closing_call, march, open_round, stage_of }
import ./state { Proposals }

with scenarios

fn outcome_with(plan: Plan, proposals: List<List<Amount>>) -> Outcome {
  admin = signed_in("admin")
  :closed(outcome) = stage_of(admin, closed_with(admin, plan, proposals)) else never
  outcome
}

test "only the latest proposals in this round count, and if they agree that is the result" {
  play(() => {
    Sample { id, admin, ann, cy, .. } = Sample()
    propose(ann, open_round(admin), [0, 0, 900])
    for member in [ann, cy, signed_in("di"), copy admin] { propose(member, id, [500, 400, 0]) }
    admin.send(closing_call(id))
    expect stage_of(admin, id) is :closed(outcome)
      and outcome.awards == [500_00, 400_00, 0]
      and outcome.averages == outcome.awards
  })
}

test "each of a dozen members counts once, and nobody from the rounds on either side" {
  play(() => {
    admin = signed_in("admin")
    (earlier, id, later) = (open_round(admin), open_round(admin), open_round(admin))
    for other in [earlier, later] { propose(admin, other, [0, 0, 900]) }

    // Those who each back one cause share the fund by their numbers, so each here is worth $75.
    for number, cause in [0, 1, 0, 2, 0, 1, 0, 0, 1, 0, 1, 0] {
      propose(
        if number == 0 { copy admin } else { invited("member{number}").0 },
        id,
        all_for(cause),
      )
    }

    is_early = each(false, true)
    if is_early { admin.send(closing_call(id)) } else { wait(58h) }
    expect admin.send(Server.rounds.one(id)).proposal_count == 12
    expect stage_of(admin, id) is :closed(outcome)
      and outcome.awards == [525_00, 300_00, 75_00]
      and outcome.averages == outcome.awards
  })
}

test "each of 5,000 proposals is counted" {
  var saved: Proposals = store.Table()
  for number in 0..5000 {
    division: Division = match number {
      0 => [900_00, 0, 0]
      4999 => [0, 0, 900_00]
      else => [0, 900_00, 0]
    }

    member = number.zero_pad(4)
    saved.insert(("round", member), Private(member, Proposal { division, sent_at: march(1) }))
  }

  outcome = outcome_of(saved, "round", spring_plan(), march(3))
  expect outcome.awards == [18, 899_64, 18] and outcome.averages == outcome.awards
  expect outcome.closed_at == march(3)
}

test "the board can't drop a proposal by disabling its member" {
  play(() => {
    Sample { id, admin, cy_id, .. } = Sample()
    admin.send(disabling(admin, cy_id))
    admin.send(closing_call(id))
    expect awards_in(admin, id) == sample_awards
  })
}

// README.md gives this example.
test "a cause can get less than every member proposed for it" {
  play(() => {
    outcome = outcome_with(plan_with(List.filled(6, none)), [
      [500, 0, 125, 125, 125, 125],
      [500, 125, 0, 125, 125, 125],
      [500, 125, 125, 0, 125, 125],
      [500, 125, 125, 125, 0, 125],
      [500, 125, 125, 125, 125, 0],
    ])
    expect outcome.awards == [375_00, 125_00, 125_00, 125_00, 125_00, 125_00]
    expect outcome.averages == [500_00, 100_00, 100_00, 100_00, 100_00, 100_00]
  })
}

// ## Limits and a smallest grant

test "a cause under the smallest grant is dropped, and the averages stay plain" {
  smallest_grant = each<money.Grant?>(200, none)
  play(() => {
    outcome = outcome_with(plan_with(no_limits, smallest_grant), one_backs_d)
    expect outcome.medians == [450_00, 300_00, 200_00, 50_00]
    expect outcome.averages == [460_00, 400_00, 80_00, 60_00]
    if smallest_grant is none {
      expect outcome.awards == [450_00, 300_00, 200_00, 50_00]
    } else {
      expect outcome.awards == [473_68, 315_79, 210_53, 0]
    }
  })
}

test "a cause that a drop lifts to exactly the smallest grant stays" {
  play(() => {
    outcome = outcome_with(plan_with([none, none, none], 250), [
      [600, 400, 0],
      [600, 400, 0],
      [600, 0, 400],
      [600, 0, 400],
      [1000, 0, 0],
    ])
    expect outcome.medians == [600_00, 200_00, 200_00] and outcome.awards == [750_00, 250_00, 0]
  })
}

test "a cause stays under the smallest grant if the others' limits are too low" {
  play(() => {
    outcome = outcome_with(plan_with([400, 400, none, none], 300), split_over_c_and_d)
    expect outcome.medians == [400_00, 300_00, 250_00, 50_00]
    expect outcome.awards == [400_00, 327_27, 272_73, 0]
  })
}

test "a division that everyone sends is the result, even at a limit and the smallest grant" {
  play(() => {
    outcome = outcome_with(plan_with([200, none, none], 100), List.filled(5, [200, 700, 100]))
    expect outcome.awards == [200_00, 700_00, 100_00]
  })
}

// ## Whole amounts

test "whole amounts round the awards, and leave the medians and the averages" {
  (smallest_grant, to_the_cent, rounded) = each<(money.Grant?, Division, Division)>(
    (200, [473_68, 315_79, 210_53, 0], [474_00, 316_00, 210_00, 0]),
    (none, [450_00, 300_00, 200_00, 50_00], [450_00, 300_00, 200_00, 50_00]),
  )
  play(() => {
    outcome = outcome_with(in_whole_amounts(plan_with(no_limits, smallest_grant)), one_backs_d)
    expect outcome.awards == rounded and outcome.unrounded == to_the_cent
    expect outcome.medians == [450_00, 300_00, 200_00, 50_00]
    expect outcome.averages == [460_00, 400_00, 80_00, 60_00]
  })
}

test "five members who press Split evenly get whole awards, just if they were promised them"
    with test_tabs {
  (is_whole, expected) =
    each<(Bool, Division)>((true, [334_00, 333_00, 333_00]), (false, [333_34, 333_33, 333_33]))
  play(() => {
    members = [signed_in("admin")] + ["ann", "bo", "cy", "di"].map(name => invited(name).0)
    plan = Plan { ..plan_with([none, none, none]), whole_amounts: is_whole }
    id = open_round(members[0], plan: plan)
    for member in members {
      tab = member.open_tab("/rounds/{id}")
      for label in ["Split evenly", "Send my proposal"] { tab.click(label) }
    }

    members[0].send(closing_call(id))
    expect awards_in(members[0], id) == expected
  })
}
