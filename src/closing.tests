import calls { Seen }
import tasks
import test_tabs { css }
import server/saved_state
import server/scenarios { becomes_true, kill, start, wait }
import ../share/money { Amount }
import ../share/poll { Division }
import ./account { joined, signed_in }
import ./main { play }
import ./people { accept, disabling, id_of, invited, send_invitation }
import ./plan { plan_with, spring_plan }
import ./proposals { all_for, propose, propose_each, proposing, withdraw_from, withdrawing }
import ./roles { Role }
import ./rounds
import ./samples { Sample, sample_awards }
import ./schedule { awards_in, closing_call, march, move_closing, open_round, stage_of }

with scenarios

test "the board closes a round early, and its result never changes" {
  play(() => {
    Sample { id, admin, ann, .. } = Sample()
    expect ann.send(closing_call(id)) fails e and e.kind is :forbidden
    admin.send(closing_call(id))
    closed = stage_of(ann, id)
    expect closed is :closed(outcome)
      and outcome.awards == sample_awards
      and outcome.averages == [366_67, 233_33, 300_00]

    expect propose(ann, id, [900, 0, 0]) fails e and e.message.contains("isn't taking proposals")
    seen = Seen.of(closed)
    for call in [
      Server.schedule.close(id, seen),
      Server.schedule.cancel(id, seen),
      Server.schedule.reschedule(id, seen, march(9)),
    ] {
      expect admin.send(call) fails e and e.message == "This round has already ended."
    }

    wait(72h)
    expect stage_of(ann, id) == closed
    expect joined("mal").send(Server.rounds.one(id)) fails e and e.kind is :not_found
  })
}

test "the board can't single out a proposal by adding extremes and closing early" {
  play(() => {
    admin = signed_in("admin")
    (id, members) = (open_round(admin), List.filled_by(11, at => invited("member{at}").0))
    propose(members[0], id, [512.34, 387.66, 0])
    propose(admin, id, all_for(0))
    for at, cause in [1, 0, 1] { propose(invited("made-up{at}").0, id, all_for(cause)) }
    expect admin.send(closing_call(id)) fails e and e.message.contains("5 proposals for 15 members")
    expect awards_in(admin, id) == none
  })
}

fn two_cause_plan() -> Plan { Plan { ..spring_plan(), causes: spring_plan().causes[..2] } }

const five_splits: List<List<Amount>> = [[600, 300], [500, 400], [100, 800], [300, 600], [900, 0]]

test "five proposals for six members are counted at the closing time, and not before" {
  play(() => {
    (admin, _, (_, leaver)) = (signed_in("admin"), joined("mal"), invited("left"))
    admin.send(disabling(admin, leaver))
    members = ["ann", "bo", "cy", "di", "ed"].map(name => invited(name).0)
    id = open_round(admin, plan: two_cause_plan())
    propose_each(members, id, five_splits)
    expect admin.send(closing_call(id)) fails e and e.message.contains("5 proposals for 6 members")
    wait(58h)
    expect stage_of(admin, id) is :closed(outcome)
      and outcome.awards == [500_00, 400_00]
      and outcome.averages == [480_00, 420_00]
  })
}

test "an unused invitation keeps a round open until it's withdrawn" {
  play(() => {
    admin = signed_in("admin")
    members = ["ann", "bo", "cy", "di", "ed"].map(name => invited(name).0) + [copy admin]
    id = open_round(admin, plan: two_cause_plan())
    propose_each(members, id, five_splits + [[480, 420]])
    _ = send_invitation(admin, "new")
    expect admin.send(closing_call(id)) fails e and e.message.contains("6 proposals for 7 members")
    admin.send(Server.people.withdraw(id_of(admin, "new")))
    admin.send(closing_call(id))
    expect stage_of(admin, id) is :closed(outcome) and outcome.averages == [480_00, 420_00]
  })
}

test "an invitation that has expired still keeps a round open, until it's withdrawn" {
  play(() => {
    Sample { id, admin, .. } = Sample()
    move_closing(admin, id, march(20))
    link = send_invitation(admin, "new")
    wait(24h * 8)
    expect stage_of(admin, id) == :open(march(20))
    expect accept(link) fails _

    close_now = Server.schedule.close(id, Seen.of(:open(march(20))))
    expect admin.send(close_now) fails e and e.message.contains("5 proposals for 6 members")
    admin.send(Server.people.withdraw(id_of(admin, "new")))
    admin.send(close_now)
    expect awards_in(admin, id) == sample_awards
  })
}

// README.md warns of this.
test "disabling a member who has proposed lets a round close without one who hasn't" {
  play(() => {
    (admin, (ann, ann_id)) = (signed_in("admin"), invited("ann"))
    others = ["bo", "cy", "di", "ed"].map(name => invited(name).0)
    id = open_round(admin, plan: plan_with([none, none, none]))
    propose_each([copy admin, ann] + others[..3], id, [
      [500, 400, 100],
      [600, 300, 100],
      [400, 450, 150],
      [450, 500, 50],
      [0, 0, 1000],
    ])
    expect admin.send(closing_call(id)) fails e and e.message.contains("5 proposals for 6 members")
    admin.send(disabling(admin, ann_id))
    admin.send(closing_call(id))
    expect awards_in(admin, id) == [450_00, 400_00, 150_00]
  })
}

test "Close now waits for anyone but an applicant or someone who is disabled" {
  (role, has_accepted, is_disabled) = (each(Role.all), each(false, true), each(false, true))
  play(() => {
    Sample { id, admin, .. } = Sample()
    if has_accepted { _ = invited("new", role) } else { _ = send_invitation(admin, "new", role) }
    if is_disabled { admin.send(disabling(admin, id_of(admin, "new"))) }
    is_counted = role is not :applicant and not is_disabled
    expect admin.send(Server.schedule.member_count()) == if is_counted { 6 } else { 5 }
    expect admin.post_call(closing_call(id)).status() == if is_counted { 400 } else { 200 }
  })
}

test "a round closes by itself, even if the server was down at the time" {
  play(() => {
    Sample { id, ann, .. } = Sample()
    wait(56h)
    expect awards_in(ann, id) is none
    is_down = each(false, true)
    if is_down { kill() }
    wait(2h)
    if is_down { start([]) }
    expect becomes_true(1m, () => awards_in(ann, id) == sample_awards)
  })
}

test "a round with four proposals isn't counted, and waits for the board to give it more time" {
  play(() => {
    Sample { id, admin, cy, .. } = Sample()
    withdraw_from(cy, id)
    expect admin.send(closing_call(id)) fails e and e.message.contains("at least 5 proposals")
    wait(58h)
    expect stage_of(admin, id) is :stalled

    move_closing(admin, id, march(6))
    propose(cy, id, [0, 0, 900])
    wait(72h)
    expect awards_in(admin, id) == sample_awards
  })
}

// In a scene the job wakes a little late, so this calls its step.
test "a round is due at the very moment of its closing time, and its result has that time" {
  (count, closes_at) = (each(4, 5), march(1))
  var before = State {}
  before.rounds.insert("due", Round { plan: spring_plan(), stage: :open(closes_at) })
  for name in ["ann", "bo", "cy", "di", "ed"][..count] {
    proposal = Proposal { division: sample_awards, sent_at: closes_at - 48h }
    before.proposals.insert(("due", name), Private(name, proposal))
  }

  var after = copy before, tx = saved_state.fake_tx("", closes_at)
  close_on_time(edit after, edit tx, "due")
  saved_state.run_rules(before, after, edit tx)
  expect tx.broken_rule is none
  stage = (after.rounds.get("due") else never).stage
  expect if count == 4 {
    stage is :stalled
  } else {
    stage is :closed(it) and it.closed_at == closes_at
  }
}

// ## Races and crashes

test "a proposal that races with the closing is counted exactly if it was accepted" {
  play(() => {
    Sample { id, admin, cy, .. } = Sample()
    change = proposing(cy, id, [600, 300, 0])
    replies = simulate(only: [], () => {
      tasks.map_index(2, i => if i == 0 {
        cy.post_call(change)
      } else {
        admin.post_call(closing_call(id))
      })
    })

    expected: Division = if replies[0].status() == 200 {
      [500_00, 300_00, 100_00]
    } else {
      sample_awards
    }

    expect awards_in(admin, id) == expected
  })
}

test "if the fifth proposal is withdrawn just as the round is closed, only one of those happens" {
  play(() => {
    Sample { id, admin, cy, .. } = Sample()
    racers = [(copy cy, withdrawing(cy, id)), (copy admin, closing_call(id))]
    accepted = simulate(only: [], () => {
      tasks.map(racers, ((client, call)) => client.post_call(call).status() < 300)
    })

    expected: Division? = if accepted[1] { sample_awards } else { none }
    expect accepted[0] != accepted[1] and awards_in(admin, id) == expected
    expect admin.send(Server.rounds.one(id)).proposal_count == if accepted[0] { 4 } else { 5 }
  })
}

test "a closing is saved, even if the server crashes or its disk fails" {
  play(() => {
    Sample { id, admin, ann, .. } = Sample()
    same_call = admin.with_header("idempotency-key", "first")
    _ = simulate(() => same_call.post_call(closing_call(id)))
    same_call.send(closing_call(id))
    expect awards_in(ann, id) == sample_awards
  })
}

// ## Through the page

test "the board sees both numbers, and why it can't close the round, until it can" with test_tabs {
  play(() => {
    Sample { id, admin, ann, .. } = Sample()
    (office, tab) = (admin.open_tab("/rounds/{id}"), ann.open_tab("/rounds/{id}"))
    (ed, _) = invited("ed")
    expect becomes_true(5s, () => office.is_disabled("Close now"))
    expect office.is_visible(
      "This round has 5 proposals for 6 members, so it can't be closed yet. That takes at least 5 proposals, and as many as there are members, counting unused invitations."
    )
    expect not tab.screen().contains("6 members")

    propose(ed, id, all_for(0))
    expect becomes_true(5s, () => not office.is_disabled("Close now"))
    expect not office.screen().contains("can't be closed")
  })
}

test "four proposals from four members aren't enough to close a round" with test_tabs {
  play(() => {
    Sample { id, admin, cy, cy_id, .. } = Sample()
    withdraw_from(cy, id)
    admin.send(disabling(admin, cy_id))
    expect admin.send(closing_call(id)) fails e and e.message.contains("4 proposals for 4 members")
    expect admin.open_tab("/rounds/{id}").is_disabled("Close now")
  })
}

test "a round with too few proposals says why it has no result" with test_tabs {
  play(() => {
    admin = signed_in("admin")
    id = open_round(admin)
    office = admin.open_tab("/rounds/{id}")
    expect office.is_visible("A result takes at least 5")
    expect office.is_disabled("Close now")
    expect office.has_text(css(".alert"), "This round has 0 proposals for 1 member, so")
    office.close()

    wait(58h)
    later = admin.open_tab("/rounds/{id}")
    expect later.has_text(
      css("main"),
      "Time ran out with fewer than 5 proposals, so there's no result.",
    )
    expect later.is_visible("Change closing time") and not later.is_visible("Send my proposal")
  })
}
