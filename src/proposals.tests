import calls { ExportCall }
import tasks
import server/scenarios { TestClient, anonymous, kill, start, wait }
import ../share/money { Amount }
import ./account { joined, signed_in }
import ./drafts
import ./main { play }
import ./people { invited }
import ./plan { plan_with, spring_plan }
import ./rounds
import ./schedule { cancel_round, march, open_round }

with scenarios

// The call that a member's form would make now.
pub fn proposing(member: TestClient, id: Str, amounts: List<Amount>) -> ExportCall<Entries> {
  shown = entries.of(sent_by(member, id), member.send(Server.rounds.one(id)).plan.causes.size)
  count = Seen.of(member.send(Server.proposals.times_sent(id)))
  Server.proposals.send(id, count, Edit.of(shown, amounts.map(amount => some(amount))))
}

pub fn propose(member: TestClient, id: Str, amounts: List<Amount>) {
  _ = member.send(proposing(member, id, amounts))
}

// Has each member send the proposal at their position.
pub fn propose_each(members: [TestClient], id: Str, proposals: List<List<Amount>>) {
  for at, member in members { propose(member, id, proposals[at]) }
}

// The whole of `spring_plan`'s fund for one cause.
pub fn all_for(cause: Int) -> List<Amount> {
  List.filled_by(3, at => if at == cause { 900 } else { 0 })
}

pub fn withdraw_from(member: TestClient, id: Str) { member.send(withdrawing(member, id)) }

// If they have no proposal, this is as if they had already withdrawn it on another screen.
pub fn withdrawing(member: TestClient, id: Str) -> ExportCall<()> {
  seen = member.send(Server.proposals.mine(id)) else OwnProposal { division: [], sent_at: march(1) }
  Server.proposals.withdraw(id, Seen.of(seen))
}

pub fn sent_by(member: TestClient, id: Str) -> poll.Division? {
  member.send(Server.proposals.mine(id))?.division
}

pub fn count_for(member: TestClient, id: Str) -> Int {
  member.send(Server.rounds.one(id)).proposal_count
}

test "each member has one proposal in each round, which is their latest, even after a restart" {
  play(() => {
    (admin, (ann, _), (bo, _)) = (signed_in("admin"), invited("ann"), invited("bo"))
    (id, other) = (open_round(admin), open_round(admin))
    propose(ann, id, [900, 0, 0])
    propose(bo, id, [0, 0, 900])
    propose(ann, id, [0.01, 899.99, 0])
    propose(ann, other, [300, 300, 300])
    kill()
    start([])
    expect sent_by(ann, id) == [1, 899_99, 0] and sent_by(bo, id) == [0, 0, 900_00]
    expect sent_by(admin, id) is none and not admin.send(Server.rounds.one(id)).has_proposed
    expect count_for(bo, id) == 2 and count_for(bo, other) == 1
  })
}

test "a proposal that doesn't divide the whole fund is refused, and the one before stands" {
  play(() => {
    (id, (ann, _)) = (open_round(signed_in("admin")), invited("ann"))
    propose(ann, id, [900, 0, 0])
    mistakes: List<List<Amount>> = [[899.99, 0, 0], [900, 0.01, 0], [450, 450], [0, 0, 0, 900], []]
    for amounts in mistakes {
      expect propose(ann, id, amounts) fails e and e.message.contains("add up to the whole fund")
    }

    expect sent_by(ann, id) == [900_00, 0, 0]
  })
}

test "an amount over its limit or under the smallest grant is refused, and the one before stands" {
  play(() => {
    admin = signed_in("admin")
    id = open_round(admin, plan: plan_with([200, none, none], 100))
    propose(admin, id, [0, 1000, 0])
    propose(admin, id, [200, 700, 100])
    expect propose(admin, id, [200.01, 699.99, 100]) fails e
      and e.message == "Your amount for A is over its limit of 200.00 USD."
    expect propose(admin, id, [200, 700.01, 99.99]) fails e
      and e.message == "Your amount for C is under the smallest grant of 100.00 USD."
    expect sent_by(admin, id) == [200_00, 700_00, 100_00]
  })
}

test "a request that was held up can't replace or withdraw a later proposal" {
  play(() => {
    (id, (ann, _)) = (open_round(signed_in("admin")), invited("ann"))
    propose(ann, id, [900, 0, 0])
    late_change = proposing(ann, id, [0, 900, 0])
    late_withdrawal = withdrawing(ann, id)
    propose(ann, id, [0, 0, 900])
    expect ann.send(late_change) fails e and e.code == "changed_elsewhere"
    expect ann.send(late_withdrawal) fails e and e.code == "changed_elsewhere"
    expect sent_by(ann, id) == [0, 0, 900_00]
  })
}

// There are few choices, so that a member often comes back to where they were.
table Choice | division: Division? {
  food_bank  | [900_00, 0, 0]
  library    | [0, 900_00, 0]
  withdrawal | none
}

type Choices = List<Choice> where it.size <= 8

test "a member's last choice stands, whichever of their earlier requests arrive after it" (
  choices: Choices,
) {
  play(() => {
    ann = signed_in("admin")
    id = open_round(ann)
    var held = List<(ExportCall<Entries>, ExportCall<()>)>()
    for choice in choices {
      // No screen offers to withdraw when there's no proposal.
      if choice is :withdrawal and sent_by(ann, id) is none { continue }

      held.push((proposing(ann, id, [0, 0, 900]), withdrawing(ann, id)))
      wait(1s)
      match choice {
        :food_bank => propose(ann, id, [900, 0, 0])
        :library => propose(ann, id, [0, 900, 0])
        :withdrawal => withdraw_from(ann, id)
      }

      for (late_proposal, late_withdrawal) in held {
        _ = (ann.post_call(late_withdrawal), ann.post_call(late_proposal))
        expect sent_by(ann, id) == choice.division
      }
    }
  })
}

test "a visitor or an applicant can't propose" {
  play(() => {
    admin = signed_in("admin")
    id = open_round(admin)
    call = proposing(admin, id, [900, 0, 0])
    expect anonymous().send(call) fails e and e.kind is :signed_out
    expect joined("mal").send(call) fails e and e.kind is :not_found
    expect count_for(admin, id) == 0
  })
}

test "a draft, a canceled round and one that's past its time take no proposals" {
  play(() => {
    admin = signed_in("admin")
    (draft, canceled, past) =
      (admin.send(Server.drafts.add(spring_plan())), open_round(admin), open_round(admin))
    cancel_round(admin, canceled)
    propose(admin, past, [0, 900, 0])
    wait(58h)

    why = "This round isn't taking proposals now."
    for id in [draft, canceled, copy past] {
      expect propose(admin, id, [900, 0, 0]) fails e and e.message == why
    }

    sent = admin.send(Server.proposals.mine(past)) else never
    expect admin.send(Server.proposals.withdraw(past, Seen.of(sent))) fails e and e.message == why
  })
}

test "members who propose at the same moment each keep their own" {
  play(() => {
    id = open_round(signed_in("admin"))
    members = ["ann", "bo", "cy"].map(name => invited(name).0)
    wishes: List<List<Amount>> = [[900, 0, 0], [0, 900, 0], [0, 0, 900]]
    simulate(only: [], () => {
      _ = tasks.map_index(3, i => members[i].send(proposing(members[i], id, wishes[i])))
    })

    for i, member in members { expect (sent_by(member, id) else never)[i] == 900_00 }
  })
}

test "of two proposals that a member sends at once, one is refused and the other stands" {
  play(() => {
    admin = signed_in("admin")
    id = open_round(admin)
    both = [0, 1].map(cause => proposing(admin, id, all_for(cause)))
    accepted =
      simulate(only: [], () => tasks.map(both, call => admin.post_call(call).status() == 200))
    saved = sent_by(admin, id) else never
    expect accepted == saved[..2].map(cents => cents == 900_00) and count_for(admin, id) == 1
  })
}

test "a proposal is saved once, even if the server crashes or its disk fails" {
  play(() => {
    admin = signed_in("admin")
    id = open_round(admin)
    (same_call, call) =
      (admin.with_header("idempotency-key", "first"), proposing(admin, id, [900, 0, 0]))
    _ = simulate(() => same_call.post_call(call))
    _ = same_call.send(call)
    expect sent_by(admin, id) == [900_00, 0, 0] and count_for(admin, id) == 1
  })
}
