import calls { ExportCall }
import tasks
import server/scenarios { TestClient, anonymous, kill, start, wait }
import ../share/money { Amount }
import ./account { joined, signed_in }
import ./drafts
import ./main { play }
import ./people { invited }
import ./plan { spring_plan }
import ./rounds
import ./schedule { open_round, stage_of }

with scenarios

// The call that a member's form would make now.
pub fn proposing(member: TestClient, id: Str, amounts: List<Amount>) -> ExportCall<Entries> {
  shown = entries.of(sent_by(member, id), 3)
  Server.proposals.send(id, Edit.of(shown, amounts.map(amount => some(amount))))
}

pub fn propose(member: TestClient, id: Str, amounts: List<Amount>) {
  _ = member.send(proposing(member, id, amounts))
}

fn sent_by(member: TestClient, id: Str) -> poll.Division? {
  member.send(Server.proposals.mine(id))?.division
}

fn count_for(member: TestClient, id: Str) -> Int {
  member.send(Server.rounds.one(id)).proposal_count
}

test "each member has one proposal in each round, which is their latest, even after a restart" {
  play(() => {
    (admin, (ann, _), (bo, _)) = (signed_in("admin"), invited("ann"), invited("bo"))
    (id, other) = (open_round(admin), open_round(admin))
    propose(ann, id, [900, 0, 0])
    propose(bo, id, [0, 0, 900])
    propose(ann, id, [0.01, 899.99, 0])
    propose(ann, other, [300, 300, 300])
    kill()
    start([])
    expect sent_by(ann, id) == [1, 899_99, 0] and sent_by(bo, id) == [0, 0, 900_00]
    expect sent_by(admin, id) is none
    expect count_for(bo, id) == 2 and count_for(bo, other) == 1
  })
}

test "a proposal that doesn't divide the whole fund is refused, and the one before stands" {
  play(() => {
    (id, (ann, _)) = (open_round(signed_in("admin")), invited("ann"))
    propose(ann, id, [900, 0, 0])
    mistakes: List<List<Amount>> = [[899.99, 0, 0], [900, 0.01, 0], [450, 450], [0, 0, 0, 900], []]
    for amounts in mistakes {
      expect propose(ann, id, amounts) fails e and e.message.contains("add up to the whole fund")
    }

    expect sent_by(ann, id) == [900_00, 0, 0]
  })
}

test "a request that was held up can't replace or withdraw a later proposal" {
  play(() => {
    (id, (ann, _)) = (open_round(signed_in("admin")), invited("ann"))
    propose(ann, id, [900, 0, 0])
    late_change = proposing(ann, id, [0, 900, 0])
    late_withdrawal =
      Server.proposals.withdraw(id, Seen.of(ann.send(Server.proposals.mine(id)) else never))
    propose(ann, id, [0, 0, 900])
    expect ann.send(late_change) fails e and e.code == "changed_elsewhere"
    expect ann.send(late_withdrawal) fails e and e.code == "changed_elsewhere"
    expect sent_by(ann, id) == [0, 0, 900_00]
  })
}

test "a visitor or an applicant can't propose" {
  play(() => {
    admin = signed_in("admin")
    id = open_round(admin)
    call = proposing(admin, id, [900, 0, 0])
    expect anonymous().send(call) fails e and e.kind is :signed_out
    expect joined("mal").send(call) fails e and e.kind is :not_found
    expect count_for(admin, id) == 0
  })
}

test "a draft, a canceled round and one that's past its time take no proposals" {
  play(() => {
    admin = signed_in("admin")
    (draft, canceled, past) =
      (admin.send(Server.drafts.add(spring_plan())), open_round(admin), open_round(admin))
    admin.send(Server.schedule.cancel(canceled, Seen.of(stage_of(admin, canceled))))
    propose(admin, past, [0, 900, 0])
    wait(34h)

    why = "This round isn't taking proposals now."
    for id in [draft, canceled, copy past] {
      expect propose(admin, id, [900, 0, 0]) fails e and e.message == why
    }

    sent = admin.send(Server.proposals.mine(past)) else never
    expect admin.send(Server.proposals.withdraw(past, Seen.of(sent))) fails e and e.message == why
  })
}

test "members who propose at the same moment each keep their own" {
  play(() => {
    id = open_round(signed_in("admin"))
    members = ["ann", "bo", "cy"].map(name => invited(name).0)
    wishes: List<List<Amount>> = [[900, 0, 0], [0, 900, 0], [0, 0, 900]]
    simulate(only: [], () => {
      _ = tasks.map_index(3, i => members[i].send(proposing(members[i], id, wishes[i])))
    })

    for i, member in members { expect (sent_by(member, id) else never)[i] == 900_00 }
  })
}

test "a proposal is saved once, even if the server crashes or its disk fails" {
  play(() => {
    admin = signed_in("admin")
    id = open_round(admin)
    (same_call, call) =
      (admin.with_header("idempotency-key", "first"), proposing(admin, id, [900, 0, 0]))
    _ = simulate(() => same_call.post_call(call))
    _ = same_call.send(call)
    expect sent_by(admin, id) == [900_00, 0, 0] and count_for(admin, id) == 1
  })
}
