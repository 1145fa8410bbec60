import calls { ExportCall, Seen }
import tasks
import server/scenarios { TestClient, becomes_true, kill, start, wait }
import ../share/poll { Division }
import ./account { joined, signed_in }
import ./main { play }
import ./people { invited }
import ./proposals { propose, proposing }
import ./rounds
import ./schedule { march, open_round, stage_of }

with scenarios

// An open round in which three members have proposed. The phantoms stop at $0, $150, $450 and
// $750, where the medians are $450, $300 and $150. The averages are $366.67, $233.33 and $300.
pub data Sample { id: Text, admin: TestClient, ann: TestClient, cy: TestClient, cy_id: Text }

pub fn Sample.new() -> Sample {
  (admin, (ann, _), (bo, _), (cy, cy_id)) =
    (signed_in("admin"), invited("ann"), invited("bo"), invited("cy"))
  id = open_round(admin)
  propose(ann, id, [600, 300, 0])
  propose(bo, id, [500, 400, 0])
  propose(cy, id, [0, 0, 900])
  Sample { id, admin, ann, cy, cy_id }
}

const sample_awards: Division = [450_00, 300_00, 150_00]

pub fn closing_call(id: Str) -> ExportCall<()> {
  Server.schedule.close(id, Seen.of(:open(march(2))))
}

fn awards_in(member: TestClient, id: Str) -> Division? {
  if stage_of(member, id) is :closed(outcome) { outcome.awards } else { none }
}

test "the board closes a round early, and its result never changes" {
  play(() => {
    Sample { id, admin, ann, .. } = Sample()
    expect ann.send(closing_call(id)) fails e and e.kind is :forbidden
    admin.send(closing_call(id))
    closed = stage_of(ann, id)
    expect closed is :closed(outcome)
      and outcome.awards == sample_awards
      and outcome.averages == [366_67, 233_33, 300_00]

    expect propose(ann, id, [900, 0, 0]) fails e and e.message.contains("isn't taking proposals")
    seen = Seen.of(closed)
    for call in [
      Server.schedule.close(id, seen),
      Server.schedule.cancel(id, seen),
      Server.schedule.reschedule(id, seen, march(9)),
    ] {
      expect admin.send(call) fails e and e.message == "This round has already ended."
    }

    wait(48h)
    expect stage_of(ann, id) == closed
    expect joined("mal").send(Server.rounds.one(id)) fails e and e.kind is :not_found
  })
}

test "only the latest proposals in this round count, and if they agree that is the result" {
  play(() => {
    Sample { id, admin, ann, cy, .. } = Sample()
    propose(ann, open_round(admin), [0, 0, 900])
    for member in [ann, cy] { propose(member, id, [500, 400, 0]) }
    admin.send(closing_call(id))
    expect stage_of(admin, id) is :closed(outcome)
      and outcome.awards == [500_00, 400_00, 0]
      and outcome.averages == outcome.awards
  })
}

test "the board can't drop a proposal by disabling its member" {
  play(() => {
    Sample { id, admin, cy_id, .. } = Sample()
    admin.send(Server.people.set_disabled(cy_id, true))
    admin.send(closing_call(id))
    expect awards_in(admin, id) == sample_awards
  })
}

test "a round closes by itself, even if the server was down at the time" {
  play(() => {
    Sample { id, ann, .. } = Sample()
    wait(32h)
    expect awards_in(ann, id) is none
    is_down = each(false, true)
    if is_down { kill() }
    wait(2h)
    if is_down { start([]) }
    expect becomes_true(1m, () => awards_in(ann, id) == sample_awards)
  })
}

test "a round with two proposals isn't counted, and waits for the board to give it more time" {
  play(() => {
    Sample { id, admin, cy, .. } = Sample()
    cy.send(Server.proposals.withdraw(id, Seen.of(cy.send(Server.proposals.mine(id)) else never)))
    expect admin.send(closing_call(id)) fails e and e.message.contains("at least 3 proposals")
    wait(34h)
    expect stage_of(admin, id) is :stalled

    admin.send(Server.schedule.reschedule(id, Seen.of(:stalled), march(3)))
    propose(cy, id, [0, 0, 900])
    wait(24h)
    expect awards_in(admin, id) == sample_awards
  })
}

test "a proposal that races with the closing is counted exactly if it was accepted" {
  play(() => {
    Sample { id, admin, cy, .. } = Sample()
    change = proposing(cy, id, [600, 300, 0])
    replies = simulate(only: [], () => {
      tasks.map_index(2, i => if i == 0 {
        cy.post_call(change)
      } else {
        admin.post_call(closing_call(id))
      })
    })

    expected: Division = if replies[0].status() == 200 {
      [600_00, 300_00, 0]
    } else {
      sample_awards
    }

    expect awards_in(admin, id) == expected
  })
}
