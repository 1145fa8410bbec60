// Rounds that several files' scenes start from. The plans are in plan.tests.
import server/scenarios { TestClient }
import ../share/money { Amount, Grant }
import ../share/poll { Division }
import ./account { signed_in }
import ./people { invited }
import ./plan { Plan }
import ./proposals { propose, propose_each }
import ./schedule { closing_call, open_round }

// An open round in which all five members have proposed. The phantoms stop at $0, $30, $210, $390,
// $570 and $750, where the medians are $390, $300 and $210. The averages are $366.67, $233.33 and
// $300.
pub data Sample { id: Text, admin: TestClient, ann: TestClient, cy: TestClient, cy_id: Text }

pub fn Sample.new() -> Sample {
  (admin, (ann, _), (bo, _), (cy, cy_id)) =
    (signed_in("admin"), invited("ann"), invited("bo"), invited("cy"))
  id = open_round(admin)
  propose(ann, id, [600, 300, 0])
  propose(bo, id, [500, 400, 0])
  propose(cy, id, [0, 0, 900])
  propose(invited("di").0, id, [500, 300, 100])
  propose(admin, id, [233.33, 166.67, 500])
  Sample { id, admin, ann, cy, cy_id }
}

pub const sample_awards: Division = [390_00, 300_00, 210_00]

// Has five or six members send these proposals, closes the round, and returns its id.
pub fn closed_with(admin: TestClient, plan: Plan, proposals: List<List<Amount>>) -> Text {
  others = ["ann", "bo", "cy", "di", "ed"][..proposals.size - 1]
  members = [copy admin] + others.map(name => invited(name).0)
  id = open_round(admin, plan: plan)
  propose_each(members, id, proposals)
  admin.send(closing_call(id))
  id
}

// ## $1,000 for four causes

pub const no_limits: List<Grant?> = [none, none, none, none]

pub const one_backs_d: List<List<Amount>> = [
  [500, 300, 200, 0],
  [500, 300, 200, 0],
  [500, 500, 0, 0],
  [400, 300, 0, 300],
  [400, 600, 0, 0],
]

pub const split_over_c_and_d: List<List<Amount>> = [
  [400, 300, 300, 0],
  [400, 300, 300, 0],
  [400, 300, 300, 0],
  [400, 300, 0, 300],
  [400, 300, 0, 300],
]
