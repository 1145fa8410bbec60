// These tests break each rule in `State.rules` on purpose. The mutations never do, so nothing else
// would notice if a rule were weakened or removed.
import ./plan { Plan, spring_plan }
import ./round { Stage }

const now = Moment.epoch() + 24h

fn round_at(stage: Stage) -> Round { Round { plan: spring_plan(), stage } }

// Each round's id says what stage it's at.
fn sample_state() -> State {
  var sample = State {}
  sample.rounds.insert("draft", round_at(:draft))
  sample.rounds.insert("open", round_at(:open(now + 1h)))
  sample.rounds.insert("canceled", round_at(:canceled))
  sample
}

// Returns whether the rules let Ann, who has this role, make this edit to the sample.
fn is_allowed(role: Role, make_edit: fn(edit State)) -> Bool {
  before = sample_state()
  var after = copy before, tx = saved_state.fake_tx("ann", now, role.rank())
  make_edit(edit after)
  saved_state.run_rules(before, after, edit tx)
  tx.broken_rule is none
}

test "only the board can set someone else's name" {
  expect is_allowed(:member, db => db.names.put("ann", "Ann"))
  expect not is_allowed(:member, db => db.names.put("bo", "Bo"))
  expect is_allowed(:board, db => db.names.put("bo", "Bo"))
}

test "only the board changes a round" {
  id = each("new", "draft", "open")
  expect is_allowed(:board, db => db.rounds.put(id, round_at(:open(now + 2h))))
  expect not is_allowed(:member, db => db.rounds.put(id, round_at(:open(now + 2h))))
  expect not is_allowed(:member, db => db.rounds.remove("draft"))
}

test "an opened round keeps its fund and causes" {
  richer = Round { plan: Plan { ..spring_plan(), fund: 901 }, stage: :open(now + 1h) }
  expect is_allowed(:admin, db => db.rounds.put("draft", richer))
  expect not is_allowed(:admin, db => db.rounds.put("open", richer))
  expect not is_allowed(:admin, db => db.rounds.put("open", round_at(:draft)))
  expect not is_allowed(:admin, db => db.rounds.remove("open"))
}

test "a round that has ended never changes" {
  expect not is_allowed(:admin, db => db.rounds.put("canceled", round_at(:open(now + 1h))))
}
