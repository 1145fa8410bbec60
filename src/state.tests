// These tests break each rule in `State.rules` on purpose. The mutations never do, so nothing else
// would notice if a rule were weakened or removed.
import ../share/poll { Division }
import ./plan { Plan, in_whole_amounts, spring_plan, with_food_bank_twice }
import ./round { Outcome, Stage }

const now = Moment.epoch() + 24h

fn round_at(stage: Stage) -> Round { Round { plan: spring_plan(), stage } }

fn proposal(owner: Str, division: Division = [900_00, 0, 0]) -> Private<Proposal> {
  Private(owner, Proposal { division, sent_at: now })
}

fn save(edit db: State, key: (Text, Text), stored: Private<Proposal>) {
  db.proposals.put(key, stored)
  db.times_sent.put(key, (db.times_sent.get(key) else 0) + 1)
}

fn closed(awards: Division = [0, 900_00, 0], averages: Division = [0, 900_00, 0]) -> Round {
  round_at(:closed(Outcome { closed_at: now, awards, averages, medians: [0, 900_00, 0] }))
}

// Each round's id says what stage it's at. Four members have proposed in three, and a fifth in
// the open one.
fn sample_state() -> State {
  var sample = State {}
  sample.rounds.insert("draft", round_at(:draft))
  sample.rounds.insert("open", round_at(:open(now + 1h)))
  sample.rounds.insert("canceled", round_at(:canceled))
  sample.rounds.insert("due", round_at(:open(now)))
  sample.rounds.insert("closed", closed())

  var limited = round_at(:open(now + 1h))
  limited.plan.causes[0].limit = 200
  limited.plan.smallest_grant = 100
  sample.rounds.insert("limited", limited)

  whole = Round { plan: in_whole_amounts(spring_plan()), stage: :open(now + 1h) }
  sample.rounds.insert("whole", whole)

  sample.proposals.insert(("open", "cy"), proposal("cy", [0, 900_00, 0]))
  for id in ["open", "canceled", "due"] {
    for name in ["ann", "bo", "di", "ed"] {
      sample.proposals.insert((id, name), proposal(name, [0, 900_00, 0]))
      sample.times_sent.insert((id, name), 1)
    }
  }

  sample
}

// Returns the first rule that Ann, who has this role, would break by this edit to the sample.
fn broken_rule(role: Role, member_count: Int = 0, make_edit: fn(edit State)) -> Text? {
  before = sample_state()
  var after = copy before, tx = saved_state.fake_tx("ann", now, role.rank())
  for number in 0..member_count {
    added = members.add_account(edit tx, "m{number}@example.com", members.no_password(), database)
    members.set_role(edit tx, added.id, Role.member.rank(), members.allowed_by_app(), database)
  }

  make_edit(edit after)
  saved_state.run_rules(before, after, edit tx)
  tx.broken_rule.map(rule => "{rule.text()}")
}

fn is_allowed(role: Role, make_edit: fn(edit State)) -> Bool {
  broken_rule(role, make_edit) is none
}

test "only the board can set someone else's name" {
  expect is_allowed(:member, db => db.names.put("ann", "Ann"))
  expect not is_allowed(:member, db => db.names.put("bo", "Bo"))
  expect is_allowed(:board, db => db.names.put("bo", "Bo"))
}

test "an invitation belongs to the board member who sent it" {
  expect is_allowed(:board, db => db.invited_by.put("new", "ann"))
  expect not is_allowed(:member, db => db.invited_by.put("new", "ann"))
  expect not is_allowed(:admin, db => db.invited_by.put("new", "bo"))
}

test "only the board or its closing time changes a round" {
  id = each("new", "draft", "open")
  expect is_allowed(:board, db => db.rounds.put(id, round_at(:open(now + 48h))))
  expect not is_allowed(:member, db => db.rounds.put(id, round_at(:open(now + 48h))))
  expect not is_allowed(:member, db => db.rounds.remove("draft"))
  expect is_allowed(:applicant, db => db.rounds.put("due", round_at(:stalled)))
  expect not is_allowed(:applicant, db => db.rounds.put("open", round_at(:stalled)))
  expect not is_allowed(:applicant, db => db.rounds.put("due", round_at(:canceled)))
}

test "an opened round keeps its fund and causes" {
  richer = Round { plan: Plan { ..spring_plan(), fund: 901 }, stage: :open(now + 48h) }
  expect is_allowed(:admin, db => db.rounds.put("draft", richer))
  expect not is_allowed(:admin, db => db.rounds.put("open", richer))
  expect not is_allowed(:admin, db => db.rounds.put("open", round_at(:draft)))
  expect not is_allowed(:admin, db => db.rounds.remove("open"))

  var limited = round_at(:open(now + 48h)), with_smallest = round_at(:open(now + 48h))
  limited.plan.causes[0].limit = 100
  with_smallest.plan.smallest_grant = 100
  whole = Round { plan: in_whole_amounts(spring_plan()), stage: :open(now + 48h) }
  for changed in [limited, with_smallest, whole] {
    expect is_allowed(:admin, db => db.rounds.put("draft", changed))
    expect not is_allowed(:admin, db => db.rounds.put("open", changed))
  }
}

test "a round opens only if its causes differ and its terms can be met" {
  plan = each(
    Plan { ..spring_plan(), smallest_grant: 900.01 },
    Plan { ..spring_plan(), smallest_grant: 100.01, whole_amounts: true },
    with_food_bank_twice(),
  )
  expect is_allowed(:board, db => db.rounds.put("draft", Round { plan }))
  stage = each(Stage.open(now + 48h), :stalled)
  expect broken_rule(:board, db => db.rounds.put("draft", Round { plan, stage }))
    == "a round opens only if its causes differ and its terms can be met"
}

test "a round that has ended never changes" {
  expect not is_allowed(:admin, db => db.rounds.put("canceled", round_at(:open(now + 48h))))
  expect not is_allowed(:admin, db => db.rounds.put("closed", round_at(:canceled)))
}

test "a proposal is a member's, and only they change it" {
  expect is_allowed(:member, db => save(edit db, ("open", "ann"), proposal("ann")))
  expect is_allowed(:member, db => db.proposals.remove(("open", "ann")))
  expect not is_allowed(:applicant, db => save(edit db, ("open", "ann"), proposal("ann")))
  expect not is_allowed(:admin, db => db.proposals.remove(("open", "bo")))
  for (key, owner) in [("bo", "bo"), ("ann", "bo"), ("ann again", "ann")] {
    expect broken_rule(:admin, db => save(edit db, ("open", key), proposal(owner)))
      == "a proposal is a member's, and only they change it"
  }
}

test "each proposal that's sent adds one to its member's count" {
  expect not is_allowed(:member, db => db.proposals.put(("open", "ann"), proposal("ann")))
  expect not is_allowed(:member, db => db.times_sent.put(("open", "ann"), 0))
  expect not is_allowed(:member, db => db.times_sent.remove(("open", "ann")))
  expect not is_allowed(:admin, db => db.times_sent.put(("open", "bo"), 2))
}

test "proposals change only while their round is open" {
  for id in ["draft", "canceled", "due", "missing"] {
    expect not is_allowed(:admin, db => save(edit db, (id, "ann"), proposal("ann")))
  }

  expect not is_allowed(:admin, db => db.proposals.remove(("due", "ann")))
}

test "a proposal divides the whole fund" {
  mistakes: List<Division> = [[899_99, 0, 0], [900_00, 0, 1], [900_00, 0]]
  for division in mistakes {
    expect not is_allowed(:member, db => save(edit db, ("open", "ann"), proposal("ann", division)))
  }
}

test "each amount is nothing, or from the smallest grant up to its cause's limit" {
  allowed: List<Division> = [[200_00, 600_00, 100_00], [0, 900_00, 0]]
  mistakes: List<Division> = [[200_01, 599_99, 100_00], [200_00, 600_01, 99_99]]
  for division in allowed + mistakes {
    expect is_allowed(:member, db => save(edit db, ("limited", "ann"), proposal("ann", division)))
      == allowed.has(division)
  }
}

test "a round with whole amounts takes no proposal with cents" {
  with_cents = proposal("ann", [800_00, 99_99, 1])
  expect is_allowed(:member, db => save(edit db, ("whole", "ann"), proposal("ann")))
  expect is_allowed(:member, db => save(edit db, ("open", "ann"), with_cents))
  expect broken_rule(:member, db => save(edit db, ("whole", "ann"), with_cents))
    == "a round with whole amounts takes no proposal with cents"
}

test "a result totals the fund, and is the count of at least five proposals" {
  expect is_allowed(:board, db => db.rounds.put("open", closed()))
  expect broken_rule(:board, db => db.rounds.put("due", closed()))
    == "a result comes from at least five proposals"
  for short in [closed(awards: [0, 899_99, 0]), closed(averages: [0, 899_99, 0])] {
    expect broken_rule(:board, db => db.rounds.put("open", short))
      == "the awards and the averages each total the fund"
  }

  for wrong in [closed(awards: [1, 899_99, 0]), closed(averages: [1, 899_99, 0])] {
    expect broken_rule(:board, db => db.rounds.put("open", wrong))
      == "a result is the count of its round's proposals"
  }
}

test "no award is above its cause's limit" {
  before = sample_state()
  for cents in [200_00, 200_01] {
    var after = copy before
    stage = closed(awards: [cents, 900_00 - cents, 0]).stage
    _ = after.rounds.update("limited", round => { round.stage = stage })
    expect rules.awards_are_within_limits(before, after) == (cents == 200_00)
  }
}

test "a first or earlier closing time is at least 48 hours away" {
  expect is_allowed(:board, db => db.rounds.put("open", round_at(:open(now + 61m))))
  for (id, time) in [("open", 59m), ("draft", 48h - 1ms), ("due", 48h - 1ms)] {
    expect broken_rule(:board, db => db.rounds.put(id, round_at(:open(now + time))))
      == "a first or earlier closing time is at least 48 hours away"
  }
}

test "a round closes early only with as many proposals as members" {
  expect broken_rule(:board, member_count: 5, db => db.rounds.put("open", closed())) is none
  expect broken_rule(:board, member_count: 6, db => db.rounds.put("open", closed()))
    == "a round closes early only with as many proposals as members"
}
