import calls { Edit, Seen }
import server/access_test { Customer }
import server/scenarios { TestClient, anonymous, wait }
import server/two_worlds
import ../share/entries
import ./account { joined, signed_in }
import ./main { play }
import ./people { disabling, giving_role, invited }
import ./plan { plan_with, spring_plan }
import ./proposals { OwnProposal, propose, proposing, withdraw_from }
import ./round { Stage }
import ./samples { Sample }
import ./schedule { cancel_round, closing_call, march, move_closing, open_round }
import ./drafts
import ./rounds

// This fails if a user can see or change what's another's, or use what's only for the board. It
// finds each export by itself, so whatever is meant to be shared is listed here.
test "each route keeps users apart" with scenarios {
  set_time_limit(5m)
  access_test.run(play, set_up_users, [
    :shared("/_calls/account/join"),
    :shared("/_calls/reset/*"),
    :shared("/_calls/rounds/*"),
    :shared_input("/_calls/proposals/*", "id"),
  ])
}

// two_worlds can only make up these writes once it has seen them work, so each scene starts here.
fn past_rounds() -> Sample {
  sample = Sample()
  Sample { id, admin, ann, .. } = sample
  admin.send(closing_call(id))

  other = open_round(admin)
  propose(ann, other, [0, 900, 0])
  withdraw_from(ann, other)
  move_closing(admin, other, march(4))
  cancel_round(admin, other)
  sample
}

// Has each of these give everything to the second cause.
fn propose_as(names: [Str], id: Str) {
  for name in names { propose(signed_in(name), id, [0, 900, 0]) }
}

// Has each outsider send each write about a round, whether or not it can work. They guess that a
// proposal gave everything to the first cause. If they're on the board, they close the round if
// they can, and otherwise move it to March 4, after which their canceling is out of date.
fn try_writes(outsiders: [TestClient], id: Str) {
  (plan, stage) = (spring_plan(), Seen.of(Stage.open(march(3))))
  guess = OwnProposal { division: [900_00, 0, 0], sent_at: march(1) }
  typed = entries.of(guess.division, 3)
  for outsider in outsiders {
    _ = outsider.post_call(Server.proposals.withdraw(id, Seen.of(guess)))
    _ = outsider.post_call(
      Server.proposals.send(id, Seen.of(1), Edit.of(typed, entries.of(none, 3)))
    )
    _ = outsider.post_call(Server.schedule.close(id, stage))
    _ = outsider.post_call(Server.schedule.reschedule(id, stage, march(4)))
    _ = outsider.post_call(Server.schedule.cancel(id, stage))

    added = outsider.send(Server.drafts.add(plan)) catch _ { Text(id) }
    _ = outsider.post_call(Server.drafts.update(added, Edit.of(plan, plan)))
    _ = outsider.post_call(Server.drafts.delete(added, Seen.of(plan)))
    copied = outsider.send(Server.drafts.duplicate(id)) catch _ { Text(id) }
    _ = outsider.post_call(Server.schedule.open(copied, Seen.of(plan), march(9)))
  }
}

// The test above lets a `:shared` route send anything. Those below play a scene twice, changing
// only a secret, and fail if any route then sends an outsider something different.
test "only the board can tell what a member's email address is" with scenarios {
  set_time_limit(5m)
  two_worlds.run(play, worlds => {
    Sample { id, admin, .. } = past_rounds()
    outsiders = [signed_in("bo"), anonymous()]
    _ = worlds.secretly_either(
      owner: admin,
      outsiders,
      () => admin.post_call(Server.people.invite("Vi", "vi@example.com", :member)),
      () => admin.post_call(Server.people.invite("Vi", "vy@example.com", :member)),
    )

    try_writes(outsiders, id)
  })
}

test "nobody else can tell what a member has proposed, not even an admin" with scenarios {
  set_time_limit(5m)
  is_canceled = each(false, true)
  two_worlds.run(play, worlds => {
    Sample { admin, ann, .. } = past_rounds()
    (bo, id) = (signed_in("bo"), open_round(admin))
    (one, another) = (proposing(ann, id, [900, 0, 0]), proposing(ann, id, [0.01, 450, 449.99]))
    _ = worlds.secretly_either(
      owner: ann,
      outsiders: [copy admin, copy bo, anonymous()],
      () => ann.post_call(one),
      () => ann.post_call(another),
    )

    // With Bo's there are two proposals, so a result would give Ann's away.
    propose(bo, id, [900, 0, 0])
    try_writes([anonymous(), copy bo, copy admin], id)
    withdraw_from(bo, id)
    move_closing(admin, id, march(4))
    if is_canceled { cancel_round(admin, id) }
  })
}

// Two previews would show what a member had changed in between.
test "nobody gets a result before closing, even with enough proposals for one" with scenarios {
  set_time_limit(5m)
  is_canceled = each(false, true)
  two_worlds.run(play, except: ["POST /_calls/schedule/close"], worlds => {
    Sample { admin, ann, .. } = past_rounds()
    (bo, id) = (signed_in("bo"), open_round(admin))
    propose_as(["admin", "bo", "cy", "di"], id)
    _ = worlds.secretly_either(
      owner: ann,
      outsiders: [copy admin, bo],
      () => ann.post_call(proposing(ann, id, [900, 0, 0])),
      () => ann.post_call(proposing(ann, id, [0, 0, 900])),
    )

    if is_canceled { cancel_round(admin, id) }
  })
}

type Ending = open | stalled | closed

test "others can tell how many have proposed, but not who" with scenarios {
  set_time_limit(5m)
  ending = each(Ending.open, :stalled, :closed)
  two_worlds.run(play, worlds => {
    Sample { admin, ann, cy, .. } = past_rounds()
    (bo, id) = (signed_in("bo"), open_round(admin))
    if ending is :closed {
      // A leaver's proposal makes up the number, so that the board can close it without Ann or Cy.
      (_, leaver) = invited("ed")
      propose_as(["admin", "bo", "di", "ed"], id)
      admin.send(giving_role(admin, leaver, :board))
      admin.send(disabling(admin, leaver))
    }

    (call, outsiders) = (proposing(ann, id, [900, 0, 0]), [anonymous(), copy bo, admin])
    _ = worlds.secretly_either(
      owner: ann,
      outsiders,
      () => ann.post_call(call),
      () => cy.post_call(call),
    )

    try_writes(outsiders, id)
    if ending is :stalled { wait(96h) }
    shown = bo.send(Server.rounds.one(id))
    expect (ending, shown.stage, shown.proposal_count) is (:open, :open(_), 1)
      | (:stalled, :stalled, 1)
      | (:closed, :closed(_), 5)
  })
}

test "a result doesn't tell anyone whose proposal was whose" with scenarios {
  set_time_limit(5m)
  two_worlds.run(play, worlds => {
    Sample { admin, ann, cy, .. } = past_rounds()
    (bo, id) = (signed_in("bo"), open_round(admin))
    propose(bo, id, [500, 400, 0])
    propose_as(["admin", "di"], id)
    outsiders = [copy admin, bo]
    _ = worlds.secretly_either(
      owner: ann,
      outsiders,
      () => {
        propose(ann, id, [900, 0, 0])
        cy.post_call(proposing(cy, id, [0, 900, 0]))
      },
      () => {
        propose(ann, id, [0, 900, 0])
        cy.post_call(proposing(cy, id, [900, 0, 0]))
      },
    )

    admin.send(closing_call(id))
    try_writes(outsiders, id)
  })
}

// List what a lower role may use after `except`, so that a route that's added later is refused too.
const only_for_admins = """
  /_calls/people/* except /_calls/people/list /_calls/people/invite /_calls/people/withdraw
  /_calls/people/set_disabled /_calls/people/let_in /_calls/people/unused_invitations
  """

// This is called for each of two users, on one server. If the test can't make an export work, it
// prints a line to add here, and a release waits for that.
fn set_up_users(name: Str) -> Customer {
  (user, signed_out, admin) = (invited(name).0, joined("old-{name}"), signed_in("admin"))
  expect signed_out.post("/_calls/sign_out", "").status() == 204
  ((clerk, _), (leaver, leaver_id)) =
    (invited("clerk-{name}", :board), invited("left-{name}", :board))
  propose(user, open_round(clerk), [900, 0, 0])
  propose(user, open_round(clerk, plan: plan_with([200, none, none], 100)), [200, 700, 100])
  Customer {
    people: [user],
    staff: [copy admin, copy clerk],  // They may see every user's data.
    staff_only: ["/_calls/people/*", "/_calls/drafts/*", "/_calls/schedule/*"],
    refused: [(signed_out, "/_calls/account/my_name /_calls/rounds/*"), (clerk, only_for_admins)],
    leavers: [(leaver, admin.new_call(disabling(admin, leaver_id)))],
  }
}
