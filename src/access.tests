import calls { Seen }
import server/access_test { Customer }
import server/scenarios { anonymous }
import server/two_worlds
import ./account { joined, signed_in }
import ./closing { Sample, closing_call }
import ./main { play }
import ./people { invited }
import ./proposals { propose, proposing }
import ./schedule { march, open_round, stage_of }

// This fails if a user can see or change what's another's, or use what's only for the board. It
// finds each export by itself, so whatever is meant to be shared is listed here.
test "each route keeps users apart" with scenarios {
  set_time_limit(5m)
  access_test.run(play, set_up_users, [
    :shared("/_calls/account/join"),
    :shared("/_calls/reset/*"),
    :shared("/_calls/rounds/*"),
    :shared_input("/_calls/proposals/*", "id"),
  ])
}

// The test above lets a `:shared` route send anything. Those below play a scene twice, changing
// only a secret, and fail if any route then sends an outsider something different.
test "only the board can tell what a member's email address is" with scenarios {
  set_time_limit(5m)
  two_worlds.run(play, worlds => {
    (admin, (bo, _)) = (signed_in("admin"), invited("bo"))
    _ = worlds.secretly_either(
      owner: admin,
      outsiders: [bo, anonymous()],
      () => admin.post_call(Server.people.invite("Ann", "ann@example.com", :member)),
      () => admin.post_call(Server.people.invite("Ann", "amy@example.com", :member)),
    )
  })
}

test "nobody else can tell what a member has proposed, not even an admin" with scenarios {
  set_time_limit(5m)
  is_canceled = each(false, true)
  two_worlds.run(play, worlds => {
    (admin, (ann, _), (bo, _)) = (signed_in("admin"), invited("ann"), invited("bo"))
    id = open_round(admin)
    (one, another) = (proposing(ann, id, [900, 0, 0]), proposing(ann, id, [0.01, 450, 449.99]))
    _ = worlds.secretly_either(
      owner: ann,
      outsiders: [copy admin, copy bo, anonymous()],
      () => ann.post_call(one),
      () => ann.post_call(another),
    )

    // With Bo's there are two proposals, so a result would give Ann's away.
    propose(bo, id, [900, 0, 0])
    _ = admin.post_call(closing_call(id))
    bo.send(Server.proposals.withdraw(id, Seen.of(bo.send(Server.proposals.mine(id)) else never)))
    admin.send(Server.schedule.reschedule(id, Seen.of(stage_of(admin, id)), march(3)))
    if is_canceled {
      admin.send(Server.schedule.cancel(id, Seen.of(stage_of(admin, id))))
    }
  })
}

test "a result doesn't tell anyone whose proposal was whose" with scenarios {
  set_time_limit(5m)
  two_worlds.run(play, worlds => {
    Sample { id, admin, ann, cy, .. } = Sample()
    _ = worlds.secretly_either(
      owner: ann,
      outsiders: [copy admin, signed_in("bo")],
      () => {
        propose(ann, id, [900, 0, 0])
        cy.post_call(proposing(cy, id, [0, 900, 0]))
      },
      () => {
        propose(ann, id, [0, 900, 0])
        cy.post_call(proposing(cy, id, [900, 0, 0]))
      },
    )

    admin.send(closing_call(id))
  })
}

// List what a lower role may use after `except`, so that a route that's added later is refused too.
const only_for_admins = """
  /_calls/people/* except /_calls/people/list /_calls/people/invite /_calls/people/withdraw
  /_calls/people/set_disabled /_calls/people/let_in
  """

// This is called for each of two users, on one server. If the test can't make an export work, it
// prints a line to add here, and a release waits for that.
fn set_up_users(name: Str) -> Customer {
  (user, signed_out, admin) = (invited(name).0, joined("old-{name}"), signed_in("admin"))
  expect signed_out.post("/_calls/sign_out", "").status() == 204
  ((clerk, _), (leaver, leaver_id)) =
    (invited("clerk-{name}", :board), invited("left-{name}", :board))
  propose(user, open_round(clerk), [900, 0, 0])
  Customer {
    people: [user],
    staff: [copy admin, copy clerk],  // They may see every user's data.
    staff_only: ["/_calls/people/*", "/_calls/drafts/*", "/_calls/schedule/*"],
    refused: [(signed_out, "/_calls/account/my_name /_calls/rounds/*"), (clerk, only_for_admins)],
    leavers: [(leaver, admin.new_call(Server.people.set_disabled(leaver_id, true)))],
  }
}
