import calls { Edit, ExportCall }
import sim
import test_tabs { css }
import time
import server/scenarios { TestClient, becomes_true, checkpoint, wait }
import ../share/money { Fund, Grant }
import ../share/poll { Division }
import ./account { signed_in }
import ./drafts { set_fund }
import ./main { play }
import ./people { invited }
import ./plan { Plan, in_whole_amounts, plan_with, spring_plan }
import ./rounds

with scenarios

// A scene starts just after 09:00 on March 1.
pub fn march(day: Int) -> Moment { time.parse("2027-03-{day.zero_pad(2)}T18:00:00Z") else never }

// Opens a plan until March 3, and returns the round's id.
pub fn open_round(board: TestClient, plan: Plan = spring_plan()) -> Text {
  id = board.send(Server.drafts.add(plan))
  board.send(Server.schedule.open(id, Seen.of(plan), march(3)))
  id
}

pub fn stage_of(member: TestClient, id: Str) -> Stage { member.send(Server.rounds.one(id)).stage }

pub fn awards_in(member: TestClient, id: Str) -> Division? {
  if stage_of(member, id) is :closed(outcome) { outcome.awards } else { none }
}

pub fn from_now(time: Duration) -> Moment { Moment.from_ms(checkpoint().at) + time }

pub fn move_closing(board: TestClient, id: Str, closes_at: Moment) {
  board.send(Server.schedule.reschedule(id, Seen.of(stage_of(board, id)), closes_at))
}

// Close now, for a round that still has the time that `open_round` gave it.
pub fn closing_call(id: Str) -> ExportCall<()> {
  Server.schedule.close(id, Seen.of(:open(march(3))))
}

pub fn cancel_round(board: TestClient, id: Str) {
  board.send(Server.schedule.cancel(id, Seen.of(stage_of(board, id))))
}

test "only the board opens, reschedules or cancels a round" {
  play(() => {
    (admin, (ann, _)) = (signed_in("admin"), invited("ann"))
    (draft, id) = (admin.send(Server.drafts.add(spring_plan())), open_round(admin))
    seen = Seen.of(stage_of(ann, id))
    expect ann.send(Server.schedule.open(draft, Seen.of(spring_plan()), march(3))) fails e
      and e.kind is :forbidden
    expect ann.send(Server.schedule.reschedule(id, seen, march(4))) fails e and e.kind is :forbidden
    expect ann.send(Server.schedule.cancel(id, seen)) fails e and e.kind is :forbidden
  })
}

const only_two_causes = "With this smallest grant, a proposal can back only 2 causes, and the limits then leave part of the fund over."

test "a draft whose limits and smallest grant can't be met is saved, but not opened" {
  play(() => {
    admin = signed_in("admin")
    for (plan, why) in [
      (plan_with([400, 500]), "The limits add up to less than the fund."),
      (plan_with([none, 100], 200), "The limit for B is under the smallest grant."),
      (plan_with([none, none], 1000.01), "The smallest grant is more than the fund."),
      (plan_with([400, 400, 400], 350), only_two_causes),
    ] {
      id = admin.send(Server.drafts.add(plan))
      expect admin.send(Server.schedule.open(id, Seen.of(plan), march(3))) fails e
        and e.message == why
      expect admin.send(Server.drafts.plan_of(id)) == plan
    }
  })
}

test "a draft with cents that whole awards couldn't keep to opens only with the box off" {
  play(() => {
    admin = signed_in("admin")
    for (plan, part) in [
      (Plan { ..plan_with([none, none]), fund: 1000.50 }, "the fund"),
      (plan_with([none, none], 200.50), "the smallest grant"),
      (plan_with([400, 600.50]), "the limit for B"),
    ] {
      expect open_round(admin, plan: in_whole_amounts(plan)) fails e
        and e.message == "With Whole amounts, {part} can't have cents."
      expect stage_of(admin, open_round(admin, plan: plan)) is :open(_)
    }

    expect open_round(admin, plan: in_whole_amounts(plan_with([400, 500]))) fails e
      and e.message == "The limits add up to less than the fund."
  })
}

test "a draft with several faults is refused for cents first, in the fund, the grant and a limit" {
  play(() => {
    admin = signed_in("admin")
    faults: List<(Fund, Grant, Grant, Text)> = [
      (1000.50, 100.50, 400.50, "With Whole amounts, the fund can't have cents."),
      (1000, 100.50, 400.50, "With Whole amounts, the smallest grant can't have cents."),
      (1000, 100, 400.50, "With Whole amounts, the limit for A can't have cents."),
      (1000, 100, 400, "The limits add up to less than the fund."),
    ]
    for (fund, smallest_grant, limit, why) in faults {
      plan = Plan { ..plan_with([limit, 500], smallest_grant), fund, whole_amounts: true }
      expect open_round(admin, plan: plan) fails e and e.message == why
    }
  })
}

test "a round that's open can't be edited, deleted or opened again" {
  play(() => {
    admin = signed_in("admin")
    (id, plan, why) = (open_round(admin), spring_plan(), "This round has already been opened.")
    expect admin.send(Server.drafts.update(id, Edit.of(plan, Plan { ..plan, fund: 5 }))) fails e
      and e.message == why
    expect admin.send(Server.drafts.delete(id, Seen.of(plan))) fails e and e.message == why
    expect admin.send(Server.schedule.open(id, Seen.of(plan), march(4))) fails e
      and e.message == why
  })
}

test "nothing is decided from a screen that's out of date" {
  play(() => {
    admin = signed_in("admin")
    draft = admin.send(Server.drafts.add(spring_plan()))
    set_fund(admin, draft, 9000)
    expect admin.send(Server.schedule.open(draft, Seen.of(spring_plan()), march(3))) fails e
      and e.code == "changed_elsewhere"

    id = open_round(admin)
    seen = Seen.of(stage_of(admin, id))
    admin.send(Server.schedule.reschedule(id, seen, march(9)))
    expect admin.send(Server.schedule.reschedule(id, seen, march(4))) fails e
      and e.code == "changed_elsewhere"
    expect admin.send(Server.schedule.cancel(id, seen)) fails e and e.code == "changed_elsewhere"
  })
}

test "a canceled round stays canceled" {
  play(() => {
    admin = signed_in("admin")
    id = open_round(admin)
    cancel_round(admin, id)
    reopening = Server.schedule.reschedule(id, Seen.of(stage_of(admin, id)), march(9))
    expect admin.send(reopening) fails e and e.message == "This round has already ended."
  })
}

test "a round isn't opened with less than 48 hours to go" {
  sim.set_max_delay(0ms)  // so that no time passes between choosing a time and checking it
  play(() => {
    admin = signed_in("admin")
    (id, seen) = (admin.send(Server.drafts.add(spring_plan())), Seen.of(spring_plan()))
    expect admin.send(Server.schedule.open(id, seen, from_now(47h + 59m))) fails e
      and e.message.contains("at least 48 hours")
    expect stage_of(admin, id) is :draft

    closes_at = from_now(48h)
    admin.send(Server.schedule.open(id, seen, closes_at))
    expect stage_of(admin, id) == :open(closes_at)
  })
}

test "a closing time moves earlier only with 48 hours' notice, and later with none" {
  play(() => {
    admin = signed_in("admin")
    id = open_round(admin)
    move_closing(admin, id, from_now(240h))
    expect move_closing(admin, id, from_now(24h)) fails e
      and e.message.contains("at least 48 hours")
    move_closing(admin, id, from_now(72h))

    wait(71h)
    expect move_closing(admin, id, from_now(30m)) fails e
      and e.message.contains("at least 48 hours")
    move_closing(admin, id, from_now(2h))
  })
}

test "a round that ran out of time is given at least 48 hours more" {
  play(() => {
    admin = signed_in("admin")
    id = open_round(admin)
    wait(58h)
    expect move_closing(admin, id, from_now(47h)) fails e
      and e.message.contains("at least 48 hours")
    expect stage_of(admin, id) is :stalled
    move_closing(admin, id, from_now(49h))
  })
}

test "a round that's past its time takes 48 hours more, even before the job has stalled it" {
  (now, stage) = (march(3), Stage.open(march(3)))
  expect check_closing_time(now + 48h - 1ms, stage, now) fails _
  check_closing_time(now + 48h, stage, now)
}

// ## Through the page

test "a member follows along as the board opens a round, moves its closing and cancels it"
    with test_tabs {
  play(() => {
    (admin, home) = (signed_in("admin"), invited("ann").0.open_tab("/"))
    office = admin.open_tab("/rounds/{admin.send(Server.drafts.add(spring_plan()))}")
    office.click("Open to members")
    rule = "The closing time must be at least 48 hours away."
    expect office.is_visible(rule)
    office.type("Closing time", "2027-02-28T18:00")
    office.click("Open the round")
    expect office.is_visible("That time has already passed. {rule}")
    office.type("Closing time", "2027-03-02T18:00")
    office.click("Open the round")
    expect office.texts(css(".field-error")) == [rule]
    office.type("Closing time", "2072-03-05T18:00")
    office.click("Open the round")
    expect office.is_visible("Choose a time within a year.") and home.is_visible("No rounds yet")

    office.type("Closing time", "2027-03-05T18:00")
    office.click("Open the round")
    wait(2s)
    home.click("Spring giving")
    expect home.has_text(css(".stats"), "Mar 5, 2027") and not home.is_visible("More")

    office.click("Change closing time")
    expect office.value("Closing time") == "2027-03-05T18:00"
    moving_rule =
      "The closing time can be moved later, but an earlier one must be at least 48 hours away."
    expect office.is_visible(moving_rule)
    office.type("Closing time", "2027-03-02T18:00")
    office.click("Save")
    expect office.texts(css(".field-error")) == [moving_rule]
    office.type("Closing time", "2027-03-09T18:00")
    office.click("Save")
    expect becomes_true(5s, () => home.has_text(css(".stats"), "Mar 9, 2027"))

    for label in ["More", "Cancel the round", "Cancel it"] { office.click(label) }
    expect becomes_true(5s, () => home.is_visible("Canceled"))
  })
}

test "the board is told why a draft can't be opened, and opens it once that's mended"
    with test_tabs {
  play(() => {
    admin = signed_in("admin")
    id = admin.send(Server.drafts.add(plan_with([400, 400, 400], 350)))
    tab = admin.open_tab("/rounds/{id}")
    tab.click("Open to members")
    tab.type("Closing time", "2027-03-09T18:00")
    tab.click("Open the round")
    expect tab.has_text(css("dialog"), only_two_causes) and stage_of(admin, id) is :draft

    for label in ["Not yet", "Edit"] { tab.click(label) }
    tab.type("Smallest grant (optional)", "300")
    for label in ["Save draft", "Open to members"] { tab.click(label) }
    tab.type("Closing time", "2027-03-09T18:00")
    tab.click("Open the round")
    expect stage_of(admin, id) is :open(_)
  })
}
