import calls { ExportCall, Seen }
import tasks
import test_tabs { BrowserTab, css }
import server/saved_state
import server/scenarios { TestClient, becomes_true, kill, start, wait }
import server/store
import ../share/money { Amount }
import ../share/poll { Division }
import ./account { joined, signed_in }
import ./main { play }
import ./people { disabling, id_of, invited, send_invitation }
import ./earlier { five_members, start_on_earlier }
import ./plan { in_whole_amounts, plan_with, spring_plan }
import ./proposals {
  all_for, propose, propose_each, proposing, sent_by, withdraw_from, withdrawing,
}
import ./roles { Role }
import ./rounds
import ./schedule { march, move_closing, open_round, stage_of }

with scenarios

// An open round in which all five members have proposed. The phantoms stop at $0, $30, $210, $390,
// $570 and $750, where the medians are $390, $300 and $210. The averages are $366.67, $233.33 and
// $300.
pub data Sample { id: Text, admin: TestClient, ann: TestClient, cy: TestClient, cy_id: Text }

pub fn Sample.new() -> Sample {
  (admin, (ann, _), (bo, _), (cy, cy_id)) =
    (signed_in("admin"), invited("ann"), invited("bo"), invited("cy"))
  id = open_round(admin)
  propose(ann, id, [600, 300, 0])
  propose(bo, id, [500, 400, 0])
  propose(cy, id, [0, 0, 900])
  propose(invited("di").0, id, [500, 300, 100])
  propose(admin, id, [233.33, 166.67, 500])
  Sample { id, admin, ann, cy, cy_id }
}

const sample_awards: Division = [390_00, 300_00, 210_00]

pub fn closing_call(id: Str) -> ExportCall<()> {
  Server.schedule.close(id, Seen.of(:open(march(3))))
}

fn awards_in(member: TestClient, id: Str) -> Division? {
  if stage_of(member, id) is :closed(outcome) { outcome.awards } else { none }
}

test "the board closes a round early, and its result never changes" {
  play(() => {
    Sample { id, admin, ann, .. } = Sample()
    expect ann.send(closing_call(id)) fails e and e.kind is :forbidden
    admin.send(closing_call(id))
    closed = stage_of(ann, id)
    expect closed is :closed(outcome)
      and outcome.awards == sample_awards
      and outcome.averages == [366_67, 233_33, 300_00]

    expect propose(ann, id, [900, 0, 0]) fails e and e.message.contains("isn't taking proposals")
    seen = Seen.of(closed)
    for call in [
      Server.schedule.close(id, seen),
      Server.schedule.cancel(id, seen),
      Server.schedule.reschedule(id, seen, march(9)),
    ] {
      expect admin.send(call) fails e and e.message == "This round has already ended."
    }

    wait(72h)
    expect stage_of(ann, id) == closed
    expect joined("mal").send(Server.rounds.one(id)) fails e and e.kind is :not_found
  })
}

test "only the latest proposals in this round count, and if they agree that is the result" {
  play(() => {
    Sample { id, admin, ann, cy, .. } = Sample()
    propose(ann, open_round(admin), [0, 0, 900])
    for member in [ann, cy, signed_in("di"), copy admin] { propose(member, id, [500, 400, 0]) }
    admin.send(closing_call(id))
    expect stage_of(admin, id) is :closed(outcome)
      and outcome.awards == [500_00, 400_00, 0]
      and outcome.averages == outcome.awards
  })
}

test "each of a dozen members counts once, and nobody from the rounds on either side" {
  play(() => {
    admin = signed_in("admin")
    (earlier, id, later) = (open_round(admin), open_round(admin), open_round(admin))
    for other in [earlier, later] { propose(admin, other, [0, 0, 900]) }

    // Those who each back one cause share the fund by their numbers, so each here is worth $75.
    for number, cause in [0, 1, 0, 2, 0, 1, 0, 0, 1, 0, 1, 0] {
      propose(
        if number == 0 { copy admin } else { invited("member{number}").0 },
        id,
        all_for(cause),
      )
    }

    is_early = each(false, true)
    if is_early { admin.send(closing_call(id)) } else { wait(58h) }
    expect admin.send(Server.rounds.one(id)).proposal_count == 12
    expect stage_of(admin, id) is :closed(outcome)
      and outcome.awards == [525_00, 300_00, 75_00]
      and outcome.averages == outcome.awards
  })
}

test "each of 5,000 proposals is counted" {
  var saved: Proposals = store.Table()
  for number in 0..5000 {
    division: Division = match number {
      0 => [900_00, 0, 0]
      4999 => [0, 0, 900_00]
      else => [0, 900_00, 0]
    }

    member = number.zero_pad(4)
    saved.insert(("round", member), Private(member, Proposal { division, sent_at: march(1) }))
  }

  outcome = outcome_of(saved, "round", spring_plan(), march(3))
  expect outcome.awards == [18, 899_64, 18] and outcome.averages == outcome.awards
  expect outcome.closed_at == march(3)
}

test "the board can't drop a proposal by disabling its member" {
  play(() => {
    Sample { id, admin, cy_id, .. } = Sample()
    admin.send(disabling(admin, cy_id))
    admin.send(closing_call(id))
    expect awards_in(admin, id) == sample_awards
  })
}

test "the board can't single out a proposal by adding extremes and closing early" {
  play(() => {
    admin = signed_in("admin")
    (id, members) = (open_round(admin), List.filled_by(11, at => invited("member{at}").0))
    propose(members[0], id, [512.34, 387.66, 0])
    propose(admin, id, all_for(0))
    for at, cause in [1, 0, 1] { propose(invited("made-up{at}").0, id, all_for(cause)) }
    expect admin.send(closing_call(id)) fails e and e.message.contains("5 proposals for 15 members")
    expect awards_in(admin, id) == none
  })
}

fn two_cause_plan() -> Plan { Plan { ..spring_plan(), causes: spring_plan().causes[..2] } }

const five_splits: List<List<Amount>> = [[600, 300], [500, 400], [100, 800], [300, 600], [900, 0]]

test "five proposals for six members are counted at the closing time, and not before" {
  play(() => {
    (admin, _, (_, leaver)) = (signed_in("admin"), joined("mal"), invited("left"))
    admin.send(disabling(admin, leaver))
    members = ["ann", "bo", "cy", "di", "ed"].map(name => invited(name).0)
    id = open_round(admin, plan: two_cause_plan())
    propose_each(members, id, five_splits)
    expect admin.send(closing_call(id)) fails e and e.message.contains("5 proposals for 6 members")
    wait(58h)
    expect stage_of(admin, id) is :closed(outcome)
      and outcome.awards == [500_00, 400_00]
      and outcome.averages == [480_00, 420_00]
  })
}

test "an unused invitation keeps a round open until it's withdrawn" {
  play(() => {
    admin = signed_in("admin")
    members = ["ann", "bo", "cy", "di", "ed"].map(name => invited(name).0) + [copy admin]
    id = open_round(admin, plan: two_cause_plan())
    propose_each(members, id, five_splits + [[480, 420]])
    _ = send_invitation(admin, "new")
    expect admin.send(closing_call(id)) fails e and e.message.contains("6 proposals for 7 members")
    admin.send(Server.people.withdraw(id_of(admin, "new")))
    admin.send(closing_call(id))
    expect stage_of(admin, id) is :closed(outcome) and outcome.averages == [480_00, 420_00]
  })
}

test "Close now waits for anyone but an applicant or someone who is disabled" {
  (role, has_accepted, is_disabled) = (each(Role.all), each(false, true), each(false, true))
  play(() => {
    Sample { id, admin, .. } = Sample()
    if has_accepted { _ = invited("new", role) } else { _ = send_invitation(admin, "new", role) }
    if is_disabled { admin.send(disabling(admin, id_of(admin, "new"))) }
    is_counted = role is not :applicant and not is_disabled
    expect admin.send(Server.schedule.member_count()) == if is_counted { 6 } else { 5 }
    expect admin.post_call(closing_call(id)).status() == if is_counted { 400 } else { 200 }
  })
}

test "a round closes by itself, even if the server was down at the time" {
  play(() => {
    Sample { id, ann, .. } = Sample()
    wait(56h)
    expect awards_in(ann, id) is none
    is_down = each(false, true)
    if is_down { kill() }
    wait(2h)
    if is_down { start([]) }
    expect becomes_true(1m, () => awards_in(ann, id) == sample_awards)
  })
}

test "a round with four proposals isn't counted, and waits for the board to give it more time" {
  play(() => {
    Sample { id, admin, cy, .. } = Sample()
    withdraw_from(cy, id)
    expect admin.send(closing_call(id)) fails e and e.message.contains("at least 5 proposals")
    wait(58h)
    expect stage_of(admin, id) is :stalled

    move_closing(admin, id, march(6))
    propose(cy, id, [0, 0, 900])
    wait(72h)
    expect awards_in(admin, id) == sample_awards
  })
}

// No route can save these rows now, so they're written out.
test "a result from when three were enough stays, and a round that was open then takes five" {
  (plan, closes_at) = (spring_plan(), march(1))
  outcome = Outcome { closed_at: closes_at - 24h, awards: sample_awards, averages: sample_awards }
  var before = State {}
  for (id, stage, count) in [
    ("closed", round.Stage.closed(outcome), 3),
    ("open", :open(closes_at), 4),
  ] {
    before.rounds.insert(id, Round { plan, stage })
    for name in ["ann", "bo", "cy", "di"][..count] {
      proposal = Proposal { division: sample_awards, sent_at: closes_at - 48h }
      before.proposals.insert((id, name), Private(name, proposal))
    }
  }

  var after = copy before, tx = saved_state.fake_tx("", closes_at)
  close_on_time(edit after, edit tx, "open")
  saved_state.run_rules(before, after, edit tx)
  expect tx.broken_rule is none
  expect after.rounds.all().values().map(round => round.stage) == [:closed(outcome), :stalled]
}

// ## Limits and a smallest grant

// Has five or six members send these proposals, closes the round, and returns its id.
pub fn closed_with(admin: TestClient, plan: Plan, proposals: List<List<Amount>>) -> Text {
  others = ["ann", "bo", "cy", "di", "ed"][..proposals.size - 1]
  members = [copy admin] + others.map(name => invited(name).0)
  id = open_round(admin, plan: plan)
  propose_each(members, id, proposals)
  admin.send(closing_call(id))
  id
}

fn outcome_with(plan: Plan, proposals: List<List<Amount>>) -> Outcome {
  admin = signed_in("admin")
  :closed(outcome) = stage_of(admin, closed_with(admin, plan, proposals)) else never
  outcome
}

const no_limits: List<money.Grant?> = [none, none, none, none]

const one_backs_d: List<List<Amount>> = [
  [500, 300, 200, 0],
  [500, 300, 200, 0],
  [500, 500, 0, 0],
  [400, 300, 0, 300],
  [400, 600, 0, 0],
]

const split_over_c_and_d: List<List<Amount>> = [
  [400, 300, 300, 0],
  [400, 300, 300, 0],
  [400, 300, 300, 0],
  [400, 300, 0, 300],
  [400, 300, 0, 300],
]

test "a cause under the smallest grant is dropped, and the averages stay plain" {
  smallest_grant = each<money.Grant?>(200, none)
  play(() => {
    outcome = outcome_with(plan_with(no_limits, smallest_grant), one_backs_d)
    expect outcome.medians == [450_00, 300_00, 200_00, 50_00]
    expect outcome.averages == [460_00, 400_00, 80_00, 60_00]
    if smallest_grant is none {
      expect outcome.awards == [450_00, 300_00, 200_00, 50_00]
    } else {
      expect outcome.awards == [473_68, 315_79, 210_53, 0]
    }
  })
}

test "a cause that a drop lifts to exactly the smallest grant stays" {
  play(() => {
    outcome = outcome_with(plan_with([none, none, none], 250), [
      [600, 400, 0],
      [600, 400, 0],
      [600, 0, 400],
      [600, 0, 400],
      [1000, 0, 0],
    ])
    expect outcome.medians == [600_00, 200_00, 200_00] and outcome.awards == [750_00, 250_00, 0]
  })
}

test "a cause stays under the smallest grant if the others' limits are too low" {
  play(() => {
    outcome = outcome_with(plan_with([400, 400, none, none], 300), split_over_c_and_d)
    expect outcome.medians == [400_00, 300_00, 250_00, 50_00]
    expect outcome.awards == [400_00, 327_27, 272_73, 0]
  })
}

test "a division that everyone sends is the result, even at a limit and the smallest grant" {
  play(() => {
    outcome = outcome_with(plan_with([200, none, none], 100), List.filled(5, [200, 700, 100]))
    expect outcome.awards == [200_00, 700_00, 100_00]
  })
}

// Closes a saved round on March 1, and checks that one with the earlier outcome stays as it was.
fn closed_beside(old_plan: Plan, earlier: Outcome) -> Outcome {
  closes_at = march(1)
  var before = State {}
  before.rounds.insert("closed", Round { plan: old_plan, stage: :closed(earlier) })
  before.rounds.insert("open", Round { plan: old_plan, stage: :open(closes_at) })
  for at, amounts in one_backs_d {
    proposal = Proposal {
      division: amounts.map(it => money.Cents(it.units)),
      sent_at: closes_at - 48h,
    }

    before.proposals.insert(("open", "m{at}"), Private("m{at}", proposal))
  }

  var after = copy before, tx = saved_state.fake_tx("", closes_at)
  close_on_time(edit after, edit tx, "open")
  saved_state.run_rules(before, after, edit tx)
  expect tx.broken_rule is none and after.rounds.get("closed") == before.rounds.get("closed")
  some(:closed(outcome)) = after.rounds.get("open")?.stage else never
  outcome
}

// These rows have only the fields that an earlier release saved.
test "rounds from before there were limits keep their results, and close by their medians" {
  causes = List.filled_by(4, id => plan.Cause { id, name: "Cause {id}" })
  medians: Division = [450_00, 300_00, 200_00, 50_00]
  earlier = Outcome { closed_at: march(1) - 24h, awards: medians, averages: medians }
  expect closed_beside(Plan { title: "Earlier", fund: 1000, causes }, earlier).awards == medians
}

// ## Whole amounts

test "whole amounts round the awards, and leave the medians and the averages" {
  (smallest_grant, to_the_cent, rounded) = each<(money.Grant?, Division, Division)>(
    (200, [473_68, 315_79, 210_53, 0], [474_00, 316_00, 210_00, 0]),
    (none, [450_00, 300_00, 200_00, 50_00], [450_00, 300_00, 200_00, 50_00]),
  )
  play(() => {
    outcome = outcome_with(in_whole_amounts(plan_with(no_limits, smallest_grant)), one_backs_d)
    expect outcome.awards == rounded and outcome.unrounded == to_the_cent
    expect outcome.medians == [450_00, 300_00, 200_00, 50_00]
    expect outcome.averages == [460_00, 400_00, 80_00, 60_00]
  })
}

// Closes a round with Whole amounts that an earlier release let take cents, and returns its id.
fn closed_with_cents(plan: Plan, proposals: List<Division>) -> Text {
  id = start_on_earlier(Round { plan: in_whole_amounts(plan), stage: :open(march(3)) }, proposals)
  signed_in("admin").send(closing_call(id))
  id
}

const even_thirds: Division = [333_34, 333_33, 333_33]

test "a division that everyone sends keeps its cents, but not if one member differs by a cent" {
  (last, expected) = each<(Division, Division)>(
    (even_thirds, [333_34, 333_33, 333_33]),
    ([333_33, 333_34, 333_33], [334_00, 333_00, 333_00]),
  )
  play(() => {
    id = closed_with_cents(plan_with([none, none, none]), List.filled(4, even_thirds) + [last])
    :closed(outcome) = stage_of(signed_in("admin"), id) else never
    expect outcome.awards == expected
    expect outcome.medians == [333_34, 333_33, 333_33] and outcome.medians == outcome.averages
  })
}

// These rows have only the fields that an earlier release saved.
test "rounds from before there were whole amounts keep their cents, and close with them" {
  causes = List.filled_by(4, id => plan.Cause { id, name: "Cause {id}" })
  old_plan = Plan { title: "Earlier", fund: 1000, causes, smallest_grant: 200 }
  earlier = Outcome {
    closed_at: march(1),
    awards: [473_68, 315_79, 210_53, 0],
    averages: [460_00, 400_00, 80_00, 60_00],
    medians: [450_00, 300_00, 200_00, 50_00],
  }

  expect closed_beside(old_plan, earlier) == earlier
}

// ## Races and crashes

test "a proposal that races with the closing is counted exactly if it was accepted" {
  play(() => {
    Sample { id, admin, cy, .. } = Sample()
    change = proposing(cy, id, [600, 300, 0])
    replies = simulate(only: [], () => {
      tasks.map_index(2, i => if i == 0 {
        cy.post_call(change)
      } else {
        admin.post_call(closing_call(id))
      })
    })

    expected: Division = if replies[0].status() == 200 {
      [500_00, 300_00, 100_00]
    } else {
      sample_awards
    }

    expect awards_in(admin, id) == expected
  })
}

test "if the fifth proposal is withdrawn just as the round is closed, only one of those happens" {
  play(() => {
    Sample { id, admin, cy, .. } = Sample()
    racers = [(copy cy, withdrawing(cy, id)), (copy admin, closing_call(id))]
    accepted = simulate(only: [], () => {
      tasks.map(racers, ((client, call)) => client.post_call(call).status() < 300)
    })

    expected: Division? = if accepted[1] { sample_awards } else { none }
    expect accepted[0] != accepted[1] and awards_in(admin, id) == expected
    expect admin.send(Server.rounds.one(id)).proposal_count == if accepted[0] { 4 } else { 5 }
  })
}

test "a closing is saved, even if the server crashes or its disk fails" {
  play(() => {
    Sample { id, admin, ann, .. } = Sample()
    same_call = admin.with_header("idempotency-key", "first")
    _ = simulate(() => same_call.post_call(closing_call(id)))
    same_call.send(closing_call(id))
    expect awards_in(ann, id) == sample_awards
  })
}

// ## Through the page

// Each bar's length, as a percentage of the room that it has.
fn bar_lengths(tab: BrowserTab, kind: Str) -> List<Int> {
  List.filled_by(3, at => {
    style = tab.attribute(css("figure li:nth-child({at + 1}) .{kind}"), "style") else never
    ((style.cut(':').1 else never).cut('%').0.trim().to_float() else never).round().to_int()
      else never
  })
}

test "a member who is watching sees the awards beside the averages and their own proposal"
    with test_tabs {
  play(() => {
    Sample { id, admin, ann, .. } = Sample()
    (tab, office) = (ann.open_tab("/rounds/{id}"), admin.open_tab("/rounds/{id}"))
    office.click("Close now")
    office.click("Close and count")
    expect becomes_true(5s, () => tab.is_visible("Where the fund goes"))

    expect tab.texts(css("figure strong")) == ["Food bank", "Library", "River trust"]
    expect tab.texts(css(".bar.award")) == ["$390.00", "$300.00", "$210.00"]
    expect tab.texts(css(".bar.average")) == ["$366.67", "$233.33", "$300.00"]
    expect bar_lengths(tab, "award") == [65, 50, 35]
    expect bar_lengths(tab, "average") == [61, 39, 50]
    expect bar_lengths(tab, "own") == [100, 50, 0]
    expect tab.texts(css("tbody td")).chunks(6).map(row => row.join(" | ")) == [
      "Food bank | $390.00 | 43.3% | $366.67 | +$23.33 | $600.00",
      "Library | $300.00 | 33.3% | $233.33 | +$66.67 | $300.00",
      "River trust | $210.00 | 23.3% | $300.00 | -$90.00 | $0.00",
    ]
    expect tab.is_visible("Plain averaging would have sent $90.00 of it elsewhere.")
    expect tab.is_visible("The awards total $900.00.")
    expect tab.texts(css(".stats dd"))[..2] == ["$900.00", "5"]

    // An admin who sent no proposal is shown nobody's.
    late = invited("bea", :admin).0.open_tab("/rounds/{id}")
    expect not late.is_visible("Your proposal") and bar_lengths(late, "award") == [100, 77, 54]
  })
}

test "a closed round's large figure is the date, with the time beneath" with test_tabs {
  play(() => {
    Sample { id, admin, .. } = Sample()
    admin.send(closing_call(id))
    wait(each(0h, 24h * 31))
    tab = signed_in("ann").open_tab("/rounds/{id}")
    expect tab.texts(css(".stats div:last-child > *")) == ["Closed", "Mar 1, 2027", "9:00 AM"]
  })
}

test "the largest award comes first, and the download has nobody's proposal" with test_tabs {
  play(() => {
    Sample { id, admin, ann, .. } = Sample()
    propose(ann, id, [0, 0, 900])
    admin.send(closing_call(id))
    tab = ann.open_tab("/rounds/{id}")
    expect tab.texts(css(".bar.own")) == ["$900.00", "$0.00", "$0.00"]
    tab.click("Download")
    expect tab.downloads()[0].body.starts_with("\u{feff}")
    expect tab.downloads()[0].text().replace(`"`, "").lines() == [
      "Cause,Award,Plain average,Currency,Limit,Median,Note",
      "River trust,420.00,480.00,USD,,420.00,",
      "Food bank,240.00,246.67,USD,,240.00,",
      "Library,240.00,173.33,USD,,240.00,",
    ]
  })
}

fn result_page(plan: Plan, proposals: List<List<Amount>>) -> BrowserTab {
  admin = signed_in("admin")
  admin.open_tab("/rounds/{closed_with(admin, plan, proposals)}")
}

fn column_in(tab: BrowserTab, heading: Str) -> List<Text>? {
  at = try tab.texts(css("thead th")).find_where(text => text == heading)
  tab.texts(css("tbody td:nth-child({at + 1})"))
}

// The chart and the table both have these notes, from their first row down.
fn has_notes(tab: BrowserTab, notes: [Str]) -> Bool {
  for (place, cause) in [("figure", ".cause"), ("tbody", "td:first-child")] {
    causes = tab.texts(css("{place} {cause}"))
    if tab.count(css("{place} .note")) != notes.count(note => note != "") { return false }
    for at, note in notes {
      if not causes[at].ends_with(note) { return false }
    }
  }

  true
}

test "a result marks a drop, a limit and a cause that had to be kept, in the download too"
    with test_tabs {
  play(() => {
    tab = result_page(plan_with([400, 400, none, none], 300), split_over_c_and_d)
    kept = "Kept under the smallest grant, because the others couldn't take the fund"
    expect has_notes(tab, ["Awarded its limit", "", kept, "Dropped as too small"])
    expect tab.is_visible("$50.00 was passed on from 1 cause.")
    expect tab.texts(css("figure .limit")) == ["Limit: $400.00", "Limit: $400.00"]
    expect tab.texts(css("tbody .limit")) == ["Limit: $400.00", "Limit: $400.00"]
    expect column_in(tab, "Median") == ["$400.00", "$300.00", "$250.00", "$50.00"]
    expect column_in(tab, "Award") == ["$400.00", "$327.27", "$272.73", "$0.00"]

    tab.click("Download")
    expect tab.downloads()[0].text().lines()[1..] == [
      "A,400.00,400.00,USD,400.00,400.00,Awarded its limit",
      "B,327.27,300.00,USD,400.00,300.00,",
      "C,272.73,180.00,USD,,250.00,\"{kept}\"",
      "D,0.00,120.00,USD,,50.00,Dropped as too small",
    ]
  })
}

test "what was passed on is the total of the dropped medians, and a tie can be checked"
    with test_tabs {
  play(() => {
    // Each member backs one cause. D goes, then B, and that lifts A to a third of the fund.
    tab = result_page(plan_with(no_limits, 300), [
      [1000, 0, 0, 0],
      [0, 1000, 0, 0],
      [0, 0, 1000, 0],
      [0, 0, 1000, 0],
      [0, 0, 0, 1000],
    ])
    expect tab.is_visible("$400.00 was passed on from 2 causes.")
    expect column_in(tab, "Listed") == ["3", "1", "2", "4"]
    expect column_in(tab, "Median") == ["$400.00", "$200.00", "$200.00", "$200.00"]
    expect column_in(tab, "Award") == ["$666.67", "$333.33", "$0.00", "$0.00"]
    expect has_notes(tab, ["", "", "Dropped as too small", "Dropped as too small"])
  })
}

test "a cause with too little backing is marked as that, and not as dropped" with test_tabs {
  play(() => {
    even: List<Amount> = [300, 300, 300, 0]
    plan = Plan { ..plan_with(no_limits), fund: 900 }
    tab = result_page(plan, [even, even, even, even, [200, 200, 200, 300]])
    expect column_in(tab, "Award") == ["$300.00", "$300.00", "$300.00", "$0.00"]
    expect column_in(tab, "Plain average") == ["$280.00", "$280.00", "$280.00", "$60.00"]
    expect has_notes(tab, ["", "", "", "Too little backing, so its median was nothing"])
    expect column_in(tab, "Median") is none and not tab.screen().contains("passed on")
  })
}

test "no mark goes to exactly the smallest grant, or to a cause that nobody backed" with test_tabs {
  play(() => {
    tab = result_page(plan_with([none, 100.01, none], 100), List.filled(5, [900, 100, 0]))
    expect column_in(tab, "Award") == ["$900.00", "$100.00", "$0.00"]
    expect has_notes(tab, ["", "", ""])
  })
}

const were_rounded = "The awards were rounded to whole amounts."

test "whole awards are in the chart and the table, and only a drop passes money on" with test_tabs {
  is_whole = each(true, false)
  play(() => {
    tab = result_page(Plan { ..plan_with(no_limits, 200), whole_amounts: is_whole }, one_backs_d)
    shown: List<Text> = if is_whole {
      ["$474.00", "$316.00", "$210.00", "$0.00"]
    } else {
      ["$473.68", "$315.79", "$210.53", "$0.00"]
    }

    expect tab.texts(css(".bar.award")) == shown and column_in(tab, "Award") == shown
    expect column_in(tab, "Median") == ["$450.00", "$300.00", "$200.00", "$50.00"]
    expect column_in(tab, "Plain average") == ["$460.00", "$400.00", "$80.00", "$60.00"]
    expect has_notes(tab, ["", "", "", "Dropped as too small"])
    expect tab.is_visible("$50.00 was passed on from 1 cause.")
    expect tab.is_visible(were_rounded) == is_whole
    tab.click("Rounds")
    expect tab.texts(css(".preview strong")) == shown
  })
}

test "the table has no medians if they're the whole awards" with test_tabs {
  play(() => {
    tab = result_page(in_whole_amounts(plan_with(no_limits)), one_backs_d)
    expect column_in(tab, "Award") == ["$450.00", "$300.00", "$200.00", "$50.00"]
    expect column_in(tab, "Median") is none
  })
}

test "whole awards keep their marks, and the download keeps its columns" with test_tabs {
  play(() => {
    tab = result_page(in_whole_amounts(plan_with([400, 400, none, none], 300)), split_over_c_and_d)
    kept = "Kept under the smallest grant, because the others couldn't take the fund"
    expect column_in(tab, "Award") == ["$400.00", "$327.00", "$273.00", "$0.00"]
    expect has_notes(tab, ["Awarded its limit", "", kept, "Dropped as too small"])
    tab.click("Download")
    expect tab.downloads()[0].text().lines() == [
      "Cause,Award,Plain average,Currency,Limit,Median,Note",
      "A,400.00,400.00,USD,400.00,400.00,Awarded its limit",
      "B,327.00,300.00,USD,400.00,300.00,",
      "C,273.00,180.00,USD,,250.00,\"{kept}\"",
      "D,0.00,120.00,USD,,50.00,Dropped as too small",
    ]
  })
}

test "rounding alone brings the medians into the table, and passes nothing on" with test_tabs {
  play(() => {
    plan = Plan { ..plan_with([none, none]), fund: 1001, whole_amounts: true }
    tab = result_page(plan, [[1001, 0], [1001, 0], [1001, 0], [0, 1001], [0, 1001], [0, 1001]])
    expect column_in(tab, "Award") == ["$501.00", "$500.00"]
    expect column_in(tab, "Median") == ["$500.50", "$500.50"]
    expect column_in(tab, "Plain average") == ["$500.50", "$500.50"]
    expect column_in(tab, "Listed") == ["1", "2"]
    expect tab.is_visible(were_rounded) and not tab.screen().contains("passed on")
  })
}

test "a cause whose award rounds down to nothing wasn't dropped" with test_tabs {
  play(() => {
    proposals = List<Division>.filled(4, [999_60, 40]) + [[1000_00, 0]]
    id = closed_with_cents(plan_with([none, none], 0.25), proposals)
    tab = signed_in("admin").open_tab("/rounds/{id}")
    expect column_in(tab, "Award") == ["$1,000.00", "$0.00"]
    expect column_in(tab, "Median") == ["$999.60", "$0.40"]
    expect has_notes(tab, ["", ""]) and not tab.screen().contains("passed on")
  })
}

test "five members who press Split evenly get whole awards, just if they were promised them"
    with test_tabs {
  (is_whole, expected) =
    each<(Bool, Division)>((true, [334_00, 333_00, 333_00]), (false, [333_34, 333_33, 333_33]))
  play(() => {
    members = [signed_in("admin")] + ["ann", "bo", "cy", "di"].map(name => invited(name).0)
    plan = Plan { ..plan_with([none, none, none]), whole_amounts: is_whole }
    id = open_round(members[0], plan: plan)
    for member in members {
      tab = member.open_tab("/rounds/{id}")
      for label in ["Split evenly", "Send my proposal"] { tab.click(label) }
    }

    members[0].send(closing_call(id))
    expect awards_in(members[0], id) == expected
  })
}

test "an earlier proposal with cents counts and can be withdrawn, but only a whole one replaces it"
    with test_tabs {
  play(() => {
    plan = in_whole_amounts(plan_with([none, none, none]))
    sent: Division = [512_34, 300_00, 187_66]
    id = start_on_earlier(Round { plan, stage: :open(march(3)) }, List.filled(3, sent))
    [admin, ann, bo, cy, di] = five_members.map(name => signed_in(name)) else never
    for member in [copy admin, copy ann, copy bo] {
      tab = member.open_tab("/rounds/{id}")
      expect tab.texts(css(".balance .success")) == ["This is the proposal that counts"]
      expect tab.count(css(".field-error")) == 0 and tab.is_enabled("Scale to fit")
    }

    tab = ann.open_tab("/rounds/{id}")
    tab.type("Amount for A", "512.35")
    tab.type("Amount for C", "187.65")
    expect tab.count(css(".field-error")) == 2 and tab.is_disabled("Replace my proposal")
    expect propose(ann, id, [512.35, 300, 187.65]) fails e and e.message.contains("A has cents")
    expect sent_by(ann, id) == sent

    if each(false, true) {
      withdraw_from(bo, id)
      expect propose(bo, id, [512.34, 300, 187.66]) fails e and e.message.contains("A has cents")
      expect sent_by(bo, id) is none
      return
    }

    propose(cy, id, [400, 300, 300])
    propose(di, id, [600, 400, 0])
    admin.send(closing_call(id))
    expect stage_of(admin, id) is :closed(outcome)
      and outcome.medians == sent
      and outcome.averages == [507_40, 320_00, 172_60]
      and outcome.awards == [512_00, 300_00, 188_00]
  })
}

test "a round with Whole amounts that has already closed with cents still shows them"
    with test_tabs {
  play(() => {
    outcome = Outcome {
      closed_at: march(1) - 24h,
      awards: even_thirds,
      averages: even_thirds,
      medians: even_thirds,
      unrounded: even_thirds,
    }

    plan = in_whole_amounts(plan_with([none, none, none]))
    id = start_on_earlier(Round { plan, stage: :closed(outcome) }, List.filled(5, even_thirds))
    tab = signed_in("ann").open_tab("/rounds/{id}")
    expect column_in(tab, "Award") == ["$333.34", "$333.33", "$333.33"]
  })
}

test "awards that kept their cents aren't said to have been rounded" with test_tabs {
  play(() => {
    id = closed_with_cents(plan_with([none, none, none]), List.filled(5, even_thirds))
    tab = signed_in("admin").open_tab("/rounds/{id}")
    expect column_in(tab, "Award") == ["$333.34", "$333.33", "$333.33"]
    expect tab.is_visible("This round asked for whole amounts, but these awards weren't rounded.")
    expect not tab.is_visible(were_rounded)
  })
}

test "the board sees both numbers, and why it can't close the round, until it can" with test_tabs {
  play(() => {
    Sample { id, admin, ann, .. } = Sample()
    (office, tab) = (admin.open_tab("/rounds/{id}"), ann.open_tab("/rounds/{id}"))
    (ed, _) = invited("ed")
    expect becomes_true(5s, () => office.is_disabled("Close now"))
    expect office.is_visible(
      "This round has 5 proposals for 6 members, so it can't be closed yet. That takes at least 5 proposals, and as many as there are members, counting unused invitations."
    )
    expect not tab.screen().contains("6 members")

    propose(ed, id, all_for(0))
    expect becomes_true(5s, () => not office.is_disabled("Close now"))
    expect not office.screen().contains("can't be closed")
  })
}

test "four proposals from four members aren't enough to close a round" with test_tabs {
  play(() => {
    Sample { id, admin, cy, cy_id, .. } = Sample()
    withdraw_from(cy, id)
    admin.send(disabling(admin, cy_id))
    expect admin.send(closing_call(id)) fails e and e.message.contains("4 proposals for 4 members")
    expect admin.open_tab("/rounds/{id}").is_disabled("Close now")
  })
}

test "a round with too few proposals says why it has no result" with test_tabs {
  play(() => {
    admin = signed_in("admin")
    id = open_round(admin)
    office = admin.open_tab("/rounds/{id}")
    expect office.is_visible("A result takes at least 5")
    expect office.is_disabled("Close now")
    expect office.has_text(css(".alert"), "This round has 0 proposals for 1 member, so")
    office.close()

    wait(58h)
    later = admin.open_tab("/rounds/{id}")
    expect later.has_text(
      css("main"),
      "Time ran out with fewer than 5 proposals, so there's no result.",
    )
    expect later.is_visible("Change closing time") and not later.is_visible("Send my proposal")
  })
}
