// Scenes on rounds that only an earlier release could have saved.
import calls { Seen }
import test_tabs { css }
import server/members
import server/private_rows { Private }
import server/rules
import server/saved_state { Tx }
import server/scenarios { kill, start, wait }
import server/store
import ../share/money { Cents }
import ../share/poll { Division }
import ./account { signed_in }
import ./drafts
import ./main { play }
import ./plan {
  Cause, Plan, in_whole_amounts, plan_listing, plan_with, spring_plan, with_food_bank_twice,
}
import ./proposals { propose, sent_by, withdraw_from }
import ./results { column_in, has_notes, were_rounded }
import ./roles { Role }
import ./round { Outcome, Proposal, Round, RoundIndexes, Stage }
import ./samples { one_backs_d, sample_awards }
import ./schedule { closing_call, march, move_closing, stage_of }
import ./state { Proposals, UserName }
import ./rounds

with scenarios

// The State's tables, without its rules.
type Unchecked {
  names: store.Table<Text, UserName> = store.Table(),
  rounds: store.Table<Text, Round, store.InMemory, RoundIndexes> = store.Table(),
  proposals: Proposals = store.Table(),
}

Unchecked is store.Tables

Unchecked is saved_state.Stored {
  keeps_members = true

  fn rules(_before: Unchecked, _after: Unchecked, edit _tx: Tx) {}
}

const unchecked = saved_state.Database<Unchecked>.new()

const five_members: List<Text> = ["admin", "ann", "bo", "cy", "di"]

// The first few of the five members have sent these proposals.
data SavedRound { id: Text, plan: Plan, stage: Stage = :draft, proposals: List<Division> = [] }

// Starts the server afresh, on data that has these rounds and the five members.
fn start_on_earlier(saved: [SavedRound]) {
  kill()
  with saved_state.Store = unchecked.open_in("earlier", state.store_options) {
    for at, name in five_members {
      password = members.hash_password("a-password", unchecked)
      role = if at == 0 { Role.admin } else { Role.member }
      unchecked.change(rules.no_caller(), (db, tx) => {
        member = members.add_account(edit tx, "{name}@example.com", password, unchecked).id
        members.set_role(edit tx, member, role.rank(), members.allowed_by_app(), unchecked)
        db.names.insert(member, name)
        for SavedRound { id, proposals, .. } in saved {
          division = proposals.get(at) else continue
          db.proposals.insert((id, member), Private(member, Proposal { division, sent_at: tx.now }))
        }
      })
    }

    for SavedRound { id, plan, stage, .. } in saved {
      unchecked.change(rules.no_caller(), (db, _) => db.rounds.insert(id, Round { plan, stage }))
    }

    unchecked.close()
  }

  start(["DATA=earlier"])
}

// ## Results from before today's rules

test "a result from when three were enough stays, and a round that was open then takes five" {
  (plan, sent) = (spring_plan(), List.filled(4, sample_awards))
  outcome = Outcome { closed_at: march(1) - 24h, awards: sample_awards, averages: sample_awards }
  play(() => {
    start_on_earlier([
      SavedRound { id: "closed", plan, stage: :closed(outcome), proposals: sent[..3] },
      SavedRound { id: "open", plan, stage: :open(march(1)), proposals: sent },
    ])
    wait(10h)
    ann = signed_in("ann")
    expect stage_of(ann, "closed") == :closed(outcome) and stage_of(ann, "open") is :stalled
  })
}

// Lets a round on this plan close by itself on March 1, and checks that another, which has the
// earlier outcome, stays as it was.
fn outcome_beside(plan: Plan, earlier: Outcome) -> Outcome {
  proposals = one_backs_d.map(amounts => amounts.map(amount => Cents(amount.units)))
  start_on_earlier([
    SavedRound { id: "closed", plan, stage: :closed(earlier) },
    SavedRound { id: "open", plan, stage: :open(march(1)), proposals },
  ])
  wait(10h)
  ann = signed_in("ann")
  kept = ann.send(Server.rounds.one("closed"))
  expect kept.plan == plan and kept.stage == :closed(earlier)
  :closed(outcome) = stage_of(ann, "open") else never
  outcome
}

// The plans and outcomes in these two have only the fields that their release saved.
test "rounds from before there were limits keep their results, and close by their medians" {
  causes = List.filled_by(4, id => Cause { id, name: "Cause {id}" })
  medians: Division = [450_00, 300_00, 200_00, 50_00]
  earlier = Outcome { closed_at: march(1) - 24h, awards: medians, averages: medians }
  play(() => {
    expect outcome_beside(Plan { title: "Earlier", fund: 1000, causes }, earlier).awards == medians
  })
}

test "rounds from before there were whole amounts keep their cents, and close with them" {
  causes = List.filled_by(4, id => Cause { id, name: "Cause {id}" })
  plan = Plan { title: "Earlier", fund: 1000, causes, smallest_grant: 200 }
  earlier = Outcome {
    closed_at: march(1),
    awards: [473_68, 315_79, 210_53, 0],
    averages: [460_00, 400_00, 80_00, 60_00],
    medians: [450_00, 300_00, 200_00, 50_00],
  }

  play(() => {
    outcome = outcome_beside(plan, earlier)
    expect outcome == Outcome { ..earlier, closed_at: outcome.closed_at }
  })
}

// ## Cents in a round with Whole amounts

const even_thirds: Division = [333_34, 333_33, 333_33]

// Closes a round with Whole amounts that an earlier release let take cents, and returns its id.
fn closed_with_cents(plan: Plan, proposals: List<Division>) -> Text {
  (id, whole) = ("cents", in_whole_amounts(plan))
  start_on_earlier([SavedRound { id, plan: whole, stage: :open(march(3)), proposals }])
  signed_in("admin").send(closing_call(id))
  id
}

test "a division that everyone sends keeps its cents, but not if one member differs by a cent" {
  (last, expected) = each<(Division, Division)>(
    (even_thirds, [333_34, 333_33, 333_33]),
    ([333_33, 333_34, 333_33], [334_00, 333_00, 333_00]),
  )
  play(() => {
    id = closed_with_cents(plan_with([none, none, none]), List.filled(4, even_thirds) + [last])
    :closed(outcome) = stage_of(signed_in("admin"), id) else never
    expect outcome.awards == expected
    expect outcome.medians == [333_34, 333_33, 333_33] and outcome.medians == outcome.averages
  })
}

test "a cause whose award rounds down to nothing wasn't dropped" with test_tabs {
  play(() => {
    proposals = List<Division>.filled(4, [999_60, 40]) + [[1000_00, 0]]
    id = closed_with_cents(plan_with([none, none], 0.25), proposals)
    tab = signed_in("admin").open_tab("/rounds/{id}")
    expect column_in(tab, "Award") == ["$1,000.00", "$0.00"]
    expect column_in(tab, "Median") == ["$999.60", "$0.40"]
    expect has_notes(tab, ["", ""]) and not tab.screen().contains("passed on")
  })
}

test "awards that kept their cents aren't said to have been rounded" with test_tabs {
  play(() => {
    id = closed_with_cents(plan_with([none, none, none]), List.filled(5, even_thirds))
    tab = signed_in("admin").open_tab("/rounds/{id}")
    expect column_in(tab, "Award") == ["$333.34", "$333.33", "$333.33"]
    expect tab.is_visible("This round asked for whole amounts, but these awards weren't rounded.")
    expect not tab.is_visible(were_rounded)
  })
}

test "an earlier proposal with cents counts and can be withdrawn, but only a whole one replaces it"
    with test_tabs {
  play(() => {
    plan = in_whole_amounts(plan_with([none, none, none]))
    sent: Division = [512_34, 300_00, 187_66]
    (id, proposals) = ("cents", List.filled(3, sent))
    start_on_earlier([SavedRound { id, plan, stage: :open(march(3)), proposals }])
    [admin, ann, bo, cy, di] = five_members.map(name => signed_in(name)) else never
    for member in [copy admin, copy ann, copy bo] {
      tab = member.open_tab("/rounds/{id}")
      expect tab.texts(css(".balance .success")) == ["This is the proposal that counts"]
      expect tab.count(css(".field-error")) == 0 and tab.is_enabled("Scale to fit")
    }

    tab = ann.open_tab("/rounds/{id}")
    tab.type("Amount for A", "512.35")
    tab.type("Amount for C", "187.65")
    expect tab.count(css(".field-error")) == 2 and tab.is_disabled("Replace my proposal")
    expect propose(ann, id, [512.35, 300, 187.65]) fails e and e.message.contains("A has cents")
    expect sent_by(ann, id) == sent

    if each(false, true) {
      withdraw_from(bo, id)
      expect propose(bo, id, [512.34, 300, 187.66]) fails e and e.message.contains("A has cents")
      expect sent_by(bo, id) is none
      return
    }

    propose(cy, id, [400, 300, 300])
    propose(di, id, [600, 400, 0])
    admin.send(closing_call(id))
    expect stage_of(admin, id) is :closed(outcome)
      and outcome.medians == sent
      and outcome.averages == [507_40, 320_00, 172_60]
      and outcome.awards == [512_00, 300_00, 188_00]
  })
}

test "a round with Whole amounts that has already closed with cents still shows them"
    with test_tabs {
  play(() => {
    outcome = Outcome {
      closed_at: march(1) - 24h,
      awards: even_thirds,
      averages: even_thirds,
      medians: even_thirds,
      unrounded: even_thirds,
    }

    plan = in_whole_amounts(plan_with([none, none, none]))
    (id, proposals) = ("cents", List.filled(5, even_thirds))
    start_on_earlier([SavedRound { id, plan, stage: :closed(outcome), proposals }])
    tab = signed_in("ann").open_tab("/rounds/{id}")
    expect column_in(tab, "Award") == ["$333.34", "$333.33", "$333.33"]
  })
}

// ## A cause that's listed twice

test "an early draft with a cause listed twice isn't opened, nor is its copy, until it's mended"
    with test_tabs {
  play(() => {
    start_on_earlier([SavedRound { id: "twice", plan: with_food_bank_twice() }])
    admin = signed_in("admin")
    id = if each(false, true) { admin.send(Server.drafts.duplicate("twice")) } else { "twice" }
    tab = admin.open_tab("/rounds/{id}")
    tab.click("Open to members")
    tab.type("Closing time", "2027-03-09T18:00")
    tab.click("Open the round")
    expect stage_of(admin, id) is :draft
      and tab.has_text(css("dialog"), "Food bank is listed twice.")

    for label in ["Not yet", "Edit"] { tab.click(label) }
    tab.type("Name of cause 2", "Shelter")
    for label in ["Save draft", "Open to members"] { tab.click(label) }
    tab.type("Closing time", "2027-03-09T18:00")
    tab.click("Open the round")
    expect stage_of(admin, id) is :open(_)
  })
}

test "of two repeated causes, opening names the first listed, and saving marks the first repeat"
    with test_tabs {
  plan = plan_listing(["Food bank", "River trust", "River  trust", "Food  bank"])
  play(() => {
    start_on_earlier([SavedRound { id: "twice", plan }])
    admin = signed_in("admin")
    expect admin.send(Server.schedule.open("twice", Seen.of(plan), march(3))) fails e
      and e.message == "Food bank is listed twice."

    tab = admin.open_tab("/rounds/twice/edit")
    tab.click("Save draft")
    expect tab.texts(css(".field-error")) == ["That cause is already listed."]
    expect tab.attribute("Name of cause 3", "aria-invalid") == "true"
  })
}

test "a round that was already opened with a cause listed twice takes proposals, and closes"
    with test_tabs {
  play(() => {
    (id, stage) = ("twice", each(Stage.open(march(3)), :stalled))
    start_on_earlier([SavedRound { id, plan: with_food_bank_twice(), stage }])
    admin = signed_in("admin")
    move_closing(admin, id, march(4))
    for name in five_members { propose(signed_in(name), id, [500, 300, 100]) }
    wait(82h)
    tab = signed_in("ann").open_tab("/rounds/{id}")
    expect tab.texts(css(".bar.award")) == ["$500.00", "$300.00", "$100.00"]
  })
}
