import test_tabs { BrowserTab, css }
import server/scenarios { TestClient }
import ./account { joined, sign_in_by_form, signed_in }
import ./main { play }
import ./people { invited }
import ./plan { plan_with, spring_plan }
import ./rounds
import ./schedule { cancel_round, open_round, stage_of }

with scenarios

pub fn set_fund(board: TestClient, id: Str, fund: money.Fund) {
  saved = board.send(Server.drafts.plan_of(id))
  _ = board.send(Server.drafts.update(id, Edit.of(saved, Plan { ..saved, fund })))
}

test "only the board can see or touch a draft" {
  play(() => {
    id = invited("bea", :board).0.send(Server.drafts.add(spring_plan()))
    for outsider in [invited("ann").0, joined("mal")] {
      expect outsider.send(Server.rounds.list()).is_empty()
      expect outsider.send(Server.rounds.one(id)) fails e and e.kind is :not_found
      expect outsider.send(Server.drafts.plan_of(id)) fails e and e.kind is :forbidden
      expect outsider.send(Server.drafts.add(spring_plan())) fails e and e.kind is :forbidden
      expect outsider.send(Server.drafts.duplicate(id)) fails e and e.kind is :forbidden
      expect outsider.send(Server.drafts.update(id, Edit.of(spring_plan(), spring_plan()))) fails e
        and e.kind is :forbidden
      expect outsider.send(Server.drafts.delete(id, Seen.of(spring_plan()))) fails e
        and e.kind is :forbidden
    }
  })
}

test "a draft isn't edited or deleted from a screen that's out of date" {
  play(() => {
    admin = signed_in("admin")
    id = admin.send(Server.drafts.add(spring_plan()))
    set_fund(admin, id, 9000)
    renaming = Edit.of(spring_plan(), Plan { ..spring_plan(), title: "May giving" })
    expect admin.send(Server.drafts.update(id, renaming)) fails e and e.code == "changed_elsewhere"
    expect admin.send(Server.drafts.delete(id, Seen.of(spring_plan()))) fails e
      and e.code == "changed_elsewhere"
  })
}

test "two causes can't have the same name, however it's spelled, or the same id" {
  play(() => {
    admin = signed_in("admin")
    var same_name = spring_plan(), same_id = spring_plan()
    same_name.causes[2].name = " FOOD BANK"
    same_id.causes[2].id = 1
    id = admin.send(Server.drafts.add(spring_plan()))
    for plan in [same_name, same_id] {
      expect admin.send(Server.drafts.add(plan)) fails e
        and e.message == "That cause is already listed."
      expect admin.send(Server.drafts.update(id, Edit.of(spring_plan(), plan))) fails e
        and e.message == "That cause is already listed."
    }
  })
}

test "a duplicate is a draft of its own" {
  play(() => {
    admin = signed_in("admin")
    original = admin.send(Server.drafts.add(spring_plan()))
    set_fund(admin, admin.send(Server.drafts.duplicate(original)), 50)
    expect admin.send(Server.rounds.list()).map(round => "{round.plan.fund}") == ["50.00", "900.00"]
  })
}

// ## Through the page

fn fill_in_plan(tab: BrowserTab) {
  tab.click("New round")
  tab.type("Title", "Harvest fund")
  tab.type("Sum set aside", "1250.50")
  tab.type("Name of cause 1", "Choir")
  tab.type("Name of cause 2", "Orchard")
}

test "the board drafts a round, rearranges its causes, and deletes it" with test_tabs {
  play(() => {
    tab = signed_in("admin").open_tab("/")
    fill_in_plan(tab)
    tab.type("Currency", "eur")
    tab.click("Add a cause")
    tab.type("Name of cause 3", "Shelter")
    tab.click("Save draft")
    expect tab.is_visible("€1,250.50")
    expect tab.texts(css(".cause")) == ["Choir", "Orchard", "Shelter"]

    tab.click("Edit")
    tab.click("Remove cause 2")
    tab.press_in("Move Shelter", "space")
    tab.press("arrowup")
    tab.press("space")
    tab.click("Save draft")
    expect tab.texts(css(".cause")) == ["Shelter", "Choir"]

    tab.click("Rounds")
    expect tab.is_visible("€1,250.50 for 2 causes")
    tab.click("New round")
    expect tab.value("Currency") == "eur"
    tab.click("Cancel")

    for label in ["Harvest fund", "More", "Delete the draft", "Delete"] { tab.click(label) }
    expect tab.is_visible("No rounds yet")
  })
}

test "the board gives a draft limits and a smallest grant, and takes them off" with test_tabs {
  play(() => {
    admin = signed_in("admin")
    id = admin.send(Server.drafts.add(plan_with([none, none, none])))
    tab = admin.open_tab("/rounds/{id}")
    expect not tab.screen().contains("Limit") and not tab.is_visible("Smallest grant")

    tab.click("Edit")
    for mistake in ["0", "1,000,000,000.01"] {
      tab.type("Smallest grant (optional)", mistake)
      tab.type("Limit of cause 1", mistake)
      tab.click("Save draft")
      expect tab.count(css(".field-error", text: "Enter an amount from 0.01 to a billion.")) == 2
    }

    tab.type("Smallest grant (optional)", "0.01")
    tab.type("Limit of cause 1", "200.50")
    tab.type("Limit of cause 3", "1,000,000,000")
    tab.click("Save draft")
    expect admin.send(Server.drafts.plan_of(id)) == plan_with([200.50, none, 1_000_000_000], 0.01)
    expect tab.texts(css(".limit")) == ["Limit: $200.50", "Limit: $1,000,000,000.00"]

    tab.click("Edit")
    tab.type("Smallest grant (optional)", "")
    tab.type("Limit of cause 3", "")
    tab.click("Save draft")
    expect admin.send(Server.drafts.plan_of(id)) == plan_with([200.50, none, none])
  })
}

test "members see the limits and the smallest grant, and a copy has them too" with test_tabs {
  play(() => {
    (admin, plan) = (signed_in("admin"), plan_with([400, 400, 400], 300))
    id = open_round(admin, plan: plan)
    if each(false, true) { cancel_round(admin, id) }

    tab = invited("ann").0.open_tab("/rounds/{id}")
    expect tab.texts(css(".stats dt"))[1] == "Smallest grant"
    expect tab.texts(css(".stats dd"))[1] == "$300.00"
    expect tab.texts(css(".limit")) == ["Limit: $400.00", "Limit: $400.00", "Limit: $400.00"]
    expect admin.send(Server.drafts.plan_of(admin.send(Server.drafts.duplicate(id)))) == plan
  })
}

test "Whole amounts starts off, is fixed once the round opens, and goes with a copy"
    with test_tabs {
  play(() => {
    (admin, (ann, _)) = (signed_in("admin"), invited("ann"))
    office = admin.open_tab("/")
    fill_in_plan(office)
    office.type("Sum set aside", "1000")
    office.type("Currency", "eur")
    expect not office.is_checked("Whole amounts")
    office.click("Save draft")
    expect not office.screen().contains("whole amounts")

    for label in ["Edit", "Whole amounts", "Save draft", "Open to members"] { office.click(label) }
    office.type("Closing time", "2027-03-09T18:00")
    office.click("Open the round")
    rounds.ShownRound { id, plan, .. } = ann.send(Server.rounds.list())[0]
    tab = ann.open_tab("/rounds/{id}")
    expect tab.is_visible("€1,000.00") and tab.is_visible("The awards will be in whole amounts.")
    unchecking = Edit.of(plan, Plan { ..plan, whole_amounts: false })
    expect admin.send(Server.drafts.update(id, unchecking)) fails e
      and e.message == "This round has already been opened."
    expect not office.is_visible("Edit")

    for label in ["More", "Cancel the round", "Cancel it"] { office.click(label) }
    expect office.is_visible("The awards would have been in whole amounts.")
    office.click("Copy to a new round")
    expect office.is_checked("Whole amounts")
    for label in ["Whole amounts", "Save draft"] { office.click(label) }
    expect office.is_visible("Draft") and not office.screen().contains("whole amounts")

    office.visit("/rounds/new")
    expect not office.is_checked("Whole amounts")
  })
}

test "a mistake in a draft is explained, and what was typed stays" with test_tabs {
  play(() => {
    tab = signed_in("admin").open_tab("/")
    fill_in_plan(tab)
    tab.type("Sum set aside", "0")
    tab.click("Save draft")
    expect tab.is_visible("Enter an amount from 0.01 to a billion.")

    tab.type("Sum set aside", "10")
    tab.type("Name of cause 2", "choir")
    tab.click("Save draft")
    expect tab.is_visible("That cause is already listed.")

    tab.click("Remove cause 2")
    tab.click("Save draft")
    expect tab.has_text(css("form"), "List from 2 to 40 causes.")
    expect tab.value("Title") == "Harvest fund"
  })
}

test "the board doesn't lose a list of causes by reloading" with test_tabs {
  play(() => {
    tab = signed_in("admin").open_tab("/")
    fill_in_plan(tab)
    tab.click("Add a cause")
    tab.type("Name of cause 3", "Shelter")
    tab.reload()
    expect tab.value("Title") == "Harvest fund" and tab.value("Name of cause 3") == "Shelter"
  })
}

test "canceling an edit goes back to the draft, and forgets what was typed" with test_tabs {
  play(() => {
    admin = signed_in("admin")
    id = admin.send(Server.drafts.add(spring_plan()))
    tab = admin.open_tab("/rounds/{id}")
    tab.click("Edit")
    tab.type("Title", "May giving")
    tab.click("Cancel")
    expect tab.address() == "/rounds/{id}" and tab.texts(css("h1")) == ["Spring giving"]
    tab.click("Edit")
    expect tab.value("Title") == "Spring giving"
  })
}

test "a form that was saved, canceled or signed out of starts blank the next time" with test_tabs {
  play(() => {
    tab = signed_in("admin").open_tab("/")
    fill_in_plan(tab)
    ending = each("Save draft", "Cancel", "Sign out")
    tab.click(ending)
    if ending == "Sign out" { sign_in_by_form(tab, "admin", "a-password") }
    tab.visit("/rounds/new")
    expect tab.value("Title") == "" and not tab.screen().contains("Orchard")
  })
}
