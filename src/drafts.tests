import test_tabs { BrowserTab, css }
import server/scenarios { TestClient }
import ./account { joined, sign_in_by_form, signed_in }
import ./main { play }
import ./people { invited }
import ./plan { spring_plan }
import ./rounds

with scenarios

pub fn set_fund(board: TestClient, id: Str, fund: money.Fund) {
  saved = board.send(Server.drafts.plan_of(id))
  _ = board.send(Server.drafts.update(id, Edit.of(saved, Plan { ..saved, fund })))
}

test "only the board can see or touch a draft" {
  play(() => {
    id = invited("bea", :board).0.send(Server.drafts.add(spring_plan()))
    for outsider in [invited("ann").0, joined("mal")] {
      expect outsider.send(Server.rounds.list()).is_empty()
      expect outsider.send(Server.rounds.one(id)) fails e and e.kind is :not_found
      expect outsider.send(Server.drafts.plan_of(id)) fails e and e.kind is :forbidden
      expect outsider.send(Server.drafts.add(spring_plan())) fails e and e.kind is :forbidden
      expect outsider.send(Server.drafts.duplicate(id)) fails e and e.kind is :forbidden
      expect outsider.send(Server.drafts.update(id, Edit.of(spring_plan(), spring_plan()))) fails e
        and e.kind is :forbidden
      expect outsider.send(Server.drafts.delete(id, Seen.of(spring_plan()))) fails e
        and e.kind is :forbidden
    }
  })
}

test "a draft isn't edited or deleted from a screen that's out of date" {
  play(() => {
    admin = signed_in("admin")
    id = admin.send(Server.drafts.add(spring_plan()))
    set_fund(admin, id, 9000)
    renaming = Edit.of(spring_plan(), Plan { ..spring_plan(), title: "May giving" })
    expect admin.send(Server.drafts.update(id, renaming)) fails e and e.code == "changed_elsewhere"
    expect admin.send(Server.drafts.delete(id, Seen.of(spring_plan()))) fails e
      and e.code == "changed_elsewhere"
  })
}

test "two causes can't have the same name, however it's spelled, or the same id" {
  play(() => {
    admin = signed_in("admin")
    var same_name = spring_plan(), same_id = spring_plan()
    same_name.causes[2].name = " FOOD BANK"
    same_id.causes[2].id = 1
    id = admin.send(Server.drafts.add(spring_plan()))
    for plan in [same_name, same_id] {
      expect admin.send(Server.drafts.add(plan)) fails e
        and e.message == "That cause is already listed."
      expect admin.send(Server.drafts.update(id, Edit.of(spring_plan(), plan))) fails e
        and e.message == "That cause is already listed."
    }
  })
}

test "a duplicate is a draft of its own" {
  play(() => {
    admin = signed_in("admin")
    original = admin.send(Server.drafts.add(spring_plan()))
    set_fund(admin, admin.send(Server.drafts.duplicate(original)), 50)
    expect admin.send(Server.rounds.list()).map(round => "{round.plan.fund}") == ["50.00", "900.00"]
  })
}

// ## Through the page

fn fill_in_plan(tab: BrowserTab) {
  tab.click("New round")
  tab.type("Title", "Harvest fund")
  tab.type("Sum set aside", "1250.50")
  tab.type("Name of cause 1", "Choir")
  tab.type("Name of cause 2", "Orchard")
}

test "the board drafts a round, rearranges its causes, and deletes it" with test_tabs {
  play(() => {
    tab = signed_in("admin").open_tab("/")
    fill_in_plan(tab)
    tab.type("Currency", "eur")
    tab.click("Add a cause")
    tab.type("Name of cause 3", "Shelter")
    tab.click("Save draft")
    expect tab.is_visible("€1,250.50")
    expect tab.texts(css(".cause")) == ["Choir", "Orchard", "Shelter"]

    tab.click("Edit")
    tab.click("Remove cause 2")
    tab.press_in("Move Shelter", "space")
    tab.press("arrowup")
    tab.press("space")
    tab.click("Save draft")
    expect tab.texts(css(".cause")) == ["Shelter", "Choir"]

    tab.click("Rounds")
    expect tab.is_visible("€1,250.50 for 2 causes")
    tab.click("New round")
    expect tab.value("Currency") == "eur"
    tab.click("Cancel")

    for label in ["Harvest fund", "More", "Delete the draft", "Delete"] { tab.click(label) }
    expect tab.is_visible("No rounds yet")
  })
}

test "a mistake in a draft is explained, and what was typed stays" with test_tabs {
  play(() => {
    tab = signed_in("admin").open_tab("/")
    fill_in_plan(tab)
    tab.type("Sum set aside", "0")
    tab.click("Save draft")
    expect tab.is_visible("Enter an amount from 0.01 to a billion.")

    tab.type("Sum set aside", "10")
    tab.type("Name of cause 2", "choir")
    tab.click("Save draft")
    expect tab.is_visible("That cause is already listed.")

    tab.click("Remove cause 2")
    tab.click("Save draft")
    expect tab.has_text(css("form"), "List from 2 to 40 causes.")
    expect tab.value("Title") == "Harvest fund"
  })
}

test "the board doesn't lose a list of causes by reloading" with test_tabs {
  play(() => {
    tab = signed_in("admin").open_tab("/")
    fill_in_plan(tab)
    tab.click("Add a cause")
    tab.type("Name of cause 3", "Shelter")
    tab.reload()
    expect tab.value("Title") == "Harvest fund" and tab.value("Name of cause 3") == "Shelter"
  })
}

test "a form that was saved, canceled or signed out of starts blank the next time" with test_tabs {
  play(() => {
    tab = signed_in("admin").open_tab("/")
    fill_in_plan(tab)
    ending = each("Save draft", "Cancel", "Sign out")
    tab.click(ending)
    if ending == "Sign out" { sign_in_by_form(tab, "admin", "a-password") }
    tab.visit("/rounds/new")
    expect tab.value("Title") == "" and not tab.screen().contains("Orchard")
  })
}
