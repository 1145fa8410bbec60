// The form in which a member divides the fund. What the server accepts is in proposals.tests.
import calls { Edit, Seen }
import test_tabs { BrowserTab, css }
import server/scenarios { wait }
import ../share/entries
import ../share/money
import ./account { signed_in }
import ./drafts
import ./main { play }
import ./people { invited }
import ./plan { Cause, Plan, in_whole_amounts, plan_with, spring_plan }
import ./proposals { count_for, propose, sent_by, withdraw_from }
import ./rounds
import ./schedule { cancel_round, march, open_round }

with scenarios

// Opens a round on this plan, and the admin's page for it.
fn form_for(plan: Plan) -> BrowserTab {
  admin = signed_in("admin")
  admin.open_tab("/rounds/{open_round(admin, plan: plan)}")
}

fn causes_in(tab: BrowserTab) -> List<Text> { tab.texts(css(".entry .cause strong")) }

// Types these amounts, from the first cause down.
pub fn fill_in(tab: BrowserTab, amounts: [Text]) {
  causes = causes_in(tab)
  for at, amount in amounts { tab.type("Amount for {causes[at]}", amount) }
}

fn amounts_in(tab: BrowserTab) -> List<Text> {
  causes_in(tab).map(name => tab.value("Amount for {name}"))
}

fn scale(tab: BrowserTab, amounts: [Text]) -> List<Text> {
  fill_in(tab, amounts)
  tab.click("Scale to fit")
  amounts_in(tab)
}

fn marked_in(tab: BrowserTab) -> List<Text> {
  causes_in(tab).filter(name => tab.attribute("Amount for {name}", "aria-invalid") == "true")
}

test "a member types a proposal, sends it, replaces it and withdraws it" with test_tabs {
  play(() => {
    (id, (ann, _)) = (open_round(signed_in("admin")), invited("ann"))
    tab = ann.open_tab("/")
    expect tab.is_visible("Make your proposal")
    tab.click("Spring giving")
    expect tab.texts(css("#proposal hgroup p"))
      == ["Nobody else is shown your proposal, though an award may equal an amount in it."]
    tab.type("Amount for Food bank", "600")
    expect tab.is_visible("$300.00 left to give") and tab.is_disabled("Send my proposal")
    expect tab.attribute(css(".track div"), "style") is some(style) and style.contains("66.6")
    tab.type("Amount for River trust", "300.01")
    expect tab.is_visible("$0.01 too much") and tab.is_disabled("Send my proposal")
    tab.type("Amount for River trust", "300")
    expect tab.texts(css(".share")) == ["66.7%", "0%", "33.3%"]
    tab.click("Send my proposal")
    expect sent_by(ann, id) == [600_00, 0, 300_00]
      and tab.is_visible("This is the proposal that counts")

    tab.click("Rounds")
    expect tab.is_visible("Your proposal is in")
      and tab.has_text(css(".round"), "1 proposal so far")
    tab.click("Spring giving")
    expect amounts_in(tab) == ["600.00", "0.00", "300.00"]
    tab.click("Split evenly")
    expect tab.is_visible("It all adds up, but it isn't sent yet")
    tab.click("Replace my proposal")
    expect sent_by(ann, id) == [300_00, 300_00, 300_00]

    tab.click("Withdraw")
    tab.click("Withdraw it")
    expect count_for(ann, id) == 0 and amounts_in(tab) == ["", "", ""]
  })
}

test "the sliders stop at the fund, and scaling keeps the proportions" with test_tabs {
  play(() => {
    tab = form_for(spring_plan())
    tab.type("Amount for Food bank", "100.01")
    tab.type("Percent for Library", "25")
    tab.type("Percent for River trust", "100")
    expect amounts_in(tab) == ["100.01", "225.00", "574.99"]
    expect tab.value("Percent for River trust") == "64"

    tab.click("Clear")
    expect tab.is_visible("$900.00 left to give") and amounts_in(tab) == ["", "", ""]
    tab.type("Amount for Food bank", "4")
    tab.type("Amount for Library", "3")
    tab.click("Scale to fit")
    expect amounts_in(tab) == ["514.29", "385.71", "0.00"]
  })
}

test "someone with only a keyboard can find out what Scale to fit does" with test_tabs {
  play(() => {
    tab = form_for(spring_plan())
    tab.type("Amount for Food bank", "4")
    tab.press_in("Split evenly", "tab")
    wait(1s)
    expect tab.is_focused("Scale to fit")
    expect tab.is_visible("Keep your proportions, and make them add up to the fund")
  })
}

test "the largest round that's allowed can be drafted, opened and divided" with test_tabs {
  play(() => {
    admin = signed_in("admin")
    longest =
      List.filled_by(40, id => Cause { id, name: "Cause {id}", description: "🌱".repeat(600) })
    plan = Plan { title: "Largest", fund: 1_000_000_000, causes: longest }
    id = admin.send(Server.drafts.add(plan))
    _ = admin.send(Server.drafts.update(id, Edit.of(plan, plan)))
    admin.send(Server.schedule.open(id, Seen.of(plan), march(3)))

    tab = admin.open_tab("/rounds/{id}")
    tab.type("Amount for Cause 39", "4,200.50")
    expect tab.is_visible("$999,995,799.50 left to give")
    tab.click("Split evenly")
    tab.click("Send my proposal")
    expect sent_by(admin, id) is some(sent) and sent.all(cents => cents == 25_000_000_00)
  })
}

test "a canceled round still shows a member their proposal, and can be copied" with test_tabs {
  play(() => {
    admin = signed_in("admin")
    id = open_round(admin)
    propose(admin, id, [600, 0, 300])
    cancel_round(admin, id)
    tab = admin.open_tab("/rounds/{id}")
    expect tab.texts(css(".list li > span"))
      == ["You proposed $600.00", "You proposed $0.00", "You proposed $300.00"]

    tab.click("Copy to a new round")
    tab.type("Title", "Second try")
    tab.click("Save draft")
    expect admin.send(Server.rounds.list())
        .map(round => "{round.plan.title}: {round.proposal_count}")
      == ["Second try: 0", "Spring giving: 1"]
  })
}

// ## Limits and a smallest grant

test "an amount over its limit or under the smallest grant is marked, and can't be sent"
    with test_tabs {
  play(() => {
    tab = form_for(plan_with([200, none, none], 100))
    expect tab.is_visible("Give each cause nothing, or at least $100.00.")
    fill_in(tab, ["200.01", "699.99", "100"])
    expect marked_in(tab) == ["A"] and tab.texts(css(".field-error")) == ["Give at most $200.00."]
    expect tab.is_visible("Check the amount for A") and tab.is_disabled("Send my proposal")

    fill_in(tab, ["200", "700.01", "99.99"])
    expect marked_in(tab) == ["C"] and tab.is_disabled("Send my proposal")
    expect tab.texts(css(".field-error")) == ["Give nothing, or at least $100.00."]

    // The form's own mark for a mistyped entry comes and goes without losing ours.
    tab.type("Amount for C", "lots")
    tab.click("Send my proposal")
    expect marked_in(tab) == ["C"] and tab.count(css(".field-error")) == 1
    tab.type("Amount for C", "5")
    tab.press_in("Amount for C", "tab")
    expect marked_in(tab) == ["C"] and tab.count(css(".field-error")) == 1

    fill_in(tab, ["200", "700", "100"])
    expect marked_in(tab).is_empty() and tab.count(css(".field-error")) == 0
    tab.click("Send my proposal")
    expect tab.is_visible("This is the proposal that counts")
  })
}

test "the sliders, Split evenly and Scale to fit stop a cause at its limit" with test_tabs {
  play(() => {
    tab = form_for(plan_with([200, none, none], 100))
    for percent in ["50", "90"] {
      tab.type("Percent for A", percent)
      expect amounts_in(tab) == ["200.00", "", ""] and tab.value("Percent for A") == "20"
    }

    tab.click("Split evenly")
    expect amounts_in(tab) == ["200.00", "400.00", "400.00"] and tab.is_disabled("Scale to fit")

    expect scale(tab, ["100", "100", "0"]) == ["200.00", "800.00", "0.00"]
    expect scale(tab, ["400", "450", "150"]) == ["200.00", "600.00", "200.00"]
    expect scale(tab, ["100", "0", "0"]) == ["200.00", "0.00", "0.00"]
    expect tab.is_visible("$800.00 left to give")
    expect scale(tab, ["0", "19", "1"]) == ["0.00", "950.00", "50.00"]
    expect marked_in(tab) == ["C"] and tab.is_disabled("Send my proposal")
  })
}

// ## Whole amounts

test "with Whole amounts, cents are marked and refused, and the proposal before stands"
    with test_tabs {
  play(() => {
    admin = signed_in("admin")
    id = open_round(admin, plan: in_whole_amounts(plan_with([none, none, none])))
    propose(admin, id, [600, 400, 0])
    tab = admin.open_tab("/rounds/{id}")
    expect tab.is_visible("Use whole amounts, with no cents.")
    fill_in(tab, ["500", "299.50", "200.50"])
    expect marked_in(tab) == ["B", "C"] and tab.is_disabled("Replace my proposal")
    expect tab.count(css(".field-error", text: "Give a whole amount, with no cents.")) == 2
    expect tab.is_visible("Check the amount for B")

    expect propose(admin, id, [500, 299.50, 200.50]) fails e
      and e.message == "Your amount for B has cents, and this round takes only whole amounts."
    expect sent_by(admin, id) == [600_00, 400_00, 0]

    tab.click("Scale to fit")
    expect amounts_in(tab) == ["500.00", "300.00", "200.00"] and marked_in(tab).is_empty()
    tab.click("Replace my proposal")
    expect sent_by(admin, id) == [500_00, 300_00, 200_00]
  })
}

test "an amount with cents is marked for those alone, and the server names the first misfit"
    with test_tabs {
  play(() => {
    admin = signed_in("admin")
    id = open_round(admin, plan: in_whole_amounts(plan_with([200, none, none], 100)))
    (tab, no_cents) = (admin.open_tab("/rounds/{id}"), "Give a whole amount, with no cents.")
    fill_in(tab, ["200.50", "700", "99.50"])
    expect marked_in(tab) == ["A", "C"] and tab.texts(css(".field-error")) == [no_cents, no_cents]
    expect propose(admin, id, [200.50, 700, 99.50]) fails e
      and e.message == "Your amount for A has cents, and this round takes only whole amounts."

    fill_in(tab, ["250", "650.50", "99.50"])
    expect tab.texts(css(".field-error")) == ["Give at most $200.00.", no_cents, no_cents]
    expect propose(admin, id, [250, 650.50, 99.50]) fails e
      and e.message == "Your amount for A is over its limit of 200.00 USD."
  })
}

test "with Whole amounts, the form's odd dollars go as the awards' do, within the limits"
    with test_tabs {
  play(() => {
    expect scale(form_for(in_whole_amounts(plan_with([none, none, none]))), ["100", "200", "400"])
      == ["143.00", "286.00", "571.00"]

    tab = form_for(in_whole_amounts(plan_with([101, none, none, none])))
    tab.click("Split evenly")
    expect amounts_in(tab) == ["101.00", "300.00", "300.00", "299.00"]
    expect scale(form_for(in_whole_amounts(plan_with([101, none, none]))), ["0.50", "0", "0"])
      == ["101.00", "0.00", "0.00"]
  })
}

test "with Whole amounts, a slider rounds down, and doesn't stick on a small fund" with test_tabs {
  play(() => {
    tab = form_for(in_whole_amounts(Plan { ..plan_with([none, none, none]), fund: 1001 }))
    tab.type("Percent for A", "50")
    expect amounts_in(tab) == ["500.00", "", ""]
    tab.type("Amount for B", "0.25")
    tab.type("Percent for C", "100")
    expect amounts_in(tab) == ["500.00", "0.25", "500.00"]

    small = form_for(in_whole_amounts(Plan { ..plan_with([none, none, none]), fund: 25 }))
    for _ in 0..9 { small.press_in("Percent for A", "arrowright") }
    expect amounts_in(small) == ["2.00", "", ""] and small.value("Percent for A") == "9"
  })
}

type Dollars = Int where 1 <= it <= 1200
type TypedCents = Int where 1 <= it <= 600_00
type Percent = Int where 0 <= it <= 100
type Aid = split_evenly | scale_to_fit | slider(Percent)

test "with Whole amounts, whatever the form fills in is whole, and less than a dollar from the cents" (
  fund: Dollars,
  limit: Dollars,
  typed: [TypedCents; 3],
  aid: Aid,
) with test_tabs {
  set_time_limit(5m)
  play(() => {
    plan = Plan {
      ..plan_with([entries.amount(limit * 100), none, none]),
      fund: entries.amount(fund * 100),
    }

    [exact, whole] = [copy plan, in_whole_amounts(plan)].map(either => {
      tab = form_for(either)
      fill_in(tab, typed.map(cents => "{entries.amount(cents)}"))
      match aid {
        :split_evenly => tab.click("Split evenly")
        :scale_to_fit => if tab.is_enabled("Scale to fit") { tab.click("Scale to fit") }
        :slider(percent) => {
          // A slider that's already there wouldn't be moved.
          if tab.value("Percent for A") == "{percent}" { tab.type("Amount for A", "0") }
          tab.type("Percent for A", "{percent}")
        }
      }

      amounts_in(tab).map(text => (money.Money.read(text) else never).units)
    }) else never

    for at in 0..if aid is :slider(_) { 1 } else { 3 } {
      expect whole[at] % 100 == 0 and (whole[at] - exact[at]).abs() < 100
    }

    expect whole[0] <= limit * 100
    expect if aid is :slider(_) { whole[0] <= exact[0] } else { whole.sum() == fund * 100 }
  })
}

// ## Entries that aren't amounts

test "an entry that isn't an amount stops the proposal" with test_tabs {
  play(() => {
    admin = signed_in("admin")
    id = open_round(admin)
    tab = admin.open_tab("/rounds/{id}")
    tab.type("Amount for Food bank", "900")
    tab.type("Amount for Library", each("-5", "lots", "0.001"))
    tab.click("Send my proposal")
    expect tab.count(css(".field-error")) == 1 and sent_by(admin, id) is none
  })
}

test "an amount that's typed with a currency sign isn't scaled to nothing" with test_tabs {
  play(() => {
    tab = form_for(spring_plan())
    tab.type("Amount for Food bank", "600")
    tab.type("Amount for Library", "$300")
    expect tab.is_disabled("Scale to fit") and not tab.is_visible("$300.00 left to give")
  })
}

// Things that a member might type. The last four aren't amounts, and mustn't be taken for any.
table Typing | text: Str | dollars: Int? {
  blank      | ""        | 0
  space      | " "       | 0
  zero       | "0"       | 0
  third      | "300"     | 300
  two_thirds | "600.00"  | 600
  all        | " 900 "   | 900
  with_sign  | "$300"    | none
  word       | "lots"    | none
  negative   | "-5"      | none
  too_exact  | "0.001"   | none
}

fn balance_for(typed: [Typing]) -> Text {
  if typed.find_where(entry => entry.dollars is none) is some(at) {
    return "Check the amount for {spring_plan().causes[at].name}"
  }

  left = 900 - typed.sum(entry => entry.dollars else never)
  if left > 0 { return "${left.with_commas()}.00 left to give" }
  if left < 0 { return "${(-left).with_commas()}.00 too much" }
  if typed[0] is :all {
    "This is the proposal that counts"
  } else {
    "It all adds up, but it isn't sent yet"
  }
}

test "the balance is true of whatever is typed, and only amounts are scaled" (typed: [Typing; 3])
    with test_tabs {
  play(() => {
    admin = signed_in("admin")
    id = open_round(admin)
    propose(admin, id, [900, 0, 0])
    tab = admin.open_tab("/rounds/{id}")
    fill_in(tab, typed.map(entry => Text(entry.text)))
    expect tab.texts(css(".balance p")) == [balance_for(typed)]

    mistakes = typed.count(entry => entry.dollars is none)
    if mistakes > 0 {
      expect tab.is_disabled("Scale to fit")
      tab.click("Replace my proposal")
      expect tab.count(css(".field-error")) == mistakes and sent_by(admin, id) == [900_00, 0, 0]
    }
  })
}

// ## Bad networks, other devices and leaving the page

test "a proposal gets through, whatever the network does" with test_tabs {
  play(() => {
    admin = signed_in("admin")
    id = open_round(admin)
    tab = admin.open_tab("/rounds/{id}")
    tab.click("Split evenly")
    tab.set_network(each(:lost_request(1), :lost_reply(1), :repeat(5s)))
    tab.click("Send my proposal")
    wait(45s)
    expect count_for(admin, id) == 1 and tab.is_visible("This is the proposal that counts")
  })
}

test "a proposal that a phone was slow to deliver doesn't come back after a withdrawal"
    with test_tabs {
  play(() => {
    admin = signed_in("admin")
    id = open_round(admin)
    phone = admin.open_tab("/rounds/{id}")
    phone.click("Split evenly")
    phone.set_network(:late_request(5m))
    phone.click("Send my proposal")
    phone.close()

    propose(admin, id, [0, 900, 0])
    withdraw_from(admin, id)
    wait(6m)
    expect sent_by(admin, id) is none
  })
}

test "a member is asked before they replace what they sent from another device" with test_tabs {
  play(() => {
    admin = signed_in("admin")
    id = open_round(admin)
    tab = admin.open_tab("/rounds/{id}")
    tab.type("Amount for Food bank", "900")
    propose(admin, id, [0, 450, 450])
    wait(2s)
    tab.click("Replace my proposal")
    expect sent_by(admin, id) == [0, 450_00, 450_00]
    tab.click("Keep mine")
    tab.click("Replace my proposal")
    expect sent_by(admin, id) == [900_00, 0, 0]
  })
}

test "a member doesn't lose their amounts by reading how it works" with test_tabs {
  play(() => {
    tab = form_for(spring_plan())
    tab.click("Split evenly")
    tab.click("How it works")
    if tab.address() == "/how-it-works" { tab.back() }
    expect amounts_in(tab) == ["300.00", "300.00", "300.00"]
  })
}

test "a member isn't asked before leaving if there's nothing to lose" with test_tabs {
  play(() => {
    tab = form_for(spring_plan())
    presses = ["Split evenly", "Send my proposal", "Withdraw", "Withdraw it"]
    for label in presses[..each(0, 2, 4)] { tab.click(label) }
    tab.click("How it works")
    expect tab.address() == "/how-it-works" and tab.browser_messages().is_empty()
  })
}
