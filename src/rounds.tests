import calls
import test_tabs { BrowserTab, css, open_blank_tab, open_tab }
import server/scenarios { anonymous }
import ../share/entries
import ../share/money { Amount, Currency }
import ./account { join_by_form, signed_in }
import ./drafts
import ./main { is_cut_off, play, screen_widths }
import ./plan { Cause, plan_with, spring_plan }
import ./proposals { propose }
import ./samples { Sample, closed_with }
import ./schedule { cancel_round, closing_call, open_round }

with scenarios

test "someone who joins is told to wait, and a sign-out clears every tab" with test_tabs {
  play(() => {
    tab = open_tab("/")
    join_by_form(tab, "ann")
    expect tab.is_visible("Waiting for the board")
    open_tab("/").click("Sign out")
    expect tab.is_visible("Sign in") and not tab.is_visible("Waiting for the board")
  })
}

test "a visitor can't list the rounds" {
  play(() => {
    expect anonymous().send(Server.rounds.list()) fails e and e.kind is :signed_out
  })
}

test "the first screen puts open rounds first, and shows drafts only to the board" with test_tabs {
  play(() => {
    Sample { id, admin, ann, .. } = Sample()
    admin.send(closing_call(id))
    _ = open_round(admin)
    causes = List.filled_by(7, at => Cause { id: at, name: "Cause {at}" })
    _ = admin.send(Server.drafts.add(Plan { ..spring_plan(), causes }))

    (tab, office) = (ann.open_tab("/"), admin.open_tab("/"))
    expect tab.texts(css(".badge")) == ["Open", "Closed"]
    expect tab.texts(css(".next")) == ["Make your proposal", "See the awards"]
    expect tab.texts(css(".preview strong")) == ["$390.00", "$300.00", "$210.00"]
    expect not tab.is_visible("New round") and not tab.is_visible("People")
    expect office.texts(css(".badge")) == ["Open", "Draft", "Closed"]
    expect office.is_visible("and 2 more")
  })
}

// ## Sums on narrow screens

test "on a phone, the fund isn't printed over the smallest grant" with test_tabs {
  (fund, smallest_grant) = each<(money.Fund, money.Grant)>((25_000, 500), (1_000_000, 300_000))
  play(() => {
    admin = signed_in("admin")
    plan = Plan { ..plan_with([none, none], smallest_grant), fund, currency: :chf }
    tab = admin.open_tab("/rounds/{open_round(admin, plan: plan)}")
    tab.resize(390, 800)
    expect not is_cut_off(tab)
  })
}

fn expect_readable(tab: BrowserTab) {
  for width in screen_widths {
    tab.resize(width, 800)
    expect not is_cut_off(tab)
  }
}

test "a round's sums can be read in full on each screen, at every width" with test_tabs {
  set_time_limit(5m)

  // The last is the longest way to write a sum: CHF 1,00,00,00,000.00.
  (dollars, currency, language) = each<(Int, Currency, Str)>(
    (25_000, :chf, "en-US"),
    (1_000_000, :usd, "en-US"),
    (1_000_000_000, :chf, "en-US"),
    (1_000_000_000, :chf, "en-IN"),
  )
  (fund, smallest_grant) = (entries.amount(dollars * 100), entries.amount(dollars * 30))
  plan = Plan { ..plan_with([fund, smallest_grant, none], smallest_grant), fund, currency }
  (all_for_a, all_for_c): (List<Amount>, List<Amount>) = ([fund, 0, 0], [0, 0, fund])
  play(() => {
    admin = signed_in("admin")

    // The third cause is dropped, which gives the table all of its columns.
    closed = closed_with(admin, plan, List.filled(4, all_for_a) + [all_for_c])
    (open, canceled) = (open_round(admin, plan: plan), open_round(admin, plan: plan))
    propose(admin, canceled, all_for_a)
    cancel_round(admin, canceled)
    draft = admin.send(Server.drafts.add(plan))

    open_blank_tab(browser: "phone").set_language(language)
    tab = admin.open_tab("/", browser: "phone")
    expect tab.screen().contains("1,00,00,00,000.00") == (language == "en-IN")
    expect_readable(tab)
    for path in [closed, canceled, "{draft}/edit", open] {
      tab.visit("/rounds/{path}")
      expect_readable(tab)
    }

    // One is over its limit, one is under the smallest grant, and they total far too much.
    for cause in ["A", "B"] { tab.type("Amount for {cause}", "{fund}") }
    tab.type("Amount for C", "1")
    expect_readable(tab)
  })
}

test "the words in a Limit field are level with those beside them" with test_tabs {
  play(() => {
    tab = signed_in("admin").open_tab("/rounds/new")
    middles = ["Name of cause 1", "Limit of cause 1", css("li:first-child .limit span")].map(
      target => {
        box = tab.bounding_box(target)
        box.y + box.height / 2.0
      }
    )

    expect middles.all(middle => (middle - middles[0]).abs() < 1.0)
  })
}
