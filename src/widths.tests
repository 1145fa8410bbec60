// What can be read on a narrow screen. These tests run in Chromium, since they measure the page.
import test_tabs { BrowserTab, css, open_blank_tab }
import server/scenarios
import ../share/money { Amount, Currency, Fund, Grant }
import ./account { joined, signed_in }
import ./drafts
import ./main { play }
import ./plan { Plan, plan_with }
import ./proposals { propose }
import ./samples { closed_with, no_limits, one_backs_d }
import ./schedule { cancel_round, open_round }

with scenarios

// These are on both sides of where each layout changes.
const screen_widths: [Int] = [320, 390, 480, 640, 641, 768, 769, 900, 1024, 1280]

// Whether the page scrolls sideways, or anything on it is cut off or spills out of its box.
fn is_cut_off(tab: BrowserTab) -> Bool {
  tab.overflows_horizontally(
    css("html, main :is(.card, .awards, p, li, li > *, small, dd, td:not(:has(button)), input)")
  )
}

fn expect_readable(tab: BrowserTab) {
  for width in screen_widths {
    tab.resize(width, 800)
    expect not is_cut_off(tab)
  }
}

// ## Sums

test "a round's sums can be read in full on each screen, at every width" with test_tabs {
  set_time_limit(5m)

  // The last is the longest way to write a sum: CHF 1,00,00,00,000.00.
  (fund, smallest_grant, currency, language) = each<(Fund, Grant, Currency, Str)>(
    (25_000, 500, :chf, "en-US"),
    (25_000, 7_500, :chf, "en-US"),
    (1_000_000, 300_000, :usd, "en-US"),
    (1_000_000, 300_000, :chf, "en-US"),
    (1_000_000_000, 300_000_000, :chf, "en-US"),
    (1_000_000_000, 300_000_000, :chf, "en-IN"),
  )
  plan = Plan { ..plan_with([fund, smallest_grant, none], smallest_grant), fund, currency }
  (all_for_a, all_for_c): (List<Amount>, List<Amount>) = ([fund, 0, 0], [0, 0, fund])
  play(() => {
    admin = signed_in("admin")

    // In all but the first case the third cause is dropped, which gives the table all of its
    // columns.
    closed = closed_with(admin, plan, List.filled(4, all_for_a) + [all_for_c])
    (open, canceled) = (open_round(admin, plan: plan), open_round(admin, plan: plan))
    propose(admin, canceled, all_for_a)
    cancel_round(admin, canceled)
    draft = admin.send(Server.drafts.add(plan))

    open_blank_tab(browser: "phone").set_language(language)
    tab = admin.open_tab("/", browser: "phone")
    expect tab.screen().contains("1,00,00,00,000.00") == (language == "en-IN")
    expect_readable(tab)
    for path in [closed, canceled, "{draft}/edit", open] {
      tab.visit("/rounds/{path}")
      expect_readable(tab)
    }

    // One is over its limit, one is under the smallest grant, and they total far too much.
    for cause in ["A", "B"] { tab.type("Amount for {cause}", "{fund}") }
    tab.type("Amount for C", "1")
    expect_readable(tab)
  })
}

test "a result's figures are a table where all its columns fit, and otherwise cards"
    with test_tabs {
  play(() => {
    admin = signed_in("admin")
    tab = admin.open_tab("/rounds/{closed_with(admin, plan_with(no_limits, 200), one_backs_d)}")
    for (width, is_table) in [(1280, true), (768, false)] {
      tab.resize(width, 800)
      cells = tab.bounding_boxes(css("tbody td"))
      expect cells.size == 4 * 8 and cells[..8].all(cell => cell.y == cells[0].y) == is_table
    }
  })
}

test "the words in a Limit field are level with those beside them" with test_tabs {
  play(() => {
    tab = signed_in("admin").open_tab("/rounds/new")
    middles = ["Name of cause 1", "Limit of cause 1", css("li:first-child .limit span")].map(
      target => {
        box = tab.bounding_box(target)
        box.y + box.height / 2.0
      }
    )

    expect middles.all(middle => (middle - middles[0]).abs() < 1.0)
  })
}

// ## Names and addresses

test "on a phone, the board can tell two applicants with one name apart" with test_tabs {
  play(() => {
    addresses: List<Text> = ["margaret.richardson@example.com", "margaret.richardson@example.org"]
    for address in addresses { _ = joined("Margaret Richardson", address: address) }
    office = signed_in("admin").open_tab("/people")
    office.resize(each(320, 390), 800)
    expect office.texts(css(".list small")) == addresses
    expect not office.overflows_horizontally(css("html, .list, .list *"))

    office.click("Let in {addresses[0]}")
    office.click("Turn down {addresses[1]}")
    expect not office.is_visible("Waiting to be let in")
  })
}

test "anyone's name and address can be read in full, however long, before and after they're decided on"
    with test_tabs {
  set_time_limit(5m)
  name = each("Ann", "Margaret Richardson ".repeat(5), "W".repeat(100))
  label = "w".repeat(60)
  address = each<Text>("ann@example.com", "{label}@{label}.{label}.{label}.org")
  play(() => {
    _ = joined(name, address: address)
    office = signed_in("admin").open_tab("/people")
    for is_waiting in [true, false] {
      if not is_waiting { office.click("Turn down {address}") }
      expect office.is_visible(address) and office.is_visible("Waiting to be let in") == is_waiting
      expect_readable(office)
    }
  })
}
