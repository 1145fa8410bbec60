// Scenes run the real main on a simulated network, disk and clock.
import test_tabs { BrowserTab, css, open_tab }
import server/scenarios
import ./account { joined, signed_in }  // `joined` is for stet eval
import ./drafts
import ./plan { spring_plan }
import ./schedule { open_round }

// Starts the server and runs a scene. Its mail goes to a simulated relay, the peer "smtp".
pub fn play(scene: fn()) {
  settings: [Str] = [
    "ADMIN_EMAIL=admin@example.com",
    "ADMIN_PASSWORD=a-password",
    "SMTP={scenarios.mail_relay_address("smtp")}",
    "MAIL_FROM=app@example.com",
    "SITE_URL=https://app.example",
  ]

  scenarios.run(main, settings: settings, scene)
}

test "a visitor tries the method, and finds that exaggerating gains nothing"
    with scenarios, test_tabs {
  play(() => {
    tab = open_tab("/how-it-works")
    expect tab.texts(css(".amount")) == ["$450", "$400", "$150"]
    expect tab.value("Slide the phantoms") == "850"
    expect tab.texts(css(".stats dd")) == ["$150", "$280"]

    // The picture has zero at 260, and a unit for each $4.
    tab.type("Slide the phantoms", "600")
    expect tab.texts(css(".amount")) == ["$400", "$300", "$100"]
    expect tab.is_visible("The medians total $800: too little")
    expect [260, 210, 160, 110].map(y => tab.count(css(".phantom[y1='{y}']"))) == [3, 1, 1, 1]
    expect [160, 185, 235].all(y => tab.count(css(".median[y1='{y}']")) == 1)
    expect tab.count(css("circle.own[cy='10']")) == 1
    tab.type("Slide the phantoms", "1000")
    expect tab.is_visible("The medians total $1,050: too much")

    tab.click("Stop at the fund")
    tab.type("Your amount for the choir", "300")
    expect tab.is_visible("The medians total $1,000: just right")
    expect tab.texts(css(".stats dd")) == ["$150", "$140"]
  })
}

test "a visitor reads a worked example of a drop, a limit and a cause that's kept"
    with scenarios, test_tabs {
  play(() => {
    steps = open_tab("/how-it-works").texts(css(".worked li"))
    expect steps.first()
      == "The medians are $400 for the food bank, $300 for the shelter, $250 for the choir and $50 for the orchard. All four are in."
    expect steps.last()
      == "The awards are $400 for the food bank, $327.27 for the shelter, $272.73 for the choir and $0 for the orchard."
  })
}

test "a visitor reads how whole amounts are rounded" with scenarios, test_tabs {
  play(() => {
    tab = open_tab("/how-it-works")
    expect tab.is_visible("Whole amounts")
    expect tab.has_text(css("main"), "every award is then rounded down to whole dollars")
  })
}

// ## Work that hasn't been saved
// Add a case for each new form that takes more than a moment to fill in.

type Work = typed_amount | slid_amount | even_split | new_round | added_cause | removed_cause
type Exit = reload | link_and_back | link_and_address

fn Work.begin(self, board: scenarios.TestClient) -> BrowserTab {
  tab = board.open_tab(match self {
    :typed_amount | :slid_amount | :even_split => "/rounds/{open_round(board)}"
    :new_round => "/rounds/new"
    :added_cause | :removed_cause => "/rounds/{board.send(Server.drafts.add(spring_plan()))}/edit"
  })

  match self {
    :typed_amount => tab.type("Amount for Library", "250")
    :slid_amount => tab.type("Percent for Library", "25")
    :even_split => tab.click("Split evenly")
    :new_round => tab.type("Name of cause 2", "Shelter")
    :added_cause => {
      tab.click("Add a cause")
      tab.type("Name of cause 4", "Shelter")
    }
    :removed_cause => tab.click("Remove cause 1")
  }

  tab
}

// `screen` writes each field as <label: "value">.
fn fields_in(tab: BrowserTab) -> List<Text> {
  tab.screen().split('<').list()[1..].map(rest => Text(rest.cut('>').0))
}

test "however someone leaves a form, they're asked first, or their work is there when they return"
    with scenarios, test_tabs {
  set_time_limit(5m)
  (work, exit) = (each(Work.all), each(Exit.all))
  play(() => {
    tab = work.begin(signed_in("admin"))
    (address, entered) = (tab.address(), fields_in(tab))
    if exit is :reload { tab.reload() } else { tab.click("How it works") }
    was_asked = not tab.browser_messages().is_empty()
    if not was_asked and exit is :link_and_back { tab.back() }
    if not was_asked and exit is :link_and_address { tab.visit(address) }
    expect was_asked or fields_in(tab) == entered
  })
}
