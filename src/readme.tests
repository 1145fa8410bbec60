// README.md's example of a round, press by press. Change the two together.
import test_tabs { BrowserTab, css, open_tab }
import server/scenarios { checkpoint }
import ./account { mailed_code, sign_in_by_form }
import ./main { play }
import ./proposal_form { fill_in }
import ./results { column_in }

with scenarios

// Returns the code in the link that they're sent.
fn invite_by_form(office: BrowserTab, name: Str) -> Text {
  since = checkpoint()
  office.click("Invite someone")
  office.type("Their name", name)
  office.type("Their email", "{name.lower_ascii()}@example.com")
  office.click("Invite")
  mailed_code(name, since)
}

fn send_by_form(tab: BrowserTab, amounts: [Text]) {
  tab.click("Spring giving")
  fill_in(tab, amounts)
  tab.click("Send my proposal")
}

test "a board runs a round from inviting its members to reading the awards" with test_tabs {
  set_time_limit(5m)
  play(() => {
    tab = open_tab("/")
    sign_in_by_form(tab, "admin", "a-password")
    tab.click("People")
    names: List<Text> = ["Ann", "Bo", "Cy", "Di"]
    codes = names.map(name => invite_by_form(tab, name))

    for label in ["Rounds", "New round", "Add a cause"] { tab.click(label) }
    tab.type("Title", "Spring giving")
    tab.type("Sum set aside", "1000")
    for at, cause in ["Food bank", "Shelter", "Choir"] { tab.type("Name of cause {at + 1}", cause) }

    for label in ["Save draft", "Open to members"] { tab.click(label) }
    tab.type("Closing time", "2027-03-08T18:00")
    for label in ["Open the round", "Rounds"] { tab.click(label) }
    send_by_form(tab, ["500", "400", "100"])

    proposals: List<List<Text>> = [
      ["600", "300", "100"],
      ["400", "450", "150"],
      ["450", "500", "50"],
      ["0", "0", "1000"],
    ]
    for at, name in names {
      tab.visit("/reset#{codes[at]}")
      tab.type("Password", "a-password")
      for label in ["Set password", "Sign in with it"] { tab.click(label) }
      sign_in_by_form(tab, name.lower_ascii(), "a-password")
      send_by_form(tab, proposals[at])
    }

    tab.click("Sign out")
    sign_in_by_form(tab, "admin", "a-password")
    for label in ["Spring giving", "Close now", "Close and count"] { tab.click(label) }
    expect tab.texts(css("figure strong")) == ["Food bank", "Shelter", "Choir"]
    expect column_in(tab, "Award") == ["$450.00", "$400.00", "$150.00"]
    expect column_in(tab, "Plain average") == ["$390.00", "$330.00", "$280.00"]
  })
}
