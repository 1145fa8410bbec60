// Scenes run the real main on a simulated network, disk and clock.
import test_tabs { css, open_tab }
import server/scenarios
import ./account { joined }  // so that stet eval has it

// Starts the server and runs a scene. Put any settings that the server needs here, as in "LIMIT=5".
pub fn play(scene: fn()) {
  settings: [Str] = [
    "ADMIN_EMAIL=admin@example.com",
    "ADMIN_PASSWORD=a-password",
    "SMTP={scenarios.mail_relay_address("smtp")}",
    "MAIL_FROM=app@example.com",
    "SITE_URL=https://app.example",
  ]

  scenarios.run(main, settings: settings, scene)
}

test "a visitor tries the method, and finds that exaggerating gains nothing"
    with scenarios, test_tabs {
  play(() => {
    tab = open_tab("/how-it-works")
    expect tab.texts(css(".amount")) == ["$450", "$400", "$150"]
    expect tab.value("Slide the phantoms") == "850"
    expect tab.texts(css(".stats dd")) == ["$150", "$280"]

    // The picture has zero at 260, and a unit for each $4.
    tab.type("Slide the phantoms", "600")
    expect tab.texts(css(".amount")) == ["$400", "$300", "$100"]
    expect tab.is_visible("The medians total $800: too little")
    expect [260, 210, 160, 110].map(y => tab.count(css(".phantom[y1='{y}']"))) == [3, 1, 1, 1]
    expect [160, 185, 235].all(y => tab.count(css(".median[y1='{y}']")) == 1)
    expect tab.count(css("circle.own[cy='10']")) == 1
    tab.type("Slide the phantoms", "1000")
    expect tab.is_visible("The medians total $1,050: too much")

    tab.click("Stop at the fund")
    tab.type("Your amount for the choir", "300")
    expect tab.is_visible("The medians total $1,000: just right")
    expect tab.texts(css(".stats dd")) == ["$150", "$140"]
  })
}
