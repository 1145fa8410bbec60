import calls
import test_tabs { css, open_tab }
import server/scenarios { anonymous }
import ./account { join_by_form }
import ./drafts
import ./main { play }
import ./plan { Cause, spring_plan }
import ./samples { Sample }
import ./schedule { closing_call, open_round }

with scenarios

test "someone who joins is told to wait, and a sign-out clears every tab" with test_tabs {
  play(() => {
    tab = open_tab("/")
    join_by_form(tab, "ann")
    expect tab.is_visible("Waiting for the board")
    open_tab("/").click("Sign out")
    expect tab.is_visible("Sign in") and not tab.is_visible("Waiting for the board")
  })
}

test "a visitor can't list the rounds" {
  play(() => {
    expect anonymous().send(Server.rounds.list()) fails e and e.kind is :signed_out
  })
}

test "the first screen puts open rounds first, and shows drafts only to the board" with test_tabs {
  play(() => {
    Sample { id, admin, ann, .. } = Sample()
    admin.send(closing_call(id))
    _ = open_round(admin)
    causes = List.filled_by(7, at => Cause { id: at, name: "Cause {at}" })
    _ = admin.send(Server.drafts.add(Plan { ..spring_plan(), causes }))

    (tab, office) = (ann.open_tab("/"), admin.open_tab("/"))
    expect tab.texts(css(".badge")) == ["Open", "Closed"]
    expect tab.texts(css(".next")) == ["Make your proposal", "See the awards"]
    expect tab.texts(css(".preview strong")) == ["$390.00", "$300.00", "$210.00"]
    expect not tab.is_visible("New round") and not tab.is_visible("People")
    expect office.texts(css(".badge")) == ["Open", "Draft", "Closed"]
    expect office.is_visible("and 2 more")
  })
}
