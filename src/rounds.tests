import test_tabs { open_tab }
import server/scenarios { anonymous }
import ./account { join_by_form }
import ./main { play }

with scenarios

test "someone who joins is told to wait, and a sign-out clears every tab" with test_tabs {
  play(() => {
    tab = open_tab("/")
    join_by_form(tab, "ann")
    expect tab.is_visible("Waiting for the board")
    open_tab("/").click("Sign out")
    expect tab.is_visible("Sign in") and not tab.is_visible("Waiting for the board")
  })
}

test "a visitor can't list the rounds" {
  play(() => {
    expect anonymous().send(Server.rounds.list()) fails e and e.kind is :signed_out
  })
}
