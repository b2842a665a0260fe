import test_tabs { open_tab }
import server/scenarios { anonymous }
import ./account { join_by_form }
import ./main { play }

test "a visitor can't read the repertoire" with scenarios {
  play(() => {
    expect anonymous().send(Server.pieces.list()) fails e and e.kind is :signed_out
  })
}

test "the repertoire starts empty, and a sign-out clears every tab" with scenarios, test_tabs {
  play(() => {
    tab = open_tab("/")
    join_by_form(tab, "ann")
    expect tab.is_visible("There are no pieces yet.")
    open_tab("/").click("Sign out")
    expect tab.is_visible("Sign in") and not tab.is_visible("There are no pieces yet.")
  })
}
